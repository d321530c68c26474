// Counts the pixels that one silhouette has and the other doesn't.
fn difference_in_shape(one: Look, other: Look, pose: Pose) -> Int {
  (first, second) = (draw(one, pose), draw(other, pose))
  var count = 0
  for y in 0..first.height {
    for x in 0..first.width {
      if (first.at(x, y) is none) != (second.at(x, y) is none) { count += 1 }
    }
  }

  count
}

test "every hat has its own silhouette, whatever bundle is behind it" {
  (bundle, pose) = (each(Bundle.all), each(Pose.all))
  for i, hat in Hat.all {
    look = Look { hat, bundle, coat: :red }
    for other in Hat.all[..i] {
      expect difference_in_shape(look, Look { ..look, hat: other }, pose) >= 6
    }
  }
}

test "every bundle has its own silhouette, whatever hat is above it" {
  (hat, pose) = (each(Hat.all), each(Pose.all))
  for i, bundle in Bundle.all {
    look = Look { hat, bundle, coat: :red }
    for other in Bundle.all[..i] {
      expect difference_in_shape(look, Look { ..look, bundle: other }, pose) >= 6
    }
  }
}
