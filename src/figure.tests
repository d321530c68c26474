import ./eye

fn difference_in_shape(one: Look, other: Look, pose: Pose) -> Int {
  eye.difference_in_shape(draw(one, pose), draw(other, pose))
}

test "every hat has its own silhouette, whatever bundle is behind it" {
  (bundle, pose) = (each(Bundle.all), each(Pose.all))
  for i, hat in Hat.all {
    look = Look { hat, bundle, coat: :red }
    for other in Hat.all[..i] {
      expect difference_in_shape(look, Look { ..look, hat: other }, pose) >= 6
    }
  }
}

test "every bundle has its own silhouette, whatever hat is above it" {
  (hat, pose) = (each(Hat.all), each(Pose.all))
  for i, bundle in Bundle.all {
    look = Look { hat, bundle, coat: :red }
    for other in Bundle.all[..i] {
      expect difference_in_shape(look, Look { ..look, bundle: other }, pose) >= 6
    }
  }
}

test "nobody in the crowd has a townsperson's hat or bundle" {
  bystander = draw_bystander(rgb(0x606c90), each(Pose.all))
  for hat in Hat.all { expect eye.find(bystander, draw_hat(hat)) is none }
  for bundle in Bundle.all { expect eye.find(bystander, draw_bundle(bundle)) is none }
}
