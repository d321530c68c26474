// Recognizes sprites in a picture from its pixels alone, for the tests of several modules.
import ./cast { Look }
import ./color { Color, ink }
import ./figure { Pose }
import ./picture { Picture }

pub data Point { x: Int, y: Int }

// Finds a place where all of a sprite can be seen. Outlines are ignored, since they may overlap.
pub fn find(whole: Picture, sprite: Picture) -> Point? {
  var painted = List<(Int, Int, Color)>()
  for y in 0..sprite.height {
    for x in 0..sprite.width {
      if sprite.at(x, y) is some(paint) and paint != ink { painted.push((x, y, paint)) }
    }
  }

  for y in 0..=whole.height - sprite.height {
    for x in 0..=whole.width - sprite.width {
      if painted.all(((dx, dy, paint)) => whole.at(x + dx, y + dy) == paint) {
        return Point { x, y }
      }
    }
  }

  none
}

// Returns how far to the right someone is, in any pose and facing either way.
pub fn find_person(whole: Picture, look: Look) -> Int? {
  for pose in Pose.all {
    sprite = figure.draw(look, pose)
    if (find(whole, sprite) else find(whole, sprite.mirrored())) is some(point) { return point.x }
  }

  none
}
