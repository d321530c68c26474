// Paints the nameless crowd, which gathers through the morning and thins out at night.
import random { Rng }
import ./color
import ./figure
import ./layout { Stage, quay_top, street_top }
import ./picture { Picture }
import ./story
import ./tableau

const drab_cloth: List<u32> = [0x606c90, 0x886448, 0x607850, 0x985858, 0x746084, 0x486878, 0x907430]

const figure_width = 11

pub fn paint(edit page: Picture, edit rng: Rng) {
  for stage in 0..story.scene_count {
    chance = busyness(layout.stage_minute(stage) / 60)
    for (x, ground) in standing_room(stage, edit rng) {
      if rng.chance(chance) { paint_bystander(edit page, x, ground, edit rng) }
    }
  }
}

// The chance that any one place to stand is taken.
table busyness(hour: Int) -> F64 {
  0..=5   => 0.25
  6..=7   => 0.5
  8..=16  => 0.85
  17..=20 => 0.6
  else    => 0.25
}

// Returns places to stand, from back to front. They're beside the stage's scene and below it, so
// that nobody clutters the outline of a hat.
fn standing_room(stage: Stage, edit rng: Rng) -> List<(Int, Int)> {
  beside = layout.tableau_left(stage) + tableau.width
  leeway = layout.stage_width - tableau.width - figure_width
  var room =
    [4, 12, 22].map(depth => (beside + rng.between(0, leeway), street_top + depth + rng.below(4)))
  for x in 0..layout.stage_width by 12 {
    room.push((stage * layout.stage_width + x + rng.below(6), quay_top - rng.below(4)))
  }

  room
}

pub fn paint_bystander(edit page: Picture, left: Int, ground: Int, edit rng: Rng) {
  pose: figure.Pose = if rng.chance(0.2) { :reaching } else { :walking }
  var person = figure.draw_bystander(color.pick(drab_cloth, edit rng), pose)
  if rng.chance(0.5) { person = person.mirrored() }
  page.stamp(person, left, ground - person.height)
}

test "the crowd stands clear of every scene" {
  var rng = random.new(each(1..4)), page = Picture(layout.width, layout.height)
  paint(edit page, edit rng)
  expect page.average(layout.tableau_left(28), street_top, 100) is not none
  for stage in 0..story.scene_count {
    for left in [0, tableau.height] {
      expect page.average(layout.tableau_left(stage) + left, layout.tableau_top, tableau.height)
        is none
    }
  }
}
