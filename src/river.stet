// Paints the quay, the river and its boats.
import random { Rng }
import ./buildings
import ./color { rgb }
import ./crowd
import ./daylight
import ./layout { quay_top, river_top }
import ./picture { Picture }

const deep_water = rgb(0x28708c)
const stone = rgb(0x9c9890)
const hull = rgb(0x704828)
const sailcloth: List<u32> = [0xf8f0dc, 0xc85c3c, 0xe8c080]

// The water reflects the sky, so it's painted in its final colors, and isn't lit afterward.
pub fn paint_water(edit page: Picture, edit rng: Rng) {
  depth = layout.height - river_top
  for x in 0..layout.width {
    light = daylight.at(x)
    water = deep_water.lit_by(light.glow)
    for y in 0..depth {
      page.set(x, river_top + y, water.mix(light.horizon, 50 - 40 * y / depth))
    }
  }

  for x in 0..layout.width by 5 {
    (light, y) = (daylight.at(x), river_top + rng.below(depth))
    gleam = light.horizon.mix(rgb(0xffc060), light.darkness())
    for along in 0..rng.between(5, 20) { page.wash(x + along, y, gleam, 40) }
  }
}

pub fn paint_quay(edit land: Picture) {
  land.fill(0, quay_top, layout.width, river_top - quay_top, stone.darker(30))
  for course in 0..2 {
    for x in -5 * course..layout.width by 10 { land.fill(x, quay_top + 4 * course, 9, 3, stone) }
  }
}

pub fn paint_boats(edit land: Picture, edit rng: Rng) {
  for berth in 20..layout.width - 130 by 150 {
    (left, deck) = (berth + rng.below(70), layout.height - rng.between(12, 22))
    if rng.chance(0.45) {
      paint_junk(edit land, left, deck, edit rng)
    } else {
      paint_sampan(edit land, left, deck - rng.below(8), edit rng)
    }
  }
}

fn paint_junk(edit land: Picture, left: Int, deck: Int, edit rng: Rng) {
  cloth = color.pick(sailcloth, edit rng)
  for row in 0..30 {
    is_batten = row % 6 == 5
    land.fill(
      left + 28 - row / 4,
      deck - 34 + row,
      6 + (row * 22).isqrt(),
      1,
      if is_batten { cloth.darker(30) } else { cloth },
    )
  }

  land.fill(left + 30, deck - 37, 1, 37, hull)
  crowd.paint_bystander(edit land, left + 6, deck + 2, edit rng)
  paint_hull(edit land, left, deck, 64, 9)
}

fn paint_sampan(edit land: Picture, left: Int, deck: Int, edit rng: Rng) {
  matting = rgb(0xc8a860)
  for row in 0..9 {
    inset = row * row / 16
    land.fill(left + 17 + inset, deck - 1 - row, 20 - 2 * inset, 1, matting.darker(row % 2 * 15))
  }

  crowd.paint_bystander(edit land, left + 3, deck + 2, edit rng)
  paint_hull(edit land, left, deck, 44, 6)
  for step in 0..24 { land.set(left + 6 - step / 2, deck - 14 + step, hull) }  // the pole
}

fn paint_hull(edit land: Picture, left: Int, deck: Int, length: Int, depth: Int) {
  for row in 0..depth {
    inset = row * row / depth
    land.fill(left + inset, deck + row, length - 2 * inset, 1, hull.darker(row * 5))
  }

  buildings.paint_lantern(edit land, left + length - 3, deck - 9)
}

test "boats float on the river, and their sails stay below the scenes" {
  var rng = random.new(each(1..4)), land = Picture(layout.width, layout.height)
  paint_boats(edit land, edit rng)
  expect land.average(0, river_top, 200) is not none
  for x in 0..layout.width by 140 { expect land.average(x, 0, 140) is none }
}
