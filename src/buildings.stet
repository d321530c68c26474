// Paints the far side of the street: shops and houses, with trees and towers among them.
import random { Rng }
import ./color { Color, rgb }
import ./layout { street_top }
import ./picture { Picture }

// Whatever is painted in one of these two colors lights up after dark.
pub const window_pane = rgb(0x485870)
pub const lantern_paper = rgb(0xd84030)

const shuttered_pane = rgb(0x4c5468)
const timber = rgb(0x6c4830)
const plasters: List<u32> = [0xf4ead4, 0xecd4a8, 0xe8bc9c, 0xf8f4e8, 0xd4dccc]
const tiles: List<u32> = [0xb85438, 0x54607c, 0x984434, 0x44706c, 0xc07840]
const awnings: List<u32> = [0xc86050, 0x5888b8, 0x60986c, 0xd8a848]
const foliage: List<u32> = [0x48904c, 0x68a850, 0x3c7c54, 0xf0a8bc]

const story_height = 17

pub fn paint(edit page: Picture, edit rng: Rng) {
  for x in 200..layout.width by 620 { paint_pagoda(edit page, x + rng.below(200), edit rng) }
  for x in 0..layout.width by 60 { paint_tree(edit page, x + rng.below(60), edit rng) }

  var left = rng.below(20)
  while left < layout.width {
    bays = rng.between(3, 5)
    paint_house(edit page, left, bays, edit rng)
    left += bays * bay_width + if rng.chance(0.3) { rng.between(30, 70) } else { 6 }
  }
}

const bay_width = 12

fn paint_house(edit page: Picture, left: Int, bays: Int, edit rng: Rng) {
  (width, stories) = (bays * bay_width, rng.between(1, 2))
  top = street_top - stories * story_height - 3
  page.fill(left, top, width + 1, street_top - top, color.pick(plasters, edit rng))
  for bay in 0..=bays {
    page.fill(left + bay * bay_width, top, 1, street_top - top, timber)
  }

  for story in 1..=stories {
    beam = street_top - story * story_height
    page.fill(left, beam, width, 1, timber)
    for bay in 0..bays {
      pane = if rng.chance(0.7) { window_pane } else { shuttered_pane }
      page.fill(left + bay * bay_width + 3, beam + 4, 7, 7, pane)
      page.fill(left + bay * bay_width + 6, beam + 4, 1, 7, timber)
    }
  }

  door = left + rng.below(bays) * bay_width + 2
  page.fill(door, street_top - 14, 9, 14, timber)
  page.set(door + 7, street_top - 7, rgb(0xd0a020))
  if rng.chance(0.6) {
    paint_awning(edit page, left, width, color.pick(awnings, edit rng))
  }

  paint_roof(edit page, left, top, width + 1, 12, color.pick(tiles, edit rng))
  paint_lantern(edit page, left - 3, top)
}

fn paint_awning(edit page: Picture, left: Int, width: Int, dye: Color) {
  for x in 0..width by 4 {
    stripe = if x % 8 == 0 { dye } else { rgb(0xf8f0e0) }
    page.fill(left + x, street_top - story_height - 1, 5, 5, stripe)
    page.fill(left + x + 1, street_top - story_height + 4, 2, 1, stripe)
  }
}

// Paints a tiled roof on top of a wall, with eaves that turn up at the ends.
fn paint_roof(edit page: Picture, left: Int, wall_top: Int, width: Int, height: Int, tile: Color) {
  for row in 0..height {
    inset = (row * 12).isqrt() - 6
    shade = if row % 3 == 0 { tile.darker(25) } else { tile }
    page.fill(left + inset, wall_top - 1 - row, width - 2 * inset, 1, shade)
  }

  for x in [left - 7, left + width + 5] { page.fill(x, wall_top - 3, 2, 2, tile.darker(25)) }
}

// The lantern hangs from the given point.
pub fn paint_lantern(edit page: Picture, x: Int, y: Int) {
  page.fill(x, y, 1, 9, timber)
  page.disc(x, y + 4, 2, lantern_paper)
}

fn paint_pagoda(edit page: Picture, center: Int, edit rng: Rng) {
  (tiers, tile) = (rng.between(4, 5), color.pick(tiles, edit rng))
  page.fill(center - 1, street_top - tiers * story_height - 10, 2, 10, rgb(0xe8c040))
  for tier in reverse 0..tiers {
    (half, top) = (19 - 3 * tier, street_top - tier * story_height - 11)
    page.fill(center - half, top, 2 * half, 11, rgb(0xe8dcc4))
    page.fill(center - 3, top + 2, 6, 7, window_pane)
    paint_roof(edit page, center - half, top, 2 * half, 6, tile)
  }
}

fn paint_tree(edit page: Picture, x: Int, edit rng: Rng) {
  (crown, leaf) = (street_top - rng.between(24, 38), color.pick(foliage, edit rng))
  page.fill(x - 1, crown, 3, street_top - crown, timber)
  for clump in reverse 0..9 {
    (dx, dy) = (rng.between(-10, 10), clump - rng.between(0, 9))
    page.disc(x + dx, crown + dy, rng.between(4, 7), leaf.darker(4 * clump))
  }
}
