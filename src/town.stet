// Paints the riverside town that's behind the scenes, in the light of each hour.
import random { Rng }
import ./buildings
import ./color { Color, rgb }
import ./crowd
import ./daylight { Daylight }
import ./layout { quay_top, street_top }
import ./picture { Picture }
import ./river
import ./sky

const paving = rgb(0xe0d4b8)
const lamplight = rgb(0xffdc98)

pub fn paint(edit rng: Rng) -> Picture {
  claim result.width == layout.width and result.height == layout.height

  var page = sky.paint(edit rng)
  river.paint_water(edit page, edit rng)

  // The land is painted as if at noon, from back to front, and then lit a column at a time.
  var land = Picture(layout.width, layout.height)
  buildings.paint(edit land, edit rng)
  paint_street(edit land, edit rng)
  crowd.paint(edit land, edit rng)
  river.paint_quay(edit land)
  river.paint_boats(edit land, edit rng)

  for x in 0..layout.width {
    light = daylight.at(x)
    for y in 0..layout.height {
      if land.at(x, y) is some(unlit) { page.set(x, y, lit(unlit, light, lamp_strength(x, y))) }
    }
  }

  page
}

fn paint_street(edit land: Picture, edit rng: Rng) {
  land.fill(0, street_top, layout.width, quay_top - street_top, paving)
  land.fill(0, street_top, layout.width, 1, paving.darker(25))
  for x in 0..layout.width by 2 {
    land.fill(x, rng.between(street_top + 2, quay_top - 1), rng.between(2, 4), 1, paving.darker(6))
  }
}

// A pool of lamplight lies on each stage, so that scenes are as easy to see at night as by day.
fn lamp_strength(x: Int, y: Int) -> Int {
  if not street_top <= y < quay_top { return 0 }
  (dx, dy) = (x % layout.stage_width - layout.stage_width / 2, y - layout.tableau_top - 16)
  (130 - dx * dx / 16 - dy * dy / 8).clamp(10, 90)
}

fn lit(unlit: Color, light: Daylight, lamp: Int) -> Color {
  darkness = light.darkness()
  plain = unlit.lit_by(light.glow.mix(lamplight, lamp * darkness / 100))
  if unlit == buildings.window_pane { return plain.mix(rgb(0xffd060), darkness) }
  if unlit == buildings.lantern_paper { return plain.mix(rgb(0xff8838), darkness) }
  plain
}

test "windows light up at night, while walls grow dark" {
  (noon, night) = (daylight.at(layout.stage_center(28)), daylight.at(layout.stage_center(70)))
  expect lit(buildings.window_pane, noon, 0).brightness() < 100
  expect lit(buildings.window_pane, night, 0).brightness() > 200
  expect lit(paving, night, 0).brightness() < lit(paving, noon, 0).brightness() / 2
}

test "the middle of every stage is bright, whatever the hour" {
  for stage in 0..layout.width / layout.stage_width {
    x = layout.stage_center(stage)
    expect lit(paving, daylight.at(x), lamp_strength(x, layout.tableau_top + 14)).brightness() > 140
  }
}
