// Paints what's far away: the sky, the sun, moon and stars, the clouds and the hills.
import math { pi }
import random { Rng }
import ./color { rgb }
import ./daylight
import ./layout
import ./picture { Picture }

const horizon = 66

// Like the townspeople, the sun is pictured again and again along the scroll.
const sun_count = 7
const sunrise_x = layout.stage_center(2)
const sunset_x = layout.stage_center(56)

// Returns a picture as large as the scroll, which is painted down to the street.
pub fn paint(edit rng: Rng) -> Picture {
  claim result.width == layout.width and result.height == layout.height

  var page = Picture(layout.width, layout.height)
  for x in 0..layout.width {
    light = daylight.at(x)
    for y in 0..layout.street_top {
      page.set(x, y, light.zenith.mix(light.horizon, min(100 * y / horizon, 100)))
    }
  }

  paint_stars(edit page, edit rng)
  paint_suns(edit page)
  page.disc(layout.stage_center(68), 20, 11, rgb(0xf8f4d8))  // the moon
  for _ in 0..40 { paint_cloud(edit page, rng.below(sunset_x + 200), edit rng) }
  paint_hills(edit page, Ridge { mean_y: 54, paint: 0x6c88a8, haze: 50 }, edit rng)
  paint_hills(edit page, Ridge { mean_y: 72, paint: 0x508860, haze: 22 }, edit rng)
  page
}

fn paint_stars(edit page: Picture, edit rng: Rng) {
  for _ in 0..900 {
    (x, y, size) = (rng.below(layout.width), rng.below(horizon), rng.between(1, 3))
    behind = page.at(x, y) else panic("the sky is painted first")
    star = behind.mix(rgb(0xffffff), daylight.at(x).darkness())
    page.fill(x - size / 2, y, size, 1, star)
    page.fill(x, y - size / 2, 1, size, star)
  }
}

fn paint_suns(edit page: Picture) {
  for i in 0..sun_count {
    x = sunrise_x + (sunset_x - sunrise_x) * i / (sun_count - 1)
    altitude = ((pi * F64(i) / F64(sun_count - 1)).sin() * 100.0).to_int_clamped(0, 100)
    y = 38 - altitude / 4
    page.disc(x, y, 12, rgb(0xff5830).mix(rgb(0xfff080), altitude))
    page.disc(x, y, 9, rgb(0xff8c3c).mix(rgb(0xfffcd0), altitude))
  }
}

fn paint_cloud(edit page: Picture, left: Int, edit rng: Rng) {
  light = daylight.at(left)
  white = light.glow.mix(light.horizon, 30)
  (base, puffs) = (rng.between(16, 36), rng.between(3, 6))
  for i in 0..puffs {
    radius = if i == 0 or i == puffs - 1 { 4 } else { rng.between(5, 8) }
    page.disc(left + 8 * i, base - radius, radius, white)
  }

  page.fill(left, base - 2, 8 * (puffs - 1), 3, white.mix(light.zenith, 20))
}

// `haze` is the percent of the horizon's color that distance adds.
data Ridge { mean_y: Int, paint: u32, haze: Int }

fn paint_hills(edit page: Picture, ridge: Ridge, edit rng: Rng) {
  offset = rng.below(10_000)
  for x in 0..layout.width {
    along = F64(x + offset)
    rise = 9.0 * (along / 61.0).sin() + 6.0 * (along / 23.0).sin() + 1.5 * (along / 7.0).sin()
    top = ridge.mean_y - rise.to_int_clamped(-17, 17)
    light = daylight.at(x)
    slope = rgb(ridge.paint).lit_by(light.glow).mix(light.horizon, ridge.haze)
    page.fill(x, top, 1, layout.street_top - top, slope)
  }
}
