// The colors of the day, from dawn at the left of the scroll to night at the right.
import ./color { Color, rgb }
import ./layout

// `glow` is the light that falls on the town.
pub data Daylight { zenith: Color, horizon: Color, glow: Color }

// Between these, the colors blend.
table Phase | minute: Int | zenith: u32 | horizon: u32 | glow: u32 {
  dawn      | 300         | 0x48487c    | 0xf89c78     | 0xb898ac
  sunrise   | 390         | 0x7c9cd0    | 0xffd49c     | 0xf4d4c0
  morning   | 480         | 0x6cacec    | 0xd8ecf4     | 0xfcf4e8
  midday    | 690         | 0x4c9cf0    | 0xc0e4fc     | 0xffffff
  afternoon | 810         | 0x549ce8    | 0xcce8f4     | 0xfffcf0
  evening   | 1020        | 0x7098d0    | 0xfce0a4     | 0xffe4b8
  sunset    | 1125        | 0x70589c    | 0xff8844     | 0xf0ac8c
  dusk      | 1200        | 0x2c2c64    | 0xb05878     | 0x907cac
  night     | 1260        | 0x0c1030    | 0x28346c     | 0x505c98
  midnight  | 1440        | 0x060818    | 0x182450     | 0x404c84
}

// The position in `Phase.all` of the last phase that has begun at this column.
fn phase_index(x: Int) -> Int {
  Phase.all.find_last_where(phase => phase.minute <= layout.minute_at(x))
    else panic("the scroll begins at dawn")
}

pub fn name_at(x: Int) -> Text { Phase.all[phase_index(x)].name }

pub fn at(x: Int) -> Daylight {
  index = phase_index(x)
  (from, to) = (Phase.all[index], Phase.all[index + 1])
  percent = 100 * (layout.minute_at(x) - from.minute) / (to.minute - from.minute)
  Daylight {
    zenith: rgb(from.zenith).mix(rgb(to.zenith), percent),
    horizon: rgb(from.horizon).mix(rgb(to.horizon), percent),
    glow: rgb(from.glow).mix(rgb(to.glow), percent),
  }
}

// From 0 in broad daylight to 100 at night. Stars and lamps shine this strongly.
pub fn Daylight.darkness(self) -> Int { (205 - @glow.brightness()).clamp(0, 100) }

test "the scroll runs from dawn on the left to night on the right" {
  (noon, end) = (layout.stage_center(28), layout.width - 1)
  expect name_at(0) == "dawn" and name_at(noon) == "midday" and name_at(end) == "night"
  expect 0 < at(0).darkness() < 100 and at(noon).darkness() == 0 and at(end).darkness() == 100
}

test "the light changes smoothly" {
  for x in 1..layout.width {
    expect (at(x).horizon.brightness() - at(x - 1).horizon.brightness()).abs() <= 2
  }
}
