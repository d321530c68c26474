// The silk that the scroll is mounted on, which shows if the view is larger than the stretch on
// show. It's measured in the screen's pixels, so it looks the same at every zoom.
import extra/tui
import ./cells { Medium }
import ./color { Color, ink, rgb }
import ./layout { Stage }

const gold = rgb(0xc8a458)
const plain_silk = rgb(0xf6eecc)
const brocade = rgb(0x1c3840)
const thread = rgb(0x38585c)

// The pixels of a view that the stretch on show covers. The ends are just past it.
pub data Opening {
  left: Int,
  top: Int,
  right: Int,
  bottom: Int,
  scale: Int,   // how many of the scroll's pixels go across one of the view's
  last: Stage,  // the last stage on show
}

// Takes the point of the scroll at the top left of the view.
pub fn Opening.new(left: Int, top: Int, scale: Int, last: Stage) -> Opening {
  Opening {
    left: (-left).floor_div(scale),
    top: (-top).floor_div(scale),
    right: (layout.width_through(last) - left).ceil_div(scale),
    bottom: (layout.height - top).ceil_div(scale),
    scale,
    last,
  }
}

pub fn Opening.contains(self, x: Int, y: Int) -> Bool {
  @left <= x < @right and @top <= y < @bottom
}

// Going outward from the picture come a line of ink, a band of plain silk, a gold cord and brocade.
pub fn Opening.color_at(self, x: Int, y: Int) -> Color {
  depth = max(max(@left - x, x - @right + 1), max(@top - y, y - @bottom + 1))
  match depth {
    ..=1 | 7 => ink
    2..=5 => plain_silk
    6 | 8 => gold
    else => brocade_at(x, y - @top)
  }
}

// A lattice of diamonds, with a gold stud in each. It doesn't move with the scroll, or it would
// flicker during a glide.
fn brocade_at(x: Int, y: Int) -> Color {
  match (x % 12 - 6).abs() + (y.floor_mod(12) - 6).abs() {
    0..=1 => gold
    6 => thread
    else => brocade
  }
}

// Writes each hour under the scene that has that time, if a whole row is free for it.
pub fn Opening.write_hours(self, edit frame: tui.Frame, medium: Medium) {
  row = min(@bottom / 2 + 1, frame.rows - 1)
  if 2 * row < @bottom { return }

  for stage in 0..=@last {
    middle = @left + layout.stage_center(stage) / @scale
    if layout.stage_minute(stage) % 60 != 0 or not 0 <= middle < frame.columns { continue }

    // An hour is never cut off, or 16:00 could read as 6:00.
    hour = layout.clock(stage)
    column = max(min(middle - hour.size / 2, frame.columns - hour.size), 0)
    frame.put(column, row, hour, cells.lettering(ink, plain_silk, medium))
  }
}
