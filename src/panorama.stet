// Puts the camera's view of the scroll on the terminal, with two pixels in each cell.
import extra/tui
import ./camera { Camera }
import ./color { Color, rgb }
import ./layout
import ./picture { Picture }
import ./tableau

// The silk that the scroll is mounted on, which shows if the window is larger than the scroll.
const mounting = rgb(0x282430)

pub fn draw(edit frame: tui.Frame, page: Picture, lens: Camera) {
  scale = lens.zoom.scale
  (left, top) = lens.corner(frame.columns, 2 * frame.rows)

  // A pointer under the camera's scene shows which one the clock and the caption are about.
  pointer = (
    (layout.stage_center(lens.stage) - left).floor_div(scale),
    (layout.tableau_top + tableau.height - top).ceil_div(2 * scale),
  )

  for row in 0..frame.rows {
    for column in 0..frame.columns {
      (x, y) = (left + column * scale, top + 2 * row * scale)
      upper = page.average(x, y, scale) else mounting
      lower = page.average(x, y + scale, scale) else mounting
      frame.put(column, row, "▀", style(upper, lower))
    }
  }

  frame.put(pointer.0, pointer.1, "▲", style(rgb(0xffffff), rgb(0xb02828)))
}

pub fn style(foreground: Color, background: Color) -> tui.Style {
  tui.Style { color: terminal_color(foreground), background: terminal_color(background) }
}

fn terminal_color(paint: Color) -> tui.Color { :rgb(paint.red, paint.green, paint.blue) }
