// Puts the camera's view of the scroll on the terminal, with two pixels in each cell.
import colors
import extra/tui
import ./camera { Camera }
import ./color { Color, rgb }
import ./layout
import ./picture { Picture }
import ./tableau

// The silk that the scroll is mounted on, which shows if the window is larger than the scroll.
const mounting = rgb(0x282430)

// Rounding to 16 colors would hide red arrows on the street at dawn, so such a terminal gets four
// grays. One with no colors gets shapes alone.
pub type Medium = full_color | ink_wash | woodcut

pub table medium_for(palette: colors.ColorSupport) -> Medium {
  :true_color or :ansi256 => :full_color
  :ansi16                 => :ink_wash
  :no_color or :plain     => :woodcut
}

pub fn draw(edit frame: tui.Frame, page: Picture, lens: Camera, medium: Medium) {
  scale = lens.zoom.scale
  (left, top) = lens.corner(frame.columns, 2 * frame.rows)
  for row in 0..frame.rows {
    for column in 0..frame.columns {
      (x, y) = (left + column * scale, top + 2 * row * scale)
      upper = page.average(x, y, scale) else mounting
      lower = page.average(x, y + scale, scale) else mounting
      (glyph, paint) = match medium {
        :full_color => ("▀", style(upper, lower))
        :ink_wash => ("▀", tui.Style { color: gray(upper), background: gray(lower) })
        :woodcut => (block(is_light(upper, column), is_light(lower, column + 1)), tui.Style {})
      }

      frame.put(column, row, glyph, paint)
    }
  }

  pointer = pointer_cell(lens, frame.columns, frame.rows)
  frame.put(pointer.0, pointer.1, "▲", style(rgb(0xffffff), rgb(0xb02828)))
}

// The pointer shows which scene the clock, the caption and Space are about. It's under that scene,
// or at its lower left corner if the view has no row to spare. Returns its column and row.
fn pointer_cell(lens: Camera, columns: Size, rows: Size) -> (Int, Int) {
  spec corner = lens.corner(columns, 2 * rows)
  spec x = corner.0 + result.0 * lens.zoom.scale
  spec y = corner.1 + result.1 * 2 * lens.zoom.scale

  // It's on the camera's stage, and hides none of the scene there.
  claim lens.stage * layout.stage_width
    <= x
    <= (lens.stage + 1) * layout.stage_width - lens.zoom.scale
  claim y >= layout.tableau_top + tableau.height
    or x + lens.zoom.scale <= layout.tableau_left(lens.stage)

  // At rest, it's in any view that has room for a scene and one more row or two more columns.
  spec spare_columns = columns - tableau.width
  spec spare_rows = rows - tableau.height / 2
  claim if not lens.is_gliding() and spare_columns >= 0 and spare_rows >= 0 {
    (spare_rows == 0 and spare_columns < 2) or (0 <= result.0 < columns and 0 <= result.1 < rows)
  }

  scale = lens.zoom.scale
  (left, top) = lens.corner(columns, 2 * rows)
  under = (layout.tableau_top + tableau.height - top).ceil_div(2 * scale)
  if under < rows {
    return ((layout.stage_center(lens.stage) - left).floor_div(scale), under)
  }

  ((layout.tableau_left(lens.stage) - left).floor_div(scale) - 1, rows - 1)
}

pub fn style(foreground: Color, background: Color) -> tui.Style {
  tui.Style { color: terminal_color(foreground), background: terminal_color(background) }
}

fn terminal_color(paint: Color) -> tui.Color { :rgb(paint.red, paint.green, paint.blue) }

fn gray(paint: Color) -> tui.Color {
  match paint.brightness() {
    0..=59 => :black
    60..=134 => :numbered(8)
    135..=204 => :white
    else => :numbered(15)
  }
}

// Middle tones are hatched, so they're light only at even positions.
fn is_light(paint: Color, position: Int) -> Bool {
  paint.brightness() >= if position % 2 == 0 { 85 } else { 135 }
}

table block(is_upper_light: Bool, is_lower_light: Bool) -> Str {
  true  | true  => "█"
  true  | false => "▀"
  false | true  => "▄"
  false | false => " "
}
