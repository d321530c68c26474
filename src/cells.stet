// Puts pixels on the terminal, two in each cell, in whatever colors it has.
import colors
import extra/tui
import ./color { Color }
import ./picture { Picture }

// Rounding to 16 colors would hide red arrows on the street at dawn, so such a terminal gets four
// grays. One with no colors gets shapes alone.
pub type Medium = full_color | ink_wash | woodcut

pub table medium_for(palette: colors.ColorSupport) -> Medium {
  :true_color or :ansi256 => :full_color
  :ansi16                 => :ink_wash
  :no_color or :plain     => :woodcut
}

pub fn put(
  edit frame: tui.Frame,
  column: Int,
  row: Int,
  upper: Color,
  lower: Color,
  medium: Medium,
) {
  (glyph, paint) = match medium {
    :full_color => ("▀", style(upper, lower))
    :ink_wash => ("▀", tui.Style { color: gray(upper), background: gray(lower) })
    :woodcut => (block(is_light(upper, column), is_light(lower, column + 1)), tui.Style {})
  }

  frame.put(column, row, glyph, paint)
}

// Covers the frame with a picture that has a column and two rows for each of its cells.
pub fn fill(edit frame: tui.Frame, shown: Picture, medium: Medium) {
  for row in 0..frame.rows {
    for column in 0..frame.columns {
      (some(upper), some(lower)) = (shown.at(column, 2 * row), shown.at(column, 2 * row + 1))
        else panic("every pixel is painted")
      put(edit frame, column, row, upper, lower, medium)
    }
  }
}

// The style for words that are written on a picture. With no colors, a light ground stays light.
pub fn lettering(letters: Color, ground: Color, medium: Medium) -> tui.Style {
  match medium {
    :full_color => style(letters, ground)
    :ink_wash => tui.Style { color: gray(letters), background: gray(ground) }
    :woodcut => tui.Style { reverse: ground.brightness() > letters.brightness() }
  }
}

pub fn style(foreground: Color, background: Color) -> tui.Style {
  tui.Style { color: terminal_color(foreground), background: terminal_color(background) }
}

fn terminal_color(paint: Color) -> tui.Color { :rgb(paint.red, paint.green, paint.blue) }

fn gray(paint: Color) -> tui.Color {
  match paint.brightness() {
    0..=59 => :black
    60..=134 => :numbered(8)
    135..=204 => :white
    else => :numbered(15)
  }
}

// Middle tones are hatched, so they're light only at even positions.
fn is_light(paint: Color, position: Int) -> Bool {
  paint.brightness() >= if position % 2 == 0 { 85 } else { 135 }
}

table block(is_upper_light: Bool, is_lower_light: Bool) -> Str {
  true  | true  => "█"
  true  | false => "▀"
  false | true  => "▄"
  false | false => " "
}
