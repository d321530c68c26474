// Reads the pixel drawings in art/. A sheet has several drawings, with a blank line after each. A
// drawing is its name and then its rows, in the letters of `paint_code`.
import ./color { Color, rgb }
import ./picture { Picture }

// The letters c and d stand for `cloth` and its shadow.
pub fn drawing(sheet: [u8], name: Str, cloth: Color? = none) -> Picture {
  text = sheet.utf8() else panic("a sheet is text")
  for entry in text.split_text("\n\n") {
    rows = entry.strip_prefix("{name}\n") else continue
    return Picture.from_art(rows, letter => paint(letter, cloth))
  }

  panic("the sheet has no drawing called {name}")
}

fn paint(letter: u8, cloth: Color?) -> Color {
  match (letter, cloth) {
    ('c', some(dye)) => dye
    ('d', some(dye)) => dye.darker(28)
    else => rgb(paint_code(letter) else panic("a drawing uses a letter that has no color"))
  }
}

// A capital is the darker shade.
table paint_code(letter: u8) -> u32? {
  'K'  => 0x2a2024  // ink
  'k'  => 0x4a4552  // charcoal
  'w'  => 0xfffaf0  // white
  'a'  => 0xb4b2ae  // ash
  'A'  => 0x84838a
  's'  => 0xe8a878  // skin
  't'  => 0xdda55c  // tan
  'T'  => 0xa86f38
  'n'  => 0x734626  // nut brown
  'r'  => 0xe23c32  // red
  'R'  => 0x9e2228
  'o'  => 0xf58a2a  // orange
  'y'  => 0xffdc3c  // yellow
  'Y'  => 0xd0a020
  'g'  => 0x62c25a  // green
  'G'  => 0x2c8048
  'j'  => 0x58dcc0  // jade
  'J'  => 0x22a08c
  'b'  => 0x4c94f0  // blue
  'B'  => 0x2c50b4
  'v'  => 0x9858d8  // violet
  'p'  => 0xff9cc4  // pink
  else => none
}

test "a drawing is found by its whole name" {
  sheet = "capital\nr\n\ncap\n.c\nKw\n"
  cap = drawing(sheet, "cap", rgb(0x123456))
  expect cap.width == 2 and cap.height == 2
  expect cap.at(0, 0) is none and cap.at(1, 0) == rgb(0x123456) and cap.at(0, 1) == color.ink
}
