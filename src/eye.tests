// Recognizes sprites in a picture from its pixels alone, for the tests of several modules.
import extra/tui
import ./art
import ./cast { Cast, Look, Person }
import ./color { Color, ink, rgb }
import ./figure { Pose }
import ./picture { Picture }
import ./scene { Kind, Place, Spot }

const things: [u8] = embed "art/things.txt"
const spots: [u8] = embed "art/spots.txt"
const sign_sheet: [u8] = embed "art/signs.txt"

// The eye knows these signs for itself, so it notices if one is turned round on the sheet.
pub const rightward_arrow = ".....#..\n.....##.\n########\n.....##.\n.....#.."
const rightward_tumble = "........##..##\n....##........\n..............\n.#............"
const sign_red = rgb(0x9e2228)

pub data Point { x: Int, y: Int }

// All that a visitor can know of a move. They can't tell twins apart, so the thing is just a kind.
pub data Pass { from: Place, kind: Kind, to: Place }

// Finds a place where all of a sprite can be seen. Outlines are ignored, since they may overlap.
pub fn find(whole: Picture, sprite: Picture) -> Point? {
  painted = painted_pixels(sprite)
  for y in 0..=whole.height - sprite.height {
    for x in 0..=whole.width - sprite.width {
      if painted.all(((dx, dy, paint)) => whole.at(x + dx, y + dy) == paint) {
        return Point { x, y }
      }
    }
  }

  none
}

pub fn sees_at(whole: Picture, sprite: Picture, x: Int, y: Int) -> Bool {
  painted_pixels(sprite).all(((dx, dy, paint)) => whole.at(x + dx, y + dy) == paint)
}

fn painted_pixels(sprite: Picture) -> List<(Int, Int, Color)> {
  var painted = List<(Int, Int, Color)>()
  for y in 0..sprite.height {
    for x in 0..sprite.width {
      if sprite.at(x, y) is some(paint) and paint != ink { painted.push((x, y, paint)) }
    }
  }

  painted
}

// Counts the pixels that one silhouette has and the other doesn't.
pub fn difference_in_shape(one: Picture, other: Picture) -> Int {
  var count = 0
  for y in 0..max(one.height, other.height) {
    for x in 0..max(one.width, other.width) {
      if (one.at(x, y) is none) != (other.at(x, y) is none) { count += 1 }
    }
  }

  count
}

// Returns how far to the right someone is, in any pose and facing either way.
pub fn find_person(whole: Picture, look: Look) -> Int? {
  for pose in Pose.all {
    sprite = figure.draw(look, pose)
    if (find(whole, sprite) else find(whole, sprite.mirrored())) is some(point) { return point.x }
  }

  none
}

// Returns the people and spots in a close-up of one scene, from left to right.
pub fn places(close_up: Picture, people: Cast) -> List<Place> {
  held = Person.all.filter_map(person => {
    (try find_person(close_up, people.look(person)), Place.held(person))
  })

  resting = Spot.all.filter_map(spot => {
    ((try find(close_up, art.drawing(spots, spot.name))).x, Place.resting(spot))
  })

  (held + resting).sorted_by(found => found.0).map(found => found.1)
}

// Returns what goes where in a close-up of one scene, from top to bottom. Between two places, a
// thing goes the way of the sign that's nearest its height. At one place, it stays there.
pub fn passes(close_up: Picture, people: Cast) -> List<Pass> {
  (present, signs) = (places(close_up, people), find_signs(close_up))
  seen = Kind.all.filter_map(kind => ((try find(close_up, art.drawing(things, kind.name))).y, kind))
  seen.sorted_by(found => found.0).map(((y, kind)) => {
    match (present[..], signs.min_by(sign => (sign.y - y).abs())?.is_rightward) {
      ([only], none) => Pass { from: only, kind, to: only }
      ([left, right], some(true)) => Pass { from: left, kind, to: right }
      ([left, right], some(false)) => Pass { from: right, kind, to: left }
      else => panic("nobody could tell where the {kind.name} goes")
    }
  })
}

pub fn sees_coins(close_up: Picture) -> Bool {
  find(close_up, art.drawing(sign_sheet, "coins")) is not none
}

data Sign { y: Int, is_rightward: Bool }

fn find_signs(close_up: Picture) -> List<Sign> {
  var signs = List<Sign>()
  for shape in [rightward_arrow, rightward_tumble] {
    sprite = Picture.from_art(shape, _ => sign_red)
    for (turned, is_rightward) in [(sprite, true), (sprite.mirrored(), false)] {
      if find(close_up, turned) is some(point) { signs.push(Sign { y: point.y, is_rightward }) }
    }
  }

  signs
}

fn color_of(shown: tui.Color) -> Color {
  match shown {
    :rgb(red, green, blue) => Color { red, green, blue }
    :numbered(number) if number >= 16 => xterm_color(number)
    else => panic("the picture is in full color, or in the 240 colors that no theme changes")
  }
}

// After the first 16 of the 256 colors come a cube with six levels a side, and then 24 grays.
fn xterm_color(number: Int) -> Color {
  if number >= 232 { return rgb(0x010101 * u32(8 + 10 * (number - 232))) }
  levels: [u8; 6] = [0, 95, 135, 175, 215, 255]
  at = number - 16
  Color { red: levels[at / 36], green: levels[at / 6 % 6], blue: levels[at % 6] }
}

// At least a third of the pixels aren't gray.
pub fn is_in_color(seen: Picture) -> Bool {
  painted = painted_pixels(seen)
  3 * painted.count(((_, _, paint)) => not paint.red == paint.green == paint.blue) > painted.size
}

// Returns each pixel at the edge of a drawing that blends with one beside it, outside the drawing.
// The drawing is at `corner` on the screen, and `blends` is given those two pixels of the screen.
fn edges_where(drawn: Picture, corner: Point, blends: fn(Point, Point) -> Bool) -> List<Point> {
  var found = List<Point>()
  for y in 0..drawn.height {
    for x in 0..drawn.width {
      if drawn.at(x, y) is none { continue }
      edge = Point { x: corner.x + x, y: corner.y + y }
      is_found = [(-1, 0), (1, 0), (0, -1), (0, 1)].any(((dx, dy)) => {
        drawn.at(x + dx, y + dy) is none and blends(edge, Point { x: edge.x + dx, y: edge.y + dy })
      })

      if is_found { found.push(Point { x, y }) }
    }
  }

  found
}

// Returns each pixel at the edge of a drawing that has the very same tone as the town beside it.
// This is the test for a terminal with few colors or none.
pub fn lost_edges(frame: tui.Frame, drawn: Picture, corner: Point) -> List<Point> {
  seen = tones(frame)
  edges_where(drawn, corner, (edge, town) => seen[edge.y][edge.x] == seen[town.y][town.x])
}

// Returns each pixel at the edge of a drawing whose brightness on the screen is within a quarter of
// the range of that of the town beside it. Hues don't count, since not every visitor can see them.
pub fn faint_edges(seen: Picture, drawn: Picture, corner: Point) -> List<Point> {
  is_all_on_screen = every y in 0..drawn.height {
    every x in 0..drawn.width {
      drawn.at(x, y) is none or seen.at(corner.x + x, corner.y + y) is not none
    }
  }

  expect is_all_on_screen
  edges_where(drawn, corner, (edge, town) => {
    (seen.at(edge.x, edge.y), seen.at(town.x, town.y)) is (some(inside), some(outside))
      and (inside.brightness() - outside.brightness()).abs() < 64
  })
}

// Unpacks a frame's half blocks. `visit` gets each pixel's x and y, its cell's glyph and its tone.
// It doesn't get the blanks at the end of a row, which aren't among the frame's runs.
fn for_each_pixel(frame: tui.Frame, visit: fn(Int, Int, Char, tui.Color)) {
  for row, runs in frame.runs() {
    var x = 0
    for run in runs {
      front: tui.Color = if run.style.color == :usual { :white } else { run.style.color }
      back = run.style.background
      for glyph in run.text.chars {
        visit(x, 2 * row, glyph, if glyph is '▀' | '█' { front } else { back })
        visit(x, 2 * row + 1, glyph, if glyph is '▄' | '█' { front } else { back })
        x += 1
      }
    }
  }
}

// The picture on a frame that has 256 colors or more. It has holes where there's text.
pub fn pixels(frame: tui.Frame) -> Picture {
  var seen = Picture(frame.columns, 2 * frame.rows)
  for_each_pixel(frame, (x, y, glyph, tone) => {
    if glyph == '▀' { seen.set(x, y, color_of(tone)) }
  })

  seen
}

// What the terminal shows for each pixel, a row at a time. Text, such as the ▲, counts as its
// background.
fn tones(frame: tui.Frame) -> List<List<tui.Color>> {
  var rows = List.filled(2 * frame.rows, List<tui.Color>.filled(frame.columns, :usual))
  for_each_pixel(frame, (x, y, _, tone) => { rows[y][x] = tone })
  rows
}

// How bright each pixel of a frame is, a row at a time, in any color mode.
pub fn brightnesses(frame: tui.Frame) -> List<List<Int>> {
  tones(frame).map(row => row.map(tone => brightness_of(tone)))
}

fn brightness_of(shown: tui.Color) -> Int {
  match shown {
    :usual | :black => 0
    :numbered(8) => 127
    :white => 229
    :numbered(15) => 255
    :rgb(_, _, _) | :numbered(16..=255) => color_of(shown).brightness()
    else => 0  // Only the words and the ribbon have other colors.
  }
}

// Returns the pixel at the top of the picture's ▲. The ribbon has one too, but that's never on red.
pub fn find_pointer(frame: tui.Frame) -> Point? {
  for row, runs in frame.runs() {
    var column = 0
    for run in runs {
      if run.style.background == :rgb(0xb0, 0x28, 0x28)
          and run.text.char_list().find('▲') is some(at) {
        return Point { x: column + at, y: 2 * row }
      }

      column += run.text.char_count()
    }
  }

  none
}

const pennant = [
  "####....", "#oo###..", "#oooo###", "#oooooo#", "#oooo###", "#oo###..", "#o##....", "#o#.....",
  "###.....",
]

// Returns the middle of the foot of each whole pennant, from left to right. Its cloth and its
// outline have to be half the range of brightness apart.
pub fn find_pennants(frame: tui.Frame) -> List<Point> {
  seen = brightnesses(frame)
  var found = List<Point>()
  for x in 0..=frame.columns - 8 {
    for y in 0..=seen.size - 9 {
      is_there = every dy, row in pennant {
        every dx, part in row.bytes {
          part == '.'
            or if part == 'o' { seen[y + dy][x + dx] >= 192 } else { seen[y + dy][x + dx] < 64 }
        }
      }

      if is_there { found.push(Point { x: x + 4, y: y + 8 }) }
    }
  }

  found
}

// One repeat of the mounting's brocade: a diamond of thread round a gold stud.
pub fn diamond() -> Picture {
  weave = """
    ------#-----
    -----#-#----
    ----#---#---
    ---#-----#--
    --#-------#-
    -#----o----#
    #----ooo----
    -#----o----#
    --#-------#-
    ---#-----#--
    ----#---#---
    -----#-#----
    """

  Picture.from_art(weave, mark => rgb(match mark {
    'o' => 0xc8a458
    '#' => 0x38585c
    else => 0x1c3840
  }))
}
