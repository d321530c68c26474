import colors
import random
import ./cast { Cast, Person }
import ./eye
import ./samples
import ./scene { Thing }
import ./story

const gray = rgb(0x808080)

// A scroll that's all one color.
fn flat_page(paint: Color, width: Int = layout.width) -> Picture {
  var page = Picture(width, layout.height)
  page.fill(0, 0, page.width, page.height, paint)
  page
}

// Returns the first cell of a view in which a red arrow's pixel is above the street at dawn.
fn arrow_cell(medium: Medium) -> tui.Run {
  var frame = tui.Frame.new((72, 14))
  var page = flat_page(rgb(0xb8947c), layout.stage_width)
  page.set(0, layout.tableau_top, rgb(0x9e2228))
  draw(edit frame, page, Camera(0, :close), medium)
  frame.runs()[0][0]
}

test "with 16 colors, an arrow stands out from the street" {
  cell = arrow_cell(cells.medium_for(:ansi16))
  expect cell.text == "▀" and cell.style == tui.Style { color: :numbered(8), background: :white }
}

test "with no colors, an arrow stands out by its shape" {
  cell = arrow_cell(cells.medium_for(:no_color))
  expect cell.text.starts_with("▄███") and cell.style == tui.Style {}
}

// Draws a stage up close, and returns the frame with the pixel at the top left of its scene.
fn close_up(
  page: Picture,
  stage: Stage,
  medium: Medium,
  columns: Int = 60,
) -> (tui.Frame, eye.Point) {
  var frame = tui.Frame.new((columns, 17))
  lens = Camera(stage, :close)
  draw(edit frame, page, lens, medium)
  (left, top) = lens.corner(frame.columns, 2 * frame.rows)
  (frame, eye.Point { x: layout.tableau_left(stage) - left, y: layout.tableau_top - top })
}

test "with few colors or none, the upper arrow of an evening's trade can be made out" {
  painted = samples.seeded_scroll(1)
  expect painted.day.scenes[54] is :trade(_, _, _, _)
  drawn = tableau.draw(painted.day.scenes[54], painted.cast)
  (frame, corner) = close_up(painted.picture, 54, each(:ink_wash, :woodcut))
  expect eye.lost_edges(frame, drawn, corner) == []
}

// Hatching depends on the column, so this tries a scene at both an even and an odd one.
test "with few colors or none, every sort of scene stands out from the town at every hour" {
  set_time_limit(120s)
  (medium, columns): (Medium, Int) = (each(:ink_wash, :woodcut), each(60, 62))
  i = each(0..12)
  (people, backdrop) = samples.cast_and_town(columns + i)
  for shown in samples.scenes_with(Person.all[i], Person.all[(i + 1) % 12], Thing.all[i % 8]) {
    if shown is :find(spot, _, _) and not spot.moves { continue }  // No day has such a scene.

    drawn = tableau.draw(shown, people)
    var page = copy backdrop
    for stage in 0..story.scene_count {
      page.stamp(drawn, layout.tableau_left(stage), layout.tableau_top)
      (frame, corner) = close_up(page, stage, medium, columns)
      expect (stage, shown, eye.lost_edges(frame, drawn, corner)) == (stage, shown, [])
    }
  }
}

// Encodes a frame for a terminal with these colors, and returns what that terminal then shows.
fn as_sent(frame: tui.Frame, palette: colors.ColorSupport) -> tui.Frame {
  var display = tui.Display.new(tui.Modes { palette })
  var terminal = tui.Pane.new(frame.columns, frame.rows, 0)
  _ = terminal.push(display.draw(frame))
  terminal.frame(0)
}

test "with 256 colors, every sort of scene is in color and stands out from the town at every hour" {
  set_time_limit(120s)
  i = each(0..12)
  (people, backdrop) = samples.cast_and_town(i)
  for shown in samples.scenes_with(Person.all[i], Person.all[(i + 1) % 12], Thing.all[i % 8]) {
    drawn = tableau.draw(shown, people)
    var page = copy backdrop
    for stage in 0..story.scene_count {
      page.stamp(drawn, layout.tableau_left(stage), layout.tableau_top)
      (frame, corner) = close_up(page, stage, cells.medium_for(:ansi256))
      seen = eye.pixels(as_sent(frame, :ansi256))
      expect (stage, shown, eye.faint_edges(seen, drawn, corner)) == (stage, shown, [])
      expect (stage, shown, eye.is_in_color(seen)) == (stage, shown, true)
    }
  }
}

test "at every zoom, the ▲ stands among the pixels of the camera's stage" {
  (zoom, size) = (each(Zoom.all), each((56, 15), (80, 14), (133, 34)))
  var page = Picture(layout.width, layout.height)
  for stage in 0..story.scene_count {
    page.fill(stage * layout.stage_width, 0, layout.stage_width, layout.height, rgb(u32(stage)))
  }

  for stage in 0..story.scene_count {
    var frame = tui.Frame.new(size)
    draw(edit frame, page, Camera(stage, zoom), :full_color)
    pointer = eye.find_pointer(frame) else panic("there's no ▲ at stage {stage}")
    expect eye.pixels(frame).at(pointer.x, pointer.y - 1) == rgb(u32(stage))
  }
}

test "from afar, a pennant can be spotted over its scene at every hour, in every color mode" {
  set_time_limit(120s)
  palette: colors.ColorSupport = each(:true_color, :ansi256, :ansi16, :no_color, :plain)
  zoom: Zoom = each(:town, :street)
  page = samples.seeded_scroll(1).picture
  for stage in 0..story.scene_count {
    var frame = tui.Frame.new((80, 14))
    lens = Camera(stage, zoom)
    draw(edit frame, page, lens, cells.medium_for(palette), [stage])
    [foot] = eye.find_pennants(as_sent(frame, palette)) else panic("{stage} has one pennant")
    expect (lens.corner(80, 28).0 + foot.x * zoom.scale - layout.stage_center(stage)).abs() < 6
  }
}

test "pennants cover no scene, stand only over flagged stages, and aren't there up close" {
  (zoom, size) = (each(Zoom.all), each((56, 15), (80, 14), (81, 17), (160, 41)))
  page = flat_page(gray)
  flagged: List<Stage> = [0, 1, 4, 6, 9, 30, 33, 34, 69, 71]
  for stage in [0, 3, 5, 8, 31, 32, 71] {
    var plain = tui.Frame.new(size), marked = tui.Frame.new(size)
    lens = Camera(stage, zoom)
    draw(edit plain, page, lens, :woodcut)
    draw(edit marked, page, lens, :woodcut, flagged)
    (before, after) = (eye.brightnesses(plain), eye.brightnesses(marked))
    if flagged.has(stage) { expect (before == after) == (zoom == :close) }

    (left, top) = lens.corner(size.0, 2 * size.1)
    for y, row in after {
      for x, tone in row {
        if tone == before[y][x] { continue }
        expect zoom != :close and top + (y + 1) * zoom.scale <= layout.tableau_top
        expect flagged.has((left + x * zoom.scale) / layout.stage_width)
      }
    }
  }
}

// Returns each word that's written on a frame, with the column of its middle.
fn words_on(frame: tui.Frame) -> List<(Text, Int)> {
  var found = List<(Text, Int)>()
  for line in frame.text().lines() {
    var word = ""
    for column, glyph in (line + " ").char_list() {
      if glyph is '0'..='9' | ':' {
        word.push_char(glyph)
      } else if not word.is_empty() {
        found.push((copy word, column - (word.size + 1) / 2))
        word = ""
      }
    }
  }

  found
}

test "on the mounting, each hour in view is written whole under the scene with that time" {
  (zoom, size): (Zoom, (Int, Int)) = each(
    (:town, (160, 41)),
    (:town, (80, 19)),
    (:town, (99, 20)),
    (:town, (900, 22)),
    (:street, (160, 41)),
  )

  medium = each(Medium.all)
  page = flat_page(gray)
  for stage in [0, 4, 43, 44, 45, 46, 47, 48, 71] {
    var frame = tui.Frame.new(size)
    lens = Camera(stage, zoom)
    draw(edit frame, page, lens, medium)
    left = lens.corner(size.0, 2 * size.1).0
    due = List.filled_by(18, i => i + 5).filter_map(hour => {
      column = (layout.stage_center(4 * (hour - 5)) - left).floor_div(zoom.scale)
      if 0 <= column < size.0 { ("{hour}:00", column) } else { none }
    })

    written = words_on(frame)
    expect written.map(word => word.0) == due.map(word => word.0)
    for at, (_, column) in due {
      expect (written[at].1 - column).abs() <= if 2 <= column < size.0 - 2 { 0 } else { 2 }
    }
  }
}

test "the mounting and its hours take nothing from the picture, and no row of brocade is blank" {
  var frame = tui.Frame.new((160, each(17..42)))
  draw(edit frame, flat_page(gray), Camera(30, :town), :full_color)
  seen = eye.pixels(frame)
  for x in 0..60 {
    expect List.filled_by(seen.height, y => seen.at(x, y)).count(tone => tone == gray)
      == layout.height / 6
  }

  for y in 0..frame.rows - 17 - 8 {
    expect Set.of(List.filled_by(160, x => seen.at(x, y))).size > 1
  }
}

test "the ▲ is bolder wherever there's a row for it, and keeps clear of every scene" {
  (zoom, medium, rows) = (each(Zoom.all), each(Medium.all), each(14..20))

  // One of the wedge's two tones has to show, whether the street is light or dark.
  var frame = tui.Frame.new((80, rows))
  page = flat_page(rgb(each(0x000000, 0xffffff)))
  lens = Camera(30, zoom)
  draw(edit frame, page, lens, medium)
  pointer = eye.find_pointer(frame) else panic("there's no ▲")
  (seen, top) = (eye.brightnesses(frame), lens.corner(80, 2 * rows).1)
  var standing_out = 0
  for y, row in seen {
    for x, tone in row {
      if (x == pointer.x and y / 2 == pointer.y / 2) or (tone - row[0]).abs() < 128 { continue }
      if top + y * zoom.scale >= layout.height { continue }  // That's the mounting.
      standing_out += 1
      expect (x - pointer.x).abs() <= 5
      expect top + (y - 1) * zoom.scale >= layout.tableau_top + tableau.height
    }
  }

  expect (standing_out > 0) == (zoom != :close or rows > 14)
  if zoom != :close { expect standing_out >= 16 }
}

test "the street ends after the last stage on show, and the rest of the view is the mounting" {
  (zoom, size) = (each(Zoom.all), each((56, 15), (81, 17), (160, 41), (701, 22), (4_601, 14)))
  last = each(48, 52, 68)

  // These two differ only where they're rolled up.
  page = flat_page(gray)
  var other = flat_page(rgb(0xff00ff))
  other.fill(0, 0, (last + 1) * 72, page.height, gray)
  for stage in [0, last - 3, last - 1, last] {
    var frame = tui.Frame.new(size), again = tui.Frame.new(size)
    draw(edit frame, page, Camera(stage, zoom, last), :full_color)
    draw(edit again, other, Camera(stage, zoom, last), :full_color)
    expect frame.runs() == again.runs()

    seen = eye.pixels(frame)
    row = List.filled_by(seen.width, x => seen.at(x, seen.height / 2 - 2))
    expect row.count(tone => tone == gray) == min(size.0, (last + 1) * 72 / zoom.scale)
    expect not row.has(none)
  }
}

test "no hour that's rolled up is written on the mounting" {
  (zoom, size): (Zoom, (Int, Int)) = each((:town, (900, 22)), (:street, (1_800, 41)))
  hour = each(17..=22)
  var frame = tui.Frame.new(size)
  page = flat_page(gray)
  draw(edit frame, page, Camera(0, zoom, last: 4 * (hour - 5)), each(Medium.all))
  expect words_on(frame).map(word => word.0) == List.filled_by(hour - 4, i => "{i + 5}:00")
}

// Returns each pixel of a view that's more than 8 from its picture, and so past the border.
fn past_the_border(seen: Picture, paint: Color) -> List<(Int, Int)> {
  var all = List<(Int, Int)>()
  for y in 0..seen.height {
    for x in 0..seen.width { all.push((x, y)) }
  }

  inside = all.filter(((x, y)) => seen.at(x, y) == paint)
  (some((left, top)), some((right, bottom))) =
    (inside.first(), inside.last()) else panic("the picture is in view")
  all.filter(((x, y)) => not (left - 8 <= x <= right + 8 and top - 8 <= y <= bottom + 8))
}

test "in any window and at any zoom, all of the brocade is one unbroken lattice" (seed: Int) {
  set_time_limit(120s)
  var rng = random.new(seed)

  // A short street has ends in a small window. The window may be narrower or lower than it, too.
  (zoom, last) = (Zoom.all[rng.below(3)], rng.between(1, 4))
  columns = max(layout.width_through(last) / zoom.scale + rng.between(-20, 80), 56)
  rows = max(layout.height / zoom.scale / 2 + rng.between(-10, 40), 14)

  page = flat_page(gray, layout.width_through(last))
  var frame = tui.Frame.new((columns, rows))
  draw(edit frame, page, Camera(rng.below(last + 1), zoom, last), :full_color)

  (seen, diamond) = (eye.pixels(frame), eye.diamond())
  brocade = past_the_border(seen, gray)
  shifts = List.filled_by(12 * 12, i => (i % 12, i / 12))
  expect shifts.any(((across, down)) => {
    brocade.all(((x, y)) => seen.at(x, y) == diamond.at((x + across) % 12, (y + down) % 12))
  })
}
