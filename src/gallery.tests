import random
import ./art
import ./cast { Hat, Person }
import ./eye
import ./roster
import ./samples
import ./scene { Kind }
import ./story

const things: [u8] = embed "art/things.txt"

// All fifteen are in this day.
fn everyone() -> List<Place> {
  var rng = random.new(1)
  _ = Cast.new(edit rng)
  entries = roster.of(story.make_up(edit rng).scenes)
  expect entries.size == 15
  entries
}

fn drawn(size: (Int, Int), selected: Place, people: Cast, medium: Medium) -> tui.Frame {
  var frame = tui.Frame.new(size)
  draw(edit frame, everyone(), selected, people, medium)
  frame
}

// Returns each name with where its middle is, as a pixel.
fn names_in(frame: tui.Frame) -> List<(Place, eye.Point)> {
  lines = frame.text()
    .lines()
    .map(line => line.chars.map(c => if c is 'a'..='z' { "{c}" } else { " " }).join(""))
  everyone().filter_map(who => {
    row = try lines.find_where(line => line.contains(who.name()))
    (
      who,
      eye.Point { x: (try lines[row].find_bytes(who.name())) + who.name().size / 2, y: 2 * row },
    )
  })
}

test "just those who are named can be seen, each whole and over their name, and with no thing" {
  (size, selected) = (each((80, 19), (56, 26), (160, 46)), each(everyone()))
  people = samples.cast_with(:baker, :top)
  frame = drawn(size, selected, people, :full_color)
  (seen, named) = (eye.pixels(frame), names_in(frame))
  expect named.any(((who, _)) => who == selected)
  expect Set.of(eye.places(seen, people)) == Set.of(named.map(((who, _)) => who))
  for (who, name) in named {
    sprite = tableau.portrait(who, people)
    corner = eye.find(seen, sprite) else panic("{who} is there")
    expect corner.y + sprite.height == name.y and (corner.x + sprite.width / 2 - name.x).abs() <= 1
  }

  for kind in Kind.all {
    expect eye.find(seen, art.drawing(things, kind.name)) is none
  }
}

test "the selected one alone is marked, by signs as well as by color" {
  (medium, selected) = (each(Medium.all), each(everyone()))
  text = drawn((160, 46), selected, samples.cast_with(:baker, :top), medium).text()
  expect text.contains("► {selected.name()} ◄") and text.count("►") == 1
}

test "whoever wears whichever hat, a portrait is no taller than its shelf" {
  people = samples.cast_with(:baker, each(Hat.all))
  for who in everyone() {
    expect tableau.portrait(who, people).height <= 2 * (shelf_rows - 1)
  }
}

test "a page holds as many as fit, and the last is full too" {
  people = samples.cast_with(:baker, :top)
  cases: List<((Int, Int), Person, Str)> = [
    ((80, 22), :baker, "baker drummer farmer fisher"),
    ((80, 22), :fisher, "baker drummer farmer fisher"),
    ((80, 22), :florist, "florist fowler logger miller"),
    ((79, 23), :baker, "baker drummer farmer"),
    ((80, 24), :baker, "baker drummer farmer fisher florist fowler logger miller"),
    ((80, 24), :potter, "potter roofer sweep weaver barrow cart donkey"),
    ((120, 22), :weaver, "logger miller potter roofer sweep weaver"),
  ]

  for (size, person, names) in cases {
    frame = drawn(size, :held(person), people, :woodcut)
    expect names_in(frame).map(((who, _)) => who.name()).join(" ") == names
  }

  last = drawn((120, 22), :resting(:cart), people, :woodcut)
  expect names_in(last).map(((who, _)) => who.name()).join(" ") == "sweep weaver barrow cart donkey"
}

test "in a window of any size, the selected one is shown, and no card is cut off or covered" (
  extra_columns: u8,
  extra_rows: u8,
) {
  (columns, rows) = (56 + Int(extra_columns), 19 + Int(extra_rows) / 4)
  people = samples.cast_with(:baker, :top)
  widths = everyone().map(who => tableau.portrait(who, people).width)
  for selected in 0..widths.size {
    cards = lay_out(widths, selected, columns, rows)
    expect cards.any(card => card.entry == selected)
    for at, card in cards {
      expect card.width >= widths[card.entry] and 0 <= card.left <= columns - card.width
      expect 0 <= card.top and card.name_row() < rows
      if at == 0 { continue }
      before = cards[at - 1]
      expect card.entry == before.entry + 1
      expect card.top > before.name_row() or card.left >= before.left + before.width
    }
  }
}

test "the heading says how many more there are on each side" {
  cases: List<((Int, Int), Place, Str)> = [
    ((80, 19), :held(:baker), "WHO'S WHO 11 more →"),
    ((56, 26), :held(:florist), "← 4 more WHO'S WHO 7 more →"),
    ((80, 22), :resting(:cart), "← 12 more WHO'S WHO"),
    ((160, 46), :resting(:cart), "WHO'S WHO"),
  ]

  for (size, selected, heading) in cases {
    text = drawn(size, selected, samples.cast_with(:baker, :top), :full_color).text()
    expect text.lines()[0].words().list().join(" ") == heading
  }
}
