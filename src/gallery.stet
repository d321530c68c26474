// Draws the who's who: rows of portraits with a name under each, a page at a time.
import extra/tui
import ./cast { Cast }
import ./cells { Medium }
import ./color { ink, rgb }
import ./picture { Picture }
import ./scene { Place }
import ./tableau

// Both are light enough for an outline to stand out in every medium.
const wall = rgb(0xd0bc98)
const spotlight = rgb(0xfff8e0)

// The tallest portrait takes all of these but the last, which is for the name.
const shelf_rows = 12

// The most room that's left between portraits, in a window that has it to spare.
const max_gap = 6

// The entries from `first` up to `end` stand side by side.
data Shelf { first: Size, end: Size }

// The cells that one entry takes up, down to its name.
data Card { entry: Size, left: Int, top: Int, width: Int }

pub fn draw(
  edit frame: tui.Frame,
  entries: [Place],
  selected: Place,
  people: Cast,
  medium: Medium,
) {
  portraits = entries.map(who => tableau.portrait(who, people))
  chosen = entries.find(selected) else panic("only an entry can be selected")
  cards = lay_out(portraits.map(sprite => sprite.width), chosen, frame.columns, frame.rows)

  var page = Picture(frame.columns, 2 * frame.rows)
  page.fill(0, 0, page.width, page.height, wall)
  for card in cards {
    (sprite, floor) = (portraits[card.entry], 2 * card.name_row())
    if card.entry == chosen {
      page.fill(card.left, 2 * card.top, card.width, floor - 2 * card.top, spotlight)
    }

    page.stamp(sprite, card.left + (card.width - sprite.width) / 2, floor - sprite.height)
  }

  cells.fill(edit frame, page, medium)
  for card in cards {
    name = entries[card.entry].name()
    (label, style) = if card.entry == chosen {
      ("► {name} ◄", cells.lettering(spotlight, ink, medium))
    } else {
      ("{name}", cells.lettering(ink, wall, medium))
    }

    frame.put(card.left, card.name_row(), centered(label, card.width), style)
  }

  // The heading never costs a row of portraits.
  (first, last) = (cards[0], cards[cards.size - 1])
  if first.top > 0 {
    write_heading(edit frame, first.entry, entries.size - last.entry - 1, medium)
  }
}

// Says how many entries are out of sight on each side.
fn write_heading(edit frame: tui.Frame, before: Int, after: Int, medium: Medium) {
  style = cells.lettering(ink, wall, medium)
  frame.put(0, 0, centered("WHO'S WHO", frame.columns), tui.Style { ..style, bold: true })
  if before > 0 { frame.put(1, 0, "← {before} more", style) }
  if after > 0 {
    label = "{after} more →"
    frame.put(frame.columns - label.char_count() - 1, 0, label, style)
  }
}

fn Card.name_row(self) -> Int { @top + shelf_rows - 1 }

fn centered(label: Str, width: Int) -> Text {
  label.pad_start((width + label.char_count()) / 2).pad_end(width)
}

// Spreads the selected entry's page over a frame.
fn lay_out(widths: [Size], selected: Size, columns: Size, rows: Size) -> List<Card> {
  shelves = page_of(selected, widths, columns, rows / shelf_rows)

  // The first spare row is for the heading.
  spare_rows = rows - shelves.size * shelf_rows
  row_gap = min(spare_rows / (shelves.size + 1), max_gap / 2)
  var top = (spare_rows - row_gap * (shelves.size - 1)).ceil_div(2), cards = List<Card>()
  for Shelf { first, end } in shelves {
    spare = columns - widths[first..end].sum()
    gap = min(spare / (end - first), max_gap)
    var left = (spare - gap * (end - first)) / 2
    for entry in first..end {
      cards.push(Card { entry, left, top, width: widths[entry] + gap })
      left += widths[entry] + gap
    }

    top += shelf_rows + row_gap
  }

  cards
}

// Each page starts where the one before it ends, except that the last reaches back until it's full.
fn page_of(selected: Size, widths: [Size], columns: Size, shelf_count: Size) -> List<Shelf> {
  require selected < widths.size and shelf_count > 0

  var first = 0
  while page_end(first, widths, columns, shelf_count) <= selected {
    first = page_end(first, widths, columns, shelf_count)
  }

  while first > 0 and page_end(first - 1, widths, columns, shelf_count) == widths.size {
    first -= 1
  }

  shelve(first, widths, columns, shelf_count)
}

fn page_end(first: Size, widths: [Size], columns: Size, shelf_count: Size) -> Size {
  shelve(first, widths, columns, shelf_count).last()?.end else first
}

// Puts as many entries as fit on each shelf, starting with `first`.
fn shelve(first: Size, widths: [Size], columns: Size, shelf_count: Size) -> List<Shelf> {
  var shelves = List<Shelf>(), start = first
  while start < widths.size and shelves.size < shelf_count {
    var end = start + 1
    while end < widths.size and widths[start..end + 1].sum() <= columns { end += 1 }
    shelves.push(Shelf { first: start, end })
    start = end
  }

  shelves
}
