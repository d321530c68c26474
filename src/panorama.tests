// Returns the first cell of a view in which a red arrow's pixel is above the street at dawn.
fn arrow_cell(medium: Medium) -> tui.Run {
  var page = Picture(layout.stage_width, layout.height), frame = tui.Frame.new((72, 14))
  page.fill(0, 0, page.width, page.height, rgb(0xb8947c))
  page.set(0, layout.tableau_top, rgb(0x9e2228))
  draw(edit frame, page, Camera(0, :close), medium)
  frame.runs()[0][0]
}

test "with 16 colors, an arrow stands out from the street" {
  cell = arrow_cell(medium_for(:ansi16))
  expect cell.text == "▀" and cell.style == tui.Style { color: :numbered(8), background: :white }
}

test "with no colors, an arrow stands out by its shape" {
  cell = arrow_cell(medium_for(:no_color))
  expect cell.text.starts_with("▄███") and cell.style == tui.Style {}
}
