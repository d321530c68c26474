import ./camera { Zoom }
import ./eye
import ./story

// Returns the first cell of a view in which a red arrow's pixel is above the street at dawn.
fn arrow_cell(medium: Medium) -> tui.Run {
  var page = Picture(layout.stage_width, layout.height), frame = tui.Frame.new((72, 14))
  page.fill(0, 0, page.width, page.height, rgb(0xb8947c))
  page.set(0, layout.tableau_top, rgb(0x9e2228))
  draw(edit frame, page, Camera(0, :close), medium)
  frame.runs()[0][0]
}

test "with 16 colors, an arrow stands out from the street" {
  cell = arrow_cell(medium_for(:ansi16))
  expect cell.text == "▀" and cell.style == tui.Style { color: :numbered(8), background: :white }
}

test "with no colors, an arrow stands out by its shape" {
  cell = arrow_cell(medium_for(:no_color))
  expect cell.text.starts_with("▄███") and cell.style == tui.Style {}
}

test "at every zoom, the ▲ stands among the pixels of the camera's stage" {
  (zoom, size) = (each(Zoom.all), each((56, 15), (80, 14), (133, 34)))
  var page = Picture(layout.width, layout.height)
  for stage in 0..story.scene_count {
    page.fill(stage * layout.stage_width, 0, layout.stage_width, layout.height, rgb(u32(stage)))
  }

  for stage in 0..story.scene_count {
    var frame = tui.Frame.new(size)
    draw(edit frame, page, Camera(stage, zoom), :full_color)
    pointer = eye.find_pointer(frame) else panic("there's no ▲ at stage {stage}")
    expect eye.pixels(frame).at(pointer.x, pointer.y - 1) == rgb(u32(stage))
  }
}
