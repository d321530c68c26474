// Puts the camera's view of the scroll on the terminal.
import extra/tui
import ./camera { Camera }
import ./cells { Medium }
import ./color { rgb }
import ./layout
import ./picture { Picture }
import ./tableau

// The silk that the scroll is mounted on, which shows if the window is larger than the scroll.
const mounting = rgb(0x282430)

pub fn draw(edit frame: tui.Frame, page: Picture, lens: Camera, medium: Medium) {
  scale = lens.zoom.scale
  (left, top) = lens.corner(frame.columns, 2 * frame.rows)
  for row in 0..frame.rows {
    for column in 0..frame.columns {
      (x, y) = (left + column * scale, top + 2 * row * scale)
      upper = page.average(x, y, scale) else mounting
      lower = page.average(x, y + scale, scale) else mounting
      cells.put(edit frame, column, row, upper, lower, medium)
    }
  }

  pointer = pointer_cell(lens, frame.columns, frame.rows)
  frame.put(pointer.0, pointer.1, "▲", cells.style(rgb(0xffffff), rgb(0xb02828)))
}

// The pointer shows which scene the clock, the caption and Space are about. It's under that scene,
// or at its lower left corner if the view has no row to spare. Returns its column and row.
fn pointer_cell(lens: Camera, columns: Size, rows: Size) -> (Int, Int) {
  spec corner = lens.corner(columns, 2 * rows)
  spec x = corner.0 + result.0 * lens.zoom.scale
  spec y = corner.1 + result.1 * 2 * lens.zoom.scale

  // It's on the camera's stage, and hides none of the scene there.
  claim lens.stage * layout.stage_width
    <= x
    <= (lens.stage + 1) * layout.stage_width - lens.zoom.scale
  claim y >= layout.tableau_top + tableau.height
    or x + lens.zoom.scale <= layout.tableau_left(lens.stage)

  // At rest, it's in any view that has room for a scene and one more row or two more columns.
  spec spare_columns = columns - tableau.width
  spec spare_rows = rows - tableau.height / 2
  claim if not lens.is_gliding() and spare_columns >= 0 and spare_rows >= 0 {
    (spare_rows == 0 and spare_columns < 2) or (0 <= result.0 < columns and 0 <= result.1 < rows)
  }

  scale = lens.zoom.scale
  (left, top) = lens.corner(columns, 2 * rows)
  under = (layout.tableau_top + tableau.height - top).ceil_div(2 * scale)
  if under < rows {
    return ((layout.stage_center(lens.stage) - left).floor_div(scale), under)
  }

  ((layout.tableau_left(lens.stage) - left).floor_div(scale) - 1, rows - 1)
}
