// Puts the camera's view of the scroll on the terminal.
import extra/tui
import ./art
import ./camera { Camera, Zoom }
import ./cells { Medium }
import ./color { Color, ink, rgb }
import ./layout { Stage }
import ./mounting { Opening }
import ./picture { Picture }
import ./tableau

const signs: [u8] = embed "art/signs.txt"

// It's bright with a dark outline, so one or the other stands out from whatever is behind it.
const pennant = art.drawing(signs, "pennant")

const pointer_red = rgb(0xb02828)

// The ▲ is the tip of this. Its white rim is for the night.
const red_wedge = art.drawing(signs, "wedge", pointer_red)
const black_wedge = art.drawing(signs, "wedge", ink)

// From afar, each stage in `flagged` has a pennant.
pub fn draw(
  edit frame: tui.Frame,
  page: Picture,
  lens: Camera,
  medium: Medium,
  flagged: [Stage] = [],
) {
  var view = Picture(frame.columns, 2 * frame.rows)
  scale = lens.zoom.scale
  (left, top) = lens.corner(view.width, view.height)
  opening = Opening(left, top, scale, lens.last)
  for y in 0..view.height {
    for x in 0..view.width {
      paint = if opening.contains(x, y) {
        color_seen(page, lens, left + x * scale, top + y * scale)
      } else {
        opening.color_at(x, y)
      }

      view.set(x, y, paint)
    }
  }

  if lens.zoom != :close {
    for stage in flagged {
      (x, y) = pennant_corner(stage, lens, view.width, view.height)

      // Among hatching, an outline alone is lost.
      if medium == :woodcut { view.fill(x, y, pennant.width, pennant.height, ink) }
      view.stamp(pennant, x, y)
    }
  }

  (column, row) = pointer_cell(lens, frame.columns, frame.rows)
  wedge = if medium == :full_color { red_wedge } else { black_wedge }
  view.stamp(wedge, column - wedge.width / 2, wedge_top(row, top, lens.zoom))

  cells.fill(edit frame, view, medium)
  opening.write_hours(edit frame, medium)
  frame.put(column, row, "▲", cells.style(rgb(0xffffff), pointer_red))
}

// Returns the screen's pixel for the square of the scroll that has this point at its top left.
fn color_seen(page: Picture, lens: Camera, x: Int, y: Int) -> Color {
  // Nothing that's rolled up gets into the picture, even as part of a blur.
  proved require x + lens.zoom.scale <= layout.width_through(lens.last)

  page.average(x, y, lens.zoom.scale) else panic("the scroll has no holes")
}

// Returns the top left of a stage's pennant, in a view that has this many pixels. It stands on the
// middle of the scene, but moves along its stage if the edge of the view would cut it off.
fn pennant_corner(stage: Stage, lens: Camera, width: Size, height: Size) -> (Int, Int) {
  proved require lens.zoom != :close
  spec corner = lens.corner(width, height)
  spec x = corner.0 + result.0 * lens.zoom.scale
  spec y = corner.1 + result.1 * lens.zoom.scale

  // All of it is over its own stage, and above every scene.
  claim stage * layout.stage_width
    <= x
    <= (stage + 1) * layout.stage_width - pennant.width * lens.zoom.scale
  claim y + pennant.height * lens.zoom.scale <= layout.tableau_top

  // No view that holds a scene cuts off its top.
  claim if height >= tableau.height { result.1 >= 0 }

  scale = lens.zoom.scale
  (left, top) = lens.corner(width, height)
  first = (stage * layout.stage_width - left).floor_div(scale)
  spare = layout.stage_width / scale - pennant.width
  in_view = max(min(first + spare / 2, width - pennant.width), 0)
  (
    in_view.clamp(first, first + spare),
    (layout.tableau_top - top).floor_div(scale) - pennant.height,
  )
}

// The pointer shows which scene the clock, the caption and Space are about. It's under that scene,
// or at its lower left corner if the view has no row to spare. Returns its column and row.
fn pointer_cell(lens: Camera, columns: Size, rows: Size) -> (Int, Int) {
  spec corner = lens.corner(columns, 2 * rows)
  spec x = corner.0 + result.0 * lens.zoom.scale
  spec y = corner.1 + result.1 * 2 * lens.zoom.scale

  // It's on the camera's stage, and hides none of the scene there.
  claim lens.stage * layout.stage_width
    <= x
    <= (lens.stage + 1) * layout.stage_width - lens.zoom.scale
  claim y >= layout.tableau_top + tableau.height
    or x + lens.zoom.scale <= layout.tableau_left(lens.stage)

  // At rest, it's in any view that has room for a scene and one more row or two more columns.
  spec spare_columns = columns - tableau.width
  spec spare_rows = rows - tableau.height / 2
  claim if not lens.is_gliding() and spare_columns >= 0 and spare_rows >= 0 {
    (spare_rows == 0 and spare_columns < 2) or (0 <= result.0 < columns and 0 <= result.1 < rows)
  }

  scale = lens.zoom.scale
  (left, top) = lens.corner(columns, 2 * rows)
  under = (layout.tableau_top + tableau.height - top).ceil_div(2 * scale)
  if under < rows {
    return ((layout.stage_center(lens.stage) - left).floor_div(scale), under)
  }

  ((layout.tableau_left(lens.stage) - left).floor_div(scale) - 1, rows - 1)
}

// Returns the row of pixels where the wedge starts, given the ▲'s row and the top of the view. It
// leaves a pixel under the scene, so that it can't run into an outline or an arrow. A view that has
// no room for it cuts it off.
fn wedge_top(pointer_row: Int, top: Int, zoom: Zoom) -> Int {
  claim top + (result - 1) * zoom.scale >= layout.tableau_top + tableau.height

  max(2 * pointer_row, (layout.tableau_top + tableau.height - top).ceil_div(zoom.scale) + 1)
}
