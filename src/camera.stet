// Which part of the scroll a visitor is looking at.
import ./layout { Stage }
import ./tableau

// `scale` is how many of the scroll's pixels go across one on the screen, and `stride` is how many
// stages one press of an arrow passes.
pub table Zoom | scale: Int | stride: Int | closer: Zoom | further: Zoom {
  town         | 6          | 2           | :street      | :town
  street       | 3          | 1           | :close       | :town
  close        | 1          | 1           | :close       | :street
}

// `x` is the column of the scroll in the middle of the view. It glides toward `stage`.
pub type Camera {
  pub readonly stage: Stage,
  pub zoom: Zoom,
  pub readonly x: Int,
  pub readonly last: Stage,  // The street ends after this, and the rest of the scroll is rolled up.
}
  claim @stage <= @last

pub fn Camera.new(stage: Stage, zoom: Zoom, last: Stage = layout.last_stage) -> Camera {
  proved require stage <= last

  Camera { stage, zoom, x: layout.stage_center(stage), last }
}

pub fn Camera.head_for(edit self, stage: Stage) {
  proved require stage <= @last

  @stage = stage
}

// Returns where a pan by some stages would end. It stops at either end of the street.
pub fn Camera.stage_after(self, stages: Int) -> Stage { (@stage + stages).clamp(0, @last) }

pub fn Camera.is_gliding(self) -> Bool { @x != layout.stage_center(@stage) }

// Moves a third of the remaining way, and always at least a pixel.
pub fn Camera.glide(edit self) {
  distance = layout.stage_center(@stage) - @x
  @x += distance.sign() * distance.abs().ceil_div(3)
}

// Moves one pixel of the screen toward night, and starts again at dawn where the street ends.
pub fn Camera.drift(edit self) {
  @x = (@x + @zoom.scale) % layout.width_through(@last)
  @stage = @x / layout.stage_width
}

// Returns the point of the scroll at the top left of a view that has this many pixels.
pub fn Camera.corner(self, width: Size, height: Size) -> (Int, Int) {
  // Once the camera is at rest, all of its scene is in any view that's large enough.
  claim if not @is_gliding() and width >= tableau.width {
    result.0 <= layout.tableau_left(@stage)
      and layout.tableau_left(@stage) + tableau.width <= result.0 + width * @zoom.scale
  }

  claim if height >= tableau.height {
    result.1 <= layout.tableau_top
      and layout.tableau_top + tableau.height <= result.1 + height * @zoom.scale
  }

  scale = @zoom.scale
  (across, down) = (width * scale, height * scale)
  left = keep_on_scroll(@x - across / 2, across, layout.width_through(@last))

  // The scene is in the middle, unless that would take the two pixels under it from the pointer.
  spare = down - tableau.height
  above = if spare < 4 { 0 } else { spare / 2 }
  top = keep_on_scroll(layout.tableau_top - above, down, layout.height)

  // Moving by whole pixels of the screen stops a distant view from shimmering.
  (left - left.floor_mod(scale), top)
}

// A view that's larger than the scroll has the scroll in its middle.
fn keep_on_scroll(start: Int, view_size: Int, scroll_size: Int) -> Int {
  spare = scroll_size - view_size
  if spare < 0 { spare / 2 } else { start.clamp(0, spare) }
}

test "panning stops at both ends" {
  expect Camera(1, :town).stage_after(-2) == 0
  expect Camera(0, :town).stage_after(500) == 71
  expect Camera(59, :town, last: 60).stage_after(2) == 60
}

test "a glide comes to rest within 25 steps" (from: Stage, to: Stage) {
  var lens = Camera(from, :close)
  lens.head_for(to)
  for _ in 0..25 { lens.glide() }
  expect not lens.is_gliding()
}

test "a drift passes every stage on show, and comes round to dawn" {
  last = each(0..72)
  var lens = Camera(0, :town, last), seen = Set<Int>()
  for _ in 0..(last + 1) * 12 {
    lens.drift()
    seen.add(lens.stage)
  }

  expect seen.size == last + 1 and lens == Camera(0, :town, last)
}
