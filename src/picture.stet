// A grid of pixels, for anything from a hat to the whole scroll. A pixel that's none is
// transparent. Whatever is painted outside the edges is clipped.
import ./color { Color, ink }

pub type Picture { pub readonly width: Size, pub readonly height: Size, rows: List<List<Color?>> }
  claim @rows.size == @height and every row in @rows { row.size == @width }

pub fn Picture.new(width: Size, height: Size) -> Picture {
  Picture { width, height, rows: List.filled(height, List<Color?>.filled(width, none)) }
}

// Reads a drawing with a line for each row and a letter for each pixel. A dot is transparent.
pub fn Picture.from_art(art: Str, palette: fn(u8) -> Color) -> Picture {
  lines = art.lines()
  var drawn = Picture(lines[0].size, lines.size)
  for y, line in lines {
    if line.size != drawn.width { panic("a drawing's rows are all one width") }
    for x, letter in line.bytes {
      if letter != '.' { drawn.set(x, y, palette(letter)) }
    }
  }

  drawn
}

pub fn Picture.contains(self, x: Int, y: Int) -> Bool { 0 <= x < @width and 0 <= y < @height }

pub fn Picture.at(self, x: Int, y: Int) -> Color? {
  claim result == @pixel(x, y)

  if @contains(x, y) { @rows[y][x] } else { none }
}

pub spec fn Picture.pixel(self, x: Int, y: Int) -> Color? {
  if 0 <= y < @rows.size and 0 <= x < @rows[y].size { @rows[y][x] } else { none }
}

pub fn Picture.set(edit self, x: Int, y: Int, paint: Color) {
  if @contains(x, y) { @rows[y][x] = paint }
}

// Mixes some paint into a pixel, unless it's transparent.
pub fn Picture.wash(edit self, x: Int, y: Int, paint: Color, percent: Int) {
  if @at(x, y) is some(under) { @set(x, y, under.mix(paint, percent)) }
}

pub fn Picture.fill(edit self, left: Int, top: Int, width: Int, height: Int, paint: Color) {
  for y in top..top + height {
    for x in left..left + width { @set(x, y, paint) }
  }
}

pub fn Picture.disc(edit self, x: Int, y: Int, radius: Int, paint: Color) {
  for dy in -radius..=radius {
    reach = (radius * radius + radius - dy * dy).isqrt()
    @fill(x - reach, y + dy, 2 * reach + 1, 1, paint)
  }
}

// Every painted pixel of `sprite` is here in its own color, so none is covered or cut off.
pub spec fn Picture.shows(self, sprite: Picture, left: Int, top: Int) -> Bool {
  every y in top..top + sprite.height {
    every x in left..left + sprite.width {
      sprite.pixel(x - left, y - top) is none or @pixel(x, y) == sprite.pixel(x - left, y - top)
    }
  }
}

// Paints `sprite` on top of this picture.
pub fn Picture.stamp(edit self, sprite: Picture, left: Int, top: Int) {
  claim @width == old @width and @height == old @height
  claim every y in 0..@height {
    every x in 0..@width {
      @pixel(x, y) == (sprite.pixel(x - left, y - top) else (old self).pixel(x, y))
    }
  }

  for row in max(top, 0)..min(top + sprite.height, @height) {
    overlay(edit @rows[row], sprite.rows[row - top], left)
  }
}

fn overlay(edit row: [Color?], strip: [Color?], left: Int) {
  claim every x in 0..row.size {
    row[x]
      == if 0 <= x - left < strip.size { strip[x - left] else (old row)[x] } else { (old row)[x] }
  }

  for column in max(left, 0)..min(left + strip.size, row.size) {
    row[column] = strip[column - left] else row[column]
  }
}

pub fn Picture.mirrored(self) -> Picture {
  Picture { width: @width, height: @height, rows: @rows.map(row => row.reversed()) }
}

// Returns this with a line of ink around it, which makes it one pixel larger on each side.
pub fn Picture.outlined(self) -> Picture {
  var lined = Picture(@width + 2, @height + 2)
  for y, row in @rows {
    for x, paint in row {
      if paint is none { continue }
      lined.fill(x, y + 1, 3, 1, ink)
      lined.fill(x + 1, y, 1, 3, ink)
    }
  }

  lined.stamp(self, 1, 1)
  lined
}

// Returns the mean color of a square's painted pixels, or none if it has none.
pub fn Picture.average(self, left: Int, top: Int, side: Int) -> Color? {
  var red = 0, green = 0, blue = 0, count = 0
  for y in top..top + side {
    for x in left..left + side {
      paint = @at(x, y) else continue
      red += paint.red
      green += paint.green
      blue += paint.blue
      count += 1
    }
  }

  if count == 0 { return none }
  Color { red: u8(red / count), green: u8(green / count), blue: u8(blue / count) }
}
