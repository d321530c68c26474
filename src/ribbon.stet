// A strip under the picture that spans the stretch on show, with the camera, the traced handovers
// and the scenes of whoever is followed.
import extra/tui
import ./cells
import ./color { ink, rgb }
import ./daylight
import ./layout { Stage }
import ./trail { Handover }

pub fn draw(
  edit frame: tui.Frame,
  current: Stage,
  last: Stage,
  traced: [Handover],
  flagged: [Stage],
) {
  (columns, width) = (frame.columns, layout.width_through(last))
  for column in 0..columns {
    light = daylight.at(column * width / columns)
    sky = light.zenith.mix(light.horizon, 50)
    glyph = if column == column_of(current, columns, width) {
      "▲"
    } else if traced.any(clue => column == column_of(clue.stage, columns, width)) {
      "•"
    } else if flagged.any(stage => column == column_of(stage, columns, width)) {
      "⚑"
    } else {
      "─"
    }

    mark = if sky.brightness() < 120 { rgb(0xffffff) } else { ink }
    frame.put(column, 0, glyph, cells.style(if glyph == "─" { sky } else { mark }, sky))
  }
}

fn column_of(stage: Stage, columns: Int, width: Int) -> Int {
  layout.stage_center(stage) * columns / width
}

test "the ribbon marks the camera and each traced handover" {
  var frame = tui.Frame.new((9, 1))
  draw(edit frame, 71, 71, [Handover { stage: 8, from: :held(:baker), to: :resting(:cart) }], [])
  expect frame.text().trim() == "─•──────▲"
}

test "in a shared cell ▲ wins, then a traced handover, and then a followed scene" {
  var frame = tui.Frame.new((9, 1))
  traced = [8, 70].map(stage => Handover { stage, from: :held(:baker), to: :resting(:cart) })
  draw(edit frame, 71, 71, traced, [9, 30, 69])
  expect frame.text().trim() == "─•─⚑────▲"
}

test "a shorter stretch is spread over the whole ribbon, light and all" {
  var whole = tui.Frame.new((72, 1)), short = tui.Frame.new((53, 1)), narrow = tui.Frame.new((9, 1))
  draw(edit whole, 0, 71, [], [])
  draw(edit short, 0, 52, [], [])
  expect whole.runs()[0].map(run => run.style).first_items(short.runs()[0].size)
    == short.runs()[0].map(run => run.style)

  draw(
    edit narrow,
    52,
    52,
    [Handover { stage: 26, from: :held(:baker), to: :resting(:cart) }],
    [44],
  )
  expect narrow.text().trim() == "────•──⚑▲"
}
