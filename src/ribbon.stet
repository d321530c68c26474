// A strip under the picture that shows the whole day, with the camera, the traced handovers and the
// scenes of whoever is followed.
import extra/tui
import ./cells
import ./color { ink, rgb }
import ./daylight
import ./layout { Stage }
import ./trail { Handover }

pub fn draw(edit frame: tui.Frame, current: Stage, traced: [Handover], flagged: [Stage]) {
  columns = frame.columns
  for column in 0..columns {
    light = daylight.at(column * layout.width / columns)
    sky = light.zenith.mix(light.horizon, 50)
    glyph = if column == column_of(current, columns) {
      "▲"
    } else if traced.any(clue => column == column_of(clue.stage, columns)) {
      "•"
    } else if flagged.any(stage => column == column_of(stage, columns)) {
      "⚑"
    } else {
      "─"
    }

    mark = if sky.brightness() < 120 { rgb(0xffffff) } else { ink }
    frame.put(column, 0, glyph, cells.style(if glyph == "─" { sky } else { mark }, sky))
  }
}

fn column_of(stage: Stage, columns: Int) -> Int {
  layout.stage_center(stage) * columns / layout.width
}

test "the ribbon marks the camera and each traced handover" {
  var frame = tui.Frame.new((9, 1))
  draw(edit frame, 71, [Handover { stage: 8, from: :held(:baker), to: :resting(:cart) }], [])
  expect frame.text().trim() == "─•──────▲"
}

test "in a shared cell ▲ wins, then a traced handover, and then a followed scene" {
  var frame = tui.Frame.new((9, 1))
  traced = [8, 70].map(stage => Handover { stage, from: :held(:baker), to: :resting(:cart) })
  draw(edit frame, 71, traced, [9, 30, 69])
  expect frame.text().trim() == "─•─⚑────▲"
}
