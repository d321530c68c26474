import random
import ./story

test "a visitor who does as the line says finishes every trail, and never has to turn round" {
  var state = Kiosk(random.new(each(0..60)))
  for _ in 0..2 { state.act(:zoom_in) }
  for _ in 0..8 {
    posed = state.hunt.question
    is_here =
      "There are two {posed.thing.kind.name}s in town. This one arrives here, so press Space."
    expect (of(state).text == is_here) == (posed.clues()[0].stage == posed.start)

    for _ in 0..story.scene_count {
      text = of(state).text
      expect not text.contains(if posed.ask == :ending { "←" } else { "→" })
      if text.contains("←") { state.act(:earlier) }
      if text.contains("→") { state.act(:later) }
      state.act(:mark)
    }

    expect state.hunt.traced() == posed.clues()
    state.act(:next_question)
  }
}
