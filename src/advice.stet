// The line under the question, and what a visitor can trust it for in every state of the kiosk.
import extra/tui
import ./hunt { Outcome }
import ./kiosk { Action, Kiosk }
import ./words

pub data Advice { text: Text, color: tui.Color }

pub fn of(state: Kiosk) -> Advice {
  spec next = state.hunt.next_clue()?.stage
  claim if result.text.contains("←") { next is some(stage) and stage < state.camera.stage }
  claim if result.text.contains("→") { next is some(stage) and stage > state.camera.stage }
  claim if result.text.contains("Not here.") { next != state.camera.stage }

  // An arrow is there whenever one is due.
  claim if state.hunt.outcome.is_fresh() and next is some(stage) {
    (stage >= state.camera.stage or result.text.contains("←"))
      and (stage <= state.camera.stage or result.text.contains("→"))
  }

  Advice {
    text: words.advice(state.hunt, state.camera.stage),
    color: color_for(state.hunt.outcome),
  }
}

table color_for(outcome: Outcome) -> tui.Color {
  :not_tried or :set_off or :already_traced or :moved_on => :usual
  :traced or :solved                                     => :green
  :not_next or :wrong(_)                                 => :yellow
}

// The line is the same whichever scene a visitor goes to, and wherever they go on to from there.
// This is only here to be proved, since a lemma can't call `act`.
pub fn walking_gives_nothing_away(start: Kiosk, one: Action, other: Action) -> Bool {
  claim result

  reached = moved(start, one) else return true
  if moved(start, other) is some(instead) and of(instead) != of(reached) { return false }
  if moved(reached, other) is some(onward) and of(onward) != of(reached) { return false }
  true
}

// Returns none unless the action takes the visitor to another scene, on the same question.
fn moved(take state: Kiosk, action: Action) -> Kiosk? {
  from = state.camera.stage
  state.act(action)
  if action != :next_question and state.camera.stage != from { state } else { none }
}
