// What a visitor can rely on in every state of the kiosk. The program never calls any of this.
part of kiosk

// However the kiosk came to be in this state, the question's whole trail is in the picture.
pub proof fn whole_trail_is_on_show(state: Kiosk, stage: Stage) {
  (today, posed) = (state.scroll.day, state.hunt.question)
  (before, after) =
    (today.moments[stage].place(posed.thing), today.moments[stage + 1].place(posed.thing))
  claim posed.handovers.has(Handover { stage, from: before, to: after }) == (before != after)
  claim before == after or stage <= state.camera.last
  claim scroll.is_on_stage(
    state.scroll.picture,
    tableau.draw(today.scenes[stage], state.scroll.cast),
    stage,
  )
}

// A question that speaks of someone's lost thing can only mean one. Wherever the scroll shows them
// putting down a thing of that kind, it's the very thing, at the first handover of its trail.
pub proof fn lost_thing_is_unmistakable(state: Kiosk, stage: Stage, seen: Thing) {
  posed = state.hunt.question
  first = posed.handovers[0]
  claim if words.ask(posed).contains(" lost ")
      and seen.kind == posed.thing.kind
      and state.scroll.day.scenes[stage].move_of(seen) is some(move)
      and move.from == first.from
      and move.to is :resting(_) {
    seen == posed.thing and stage == first.stage
  }
}

// Two visitors to one scroll who stand in the same place meet the same people and stop at the same
// scenes, whatever their questions are, and however far they've traced them. This is only here to
// be proved, since a lemma can't call `act`.
pub fn following_gives_nothing_away(take one: Kiosk, take other: Kiosk, action: Action) -> Bool {
  claim result

  if action is :hint | :back_to_trail | :next_question or not one.sees_the_same_as(other) {
    return true
  }

  one.act(action)
  other.act(action)
  one.sees_the_same_as(other)
}

fn Kiosk.sees_the_same_as(self, other: Kiosk) -> Bool {
  (@scroll.day.scenes, @camera, @selected, @followed)
    == (other.scroll.day.scenes, other.camera, other.selected, other.followed)
}
