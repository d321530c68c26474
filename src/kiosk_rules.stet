// The rules that every action keeps, which `Kiosk.act` claims. Each compares the kiosk before an
// action with the kiosk after it.
part of kiosk

// Only asking for the next question changes it, and that one is taken from the start.
spec fn only_asking_changes_the_question(before: Kiosk, action: Action, after: Kiosk) -> Bool {
  if action == :next_question {
    after.has_just_opened()
  } else {
    after.hunt.question == before.hunt.question
  }
}

// Only the right answer solves a question, and only that or a mark up close at the next handover
// adds to its trail. Nothing that a visitor has found out is lost.
spec fn progress_is_earned_and_kept(before: Kiosk, action: Action, after: Kiosk) -> Bool {
  if action == :next_question { return true }
  posed = before.hunt.question
  is_right = action is :choose(choice) and posed.choices[choice] == posed.answer
  is_next = action == :mark
    and before.camera.zoom == :close
    and before.hunt.next_clue()?.stage == before.camera.stage

  after.hunt.is_solved() == (before.hunt.is_solved() or is_right)
    and (is_right or after.hunt.traced_count == before.hunt.traced_count + Int(is_next))
    and after.hunt.ruled_out.has_all(before.hunt.ruled_out)
}

spec fn marking_up_close_gets_a_remark(before: Kiosk, action: Action, after: Kiosk) -> Bool {
  if action != :mark or before.camera.zoom != :close { return true }
  after.hunt.is_solved() or after.hunt.outcome.is_fresh()
}

// A remark lasts for as long as the visitor only looks about at its scene.
spec fn looking_about_keeps_the_remark(before: Kiosk, action: Action, after: Kiosk) -> Bool {
  if action is :mark | :choose(_) | :next_question { return true }
  after.camera.stage != before.camera.stage or after.hunt == before.hunt
}

spec fn hint_shows_the_next_handover(before: Kiosk, action: Action, after: Kiosk) -> Bool {
  if action != :hint { return true }
  clue = before.hunt.next_clue() else return true
  after.camera.stage == clue.stage and after.camera.zoom == :close
}

spec fn arrow_keeps_the_zoom(before: Kiosk, action: Action, after: Kiosk) -> Bool {
  arrow_direction(action) is none or after.camera.zoom == before.camera.zoom
}

// While someone is followed, an arrow goes to their nearest scene on show on its side. If there's
// none, the following ends, and it takes its ordinary stride.
spec fn arrow_goes_to_their_nearest_scene(before: Kiosk, action: Action, after: Kiosk) -> Bool {
  direction = arrow_direction(action) else return true
  who = before.followed else return true
  (scenes, from, to) = (before.on_show(), before.camera.stage, after.camera.stage)
  if any stage, shown in scenes { is_past(stage, from, direction) and shown.has(who) } {
    after.followed == who
      and is_past(to, from, direction)
      and to < scenes.size
      and scenes[to].has(who)
      and not any stage, shown in scenes {
        is_past(stage, from, direction) and is_past(to, stage, direction) and shown.has(who)
      }
  } else {
    after.followed is none
      and to == (from + direction * before.camera.zoom.stride).clamp(0, scenes.size - 1)
  }
}

spec fn arrow_direction(action: Action) -> roster.Direction? {
  match action {
    :earlier => -1
    :later => 1
    else => none
  }
}

spec fn is_past(stage: Int, other: Int, direction: roster.Direction) -> Bool {
  if direction < 0 { stage < other } else { stage > other }
}

// Choosing someone stays at this scene if they're in it, and otherwise goes to their first.
spec fn following_starts_at_their_scene(before: Kiosk, action: Action, after: Kiosk) -> Bool {
  if action != :follow_selected { return true }
  who = before.selected else return true
  (scenes, from, to) = (before.on_show(), before.camera.stage, after.camera.stage)
  after.followed == who
    and after.selected is none
    and after.camera.zoom == :close
    and to < scenes.size
    and scenes[to].has(who)
    and if scenes[from].has(who) {
      to == from
    } else {
      every stage in 0..to { not scenes[stage].has(who) }
    }
}

// Stopping ends a following. Only that, an arrow, choosing someone or a new question can change it.
spec fn following_lasts_until_it_is_ended(before: Kiosk, action: Action, after: Kiosk) -> Bool {
  match action {
    :stop_following => after.followed is none
    :earlier | :later | :follow_selected | :next_question => true  // Each has its rule above.
    else => after.followed == before.followed
  }
}

// The who's who and stopping cost a visitor nothing, and only choosing someone moves the camera.
spec fn following_costs_nothing(before: Kiosk, action: Action, after: Kiosk) -> Bool {
  if not action.is_about_following() { return true }
  after.hunt.question == before.hunt.question
    and after.hunt.traced_count == before.hunt.traced_count
    and after.hunt.ruled_out == before.hunt.ruled_out
    and (action == :follow_selected or after.camera == before.camera)
}

spec fn Action.is_about_following(self) -> Bool {
  self is :open_whos_who | :select_previous | :select_next | :close_whos_who | :follow_selected
    | :stop_following
}
