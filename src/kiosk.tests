import ./scene

test "after eight questions, a new scroll is painted" {
  var state = Kiosk(random.new(1))
  first_day = copy state.scroll.day.scenes
  for _ in 0..7 { state.act(:next_question) }
  expect state.scroll.day.scenes == first_day

  state.act(:next_question)
  expect state.scroll.day.scenes != first_day
  expect state.hunt.question.handovers == trail.of(state.scroll.day, :first_key)
}

test "a handover can only be marked up close" {
  var state = Kiosk(random.new(1))
  for action in [Action.hint, :zoom_out, :mark] { state.act(action) }
  expect state.camera.zoom == :close and state.hunt.traced_count == 0
  state.act(:mark)
  expect state.hunt.traced_count == 1
}

test "a visitor who wanders off can go back to the last handover they traced" {
  var state = Kiosk(random.new(1))
  for action in [Action.hint, :mark, :night, :back_to_trail] { state.act(action) }
  expect state.camera.stage == state.hunt.question.handovers[0].stage
}

test "whatever visitors do, the question is about the scroll on show" {
  var state = Kiosk(random.new(1)), rng = random.new(each(0..4))
  moves: List<Action> = [
    :earlier,
    :later,
    :hour_earlier,
    :hour_later,
    :dawn,
    :night,
    :zoom_in,
    :zoom_out,
  ]
  for _ in 0..500 {
    actions = moves + [:mark, :choose(rng.below(4)), :hint, :back_to_trail, :next_question]
    state.act(actions[rng.below(actions.size)])
    posed = state.hunt.question
    expect posed.handovers == trail.of(state.scroll.day, posed.thing)
  }
}

test "the question stays with its scroll while the kiosk is left, drifts and is woken" {
  var state = Kiosk(random.new(1)), rng = random.new(each(0..4))
  var days = Set<List<scene.Scene>>()
  for _ in 0..30 {
    if rng.chance(0.3) { state.act(:next_question) }
    state.leave_unattended()
    for _ in 0..rng.below(1_000) { state.animate() }
    invited = copy state.hunt.question
    state.wake()
    expect state.hunt.question == invited and state.camera.stage == invited.start
    expect invited.handovers == trail.of(state.scroll.day, invited.thing)
    days.add(state.scroll.day.scenes)
  }

  expect days.size >= 4
}
