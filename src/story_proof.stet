// Why the author never runs out of people, or proposes a scene that can't happen.
part of story

// What stays true of a thing all day. It was at `first` at dawn, and is at `now`.
spec fn is_on_course(plot: Plot, first: Place, now: Place) -> Bool {
  planned = plot.former_places.size + plot.handovers_left
  is_finished = plot.turns_left == 0
  0 <= plot.turns_left <= rounds
    and has_time(plot.handovers_left, plot.turns_left)
    and min_handovers <= planned <= max_handovers + Int(is_finished)
    and (is_finished or not now.is_fixed())
    and (plot.former_places.has(first) or (now == first and plot.former_places.size == 0))
    and goes_onward(plot.former_places, now)
}

// The handovers that are planned all fit in before the last turn.
spec fn has_time(handovers: Int, turns: Int) -> Bool {
  turns >= 0 and 0 <= handovers <= max(turns - 1, 0)
}

// This scene can happen now, and keeps every thing on course.
spec fn Author.may_write(self, turn: Thing?, next: Scene) -> Bool {
  can_happen(next, @day.latest()) and not swaps_twins(next) and every thing: Thing {
    may_follow(@plots[Int(thing)], next.move_of(thing), turn == thing)
  }
}

spec fn may_follow(plot: Plot, move: Move?, is_its_turn: Bool) -> Bool {
  if move is some(shown) and shown.from != shown.to {
    is_last_turn = is_its_turn and plot.turns_left == 1
    is_planned = plot.handovers_left > 0 and not shown.to.is_fixed()
    (is_planned or is_last_turn) and not plot.former_places.has(shown.to)
  } else {
    has_time(plot.handovers_left, plot.turns_left - Int(is_its_turn))
  }
}

proof fn stays_on_course(plot: Plot, next: Plot, first: Place, move: Move, is_its_turn: Bool) {
  require is_on_course(plot, first, move.from), may_follow(plot, move, is_its_turn)
  require next == plot.after(if move.from != move.to { move.from } else { none }, is_its_turn)
  claim is_on_course(next, first, move.to)
}

spec fn swaps_twins(shown: Scene) -> Bool {
  shown is :trade(_, given, _, taken) and given.kind == taken.kind
}

spec fn never_swaps_twins(made: Day) -> Bool {
  every shown in made.scenes { not swaps_twins(shown) }
}

// A scene can't be followed by itself with a twin put in, because the twin is somewhere else. The
// exception would be two people who swap twins, and then swap them back.
proof fn neighbors_alike_are_equal(made: Day, stage: Int) {
  require never_swaps_twins(made), 1 <= stage < made.scenes.size
  claim made.scenes[stage].looks_like(made.scenes[stage - 1])
    == (made.scenes[stage] == made.scenes[stage - 1])
}

// Eight things and three former places rule out no more than eleven of the twelve people.
proof fn someone_is_left(taken: [Place]) {
  require taken.size < Person.all.size
  claim any person in Person.all { not taken.has(:held(person)) }

  if every person in Person.all { taken.has(:held(person)) } {
    pigeonhole(Person.all, person => Place.held(person), taken)
  }
}
