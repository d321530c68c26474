import crc
import ./cast { Person }
import ./scene

test "after eight questions, a new scroll is painted" {
  var state = Kiosk(random.new(1))
  first_day = copy state.scroll.day.scenes
  for _ in 0..7 { state.act(:next_question) }
  expect state.scroll.day.scenes == first_day

  state.act(:next_question)
  expect state.scroll.day.scenes != first_day
  expect state.hunt.question.handovers == trail.of(state.scroll.day, :first_key)
}

test "a handover can only be marked up close" {
  var state = Kiosk(random.new(1))
  for action in [Action.hint, :zoom_out, :mark] { state.act(action) }
  expect state.camera.zoom == :close and state.hunt.traced_count == 0
  state.act(:mark)
  expect state.hunt.traced_count == 1
}

test "a visitor who wanders off can go back to the last handover they traced" {
  var state = Kiosk(random.new(1))
  for action in [Action.hint, :mark, :last_on_show, :back_to_trail] { state.act(action) }
  expect state.camera.stage == state.hunt.question.handovers[0].stage
}

// The claims are about the calls that return, so this checks that they do. Nine questions are
// enough to reach a second scroll.
test "no run of actions panics, and each counts as use" (actions: List<Action>) {
  set_time_limit(120s)
  var state = Kiosk(random.new(1))
  for _ in 0..9 {
    for action in actions + [:next_question] { state.act(action) }
  }

  expect state.action_count == 9 * (actions.size + 1)
}

test "the question stays with its scroll while the kiosk is left, drifts and is woken" {
  var state = Kiosk(random.new(1)), rng = random.new(each(0..4))
  var days = Set<List<scene.Scene>>()
  for _ in 0..30 {
    if rng.chance(0.3) { state.act(:next_question) }
    state.leave_unattended()
    for _ in 0..rng.below(1_000) { state.animate() }
    invited = copy state.hunt.question
    state.wake()
    expect state.hunt.question == invited and state.camera.stage == invited.start
    expect invited.handovers == trail.of(state.scroll.day, invited.thing)
    days.add(state.scroll.day.scenes)
  }

  expect days.size >= 4
}

test "the who's who and following leave a seed's later scrolls and questions as they were" {
  var browsing = Kiosk(random.new(1)), plain = Kiosk(random.new(1))
  for _ in 0..17 {
    for action in [Action.open_whos_who, :select_next, :follow_selected, :later, :next_question] {
      browsing.act(action)
    }

    plain.act(:next_question)
    expect browsing.hunt == plain.hunt and browsing.scroll.day.scenes == plain.scroll.day.scenes
  }
}

// This goes by where the thing is at each moment, and not by a question's trail.
fn stays_put_after(last: Stage, thing: Thing, painted: Scroll) -> Bool {
  later = painted.day.moments[last + 1..]
  later.all(moment => moment.place(thing) == later[0].place(thing))
}

// This goes by the scenes, and not by the day's record of where things are.
fn last_seen(thing: Thing, scenes: [Scene]) -> Place? {
  scenes.filter_map(shown => shown.move_of(thing)?.to).last()
}

// What should become of a whole scroll's choices when the scenes after `last` are rolled up.
fn choices_after(last: Stage, usual: Question, painted: Scroll) -> List<Place> {
  if usual.ask == :owner { return usual.choices }
  scenes = painted.day.scenes
  usual.choices.map(place => {
    thing = Thing.all.first_where(thing => last_seen(thing, scenes) == place)
      else panic("something ends up there")
    last_seen(thing, scenes[..last + 1]) else panic("it has been seen by then")
  })
}

test "rolled up, a seed asks just those of its usual questions whose whole trail is on show" {
  set_time_limit(120s)
  (seed, hour) = (each(0, 1, 7, 247), each(17..=22))
  last = layout.stage_at(hour)
  var whole = Kiosk(random.new(seed)), rolled = Kiosk(random.new(seed), last)
  for _ in 0..24 {
    usual = whole.hunt.question
    if stays_put_after(last, usual.thing, whole.scroll) {
      asked = rolled.hunt.question
      expect rolled.scroll.day.scenes == whole.scroll.day.scenes
      expect words.ask(asked) == words.ask(usual).replace("By night", "By {hour}:00")
      expect (asked.handovers, asked.answer) == (usual.handovers, usual.answer)
      expect asked.choices == choices_after(last, usual, whole.scroll)
      expect rolled.camera.last == last and rolled.camera.stage <= last
      rolled.act(:next_question)
    }

    whole.act(:next_question)
  }
}

test "a scroll with no whole trail on show is passed over for the seed's next, just as it's painted" {
  var whole = Kiosk(random.new(52))
  last = layout.stage_at(17)
  expect not Thing.all.any(thing => stays_put_after(last, thing, whole.scroll))
  for _ in 0..8 { whole.act(:next_question) }
  expect Kiosk(random.new(52), last).scroll.picture == whole.scroll.picture
}

// The staff may have chosen a seed for its towns and questions, so these pin what the seeds give.
// They don't show that any of it is right. If one of the two tests below fails, look for a random
// draw that was added, dropped or moved, or a change to which days are made up again. To see what
// differs, `trace` the record before and after your change. Take the new sum only if the seeds were
// meant to change, or if all that differs is a name or a wording that you changed on purpose.
const first_scrolls_checksum = 895_539_207
const later_scrolls_checksum = 1_798_097_382

test "a seed keeps its first scroll's scenes, hats, questions and choices" {
  set_time_limit(120s)
  var record = ""
  for seed in 0..120 {
    state = Kiosk(random.new(seed))
    for shown in state.scroll.day.scenes { record.add("{shown}\n") }
    for person in Person.all { record.add("{state.scroll.cast.look(person).hat.name}\n") }
    for posed in [state.hunt.question] + state.unasked {
      record.add("{posed.thing.name} {posed.ask.name} {posed.choices}\n")
    }
  }

  expect crc.crc32(0, record) == first_scrolls_checksum
}

// Seeds 52 and 247 each have a scroll that `--until 17` passes over, and that has to be shown here.
test "with nothing rolled up, a seed keeps its later scrolls, and each question its start" {
  var record = ""
  for seed in [1, 52, 247] {
    var state = Kiosk(random.new(seed))
    for _ in 0..24 {
      posed = state.hunt.question
      record.add("{state.scroll.day.scenes} {words.ask(posed)} {posed.start} {posed.choices}\n")
      state.act(:next_question)
    }
  }

  expect crc.crc32(0, record) == later_scrolls_checksum
}
