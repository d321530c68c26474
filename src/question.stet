// The questions that the kiosk can ask about a scroll.
import random { Rng }
import ./day { Day, Whereabouts }
import ./layout { Stage }
import ./scene { Place, Thing }
import ./scroll { Scroll }
import ./story
import ./trail { Handover }

// `ending` asks where a thing ended up, and is traced toward night. `owner` asks whose it was at
// first, and is traced back toward dawn.
pub type Ask = ending | owner

pub const choice_count = 4

pub type Question {
  pub readonly thing: Thing,
  pub readonly ask: Ask,
  pub readonly start: Stage,               // the scene that the tracing starts from
  pub readonly last: Stage,                // the last scene on show when it's asked
  pub readonly handovers: List<Handover>,  // from dawn to night
  pub readonly answer: Place,
  pub readonly choices: List<Place>,
}
  claim 3 <= @handovers.size <= 5 and trail.is_in_order(@handovers)
  // The trail has no break, and the answer is at the end that the tracing heads for.
  claim match @ask {
    :ending => trail.leads(@handovers, @handovers[0].from, @answer)
    :owner => trail.leads(@handovers, @answer, @handovers[@handovers.size - 1].to)
  }
  // No handover is behind a visitor who sets off from the start.
  claim every step in @handovers {
    step.stage < story.scene_count and (step.stage == @start or is_beyond(step.stage, @start, @ask))
  }
  // Neither the start nor any handover is rolled up.
  claim @start <= @last and every step in @handovers { step.stage <= @last }
  claim @choices.size == 4 and @choices.all_distinct(place => place) and @choices.has(@answer)

// One stage is further than another, in the direction that this sort of question is traced.
pub spec fn is_beyond(stage: Int, other: Int, ask: Ask) -> Bool {
  match ask {
    :ending => stage > other
    :owner => stage < other
  }
}

pub spec fn Question.is_about(self, today: Day) -> Bool {
  (dawn, night) = (today.dawn(), today.latest())
  asked = if @ask == :ending { @last + 1 } else { 0 }

  // The trail is the thing's own, all of it, and the tracing starts at a scene that shows the
  // thing.
  today.scenes.size == story.scene_count
    and trail.is_complete(@handovers, today, @thing, today.scenes.size)
    and trail.is_pictured(@handovers, today, @thing)
    and trail.leads(@handovers, dawn.place(@thing), night.place(@thing))
    and @start < today.scenes.size
    and today.scenes[@start].move_of(@thing) is not none
    // The choices are about the end of the stretch on show, or dawn if it asks whose the thing was.
    and @answer == today.moments[asked].place(@thing)
    and are_fair(@choices, today.moments[asked], @thing)
}

// Each choice is where some thing is at this moment, and both this thing and its twin are at one.
spec fn are_fair(offered: [Place], moment: Whereabouts, thing: Thing) -> Bool {
  (every place in offered { moment.places.has(place) })
    and every twin: Thing { twin.kind != thing.kind or offered.has(moment.place(twin)) }
}

pub fn pose(painted: Scroll, thing: Thing, ask: Ask, edit rng: Rng) -> Question {
  claim never panics
  claim result.thing == thing and result.ask == ask and result.is_about(painted.day)
  claim layout.is_whole_scroll(result.last)

  today = painted.day
  (start, moment) = match ask {
    :ending => (today.scenes.find_where(shown => shown.move_of(thing) is not none), today.latest())
    :owner =>
      (today.scenes.find_last_where(shown => shown.move_of(thing) is not none), today.dawn())
  }

  Question {
    thing,
    ask,
    start: start else panic("every thing is in some scene"),
    last: layout.last_stage,
    handovers: trail.of(today, thing),
    answer: moment.place(thing),
    choices: choices(moment, thing, edit rng),
  }
}

// One wrong choice is where the thing's twin is, so spotting a key at night doesn't settle it.
fn choices(moment: Whereabouts, thing: Thing, edit rng: Rng) -> List<Place> {
  proved require day.are_apart(moment)
  claim never panics
  claim result.size == choice_count and result.all_distinct(place => place)
  claim are_fair(result, moment, thing)

  twin = Thing.all.filter(other => other != thing and other.kind == thing.kind)
  others = rng.sample(Thing.all.filter(other => other.kind != thing.kind), choice_count - 2)
  prove twin.size == 1 and others.size == 2
  prove twin[0].kind == thing.kind and twin[0] != thing
  prove others[0] != others[1] and others[0].kind != thing.kind and others[1].kind != thing.kind
  offered = twin + others + [thing]
  prove offered.all_distinct(shown => shown)
  prove every other: Thing {
    other.kind != thing.kind or other == offered[0] or other == offered[3]
  }

  var places = offered.map(shown => moment.place(shown))
  prove places.all_distinct(place => place)
  prove places.has(moment.place(offered[0])) and places.has(moment.place(offered[3]))
  rng.shuffle(edit places)
  places
}

// The handovers in the order that a visitor traces them. Going back toward dawn, each is reversed.
pub fn Question.clues(self) -> List<Handover> {
  claim result.size == @handovers.size
  claim every at, clue in result {
    step = @handovers[if @ask == :ending { at } else { result.size - 1 - at }]
    clue.stage == step.stage
      and (clue.from, clue.to)
        == if @ask == :ending { (step.from, step.to) } else { (step.to, step.from) }
  }

  // A visitor who follows them from the start never has to turn round, and comes to the answer.
  claim not is_beyond(@start, result[0].stage, @ask)
  claim every at in 1..result.size { is_beyond(result[at].stage, result[at - 1].stage, @ask) }
  claim trail.leads(result, result[0].from, @answer)

  match @ask {
    :ending => @handovers
    :owner => @handovers.reversed().map(step => Handover { ..step, from: step.to, to: step.from })
  }
}

// Returns the question as it's asked when the scenes after `new_last` are rolled up, or none if
// some of its trail is among them.
fn Question.within(self, today: Day, new_last: Stage) -> Question? {
  proved require @is_about(today) and new_last <= @last
  claim never panics
  claim (result is none) == any step in @handovers { step.stage > new_last }
  claim if result is some(kept) {
    kept.last == new_last
      and kept.is_about(today)
      and (kept.thing, kept.ask, kept.handovers, kept.answer) == (@thing, @ask, @handovers, @answer)
      and (@start > new_last or kept.start == @start)
      and offers_the_same_things(self, kept, today)
  }

  claim if new_last == @last { result == self }

  if not @trail_ends_by(new_last) { return none }
  proof trail.rests_after(@handovers, today, @thing, new_last, @last)

  offered = @choices_within(today, new_last)

  // The twin keeps its number, so it's still on offer.
  prove every twin: Thing {
    if @ask == :ending and twin.kind == @thing.kind {
      @choices.find(today.moment_after(@last).place(twin)) is some(at)
        and offered[at] == today.moment_after(new_last).place(twin)
    }
  }

  Question { ..self, last: new_last, start: @start_within(today, new_last), choices: offered }
}

// Each choice stands for the same thing in both questions, under the same number.
spec fn offers_the_same_things(longer: Question, shorter: Question, today: Day) -> Bool {
  if longer.ask == :owner { return shorter.choices == longer.choices }
  (later, earlier) = (today.moments[longer.last + 1], today.moments[shorter.last + 1])
  every at, place in longer.choices {
    every shown: Thing {
      later.place(shown) != place or shorter.choices[at] == earlier.place(shown)
    }
  }
}

fn Question.trail_ends_by(self, stage: Stage) -> Bool {
  @handovers.all(step => step.stage <= stage)
}

// Only a question that's traced back toward dawn can start later than its trail ends. If that start
// is rolled up, it starts from an earlier sight of the thing.
fn Question.start_within(self, today: Day, new_last: Stage) -> Stage {
  if @start <= new_last { return @start }
  today.scenes[..new_last + 1].find_last_where(shown => shown.move_of(@thing) is not none)
    else panic("its handovers show the thing")
}

// Moves each choice back to where its thing is at the new end. Those about dawn stay as they are.
fn Question.choices_within(self, today: Day, new_last: Stage) -> List<Place> {
  if @ask == :owner { return @choices }
  (old_end, new_end) = (today.moment_after(@last), today.moment_after(new_last))
  @choices.map(
    place => new_end.place(old_end.thing_at(place) else panic("each choice has a thing"))
  )
}

// Returns those that can still be asked when the scenes after `last` are rolled up, in order.
pub fn all_within(questions: [Question], today: Day, last: Stage) -> List<Question> {
  proved require every posed in questions {
    posed.is_about(today) and layout.is_whole_scroll(posed.last)
  }

  claim never panics
  claim every kept in result { kept.is_about(today) and kept.last == last }

  // With nothing rolled up, every question stays just as it is.
  claim if layout.is_whole_scroll(last) { result == questions }

  var found = List<Question>()
  for posed in questions {
    if posed.within(today, last) is some(kept) { found.push(kept) }
  }

  found
}

// Returns one question about each thing. The first is always where the baker's key ended up.
pub fn pose_all(painted: Scroll, edit rng: Rng) -> List<Question> {
  claim never panics
  claim result.size == Thing.all.size
    and every thing: Thing { result.any(posed => posed.thing == thing) }
  claim result[0].thing == :first_key and result[0].ask == :ending
  claim every posed in result {
    posed.is_about(painted.day) and layout.is_whole_scroll(posed.last)
  }

  var things: List<Thing> = copy Thing.all, questions = List<Question>()
  rng.shuffle(edit things[1..])
  for at, thing in things {
    questions.push(pose(painted, thing, if at % 3 == 2 { :owner } else { :ending }, edit rng))
  }

  questions
}
