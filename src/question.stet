// The questions that the kiosk can ask about a scroll.
import random { Rng }
import ./day { Whereabouts }
import ./layout { Stage }
import ./scene { Place, Thing }
import ./scroll { Scroll }
import ./tableau
import ./trail { Handover }

// `ending` asks where a thing ended up, and is traced toward night. `owner` asks whose it was at
// first, and is traced back toward dawn.
pub type Ask = ending | owner

pub const choice_count = 4

pub type Question {
  pub readonly thing: Thing,
  pub readonly ask: Ask,
  pub readonly start: Stage,               // the scene that the tracing starts from
  pub readonly handovers: List<Handover>,  // from dawn to night
  pub readonly answer: Place,
  pub readonly choices: List<Place>,
}

pub fn pose(painted: Scroll, thing: Thing, ask: Ask, edit rng: Rng) -> Question {
  claim result.thing == thing and result.ask == ask

  // The whole trail can be seen: no handover is left out, and each is in the picture.
  claim trail.is_complete(result.handovers, painted.day, thing, painted.day.scenes.size)
  claim trail.is_pictured(result.handovers, painted.day, thing)
  claim every step in result.handovers {
    scroll.is_on_stage(
      painted.picture,
      tableau.draw(painted.day.scenes[step.stage], painted.cast),
      step.stage,
    )
  }

  // Following the trail leads to the answer, which is on offer.
  claim match ask {
    :ending => trail.leads(result.handovers, painted.day.dawn().place(thing), result.answer)
    :owner => trail.leads(result.handovers, result.answer, painted.day.latest().place(thing))
  }

  claim result.choices.has(result.answer)

  today = painted.day
  (start, moment) = match ask {
    :ending => (today.scenes.find_where(shown => shown.move_of(thing) is not none), today.latest())
    :owner =>
      (today.scenes.find_last_where(shown => shown.move_of(thing) is not none), today.dawn())
  }

  Question {
    thing,
    ask,
    start: start else panic("every thing is in some scene"),
    handovers: trail.of(today, thing),
    answer: moment.place(thing),
    choices: choices(moment, thing, edit rng),
  }
}

// One wrong choice is where the thing's twin is, so spotting a key at night doesn't settle it.
fn choices(moment: Whereabouts, thing: Thing, edit rng: Rng) -> List<Place> {
  claim result.has(moment.place(thing))

  twin = Thing.all.filter(other => other != thing and other.kind == thing.kind)
  others = rng.sample(Thing.all.filter(other => other.kind != thing.kind), choice_count - 2)
  var places = (twin + others).map(decoy => moment.place(decoy))
  places.push(moment.place(thing))
  rng.shuffle(edit places)
  places
}

// The handovers in the order that a visitor traces them. Going back toward dawn, each is reversed.
pub fn Question.clues(self) -> List<Handover> {
  match @ask {
    :ending => @handovers
    :owner => @handovers.reversed().map(step => Handover { ..step, from: step.to, to: step.from })
  }
}

// Returns one question about each thing. The first is always where the baker's key ended up.
pub fn pose_all(painted: Scroll, edit rng: Rng) -> List<Question> {
  var things: List<Thing> = copy Thing.all, questions = List<Question>()
  rng.shuffle(edit things[1..])
  for at, thing in things {
    questions.push(pose(painted, thing, if at % 3 == 2 { :owner } else { :ending }, edit rng))
  }

  questions
}
