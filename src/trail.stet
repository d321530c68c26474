// The way that one thing takes through a day.
import ./day { Day }
import ./scene { Move, Place, Thing }

pub data Handover { stage: Size, from: Place, to: Place }

// Returns each of a thing's handovers, in order.
pub fn of(today: Day, thing: Thing) -> List<Handover> {
  claim is_pictured(result, today, thing)
  claim is_complete(result, today, thing, today.scenes.size)
  claim leads(result, today.dawn().place(thing), today.latest().place(thing))
  claim is_in_order(result)
  claim result.size == today.places_left_by(thing).size

  var found = List<Handover>()
  for stage, shown in today.scenes {
    invariant is_complete(found, today, thing, stage)
    invariant leads(found, today.dawn().place(thing), today.moments[stage].place(thing))
    invariant is_in_order(found) and every step in found { step.stage < stage }

    if shown.move_of(thing) is some(move) and move.from != move.to {
      found.push(Handover { stage, from: move.from, to: move.to })
    }
  }

  found
}

// Each handover is what the scene on its stage shows.
pub spec fn is_pictured(steps: [Handover], today: Day, thing: Thing) -> Bool {
  every step in steps {
    step.stage < today.scenes.size
      and step.from != step.to
      and today.scenes[step.stage].move_of(thing) == Move { from: step.from, to: step.to }
  }
}

// Up to the stage `end`, the thing never changes place except at one of these handovers.
pub spec fn is_complete(steps: [Handover], today: Day, thing: Thing, end: Int) -> Bool {
  every stage in 0..min(end, today.scenes.size) {
    today.moments[stage].place(thing) == today.moments[stage + 1].place(thing)
      or any step in steps { step.stage == stage }
  }
}

// The handovers make an unbroken chain from `start` to `end`.
pub spec fn leads(steps: [Handover], start: Place, end: Place) -> Bool {
  if steps.size == 0 { return start == end }
  steps[0].from == start
    and steps[steps.size - 1].to == end
    and every i in 1..steps.size { steps[i - 1].to == steps[i].from }
}

// Each handover is further toward night than all those before it.
pub spec fn is_in_order(steps: [Handover]) -> Bool {
  every i in 0..steps.size {
    every j in 0..i { steps[j].stage < steps[i].stage }
  }
}

// A thing that has no handover after the stage `last` stays where that scene leaves it.
pub proof fn rests_after(steps: [Handover], today: Day, thing: Thing, last: Size, later: Size) {
  require is_complete(steps, today, thing, today.scenes.size)
  require every step in steps { step.stage <= last }
  require last <= later < today.scenes.size
  claim today.moments[later + 1].place(thing) == today.moments[last + 1].place(thing)

  if later > last { rests_after(steps, today, thing, last, later - 1) }
}
