// Makes up a day's scenes. It only proposes them, and `Day.add` decides whether each can happen.
import random { Rng }
import ./cast { Person }
import ./day { Day, Whereabouts }
import ./scene { Place, Scene, Spot, Thing }

// Each thing has this many turns to be pictured. The first shows it with its owner, and the last
// shows where it ends up. Each round of turns also has an interlude, in which no thing appears.
const rounds = 8

// How often a thing changes hands between its first turn and its last. There are always four people
// with empty hands, so with no more than four handovers, one of them hasn't had it yet.
const min_handovers = 3
const max_handovers = 4

pub const scene_count = rounds * (Thing.all.size + 1)

// What's still to happen to one thing.
data Plot { turns_left: Int = rounds, handovers_left: Int }

type Author { day: Day, plots: List<Plot> }

pub fn make_up(edit rng: Rng) -> Day {
  claim result.scenes.size == scene_count

  plots = Thing.all.map(_ => Plot { handovers_left: rng.between(min_handovers, max_handovers) })
  var author = Author { day: Day.new(deal_things(edit rng)) else panic("owners differ"), plots }
  turns = schedule(edit rng)
  for at in 0..scene_count {
    next = match turns[at] {
      some(thing) => author.take_turn(thing, edit rng)
      none => author.interlude(edit rng)
    }

    if not author.day.add(next) { panic("the author only proposes scenes that can happen") }
  }

  author.day
}

// Gives each thing an owner. The first key is always the baker's.
fn deal_things(edit rng: Rng) -> Whereabouts {
  others = rng.sample(Person.all.filter(person => person != :baker), Thing.all.size - 1)
  Whereabouts { places: [Place.held(:baker)] + others.map(person => Place.held(person)) }
}

// Returns whose turn each scene is, or none for an interlude. Each round overlaps the next, so that
// the stories are braided together.
fn schedule(edit rng: Rng) -> List<Thing?> {
  var turns = List<(Int, Thing?)>()
  for round in 0..rounds {
    turns.push((round * 100 + rng.below(100), none))
    for thing in Thing.all {
      // The baker opens the day, and loses the key while every cart is still empty.
      is_opening = thing == :first_key and round < 3
      time = if is_opening { round * 75 - 1 } else { round * 100 + rng.below(200) }
      turns.push((time, thing))
    }
  }

  // Two turns in a row could picture the same scene twice, side by side.
  var order = turns.sorted_by(turn => turn.0).map(turn => turn.1)
  for at in 1..order.size - 1 {
    if order[at] == order[at - 1] { order.swap(at, at + 1) }
  }

  order
}

fn Author.take_turn(edit self, thing: Thing, edit rng: Rng) -> Scene {
  Plot { turns_left, handovers_left } = @plots[Int(thing)]
  @plots[Int(thing)].turns_left -= 1
  if turns_left == 1 { return @ending(thing, edit rng) }

  // Handovers are spread over the turns that remain, except that what's lost is often found soon.
  // The baker's key always is, since that's the first trail that a visitor follows.
  place = @day.latest().place(thing)
  is_found =
    place is :resting(_) and handovers_left > 0 and (thing == :first_key or rng.chance(0.6))
  is_due = @is_bakers_key(thing) or is_found or rng.below(turns_left - 1) < handovers_left
  if turns_left == rounds or not is_due { return :carry(place, thing) }

  next = @handover(thing, edit rng)
  for moved in Thing.all {
    if next.move_of(moved) is not none { @plots[Int(moved)].handovers_left -= 1 }
  }

  next
}

fn Author.is_bakers_key(self, thing: Thing) -> Bool {
  thing == :first_key and @day.latest().place(thing) == :held(:baker)
}

fn Author.handover(self, thing: Thing, edit rng: Rng) -> Scene {
  receiver =
    @least_seen(@empty_handed().filter(person => not @has_had(:held(person), thing)), edit rng)
  holder = match @day.latest().place(thing) {
    :resting(spot) => return :find(spot, thing, receiver)
    :held(person) => person
  }

  is_lost = @is_bakers_key(thing) or rng.chance(0.3)
  passing = @empty_spots().filter(spot => spot.moves and not @has_had(:resting(spot), thing))
  if is_lost and rng.choice(passing) is some(spot) { return :drop(holder, thing, spot) }

  if rng.chance(0.3) and rng.choice(@trades(holder, thing)) is some(trade) { return trade }
  if rng.chance(0.4) { :sell(holder, thing, receiver) } else { :give(holder, thing, receiver) }
}

// Returns each trade that would bring both people something new.
fn Author.trades(self, holder: Person, thing: Thing) -> List<Scene> {
  Thing.all.filter_map(other => {
    :held(partner) = @day.latest().place(other) else return none
    plot = @plots[Int(other)]
    is_on_offer = plot.turns_left < rounds and plot.handovers_left > 0
    is_new = other.kind != thing.kind
      and not @has_had(:held(partner), thing)
      and not @has_had(:held(holder), other)
    if is_on_offer and is_new { Scene.trade(holder, thing, partner, other) } else { none }
  })
}

// Only a thing's last turn can leave it at a fixed spot, since the scroll never comes back there.
fn Author.ending(self, thing: Thing, edit rng: Rng) -> Scene {
  place = @day.latest().place(thing)
  fixed = rng.choice(@empty_spots().filter(spot => not spot.moves))
  if place is :held(holder) and fixed is some(spot) and rng.chance(0.35) {
    return :drop(holder, thing, spot)
  }

  :carry(place, thing)
}

fn Author.interlude(self, edit rng: Rng) -> Scene {
  idle = @empty_handed()
  match rng.choice(idle.filter(person => @has_just_lost_something(person))) {
    some(loser) => :search(loser)
    none => :stroll(@least_seen(idle, edit rng))
  }
}

fn Author.has_just_lost_something(self, person: Person) -> Bool {
  @day.scenes.last_where(past => past.has(:held(person))) is some(:drop(_, _, spot)) and spot.moves
}

fn Author.has_had(self, place: Place, thing: Thing) -> Bool {
  @day.moments.any(moment => moment.place(thing) == place)
}

fn Author.empty_handed(self) -> List<Person> {
  Person.all.filter(person => @day.latest().thing_at(:held(person)) is none)
}

fn Author.empty_spots(self) -> List<Spot> {
  Spot.all.filter(spot => @day.latest().thing_at(:resting(spot)) is none)
}

// Preferring whoever has been pictured least makes everyone recur.
fn Author.least_seen(self, take people: List<Person>, edit rng: Rng) -> Person {
  rng.shuffle(edit people)
  people.min_by(person => @day.scenes.count(past => past.has(:held(person))))
    else panic("there are more people than things")
}
