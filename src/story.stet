// Makes up a day's scenes. It only proposes them, and `Day.add` decides whether each can happen.
part story_proof

import random { Rng }
import ./cast { Person }
import ./day { Day, Whereabouts, can_happen }
import ./scene { Kind, Move, Place, Scene, Spot, Thing }

// Each thing has this many turns to be pictured. The first shows it with its owner, and the last
// shows where it ends up. Each round of turns also has an interlude, in which no thing appears.
const rounds = 8

// How often a thing changes hands between its first turn and its last. There are always four people
// with empty hands, so with no more than four handovers, one of them hasn't had it yet.
const min_handovers = 3
const max_handovers = 4

pub const scene_count = rounds * (Thing.all.size + 1)

// What's still to happen to one thing, and the places that it has left.
data Plot { turns_left: Int = rounds, handovers_left: Int, former_places: List<Place> = [] }

type Author { day: Day, plots: List<Plot> }
  claim @plots.size == Thing.all.size and has_owners(@day.dawn()) and never_swaps_twins(@day)
  claim every thing: Thing {
    @plots[Int(thing)].former_places == @day.places_left_by(thing)
  }
  claim every thing: Thing {
    is_on_course(@plots[Int(thing)], @day.dawn().place(thing), @day.latest().place(thing))
  }

// All that the rest of the kiosk takes for granted about a day.
pub spec fn is_full_day(made: Day) -> Bool {
  made.scenes.size == scene_count and has_owners(made.dawn()) and every thing: Thing {
    3 <= made.places_left_by(thing).size <= 5
      and goes_onward(made.places_left_by(thing), made.latest().place(thing))
  }
}

pub spec fn has_owners(dawn: Whereabouts) -> Bool {
  dawn.place(:first_key) == :held(:baker) and every place in dawn.places { place is :held(_) }
}

// A thing never returns to a place that it has left, and never leaves one that's fixed.
pub spec fn goes_onward(left: [Place], now: Place) -> Bool {
  not left.has(now)
    and left.all_distinct(place => place)
    and every place in left { not place.is_fixed() }
}

pub spec fn everyone_recurs(made: Day) -> Bool {
  every person: Person { made.scenes.count(shown => shown.has(:held(person))) >= 2 }
}

// An owner who drops or leaves the thing that they had at dawn loses nothing else of its kind.
pub spec fn owners_lose_only_one(made: Day) -> Bool {
  every stage, shown in made.scenes {
    if shown is :drop(owner, own, _) and made.dawn().place(own) == :held(owner) {
      every other_stage, other in made.scenes {
        if other is :drop(loser, lost, _) and loser == owner and lost.kind == own.kind {
          other_stage == stage
        }
      }
    }
  }
}

pub spec fn neighbors_differ(made: Day) -> Bool {
  every stage in 1..made.scenes.size { not made.scenes[stage].looks_like(made.scenes[stage - 1]) }
}

pub fn make_up(edit rng: Rng) -> Day {
  claim never panics
  claim is_full_day(result)
  claim everyone_recurs(result)
  claim owners_lose_only_one(result)
  claim neighbors_differ(result)

  // Faulty drafts are thrown away. Steering around a fault would change the days that have none.
  loop {
    made = draft(edit rng)
    if Person.all.any(person => appearances(person, made) < 2) { continue }
    if Thing.all.any(thing => owner_loses_both(thing, made)) { continue }
    if repeats_a_scene(made) { continue }
    return made
  }
}

fn appearances(person: Person, today: Day) -> Int {
  today.scenes.count(shown => shown.has(:held(person)))
}

// The first scene in which a thing's owner loses one of its kind isn't also the last.
fn owner_loses_both(thing: Thing, today: Day) -> Bool {
  owner = today.dawn().place(thing)
  today.scenes.find_where(shown => is_loss(shown, owner, thing.kind))
    != today.scenes.find_last_where(shown => is_loss(shown, owner, thing.kind))
}

fn is_loss(shown: Scene, holder: Place, kind: Kind) -> Bool {
  shown is :drop(person, thing, _) and holder == :held(person) and thing.kind == kind
}

fn repeats_a_scene(today: Day) -> Bool {
  proved require never_swaps_twins(today)
  claim result == not neighbors_differ(today)

  for stage in 1..today.scenes.size {
    proof neighbors_alike_are_equal(today, stage)
    if today.scenes[stage] == today.scenes[stage - 1] { return true }
  }

  false
}

fn draft(edit rng: Rng) -> Day {
  claim never panics
  claim is_full_day(result) and never_swaps_twins(result)

  plots = Thing.all.map(_ => Plot { handovers_left: rng.between(min_handovers, max_handovers) })
  blank = Day.new(deal_things(edit rng)) else panic("owners differ")

  // Without these steps, the proof needs a long search.
  prove every plot in plots { plot.former_places.size == 0 }
  prove every thing: Thing { blank.places_left_by(thing).size == 0 }
  var author = Author { day: blank, plots }
  turns = schedule(edit rng)
  for at, turn in turns {
    invariant author.day.scenes.size == at
    invariant every thing: Thing {
      author.plots[Int(thing)].turns_left == turns[at..].count(later => later == thing)
    }

    next = match turn {
      some(thing) => author.take_turn(thing, edit rng)
      none => author.interlude(edit rng)
    }

    author.record(turn, next)
  }

  author.day
}

// Adds a scene to the day, and brings each thing's plot up to date.
fn Author.record(edit self, turn: Thing?, next: Scene) {
  proved require @may_write(turn, next)
  proved require @day.scenes.size < scene_count
  claim never panics
  claim @day.scenes.size == old @day.scenes.size + 1
  claim every thing: Thing {
    @plots[Int(thing)].turns_left == old @plots[Int(thing)].turns_left - Int(turn == thing)
  }

  spec before = @day
  @plots = Thing.all.map(thing => @plots[Int(thing)].after(next.departure_of(thing), turn == thing))
  if not @day.add(next) { panic("the author only proposes scenes that can happen") }
  prove every thing: Thing {
    is_on_course(@plots[Int(thing)], before.dawn().place(thing), @day.latest().place(thing))
  } by {
    stays_on_course(
      (old @plots)[Int(thing)],
      @plots[Int(thing)],
      before.dawn().place(thing),
      Move { from: before.latest().place(thing), to: @day.latest().place(thing) },
      turn == thing,
    )
  }

  prove every thing: Thing {
    @plots[Int(thing)].former_places == @day.places_left_by(thing)
  } by {
    // The plot and the day each gain the place that the thing has just left, if any.
    spec gained = if next.departure_of(thing) is some(place) { [place] } else { [] }
    prove @day.places_left_by(thing) == before.places_left_by(thing) + gained
  }
}

fn Plot.after(take self, departure: Place?, was_its_turn: Bool) -> Plot {
  if was_its_turn { @turns_left -= 1 }
  if departure is some(place) {
    @former_places.push(place)
    if @turns_left > 0 { @handovers_left -= 1 }  // A move on the last turn is extra.
  }

  self
}

// Gives each thing an owner. The first key is always the baker's.
fn deal_things(edit rng: Rng) -> Whereabouts {
  claim never panics
  claim day.are_apart(result) and has_owners(result)

  others = rng.sample(Person.all.filter(person => person != :baker), Thing.all.size - 1)
  Whereabouts { places: [Place.held(:baker)] + others.map(person => Place.held(person)) }
}

// Returns whose turn each scene is, or none for an interlude. Each round overlaps the next, so that
// the stories are braided together.
fn schedule(edit rng: Rng) -> List<Thing?> {
  claim never panics
  claim result.size == scene_count
  claim every thing: Thing { result.count(turn => turn == thing) == rounds }

  var turns = List<(Int, Thing?)>()
  for round in 0..rounds {
    invariant every counted: Thing { turns.count(turn => turn.1 == counted) == round }

    turns.push((round * 100 + rng.below(100), none))
    for index, thing in Thing.all {
      invariant every counted: Thing {
        turns.count(turn => turn.1 == counted) == round + Int(Int(counted) < index)
      }

      // The baker opens the day, and loses the key while every cart is still empty.
      is_opening = thing == :first_key and round < 3
      time = if is_opening { round * 75 - 1 } else { round * 100 + rng.below(200) }
      turns.push((time, thing))
    }
  }

  // Two turns in a row could picture the same scene twice, side by side. This parts most of them,
  // and `make_up` refuses a draft with any that remain.
  var order = turns.sorted_by(turn => turn.0).map(turn => turn.1)
  for at in 1..order.size - 1 {
    invariant every thing: Thing { order.count(turn => turn == thing) == rounds }

    if order[at] == order[at - 1] { order.swap(at, at + 1) }
  }

  order
}

fn Author.take_turn(self, thing: Thing, edit rng: Rng) -> Scene {
  proved require @plots[Int(thing)].turns_left > 0
  claim never panics
  claim @may_write(thing, result)

  Plot { turns_left, handovers_left, .. } = @plots[Int(thing)]
  if turns_left == 1 { return @ending(thing, edit rng) }

  // Handovers are spread over the turns that remain, except that what's lost is often found soon.
  // The baker's key always is, since that's the first trail that a visitor follows.
  place = @day.latest().place(thing)
  is_found =
    place is :resting(_) and handovers_left > 0 and (thing == :first_key or rng.chance(0.6))
  is_due = @is_bakers_key(thing) or is_found or rng.below(turns_left - 1) < handovers_left
  if turns_left == rounds or not is_due { return :carry(place, thing) }

  @handover(thing, edit rng)
}

fn Author.is_bakers_key(self, thing: Thing) -> Bool {
  thing == :first_key and @day.latest().place(thing) == :held(:baker)
}

fn Author.handover(self, thing: Thing, edit rng: Rng) -> Scene {
  proved require @plots[Int(thing)].handovers_left > 0
  claim never panics
  claim @may_write(thing, result)

  proof someone_is_left(@plots[Int(thing)].former_places + @day.latest().places)
  newcomers = @empty_handed().filter(person => not @has_had(:held(person), thing))
  prove every person: Person {
    newcomers.has(person)
      or (@plots[Int(thing)].former_places + @day.latest().places).has(:held(person))
  }

  receiver = @least_seen(newcomers, edit rng)
  prove not @day.latest().places.has(:held(receiver)) and not @has_had(:held(receiver), thing)
  holder = match @day.latest().place(thing) {
    :resting(spot) => return :find(spot, thing, receiver)
    :held(person) => person
  }

  is_lost = @is_bakers_key(thing) or rng.chance(0.3)
  passing = @empty_spots().filter(spot => spot.moves and not @has_had(:resting(spot), thing))
  if is_lost and rng.choice(passing) is some(spot) { return :drop(holder, thing, spot) }

  if rng.chance(0.3) and rng.choice(@trades(holder, thing)) is some(trade) { return trade }
  if rng.chance(0.4) { :sell(holder, thing, receiver) } else { :give(holder, thing, receiver) }
}

// Returns each trade that would bring both people something new.
fn Author.trades(self, holder: Person, thing: Thing) -> List<Scene> {
  proved require @plots[Int(thing)].handovers_left > 0
    and @day.latest().place(thing) == :held(holder)
  claim every trade in result { @may_write(thing, trade) }

  Thing.all.filter_map(other => {
    :held(partner) = @day.latest().place(other) else return none
    plot = @plots[Int(other)]
    is_on_offer = plot.turns_left < rounds and plot.handovers_left > 0
    is_new = other.kind != thing.kind
      and not @has_had(:held(partner), thing)
      and not @has_had(:held(holder), other)
    if is_on_offer and is_new { Scene.trade(holder, thing, partner, other) } else { none }
  })
}

// Only a thing's last turn can leave it at a fixed spot, since the scroll never comes back there.
fn Author.ending(self, thing: Thing, edit rng: Rng) -> Scene {
  proved require @plots[Int(thing)].turns_left == 1
  claim never panics
  claim @may_write(thing, result)

  place = @day.latest().place(thing)
  fixed = rng.choice(@empty_spots().filter(spot => not spot.moves))
  if place is :held(holder) and fixed is some(spot) and rng.chance(0.35) {
    return :drop(holder, thing, spot)
  }

  :carry(place, thing)
}

fn Author.interlude(self, edit rng: Rng) -> Scene {
  claim never panics
  claim @may_write(none, result)

  proof someone_is_left(@day.latest().places)
  idle = @empty_handed()
  match rng.choice(idle.filter(person => @has_just_lost_something(person))) {
    some(loser) => :search(loser)
    none => :stroll(@least_seen(idle, edit rng))
  }
}

fn Author.has_just_lost_something(self, person: Person) -> Bool {
  @day.scenes.last_where(past => past.has(:held(person))) is some(:drop(_, _, spot)) and spot.moves
}

fn Author.has_had(self, place: Place, thing: Thing) -> Bool {
  @plots[Int(thing)].former_places.has(place)
}

fn Author.empty_handed(self) -> List<Person> {
  claim every person: Person {
    result.has(person) == not @day.latest().places.has(:held(person))
  }

  Person.all.filter(person => @day.latest().thing_at(:held(person)) is none)
}

fn Author.empty_spots(self) -> List<Spot> {
  claim every spot in result { not @day.latest().places.has(:resting(spot)) }

  Spot.all.filter(spot => @day.latest().thing_at(:resting(spot)) is none)
}

// Preferring whoever has been pictured least shares out the scenes.
fn Author.least_seen(self, take people: List<Person>, edit rng: Rng) -> Person {
  proved require people.size > 0
  claim never panics
  claim (old people).has(result)

  rng.shuffle(edit people)
  people.min_by(person => appearances(person, @day)) else panic("there are more people than things")
}
