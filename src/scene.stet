// The things that change hands, the places they can be, and the scenes that picture them.
import ./cast { Person }

pub type Kind = key | fan | book | teapot

// There are two things of each kind, and they look the same. So a visitor can't skip to the end of
// the scroll to find one, and has to follow it from hand to hand.
pub table Thing | kind: Kind {
  first_key     | :key
  second_key    | :key
  first_fan     | :fan
  second_fan    | :fan
  first_book    | :book
  second_book   | :book
  first_teapot  | :teapot
  second_teapot | :teapot
}

// A resting place. One that moves keeps pace with the day, so it can be pictured again later.
pub table Spot | moves: Bool {
  cart         | true
  barrow       | true
  donkey       | true
  well         | false
  shrine       | false
  nest         | false
}

pub type Place = held(Person) | resting(Spot)

pub fn Place.name(self) -> Str {
  match self {
    :held(person) => person.name
    :resting(spot) => spot.name
  }
}

pub spec fn Place.is_fixed(self) -> Bool { self is :resting(spot) and not spot.moves }

// A thing as one scene shows it. If it's only being carried along, `from` and `to` are equal.
pub data Move { from: Place, to: Place }

pub type Scene =
  | stroll(Person)  // with empty hands
  | search(Person)  // for something that they dropped
  | carry(Place, Thing)
  | give(giver: Person, Thing, receiver: Person)
  | sell(seller: Person, Thing, buyer: Person)
  | trade(left: Person, given: Thing, right: Person, taken: Thing)
  | drop(Person, Thing, Spot)
  | find(Spot, Thing, Person)

// Returns what this scene shows of a thing, or none if the thing isn't in it.
pub fn Scene.move_of(self, thing: Thing) -> Move? {
  match self {
    :carry(place, shown) if shown == thing => Move { from: place, to: place }
    :give(from, shown, to) | :sell(from, shown, to) | :trade(from, shown, to, _)
      if shown == thing => Move { from: :held(from), to: :held(to) }
    :trade(to, _, from, shown) if shown == thing => Move { from: :held(from), to: :held(to) }
    :drop(from, shown, to) if shown == thing => Move { from: :held(from), to: :resting(to) }
    :find(from, shown, to) if shown == thing => Move { from: :resting(from), to: :held(to) }
    else => none
  }
}

// Returns the place that a thing leaves in this scene, or none if it stays where it is.
pub fn Scene.departure_of(self, thing: Thing) -> Place? {
  move = try @move_of(thing)
  if move.from != move.to { move.from } else { none }
}

// The people and resting places in the scene, from left to right.
pub fn Scene.places(self) -> (Place, Place?) {
  match self {
    :stroll(person) | :search(person) => (:held(person), none)
    :carry(place, _) => (place, none)
    :give(left, _, right) | :sell(left, _, right) | :trade(left, _, right, _) =>
      (:held(left), :held(right))
    :drop(person, _, spot) => (:held(person), :resting(spot))
    :find(spot, _, person) => (:resting(spot), :held(person))
  }
}

pub fn Scene.has(self, place: Place) -> Bool {
  (left, right) = @places()
  left == place or right == place
}

// A visitor couldn't tell these apart, since twins look the same.
pub spec fn Scene.looks_like(self, other: Scene) -> Bool {
  @places() == other.places() and match (self, other) {
    (:stroll(_), :stroll(_)) | (:search(_), :search(_)) => true
    (:carry(_, shown), :carry(_, like))
      | (:give(_, shown, _), :give(_, like, _))
      | (:sell(_, shown, _), :sell(_, like, _))
      | (:drop(_, shown, _), :drop(_, like, _))
      | (:find(_, shown, _), :find(_, like, _)) => shown.kind == like.kind
    (:trade(_, given, _, taken), :trade(_, like_given, _, like_taken)) =>
      given.kind == like_given.kind and taken.kind == like_taken.kind
    else => false
  }
}

test "a trade moves two things in opposite directions" {
  trade = Scene.trade(:baker, :first_key, :sweep, :first_fan)
  expect trade.move_of(:first_key) == Move { from: :held(:baker), to: :held(:sweep) }
  expect trade.move_of(:first_fan) == Move { from: :held(:sweep), to: :held(:baker) }
  expect trade.move_of(:second_key) is none
}
