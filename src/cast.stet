// The townspeople who recur along the scroll, and what each is wearing today.
import random

// Each person is known by a trade, and carries that trade's bundle.
pub table Person | bundle: Bundle {
  baker          | :loaves
  fisher         | :rod
  potter         | :jars
  weaver         | :cloth
  logger         | :firewood
  florist        | :flowers
  miller         | :sack
  drummer        | :drum
  roofer         | :ladder
  sweep          | :brush
  fowler         | :birdcage
  farmer         | :sheaf
}

pub type Bundle =
  | loaves
  | rod
  | jars
  | cloth
  | firewood
  | flowers
  | sack
  | drum
  | ladder
  | brush
  | birdcage
  | sheaf

pub table Hat | title: Str {
  straw       | "straw hat"
  top         | "top hat"
  beret       | "beret"
  turban      | "turban"
  plumed      | "plumed cap"
  pointed     | "pointed hat"
  fez         | "fez"
  winged      | "winged cap"
  bowler      | "bowler"
  tricorn     | "tricorn"
  bobble      | "bobble hat"
  jester      | "fool's cap"
}

pub type Coat =
  | red
  | orange
  | yellow
  | lime
  | green
  | teal
  | sky
  | blue
  | violet
  | magenta
  | pink
  | white

// All that a visitor can see of a person up close.
pub data Look { hat: Hat, bundle: Bundle, coat: Coat }

// The hats and coats are in the order of `Person.all`.
pub type Cast { hats: List<Hat>, coats: List<Coat> }
  claim @hats.size == Person.all.size and @coats.size == Person.all.size
  claim every i in 0..@hats.size {
    every j in 0..@hats.size { i == j or @hats[i] != @hats[j] }
  }

// Deals out the hats and coats for a day.
pub fn Cast.new(edit rng: random.Rng) -> Cast {
  var hats: List<Hat> = copy Hat.all, coats: List<Coat> = copy Coat.all
  rng.shuffle(edit hats)
  rng.shuffle(edit coats)
  Cast { hats, coats }
}

pub fn Cast.look(self, person: Person) -> Look {
  Look { hat: @hats[Int(person)], bundle: person.bundle, coat: @coats[Int(person)] }
}

// Coats are left out, because nobody should need to see colors to tell people apart.
pub proof fn nobody_looks_alike(cast: Cast, one: Person, other: Person) {
  require one != other
  claim cast.look(one).hat != cast.look(other).hat
  claim cast.look(one).bundle != cast.look(other).bundle
}

test "the baker doesn't wear the same hat every day" {
  var rng = random.new(1), hats = Set<Hat>()
  for _ in 0..200 { hats.add(Cast.new(edit rng).look(:baker).hat) }
  expect hats.size == Hat.all.size
}
