import ./cast { Cast, Person }
import ./eye
import ./samples
import ./scene { Spot, Thing }
import ./tableau

test "the lineup is the townspeople and then all that moves, each in alphabetical order" {
  people = Person.all.map(person => Place.held(person))
  movers = Spot.all.filter(spot => spot.moves).map(spot => Place.resting(spot))
  expect lineup == people.sorted_by(who => who.name()) + movers.sorted_by(who => who.name())
}

test "whoever a day never shows is left out, and so is a fixed place" {
  today = samples.day_of([
    :drop(:potter, :first_fan, :well),
    :drop(:baker, :first_key, :cart),
    :stroll(:farmer),
    :find(:cart, :first_key, :potter),
  ])

  expect of(today.scenes).map(who => who.name()) == ["baker", "farmer", "potter", "cart"]
  expect sightings(today.scenes, :held(:potter)) == [0, 3]
    and sightings(today.scenes, :resting(:cart)) == [1, 3]
  expect entry_after(today.scenes, :held(:baker), 1) == :held(:farmer)
  expect entry_after(today.scenes, :held(:baker), -1) == :resting(:cart)
  expect entry_after(today.scenes, :resting(:cart), 1) == :held(:baker)
}

test "in every sort of scene, the rightmost entry is the one that an eye sees there" {
  people = samples.seeded_cast(1)
  for shown in samples.scenes_with(:weaver, :baker, :first_fan) {
    seen = eye.places(tableau.draw(shown, people), people)
    if seen.last_where(who => lineup.has(who)) is some(who) { expect rightmost_in(shown) == who }
  }
}

test "every scene of a day has someone to follow" {
  today = samples.seeded_day(each(0..500))
  entries = of(today.scenes)
  for shown in today.scenes { expect entries.has(rightmost_in(shown)) }
}
