import ./samples { seeded_day }
import ./tableau
import ./words

fn expect_a_full_day(made: Day) {
  expect made.scenes.size == 72
  expect made.scenes[0] == :carry(:held(:baker), :first_key)
  expect made.scenes.any(next => next is :drop(:baker, :first_key, _))

  for person in Person.all {
    expect made.scenes.count(next => next.has(:held(person))) >= 2
  }

  for thing in Thing.all {
    moves = made.scenes.filter_map(next => next.move_of(thing))
    expect moves[0].from == moves[0].to
    handovers = moves.count(move => move.from != move.to)
    expect 3 <= handovers <= 5
    expect Set.of(moves.map(move => move.to)).size == handovers + 1  // It never goes back.
  }

  expect not made.scenes.any(next => next is :find(spot, _, _) and not spot.moves)

  // A well can't be at two places in the street.
  for spot in Spot.all {
    expect spot.moves or made.scenes.count(next => next.has(:resting(spot))) <= 1
  }
}

test "any seed makes a full day, in which everyone recurs and everything changes hands" (
  seed: Int,
) {
  expect_a_full_day(seeded_day(seed))
}

test "the first 2,000 seeds each make a full day" {
  for seed in 0..2_000 { expect_a_full_day(seeded_day(seed)) }
}

test "at each step along the street, both the picture and the caption change" {
  people = samples.seeded_cast(1)
  for seed in 0..300 {
    scenes = seeded_day(seed).scenes
    (pictures, captions) = (
      scenes.map(shown => tableau.draw(shown, people)),
      scenes.map(shown => words.caption(shown, people)),
    )

    for stage in 1..72 {
      expect captions[stage] != captions[stage - 1]
      expect pictures[stage] != pictures[stage - 1]
    }
  }
}

test "people carry, give, sell, trade, drop, search for and find things" {
  scenes = seeded_day(1).scenes
  expect scenes.any(next => next is :carry(_, _))
  expect scenes.any(next => next is :give(_, _, _))
  expect scenes.any(next => next is :sell(_, _, _))
  expect scenes.any(next => next is :trade(_, _, _, _))
  expect scenes.any(next => next is :drop(_, _, _))
  expect scenes.any(next => next is :search(_))
  expect scenes.any(next => next is :find(_, _, _))
}

// Returns each scene in which an owner who has lost their own thing has its twin.
fn scenes_with_a_losers_twin(made: Day) -> List<Scene> {
  var found = List<Scene>()
  for loss in made.scenes {
    :drop(owner, own, _) = loss else continue
    if made.dawn().place(own) != :held(owner) { continue }
    for twin in Thing.all.filter(other => other != own and other.kind == own.kind) {
      found.extend(made.scenes.filter(shown => shown.move_of(twin)?.from == :held(owner)))
    }
  }

  found
}

test "an owner who has lost their thing may keep, give, sell or trade its twin, but never lose it" {
  var scenes = List<Scene>()
  for seed in 0..200 { scenes.extend(scenes_with_a_losers_twin(seeded_day(seed))) }
  expect scenes.any(next => next is :carry(_, _))
  expect scenes.any(next => next is :give(_, _, _))
  expect scenes.any(next => next is :sell(_, _, _))
  expect scenes.any(next => next is :trade(_, _, _, _))
  expect not scenes.any(next => next is :drop(_, _, _))
}

test "a seed decides the day" {
  expect seeded_day(1).scenes == seeded_day(1).scenes
  expect seeded_day(1).scenes != seeded_day(2).scenes
}
