// Scrolls, days, scenes and casts, for the tests of several modules.
import random
import ./cast { Cast, Hat, Person }
import ./day { Day, Whereabouts }
import ./eye { Pass }
import ./picture { Picture }
import ./question { Ask, Question }
import ./scene { Place, Scene, Spot, Thing }
import ./scroll { Scroll }
import ./story
import ./town

// The first scroll that `--seed` paints.
pub fn seeded_scroll(seed: Int) -> Scroll {
  var rng = random.new(seed)
  Scroll.new(edit rng)
}

// That scroll, with both sorts of question about each thing.
pub fn scroll_and_questions(seed: Int) -> (Scroll, List<Question>) {
  var rng = random.new(seed), questions = List<Question>()
  painted = Scroll.new(edit rng)
  for thing in Thing.all {
    for ask in Ask.all { questions.push(question.pose(painted, thing, ask, edit rng)) }
  }

  (painted, questions)
}

// That scroll's cast, without the time that it takes to paint.
pub fn seeded_cast(seed: Int) -> Cast {
  var rng = random.new(seed)
  Cast.new(edit rng)
}

// A cast, and a town with no scenes in it yet.
pub fn cast_and_town(seed: Int) -> (Cast, Picture) {
  var rng = random.new(seed)
  (Cast.new(edit rng), town.paint(edit rng))
}

// This isn't the day on that seed's scroll, which deals out its cast first.
pub fn seeded_day(seed: Int) -> Day {
  var rng = random.new(seed)
  story.make_up(edit rng)
}

// At dawn the baker and the fisher have keys, the potter and the weaver have fans, the logger and
// the florist have books, and the miller and the drummer have teapots.
pub fn day_of(scenes: [Scene]) -> Day {
  places = Person.all[..8].map(person => Place.held(person))
  var built = Day.new(Whereabouts { places }) else panic("the owners are all different")
  for next in scenes { expect built.add(next) }
  built
}

pub fn cast_with(person: Person, hat: Hat) -> Cast {
  var rng = random.new(1)
  loop {
    people = Cast.new(edit rng)
    if people.look(person).hat == hat { return people }
  }
}

// Returns every sort of scene, at every spot. In each of them, `one` is the first person named.
pub fn scenes_with(one: Person, other: Person, thing: Thing) -> List<Scene> {
  var scenes: List<Scene> = [
    :stroll(one),
    :search(one),
    :carry(:held(one), thing),
    :give(one, thing, other),
    :sell(one, thing, other),
    :trade(one, thing, other, Thing.all[(Int(thing) + 2) % 8]),
  ]

  for spot in Spot.all {
    scenes.extend([:carry(:resting(spot), thing), :drop(one, thing, spot), :find(spot, thing, one)])
  }

  scenes
}

// What a scene means to a visitor. It's written apart from `move_of`, so that each checks the
// other.
pub fn passes_in(shown: Scene) -> List<Pass> {
  match shown {
    :stroll(_) | :search(_) => []
    :carry(place, thing) => [Pass { from: place, kind: thing.kind, to: place }]
    :give(from, thing, to) | :sell(from, thing, to) => [
      Pass { from: :held(from), kind: thing.kind, to: :held(to) },
    ]
    :trade(left, given, right, taken) => [
      Pass { from: :held(left), kind: given.kind, to: :held(right) },
      Pass { from: :held(right), kind: taken.kind, to: :held(left) },
    ]
    :drop(from, thing, to) => [Pass { from: :held(from), kind: thing.kind, to: :resting(to) }]
    :find(from, thing, to) => [Pass { from: :resting(from), kind: thing.kind, to: :held(to) }]
  }
}
