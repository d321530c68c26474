// These tests look for sprites in the finished pixels, as a visitor's eye would.
import random
import ./eye

fn sample_cast() -> Cast {
  var rng = random.new(1)
  Cast.new(edit rng)
}

// Returns how far to the right a person or a spot is drawn.
fn position(place: scene.Place, drawn: Picture) -> Int? {
  match place {
    :held(person) => eye.find_person(drawn, sample_cast().look(person))
    :resting(spot) => eye.find(drawn, draw_spot(spot))?.x
  }
}

fn sample_scenes(one: Person, other: Person, thing: Thing) -> List<Scene> {
  var scenes: List<Scene> = [
    :stroll(one),
    :search(one),
    :carry(:held(one), thing),
    :give(one, thing, other),
    :sell(one, thing, other),
    :trade(one, thing, other, Thing.all[(Int(thing) + 2) % 8]),
  ]

  for spot in Spot.all {
    scenes.extend([:carry(:resting(spot), thing), :drop(one, thing, spot), :find(spot, thing, one)])
  }

  scenes
}

test "a scene shows its people, spots and things in full, and no other things" {
  i = each(0..12)
  for shown in sample_scenes(Person.all[i], Person.all[(i + 1) % 12], Thing.all[i % 8]) {
    drawn = draw(shown, sample_cast())
    (first, second) = shown.places()
    left = position(first, drawn) else panic("{first} is missing from {shown}")
    if second is some(place) {
      expect position(place, drawn) is some(right) and left < right
    }

    for thing in Thing.all {
      is_in_scene =
        Thing.all.any(twin => twin.kind == thing.kind and shown.move_of(twin) is not none)
      expect (eye.find(drawn, draw_thing(thing)) is not none) == is_in_scene
    }
  }
}

test "in a trade, each thing is next to the arrow that shows its way" {
  drawn = draw(:trade(:baker, :first_key, :sweep, :first_fan), sample_cast())
  from_top = [
    sign("arrow"),
    draw_thing(:first_key),
    draw_thing(:first_fan),
    sign("arrow").mirrored(),
  ]
  expect from_top.map(sprite => eye.find(drawn, sprite)?.y else panic("it's drawn")).is_sorted()
}
