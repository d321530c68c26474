// These tests look for sprites in the finished pixels, as a visitor's eye would.
import ./eye
import ./samples

// Returns how far to the right a person or a spot is drawn.
fn position(place: Place, drawn: Picture) -> Int? {
  match place {
    :held(person) => eye.find_person(drawn, samples.seeded_cast(1).look(person))
    :resting(spot) => eye.find(drawn, draw_spot(spot))?.x
  }
}

test "a scene shows its people, spots and things in full, and no other things" {
  i = each(0..12)
  for shown in samples.scenes_with(Person.all[i], Person.all[(i + 1) % 12], Thing.all[i % 8]) {
    drawn = draw(shown, samples.seeded_cast(1))
    (first, second) = shown.places()
    left = position(first, drawn) else panic("{first} is missing from {shown}")
    if second is some(place) {
      expect position(place, drawn) is some(right) and left < right
    }

    for thing in Thing.all {
      is_in_scene =
        Thing.all.any(twin => twin.kind == thing.kind and shown.move_of(twin) is not none)
      expect (eye.find(drawn, draw_thing(thing)) is not none) == is_in_scene
    }
  }
}

test "twins look the same, and every other thing and spot has its own silhouette" {
  for one in Thing.all {
    for other in Thing.all {
      if one.kind == other.kind {
        expect draw_thing(one) == draw_thing(other)
      } else {
        expect eye.difference_in_shape(draw_thing(one), draw_thing(other)) >= 6
      }
    }
  }

  for i, spot in Spot.all {
    for other in Spot.all[..i] {
      expect eye.difference_in_shape(draw_spot(spot), draw_spot(other)) >= 6
    }
  }
}

test "in a trade, each thing is next to the arrow that shows its way" {
  drawn = draw(:trade(:baker, :first_key, :sweep, :first_fan), samples.seeded_cast(1))
  from_top = [
    sign("arrow"),
    draw_thing(:first_key),
    draw_thing(:first_fan),
    sign("arrow").mirrored(),
  ]
  expect from_top.map(sprite => eye.find(drawn, sprite)?.y else panic("it's drawn")).is_sorted()
}

test "in every sort of scene, an eye sees each thing go the way that it really does" {
  i = each(0..12)
  for shown in samples.scenes_with(Person.all[i], Person.all[(i + 5) % 12], Thing.all[i % 8]) {
    expect eye.passes(draw(shown, samples.seeded_cast(1)), samples.seeded_cast(1))
      == samples.passes_in(shown)
  }
}

test "whoever wears whichever hat, no part of a scene is covered or cut off" {
  (person, hat) = (each(Person.all), each(cast.Hat.all))
  people = samples.cast_with(person, hat)
  other = Person.all[(Int(person) + 1) % 12]
  for shown in samples.scenes_with(person, other, Thing.all[Int(hat) % 8]) {
    drawn = draw(shown, people)
    for piece in pieces(shown, people) {
      expect eye.sees_at(drawn, piece.sprite, piece.left, piece.top())
    }
  }
}
