import ./eye { Pass }
import ./samples
import ./scene { Kind, Place, Thing }
import ./scroll { Scroll }
import ./tableau

test "a caption says who passes what to whom, but not whose it is" {
  people = samples.seeded_cast(1)
  key: Thing = each(:first_key, :second_key)
  expect caption(:give(:baker, key, :miller), people)
    == "The baker (winged cap) gives a key to the miller (top hat)."
  expect caption(:sell(:baker, key, :miller), people)
    == "The baker (winged cap) sells a key to the miller (top hat)."
  expect caption(:trade(:baker, key, :miller, :first_fan), people)
    == "The baker (winged cap) trades a key to the miller for a fan."
  expect caption(:drop(:baker, key, :well), people)
    == "The baker (winged cap) leaves a key at the well."
  expect caption(:drop(:baker, key, :cart), people)
    == "The baker (winged cap) drops a key on the hay cart."
  expect caption(:find(:cart, key, :miller), people)
    == "The miller (top hat) finds a key on the hay cart."
  expect caption(:carry(:held(:miller), key), people) == "The miller (top hat) carries a key."
  expect caption(:carry(:resting(:cart), key), people) == "A key rides along on the hay cart."
  expect caption(:stroll(:baker), people) == "The baker (winged cap) strolls by with empty hands."
  expect caption(:search(:baker), people) == "The baker (winged cap) is looking for something."
}

fn nouns(line: Str) -> List<Text> {
  line.words().map(word => word.trim_suffix(".").trim_suffix("'s"))
}

fn places_named(line: Str) -> List<Place> {
  nouns(line).filter_map(word => {
    if Person.from_name(word) is some(person) { return Place.held(person) }
    Place.resting(try Spot.from_name(word))
  })
}

// What a reader takes a caption to mean, from its verb and the order of its nouns.
fn passes_told(line: Str) -> List<Pass> {
  (places, kinds) = (places_named(line), nouns(line).filter_map(word => Kind.from_name(word)))
  match (places[..], kinds[..]) {
    ([_], []) => []
    ([only], [kind]) => [Pass { from: only, kind, to: only }]
    ([finder, spot], [kind]) if line.contains(" finds ") => [Pass { from: spot, kind, to: finder }]
    ([from, to], [kind]) => [Pass { from, kind, to }]
    ([from, to], [kind, other]) => [
      Pass { from, kind, to },
      Pass { from: to, kind: other, to: from },
    ]
    else => panic("nobody could follow this caption: {line}")
  }
}

test "a caption tells what an eye sees in the picture" {
  i = each(0..12)
  people = samples.seeded_cast(i)
  for shown in samples.scenes_with(Person.all[i], Person.all[(i + 7) % 12], Thing.all[i % 8]) {
    (line, drawn) = (caption(shown, people), tableau.draw(shown, people))
    expect Set.of(places_named(line)) == Set.of(eye.places(drawn, people))
    expect passes_told(line) == eye.passes(drawn, people)
    expect line.contains(" sells ") == eye.sees_coins(drawn)
    for person in Person.all {
      if line.contains("{person.name} (") {
        expect line.contains("{person.name} ({people.look(person).hat.title})")
      }
    }
  }
}

test "a hat's title is that of its own drawing" {
  for hat in cast.Hat.all {
    expect hat.title.starts_with(if hat == :jester { "fool's" } else { hat.name })
  }
}

// Everywhere that a thing has been, from dawn to night. This makes no use of the question's trail.
fn history(painted: Scroll, thing: Thing) -> List<Place> {
  var places = painted.day.moments.map(moment => moment.place(thing))
  places.dedup()
  places
}

test "a question says only what's true of the day, and doesn't give its answer away" {
  (painted, questions) = samples.scroll_and_questions(each(0..6))
  for posed in questions {
    (places, kind) = (history(painted, posed.thing), posed.thing.kind.name)
    lost = if places[1] is :resting(_) { "lost " } else { "" }
    by_night = match places[places.size - 1] {
      :held(person) => "the {person.name} has a {kind}"
      :resting(spot) => "a {kind} lies {where_in(spot)}"
    }

    expect ask(posed) == match posed.ask {
      :ending => "Where did the {places[0].name()}'s {lost}{kind} end up?"
      :owner => "By night {by_night}. Whose was it at dawn?"
    }
  }
}

test "the trail reads from dawn to night, and fills in from the end where the tracing starts" {
  (painted, questions) = samples.scroll_and_questions(each(0..6))
  for posed in questions {
    names = history(painted, posed.thing).map(place => "{place.name()}")
    var search = Hunt(posed)
    for known in 1..=names.size {
      unknown = List<Text>.filled(names.size - known, "?")
      expected = match posed.ask {
        :ending => names.first_items(known) + unknown
        :owner => unknown + names.last_items(known)
      }

      expect trail_so_far(search) == "Trail: {expected.join(" → ")}"
      search.mark(search.hint(0))
    }
  }
}
