// What the kiosk says.
import ./cast { Cast, Person }
import ./hunt { Hunt, Way }
import ./layout { Stage }
import ./question { Question }
import ./roster
import ./scene { Place, Scene, Spot }
import ./story

// No line is wider than this, so none can squeeze the picture. The claims count bytes, and no
// character here takes fewer bytes than columns.
pub const line_width = 80

table where_in(spot: Spot) -> Str {
  :cart   => "on the hay cart"
  :barrow => "in the cabbage barrow"
  :donkey => "in the donkey's basket"
  :well   => "at the well"
  :shrine => "at the shrine"
  :nest   => "in the magpie's nest"
}

fn who(person: Person, people: Cast) -> Text { "{person.name} ({people.look(person).hat.title})" }

// A caption says no more than the picture shows, so it never says whose thing it is.
pub fn caption(shown: Scene, people: Cast) -> Text {
  claim result.size <= line_width

  match shown {
    :stroll(person) => "The {who(person, people)} strolls by with empty hands."
    :search(person) => "The {who(person, people)} is looking for something."
    :carry(:held(person), thing) => "The {who(person, people)} carries a {thing.kind.name}."
    :carry(:resting(spot), thing) => "A {thing.kind.name} rides along {where_in(spot)}."
    :give(from, thing, to) =>
      "The {who(from, people)} gives a {thing.kind.name} to the {who(to, people)}."
    :sell(from, thing, to) =>
      "The {who(from, people)} sells a {thing.kind.name} to the {who(to, people)}."
    :trade(left, given, right, taken) => "The {who(left, people)} trades a {given.kind.name} to the {right.name} for a {taken.kind.name}."
    :drop(person, thing, spot) => {
      verb = if spot.moves { "drops" } else { "leaves" }
      "The {who(person, people)} {verb} a {thing.kind.name} {where_in(spot)}."
    }
    :find(spot, thing, person) =>
      "The {who(person, people)} finds a {thing.kind.name} {where_in(spot)}."
  }
}

// The line about whoever is selected in the who's who.
pub fn introduce(selected: Place, on_show: [Scene], people: Cast) -> Text {
  claim result.size <= line_width

  name = match selected {
    :held(person) => who(person, people)
    :resting(spot) => spot.name
  }

  count = roster.sightings(on_show, selected).size
  "The {name} is in {count} {if count == 1 { "scene" } else { "scenes" }}."
}

// Says who is followed, and which of their scenes is at `stage`, if any is.
pub fn following(followed: Place, on_show: [Scene], stage: Stage) -> Text {
  proved require on_show.size <= story.scene_count
  claim result.size <= line_width / 2  // The keys take the other half.

  stages = roster.sightings(on_show, followed)
  count = if stages.find(stage) is some(at) { ", {at + 1} of {stages.size}" } else { "" }
  "Following the {followed.name()}{count}"
}

pub fn ask(posed: Question) -> Text {
  claim never panics
  claim result.size <= line_width
  claim if result.contains(" lost ") {
    posed.ask == :ending and posed.handovers[0].to is :resting(_)
  }

  // It speaks of the night only if none of the scroll is rolled up.
  claim if result.contains("night") { layout.is_whole_scroll(posed.last) }

  (kind, first) = (posed.thing.kind.name, posed.clues()[0])
  end = if layout.is_whole_scroll(posed.last) { "night" } else { layout.clock(posed.last) }
  match (posed.ask, first.from) {
    (:ending, owner) => {
      lost = if first.to is :resting(_) { "lost " } else { "" }
      "Where did the {owner.name()}'s {lost}{kind} end up?"
    }
    (:owner, :held(person)) => "By {end} the {person.name} has a {kind}. Whose was it at dawn?"
    (:owner, :resting(spot)) => "By {end} a {kind} lies {where_in(spot)}. Whose was it at dawn?"
  }
}

// Tells a visitor who is at `stage` how their latest try went, and what to do next. One who has
// just walked there isn't told the way, or they could find a handover by watching the arrow turn.
pub fn advice(search: Hunt, stage: Stage) -> Text {
  claim if result.contains("←") { search.way_from(stage) == :left }
  claim if result.contains("→") { search.way_from(stage) == :right }
  claim if result.contains("Not here.") { search.outcome == :not_next }
  claim if search.outcome.is_fresh() and search.way_from(stage) == :left { result.contains("←") }
  claim if search.outcome.is_fresh() and search.way_from(stage) == :right { result.contains("→") }
  claim result.size <= line_width

  way = search.way_from(stage)
  match search.outcome {
    :not_tried => first_step(search.question, way)
    :set_off => first_step(search.question, none)
    :traced => "Yes! {next_step(search, way)}"
    :already_traced => "Got that one. {next_step(search, way)}"
    :not_next => "Not here. {next_step(search, way)}"
    :moved_on => next_step(search, none)
    :wrong(place) =>
      "No, not the {place.name()}. Follow it from hand to hand, or press h for a hint."
    :solved => "Right, the {search.question.answer.name()}! Press n for the next question, or h to retrace it."
  }
}

table prompt(way: Way?) -> Str {
  :left         => "Walk ← and press Space"
  :right        => "Walk → and press Space"
  :here or none => "Press Space"
}

fn first_step(posed: Question, way: Way?) -> Text {
  warning = "There are two {posed.thing.kind.name}s in town."
  verb = match posed.ask {
    :ending => "moves on"
    :owner => "arrives"
  }

  if way == :here { return "{warning} This one {verb} here, so press Space." }
  "{warning} {prompt(way)} where this one {verb}."
}

fn next_step(search: Hunt, way: Way?) -> Text {
  if search.next_clue() is none {
    return "The trail is complete, so choose your answer from 1 to 4."
  }

  (kind, place) = (search.question.thing.kind.name, search.last_known_place())
  match search.question.ask {
    :ending => "{prompt(way)} where the {kind} leaves the {place.name()}."
    :owner => "{prompt(way)} where the {kind} reaches the {place.name()}."
  }
}

// The trail in the order of the scroll, with a question mark for each place that's still unknown.
pub fn trail_so_far(search: Hunt) -> Text {
  claim result.size <= line_width

  clues = search.question.clues()
  var names: List<Text> = [clues[0].from.name()]
  for at, clue in clues {
    invariant names.size == at + 1 and every name in names { name.size <= 7 }

    names.push(if at < search.traced_count { clue.to.name() } else { "?" })
  }

  if search.question.ask == :owner { names.reverse() }
  "Trail: {names.join(" → ")}"
}
