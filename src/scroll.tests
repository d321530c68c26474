import ./eye
import ./samples
import ./scene { Thing }

test "on each stage, an eye finds the people of its scene and nobody else from the cast" {
  painted = samples.seeded_scroll(1)
  for stage, shown in painted.day.scenes {
    var close_up = Picture(layout.stage_width, tableau.height)
    close_up.stamp(painted.picture, -stage * layout.stage_width, -layout.tableau_top)
    for person in cast.Person.all {
      is_seen = eye.find_person(close_up, painted.cast.look(person)) is not none
      expect is_seen == shown.has(:held(person))
    }
  }
}

// On each of these days, so many things are traded or dropped that someone is never handed one.
test "everyone turns up again, even on a day with few things to go round" {
  scenes = samples.seeded_scroll(each(25_710_656, 35_557_259, 42_401_362)).day.scenes
  for person in cast.Person.all { expect scenes.count(shown => shown.has(:held(person))) >= 2 }
}

test "no owner drops or leaves both fans, both books or both keys" {
  today = samples.seeded_scroll(each(5, 16, 21)).day
  for thing in Thing.all {
    :held(owner) = today.dawn().place(thing) else panic("each thing has an owner")
    losses = today.scenes.filter(shown => {
      shown is :drop(loser, lost, _) and loser == owner and lost.kind == thing.kind
    })

    expect losses.size <= 1
  }
}
