import ./eye { Pass }
import ./samples
import ./scene { Scene }

// A visitor can't tell twins apart. They see only what kind of thing goes from whom to whom.
fn visitors_answer(scenes: [Scene], posed: Question) -> Place {
  (left, right) = scenes[posed.start].places()
  var place = right else left
  ahead = if posed.ask == :ending {
    copy scenes[posed.start..]
  } else {
    scenes[..posed.start + 1].reversed()
  }

  for shown in ahead {
    for Pass { from, kind, to } in samples.passes_in(shown) {
      if kind != posed.thing.kind { continue }
      if posed.ask == :ending and from == place { place = to }
      if posed.ask == :owner and to == place { place = from }
    }
  }

  place
}

test "a visitor who follows a thing from hand to hand gets the right answer" {
  (painted, questions) = samples.scroll_and_questions(each(0..12))
  for posed in questions {
    expect visitors_answer(painted.day.scenes, posed) == posed.answer
    expect posed.choices.size == 4 and Set.of(posed.choices).size == 4
  }
}

test "a scroll has a question about each thing, beginning with the baker's key" {
  var rng = random.new(1)
  painted = Scroll.new(edit rng)
  questions = pose_all(painted, edit rng)
  expect Set.of(questions.map(posed => posed.thing)) == Set.of(Thing.all)
  expect questions[0].thing.kind == :key and questions[0].clues()[0].from == :held(:baker)
  expect questions.any(posed => posed.ask == :owner)
  for posed in questions { expect posed.clues().last()?.to == posed.answer }
}

test "where a choice stands in the row says nothing about whether it's right" {
  var rng = random.new(1)
  painted = Scroll.new(edit rng)
  (thing, ask) = (each(Thing.all), each(Ask.all))
  var times_right = List.filled(choice_count, 0)
  for _ in 0..400 {
    posed = pose(painted, thing, ask, edit rng)
    times_right[posed.choices.find(posed.answer) else panic("the answer is a choice")] += 1
  }

  for count in times_right { expect 60 <= count <= 140 }
}

test "a question is kept just if its thing stays put in the hours that are rolled up" {
  (painted, questions) = samples.scroll_and_questions(each(0..12))
  today = painted.day
  for posed in questions {
    thing = posed.thing
    for last in 0..72 {
      stays_put = today.moments[last + 1..].all(moment => {
        moment.place(thing) == today.latest().place(thing)
      })

      found = posed.within(today, last)
      expect (found is not none) == stays_put
      kept = found else continue
      expect kept.start <= last and kept.answer == posed.answer
      expect today.scenes[kept.start].move_of(thing) is not none
      if posed.ask == :owner {
        expect kept.choices == posed.choices
        expect today.scenes[kept.start + 1..last + 1].all(shown => shown.move_of(thing) is none)
      }
    }

    expect posed.within(today, 71) == posed
  }
}
