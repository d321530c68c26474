// Marking handovers, taking hints, going back and answering.
import ../cast
import ../eye
import ../layout
import ../picture { Picture }
import ../view { Screen, Shot, end, home, left, right, up }

test "a visitor traces the baker's key, and answers" {
  var screen = Screen()
  opening = screen.press(up + up)
  expect opening.question() == "Where did the baker's lost key end up?"
  expect opening.advice().text.contains("There are two keys in town.")
  expect opening.caption() == "The baker (winged cap) carries a key."
  expect opening.trail() == "baker → ? → ? → ? → ?"
  expect screen.press(" ").advice().text.contains("Not here.")

  dropped = screen.press(right.repeat(4) + " ")
  expect dropped.caption() == "The baker (winged cap) drops a key in the donkey's basket."
  expect dropped.trail() == "baker → donkey → ? → ? → ?"

  traced = screen.press("h h h ")
  expect traced.trail() == "baker → donkey → florist → potter → roofer"
  expect screen.press(traced.key_for("shrine")).choices().contains("[×] shrine")
  expect screen.press(traced.key_for("roofer")).advice().text.contains("Right, the roofer!")
  expect not screen.press("n").text().contains("baker's lost key")
}

test "the first visit in README.md runs as shown" {
  var screen = Screen()
  expect screen.press(up + up).caption() == "The baker (winged cap) carries a key."
  expect screen.press(right.repeat(4)).clock() == "6:00"
  expect screen.press(" ").trail() == "baker → donkey → ? → ? → ?"
  expect screen.press("w").introduction() == "The donkey is in 6 scenes."
  expect screen.press(" ").ribbon().count("⚑") == 5

  found = screen.press(right)
  expect found.clock() == "8:00" and found.caption().starts_with("The florist ")
  expect found.caption().contains(" finds a key ")
  expect screen.press(" h h ").trail() == "baker → donkey → florist → potter → roofer"
  expect screen.press("1").advice().text.starts_with("Right, the roofer!")
}

test "the ribbon shows where the visitor is, and no handover that they haven't marked" {
  // In this window, the ribbon has one column for each stage.
  var screen = Screen((88, 24)), expected = List<Text>.filled(72, "─")
  _ = screen.press("n".repeat(each(0, 2)))
  for clue in screen.state.hunt.question.clues() {
    var shown = copy expected
    shown[clue.stage] = "▲"
    expect screen.press("h").ribbon() == shown.join("")
    _ = screen.press(" ")
    expected[clue.stage] = "•"
  }
}

test "a wrong answer gets a cross, and only the right one gets a tick, once it's given" {
  var screen = Screen()
  expect screen.press("h h h h ").choices() == "[1] roofer [2] weaver [3] shrine [4] sweep"
  expect screen.press("3").choices() == "[1] roofer [2] weaver [×] shrine [4] sweep"
  expect screen.press("12").choices() == "[✓] roofer [2] weaver [×] shrine [4] sweep"
}

test "from afar, h and b each show their handover up close" {
  var screen = Screen()
  dropped = "The baker (winged cap) drops a key in the donkey's basket."
  expect screen.press("h").caption() == dropped
  expect screen.press(" --" + end + "b").caption() == dropped
}

test "with nothing marked, b goes to where the question opened" {
  var screen = Screen()
  back = screen.press(end + "b")
  expect back.clock() == "5:00" and back.caption() == "The baker (winged cap) carries a key."
  expect back.advice().text == "There are two keys in town. Press Space where this one moves on."
}

test "on a trail toward dawn with nothing marked, b goes to the thing's last scene on show" {
  (hour, time): (layout.LastHour?, Str) = each((none, "22:15"), (20, "19:45"))
  var screen = Screen(until: hour)
  back = screen.press("nn" + home + "b")
  expect back.clock() == time and back.caption() == "A teapot rides along on the hay cart."
}

test "after the right answer, h goes round the trail in the order of tracing" {
  var screen = Screen()
  expect screen.press("nn4").trail() == "roofer → miller → farmer → potter → cart"
  for time in ["17:45", "17:15", "14:45", "10:45", "17:45"] {
    hinted = screen.press("h")
    expect hinted.clock() == time
    expect hinted.advice().text
      == "Right, the roofer! Press n for the next question, or h to retrace it."
  }
}

test "after the right answer, b goes to the last handover in the order of tracing, though unmarked" {
  var screen = Screen()
  expect screen.press("1b").clock_and_following() == "15:30"

  // The third question is traced back toward dawn, so its last handover is the day's first.
  asked = screen.press("nn")
  posed = screen.state.hunt.question
  expect posed.ask == :owner
  expect screen.press(asked.key_for(posed.answer.name()) + "b").clock_and_following()
    == layout.clock(posed.handovers[0].stage)
}

// Looks at the scene above ▲.
fn passes_at_pointer(shot: Shot, people: cast.Cast) -> List<eye.Pass> {
  pointer = shot.pointer() else panic("there's no ▲")
  var close_up = Picture(60, 32)
  close_up.stamp(shot.pixels(), close_up.width / 2 - pointer.x, close_up.height - pointer.y)
  eye.passes(close_up, people)
}

// This visitor ignores the captions and the advice, and never asks for a hint.
test "a visitor who goes by the pictures alone marks every handover, and is told they're right" (
  seed: Int,
) {
  set_time_limit(120s)
  var screen = Screen(seed: seed)
  people = screen.state.scroll.cast
  _ = screen.press(up + up + "n".repeat(seed.floor_mod(8)))
  opening = screen.render()
  asked = opening.question()
  is_going_back = asked.contains("Whose was it at dawn?")
  [first] = passes_at_pointer(opening, people) else panic("the question opens on one thing")
  expect asked.contains(" {first.kind.name}") and asked.contains(" {first.to.name()}")

  street_end = if is_going_back { "5:00 dawn" } else { "22:45 night" }
  var place = first.to, shot = opening
  loop {
    for pass in passes_at_pointer(shot, people) {
      (near, far) = if is_going_back { (pass.to, pass.from) } else { (pass.from, pass.to) }
      if pass.kind == first.kind and near == place and far != place {
        place = far
        expect screen.press(" ").advice().text.contains("Yes!")
      }
    }

    if shot.time_of_day() == street_end { break }
    shot = screen.press(if is_going_back { left } else { right })
  }

  expect screen.render().advice().text.contains("The trail is complete")
  answered = screen.press(shot.key_for(place.name()))
  expect answered.advice().text.contains("Right, the {place.name()}!")
}
