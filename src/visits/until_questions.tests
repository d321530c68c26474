// With `--until`: which questions are asked, their choices and their words.
import ../daylight
import ../layout
import ../view { Screen, end, home, left, right, up }

test "until 20:00, the baker's key can still be traced to the roofer" {
  var screen = Screen(until: 20)
  traced = screen.press("h h h h ")
  expect traced.trail() == "baker → donkey → florist → potter → roofer"
  expect screen.press(traced.key_for("roofer")).advice().text.contains("Right, the roofer!")
}

test "until 17:00, even the baker's key is left out if its trail runs on" {
  var whole = Screen(seed: 0), rolled = Screen(seed: 0, until: 17)
  expect whole.render().question() == "Where did the baker's lost key end up?"
  expect whole.state.hunt.question.handovers.any(step => step.stage > layout.stage_at(17))
  while rolled.state.scroll.day.scenes == whole.state.scroll.day.scenes {
    expect rolled.state.hunt.question.thing != :first_key
    _ = rolled.press("n")
  }
}

test "with --until, each question can be traced by walking, and its answer is where the walk led" {
  set_time_limit(120s)
  (hour, seed) = each((17, 1), (17, 52), (19, 0), (22, 3))
  var screen = Screen(seed: seed, until: hour)
  for _ in 0..8 {
    var shot = screen.press(up + up)
    is_going_back = shot.question().contains("Whose was it at dawn?")
    for _ in 0..=4 * (hour - 5) {
      shot = screen.press(" ")
      if shot.advice().text.contains("The trail is complete") { break }
      _ = screen.press(if is_going_back { left } else { right })
    }

    names = shot.trail().split_text(" → ").map(name => copy name)
    answer = names[if is_going_back { 0 } else { names.size - 1 }]
    expect not names.has("?")
    expect screen.press(shot.key_for(answer)).advice().text.contains("Right, the {answer}!")
    _ = screen.press("n")
  }
}

test "until 17:00, the weaver is a choice for the baker's key, since the weaver has the other" {
  var screen = Screen(until: 17)
  asked = screen.render()
  expect asked.question() == "Where did the baker's lost key end up?"
  expect asked.choices() == "[1] roofer [2] drummer [3] weaver [4] sweep"
  expect screen.press("3").choices() == "[1] roofer [2] drummer [×] weaver [4] sweep"
  expect screen.press("1").choices() == "[✓] roofer [2] drummer [×] weaver [4] sweep"
}

test "until 17:00, the choices ignore a handover at 17:15, and are as fair on the next scroll" {
  var screen = Screen(until: 17)
  asked = screen.press("n3")
  expect asked.question() == "Where did the logger's teapot end up?"
  expect asked.choices() == "[1] farmer [2] roofer [✓] barrow [4] logger"

  later = screen.press("nn3")
  expect later.question() == "Where did the baker's lost key end up?"
  expect later.choices() == "[1] farmer [2] sweep [✓] roofer [4] potter"
}

test "until 17:00, the choices count a handover in the very last scene" {
  var screen = Screen(seed: 3, until: 17)
  asked = screen.press("n2")
  expect asked.question() == "Where did the weaver's lost teapot end up?"
  expect asked.choices() == "[1] weaver [✓] farmer [3] drummer [4] fowler"
}

test "the choices for the baker's key follow the hour at which the street ends" {
  (hour, third): (layout.LastHour?, Str) = each((20, "drummer"), (22, "shrine"), (none, "shrine"))
  var screen = Screen(until: hour)
  asked = screen.render()
  expect asked.question() == "Where did the baker's lost key end up?"
  expect asked.choices() == "[1] roofer [2] weaver [3] {third} [4] sweep"
}

test "until 17:00, a question that's traced back toward dawn starts from that hour" {
  var screen = Screen(seed: 0, until: 17)
  asked = screen.render()
  expect asked.question() == "By 17:00 the farmer has a fan. Whose was it at dawn?"
  expect asked.choices() == "[1] miller [2] fisher [3] sweep [4] logger"
}

test "a question says \"By night\" only if nothing is rolled up" {
  (hour, time): (layout.LastHour?, Str) = each((20, "20:00"), (22, "22:00"), (none, "night"))
  var screen = Screen(until: hour)
  asked = screen.press("nn")
  expect asked.question() == "By {time} a teapot lies on the hay cart. Whose was it at dawn?"
  expect asked.choices() == "[1] logger [2] miller [3] fowler [4] roofer"
}

test "until 20:00, the question under the drifting picture gives that hour too" {
  var screen = Screen(until: 20)
  _ = screen.press("n")
  invitation = screen.wait(2m)
  expect invitation.is_drifting()
  expect invitation.inviting_question()
    == "By 20:00 a teapot lies on the hay cart. Whose was it at dawn?"
}

// Returns each word that's a time by the clock, or the name of a part of the day.
fn times_in(text: Str) -> List<Text> {
  names = List.filled_by(72, stage => daylight.name_at(layout.stage_center(stage)))
  text.words()
    .map(word => word.trim_chars(ascii_set(".,?")).lower_ascii())
    .filter(word => word.contains(":") or names.has(word))
}

test "with --until, the only times that a question gives are the two ends of the street" (
  seed: Int,
  hour: layout.LastHour,
) {
  set_time_limit(120s)
  var screen = Screen(seed: seed, until: hour)
  _ = screen.render()
  for _ in 0..4 {
    inviting = screen.wait(2m).inviting_question()
    asked = screen.press(" ").question()
    (first, last) = (screen.press(home), screen.press(end))
    ends = [last.clock(), times_in(first.time_of_day())[1]]
    expect asked == inviting and asked.ends_with("?")
    expect times_in(asked) == if asked.contains("Whose") { ends[..] } else { [] }
  }
}
