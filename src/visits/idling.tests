// What counts as use, and how the kiosk drifts when it's left, and wakes again.
import ../view { Screen, down, follow_baker, left, right }

test "after two minutes without a key, the kiosk invites the next visitor with a fresh question" {
  var screen = Screen()
  for keys in ["h", " ", right] {
    _ = screen.press(keys)
    expect screen.wait(119s).question().contains("baker's lost key")
  }

  invitation = screen.wait(1s)
  expect invitation.is_drifting() and not invitation.text().contains("baker's lost key")
  before = screen.state.camera.x
  _ = screen.wait(1s)
  expect screen.state.camera.x > before

  // The key that wakes the kiosk doesn't count as an answer.
  expect screen.press("1").is_asking()
  expect screen.state.hunt.outcome == :not_tried
  expect screen.state.camera.stage == screen.state.hunt.question.start
  expect screen.wait(2m).is_drifting()
}

test "two minutes without use close the who's who and end the following" {
  var screen = Screen(), untouched = Screen()
  _ = screen.press(follow_baker + "w")
  _ = untouched.render()
  expect screen.wait(2m).is_drifting()
  _ = untouched.wait(2m)
  expect screen.render().runs() == untouched.render().runs()
  expect screen.press("w").clock_and_following() == "6:45"
  expect screen.render().question() == "Where did the fowler's fan end up?"
}

test "the question that invites a visitor is the one that they get, even on a new scroll" {
  var screen = Screen()
  _ = screen.render()
  for _ in 0..9 {
    invitation = screen.wait(2m)
    woken = screen.press(" ")
    expect invitation.is_drifting() and invitation.inviting_question() == woken.question()
    expect woken.question().ends_with("?")

    // It keeps its columns and its style, too.
    expect woken.runs().first() is some(row) and invitation.runs().has(row)
    screen.expect_all_on_show_after("h")
  }
}

test "waking the kiosk opens its question, however far it has drifted" {
  var screen = Screen(), attended = Screen()
  _ = screen.press(right)
  expect screen.wait(2m).is_drifting()
  for _ in 0..each(0, 100) { screen.state.animate() }
  expect screen.press(right).advice() == attended.press("n").advice()
}

test "a key that has a job counts as use even if it changes nothing, and one with none doesn't" {
  (key, has_job) = each((left, true), (down, true), ("2", true), ("x", false), ("5", false))
  var screen = Screen()
  before = screen.press("1")
  _ = screen.wait(119s)
  expect screen.press(key).runs() == before.runs()
  expect screen.wait(1s).is_drifting() != has_job
}

test "s does nothing when nobody is followed, so it doesn't count as use" {
  var screen = Screen()
  before = screen.press("h ")
  _ = screen.wait(119s)
  expect screen.press("s").runs() == before.runs()
  expect screen.wait(1s).is_drifting()
}

test "working the who's who counts as use, but a key that does nothing there doesn't" {
  var screen = Screen()
  for key in ["w", right, left, "w", "w"] {
    _ = screen.press(key)
    expect not screen.wait(119s).is_drifting()
  }

  _ = screen.press("h")
  expect screen.wait(1s).is_drifting()
  expect screen.press("w").is_asking()
}

test "the n that brings a new scroll starts the two minutes again" {
  var screen = Screen()
  _ = screen.render()
  for _ in 0..7 {
    _ = screen.wait(2m)
    _ = screen.press(" ")
  }

  _ = screen.wait(119s)
  _ = screen.press("n")
  expect screen.wait(119s).is_asking()
}
