// Following someone from scene to scene, and the marks that show their scenes.
import ../cells { Medium }
import ../eye
import ../layout
import ../view { Screen, down, follow_baker, follow_florist, home, left, page_down, right, up }

test "→ goes through the florist's five scenes, and then the following ends" {
  var screen = Screen()
  expect screen.press(follow_florist).clock_and_following() == "8:00 Following the florist, 1 of 5"
  expect screen.state.camera.zoom == :close
  for at, time in ["11:45", "12:15", "16:15", "21:00"] {
    expect screen.press(right).clock_and_following()
      == "{time} Following the florist, {at + 2} of 5"
  }

  expect screen.press(right).clock_and_following() == "21:15"
  expect screen.render().trail() == "baker → ? → ? → ? → ?"
}

test "a visitor traces the baker's key by following each holder in turn" {
  var screen = Screen()
  expect screen.press(follow_baker).clock_and_following() == "5:00 Following the baker, 1 of 6"
  expect screen.press(right).clock_and_following() == "6:00 Following the baker, 2 of 6"
  yes = screen.press(" ").advice()
  expect yes.text.starts_with("Yes!")
  expect screen.press("w").introduction().starts_with("The donkey ")
  expect screen.press(" ").clock_and_following() == "6:00 Following the donkey, 1 of 6"
  expect screen.render().advice() == yes
  expect screen.press(right).clock_and_following().starts_with("8:00 Following the donkey")
  expect screen.press(" w " + right).clock_and_following() == "11:45 Following the florist, 2 of 5"
  expect screen.press(" w " + right).clock_and_following() == "15:30 Following the potter, 4 of 7"
  expect screen.press(" ").trail() == "baker → donkey → florist → potter → roofer"
}

test "the following goes on away from their scenes, until s stops it" {
  var screen = Screen()
  expect screen.press(follow_florist + page_down).clock_and_following()
    == "9:00 Following the florist"
  expect screen.press(left).clock_and_following() == "8:00 Following the florist, 1 of 5"
  expect screen.press("h").clock_and_following() == "6:00 Following the florist"
  expect screen.press(right).clock_and_following() == "8:00 Following the florist, 1 of 5"
  expect screen.press("ww").clock_and_following() == "8:00 Following the florist, 1 of 5"
  expect screen.press("S").clock_and_following() == "8:00"
  expect screen.press(right).clock_and_following() == "8:15"
}

test "from afar an arrow still follows, and past their last scene it takes its stride of two" {
  var screen = Screen()
  expect screen.press(follow_florist + down + down + right)
    .clock_and_following()
    .starts_with("11:45 Following")
  expect screen.press(left + left).clock_and_following() == "7:30"
    and screen.state.camera.zoom == :town
}

test "a new question ends the following" {
  var screen = Screen()
  expect screen.press(follow_baker + "n").clock_and_following() == "6:45"
  expect screen.render().question() == "Where did the fowler's fan end up?"
  expect screen.press(right).clock_and_following() == "7:00"
  expect screen.press("bW\r").clock_and_following() == "6:45 Following the fowler, 1 of 5"
  expect screen.press(right).clock_and_following() == "8:45 Following the fowler, 2 of 5"

  // So does one on a new scroll.
  expect screen.press("nnnnnnw ").clock_and_following().contains("Following")
  expect screen.press("n").clock_and_following() == "5:00"
}

test "the ribbon flags just the followed one's scenes, whichever question is open" {
  // In this window, the ribbon has one column for each stage.
  var screen = Screen((88, 24)), expected = List<Text>.filled(72, "─")
  for stage in [4, 6, 34, 41, 43] { expected[stage] = "⚑" }
  expected[0] = "▲"
  for _ in 0..8 {
    expect screen.press(home + follow_baker).ribbon() == expected.join("")
    expect not screen.press("s").text().contains("⚑")
    _ = screen.press("n")
  }
}

test "from furthest away, the baker's scenes have pennants, and → still goes from one to the next" {
  var screen = Screen(each((80, 24), (80, 21)))
  screen.medium = each(Medium.all)
  shot = screen.press(follow_baker + down + down)

  // From here a scene is 12 columns wide, and the ribbon has 8 cells for every 9 scenes.
  expect shot.pennants().map(foot => layout.clock(foot.x / 12)) == ["5:00", "6:00", "6:30"]
  var expected = List<Text>.filled(64, "─")
  for cell in [4, 5, 30, 36, 38] { expected[cell] = "⚑" }
  expected[0] = "▲"
  expect shot.ribbon() == expected.join("")

  for (time, count) in [("6:00", 2), ("6:30", 3), ("13:30", 4)] {
    expect screen.press(right).clock_and_following() == "{time} Following the baker, {count} of 6"
    expect screen.state.camera.zoom == :town
  }

  expect screen.press(up).pennants().size == 1
  expect screen.press("s").pennants().is_empty()
}

// Who is in a scene is decided from the screen's pixels, and not by `Scene.has`.
test "following stops at just the scenes in which an eye sees them, in both directions" (
  seed: Int,
) {
  set_time_limit(120s)
  var screen = Screen((60, 30), seed)
  people = screen.state.scroll.cast
  _ = screen.press(
    "n".repeat(seed.floor_mod(8)) + up + up + home + "w" + right.repeat(seed.floor_mod(15))
  )
  who = screen.state.selected else panic("it's open")
  var times = List<Text>(), shot = screen.press("w")
  for stage in 0..72 {
    if eye.places(shot.pixels(), people).has(who) { times.push(layout.clock(stage)) }
    shot = screen.press(right)
  }

  _ = screen.press(home + "w" + right.repeat(seed.floor_mod(15)))
  screen.session.resize((80, 24))
  expect screen.render().introduction().contains(" is in {times.size} scene")
  _ = screen.press(" " + down.repeat(seed.floor_mod(3)))
  stops = List.filled_by(
    times.size,
    at => "{times[at]} Following the {who.name()}, {at + 1} of {times.size}",
  )
  for at, stop in stops {
    expect screen.press(if at == 0 { "" } else { right }).clock_and_following() == stop
  }

  for stop in stops.reversed()[1..] { expect screen.press(left).clock_and_following() == stop }
  expect not screen.press(left).clock_and_following().contains("Following")
}
