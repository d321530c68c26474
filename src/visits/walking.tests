// Walking along the street, and zooming in and out.
import ../eye
import ../layout
import ../view { Screen, end, home, left, page_down, page_up, right, up }

test "walking along the street moves through the day" {
  var screen = Screen()
  expect screen.press(home).time_of_day() == "5:00 dawn"
  expect screen.press(up + up + right + right + left).time_of_day() == "5:15 dawn"
  expect screen.press(page_down.repeat(7)).time_of_day() == "12:15 midday"
  expect screen.press(end + right).time_of_day() == "22:45 night"
}

test "Page Up goes back an hour, Enter marks, and a key with no job changes nothing" {
  var screen = Screen()
  expect screen.press(end + page_up).time_of_day() == "21:45 night"
  marked = screen.press("h\r")
  expect marked.trail() == "baker → donkey → ? → ? → ?"
  expect screen.press("x5\t").text() == marked.text()
}

test "Page Up and Page Down stop at an end of the street that's less than an hour away" {
  var screen = Screen()
  expect screen.press(right).clock() == "5:30"
  expect screen.press(page_up).clock() == "5:00"
  expect screen.press(end + left).clock() == "22:15"
  expect screen.press(page_down).clock() == "22:45"
}

test "an arrow passes two scenes from furthest away, and one from nearer" {
  var screen = Screen()
  for (keys, time) in [("", "5:30"), ("=", "5:45"), ("=", "6:00"), ("-", "6:15"), ("-", "6:45")] {
    shot = screen.press(keys + right)
    expect shot.clock() == "{time}"

    // Only up close does the caption say who's who.
    expect shot.text().contains("Press ↑ to come closer") == (time != "6:00")
  }
}

test "the camera glides to rest by itself" {
  var screen = Screen()
  screen.session.send_keys(end)
  for _ in 0..30 {
    _ = screen.render()
    screen.session.advance(screen.time_per_frame())
  }

  expect screen.state.camera.x == layout.stage_center(71)
}

test "from afar, the line under the ribbon says what coming closer is for" {
  var screen = Screen()
  expect screen.render().caption() == "Press ↑ to come closer, and see what they're doing."
}

test "people can be recognized up close, but not from further away" {
  var screen = Screen()
  baker = screen.state.scroll.cast.look(:baker)
  expect eye.find_person(screen.press(home + "++").pixels(), baker) is not none
  expect eye.find_person(screen.press("-").pixels(), baker) is none
}
