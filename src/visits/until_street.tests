// With `--until`: where the street ends, and who is on it.
import random
import ../layout
import ../picture { Picture }
import ../scene
import ../tableau
import ../view { Screen, Shot, end, follow_florist, left, page_down, right, tracing_key, up }

test "until 20:00, →, Page Down and End stop at that scene, which is at the ribbon's end" {
  var screen = Screen(until: 20)
  expect screen.render().clock_and_following() == "5:00"
  expect screen.render().question() == "Where did the baker's lost key end up?"
  expect screen.press(up + up + end).clock_and_following() == "20:00"
  at_the_end = screen.render()
  expect at_the_end.caption() == "The miller (top hat) carries a fan."
  expect at_the_end.ribbon() == "─".repeat(63) + "▲"
  for key in [right, page_down] { expect screen.press(key).runs() == at_the_end.runs() }
  expect screen.press(left).clock_and_following() == "19:45"
}

// The pixels of the stage at ▲, from there up to the sky. The brocade above that doesn't move with
// the scroll.
fn stage_at_pointer(shot: Shot, scale: Int) -> Picture {
  pointer = shot.pointer() else panic("there's no ▲")
  var cut_out = Picture(72 / scale, (layout.tableau_top + tableau.height) / scale)
  cut_out.stamp(shot.pixels(), cut_out.width / 2 - pointer.x, cut_out.height - pointer.y)
  cut_out
}

test "until 18:00, that scene ends the picture at every zoom, and looks as on the whole scroll" {
  var screen = Screen((160, 48), until: 18), whole = Screen((160, 48))
  expect screen.press(end).clock_and_following() == "18:00"
  expect whole.press(page_down.repeat(13)).clock_and_following() == "18:00"
  expect screen.render().has_hours(["15:00", "16:00", "17:00", "18:00"])
  expect screen.press(left).clock_and_following() == "17:30"
  expect screen.press(page_down).clock_and_following() == "18:00"

  for (keys, scale) in [("", 6), (up, 3), (up, 1)] {
    (shot, unrolled) = (screen.press(keys), whole.press(keys))
    expect shot.pointer()?.x == 160 - 36 / scale  // The stage's edge is the window's.
    expect stage_at_pointer(shot, scale) == stage_at_pointer(unrolled, scale)
  }

  expect screen.render().caption().starts_with("The weaver ")
}

test "until 20:00, the drift starts again at dawn from there" {
  var screen = Screen(until: 20), times = List<Text>()
  _ = screen.render()
  var shot = screen.wait(2m)
  for _ in 0..62 * 12 {
    times.push(shot.clock())
    shot = screen.wait(screen.time_per_frame())
  }

  times.dedup()
  expect times.first_items(62) == List.filled_by(61, stage => layout.clock(stage)) + ["5:00"]
}

test "with --until, the clock never passes that hour, whatever is pressed and however long it's left" {
  set_time_limit(120s)
  (hour, seed) = each((17, 52), (18, 247), (20, 0), (22, 1))
  var screen = Screen(seed: seed, until: hour), rng = random.new(seed)
  var days = Set<List<scene.Scene>>(), latest = 0
  for _ in 0..400 {
    if rng.chance(0.03) {
      _ = screen.wait(2m)
      for _ in 0..rng.below(1_000) { screen.state.animate() }
    } else {
      follow = "w" + right.repeat(rng.below(15)) + " " + right.repeat(rng.below(8))
      _ = screen.press(
        if rng.chance(0.1) { follow } else if rng.chance(0.1) { "n" } else { tracing_key(edit rng) }
      )
    }

    (hours, some(minutes)) = screen.render().clock().cut(':') else panic("no clock")
    latest = max(latest, "{hours}{minutes}".to_int() else panic("no time"))
    days.add(screen.state.scroll.day.scenes)
  }

  expect latest == 100 * hour and days.size >= 3
}

// Goes once round the who's who, and reads each name with its number of scenes.
fn scene_counts(edit screen: Screen) -> Map<Text, Int> {
  var counts = Map<Text, Int>(), shot = screen.press("w")
  loop {
    said = shot.introduction().words().map(word => copy word)
    if counts.has(said[1]) { return counts }
    counts[said[1]] = said[said.size - 2].to_int() else panic("it gives a number")
    shot = screen.press(right)
  }
}

test "until 18:00, the who's who counts only the scenes on show" {
  var screen = Screen(until: 18)
  counts = scene_counts(edit screen)
  expect counts.size == 15
  expect ["baker", "florist", "logger", "weaver", "cart"].map(name => counts[name])
    == [6, 4, 9, 5, 3]
}

test "whoever is only in scenes that are rolled up is left out of the who's who" {
  var whole = Screen(seed: 26), rolled = Screen(seed: 26, until: 17)
  counts = scene_counts(edit rolled)
  expect scene_counts(edit whole).keys().filter(name => not counts.has(name)) == ["donkey"]
}

test "someone's two scenes may include one that's rolled up" {
  var whole = Screen(seed: 1826), rolled = Screen(seed: 1826, until: 17)
  expect scene_counts(edit whole)["sweep"] >= 2 and scene_counts(edit rolled)["sweep"] == 1
}

test "following someone with one scene on show flags no other, and the next arrow ends it" {
  var screen = Screen(seed: 1826, until: 17)
  expect screen.press("w" + right.repeat(3)).introduction() == "The sweep (tricorn) is in 1 scene."
  chosen = screen.press(" ")
  expect chosen.clock_and_following() == "11:30 Following the sweep, 1 of 1"
  expect not chosen.ribbon().contains("⚑")
  expect screen.press(right).clock_and_following() == "11:45"
}

test "until 18:00, → goes through four of the florist's scenes, and then the following ends" {
  var screen = Screen(until: 18)
  expect screen.press(follow_florist).clock_and_following() == "8:00 Following the florist, 1 of 4"
  expect screen.press(right.repeat(3)).clock_and_following()
    == "16:15 Following the florist, 4 of 4"
  (before, some(after)) = screen.render().ribbon().cut_text("▲") else panic("there's no ▲")
  expect before.count("⚑") == 3 and after.count("⚑") == 0
  expect screen.press(right).clock_and_following() == "16:30"
}

test "without --until, End goes to 22:45, and the logger is in 11 scenes" {
  var screen = Screen()
  expect screen.press(end).clock_and_following() == "22:45"
  expect scene_counts(edit screen)["logger"] == 11
}
