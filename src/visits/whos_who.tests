// Opening the who's who, and going through it.
import ../eye
import ../tableau
import ../view { Screen, down, end, home, left, page_down, page_up, right, up }

test "w introduces everyone in turn, ignores other keys, and closes on the screen as it was" {
  var screen = Screen()
  start = screen.render()
  expect start.last_line().contains("w who")
  opened = screen.press("w")
  expect opened.introduction() == "The baker (winged cap) is in 6 scenes."
  expect opened.lists_whos_who_keys()
  expect not opened.text().contains("Where did")

  counts: List<(Str, Int)> = [
    ("drummer (tricorn)", 8),
    ("farmer", 5),
    ("fisher", 5),
    ("florist", 5),
    ("fowler", 5),
    ("logger", 11),
    ("miller", 6),
    ("potter", 7),
    ("roofer", 7),
    ("sweep", 7),
    ("weaver (fool's cap)", 8),
    ("barrow is", 6),
    ("cart is", 5),
    ("donkey is", 6),
  ]

  for (name, count) in counts {
    said = screen.press(right).introduction()
    expect said.starts_with("The {name} ") and said.ends_with(" in {count} scenes.")
  }

  expect screen.press(right).runs() == opened.runs()
  for key in ["1", "h", "n", "b", "s", up, down, home, end, page_up, page_down] {
    expect screen.press(key).runs() == opened.runs()
  }

  expect screen.press("w").runs() == start.runs()
}

test "the who's who opens on whoever is furthest right at ▲" {
  var screen = Screen()
  people = screen.state.scroll.cast
  for shown in copy screen.state.scroll.day.scenes {
    seen = eye.places(tableau.draw(shown, people), people)
    names = seen.map(who => who.name()).filter(name => name is not "well" | "shrine" | "nest")
    expect screen.press("++w").introduction().starts_with("The {names[names.size - 1]} ")
    _ = screen.press("w" + right)
  }
}

test "a scroll with no donkey has 14 entries, which all show in a large window" {
  var screen = Screen((160, 48), seed: 17)
  opened = screen.press("w")
  expect opened.introduction().starts_with("The baker ") and not opened.text().contains("donkey")
  expect eye.places(opened.pixels(), screen.state.scroll.cast).size == 14
  expect screen.press(left).introduction().starts_with("The cart ")
}
