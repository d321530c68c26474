// The smallest windows that the kiosk works in, and those that are too small.
import random
import ../eye
import ../roster
import ../tableau
import ../view { Screen, home, right, tracing_key, up }
import ../words

test "in the smallest windows, the scene and all the words stay on show through every question" {
  var screen = Screen(each((56, 28), (67, 28), (79, 28), (80, 21)), seed: each(1..4))
  screen.expect_all_on_show_after(up + up)
  for _ in 0..8 {
    screen.expect_all_on_show_after(home + " ")
    for _ in 0..screen.state.hunt.question.handovers.size {
      for keys in ["h", " ", " "] { screen.expect_all_on_show_after(keys) }
    }

    posed = screen.state.hunt.question
    for place in posed.choices.sorted_by(place => place == posed.answer) {
      screen.expect_all_on_show_after(screen.render().key_for(place.name()))
    }

    screen.expect_all_on_show_after("n" + up + up)  // A new scroll opens on the whole town.
  }
}

test "in the smallest windows, each entry is whole when it's selected" {
  var screen = Screen(each((80, 21), (56, 28)), seed: 17)
  var shot = screen.press("w"), met = Set<Text>()
  for _ in 0..14 {
    who = screen.state.selected else panic("it's open")
    expect shot.introduction().starts_with("The {who.name()} ") and shot.lists_whos_who_keys()
    expect eye.find(shot.pixels(), tableau.portrait(who, screen.state.scroll.cast)) is not none
    met.add(who.name())
    shot = screen.press(right)
  }

  expect met.size == 14 and shot.introduction().starts_with("The baker ")
}

test "in the smallest windows, the scene and all the words stay on show while following" {
  var screen = Screen(each((56, 28), (79, 28), (80, 21)))
  painted = screen.state.scroll
  for who in roster.of(painted.day.scenes) {
    _ = screen.press(home + "w")
    while screen.state.selected != who { _ = screen.press(right) }
    stages = roster.sightings(painted.day.scenes, who)
    for at, stage in stages {
      shot = screen.press(if at == 0 { " " } else { right })
      (shown, text) = (painted.day.scenes[stage], shot.unwrapped())
      expect shot.shows_at_pointer(tableau.draw(shown, painted.cast))
      expect text.starts_with("Where did the baker's lost key end up? There are two keys in town.")
      expect text.contains("{words.caption(shown, painted.cast)} Trail: baker → ? → ? → ? → ? [1]")
      expect text.ends_with(
        "[4] sweep Following the {who.name()}, {at + 1} of {stages.size} ←→ their scenes w who s stop"
      )
    }
  }
}

test "a window of any size can be drawn at any zoom" {
  size = each((1, 1), (20, 5), (1000, 150))
  var screen = Screen(size)
  for keys in ["--", "+", "+"] { expect screen.press(keys).frame.rows == size.1 }
}

test "no question is asked in a window that's too small for a scene" {
  var screen = Screen(each((80, 20), (55, 40), (79, 27)))
  cramped = screen.render()
  expect cramped.is_cramped() and not cramped.text().contains("baker")
  screen.session.resize((80, 21))
  expect screen.render().question() == "Where did the baker's lost key end up?"
}

test "a question that isn't on show can't be answered" {
  var screen = Screen((80, 20))
  _ = screen.press("31")
  screen.session.resize((80, 24))
  expect screen.render().choices() == "[1] roofer [2] weaver [3] shrine [4] sweep"
}

test "whatever is typed in a window that's too small, a visitor comes back to what they left" {
  (size, is_unattended) = (each((80, 20), (55, 40), (79, 27)), each(false, true))
  var screen = Screen(), rng = random.new(size.0)
  _ = screen.press("h ")
  if is_unattended { expect screen.wait(2m).is_drifting() }
  for _ in 0..100 {
    before = copy screen.state
    screen.session.resize(size)
    _ = screen.render()
    screen.session.send_keys(tracing_key(edit rng))
    expect screen.render().is_cramped()
    screen.session.resize((80, 24))
    _ = screen.render()
    expect screen.state.hunt == before.hunt and screen.state.camera == before.camera
    expect screen.state.is_unattended == is_unattended
    if not is_unattended { _ = screen.press(tracing_key(edit rng)) }
  }
}

test "the who's who waits in a window that's too small, and q quits from it" {
  var screen = Screen()
  opened = screen.press("w" + right)
  screen.session.resize((80, 20))
  _ = screen.render()
  expect screen.press(right + " w").is_cramped()
  screen.session.resize((80, 24))
  expect screen.render().runs() == opened.runs() and not screen.session.has_quit()
  _ = screen.press("q")
  expect screen.session.has_quit()
}
