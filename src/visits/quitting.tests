// Quitting, which is for the staff. main.tests has Ctrl-C and Ctrl-Z, which the view never sees.
import random
import ../kiosk { Kiosk }
import ../view { Screen, Situation, effect_of, tracing_key }

test "the last line lists the visitor's keys, and q quits though it isn't among them" {
  (keys, listed) = each(
    ("", "←→ walk  ↑↓ zoom  Space mark  1-4 answer  h hint  b back  n next  w who"),
    ("w", "←→ select  Space or Enter follow  w close"),
  )

  var screen = Screen()
  expect screen.press(keys).last_line() == listed and not screen.session.has_quit()
  _ = screen.press("q")
  expect screen.session.has_quit()
}

test "q quits even while the kiosk is unattended" {
  var screen = Screen()
  _ = screen.render()
  expect screen.wait(2m).text().contains("Press Space")
  screen.session.send_keys("q")
  _ = screen.render()
  expect screen.session.has_quit()
}

test "q quits in a window that's too small, as the screen says" {
  var screen = Screen((80, 20))
  expect screen.press("q").text().contains("press q to quit") and screen.session.has_quit()
}

test "whatever visitors do, no key that the screen names takes the kiosk off the screen" {
  set_time_limit(120s)
  seed = each(0..3)
  var screen = Screen(seed: seed), rng = random.new(seed), named = Set<Text>()
  for _ in 0..200 {
    shot = if rng.chance(0.03) {
      screen.wait(2m)
    } else {
      screen.press(if rng.chance(0.1) { ["w", "w "][rng.below(2)] } else { tracing_key(edit rng) })
    }

    text = shot.text()
    expect not text.lower_ascii().contains("ctrl")
    for word in text.words() {
      if word.size == 1 { named.add(word) }
    }
  }

  // The walk has been in the street, and has followed someone.
  expect named.has("h") and named.has("s")
  opening = Kiosk(random.new(seed))
  for situation in Situation.all {
    expect named.keys().filter(key => effect_of(Char(key[0]), situation, opening).has_quit) == []
  }
}
