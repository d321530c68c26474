// Each capital does what its small letter does.
import random
import ../kiosk { Kiosk }
import ../view { Screen, Situation, effect_of, right }

test "with Caps Lock on, a visitor can take a hint, go back, ask the next question and quit" {
  var screen = Screen()
  hinted = screen.press("H")
  expect hinted.clock() == "6:00"
    and hinted.caption().starts_with("The baker (winged cap) drops a key")
  expect screen.press(" ").trail() == "baker → donkey → ? → ? → ?"
  expect screen.press(right.repeat(3)).clock() == "6:45"
  expect screen.press("B").clock() == "6:00"
  expect screen.press("N").question() == "Where did the fowler's fan end up?"
  expect not screen.session.has_quit()
  _ = screen.press("Q")
  expect screen.session.has_quit()
}

test "while the kiosk drifts, N only wakes it, and Q quits" {
  var screen = Screen()
  _ = screen.render()
  expect screen.wait(2m).is_drifting()
  woken = screen.press("N")
  expect woken.question() == "Where did the fowler's fan end up?" and woken.is_asking()
  expect screen.wait(2m).is_drifting() and not screen.session.has_quit()
  _ = screen.press("Q")
  expect screen.session.has_quit()
}

test "in a window that's too small, H and N do nothing, and Q quits" {
  var screen = Screen((80, 20))
  _ = screen.press("HN")
  screen.session.resize((80, 24))
  enlarged = screen.render()
  expect enlarged.question().contains("baker's lost key") and enlarged.clock() == "5:00"
  screen.session.resize((80, 20))
  expect screen.render().is_cramped() and not screen.session.has_quit()
  _ = screen.press("Q")
  expect screen.session.has_quit()
}

test "Caps Lock makes no difference to what any letter does" {
  (situation, opening) = (each(Situation.all), Kiosk(random.new(1)))
  differing = "ABCDEFGHIJKLMNOPQRSTUVWXYZ".char_list().filter(capital => {
    effect_of(capital, situation, opening) != effect_of(capital.lower_ascii(), situation, opening)
  })

  expect differing == []
}
