// The scenes, their captions and the mounting, as they reach the screen.
import ../eye
import ../picture { Picture }
import ../tableau
import ../view { Screen, home, right, up }
import ../words

test "up close, every scene of the day reaches the screen whole" {
  var screen = Screen(each((80, 21), (80, 24), (56, 28), (57, 31), (133, 41)))
  _ = screen.press(home + up + up)
  for shown in copy screen.state.scroll.day.scenes {
    drawn = tableau.draw(shown, screen.state.scroll.cast)
    expect eye.find(screen.render().pixels(), drawn) is not none
    _ = screen.press(right)
  }
}

test "the clock, the caption and Space are all about the scene at ▲" {
  var screen = Screen(each((80, 21), (80, 22), (80, 24), (56, 28), (220, 21), (220, 30)))
  _ = screen.press(home + up + up)
  (painted, clues) = (screen.state.scroll, screen.state.hunt.question.clues())
  for stage, shown in painted.day.scenes {
    shot = screen.press(" ")
    expect shot.shows_at_pointer(tableau.draw(shown, painted.cast))
    text = shot.unwrapped()
    expect text.contains(" {5 + stage / 4}:{(stage % 4 * 15).zero_pad(2)} ")
    expect text.contains(words.caption(shown, painted.cast))
    expect text.contains("Yes!") == clues.any(clue => clue.stage == stage)
    _ = screen.press(right)
  }
}

// Walks from 5:00 to 22:45 up close, and reads the line under the clock at each scene.
fn all_captions(edit screen: Screen) -> List<Text> {
  var seen = List<Text>(), shot = screen.press(up + up + home)
  for _ in 0..72 {
    seen.push(shot.caption())
    shot = screen.press(right)
  }

  seen
}

test "a visitor who's asked about the baker's lost key sees the baker lose just one" {
  var screen = Screen(seed: 22)
  expect screen.render().question() == "Where did the baker's lost key end up?"
  losses = all_captions(edit screen).filter(caption => {
    caption.starts_with("The baker ")
      and (caption.contains(" drops a key ") or caption.contains(" leaves a key "))
  })

  expect losses.size == 1
}

test "an owner who has lost a book may still find the other, and pass it on" {
  var screen = Screen()
  expect screen.render().choices() == "[1] roofer [2] weaver [3] shrine [4] sweep"
  captions = all_captions(edit screen)
  expect captions[13] == "The drummer (tricorn) drops a book in the cabbage barrow."        // 8:15
  expect captions[35] == "The drummer (tricorn) finds a book in the donkey's basket."       // 13:45
  expect captions[54] == "The weaver (fool's cap) trades a key to the drummer for a book."  // 18:30
  expect screen.press("1").advice().text.contains("Right, the roofer!")
}

test "no caption is the same as the one before it" {
  var screen = Screen(seed: 102)
  captions = all_captions(edit screen)
  for stage in 1..72 { expect captions[stage] != captions[stage - 1] }
}

test "at 160 by 48, the furthest view has its hours, in use or adrift" {
  var screen = Screen((160, 48))
  if each(false, true) {
    _ = screen.render()
    expect screen.wait(2m).is_drifting()
  }

  expect screen.render().has_hours(["5:00", "6:00", "7:00", "8:00"])
}

test "until 17:00 at 700 by 80, the brocade has the same studded diamonds on all four sides" {
  var screen = Screen((700, 80), until: 17)
  seen = screen.render().pixels()

  // The picture is 588 by 34, with 56 pixels of mounting on each side.
  sides: List<(Str, Int, Int)> = [
    ("above", 330, 10),
    ("below", 330, 110),
    ("left", 10, 60),
    ("right", 660, 60),
  ]
  bare = sides.filter(((_, x, y)) => {
    var patch = Picture(24, 24)
    patch.stamp(seen, -x, -y)
    eye.find(patch, eye.diamond()) is none
  })

  expect bare.map(side => side.0) == []
}
