// The line under the question: what it says, and for how long.
import random
import ../advice { Advice }
import ../hunt { Hunt }
import ../view {
  Screen, down, end, follow_baker, follow_florist, home, left, right, tracing_key, up,
}

fn usual(text: Str) -> Advice { Advice { text, color: :usual } }
fn green(text: Str) -> Advice { Advice { text, color: :green } }
fn yellow(text: Str) -> Advice { Advice { text, color: :yellow } }

test "before the first try, walking takes the arrow away and leaves the warning" {
  var screen = Screen()
  expect screen.press(up + up).advice()
    == usual("There are two keys in town. Walk → and press Space where this one moves on.")
  for key in [right, right, right, right, right, right, home] {
    expect screen.press(key).advice()
      == usual("There are two keys in town. Press Space where this one moves on.")
  }
}

test "a question that opens on its first handover says so" {
  var screen = Screen()
  expect screen.press("nnnnn").advice()
    == usual("There are two keys in town. This one arrives here, so press Space.")
  expect screen.press(" ").advice()
    == green("Yes! Walk ← and press Space where the key reaches the drummer.")
}

test "Not here doesn't follow a visitor to the handover" {
  var screen = Screen()
  expect screen.press(up + up + right.repeat(5) + " ").advice()
    == yellow("Not here. Walk ← and press Space where the key leaves the baker.")
  expect screen.press(left).advice() == usual("Press Space where the key leaves the baker.")
  expect screen.press(" ").advice()
    == green("Yes! Walk → and press Space where the key leaves the donkey.")
}

test "Yes and Got that one stay behind, and don't come back" {
  var screen = Screen()
  look_for = usual("Press Space where the key leaves the donkey.")
  expect screen.press("h " + right).advice() == look_for
  expect screen.press("b").advice() == look_for
  expect screen.press(" ").advice()
    == usual("Got that one. Walk → and press Space where the key leaves the donkey.")
  expect screen.press("h").advice() == look_for
}

test "the arrow points back from the end of the street, and stays through a push or a zoom" {
  var screen = Screen()
  go_back = yellow("Not here. Walk ← and press Space where the key leaves the baker.")
  expect screen.press(up + up + end + " ").advice() == go_back
  expect screen.press(right).advice() == go_back
  expect screen.press(down).advice() == go_back
}

test "on a trail toward dawn, the arrow turns round for a visitor who has gone too far" {
  var screen = Screen()
  expect screen.press("nn").advice()
    == usual("There are two teapots in town. Walk ← and press Space where this one arrives.")
  expect screen.press(home + " ").advice()
    == yellow("Not here. Walk → and press Space where the teapot reaches the cart.")
  expect screen.press("h").advice() == usual("Press Space where the teapot reaches the cart.")
}

test "choosing someone isn't a try, and takes the remark away only if ▲ moves" {
  var screen = Screen()
  expect screen.press(follow_baker).advice()
    == usual("There are two keys in town. Walk → and press Space where this one moves on.")
  expect screen.press(follow_florist).advice()
    == usual("There are two keys in town. Press Space where this one moves on.")
}

test "at the end of the street, an arrow ends the following and leaves the remark" {
  var screen = Screen()
  missed = screen.press(follow_baker + " ").advice()
  expect screen.press(left).clock_and_following() == "5:00" and screen.render().advice() == missed
}

test "a complete trail asks for an answer, and the reply to that goes along with the visitor" {
  var screen = Screen()
  expect screen.press("h h h h ").advice()
    == green("Yes! The trail is complete, so choose your answer from 1 to 4.")
  expect screen.press(right).advice()
    == usual("The trail is complete, so choose your answer from 1 to 4.")
  expect screen.press("1" + right).advice()
    == green("Right, the roofer! Press n for the next question, or h to retrace it.")
}

test "the reply to a wrong answer goes along with the visitor" {
  var screen = Screen()
  wrong = screen.render().key_for("shrine")
  expect screen.press(wrong + right).advice()
    == yellow("No, not the shrine. Follow it from hand to hand, or press h for a hint.")
}

test "a mark replaces the reply to a wrong answer, and giving that answer again costs nothing" {
  var screen = Screen()
  marked = screen.press("3h ")
  expect marked.advice() == green("Yes! Walk → and press Space where the key leaves the donkey.")
  expect marked.choices() == "[1] roofer [2] weaver [×] shrine [4] sweep"

  again = screen.press("3")
  expect again.advice()
    == yellow("No, not the shrine. Follow it from hand to hand, or press h for a hint.")
  expect again.trail() == "baker → donkey → ? → ? → ?" and again.choices() == marked.choices()
}

// All that the line may say at a scene that a visitor has just come to.
fn what_to_look_for(search: Hunt, has_tried: Bool) -> Text {
  clue = search.next_clue() else return "The trail is complete, so choose your answer from 1 to 4."
  kind = search.question.thing.kind.name
  match (has_tried, search.question.ask) {
    (false, :ending) => "There are two {kind}s in town. Press Space where this one moves on."
    (false, :owner) => "There are two {kind}s in town. Press Space where this one arrives."
    (true, :ending) => "Press Space where the {kind} leaves the {clue.from.name()}."
    (true, :owner) => "Press Space where the {kind} reaches the {clue.from.name()}."
  }
}

test "whatever keys are pressed, a remark lasts just as long as the visitor stays at its scene" {
  seed = each(0..4)
  var screen = Screen(seed: seed), rng = random.new(seed)
  var shown = screen.render().advice(), has_tried = false
  for _ in 0..200 {
    (before, lens, key) = (copy shown, screen.state.camera, tracing_key(edit rng))
    shown = screen.press(key).advice()
    match key {
      "n" => has_tried = false
      "1" | "2" | "3" | "4" => has_tried = true
      " " if lens.zoom == :close => has_tried = true
      else => {
        is_reply = before.text.starts_with("No, not") or before.text.starts_with("Right,")
        stays = is_reply or screen.state.camera.stage == lens.stage
        expect shown
          == if stays { before } else { usual(what_to_look_for(screen.state.hunt, has_tried)) }
      }
    }
  }
}

test "whatever keys are pressed, a new question or Space up close shows the way" {
  seed = each(0..4)
  var screen = Screen(seed: seed), rng = random.new(seed)
  for _ in 0..200 {
    (zoom, key) = (screen.state.camera.zoom, tracing_key(edit rng))
    text = screen.press(key).advice().text
    if key == "n" or (key == " " and zoom == :close) {
      (next, here) = (screen.state.hunt.next_clue(), screen.state.camera.stage)
      expect text.contains("←") == (next is some(clue) and clue.stage < here)
      expect text.contains("→") == (next is some(clue) and clue.stage > here)
    }
  }
}
