// Types into the built program, PROGRAM, on a terminal of its own, and checks what it draws.
import exec
import net
import tasks
import extra/tui

// Plays the program's output on `screen`, which is a terminal emulator, until that shows `text`.
fn wait_for(terminal: net.Conn, edit screen: tui.Pane, text: Str) {
  while not screen.frame(0).text().contains(text) {
    output = tasks.limit_waits(10s, () => terminal.next()) catch _ { none }
    _ = screen.push(output else panic("it didn't show {text}, but {screen.frame(0).text()}"))
  }
}

// Types each step's keys, waits for its text, and at the end quits.
fn visit(columns: u16, rows: u16, steps: [(Str, Str)], until: Int? = none) {
  program = Env.get("PROGRAM") else panic("PROGRAM isn't set")
  options = exec.Start {
    input: :terminal,
    output: :terminal,
    rows,
    columns,
    input_permit: exec.any_input(),
  }

  command: exec.Command = if until is some(hour) {
    "{program} --seed 1 --until {hour}"
  } else {
    "{program} --seed 1"
  }

  :started(child) = exec.start(command, options) else panic("it didn't start")
  terminal = Exec.stream(child, :input) else panic("it has no terminal")
  var screen = tui.Pane.new(columns, rows, 0)
  wait_for(terminal, edit screen, "Where did the baker's lost key end up?")
  for (keys, text) in steps {
    terminal.add(keys.bytes)
    wait_for(terminal, edit screen, text)
  }

  terminal.add("q".bytes)

  // Read to the end, since it can't end while the terminal's buffer is full.
  while tasks.limit_waits(10s, () => terminal.next()) is not none {}
  if not exec.wait_for_end(child) is :exited(0) { panic("it didn't end cleanly") }
}

// Traces a handover, follows the donkey, answers, and goes on through a whole scroll's questions.
const whole_day: List<(Str, Str)> = [
  ("\x1b[F", "22:45 night"),
  ("++ ", "Not here. Walk ← and press Space where the key leaves the baker."),
  ("\x1b[D", "Press Space where the key leaves the baker."),
  ("h ", "baker → donkey → ?"),
  ("w", "► donkey ◄"),
  (" --", "Following the donkey, 1 of 6"),
  ("\x1b[C", "Following the donkey, 2 of 6"),
  ("s", "n next  w who"),
  ("1", "Right, the roofer!"),
  ("nnnnnnnn", "There are two keys in town."),
]

// Goes to the end, follows the florist past their last scene on show, and goes on to new scrolls.
const until_six: List<(Str, Str)> = [
  ("\x1b[F", "\n18:00 evening"),
  ("\x1b[Hw\x1b[C\x1b[C\x1b[C\x1b[C ", "Following the florist, 1 of 4"),
  ("\x1b[C\x1b[C\x1b[C\x1b[C", "\n16:30 "),
  ("nnnnnnnn\x1b[F", "\n18:00 evening"),
]

fn main() {
  visit(80, 24, whole_day)
  visit(480, 135, whole_day)  // a 4K screen
  visit(80, 24, until_six, until: 18)
  visit(960, 270, until_six, until: 18)  // wider than the street, from furthest away
}
