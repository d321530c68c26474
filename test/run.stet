// Types into the built program, PROGRAM, on a terminal of its own, and checks what it draws.
import exec
import net
import tasks
import extra/tui

// Plays the program's output on `screen`, which is a terminal emulator, until that shows `text`.
fn wait_for(terminal: net.Conn, edit screen: tui.Pane, text: Str) {
  while not screen.frame(0).text().contains(text) {
    output = tasks.limit_waits(10s, () => terminal.next()) catch _ { none }
    _ = screen.push(output else panic("it didn't show {text}, but {screen.frame(0).text()}"))
  }
}

// Traces a handover, follows the donkey, answers, goes on through a whole scroll's questions, and
// quits.
fn visit(columns: u16, rows: u16) {
  program = Env.get("PROGRAM") else panic("PROGRAM isn't set")
  options = exec.Start {
    input: :terminal,
    output: :terminal,
    rows,
    columns,
    input_permit: exec.any_input(),
  }

  :started(child) = exec.start("{program} --seed 1", options) else panic("it didn't start")
  terminal = Exec.stream(child, :input) else panic("it has no terminal")
  var screen = tui.Pane.new(columns, rows, 0)
  wait_for(terminal, edit screen, "Where did the baker's lost key end up?")
  steps = [
    ("\x1b[F", "22:45 night"),
    ("++ ", "Not here. Walk ← and press Space where the key leaves the baker."),
    ("\x1b[D", "Press Space where the key leaves the baker."),
    ("h ", "baker → donkey → ?"),
    ("w", "► donkey ◄"),
    (" --", "Following the donkey, 1 of 6"),
    ("\x1b[C", "Following the donkey, 2 of 6"),
    ("s", "w who  q quit"),
    ("1", "Right, the roofer!"),
    ("nnnnnnnn", "There are two keys in town."),
  ]

  for (keys, text) in steps {
    terminal.add(keys.bytes)
    wait_for(terminal, edit screen, text)
  }

  terminal.add("q".bytes)

  // Read to the end, since it can't end while the terminal's buffer is full.
  while tasks.limit_waits(10s, () => terminal.next()) is not none {}
  if not exec.wait_for_end(child) is :exited(0) { panic("it didn't end cleanly") }
}

fn main() {
  visit(80, 24)
  visit(480, 135)  // a 4K screen
}
