// These tests run the real main on a fake terminal. Time is simulated, so waiting takes no time.
import sockets { FakeSignals }
import system { FakeEnv, FakeLog, FakeStdin, FakeStdout }
import unix { FakeTerminal }
import extra/tui
import ./color { rgb }
import ./eye
import ./picture { Picture }
import ./tableau

with Env = FakeEnv.new(),
  Log = FakeLog.new(),
  Signals = FakeSignals.new(),
  Stdin = FakeStdin { input: [], stays_open: true },
  Stdout, Console = FakeStdout.new(),
  Terminal = FakeTerminal.new()

test "q or Q quits, in the street or the who's who, and the terminal is put back" {
  // If the q were lost, the program would rightly keep running.
  run_as_written()
  Stdin.after(1s, each("+", "w"))
  Stdin.after(2s, each("q", "Q"))
  Stdin.after(3s, "\x03")  // This ends a run that didn't quit.
  expect main() == 0 and Terminal.mode is :normal
  expect Stdout.out.contains("dawn")
}

// Returns all that's written to the terminal in a visit of one second.
fn output_of_a_visit() -> Text {
  before = Stdout.out.size
  Stdin.after(1s, "q")
  expect main() == 0
  Stdout.out[before..].utf8_lossy()
}

test "with NO_COLOR, the picture is made of shapes, and otherwise of colors" {
  run_as_written()
  Env.vars["TERM"] = "xterm-256color"
  has_color = each(true, false)
  if not has_color { Env.vars["NO_COLOR"] = "1" }
  expect output_of_a_visit().contains("█") != has_color
}

test "with 256 colors, an evening's trade is in color, and both of its arrows stand out" {
  run_as_written()
  Env.vars["TERM"] = "xterm-256color"
  Env.arguments = ["--seed", "1"]
  Stdin.after(1s, "++" + "\x1b[C".repeat(54))
  Stdin.after(5s, "q")
  expect main() == 0

  // This is what the terminal showed just before it left the full screen.
  var terminal = tui.Pane.new(80, 24, 0)
  _ = terminal.push(Stdout.out.cut_bytes("\x1b[?1049l").0)
  frame = terminal.frame(0)
  expect frame.text().contains("\n18:30 ") and frame.text().contains(" trades ")
  expect not frame.runs().any(runs => runs.any(run => run.style.color is :rgb(_, _, _)))
  seen = eye.pixels(frame)
  expect eye.is_in_color(seen)

  // Both arrows are whole and red, and the scene has no faint edge, theirs included.
  arrow = Picture.from_art(eye.rightward_arrow, _ => rgb(0xaf0000))
  expect eye.find(seen, arrow) is not none and eye.find(seen, arrow.mirrored()) is not none
  painted = Kiosk(random.new(1)).scroll
  drawn = tableau.draw(painted.day.scenes[54], painted.cast)
  expect eye.faint_edges(seen, drawn, eye.Point { x: 12, y: 7 }) == []
}

test "each run paints a new town, unless it's given a seed" {
  run_as_written()
  has_seed = each(true, false)
  if has_seed { Env.arguments = ["--seed", "7"] }
  expect (output_of_a_visit() == output_of_a_visit()) == has_seed
}

test "Ctrl-C isn't a success" {
  run_as_written()
  Stdin.after(1s, "\x03")
  expect main() == 130
}

test "Ctrl-Z hands the terminal back, and Ctrl-C quits, even adrift or in a small window" {
  run_as_written()
  (rows, wait) = each((24, 1s), (24, 121s), (20, 1s))
  Terminal.rows = rows
  Stdin.after(wait, "\x1a")
  Stdin.after(wait + 1s, "\x03")
  expect main() == 130

  // The full screen is left once for each.
  expect Stdout.out.utf8_lossy().count("\x1b[?1049l") == 2
}

test "Ctrl-Z and Ctrl-C work in the who's who, which is still there afterward" {
  run_as_written()
  Stdin.after(1s, "w")
  Stdin.after(2s, "\x1a")
  Stdin.after(3s, "\x03")
  expect main() == 130
  [_, resumed, _] = Stdout.out.utf8_lossy().split_text("\x1b[?1049l").map(part => copy part)
    else panic("it leaves twice")
  expect resumed.contains("WHO'S WHO")
}

test "the terminal is put back after SIGTERM" {
  run_as_written()  // If the signal were lost, the program would rightly keep running.
  Signals.after(1s, :term)
  _ = main()
  expect Terminal.mode is :normal and Signals.exit_signal == :term
}

test "it says so if there's no terminal" {
  Terminal.attached = false
  expect main() == 1 and Log.lines.any(line => line.contains("can't use the terminal"))
}

test "with --until, End goes to that hour, with or without a seed, and without it to night" {
  run_as_written()
  (hour, has_seed): (Int?, Bool) = (each(none, 17, 20, 22), each(false, true))
  if hour is some(last) { Env.arguments = ["--until", "{last}"] }
  if has_seed { Env.arguments.extend(["--seed", "1"]) }
  Stdin.after(1s, "\x1b[F")
  Stdin.after(3s, "q")
  expect main() == 0

  var terminal = tui.Pane.new(80, 24, 0)
  _ = terminal.push(Stdout.out.cut_bytes("\x1b[?1049l").0)
  time = if hour is some(last) { "{last}:00" } else { "22:45" }
  expect terminal.frame(0).text().contains("\n{time} ")
}

test "any other value of --until is refused, before the kiosk takes the screen" {
  run_as_written()
  Env.arguments = ["--seed", "1", "--until"]
  value: Str? = each("16", "23", "18:30", "dusk", "18.0", "-18", "-x", "", none)
  if value is some(given) { Env.arguments.push(given) }
  expect main() == 2 and Stdout.out.is_empty()
  expect Log.lines == ["scroll: --until has to be a whole hour from 17 to 22 (see --help)"]
}

test "a mistake in another option isn't blamed on --until" {
  run_as_written()
  Env.arguments = ["--until", "18", "--seed", "dusk"]
  expect main() == 2 and Log.lines == ["scroll: --seed has to be an integer (see --help)"]
}

test "the help lists --until, with its hours" {
  _ = cli.parse<Options>("scroll", ["--help"]) catch e {
    expect e.help.any(line => "{line}".contains("--until H") and "{line}".contains("17 to 22"))
    return
  }

  panic("it asks for help")
}

test "the help tells the staff that q quits" {
  _ = cli.parse<Options>("scroll", ["--help"]) catch e {
    expect e.help.any(line => "{line}".contains("Press q to quit."))
    return
  }

  panic("it asks for help")
}
