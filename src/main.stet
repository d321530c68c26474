// scroll [--seed N] [--until H]
//
// Runs the kiosk on the terminal until someone quits.
import cli
import io
import random
import screen_io { ScreenIo }
import terminal
import extra/term_ui as ui
import ./cells
import ./kiosk { Kiosk }
import ./layout { LastHour }
import ./view

// A Day Along the Scroll: follow things from hand to hand through a riverside town.
// Press q to quit. Keep that key from the public.
data Options {
  seed: Int?,        // paint the same scrolls and ask the same questions on each run
  until: LastHour?,  // keep the scenes after this hour rolled up
}

Options is cli.Cli { until as "--until H" }

// Whatever is wrong with the value of --until, the message gives the hours that are allowed.
fn refuse(e: cli.Error) -> u8 {
  if "{e.name}" != "--until" { return cli.report(e) }
  cli.report(cli.invalid("scroll", "--until has to be a whole hour from 17 to 22"))
}

// How long the program has to finish after a signal such as SIGTERM.
const time_to_stop = 5s

// Takes over the terminal, runs the view until it ends, and then puts the terminal back.
fn run_on_screen(edit state: Kiosk) -> ui.Ending {
  (ending, received) = terminal.full_screen(time_to_stop, screen => with ScreenIo = screen.io() {
    medium = cells.medium_for(ScreenIo.palette())
    ui.run(edit state, (edit draft, edit provider) => with ui.View = edit provider {
      view.show(edit draft, medium)
    })
  })

  // If a signal stopped the program, it exits by that signal once main has returned.
  if received is some(signal) { Signals.exit_with_signal(signal) }
  ending
}

fn main() -> u8 {
  options = cli.read<Options>("scroll") catch e { return refuse(e) }
  last = options.until.map(hour => layout.stage_at(hour)) else layout.last_stage
  var state = Kiosk(random.new(options.seed else Random.below(1 << 48)), last)
  ending = run_on_screen(edit state) catch e {
    return io.report(1, "scroll: can't use the terminal: {e}")
  }

  match ending {
    :quit => 0
    :interrupted => 130  // as a shell reports Ctrl-C
  }
}
