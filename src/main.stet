// duckling-planner
//
// Shows the hatchery's order form on the terminal until the clerk quits.
import cli
import error
import io
import screen_io { ScreenIo }
import system
import terminal
import zone { Zone }
import extra/term_ui as ui
import ./app { App }
import ./days { Day }
import ./view

// Plans the eggs, trays and machine space for orders of ducklings.
data Options is cli.Cli {}

// How long the program has to finish after a signal such as SIGTERM.
const time_to_stop = 5s

fn today(local: Zone) -> Day { local.to_local(Clock.now()).date.day_number() }

// Takes over the terminal, runs the view until it ends, and then puts the terminal back.
fn run_on_screen(edit app: App, local: Zone) -> ui.Ending {
  (ending, received) = terminal.full_screen(time_to_stop, screen => with ScreenIo = screen.io() {
    ui.run(edit app, (edit draft, edit provider) => with ui.View = edit provider {
      // The program may be left open overnight. The timer only makes the view run again.
      _ = ui.every("calendar", 1m)
      draft.today = today(local)
      view.show(edit draft)
    })
  })

  // If a signal stopped the program, it exits by that signal once main has returned.
  if received is some(signal) { Signals.exit_with_signal(signal) }
  ending
}

fn run() -> ui.Ending {
  local = zone.local(system.time_zone())
  var app = App { today: today(local) }
  run_on_screen(edit app, local) catch e { fail error.other("can't use the terminal: {e}") }
}

fn main() -> u8 {
  _ = cli.read<Options>("duckling-planner") catch e { return cli.report(e) }
  ending = run() catch e { return io.report(1, "duckling-planner: {e}") }
  match ending {
    :quit => 0
    :interrupted => 130  // as a shell reports Ctrl-C
  }
}
