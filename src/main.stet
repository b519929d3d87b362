// duckling-planner [--demo] FOLDER
//
// Shows the hatchery's order form on the terminal until the clerk quits.
import cli
import error
import file_changes
import io
import screen_io { ScreenIo }
import system
import terminal
import zone { Zone }
import extra/term_ui as ui
import ./app { App }
import ./days { Day }
import ./demo
import ./hatchery { Hatchery }
import ./storage { Records }
import ./view

// Apart from printouts, a file is only written by a call that first compares it with what's
// expected.
claim never uses files except [
  files.read,
  storage.lock,
  storage.Records.save_printout,
  file_changes.Snapshot.replace_if_unchanged,
]

// That's always what this program last read or saved.
claim never uses file_changes.Snapshot.replace_if_unchanged except [storage.Records.save]

// Plans the eggs, trays and machine space for orders of ducklings.
data Options {
  folder: cli.File,  // where the hatchery's records are kept
  demo: Bool,        // start a new folder with a made-up hatchery
}

Options is cli.Cli { folder as "FOLDER" }

// How long the program has to finish after a signal such as SIGTERM.
const time_to_stop = 5s

fn today(local: Zone) -> Day { local.to_local(Clock.now()).date.day_number() }

// Takes over the terminal, runs the view until it ends, and then puts the terminal back.
fn run_on_screen(edit app: App, local: Zone) -> ui.Ending {
  // Records that turn up once the screen is open never come to count as seen.
  claim never uses Records.read except [storage.load]

  (ending, received) = terminal.full_screen(time_to_stop, screen => with ScreenIo = screen.io() {
    ui.run(edit app, (edit draft, edit provider) => with ui.View = edit provider {
      // The program may be left open overnight. The timer only makes the view run again.
      _ = ui.every("calendar", 1m)
      draft.today = today(local)
      view.show(edit draft)
    })
  })

  // If a signal stopped the program, it exits by that signal once main has returned.
  if received is some(signal) { Signals.exit_with_signal(signal) }
  ending
}

fn open_hatchery(edit records: Records, is_demo: Bool, day: Day) -> Hatchery {
  // Starting never writes over a hatchery.
  claim before Records.save(over, _) { over.seen.bytes is none }

  if records.hatchery() is some(saved) { return saved }
  fresh = if is_demo {
    demo.hatchery_on(day) catch _ { panic("the demo is valid") }
  } else {
    Hatchery.new()
  }

  records.save(fresh)
  fresh
}

fn run(options: Options) -> ui.Ending {
  folder = options.folder.path()
  local = zone.local(system.time_zone())
  _lock = storage.lock(folder)
  var records = Records.read(folder)
  kept = open_hatchery(edit records, options.demo, today(local))
  var app = App.new(records, kept, today(local))
  run_on_screen(edit app, local) catch e { fail error.other("can't use the terminal: {e}") }
}

pub fn main() -> u8 {
  options = cli.read<Options>("duckling-planner") catch e { return cli.report(e) }
  ending = run(options) catch e { return io.report(1, "duckling-planner: {e}") }
  match ending {
    :quit => 0
    :interrupted => 130  // as a shell reports Ctrl-C
  }
}
