// These tests run the real main on a fake terminal. Time is simulated, so waiting takes no time.
import sockets { FakeSignals }
import system { FakeDisk, FakeEnv, FakeLog, FakeStdin, FakeStdout }
import tasks
import time
import unix { FakeTerminal }
import extra/tui

with Env = FakeEnv { vars: Map(), arguments: ["farm"] },
  Fs, Disk, FileInfo, FileControl = FakeDisk.new(),
  Log = FakeLog.new(),
  Signals = FakeSignals.new(),
  Stdin = FakeStdin { input: [], stays_open: true },
  Stdout, Console = FakeStdout.new(),
  Terminal = FakeTerminal.new()

test "q quits, and the terminal is put back" {
  // If the q were lost, the program would rightly keep running.
  run_as_written()
  Stdin.after(2s, "q")
  expect main() == 0 and Terminal.mode is :normal
  expect Stdout.out.contains("Duckling Order Planner")
}

test "Ctrl-C isn't a success" {
  run_as_written()
  Stdin.after(1s, "\x03")
  expect main() == 130
}

test "the terminal is put back after SIGTERM" {
  run_as_written()  // If the signal were lost, the program would rightly keep running.
  Signals.after(1s, :term)
  _ = main()
  expect Terminal.mode is :normal and Signals.exit_signal == :term
}

test "the program says so if there's no terminal" {
  Terminal.attached = false
  expect main() == 1 and Log.lines.any(line => line.contains("can't use the terminal"))
}

test "a damaged file is reported, and left as it is" {
  io.make_folders("farm")
  io.save("farm/hatchery.dat", "junk")
  expect main() == 1 and Log.lines.any(line => line.contains("is damaged"))
  expect io.read_text("farm/hatchery.dat") == "junk"
}

test "today is the day where the hatchery is, and moves on at midnight" {
  run_as_written()
  Env.vars["TZ"] = "ICT-7"
  start = time.date(Clock.now() + 7h).plus_days(1) else panic("it's not the year 9999")
  _ = tasks.sleep(start.start_of_day() - 7h - 30s - Clock.now())
  Stdin.after(2m, "q")
  expect main() == 0

  var pane = tui.Pane.new(80, 24, 0)
  _ = pane.push(Stdout.out.cut_bytes("\x1b[?1049l").0)
  expect pane.frame(0).text().contains("Today is {days.text(start.day_number())}")
}
