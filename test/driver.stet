// Runs the built program, PROGRAM, on a terminal of its own, and reads what it draws.
import exec
import settings
import tasks
import extra/tui

// This is generous, since other tests run at the same time.
const slowest_answer = 30s

pub const escape = "\x1b"
pub const down = "\x1b[B"
pub const end = "\x1b[F"

pub type Planner { child: exec.Child, screen: tui.Pane }

pub fn start() -> Planner {
  program = settings.program("PROGRAM") else panic("PROGRAM isn't set")
  options = exec.Start {
    input: :terminal,
    output: :terminal,
    rows: 24,
    columns: 80,
    input_permit: exec.any_input(),
  }

  :started(child) = exec.start("{program} farm", options) else panic("it didn't start")
  var planner = Planner { child, screen: tui.Pane.new(80, 24, 0) }
  planner.wait_for("Duckling Order Planner")
  planner
}

// Plays the program's output on a terminal emulator, until that shows `text`.
pub fn Planner.wait_for(edit self, text: Str) {
  terminal = Exec.stream(@child, :input) else panic("it has no terminal")
  while not @screen.frame(0).text().contains(text) {
    output = tasks.limit_waits(slowest_answer, () => terminal.next()) catch _ { none }
    _ = @screen.push(output else panic("it didn't show {text}, but {@screen.frame(0).text()}"))
  }
}

pub fn Planner.press(edit self, keys: Str, expected: Str) {
  @send(keys)
  @wait_for(expected)
}

fn Planner.send(self, keys: Str) {
  terminal = Exec.stream(@child, :input) else panic("it has no terminal")
  terminal.add(keys.bytes)
}

pub fn Planner.quit(take self) {
  terminal = Exec.stream(@child, :input) else panic("it has no terminal")
  terminal.add("q".bytes)

  // Read to the end, since it can't end while the terminal's buffer is full.
  while tasks.limit_waits(slowest_answer, () => terminal.next()) is not none {}
  if not exec.wait_for_end(@child) is :exited(0) { panic("it didn't end cleanly") }
}
