// What has to hold whatever the clerk presses.
import system { FakeDisk }
import ./desk { Desk, down, end, erase, escape, left, page_down, up }
import ./storage

with Fs, Disk, FileInfo, FileControl = FakeDisk.new()

// Single keys, and runs of them that get through a form.
const presses = [
  "1",
  "2",
  "3",
  "4",
  "5",
  "a",
  "b",
  "e",
  "h",
  "l",
  "n",
  "o",
  "p",
  "s",
  "u",
  "x",
  "y",
  "\r",
  " ",
  "\t",
  "0",
  "-",
  "/",
  down,
  erase,
  escape,
  up,
  left,
  end,
  page_down,
  "nNiran\r\r400\r+33\r",
  "aNew\r\r9\r90\r",
  "a\r-1\r90\r80\r0\r",
  "e\r\r\r0\r",
  "3e\r-5\r10\r9\r",
  "h\r\r9\r8\r",
  "5o+9\r",
  "1x1\r{end}u",
  "1x2\r{end}u",
  "1l1\r",
  "1l2\r",
]

type Step = press(u8) | wait(days: u8) | resize(columns: u8, rows: u8)

test "whatever is pressed, nothing panics and the file holds what the screen shows" (
  steps: List<Step>,
) {
  var desk = Desk.with_saved_demo()
  for step in steps.first_items(60) {
    match step {
      :press(which) => _ = desk.press(presses[which % presses.size])
      :wait(day_count) => desk.app.today += day_count % 40
      :resize(columns, rows) => desk.session.resize((columns % 100 + 1, rows % 30 + 1))
    }
  }

  _ = desk.press("")
  expect storage.load(".") == desk.app.hatchery.value
}

// The keys that act on a ticket, in either layout, and some that don't.
const slips = [
  "x",
  "l",
  "y",
  "u",
  "ป",
  "ส",
  "\u{0E31}",
  "Y",
  "ญ",
  " ",
  "1",
  "2",
  "\r",
  "\t",
  down,
  escape,
]

test "whatever is typed, a ticket is only canceled or lost by Enter after its number" (
  choices: List<u8>,
) {
  var desk = Desk.with_demo(), typed = ""
  desk.app.today += 2
  _ = desk.press(each("", "x", "{down}x", "{down}l"))

  // Random keys seldom give the right answer, so each run ends by trying both.
  for key in choices.first_items(40).map(which => slips[which % slips.size])
      + ["1", "\r", "2", "\r"] {
    closed = desk.app.hatchery.closed.size
    _ = desk.press(key)
    if desk.app.hatchery.closed.get(closed) is some(entry) {
      expect key == "\r" and typed.ends_with("{entry.ticket.number}")
    }

    if not [" ", "\t", down].has(key) { typed += key }
  }
}
