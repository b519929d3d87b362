import io
import system { FakeDisk }
import ./desk { Desk, backspace, down, end, erase, escape, left, page_down, pasted, shift_tab, up }
import ./storage

with Fs, Disk, FileInfo, FileControl = FakeDisk.new()

// Single keys, and runs of them that get through a form.
const presses = [
  "1",
  "2",
  "3",
  "4",
  "5",
  "a",
  "b",
  "e",
  "h",
  "l",
  "n",
  "o",
  "p",
  "s",
  "u",
  "x",
  "y",
  "\r",
  " ",
  "\t",
  "0",
  "-",
  "/",
  down,
  erase,
  escape,
  up,
  left,
  end,
  page_down,
  "nNiran\r\r400\r+33\r",
  "aNew\r\r9\r90\r",
  "a\r-1\r90\r80\r0\r",
  "e\r\r\r0\r",
  "3e\r-5\r10\r9\r",
  "h\r\r9\r8\r",
  "5o+9\r",
  "1x1\r{end}u",
  "1x2\r{end}u",
  "1l1\r",
  "1l2\r",
]

type Step = press(u8) | wait(days: u8) | resize(columns: u8, rows: u8)

test "whatever is pressed, nothing panics and the file holds what the screen shows" (
  steps: List<Step>,
) {
  var desk = Desk.with_saved_demo()
  for step in steps.first_items(60) {
    match step {
      :press(which) => _ = desk.press(presses[which % presses.size])
      :wait(day_count) => desk.app.today += day_count % 40
      :resize(columns, rows) => desk.session.resize((columns % 100 + 1, rows % 30 + 1))
    }
  }

  _ = desk.press("")
  expect storage.load(".") == desk.app.hatchery.value
}

test "however long a dialog is, and wherever it's scrolled to, its keys and failures are in view" {
  (cabinets, name_size) = each((1, 5), (10, 5), (30, 5), (1, 3000))
  name = pasted("z".repeat(name_size))
  order = "n{name}\r\r{cabinets * 300}\r+20\r"
  (open, help, act, failure) = each(
    (order, "y save this ticket", "y", "Not saved"),
    ("{order}y\r", "p write a file", "p", "Not written"),
    ("{order}yx", "Enter confirm", "1\r", "Not saved"),
    ("{order}y3e\r-7\r\r0\r", "y save", "y", "Not saved"),
    ("{order}y5aSpare\r\r999\r99\ro\r\r1s", "y save this switch", "y", "Not saved"),
    ("{order}yx1\ru", "y yes", "y", "Not saved"),
    ("{order}yl", "Enter confirm", "1\r", "Not saved"),
    ("5a{name}\r\r1\r1\r{end}x", "y yes", "y", "Not saved"),
    ("5a{name}\r\r1\r1", "Esc close", "\r", "Not saved"),
    ("5a{name}\r\r1\r1\r{end}o", "Esc close", "\r", "Not saved"),
  )

  var desk = Desk.with_cabinets(cabinets)
  _ = desk.press(open)
  expect desk.press(page_down.repeat(each(0, 1, 9))).contains(help)
  Fs.free_bytes = 0
  expect desk.press(act).contains(failure)
}

// Each kind of change to the demo, and how many days to wait before it.
const changes: [(Str, Int)] = [
  ("nNiran\r\r100\r+40\ry", 0),
  ("x2\r", 0),
  ("l2\r", 5),
  ("h\r\r9\r8\r", 40),
  ("3e\r\r\r900\r", 0),
  ("3e\r2/1\r\r0\ry", 0),
  ("4a\r-1\r90\r80\r70\r", 0),
  ("4xy", 0),
  ("5aNew\r\r9\r90\r", 0),
  ("5e\r480\r\r", 0),
  ("5{down}xy", 0),
  ("5o\r", 0),
]

// Makes one of the changes, once `break_disk` has run. Returns the screen, and whether the next
// start would show the same hatchery.
fn change_on_bad_disk(break_disk: fn()) -> (Text, Bool) {
  var desk = Desk.with_saved_demo()
  (keys, days_on) = each(changes)
  desk.app.today += days_on
  break_disk()
  screen = desk.press(keys)
  expect screen.contains("Not saved")
    == (desk.app.hatchery.value == Desk.with_demo().app.hatchery.value)
  (screen, storage.load(".") == desk.app.hatchery.value)
}

const warning = "may be in the file"

test "if the disk fails once, at any point in any change, the file holds what's shown" {
  (screen, is_same) = change_on_bad_disk(() => Fs.failing_changes = [each(0..8)])
  expect is_same and not screen.contains(warning)
}

test "if the disk goes on failing, the clerk is told whenever the file isn't what's shown" {
  (screen, is_same) = change_on_bad_disk(() => Fs.syncs_before_failure = each(0..3))
  expect screen.contains(warning) == not is_same
}

test "a change that a failed save left in the file doesn't stop the next try" {
  var desk = Desk.with_saved_demo()

  // The save fails at its last step, and then so does any step of putting the file back.
  Fs.failing_changes = [5, each(0..8)]
  expect desk.press("5aNew\r\r9\r90\r").contains("Not saved")
  Fs.failing_changes = []
  expect desk.press("\r").contains("Saved New.") and storage.load(".") == desk.app.hatchery.value
}

// Presses y while one step of the save fails. Returns the screen.
fn confirm_on_bad_disk(edit desk: Desk) -> Text {
  before = copy desk.app.hatchery.value
  Fs.failing_changes = [Fs.changes_tried + each(0..8)]
  screen = desk.press("y")
  expect storage.load(".") == desk.app.hatchery.value
  expect screen.contains("Not saved") == (desk.app.hatchery.value == before)
  screen
}

test "a switch is saved whole or not at all" {
  var desk = Desk.with_demo()
  _ = desk.press("5aNew\r \r30\r90\r")
  for row in [0, 2] { _ = desk.take_out(row, "") }
  _ = desk.press("1s")
  screen = confirm_on_bad_disk(edit desk)
  expect screen.contains("Not saved") or screen.contains("\n2 Malee")
}

test "a reopening is saved whole or not at all" {
  var desk = Desk.with_demo()
  _ = desk.press("x2\r{down}u")
  screen = confirm_on_bad_disk(edit desk)
  expect screen.contains("Not saved") or screen.contains("Reopened ticket 2.")
}

const start_again = "Quit and start again"

// test/restore.stet replaces a real folder.
test "of two copies that have the same records open, only the first to save a ticket does" {
  var first = Desk.with_saved_demo(), second = Desk.from_file()
  expect second.press("nNiran\r\r1500\r11/2\ry").contains("Saved ticket 3.")
  screen = first.press("nDao\r\r1500\r11/2\ry")
  expect screen.contains("Not saved") and screen.contains(start_again)
  expect storage.load(".") == second.app.hatchery.value
}

test "records that are copied over the program's own are left alone, until it starts again" {
  var other = Desk.with_demo()
  _ = other.press("nNiran\r\r1500\r11/2\ry")
  copied = io.read("./hatchery.dat")

  var desk = Desk.with_demo()
  expect desk.press("5aOld\r\r9\r90\r").contains("Saved Old.")
  io.save("./hatchery.dat", copied)
  for keys in ["aNew\r\r9\r90\r", "\r"] {
    expect desk.press(keys).contains(start_again) and io.read("./hatchery.dat") == copied
  }

  desk = Desk.from_file()
  expect desk.press("").contains("3 Niran")
  expect desk.press("5aNew\r\r9\r90\r").contains("Saved New.")
}

const older_release: [u8] = embed "golden/before_bad_news.dat"

test "whatever takes the records' place, no change is saved until they're back" {
  var desk = Desk.with_saved_demo(), other = Desk.from_file()
  own = io.read("./hatchery.dat")
  (keys, days_on) = each(changes)
  (desk.app.today, other.app.today) = (desk.app.today + days_on, other.app.today + days_on)
  match each(0..6) {
    0 => _ = other.press("5aOther\r\r9\r90\r")
    // This one has made the very same change, which mustn't be taken back out.
    1 => _ = other.press(keys)
    2 => io.save("./hatchery.dat", older_release)
    3 => io.save("./hatchery.dat", own[..own.size / 2])
    4 => io.save("./hatchery.dat", "")
    else => io.remove("./hatchery.dat")
  }

  found = copy Fs.files
  for pressed in [keys, keys.last_bytes(1)] {
    screen = desk.press(pressed)
    expect screen.contains(start_again) and not screen.contains(warning) and Fs.files == found
    expect desk.app.hatchery.value == Desk.with_demo().app.hatchery.value
  }

  io.save("./hatchery.dat", own)
  expect not desk.press(keys.last_bytes(1)).contains("Not ")
  expect storage.load(".") == desk.app.hatchery.value
}

test "no ticket is printed while other records have taken the place of the program's own" {
  var desk = Desk.with_demo()
  io.save("./hatchery.dat", older_release)
  expect desk.press("\rp").contains(start_again) and not io.exists("./ticket-2.txt")
}

// The keys that act on a ticket, in either layout, and some that don't.
const slips = [
  "x",
  "l",
  "y",
  "u",
  "ป",
  "ส",
  "\u{0E31}",
  "Y",
  "ญ",
  " ",
  "1",
  "2",
  "\r",
  "\t",
  down,
  escape,
]

test "whatever is typed, a ticket is only canceled or lost by Enter after its number" (
  choices: List<u8>,
) {
  var desk = Desk.with_demo(), typed = ""
  desk.app.today += 2
  _ = desk.press(each("", "x", "{down}x", "{down}l"))

  // Random keys seldom give the right answer, so each run ends by trying both.
  for key in choices.first_items(40).map(which => slips[which % slips.size])
      + ["1", "\r", "2", "\r"] {
    closed = desk.app.hatchery.closed.size
    _ = desk.press(key)
    if desk.app.hatchery.closed.get(closed) is some(entry) {
      expect key == "\r" and typed.ends_with("{entry.ticket.number}")
    }

    if not [" ", "\t", down].has(key) { typed += key }
  }
}

test "typing replaces the days and the trays that a form filled in" {
  var desk = Desk.with_demo()
  expect desk.press("3e\r\r30\r580\r").contains("Saved the eggs for 30 days from Thu 7 Jan 2027.")
  eggs = desk.press(down.repeat(30))
  expect eggs.contains("Fri 5 Feb 2027 580") and eggs.contains("Sat 6 Feb 2027 600")
  expect desk.press("5e\r50\r\r").contains("Setter A Setter 50 126")
  expect desk.press("e\r{backspace}5\r\r").contains("Setter A Setter 55 126")
}

// Each row that the program fills in: the days to wait, the keys that reach it, and how it starts.
const filled_in_rows: [(Int, Str, Str, Str)] = [
  (0, "3e\r", "First day", "7/1/2027"),
  (0, "3e\r\r", "Days", "1"),
  (0, "5e\r", "Trays", "48"),
  (0, "5e\r\r", "Eggs a tray", "126"),
  (5, "l2\r", "Farmer", "Malee"),
  (5, "l2\r\r\r", "Ducklings", "300"),
  (5, "l2\r\r\r\r", "Day wanted", "16/2/2027"),
  (40, "h", "Hatched on", "16/2/2027"),
  (40, "h\r", "Eggs set", "500"),
]

type RowKey =
  | digit
  | thai
  | paste
  | empty_paste
  | backspace
  | erase
  | away_and_back
  | cursor_and_back

test "in every row that's filled in, the first text replaces what's there, and the rest adds" {
  (days_on, keys, label, filled_in) = each(filled_in_rows)
  var desk = Desk.with_demo(), expected = copy filled_in, is_untouched = true
  desk.app.today += days_on
  _ = desk.press(keys)
  for key in [each(RowKey.all), each(RowKey.all), :digit] {
    (pressed, text) = match key {
      :digit => ("1", "1")
      :thai => ("ก", "ก")
      :paste => (pasted("23\r"), "23")
      :empty_paste => (pasted("\r"), "")
      :backspace => (backspace, "")
      :erase => (erase, "")
      :away_and_back => ("\t{shift_tab}", "")
      :cursor_and_back => ("{left}{end}", "")
    }

    if key is :backspace { _ = expected.pop() }
    if key is :erase { expected = "" }
    if is_untouched and not text.is_empty() { expected = text } else { expected += text }
    if key is :backspace | :erase or not text.is_empty() { is_untouched = false }
    expect desk.press(pressed).contains("> {label} {expected}".trim_end() + " ")
  }
}
