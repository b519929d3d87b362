// Typing in the rows that a form filled in.
import system { FakeDisk }
import ./desk { Desk, backspace, delete, down, end, erase, home, left, pasted, shift_tab }

with Fs, Disk, FileInfo, FileControl = FakeDisk.new()

test "typing replaces the days and the trays that a form filled in" {
  var desk = Desk.with_demo()
  expect desk.press("3e\r\r30\r580\r").contains("Saved the eggs for 30 days from Thu 7 Jan 2027.")
  eggs = desk.press(down.repeat(30))
  expect eggs.contains("Fri 5 Feb 2027 580") and eggs.contains("Sat 6 Feb 2027 600")
  expect desk.press("5e\r50\r\r").contains("Setter A Setter 50 126")
  expect desk.press("e\r{backspace}5\r\r").contains("Setter A Setter 55 126")
}

test "typing replaces a filled-in row after the cursor has moved, but not after a Delete" {
  var desk = Desk.with_demo()
  expect desk.press("5{down}e\r{left}7\r\r").contains("Setter B Setter 7 126")
  expect desk.press("e\r\r{home}{delete}2\r").contains("Setter B Setter 7 226")
}

// Each row that the program fills in: the days to wait, the keys that reach it, and how it starts.
const filled_in_rows: [(Int, Str, Str, Str)] = [
  (0, "3e\r", "First day", "7/1/2027"),
  (0, "3e\r\r", "Days", "1"),
  (0, "5e\r", "Trays", "48"),
  (0, "5e\r\r", "Eggs a tray", "126"),
  (5, "l2\r", "Farmer", "Malee"),
  (5, "l2\r\r\r", "Ducklings", "300"),
  (5, "l2\r\r\r\r", "Day wanted", "16/2/2027"),
  (40, "h", "Hatched on", "16/2/2027"),
  (40, "h\r", "Eggs set", "500"),
]

type RowKey =
  | digit
  | thai
  | paste
  | empty_paste
  | backspace
  | erase
  | away_and_back
  | cursor_and_back

test "in every row that's filled in, the first text replaces what's there, and the rest adds" {
  (days_on, keys, label, filled_in) = each(filled_in_rows)
  var desk = Desk.with_demo(), expected = copy filled_in, is_untouched = true
  desk.app.today += days_on
  _ = desk.press(keys)
  for key in [each(RowKey.all), each(RowKey.all), :digit] {
    (pressed, text) = match key {
      :digit => ("1", "1")
      :thai => ("ก", "ก")
      :paste => (pasted("23\r"), "23")
      :empty_paste => (pasted("\r"), "")
      :backspace => (backspace, "")
      :erase => (erase, "")
      :away_and_back => ("\t{shift_tab}", "")
      :cursor_and_back => ("{left}{end}", "")
    }

    if key is :backspace { _ = expected.pop() }
    if key is :erase { expected = "" }
    if is_untouched and not text.is_empty() { expected = text } else { expected += text }
    if key is :backspace | :erase or not text.is_empty() { is_untouched = false }
    expect desk.press(pressed).contains("> {label} {expected}".trim_end() + " ")
  }
}
