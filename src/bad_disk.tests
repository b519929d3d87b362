// Making each kind of change while the disk fails.
import system { FakeDisk }
import ./desk { Desk, changes, down, file_warning }
import ./storage

with Fs, Disk, FileInfo, FileControl = FakeDisk.new()

// Makes one of the changes, once `break_disk` has run. Returns the screen, and whether the next
// start would show the same hatchery.
fn change_on_bad_disk(break_disk: fn()) -> (Text, Bool) {
  var desk = Desk.with_saved_demo()
  (keys, days_on) = each(changes)
  desk.app.today += days_on
  break_disk()
  screen = desk.press(keys)
  expect screen.contains("Not saved")
    == (desk.app.hatchery.value == Desk.with_demo().app.hatchery.value)
  (screen, storage.load(".") == desk.app.hatchery.value)
}

test "if the disk fails once, at any point in any change, the file holds what's shown" {
  (screen, is_same) = change_on_bad_disk(() => Fs.failing_changes = [each(0..8)])
  expect is_same and not screen.contains(file_warning)
}

test "if the disk goes on failing, the clerk is told whenever the file isn't what's shown" {
  (screen, is_same) = change_on_bad_disk(() => Fs.syncs_before_failure = each(0..3))
  expect screen.contains(file_warning) == not is_same
}

test "a change that a failed save left in the file doesn't stop the next try" {
  var desk = Desk.with_saved_demo()

  // The save fails at its last step, and then so does any step of putting the file back.
  Fs.failing_changes = [5, each(0..8)]
  expect desk.press("5aNew\r\r9\r90\r").contains("Not saved")
  Fs.failing_changes = []
  expect desk.press("\r").contains("Saved New.") and storage.load(".") == desk.app.hatchery.value
}

// Presses y while one step of the save fails. Returns the screen.
fn confirm_on_bad_disk(edit desk: Desk) -> Text {
  before = copy desk.app.hatchery.value
  Fs.failing_changes = [Fs.changes_tried + each(0..8)]
  screen = desk.press("y")
  expect storage.load(".") == desk.app.hatchery.value
  expect screen.contains("Not saved") == (desk.app.hatchery.value == before)
  screen
}

test "a switch is saved whole or not at all" {
  var desk = Desk.with_demo()
  _ = desk.press("5aNew\r \r30\r90\r")
  for row in [0, 2] { _ = desk.take_out(row, "") }
  _ = desk.press("1s")
  screen = confirm_on_bad_disk(edit desk)
  expect screen.contains("Not saved") or screen.contains("\n2 Malee")
}

test "a reopening is saved whole or not at all" {
  var desk = Desk.with_demo()
  _ = desk.press("x2\r{down}u")
  screen = confirm_on_bad_disk(edit desk)
  expect screen.contains("Not saved") or screen.contains("Reopened ticket 2.")
}
