import system { FakeDisk }
import /src/desk { Desk, down, escape, today }

with Fs, Disk, FileInfo, FileControl = FakeDisk.new()

test "a closed ticket holds no trays, so it isn't affected" {
  var desk = Desk.with_demo()
  _ = desk.take_out(0, "")
  screen = desk.press("1x2\r")
  expect screen.contains("\n! 1 Somchai") and screen.contains("\n2 Malee")
  expect not desk.view(1).contains("OUT OF SERVICE")
}

test "a ticket's next step follows the calendar" {
  var desk = Desk.with_demo()
  (days_on, next) = each(
    (4, "set 12 Jan"),
    (5, "set TODAY"),
    (6, "move 12 Feb"),
    (40, "deliver TODAY"),
    (41, "record hatch"),
  )
  desk.app.today = today + days_on
  expect desk.press("").contains("Tue 16 Feb 2027 {next}")
}

test "a ticket in the setter can't be canceled, and is closed by its hatch" {
  var desk = Desk.with_demo()
  desk.app.today = today + 39
  expect desk.press("hx").contains("already set")
  desk.app.today = today + 40
  expect desk.press("h\r\r420\r310\r").contains("Tue 16 Feb 2027 310 hatched")
  desk.go_to(:batches)
  expect desk.press("").contains("Tue 16 Feb 2027 Muscovy 500 420 310 62.0%")
}

// On 16 February, 17/2 is read as last year's.
test "a hatch can't be dated before its eggs were set" {
  var desk = Desk.with_demo()
  desk.app.today = today + 40
  expect desk.press("h17/2\r\r420\r310\r").contains("They were set on Tue 12 Jan 2027.")
  expect desk.app.hatchery.closed.is_empty()
}

test "a short ticket has a mark of its own, until it's closed" {
  var desk = Desk.with_a_short_ticket()
  screen = desk.press("")
  expect screen.contains("\n* 2 Malee") and screen.contains("\n1 Somchai")
  expect screen.contains("* is short of eggs")
  _ = desk.take_out(0, "")
  expect desk.press("1").contains("\n!* 2 Malee") and desk.press("").contains("\n! 1 Somchai")
  expect not desk.press("x2\r").contains("*")
}

test "a ticket that was set with no eggs can only be lost, and the clerk is told how" {
  var desk = Desk.with_demo()
  _ = desk.enter_eggs("2/1", 8, 0)
  _ = desk.press("y")
  desk.app.today = today + 3
  if each(true, false) { _ = desk.take_out(0, "") }
  before = copy desk.app.hatchery.value
  _ = desk.press("1{down}")
  for (days_on, key) in [(3, "s"), (3, "x"), (3, "h"), (30, "s"), (30, "x"), (30, "h")] {
    desk.app.today = today + days_on
    expect desk.press(key).contains("Close it with l.") and desk.app.dialog is none
  }

  expect desk.app.hatchery.value == before
  expect desk.press("l1\r{escape}").contains("Sat 6 Feb 2027 lost")
}

test "the list says to record an overdue ticket's hatch, but h isn't offered if it has no eggs" {
  var desk = Desk.with_demo()
  _ = desk.enter_eggs("2/1", 8, 0)
  _ = desk.press("y")
  desk.app.today = today + 31
  list = desk.press("1{down}")
  expect list.contains("1 Somchai Khaki Campbell 1,500 Sat 6 Feb 2027 record hatch")
  expect list.contains("l lost") and not list.contains("h record hatch")
  expect desk.press("h").contains("Close it with l.")
}
