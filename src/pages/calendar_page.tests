import system { FakeDisk }
import /src/desk { Desk, down, escape, page_down }
import /src/hatchery { Hatchery }

with Fs, Disk, FileInfo, FileControl = FakeDisk.new()

test "each day shows its trays and its work, and the selected day each machine" {
  var desk = Desk.with_demo()
  desk.go_to(:calendar)
  screen = desk.press(down.repeat(5))
  expect screen.contains("Fri 8 Jan 2027 ········ 0/72 ········ 0/24")
  expect screen.contains("Sat 9 Jan 2027 ██······ 17/72 ········ 0/24 set 1")
  expect screen.contains("Setter A 21/48, Setter B 0/24, Hatcher A 0/24")
  expect desk.press(down.repeat(22)).contains("Wed 3 Feb 2027 ███····· 21/72 ██████·· 19/24 move 1")
}

test "a hatchery with no machines has an empty calendar" {
  var desk = Desk.new(Hatchery.new())
  desk.go_to(:calendar)
  expect desk.press("").contains("Thu 7 Jan 2027 - -")
}

// The row for 1 February has room for the three moves, and no more.
test "a busy day's work can all be seen" {
  var desk = Desk.with_demo()
  for days_ahead in [28, 28, 28, 53] { _ = desk.press("nNiran\r\r20\r+{days_ahead}\ry") }
  desk.go_to(:calendar)
  expect desk.press("{down.repeat(25)}\r").contains("set 6")
}

test "however many jobs and machines a day has, each of them can be read" {
  (cabinets, orders) = each((1, 1), (1, 3), (15, 1), (40, 40))
  var desk = Desk.with_cabinets(cabinets)
  for _ in 0..orders { _ = desk.press("nNiran\r\r20\r+28\ry") }
  (days_on, verb) = each((0, "set"), (25, "move"), (28, "deliver"))
  desk.go_to(:calendar)
  var seen = desk.press("{down.repeat(days_on)}\r")
  for _ in 0..9 { seen += desk.press(page_down) }

  words = " {seen.split_in(ascii_set(" ,\n")).list().join(" ")} "
  for number in 1..=orders { expect words.contains(" {verb} {number} ") }
  for name, _ in desk.app.hatchery.bookings.machines {
    booked = desk.app.hatchery.bookings.trays_held(name, desk.app.today + days_on)
    expect words.contains(" {name} {booked}/6 ")
  }

  expect desk.press(escape).contains("q quit")
}

test "a machine that's out has no free trays" {
  var desk = Desk.with_demo()
  expect desk.take_out(1, "").contains("No ticket is affected.")
  screen = desk.press("2")
  expect screen.contains("Sat 9 Jan 2027 ███····· 17/48")
  expect screen.contains("Setter A 0/48, Setter B 0/0 (out of service), Hatcher A 0/24")
}

test "a machine that's out has its tickets' trays in use, and the rest free once it's back" {
  var desk = Desk.with_demo()
  _ = desk.take_out(0, "10/1")
  _ = desk.take_out(2, "9/1")
  screen = desk.press("2")
  expect screen.contains("Fri 8 Jan 2027 ········ 0/24 out of service")
  expect screen.contains("Sat 9 Jan 2027 ███····· 17/41 ········ 0/24")
  expect screen.contains("Sun 10 Jan 2027 ██······ 17/72")
  expect desk.press("{down}{down}\r").contains("│ Setter A 17/17 (out of service)")
}
