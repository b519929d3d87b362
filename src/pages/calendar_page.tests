import system { FakeDisk }
import /src/desk { Desk, down }
import /src/hatchery { Hatchery }

with Fs, Disk, FileInfo, FileControl = FakeDisk.new()

test "each day shows its trays and its work, and the selected day each machine" {
  var desk = Desk.with_demo()
  desk.go_to(:calendar)
  screen = desk.press(down.repeat(5))
  expect screen.contains("Fri 8 Jan 2027 ········ 0/72 ········ 0/24")
  expect screen.contains("Sat 9 Jan 2027 ██······ 17/72 ········ 0/24 set 1")
  expect screen.contains("Setter A 21/48, Setter B 0/24, Hatcher A 0/24")
  expect desk.press(down.repeat(22)).contains("Wed 3 Feb 2027 ███····· 21/72 ██████·· 19/24 move 1")
}

test "a hatchery with no machines has an empty calendar" {
  var desk = Desk.new(Hatchery.new())
  desk.go_to(:calendar)
  expect desk.press("").contains("Thu 7 Jan 2027 - -")
}

// The row for 1 February has room for the three moves, and no more.
test "a busy day's work can all be seen" {
  var desk = Desk.with_demo()
  for days_ahead in [28, 28, 28, 53] { _ = desk.press("nNiran\r\r20\r+{days_ahead}\ry") }
  desk.go_to(:calendar)
  expect desk.press("{down.repeat(25)}\r").contains("set 6")
}
