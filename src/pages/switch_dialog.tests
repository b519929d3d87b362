import io
import system { FakeDisk }
import /src/desk { Desk, down, escape, today }
import /src/hatchery { Hatchery }

with Fs, Disk, FileInfo, FileControl = FakeDisk.new()

test "a ticket that isn't affected has nothing to switch" {
  var desk = Desk.with_demo()
  expect desk.press("s").contains("Ticket 2 has no trays in a machine that's out")
}

// It's 20 January, Setter A and Hatcher A are out, and Setter B has room for 2,400 eggs. Ticket 2
// is selected.
fn after_two_breakdowns() -> Desk {
  var desk = Desk.with_demo()
  expect desk.press("5{down}e\r\r100\r").contains("Setter B Setter 24 100")
  desk.app.today = today + 13
  for row in [0, 2] { _ = desk.take_out(row, "") }
  desk.go_to(:tickets)
  desk
}

test "one stage switches though the other doesn't fit, and the calendar follows" {
  var desk = after_two_breakdowns()
  before = copy desk.app.hatchery.value
  offer = desk.press("{down}{each("s", "S", "ห")}")
  expect offer.contains("into Setter B: 22 trays, 2,135 eggs")
  expect offer.contains("Hatcher space: 1,891 eggs to place, room for 0.")
  _ = desk.press("\r{escape}")
  expect desk.app.dialog is none and desk.app.hatchery.value == before
  expect desk.press("sy").contains("Switched ticket 1.")

  view = desk.press("\rp")
  for text in [view, io.read_text("./ticket-1.txt")] {
    expect text.contains("OUT OF SERVICE: Hatcher A") and not text.contains("Setter A")
    expect text.contains("into Setter B") and text.contains("22 trays only from Wed 20 Jan 2027")
  }

  refusal = desk.press("\r21s")
  expect refusal.contains("Setter space: 500 eggs to place, room for 200.")
  expect refusal.contains("Hatcher space: 410 eggs to place, room for 0.")
  expect refusal.contains("nothing to save") and desk.press("y") == refusal

  desk = Desk.from_file()
  desk.app.today = today + 13
  expect desk.press("2").contains("Setter A 4/4 (out of service), Setter B 22/24")
}

test "a switch that waits overnight is offered again" {
  var desk = after_two_breakdowns()
  before = copy desk.app.hatchery.value
  _ = desk.press("{down}s")
  desk.app.today += 1
  screen = desk.press("y")
  expect screen.contains("The date has changed") and screen.contains("only from Thu 21 Jan")
  expect desk.app.hatchery.value == before and desk.press("y").contains("Switched ticket 1.")
}

test "a switch that waits overnight is withdrawn, if the ticket is then set with no eggs" {
  var desk = Desk.with_demo()
  desk.app.today = today + 2
  _ = desk.enter_eggs("2/1", 8, 0)
  _ = desk.press("y")
  _ = desk.take_out(0, "")
  expect desk.press("1{down}s").contains("17 trays, 2,135 eggs")
  before = copy desk.app.hatchery.value
  desk.app.today += 1
  expect desk.press("y").contains("Close it with l.") and desk.app.hatchery.value == before
}

// It has the setters S1 and S2 and a hatcher, all with 100 eggs to a tray, and 1,000 eggs today.
fn with_two_setters(setter_trays: Int, hatcher_trays: Int) -> Desk {
  var desk = Desk.new(Hatchery.new())
  for name in ["S1", "S2"] { _ = desk.press("5a{name}\r\r{setter_trays}\r100\r") }
  _ = desk.press("aH\r \r{hatcher_trays}\r100\r")
  _ = desk.enter_eggs("+0", 1, 1000)
  desk
}

test "a switch needs its trays only from today, and leaves the old machine free to remove" {
  var desk = with_two_setters(10, 20)
  _ = desk.enter_eggs("17/1", 1, 1000)
  expect desk.press("nAnan\r\r700\r4/2\r").contains("into S1")
  expect desk.press("ynBoon\r\r700\r14/2\r").contains("into S2")
  _ = desk.press("y")
  desk.app.today = today + 25
  _ = desk.take_out(1, "")
  expect desk.press("1s").contains("1,000 eggs to place, room for 0.")
  _ = desk.press(escape)
  desk.app.today += 1
  expect desk.press("s").contains("into S1: 10 trays, 1,000 eggs")
  expect not desk.press("y").contains("!")

  desk = Desk.from_file()
  desk.app.today = today + 26
  expect desk.press("5{down}xy").contains("Removed S2.")
  expect desk.press("15e\r9\r\r").contains("promised to ticket 1")
}

test "only the part of a batch that's in the broken machine moves, and it may join the rest" {
  var desk = with_two_setters(6, 10)
  order = desk.press("nAnan\r\r700\r4/2\r")
  expect order.contains("S1: 6 trays, 600 eggs") and order.contains("S2: 4 trays, 400 eggs")
  _ = desk.press("y")
  desk.app.today = today + 3
  _ = desk.press("5aS3\r\r10\r100\r")
  _ = desk.take_out(0, "")
  _ = desk.press("1sy")
  first = desk.view(0)
  expect first.contains("S3: 6 trays, 600 eggs") and first.contains("S2: 4 trays, 400 eggs")
  expect not first.contains("S1")
  _ = desk.take_out(3, "")
  _ = desk.press("15{down}e\r10\r\r1sy")
  second = desk.view(0)
  expect second.contains("S2: 10 trays, 1,000 eggs") and not second.contains("S3")

  // The eggs that stayed have had their trays all along.
  desk = Desk.from_file()
  expect desk.press("2").contains("S2 4/10") and desk.press(down.repeat(3)).contains("S2 10/10")
}

test "a short ticket that isn't set yet takes all its planned trays with it, and loses its !" {
  var desk = Desk.with_a_short_ticket()
  _ = desk.take_out(0, "")
  offer = desk.press("1s")
  expect offer.contains("into Setter B: 4 trays, 500 eggs") and not offer.contains("only from")
  expect desk.press("y").contains("\n* 2 Malee")
}

// The demo, with 50 Khaki Campbell eggs a day, so that ticket 1 has 400 of its 2,135.
fn with_400_eggs() -> Desk {
  var desk = Desk.with_demo()
  _ = desk.enter_eggs("31/12", 10, 50)
  expect desk.press("y").contains("Saved the eggs")
  desk
}

test "once it's set, a short batch needs room for just the eggs that it has, and gains no more" {
  var desk = with_400_eggs()
  _ = desk.press("5{down}e\r10\r\r1")
  desk.app.today = today + 2
  _ = desk.take_out(0, "")
  expect desk.press("1{down}s").contains("Setter space: 2,135 eggs to place, room for 1,260.")
  _ = desk.press(escape)
  desk.app.today = today + 6
  expect desk.press("sy").contains("Switched ticket 1.")
  expect desk.press("21sy").contains("Switched ticket 2.")

  if each(false, true) { desk = Desk.from_file() }
  desk.app.today = today + 6
  expect desk.press("2").contains("Setter B 8/10")
  view = desk.view(1)
  for line in [
    "SHORT: has 400 eggs, lacks 1,735. Expect 281 ducklings.",
    "into Setter B: 4 trays, 400 eggs",
    "4 trays only from Wed 13 Jan 2027",
    "into Hatcher A: 19 trays",
  ] {
    expect view.contains(line)
  }

  desk.app.today = today + 2
  expect desk.enter_eggs("+0", 1, 1000).contains("Sat 9 Jan 2027 (today) 1,000 50 950")
  expect desk.view(1).contains("has 400 eggs")
}

test "a short batch that's set needs hatcher room for just the fertile share of its eggs" {
  var desk = with_400_eggs()
  _ = desk.press("5aHatcher B\r \r3\r100\r")
  desk.app.today = today + 6
  _ = desk.take_out(2, "")
  expect desk.press("1{down}s").contains("Hatcher space: 355 eggs to place, room for 300.")
  _ = desk.press(escape)
  _ = desk.press("5{down.repeat(3)}e\r4\r\r1{down}sy")
  view = desk.view(1)
  expect view.contains("into Hatcher B: 4 trays, 355 eggs") and not view.contains("Hatcher A")
  expect view.contains("into Setter A: 17 trays")

  // Its setter would hold more eggs, but its hatcher wouldn't.
  desk.app.today = today + 2
  expect desk.enter_eggs("+0", 1, 1000).contains("Sat 9 Jan 2027 (today) 1,000 50 950")
}

test "a short batch can switch back to the machine that it left, and still shows the planned move" {
  var desk = with_400_eggs()
  desk.app.today = today + 6
  _ = desk.take_out(0, "")
  expect desk.press("1{down}sy").contains("Switched ticket 1.")
  desk.app.today = today + 13
  _ = desk.take_out(0, "+0")
  _ = desk.take_out(1, "")
  expect desk.press("1{down}sy").contains("Switched ticket 1.")
  view = desk.view(1)
  for line in [
    "into Setter A: 4 trays, 400 eggs",
    "4 trays only from Wed 20 Jan 2027",
    "Move Wed 3 Feb 2027: 1,891 fertile eggs",
  ] {
    expect view.contains(line)
  }

  expect not view.contains("into Setter B") and desk.press("2").contains("Setter A 8/48")
}
