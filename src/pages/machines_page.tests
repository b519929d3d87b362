import system { FakeDisk }
import /src/desk { Desk, down, erase, escape, today }
import /src/hatchery { Hatchery }
import /src/storage
import /src/tickets { Order, Span }

with Fs, Disk, FileInfo, FileControl = FakeDisk.new()

test "a machine is added, changed and removed, and each change is saved" {
  var desk = Desk.new(Hatchery.new())
  desk.go_to(:machines)
  expect desk.press("").contains("There are no machines yet")
  expect desk.press("aBig\r \r12\r90\r").contains("Big Hatcher 12 90")
  expect desk.press("e\r1,200\r\r").contains("Big Hatcher 1,200 90")
  expect storage.load(".") == desk.app.hatchery.value
  expect desk.press("xn").contains("Big Hatcher")
  expect desk.press("xy").contains("Removed Big.")
  expect storage.load(".") == Hatchery.new()
}

test "a mistake is named, and the cursor goes to it" {
  var desk = Desk.new(Hatchery.new())
  desk.go_to(:machines)
  expect desk.press("aBig\r\r0\r90\r").contains("Trays: type a whole number from 1 to 1,000,000.")
  expect desk.press("{erase}8\r\r").contains("Big Setter 8 90")
}

test "a machine that's booked can't be removed" {
  var desk = Desk.with_demo()
  desk.go_to(:machines)
  expect desk.press("xy").contains("That would take away what's promised to ticket 1.")
  expect desk.press(escape).contains("Setter A")
}

test "a change that can't be saved isn't shown, and can be tried again" {
  var desk = Desk.new(Hatchery.new())
  desk.go_to(:machines)
  Fs.free_bytes = 0
  expect desk.press("aBig\r\r12\r90\r").contains("Not saved")
  expect desk.app.hatchery.value == Hatchery.new()
  Fs.free_bytes = 1 << 20
  expect desk.press("\r").contains("Big Setter 12 90")
}

// Returns the answer to 500 Khaki Campbell for 21 February, and closes it.
fn Desk.ask(edit self) -> Text {
  screen = @press("nNiran\r\r500\r21/2\r")
  for _ in 0..2 { _ = @press(escape) }
  screen
}

// Returns the numbers of the tickets that are marked in the list.
fn Desk.marked(edit self) -> List<Int> {
  screen = @press("1")
  [1, 2].filter(number => screen.contains("\n! {number} "))
}

test "a machine that's out gets no new order, even after a restart or an edit" {
  var desk = Desk.with_demo()
  before = copy desk.app.hatchery.bookings.tickets
  expect desk.take_out(0, "").contains("Affected tickets: 1, 2.")
  if each(false, true) { desk = Desk.from_file() }
  if each(false, true) {
    expect desk.press("5e\r50\r\r").contains("Setter A Setter 50")
  }

  expect desk.press("5").contains("126 out until further notice")
  expect desk.app.hatchery.bookings.tickets == before and desk.marked() == [1, 2]
  answer = desk.ask()
  expect answer.contains("It fits") and answer.contains("into Setter B: 6 trays, 712 eggs")
}

test "a machine can be used from the day that it's back, and each day replaces the last" {
  var desk = Desk.with_demo()
  _ = desk.take_out(0, "25/1")
  expect desk.ask().contains("Set Sun 24 Jan 2027") and desk.ask().contains("into Setter B")
  _ = desk.take_out(0, "24/1")
  expect desk.ask().contains("into Setter A")
  expect desk.take_out(0, "-1").contains("That day has passed.")
  expect desk.take_out(0, "soon").contains("Back on: type a day")
  expect desk.press("").contains("Setter A Setter 48 126 out, back Sun 24 Jan 2027")
  expect desk.take_out(0, "+0").contains("No ticket is affected.")
  expect desk.press("").contains("Setter A Setter 48 126 in service") and desk.marked() == []
}

test "the nearest day waits for the hatcher to be back" {
  var desk = Desk.with_demo()
  _ = desk.take_out(2, "20/2")
  answer = desk.ask()
  expect answer.contains("Hatcher space: 631 eggs to place, room for 0.")
  expect answer.contains("fits is Tue 23 Feb 2027") and answer.contains("Move Sat 20 Feb 2027")
  _ = desk.take_out(2, " ")
  expect desk.ask().contains("No other day fits")
}

test "a machine is back by itself on its day" {
  var desk = Desk.with_demo()
  expect desk.take_out(2, "3/2").contains("No ticket is affected.")
  expect desk.take_out(2, "4/2").contains("Affected tickets: 1.")
  desk = Desk.from_file()
  desk.app.today = today + 27
  expect desk.press("5").contains("Hatcher A Hatcher 24 100 out, back Thu 4 Feb 2027")
  expect desk.marked() == [1]
  desk.app.today = today + 28
  expect desk.press("5").contains("Hatcher A Hatcher 24 100 in service") and desk.marked() == []
}

test "a machine can be taken out with the keyboard set to Thai, or with Caps Lock on" {
  var desk = Desk.with_demo()
  expect desk.press("5{each("น", "O")}").contains("Back on")
}

test "a ticket is affected up to the day that its eggs leave the machine" {
  var desk = Desk.with_demo()
  (days_on, row, told) = each(
    (27, 0, "Affected tickets: 1, 2."),
    (28, 0, "Affected tickets: 2."),
    (37, 0, "No ticket is affected."),
    (0, 1, "No ticket is affected."),
  )
  desk.app.today = today + days_on
  expect desk.take_out(row, "").contains(told)
}

test "a ticket's mark goes once its eggs have left the machine" {
  var desk = Desk.with_demo()
  desk.app.today = today + 27
  _ = desk.take_out(0, "")
  expect desk.marked() == [1, 2]
  desk.app.today = today + 28
  expect desk.marked() == [2]
}

test "however many tickets are affected, each number can be read" {
  var kept = Hatchery.new()
  for stage in Stage.all {
    kept.add_machine(stage.title, Machine { stage, trays: 400, eggs_per_tray: 2 })
  }

  kept.enter_eggs(:pekin, Span { first: today, last: today }, 800, today)
  order = Order { farmer: "Niran", breed: :pekin, ducklings: 1, wanted: today + 28 }
  for _ in 0..400 {
    kept.book(kept.quote(order, today).offer else panic("it fits"), today)
  }

  var desk = Desk.new(kept)
  var seen = desk.press("5o\r")
  expect seen.contains("close") and not seen.contains("400.")
  seen += desk.press(down.repeat(15))
  for number in 1..400 { expect seen.contains(" {number},") }
  expect seen.contains(" 400.") and desk.press(escape).contains("q quit")
}

test "a new machine can't have another's name in a different case" {
  var desk = Desk.with_demo()
  expect desk.press("5asetter a\r\r9\r90\r").contains("There's already a machine with that name.")
}

test "a setter can become a hatcher only if no ticket has it, and orders then use it as one" {
  var desk = Desk.with_demo()
  expect desk.press("5e \r\r\r").contains("That would take away what's promised to ticket 1.")
  _ = desk.press(escape)
  saved = desk.press("{down}e \r\r\r")
  expect saved.contains("Saved Setter B.") and saved.contains("Setter B Hatcher 24 126")
  answer = desk.press("nNiran\r  \r500\r7/2\r")
  expect answer.contains("It fits on Sun 7 Feb 2027.") and answer.contains("629 fertile eggs")
  expect answer.contains("into Setter B: 5 trays, 629 eggs")
}
