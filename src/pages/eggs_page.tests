import io
import system { FakeDisk }
import /src/desk { Desk, down, erase, escape, page_down, today }
import /src/hatchery { Hatchery }
import /src/storage

with Fs, Disk, FileInfo, FileControl = FakeDisk.new()

fn at_eggs() -> Desk {
  var desk = Desk.with_demo()
  desk.go_to(:eggs)
  desk
}

test "each day shows what's promised and what's free" {
  var desk = at_eggs()
  screen = desk.press("")
  expect screen.contains("Sat 2 Jan 2027 600 600 0")
    and screen.contains("Tue 5 Jan 2027 600 335 265")
  expect desk.press("b").contains("Pak Nam eggs")
}

test "a run of days is entered at once, and 0 clears a day" {
  var desk = at_eggs()
  screen = desk.press("e \r8/1\r2\r75\r")
  expect screen.contains("(today) 250 0 250") and screen.contains("Sun 10 Jan 2027 250")
  expect screen.contains("Fri 8 Jan 2027 75 0 75") and screen.contains("Sat 9 Jan 2027 75 0 75")
  expect desk.press("e\r\r\r0\r").contains("Fri 8 Jan 2027 -")
}

test "eggs that are set can't be written off, nor old ones entered" {
  var desk = at_eggs()
  desk.app.today = today + 3
  expect desk.enter_eggs("5/1", 1, 334).contains("promised to ticket 1")
  expect desk.press("{erase}335\r").contains("Tue 5 Jan 2027 335 335 0")
  expect desk.enter_eggs("-8", 1, 10).contains("too old")
}

// Anan's ticket takes all 1,000 of today's eggs. Its hatch is recorded, and the date is set back.
fn after_a_hatch() -> Desk {
  var desk = Desk.new(Hatchery.new())
  _ = desk.press("5aS\r\r10\r100\raH\r \r10\r100\r")
  _ = desk.enter_eggs("+0", 1, 1000)
  expect desk.press("nAnan\r\r700\r+28\ry").contains("Saved ticket 1.")
  desk.app.today = today + 28
  expect desk.press("h\r\r880\r700\r").contains("700 hatched")
  desk.app.today = today
  desk
}

test "eggs that have hatched aren't promised again when the date is set back" {
  var desk = after_a_hatch()
  if each(true, false) { desk = Desk.from_file() }
  expect desk.press("3").contains("Thu 7 Jan 2027 (today) 1,000 1,000 0")
  screen = desk.press("nBoon\r\r700\r+28\r")
  expect screen.contains("Fresh eggs: 1,000 needed, 0 free.")
    and screen.contains("No other day fits")
}

test "entering a day's eggs again doesn't bring back those that have hatched" {
  var desk = after_a_hatch()
  expect desk.enter_eggs("+0", 1, 0).contains("(today) 0 1,000 0")
  expect desk.enter_eggs("+0", 1, 400).contains("(today) 400 1,000 0")
  expect desk.enter_eggs("+0", 1, 1200).contains("(today) 1,200 1,000 200")
}

test "removing a batch record doesn't bring back the eggs that hatched" {
  var desk = after_a_hatch()
  expect desk.press("4xy").contains("Removed the batch record.")
  expect desk.press("3").contains("(today) 1,000 1,000 0")
}

// An earlier release saved this, after giving the eggs of Anan's hatched ticket to Boon as well.
const promised_twice: [u8] = embed "../golden/promised_twice.dat"

test "a file in which eggs were promised twice opens, and canceling doesn't free them" {
  io.save("./hatchery.dat", promised_twice)
  var desk = Desk.from_file()
  expect desk.press("").contains("1 Anan") and desk.press("").contains("2 Boon")
  expect desk.press("3").contains("Thu 7 Jan 2027 (today) 1,000 2,000 0")
  expect desk.press("5e\r100\r\r").contains("Saved S.")
  expect desk.press("1x2\r").contains("Canceled ticket 2.")
  expect desk.press("3").contains("Thu 7 Jan 2027 (today) 1,000 1,000 0")
}

test "a ticket whose eggs were promised twice gives them up only when their count is cut" {
  io.save("./hatchery.dat", promised_twice)
  var desk = Desk.from_file()
  expect desk.enter_eggs("7/1", 1, 1000).contains("Saved the eggs")
  expect desk.enter_eggs("7/1", 1, 1300).contains("Saved the eggs")
  expect desk.enter_eggs("7/1", 1, 1200).contains("Ticket 2 for Boon: lacks 800 eggs")
}

// Returns an open ticket's eggs, by the day of January.
fn Desk.eggs_of(self, number: Size) -> List<(Int, Int)> {
  ticket = @app.hatchery.bookings.tickets.first_where(open => open.number == number)
    else panic("it's open")
  ticket.eggs.map((laid, count) => (laid - today + 7, Int(count))).sorted()
}

test "a ticket that loses eggs takes other free ones, once the clerk has seen that and agreed" {
  var desk = Desk.with_demo()
  expect desk.enter_eggs("2/1", 1, 580).contains("Ticket 1 for Somchai: lacks none")
  expect desk.press("\r{escape}").contains("Sat 2 Jan 2027 600 600 0") and storage.load(".") is none
  _ = desk.enter_eggs("2/1", 1, 580)
  expect desk.press("y").contains("Sat 2 Jan 2027 580 580 0")
  expect desk.eggs_of(1) == [(2, 580), (3, 600), (4, 600), (5, 355)]
  expect not desk.press("1").contains("*")
}

// The demo with a third ticket, after the eggs were cut to 250 a day. Tickets 1 and 3 are short.
fn with_two_short_tickets() -> Desk {
  var desk = Desk.with_demo()
  expect desk.press("nNiran\r\r300\r6/2\ry").contains("Saved ticket 3.")
  expect desk.eggs_of(3) == [(5, 265), (6, 162)]
  screen = desk.enter_eggs("2/1", 8, 250)
  expect screen.contains("Ticket 1 for Somchai: lacks 297 eggs")
  expect screen.contains("Ticket 3 for Niran: lacks 265 eggs") and not screen.contains("Ticket 2")
  expect desk.press("y").contains("Saved the eggs for 8 days")
  desk
}

test "tickets are left short when there aren't enough eggs, and keep their trays" {
  var desk = with_two_short_tickets()
  if each(false, true) { desk = Desk.from_file() }
  expect desk.eggs_of(1)
    == [(2, 250), (3, 250), (4, 250), (5, 250), (6, 88), (7, 250), (8, 250), (9, 250)]
  expect desk.eggs_of(3) == [(6, 162)]
  list = desk.press("1")
  expect list.contains("\n* 3 Niran") and list.contains("\n2 Malee") and list.contains("\n* 1 Som")
  expect desk.view(2).contains("has 1,838 eggs, lacks 297. Expect 1,291 ducklings.")
  expect desk.view(2).contains("into Setter A: 17 trays")
  expect desk.view(0).contains("has 162 eggs, lacks 265. Expect 113 ducklings.")
  expect desk.view(0).contains("into Setter A: 4 trays")
  expect desk.press("nBoon\r\r100\r6/2\r").contains("Fresh eggs: 143 needed, 0 free.")
}

test "eggs that are entered, or freed by a cancel, go to the short tickets" {
  var desk = with_two_short_tickets()
  screen = desk.enter_eggs("9/1", 1, 450)
  expect screen.contains("Ticket 1 for Somchai: lacks 97 eggs") and not screen.contains("Ticket 3")
  _ = desk.press("y")
  expect desk.view(2).contains("lacks 97. Expect 1,432 ducklings.")
  told = desk.press("x1\r")
  expect told.contains("Canceled ticket 1") and told.contains("These tickets gained eggs")
  expect told.contains("Ticket 3 for Niran: lacks none") and not told.contains("Ticket 2")
  expect not desk.press(escape).contains("*")
  expect Desk.from_file().eggs_of(3) == [(2, 250), (3, 15), (6, 162)]
  expect desk.view(0).contains("250 laid 2 Jan, 15 laid 3 Jan, 162 laid 6 Jan")
}

test "a ticket that's set neither loses eggs nor gains any" {
  _ = with_two_short_tickets()
  var desk = Desk.from_file()
  desk.app.today = today + 3
  before = copy desk.app.hatchery.bookings.tickets
  expect desk.enter_eggs("5/1", 1, 249).contains("promised to ticket 1")
  _ = desk.press(escape)
  expect desk.enter_eggs("9/1", 1, 1000).contains("Sat 9 Jan 2027 1,000 250 750")
  expect desk.app.hatchery.bookings.tickets == before
  desk.app.today = today + 30
  expect desk.press("1{down}{down}h").contains("Eggs set 1838")
}

test "a ticket that lacks all of its eggs stays open, and can be closed as lost" {
  var desk = Desk.with_demo()
  expect desk.enter_eggs("2/1", 8, 0).contains("lacks 2,135 eggs")
  _ = desk.press("y")
  desk = Desk.from_file()
  expect desk.view(1).contains("has 0 eggs, lacks 2,135. Expect 0 ducklings.")
  desk.app.today = today + 30
  expect desk.press("l1\r{escape}").contains("Sat 6 Feb 2027 lost")
}

test "eggs that wait overnight are checked again, since a ticket may have been set" {
  var desk = Desk.with_demo()
  desk.app.today = today + 2
  expect desk.enter_eggs("-4", 1, 0).contains("Ticket 1 for Somchai")
  desk.app.today += 1
  screen = desk.press("y")
  expect screen.contains("The date has changed") and screen.contains("5/1/2027")
  expect desk.press("\r\r\r\r").contains("promised to ticket 1") and storage.load(".") is none
}

test "however many tickets would change, each of them can be read" {
  var desk = Desk.with_cabinets(10)
  for _ in 0..40 { _ = desk.press("nNiran\r\r20\r+28\ry") }
  var seen = desk.enter_eggs("-7", 8, 0)
  for _ in 0..3 { seen += desk.press(page_down) }
  for number in 1..=40 {
    expect seen.contains("Ticket {number} for Niran: lacks 29 eggs")
  }
}
