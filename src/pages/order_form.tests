import system { FakeDisk }
import /src/breeds { Breed }
import /src/desk { Desk, erase, escape, listed, right, today }
import /src/hatchery { Hatchery }
import /src/storage
import /src/tickets { Order, Span }

with Fs, Disk, FileInfo, FileControl = FakeDisk.new()

const pekin = "  "

// The demo's Pekin batch had 1,200 eggs set, 1,030 fertile and 820 hatched. So 500 ducklings take
// 731.7 eggs, and 628.3 of 732 are fertile.
test "an order that fits is shown as a ticket, and saved" {
  var desk = Desk.with_demo()
  screen = desk.press("nNiran\r{pekin}\r500\r20/2/2570\r")
  line = each(
    "It fits on Sat 20 Feb 2027.",
    "Ticket 3 for Niran: Pekin, 500 ducklings",
    "Set Sat 23 Jan 2027: 732 eggs",
    "400 laid 16 Jan, 332 laid 17 Jan",
    "into Setter A: 6 trays, 732 eggs",
    "Move Wed 17 Feb 2027: 629 fertile eggs",
    "into Hatcher A: 7 trays, 629 eggs",
    "Deliver Sat 20 Feb 2027: 500 ducklings",
  )
  expect screen.contains(line) and storage.load(".") is none
  expect desk.press("y").contains("3 Niran Pekin 500 Sat 20 Feb 2027 set 23 Jan")
  expect storage.load(".")?.bookings.tickets.size == 3
}

// Ticket 1 has 19 of the hatcher's 24 trays from 3 to 6 February.
test "a full hatcher moves the order to the nearest day, but only if the clerk agrees" {
  var desk = Desk.with_demo()
  screen = desk.press("nNiran\r{pekin}\r500\r7/2\r\r\r")
  expect screen.contains("Hatcher space: 629 eggs to place, room for 500.")
  expect screen.contains("The nearest day that fits is Wed 10 Feb 2027, 3 days later.")
  expect screen.contains("first asked for Sun 7 Feb 2027") and storage.load(".") is none
  expect desk.press("y").contains("Niran Pekin 500 Wed 10 Feb 2027")
}

const example_answer = """
  It doesn't fit on Sun 7 Feb 2027.
  - Hatcher space: 629 eggs to place, room for 500.
  The nearest day that fits is Wed 10 Feb 2027, 3 days later.
  y save this ticket escape change the order
  Ticket 3 for Niran: Pekin, 500 ducklings
  Allows for 85.8% fertile, and 79.6% of those hatch (1 batch)
  Set Wed 13 Jan 2027: 732 eggs
  400 laid 6 Jan, 332 laid 7 Jan
  into Setter A: 6 trays, 732 eggs
  Move Sun 7 Feb 2027: 629 fertile eggs
  into Hatcher A: 7 trays, 629 eggs
  Deliver Wed 10 Feb 2027: 500 ducklings
  first asked for Sun 7 Feb 2027
  """

test "the example in README.md runs as it's shown" {
  var desk = Desk.with_demo()
  answer = desk.press("nNiran\r{right}{right}\r500\r+31\r")
  for line in example_answer.lines() { expect answer.contains("│ {line} │") }
  saved = desk.press("y")
  expect saved.contains("Saved ticket 3.") and listed(saved) == ["3 Jan", "2 Jan", "1 Jan"]
  expect desk.press("\rp").contains("Wrote ticket-3.txt in the hatchery's folder.")
  _ = desk.press(escape)
  _ = desk.press("q")
  expect desk.session.has_quit()
}

test "a day that's too soon gets the first that's possible" {
  var desk = Desk.with_demo()
  screen = desk.press("nNiran\r{pekin}\r50\r+10\r")
  expect screen.contains("Pekin eggs take 28 days")
    and screen.contains("Thu 4 Feb 2027, 18 days later")
}

test "an order that never fits can't be saved, but can be changed" {
  var desk = Desk.with_demo()
  expect desk.press("nNiran\r\r9000\r20/2\ry").contains("No other day fits")
  _ = desk.press(escape)
  expect desk.press("\r\r{erase}900\r\r").contains("Ticket 3 for Niran: Khaki Campbell, 900")
}

test "an offer that's left overnight isn't saved once its set day has gone" {
  var desk = Desk.with_demo()
  _ = desk.press("nNiran\r{pekin}\r50\r+28\r")
  desk.app.today += 1
  expect desk.press("y").contains("has passed") and storage.load(".") is none
}

test "a new hatchery says where to begin" {
  var desk = Desk.new(Hatchery.new())
  expect desk.press("").contains("To begin")
  expect desk.press("nNiran\r\r1\r+30\r").contains("Setter space: 2 eggs to place, room for 0.")
}

test "an order can be taken with the keyboard set to Thai, or with Caps Lock on" {
  var desk = Desk.with_demo()
  (new_order, yes) = each(("\u{0E37}", "\u{0E31}"), ("N", "Y"))
  expect desk.press("{new_order}สมศักดิ์\r\r100\r20/2\r{yes}").contains("3 สมศักดิ์ Khaki Campbell 100")
}

test "the ticket that's saved is for the order that was typed, whatever the breed" {
  breed = each(Breed.all)
  var kept = Desk.with_demo().app.hatchery.value
  kept.enter_eggs(:mule, Span { first: today, last: today + 20 }, 500, today)
  var desk = Desk.new(kept)
  _ = desk.press("nNiran\r{" ".repeat(Int(breed))}\r123\r+45\ry")
  saved = storage.load(".")?.bookings.tickets.last() else panic("it was saved")
  expect saved.order == Order { farmer: "Niran", breed, ducklings: 123, wanted: today + 45 }
  expect saved.schedule.delivery == today + 45
}

// An offer is only good for the hatchery that it was made from.
test "no key changes the hatchery behind an offer, and an offer is saved only once" {
  var desk = Desk.with_demo()
  before = copy desk.app.hatchery.value
  _ = desk.press("nNiran\r{pekin}\r500\r20/2\r")
  _ = desk.press(each("x", "\r", "n", "5x", "5o\r", "3e\r\r\r0\r", "4x"))
  expect desk.app.hatchery.value == before and desk.app.dialog is some(:answer(_))
  _ = desk.press("yy")
  expect desk.app.hatchery.bookings.tickets.map(ticket => Int(ticket.number)) == [1, 2, 3]
}

test "back at the form, typing adds to what the clerk typed, and replaces what was filled in" {
  var desk = Desk.with_demo()
  desk.app.today = today + 5
  expect desk.press("l2\r\r\r20\r\r").contains("for Malee: Muscovy, 20 ducklings")
  _ = desk.press(escape)
  expect desk.press("Dao\r\r0\r\r").contains("for Dao: Muscovy, 200 ducklings")
}

// Ticket 1, set on 9 January, lacks 135 eggs. It's the 10th, and 500 more were entered for the 9th.
fn after_late_eggs() -> Desk {
  var desk = Desk.with_demo()
  expect desk.enter_eggs("2/1", 8, 250).contains("Ticket 1 for Somchai: lacks 135 eggs")
  _ = desk.press("y")
  desk.app.today = today + 3
  expect desk.enter_eggs("9/1", 1, 750).contains("Sat 9 Jan 2027 750 250 500")
  desk
}

test "if the date goes back, a short ticket takes the free eggs before an order is checked" {
  var desk = after_late_eggs()
  desk.app.today = today + 2
  expect desk.press("nNiran\r\r300\r6/2\r").contains("Ticket 1 for Somchai: lacks none")
  expect storage.load(".")?.bookings.tickets[0].eggs[today + 2] == 385
  answer = desk.press(each("\r", escape))
  for line in [
    "Fresh eggs: 427 needed, 365 free.",
    "The nearest day that fits is Sun 7 Feb 2027",
    "365 laid 9 Jan, 62 laid 10 Jan",
  ] {
    expect answer.contains(line)
  }

  expect desk.press("y").contains("Saved ticket 3.")
}

test "nothing is offered if the eggs that a short ticket takes first can't be saved" {
  var desk = after_late_eggs()
  desk.app.today = today + 2
  before = copy desk.app.hatchery.value
  Fs.free_bytes = 0
  expect desk.press("nNiran\r\r300\r6/2\r").contains("Not saved")
  expect desk.app.dialog is some(:order(_)) and desk.app.hatchery.value == before
  Fs.free_bytes = 1 << 20
  expect desk.press("\r").contains("Ticket 1 for Somchai: lacks none")
}

test "an offer isn't saved if the date goes back, and a short ticket could use its eggs" {
  var desk = after_late_eggs()
  expect desk.press("nNiran\r\r300\r7/2\r").contains("427 laid 9 Jan")
  before = copy desk.app.hatchery.value
  desk.app.today = today + 2
  expect desk.press("y").contains("Check the order again.") and desk.app.hatchery.value == before
  _ = desk.press(escape)
  expect desk.press("\r\r\r\r").contains("Ticket 1 for Somchai: lacks none")
  expect desk.press("\r").contains("365 laid 9 Jan, 62 laid 10 Jan")
}

// The demo's last eggs are laid on 7 March.
test "an order for a day after the last eggs is offered the latest day that they can serve" {
  var desk = Desk.with_demo()
  screen = desk.press("nNiran\r\r500\r30/4\r")
  for line in [
    "It doesn't fit on Fri 30 Apr 2027.",
    "Fresh eggs: 712 needed, 0 free.",
    "The nearest day that fits is Sat 10 Apr 2027, 20 days earlier.",
    "600 laid 6 Mar, 112 laid 7 Mar",
  ] {
    expect screen.contains(line)
  }
}

test "a breed with no eggs fits on no day, until its eggs are entered" {
  var desk = Desk.with_demo()
  order = "nNiran\r   \r100\r20/2\r"
  refusal = desk.press(order)
  expect refusal.contains("Fresh eggs: 193 needed, 0 free.")
    and refusal.contains("No other day fits")
  for _ in 0..2 { _ = desk.press(escape) }
  expect desk.press("3bbb").contains("Mule duck eggs")
  expect desk.enter_eggs("+0", 30, 40).contains("Saved the eggs for 30 days from Thu 7 Jan 2027.")

  screen = desk.press(order)
  for line in [
    "It fits on Sat 20 Feb 2027.",
    "Ticket 3 for Niran: Mule duck, 100 ducklings",
    "Set Tue 19 Jan 2027: 193 eggs",
    "into Setter A: 2 trays, 193 eggs",
    "Move Wed 17 Feb 2027: 136 fertile eggs",
    "into Hatcher A: 2 trays, 136 eggs",
  ] {
    expect screen.contains(line)
  }
}
