// Types a large hatchery's year into the built program, and times the slowest answers. It has 30
// machines, the most eggs that can be entered, and 1,000 open tickets.
import ./driver { down, end, escape }

const orders = 1000

fn lap(what: Str, edit since: MonotonicTime) {
  now = Clock.monotonic()
  Console.print("{what}: {now - since}")
  since = now
}

fn main() {
  var planner = driver.start(), since = Clock.monotonic()
  for number in 0..30 {
    kind = if number % 5 == 0 { " " } else { "" }
    planner.press("5aM{number}\r{kind}\r150\r126\r", "Saved M{number}.")
  }

  planner.press("3e\r\r366\r1000000\r", "Saved the eggs")
  lap("setting up", edit since)

  for number in 1..=orders {
    wanted = 28 + number * 37 % 360
    planner.press("nFarmer\r\r3000\r+{wanted}\ry", "Saved ticket {number}.")
  }

  lap("{orders} orders", edit since)
  planner.press("2", "Hatcher trays")
  lap("the calendar", edit since)
  planner.press("3e\r\r365\r999999\r", "for 365 days")
  lap("changing the eggs", edit since)
  planner.press("5{down}o\r", "Affected tickets: 1, ")
  planner.press(escape, "q quit")
  planner.press("1", "! has trays")
  lap("taking a setter out of service", edit since)
  planner.press("{end}s", "Switch ticket 1")
  planner.press("y", "Switched ticket 1.")
  lap("switching a ticket", edit since)
  planner.press("3e\r\r366\r1000\r", "Ticket 1 for Farmer: lacks")
  planner.press("y", "for 366 days")
  lap("cutting the eggs under every ticket", edit since)
  planner.press("nLate\r\r1\r+100\r", "Fresh eggs: 2 needed, 0 free.")
  planner.press(escape, "> Farmer")
  planner.press(escape, "q quit")
  lap("an order, with most tickets short", edit since)
  planner.press("1{end}x1\r", "These tickets gained eggs")
  planner.press(escape, "q quit")
  lap("canceling, with most tickets short", edit since)
  planner.press("{end}u", "It can't be reopened. Eggs laid")
  lap("refusing to reopen it", edit since)
  planner.press("3e\r\r366\r1000000\r", "Farmer: lacks none")
  planner.press("y", "for 366 days")
  lap("giving them their eggs back", edit since)
  planner.press("1{end}uy", "Reopened ticket 1. It took free eggs")
  lap("reopening it", edit since)
  planner.press("nLate\r\r1\r+28\ry", "Saved ticket {orders + 1}.")
  planner.press("l{orders + 1}\r", "as lost. Order it again")
  planner.press(escape, "q quit")
  lap("losing a batch", edit since)
  planner.quit()

  var again = driver.start()
  again.wait_for("{orders} Farmer")
  lap("starting again", edit since)
  again.press("nBig\r\r1000000\r31/12/2399\r", "No other day fits")
  lap("a search of every day", edit since)
  again.press(escape, "> Farmer")
  again.press(escape, "q quit")
  again.quit()
}
