import ./samples { sample_ticket }
import ./tickets { LateTrays }

// Ten eggs to a tray, and 60 Pekin eggs on each of the first 200 days.
fn bookings_with(setter_trays: Count, hatcher_trays: Count) -> Bookings {
  machines: Map<Text, Machine> = Map.of_pairs([
    ("S", Machine { stage: :setter, trays: setter_trays, eggs_per_tray: 10 }),
    ("H", Machine { stage: :hatcher, trays: hatcher_trays, eggs_per_tray: 10 }),
  ])
  var eggs = Map<Lot, Count>()
  for laid in 0..200 { eggs[Lot { breed: :pekin, laid }] = 60 }
  Bookings.new(machines, eggs, [])
}

fn Bookings.takes(self, ticket: Ticket) -> Bool {
  var trial = copy self
  trial.add(ticket) catch _ { return false }
  trial.tickets.size == @tickets.size + 1
}

test "a full setter takes nothing more until the day after it's emptied" {
  var bookings = bookings_with(setter_trays: 5, hatcher_trays: 99)
  bookings.add(sample_ticket(1, 50, set: 100))
  expect [74, 75, 100, 125, 126].map(set => bookings.takes(sample_ticket(2, 1, set)))
    == [true, false, false, false, true]
}

test "a full hatcher refuses a batch that the setter has room for" {
  var bookings = bookings_with(setter_trays: 99, hatcher_trays: 5)
  bookings.add(sample_ticket(1, 50, set: 100))
  expect [96, 97, 103, 104].map(set => bookings.takes(sample_ticket(2, 1, set)))
    == [true, false, false, true]
}

test "a tray with one egg in it is taken" {
  var bookings = bookings_with(setter_trays: 2, hatcher_trays: 99)
  bookings.add(sample_ticket(1, 11, set: 100))
  expect bookings.add(sample_ticket(2, 1, set: 100)) fails DoesNotFit { ticket: 2 }
}

test "promised eggs aren't free until their ticket is removed" {
  var bookings = bookings_with(setter_trays: 99, hatcher_trays: 99)
  bookings.add(sample_ticket(1, 35, set: 100))
  expect bookings.takes(sample_ticket(2, 25, set: 100))
  expect not bookings.takes(sample_ticket(2, 26, set: 100))
  expect bookings.remove(0).number == 1 and bookings.takes(sample_ticket(2, 60, set: 100))
}

test "a machine can't be shrunk, swapped or removed from under a ticket" {
  var bookings = bookings_with(setter_trays: 5, hatcher_trays: 5)
  bookings.add(sample_ticket(7, 50, set: 100))
  var machines = copy bookings.machines
  match each(0..4) {
    0 => machines["S"].trays = 4
    1 => machines["S"].eggs_per_tray = 9
    2 => machines["S"].stage = :hatcher
    else => _ = machines.swap_remove("H")
  }

  expect Bookings.new(machines, bookings.eggs, bookings.tickets) fails DoesNotFit { ticket: 7 }
}

// A file could hold this.
test "a ticket whose loads add up to more than an Int is refused" {
  var ticket = sample_ticket(1, 50, set: 100)
  for number in 0..200 {
    ticket.loads["S{number}"] = Load { stage: :setter, trays: 1, eggs: 1 << 56 }
  }

  expect not bookings_with(setter_trays: 5, hatcher_trays: 5).takes(ticket)
}

test "a short ticket is kept with all its trays, but is never booked as a new one" {
  bookings = bookings_with(setter_trays: 5, hatcher_trays: 5)
  var short = sample_ticket(1, 50, set: 100)
  if each(true, false) { short.eggs[100] = 49 } else { short.eggs.clear() }
  expect not bookings.takes(short)
  expect Bookings.new(bookings.machines, bookings.eggs, [short]).trays_held("S", 100) == 5
}

test "a short ticket may have fewer places than planned, but not fewer than it has eggs" {
  bookings = bookings_with(setter_trays: 5, hatcher_trays: 5)
  var short = sample_ticket(1, 50, set: 100)
  short.eggs[100] = 30
  eggs = each(29, 30, 50)
  short.loads[each("S", "H")].eggs = eggs
  if eggs < 30 {
    expect Bookings.new(bookings.machines, bookings.eggs, [short]) fails DoesNotFit { ticket: 1 }
  } else {
    expect Bookings.new(bookings.machines, bookings.eggs, [short]).tickets[0].has_all_places()
      == (eggs == 50)
  }
}

test "a ticket with an egg too many isn't kept" {
  bookings = bookings_with(setter_trays: 9, hatcher_trays: 9)
  var ticket = sample_ticket(1, 50, set: 100)
  ticket.eggs[99] = 1
  expect Bookings.new(bookings.machines, bookings.eggs, [ticket]) fails DoesNotFit { ticket: 1 }
}

// It's in the setter from day 110 to 135, with two trays at first and all five from this day.
fn switched_on(from: Day) -> Ticket {
  var ticket = sample_ticket(2, 50, set: 110)
  ticket.loads["S"].late.push(LateTrays { from, trays: 3 })
  ticket
}

test "late trays are held only from their day, and never by a new order" {
  bookings = bookings_with(setter_trays: 5, hatcher_trays: 99)
  expect not bookings.takes(switched_on(126))

  // This one has the other three trays up to day 125.
  first = sample_ticket(1, 30, set: 100)
  from = each(125, 126, 135, 136)
  both = each([first, switched_on(from)], [switched_on(from), first])
  if from is 126 | 135 {
    expect Bookings.new(bookings.machines, bookings.eggs, both).trays_held("S", from) == 5
  } else {
    expect Bookings.new(bookings.machines, bookings.eggs, both) fails DoesNotFit { .. }
  }

  expect [109, 110, 125, 126, 135, 136].map(day => switched_on(126).trays_in("S", day))
    == [0, 2, 2, 5, 5, 0]
}

test "an outage that ends before a ticket's trays begin doesn't affect it" {
  var bookings = bookings_with(setter_trays: 5, hatcher_trays: 5), ticket = switched_on(126)
  ticket.loads["S"].late.push(LateTrays { from: 120, trays: 2 })
  back = each(120, 121)
  bookings.set_outage("S", :back_on(back))
  expect bookings.is_affected(ticket, "S", from: 110) == (back == 121)
}
