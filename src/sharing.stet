// Decides which open tickets give up eggs when there are too few, and which get those that come
// free.
import ./bookings { Bookings, Lot, eggs_held, eggs_of }
import ./days { Day }
import ./rates { Count }
import ./tickets { Ticket, max_storage_days }

pub spec fn lose_nothing(before: [Ticket], after: [Ticket]) -> Bool {
  before.size == after.size and every at in 0..after.size {
    every lot: Lot { eggs_of(after[at], lot) >= eggs_of(before[at], lot) }
  }
}

// Whether no tickets were given eggs that weren't free.
pub spec fn gives_only_free_eggs(before: Bookings, after: Bookings) -> Bool {
  every lot: Lot {
    eggs_held(after.tickets, lot) <= eggs_held(before.tickets, lot) + before.eggs_left(lot)
  }
}

// Replaces one day's count. It fails if that's fewer than the set tickets hold.
pub fn recount(edit bookings: Bookings, lot: Lot, count: Count?, today: Day) {
  claim bookings.is_same_but_for_eggs(old bookings)
  claim every other: Lot {
    eggs_held(bookings.tickets, other) <= eggs_held((old bookings).tickets, other)
  }

  left = count else 0
  if left < (bookings.eggs.get(lot) else 0) { give_up(edit bookings, lot, left, today) }
  bookings.set_egg_count(lot, count)
}

// The tickets that aren't set give up what's missing, highest number first.
fn give_up(edit bookings: Bookings, lot: Lot, left: Int, today: Day) {
  claim bookings.is_same_but_for_eggs(old bookings)
    and identical(bookings.eggs, (old bookings).eggs)
  claim every other: Lot {
    eggs_held(bookings.tickets, other) <= eggs_held((old bookings).tickets, other)
  }

  var missing = bookings.promised_eggs(lot) - left
  if missing <= 0 { return }
  for _, index in reverse by_number(bookings.tickets) {
    ticket = bookings.tickets[index]
    if ticket.is_set(today) { continue }
    count = Int(min(missing, ticket.eggs_from(lot.breed, lot.laid)))
    if count > 0 { bookings.take_back_eggs(index, lot.laid, count) }
    missing -= count
  }
}

// Each short ticket that isn't set takes what it can of the free eggs, lowest number first.
pub fn top_up(edit bookings: Bookings, today: Day) {
  claim bookings.is_same_but_for_eggs(old bookings)
    and identical(bookings.eggs, (old bookings).eggs)
  claim lose_nothing((old bookings).tickets, bookings.tickets)
  claim gives_only_free_eggs(old bookings, bookings)

  for index in by_number(bookings.tickets) {
    if not bookings.tickets[index].is_set(today) { fill(edit bookings, index) }
  }
}

// Takes the oldest eggs first, as a new order does.
fn fill(edit bookings: Bookings, index: Size) {
  proved require index < bookings.tickets.size

  claim bookings.is_same_but_for_eggs(old bookings)
    and identical(bookings.eggs, (old bookings).eggs)
  claim lose_nothing((old bookings).tickets, bookings.tickets)
  claim gives_only_free_eggs(old bookings, bookings)

  (breed, set) = (bookings.tickets[index].order.breed, bookings.tickets[index].schedule.set)
  for day in set - max_storage_days..set + 1 {
    lacking = bookings.tickets[index].eggs_lacking()
    if lacking == 0 { return }
    laid = Day.of(day) else continue
    count = min(lacking, bookings.free_eggs(Lot { breed, laid }))
    if count > 0 { bookings.give_eggs(index, laid, count) }
  }
}

// Returns the tickets' positions. A file may list them in any order.
fn by_number(open: [Ticket]) -> List<Size> {
  claim every index in result { index < open.size }
  claim every index in 0..open.size { result.has(index) }

  List.filled_by(open.size, index => Size(index)).sorted_by(index => open[index].number)
}

// Returns the open tickets whose eggs aren't what they were. No ticket may have been added.
pub fn changed_tickets(before: Bookings, after: Bookings) -> List<Ticket> {
  had = Map.of(before.tickets, ticket => (ticket.number, ticket.eggs))
  after.tickets
    .filter(ticket => ticket.eggs != had[ticket.number])
    .sorted_by(ticket => ticket.number)
}
