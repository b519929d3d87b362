// Decides which open tickets give up eggs when there are too few, and which get those that come
// free.
import ./bookings { Bookings, Lot }
import ./days { Day }
import ./rates { Count }
import ./tickets { Ticket, max_storage_days }

// Replaces one day's count. It fails if that's fewer than the set tickets hold.
pub fn recount(edit bookings: Bookings, lot: Lot, count: Count?, today: Day) {
  left = count else 0
  if left < (bookings.eggs.get(lot) else 0) { give_up(edit bookings, lot, left, today) }
  bookings.set_egg_count(lot, count)
}

// The tickets that aren't set give up what's missing, highest number first.
fn give_up(edit bookings: Bookings, lot: Lot, left: Int, today: Day) {
  var missing = bookings.promised_eggs(lot) - left
  if missing <= 0 { return }
  for _, index in reverse by_number(bookings.tickets) {
    ticket = bookings.tickets[index]
    if ticket.is_set(today) { continue }
    count = Int(min(missing, ticket.eggs_from(lot.breed, lot.laid)))
    if count > 0 { bookings.take_back_eggs(index, lot.laid, count) }
    missing -= count
  }
}

// Each short ticket that isn't set takes what it can of the free eggs, lowest number first.
pub fn top_up(edit bookings: Bookings, today: Day) {
  for index in by_number(bookings.tickets) {
    if not bookings.tickets[index].is_set(today) { fill(edit bookings, index) }
  }
}

// Takes the oldest eggs first, as a new order does.
fn fill(edit bookings: Bookings, index: Size) {
  (breed, set) = (bookings.tickets[index].order.breed, bookings.tickets[index].schedule.set)
  for day in set - max_storage_days..set + 1 {
    lacking = bookings.tickets[index].eggs_lacking()
    if lacking == 0 { return }
    laid = Day.of(day) else continue
    count = min(lacking, bookings.free_eggs(Lot { breed, laid }))
    if count > 0 { bookings.give_eggs(index, laid, count) }
  }
}

// Returns the tickets' positions. A file may list them in any order.
fn by_number(open: [Ticket]) -> List<Size> {
  List.filled_by(open.size, index => Size(index)).sorted_by(index => open[index].number)
}

// Returns the open tickets whose eggs aren't what they were. No ticket may have been added.
pub fn changed_tickets(before: Bookings, after: Bookings) -> List<Ticket> {
  had = Map.of(before.tickets, ticket => (ticket.number, ticket.eggs))
  after.tickets
    .filter(ticket => ticket.eggs != had[ticket.number])
    .sorted_by(ticket => ticket.number)
}
