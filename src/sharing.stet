// Decides which open tickets give up eggs when there are too few, and which get those that come
// free.
import ./bookings { Bookings, Lot }
import ./breeds { Breed }
import ./days { Day }
import ./rates { Count }
import ./rules { eggs_held, eggs_of }
import ./tickets { Span, Ticket, max_storage_days }

pub spec fn lose_nothing(before: [Ticket], after: [Ticket]) -> Bool {
  before.size == after.size and every at in 0..after.size {
    every lot: Lot { eggs_of(after[at], lot) >= eggs_of(before[at], lot) }
  }
}

// Whether no tickets were given eggs that weren't free.
pub spec fn gives_only_free_eggs(before: Bookings, after: Bookings) -> Bool {
  every lot: Lot {
    eggs_held(after.tickets, lot) <= eggs_held(before.tickets, lot) + rules.free_eggs(before, lot)
  }
}

spec fn suits(lot: Lot, ticket: Ticket) -> Bool {
  lot.breed == ticket.order.breed and rules.is_fit_to_set(lot.laid, ticket.schedule.set)
}

// Whether a ticket lacks eggs, has places for them, and could set these.
spec fn wants(ticket: Ticket, lot: Lot) -> Bool {
  ticket.eggs.values().sum() < ticket.rates.eggs_to_set(ticket.order.ducklings)
    and rules.has_all_places(ticket)
    and suits(lot, ticket)
}

// Once it's set, it's too late.
pub spec fn could_use(ticket: Ticket, lot: Lot, today: Day) -> Bool {
  today <= ticket.schedule.set and wants(ticket, lot)
}

// Whether every short ticket that isn't set has been given all the free eggs that it could use.
pub spec fn serves_short_tickets(bookings: Bookings, today: Day) -> Bool {
  every at in 0..bookings.tickets.size {
    today > bookings.tickets[at].schedule.set or is_served(bookings, bookings.tickets[at])
  }
}

// Whether none of the eggs that it wants are free.
pub spec fn is_served(bookings: Bookings, ticket: Ticket) -> Bool {
  every lot: Lot {
    if wants(ticket, lot) { rules.free_eggs(bookings, lot) == 0 }
  }
}

// Whether the tickets lose eggs only from days that were cut, and only those that are missing, so
// that none of that day's is left free or goes to another ticket.
pub spec fn takes_only_missing_eggs(before: Bookings, after: Bookings) -> Bool {
  before.tickets.size == after.tickets.size and every lot: Lot {
    every at in 0..after.tickets.size {
      if eggs_of(after.tickets[at], lot) < eggs_of(before.tickets[at], lot) {
        (after.eggs.get(lot) else 0) < (before.eggs.get(lot) else 0)
          and rules.free_eggs(after, lot) == 0
          and gain_none_of(before.tickets, after.tickets, lot)
      }
    }
  }
}

spec fn gain_none_of(before: [Ticket], after: [Ticket], lot: Lot) -> Bool {
  before.size == after.size
    and every at in 0..after.size { eggs_of(after[at], lot) <= eggs_of(before[at], lot) }
}

pub spec fn spares_set_tickets(before: [Ticket], after: [Ticket], today: Day) -> Bool {
  before.size == after.size and every at in 0..after.size {
    today <= before[at].schedule.set or identical(after[at], before[at])
  }
}

// Whether no ticket that was switched with fewer eggs than planned has gained any.
pub spec fn spares_reduced_tickets(before: [Ticket], after: [Ticket]) -> Bool {
  before.size == after.size and every at in 0..after.size {
    rules.has_all_places(before[at])
      or every lot: Lot { eggs_of(after[at], lot) <= eggs_of(before[at], lot) }
  }
}

// Whether all that's changed is that tickets which aren't set have fewer of this lot.
spec fn only_gives_up(before: Bookings, after: Bookings, lot: Lot, today: Day) -> Bool {
  after.is_same_but_for_eggs(before)
    and spares_set_tickets(before.tickets, after.tickets, today)
    and gain_none_of(before.tickets, after.tickets, lot)
    and eggs_held(after.tickets, lot) <= eggs_held(before.tickets, lot)
    and every other: Lot {
      other == lot
        or (eggs_held(after.tickets, other) == eggs_held(before.tickets, other)
          and every at in 0..after.tickets.size {
            eggs_of(after.tickets[at], other) == eggs_of(before.tickets[at], other)
          })
    }
}

// Whether all that's changed is that tickets which aren't set have been given free eggs.
pub spec fn only_tops_up(before: Bookings, after: Bookings, today: Day) -> Bool {
  after.is_same_but_for_eggs(before)
    and identical(after.eggs, before.eggs)
    and spares_set_tickets(before.tickets, after.tickets, today)
    and spares_reduced_tickets(before.tickets, after.tickets)
    and lose_nothing(before.tickets, after.tickets)
    and gives_only_free_eggs(before, after)
    and every lot: Lot {
      rules.free_eggs(after, lot) <= rules.free_eggs(before, lot)
        and (rules.free_eggs(before, lot) > 0 or gain_none_of(before.tickets, after.tickets, lot))
    }
}

pub spec fn eggs_set(open: [Ticket], lot: Lot, today: Day) -> Int {
  open.sum(ticket => if today > ticket.schedule.set { eggs_of(ticket, lot) } else { 0 })
}

pub spec fn is_entered(lot: Lot, breed: Breed, first: Int, last: Int) -> Bool {
  lot.breed == breed and first <= lot.laid <= last
}

// Replaces the breed's count on each of these days. If it fails, some may have been replaced.
pub fn recount_days(edit bookings: Bookings, breed: Breed, span: Span, count: Count?, today: Day) {
  spec before = old bookings
  claim fails == any lot: Lot {
    is_entered(lot, breed, span.first, span.last)
      and eggs_set(before.tickets, lot, today) > (count else 0)
  }

  for laid in span.first..span.last + 1 {
    invariant bookings.is_same_but_for_eggs(before)
    invariant takes_only_missing_eggs(before, bookings)
    invariant spares_set_tickets(before.tickets, bookings.tickets, today)
    invariant every lot: Lot {
      gain_none_of(before.tickets, bookings.tickets, lot)
        and eggs_held(bookings.tickets, lot) <= eggs_held(before.tickets, lot)
    }

    invariant every lot: Lot {
      if is_entered(lot, breed, span.first, laid - 1) {
        bookings.eggs.get(lot) == count and eggs_set(before.tickets, lot, today) <= (count else 0)
      } else {
        bookings.eggs.get(lot) == before.eggs.get(lot)
      }
    }

    prove eggs_set(bookings.tickets, Lot { breed, laid }, today)
      == eggs_set(before.tickets, Lot { breed, laid }, today)
    recount(edit bookings, Lot { breed, laid }, count, today)
  }
}

// Replaces one day's count. It fails if that's fewer than the set tickets hold.
fn recount(edit bookings: Bookings, lot: Lot, count: Count?, today: Day) {
  claim fails == (eggs_set((old bookings).tickets, lot, today) > (count else 0))
  claim only_gives_up(old bookings, bookings, lot, today)
  claim if succeeds {
    takes_only_missing_eggs(old bookings, bookings) and every other: Lot {
      bookings.eggs.get(other) == if other == lot { count } else { (old bookings).eggs.get(other) }
    }
  }

  left = count else 0
  if left < (bookings.eggs.get(lot) else 0) { give_up(edit bookings, lot, left, today) }
  bookings.set_egg_count(lot, count)
}

// The tickets that aren't set give up what's missing, highest number first.
fn give_up(edit bookings: Bookings, lot: Lot, left: Int, today: Day) {
  claim only_gives_up(old bookings, bookings, lot, today)
  claim identical(bookings.eggs, (old bookings).eggs)
  claim identical(bookings, old bookings)
    or eggs_held(bookings.tickets, lot) + bookings.eggs_used(lot) >= left
  claim eggs_held(bookings.tickets, lot) <= left
    or every ticket in bookings.tickets { today > ticket.schedule.set or eggs_of(ticket, lot) == 0 }

  var missing = bookings.promised_eggs(lot) - left
  if missing <= 0 { return }
  order = by_number(bookings.tickets)
  for done, index in reverse order {
    invariant missing >= 0
      and missing == eggs_held(bookings.tickets, lot) + bookings.eggs_used(lot) - left
    invariant missing == 0 or every at in order[done..] {
      today > bookings.tickets[at].schedule.set or eggs_of(bookings.tickets[at], lot) == 0
    }

    ticket = bookings.tickets[index]
    if ticket.is_set(today) { continue }
    count = Int(min(missing, ticket.eggs_from(lot.breed, lot.laid)))
    if count > 0 { bookings.take_back_eggs(index, lot.laid, count) }
    missing -= count
  }
}

// Whether there are free eggs that a short ticket could use. That only happens if the date goes
// back.
pub fn owes_eggs(bookings: Bookings, today: Day) -> Bool {
  claim result == not serves_short_tickets(bookings, today)
  claim never panics

  // Many tickets may want the same lot, and counting its free eggs is slow.
  var wanted = Set<Lot>()
  for at, ticket in bookings.tickets {
    invariant every lot: Lot {
      wanted.has(lot) == any other in bookings.tickets[..at] { could_use(other, lot, today) }
    }

    if ticket.is_set(today) or not ticket.is_short() or not ticket.has_all_places() { continue }
    add_fresh_lots(ticket, edit wanted)
  }

  wanted.any(lot => bookings.free_eggs(lot) > 0)
}

fn add_fresh_lots(ticket: Ticket, edit lots: Set<Lot>) {
  claim every lot: Lot { lots.has(lot) == ((old lots).has(lot) or suits(lot, ticket)) }

  for day in ticket.schedule.set - max_storage_days..ticket.schedule.set + 1 {
    if Day.of(day) is some(laid) { lots.add(Lot { breed: ticket.order.breed, laid }) }
  }
}

// Each short ticket that isn't set takes what it can of the free eggs, lowest number first.
pub fn top_up(edit bookings: Bookings, today: Day) {
  claim only_tops_up(old bookings, bookings, today) and serves_short_tickets(bookings, today)

  order = by_number(bookings.tickets)
  for done, index in order {
    invariant only_tops_up(old bookings, bookings, today)
    invariant every at in order[..done] {
      today > bookings.tickets[at].schedule.set or is_served(bookings, bookings.tickets[at])
    }

    if not bookings.tickets[index].is_set(today) { fill(edit bookings, index) }
  }
}

// Takes the oldest eggs first, as a new order does.
pub fn fill(edit bookings: Bookings, index: Size) {
  proved require index < bookings.tickets.size

  claim only_tops_up(old bookings, bookings, bookings.tickets[index].schedule.set)
  claim every at in 0..bookings.tickets.size {
    at == index or identical(bookings.tickets[at], (old bookings).tickets[at])
  }

  claim is_served(bookings, bookings.tickets[index])
  claim (old bookings).tickets[index].is_short() or identical(bookings, old bookings)
  claim rules.has_all_places((old bookings).tickets[index]) or identical(bookings, old bookings)

  if not bookings.tickets[index].has_all_places() { return }
  (breed, set) = (bookings.tickets[index].order.breed, bookings.tickets[index].schedule.set)
  for day in set - max_storage_days..set + 1 {
    invariant bookings.tickets[index].eggs_lacking() == 0 or every lot: Lot {
      if lot.breed == breed and rules.oldest_fit(set) <= lot.laid < day {
        rules.free_eggs(bookings, lot) == 0
      }
    }

    lacking = bookings.tickets[index].eggs_lacking()
    if lacking == 0 { return }
    laid = Day.of(day) else continue
    count = min(lacking, bookings.free_eggs(Lot { breed, laid }))
    if count > 0 { bookings.give_eggs(index, laid, count) }
  }
}

// Returns the tickets' positions. A file may list them in any order.
fn by_number(open: [Ticket]) -> List<Size> {
  claim every index in result { index < open.size }
  claim every index in 0..open.size { result.has(index) }

  List.filled_by(open.size, index => Size(index)).sorted_by(index => open[index].number)
}

// Returns the open tickets whose eggs aren't what they were. No ticket may have been added.
pub fn changed_tickets(before: Bookings, after: Bookings) -> List<Ticket> {
  had = Map.of(before.tickets, ticket => (ticket.number, ticket.eggs))
  after.tickets
    .filter(ticket => ticket.eggs != had[ticket.number])
    .sorted_by(ticket => ticket.number)
}
