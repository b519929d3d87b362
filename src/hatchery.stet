// All that the hatchery keeps, and the changes to its machines, eggs and batch records. Its parts
// have the changes to tickets. There are no ports here, so the caller says what day it is.
part hatchery/orders, hatchery/booked

import unicode
import ./bookings { Bookings, Lot, Machine, Outage, differ_only_in_eggs }
import ./breeds { Breed }
import ./days { Day }
import ./planner { Request, Shortage }
import ./rates { Batch, Count }
import ./refusals { Action, Refusal, refusal_of }
import ./rules { eggs_held, eggs_of }
import ./sharing
import ./switching
import ./tickets { Order, Span, Ticket }

pub type Outcome = canceled | hatched(Int) | lost

// Eggs that have been in a setter can't go back to the store.
fn Outcome.uses_eggs(self) -> Bool { self is :hatched(_) | :lost }

pub data ClosedTicket { ticket: Ticket, outcome: Outcome }

pub type Hatchery {
  pub readonly bookings: Bookings,
  // The oldest hatch is first.
  pub readonly batches: List<Batch> = [],
  pub readonly closed: List<ClosedTicket> = [],
}
  // A ticket is found by its number, so no two may have the same one.
  claim is_numbered(@bookings.tickets, @closed)
  // The eggs that count as used are those of the hatched and lost tickets.
  claim every lot: Lot { @bookings.eggs_used(lot) == eggs_spent(@closed, lot) }
  //
  // The next three hold for every change, with no exception.
  //
  // None loses a ticket, or alters its number, order, rates or days.
  claim every method {
    every ticket in (old self).bookings.tickets { @still_has(ticket) }
  }
  // A hatched or lost ticket never opens again, and a canceled one is never lost.
  claim every method {
    every entry in (old self).closed { @still_has_closed(entry) }
  }
  // Whatever the date, none gives out eggs that an open, hatched or lost ticket has.
  claim every method {
    every lot: Lot {
      eggs_taken(self, lot) <= max(eggs_taken(old self, lot), @bookings.eggs.get(lot) else 0)
    }
  }
  //
  // The rest go through the hatchery's parts, and list the only changes that may touch each. So a
  // new change can touch nothing until it's listed.
  //
  // The machines.
  claim every method except [add_machine, change_machine, remove_machine] {
    identical(@bookings.machines, old @bookings.machines)
  }
  // The outages. A machine's goes when it's removed, but not when it's edited.
  claim every method except [set_outage, remove_machine] {
    identical(@bookings.outages, old @bookings.outages)
  }
  // The egg counts.
  claim every method except [enter_eggs] { identical(@bookings.eggs, old @bookings.eggs) }
  // The batch records.
  claim every method except [add_batch, remove_batch, record_hatch] { @batches == old @batches }
  // The closed tickets. Nothing else closes a ticket to make the rest fit.
  claim every method except [cancel, reopen, record_hatch, record_loss, close] {
    identical(@closed, old @closed)
  }
  // Of those, only reopening takes one out, so its number is never given out again.
  claim every method except [reopen] {
    every entry in (old self).closed { @closed.has(entry) }
  }
  // The open tickets.
  claim every method except [
    // These add one,
    book,
    reopen,
    // these take one out,
    cancel,
    record_hatch,
    record_loss,
    close,
    // and these only alter some.
    enter_eggs,
    top_up,
    switch,
  ] { identical(@bookings.tickets, old @bookings.tickets) }
  // An open ticket's own eggs and trays. `enter_eggs`, `top_up` and `cancel` alter its eggs, since
  // each ends by sharing out what's free, and `switch` alters its trays.
  claim every method except [enter_eggs, top_up, cancel, switch] {
    every ticket in (old self).bookings.tickets {
      @bookings.tickets.has(ticket) or @closed.any(entry => entry.ticket == ticket)
    }
  }
  // A ticket that's added has no tray in a machine that's out. This would take an altered ticket
  // for an added one, so those four claim for themselves that they give it no such tray.
  claim every method except [enter_eggs, top_up, cancel, switch] {
    every ticket in @bookings.tickets {
      (old self).bookings.tickets.has(ticket) or rules.avoids_outages(ticket, @bookings)
    }
  }

pub spec fn Hatchery.still_has(self, ticket: Ticket) -> Bool {
  @closed.any(entry => entry.ticket == ticket) or any open in @bookings.tickets {
    open.number == ticket.number
      and open.order == ticket.order
      and open.rates == ticket.rates
      and open.schedule == ticket.schedule
  }
}

pub spec fn Hatchery.still_has_closed(self, entry: ClosedTicket) -> Bool {
  @closed.has(entry) or (entry.outcome is :canceled and @still_has(entry.ticket))
}

spec fn eggs_taken(kept: Hatchery, lot: Lot) -> Int {
  eggs_held(kept.bookings.tickets, lot) + eggs_spent(kept.closed, lot)
}

spec fn eggs_spent(closed: [ClosedTicket], lot: Lot) -> Int {
  closed.sum(entry => if entry.outcome is :canceled { 0 } else { eggs_of(entry.ticket, lot) })
}

// Whether the tickets, open and closed, share out the numbers from 1 up.
spec fn is_numbered(open: [Ticket], closed: [ClosedTicket]) -> Bool {
  every number: Int {
    times_used(open, closed, number) <= if 1 <= number <= open.size + closed.size { 1 } else { 0 }
  }
}

spec fn times_used(open: [Ticket], closed: [ClosedTicket], number: Int) -> Int {
  open.count(ticket => ticket.number == number)
    + closed.count(entry => entry.ticket.number == number)
}

pub fn Hatchery.new() -> Hatchery {
  Hatchery { bookings: Bookings.new(Map(), Map(), []) catch _ { panic("there are no tickets") } }
}

// Returns none if two tickets have one number, or one has a number that's still to be given out.
pub fn Hatchery.restore(
  take bookings: Bookings,
  take batches: List<Batch>,
  take closed: List<ClosedTicket>,
) -> Hatchery? {
  proved require bookings.used_eggs.is_empty()

  claim (result is not none) == is_numbered((old bookings).tickets, old closed)
  claim if result is some(restored) {
    restored.bookings.is_same_but_for_used_eggs(old bookings)
      and restored.batches == old batches
      and identical(restored.closed, old closed)
  }

  if not has_own_numbers(bookings.tickets, closed) { return none }
  for at, entry in closed {
    invariant every lot: Lot {
      bookings.eggs_used(lot) == eggs_spent(closed[..at], lot)
        and bookings.eggs_used(lot) <= at * rates.max_count
    }

    if entry.outcome.uses_eggs() { bookings.use_up(entry.ticket) }
  }

  Hatchery { bookings, batches, closed }
}

fn has_own_numbers(open: [Ticket], closed: [ClosedTicket]) -> Bool {
  claim result == is_numbered(open, closed)

  numbers = open.map(ticket => Int(ticket.number)) + closed.map(entry => Int(entry.ticket.number))
  prove every number: Int { numbers.count_of(number) == times_used(open, closed, number) }
  var seen = Set<Int>()
  for at, number in numbers {
    invariant every other: Int {
      numbers[..at].count_of(other) == if seen.has(other) { 1 } else { 0 }
    }

    if seen.has(number) or not 1 <= number <= numbers.size {
      prove numbers.count_of(number) >= numbers[..at].count_of(number) + 1
      return false
    }

    seen.add(number)
  }

  true
}

pub fn Hatchery.add_batch(edit self, batch: Batch, today: Day) {
  claim succeeds == (batch.hatch_day <= today)
  claim if succeeds { has_added(old @batches, @batches, batch) } else { @batches == old @batches }

  if batch.hatch_day > today { fail Refusal.not_hatched_yet }
  @batches.insert(@batches.partition_point(other => other.hatch_day <= batch.hatch_day), batch)
}

spec fn has_added(before: [Batch], after: [Batch], batch: Batch) -> Bool {
  every other: Batch {
    after.count_of(other) == before.count_of(other) + if other == batch { 1 } else { 0 }
  }
}

pub fn Hatchery.remove_batch(edit self, index: Size) { _ = @batches.remove(index) }

pub fn Hatchery.add_machine(edit self, name: Str, machine: Machine) {
  key = unicode.name_key(name)
  if @bookings.machines.any((other, _) => unicode.name_key(other) == key) {
    fail Refusal.name_taken
  }

  @change_machine(name, machine)
}

pub fn Hatchery.change_machine(edit self, name: Str, machine: Machine) {
  var machines = copy @bookings.machines
  machines[name] = machine
  refit(edit @bookings, machines)
}

pub fn Hatchery.remove_machine(edit self, name: Str) {
  var machines = copy @bookings.machines
  machines.retain((other, _) => other != name)
  refit(edit @bookings, machines)
  @bookings.set_outage(name, none)
}

// Replaces any outage that the machine had. Today's date puts it back in service.
pub fn Hatchery.set_outage(edit self, name: Str, outage: Outage, today: Day) {
  // No ticket stands in the way.
  claim fails == (outage is :back_on(back) and back < today)
  claim if fails { identical(self, old self) }
  claim if succeeds {
    every day: Int {
      if day >= today {
        rules.is_in_service(@bookings, name, day) == (outage is :back_on(back) and day >= back)
      }
    }
  }

  claim every other: Text {
    other == name or @bookings.outages.get(other) == (old self).bookings.outages.get(other)
  }

  if outage is :back_on(back) and back < today { fail Refusal.back_day_passed }
  @bookings.set_outage(name, if outage == :back_on(today) { none } else { outage })
}

// Replaces the breed's count on each of these days, and shares the eggs out again. A count of none
// means no eggs.
pub fn Hatchery.enter_eggs(edit self, breed: Breed, span: Span, each_day: Count?, today: Day) {
  claim if succeeds {
    differ_only_in_eggs(old @bookings.tickets, @bookings.tickets)
  } else {
    identical(self, old self)
  }

  claim if succeeds {
    sharing.serves_short_tickets(@bookings, today)
      and sharing.takes_only_missing_eggs(old @bookings, @bookings)
      and sharing.spares_set_tickets(old @bookings.tickets, @bookings.tickets, today)
      and sharing.spares_reduced_tickets(old @bookings.tickets, @bookings.tickets)
  }

  claim fails == any lot: Lot {
    sharing.is_entered(lot, breed, span.first, span.last)
      and sharing.eggs_set(old @bookings.tickets, lot, today) > (each_day else 0)
  }

  claim if succeeds {
    every lot: Lot {
      @bookings.eggs.get(lot)
        == if sharing.is_entered(lot, breed, span.first, span.last) {
          each_day
        } else {
          (old self).bookings.eggs.get(lot)
        }
    }
  }

  var changed = copy @bookings
  sharing.recount_days(edit changed, breed, span, each_day, today) catch e {
    fail Refusal.promised_to(e.ticket)
  }

  sharing.top_up(edit changed, today)
  @bookings = changed
}

fn refit(edit bookings: Bookings, take machines: Map<Text, Machine>) {
  bookings.refit(machines) catch e { fail Refusal.promised_to(e.ticket) }
}
