// All that the hatchery keeps, and each change that the clerk can make to it. There are no ports
// here, so the caller says what day it is.
import unicode
import ./bookings { Bookings, Lot, Machine, Outage, differ_only_in_eggs }
import ./breeds { Breed }
import ./days { Day }
import ./planner { Request, Shortage }
import ./rates { Batch, Count }
import ./refusals { Action, Refusal, refusal_of }
import ./rules { eggs_held, eggs_of }
import ./sharing
import ./switching
import ./tickets { Order, Span, Ticket }

pub type Outcome = canceled | hatched(Int) | lost

// Eggs that have been in a setter can't go back to the store.
fn Outcome.uses_eggs(self) -> Bool { self is :hatched(_) | :lost }

pub data ClosedTicket { ticket: Ticket, outcome: Outcome }

pub type Hatchery {
  pub readonly bookings: Bookings,
  // The oldest hatch is first.
  pub readonly batches: List<Batch> = [],
  pub readonly closed: List<ClosedTicket> = [],
}
  // A ticket is found by its number, so no two may have the same one.
  claim is_numbered(@bookings.tickets, @closed)
  // The eggs that count as used are those of the hatched and lost tickets.
  claim every lot: Lot { @bookings.eggs_used(lot) == eggs_spent(@closed, lot) }
  // No change loses a ticket, or alters its number, order, rates or days.
  claim every method {
    every ticket in (old self).bookings.tickets { @still_has(ticket) }
  }
  // Only these four alter a ticket at all, and their own claims say how.
  claim every method except [enter_eggs, top_up, cancel, switch] {
    every ticket in (old self).bookings.tickets {
      @bookings.tickets.has(ticket) or @closed.any(entry => entry.ticket == ticket)
    }
  }
  // Entering eggs, machines, outages or batches never closes a ticket to make the rest fit.
  claim every method except [cancel, reopen, record_hatch, record_loss, close] {
    identical(@closed, old @closed)
  }
  claim every method except [
    book,
    cancel,
    reopen,
    record_hatch,
    record_loss,
    close,
    enter_eggs,
    top_up,
    switch,
  ] { identical(@bookings.tickets, old @bookings.tickets) }
  // A closed ticket stays as it is unless it's reopened, so its number is never given out again.
  claim every method except [reopen] {
    every entry in (old self).closed { @closed.has(entry) }
  }
  // A hatched or lost ticket never opens again, and a canceled one is never lost.
  claim every method {
    every entry in (old self).closed { @still_has_closed(entry) }
  }
  // Whatever the date, no change gives out eggs that an open, hatched or lost ticket has.
  claim every method {
    every lot: Lot {
      eggs_taken(self, lot) <= max(eggs_taken(old self, lot), @bookings.eggs.get(lot) else 0)
    }
  }
  // Eggs and trays only come from what the clerk enters.
  claim every method except [enter_eggs] { identical(@bookings.eggs, old @bookings.eggs) }
  claim every method except [add_machine, change_machine, remove_machine] {
    identical(@bookings.machines, old @bookings.machines)
  }
  // No change gives a ticket a tray in a machine on a day when it's out of service. Sharing out
  // eggs changes no trays, and `switch` claims this of the trays that it adds.
  claim every method except [enter_eggs, top_up, cancel, switch] {
    every ticket in @bookings.tickets {
      (old self).bookings.tickets.has(ticket) or rules.avoids_outages(ticket, @bookings)
    }
  }
  // Nothing else, such as editing it, takes a machine out of service or brings it back.
  claim every method except [set_outage, remove_machine] {
    identical(@bookings.outages, old @bookings.outages)
  }
  // No other change makes up or loses a batch record.
  claim every method except [add_batch, remove_batch, record_hatch] { @batches == old @batches }

pub spec fn Hatchery.still_has(self, ticket: Ticket) -> Bool {
  @closed.any(entry => entry.ticket == ticket) or any open in @bookings.tickets {
    open.number == ticket.number
      and open.order == ticket.order
      and open.rates == ticket.rates
      and open.schedule == ticket.schedule
  }
}

pub spec fn Hatchery.still_has_closed(self, entry: ClosedTicket) -> Bool {
  @closed.has(entry) or (entry.outcome is :canceled and @still_has(entry.ticket))
}

spec fn eggs_taken(kept: Hatchery, lot: Lot) -> Int {
  eggs_held(kept.bookings.tickets, lot) + eggs_spent(kept.closed, lot)
}

spec fn eggs_spent(closed: [ClosedTicket], lot: Lot) -> Int {
  closed.sum(entry => if entry.outcome is :canceled { 0 } else { eggs_of(entry.ticket, lot) })
}

// Whether the tickets, open and closed, share out the numbers from 1 up.
spec fn is_numbered(open: [Ticket], closed: [ClosedTicket]) -> Bool {
  every number: Int {
    times_used(open, closed, number) <= if 1 <= number <= open.size + closed.size { 1 } else { 0 }
  }
}

spec fn times_used(open: [Ticket], closed: [ClosedTicket], number: Int) -> Int {
  open.count(ticket => ticket.number == number)
    + closed.count(entry => entry.ticket.number == number)
}

pub fn Hatchery.new() -> Hatchery {
  Hatchery { bookings: Bookings.new(Map(), Map(), []) catch _ { panic("there are no tickets") } }
}

// Returns none if two tickets have one number, or one has a number that's still to be given out.
pub fn Hatchery.restore(
  take bookings: Bookings,
  take batches: List<Batch>,
  take closed: List<ClosedTicket>,
) -> Hatchery? {
  proved require bookings.used_eggs.is_empty()

  claim (result is not none) == is_numbered((old bookings).tickets, old closed)
  claim if result is some(restored) {
    restored.bookings.is_same_but_for_used_eggs(old bookings)
      and restored.batches == old batches
      and identical(restored.closed, old closed)
  }

  if not has_own_numbers(bookings.tickets, closed) { return none }
  for at, entry in closed {
    invariant every lot: Lot {
      bookings.eggs_used(lot) == eggs_spent(closed[..at], lot)
        and bookings.eggs_used(lot) <= at * rates.max_count
    }

    if entry.outcome.uses_eggs() { bookings.use_up(entry.ticket) }
  }

  Hatchery { bookings, batches, closed }
}

fn has_own_numbers(open: [Ticket], closed: [ClosedTicket]) -> Bool {
  claim result == is_numbered(open, closed)

  numbers = open.map(ticket => Int(ticket.number)) + closed.map(entry => Int(entry.ticket.number))
  prove every number: Int { numbers.count_of(number) == times_used(open, closed, number) }
  var seen = Set<Int>()
  for at, number in numbers {
    invariant every other: Int {
      numbers[..at].count_of(other) == if seen.has(other) { 1 } else { 0 }
    }

    if seen.has(number) or not 1 <= number <= numbers.size {
      prove numbers.count_of(number) >= numbers[..at].count_of(number) + 1
      return false
    }

    seen.add(number)
  }

  true
}

// Gives short tickets the free eggs that they can use, which has to come before any order.
pub fn Hatchery.top_up(edit self, today: Day) {
  claim sharing.only_tops_up(old @bookings, @bookings, today)
  claim sharing.serves_short_tickets(@bookings, today)

  sharing.top_up(edit @bookings, today)
}

// `shortages` are those on the day wanted. `offer` is the ticket for the nearest day that fits.
pub data Quote { shortages: List<Shortage>, offer: Ticket? }

pub fn Hatchery.quote(self, order: Order, today: Day) -> Quote {
  proved require sharing.serves_short_tickets(@bookings, today)

  claim fails == (rates.recent(@batches, order.breed) is none)

  // The offer is for this order, at the breed's recent rates, and can be booked.
  claim if succeeds and result.offer is some(ticket) {
    ticket.order == order
      and ticket.rates == rates.recent(@batches, order.breed)
      and ticket.number == @next_number()
      and rules.can_book(@bookings, ticket)
      and planner.wastes_no_tray(ticket, @bookings)
  }

  // Its eggs are set the breed's incubation time before delivery, and not before today.
  claim if succeeds and result.offer is some(ticket) {
    ticket.schedule.set >= today
      and ticket.schedule.set + order.breed.incubation_days == ticket.schedule.delivery
      and ticket.schedule.move + order.breed.hatcher_days == ticket.schedule.delivery
  }

  claim if succeeds and rates.recent(@batches, order.breed) is some(recent) {
    is_nearest(result, @bookings, Request { order, rates: recent, today })
  }

  claim never panics

  recent = rates.recent(@batches, order.breed) else fail Refusal.nothing_hatched
  request = Request { order, rates: recent, today }
  shortages = planner.shortages(@bookings, request, order.wanted)
  delivery = if shortages.is_empty() {
    some(order.wanted)
  } else {
    planner.nearest_day(@bookings, request)
  }

  Quote {
    shortages,
    offer: delivery.map(day => planner.write_ticket(@bookings, request, day, @next_number())),
  }
}

// Whether the quote says truly if the day wanted fits, and offers the nearest day that does.
spec fn is_nearest(quote: Quote, bookings: Bookings, request: Request) -> Bool {
  wanted = request.order.wanted
  offered: Day? = quote.offer?.schedule.delivery
  quote.shortages.is_empty() == planner.can_deliver(bookings, request, wanted)
    and quote.shortages.is_empty() == (offered == wanted)
    and every day: Day {
      if planner.can_deliver(bookings, request, day) { planner.is_as_good(offered, day, wanted) }
    }
}

// Closed tickets are kept, so a number is never used twice.
fn Hatchery.next_number(self) -> Size { @bookings.tickets.size + @closed.size + 1 }

// Books the offer in the latest quote, which may have been on the screen since yesterday.
// Every change closes that screen, so the offer is still good.
// allow(slow-guard): booking makes the same check anyway, and it's a small part of saving a ticket.
pub fn Hatchery.book(edit self, ticket: Ticket, today: Day) {
  require ticket.number == @next_number() and @bookings.can_book(ticket)

  claim fails
    == (ticket.schedule.set < today or not sharing.serves_short_tickets(old @bookings, today))
  claim never panics
  claim if succeeds {
    ticket.schedule.set >= today and identical(@bookings.tickets, old @bookings.tickets + [ticket])
  }

  // Whatever the date was before, a new order gets no eggs that a short ticket could use today.
  claim if succeeds {
    every other in old @bookings.tickets {
      every laid, _ in ticket.eggs {
        not sharing.could_use(other, Lot { breed: ticket.order.breed, laid }, today)
      }
    }
  }

  if ticket.schedule.set < today { fail Refusal.set_day_passed }
  if sharing.owes_eggs(@bookings, today) { fail Refusal.eggs_owed }
  @bookings.add(ticket) catch _ { panic("an offer fits") }
}

pub fn Hatchery.cancel(edit self, number: Size, today: Day) {
  claim every ticket in old @bookings.tickets {
    if ticket.number == number { succeeds == (today <= ticket.schedule.set) }
  }

  claim if succeeds { has_canceled(old self, self, number) } else { identical(self, old self) }
  claim if succeeds { sharing.serves_short_tickets(@bookings, today) }

  index = @index_for(:cancel, number, today)
  @close(index, :canceled)
  sharing.top_up(edit @bookings, today)
}

// Opens a canceled ticket again, with the very eggs and trays that it had. If it was short, it also
// takes what it can of the free eggs, so that a new order can't have them first.
pub fn Hatchery.reopen(edit self, number: Size, today: Day) {
  claim succeeds == any entry in old @closed {
    entry.ticket.number == number
      and entry.outcome is :canceled
      and today <= entry.ticket.schedule.set
      and rules.can_reopen(old @bookings, entry.ticket)
  }

  claim if succeeds { has_reopened(old self, self, number) } else { identical(self, old self) }

  // It's in the list just once, and as an open ticket.
  claim if succeeds {
    @bookings.tickets.count(ticket => ticket.number == number) == 1
      and @closed.count(entry => entry.ticket.number == number) == 0
  }

  at = @find_closed(number) else fail Refusal.not_canceled
  ClosedTicket { ticket, outcome } = @closed[at]
  if outcome is not :canceled { fail Refusal.not_canceled }
  if ticket.is_set(today) { fail Refusal.too_late_to_reopen(ticket.schedule.set) }
  if @bookings.obstacle_to_reopening(ticket) is some(obstacle) {
    fail Refusal.cannot_reopen(obstacle)
  }

  index = @bookings.reopen(ticket)
  _ = @closed.remove(at)
  sharing.fill(edit @bookings, index)
  prove is_as_it_was(@bookings.tickets[index], (old @closed)[at].ticket)
  prove identical(@bookings.tickets.without(index), (old @bookings.tickets)[..])
}

// Closes a ticket, and adds how it did to the batch records.
pub fn Hatchery.record_hatch(edit self, number: Size, batch: Batch, today: Day) {
  // Whatever was typed, the record has a day on which these eggs could have hatched.
  claim every ticket in old @bookings.tickets {
    if ticket.number == number {
      succeeds
        == (not ticket.eggs.is_empty()
          and today >= ticket.schedule.delivery
          and ticket.schedule.set < batch.hatch_day <= today)
    }
  }

  claim if succeeds {
    has_closed(old self, self, number, :hatched(batch.hatched))
      and has_added(old @batches, @batches, batch)
  } else {
    identical(self, old self)
  }

  index = @index_for(:hatch, number, today)
  set = @bookings.tickets[index].schedule.set
  if batch.hatch_day <= set { fail Refusal.hatched_too_soon(set) }
  @add_batch(batch, today)
  @close(index, :hatched(batch.hatched))
}

// Closes a ticket whose batch has died. That says nothing about the next eggs, so it adds no
// record.
pub fn Hatchery.record_loss(edit self, number: Size, today: Day) {
  claim every ticket in old @bookings.tickets {
    if ticket.number == number { succeeds == (today >= ticket.schedule.set) }
  }

  claim if succeeds { has_closed(old self, self, number, :lost) } else { identical(self, old self) }

  index = @index_for(:loss, number, today)
  @close(index, :lost)
}

// Whether the ticket with this number, and no other, has gone from the open ones to the closed.
spec fn has_closed(before: Hatchery, after: Hatchery, number: Size, outcome: Outcome) -> Bool {
  open = before.bookings.tickets
  any index, ticket in open {
    ticket.number == number
      and identical(after.bookings.tickets[..], open.without(index))
      and identical(after.closed, before.closed + [ClosedTicket { ticket, outcome }])
  }
}

// The same, except that the other tickets may have gained eggs.
spec fn has_canceled(before: Hatchery, after: Hatchery, number: Size) -> Bool {
  open = before.bookings.tickets
  any index, ticket in open {
    ticket.number == number
      and differ_only_in_eggs(open.without(index), after.bookings.tickets)
      and sharing.lose_nothing(open.without(index), after.bookings.tickets)
      and sharing.spares_reduced_tickets(open.without(index), after.bookings.tickets)
      and identical(after.closed, before.closed + [ClosedTicket { ticket, outcome: :canceled }])
  }
}

// Whether the ticket with this number has gone from the closed ones to the open, and no other has
// changed.
spec fn has_reopened(before: Hatchery, after: Hatchery, number: Size) -> Bool {
  any at, entry in before.closed {
    entry.ticket.number == number
      and identical(after.closed[..], before.closed.without(at))
      and any index, ticket in after.bookings.tickets {
        identical(after.bookings.tickets.without(index), before.bookings.tickets[..])
          and is_as_it_was(ticket, entry.ticket)
          and sharing.is_served(after.bookings, ticket)
      }
  }
}

// Only a short ticket that has all its places may differ, and only by having more eggs.
spec fn is_as_it_was(ticket: Ticket, was: Ticket) -> Bool {
  identical(ticket, Ticket { ..was, eggs: ticket.eggs })
    and (every lot: Lot { eggs_of(ticket, lot) >= eggs_of(was, lot) })
    and (was.eggs.values().sum() < was.rates.eggs_to_set(was.order.ducklings)
      or identical(ticket, was))
    and (rules.has_all_places(was) or identical(ticket, was))
}

pub fn Hatchery.open_ticket(self, number: Size) -> read Ticket {
  @bookings.tickets[@index_of(number)]
}

pub fn Hatchery.index_of(self, number: Size) -> Size {
  claim result < @bookings.tickets.size
  claim every index, ticket in @bookings.tickets { (ticket.number == number) == (index == result) }

  prove times_used(@bookings.tickets, @closed, number) <= 1
  @bookings.tickets.find_where(ticket => ticket.number == number) else panic("the ticket is open")
}

// Returns an open ticket's position, or fails if this can't be done to it today.
fn Hatchery.index_for(self, action: Action, number: Size, today: Day) -> Size {
  index = @index_of(number)
  if refusal_of(action, @bookings.tickets[index], today) is some(refusal) { fail refusal }
  index
}

fn Hatchery.find_closed(self, number: Size) -> Size? {
  claim if result is some(at) { at < @closed.size }
  claim every at, entry in @closed { (entry.ticket.number == number) == (result == at) }

  prove times_used(@bookings.tickets, @closed, number) <= 1
  @closed.find_where(entry => entry.ticket.number == number)
}

fn Hatchery.close(edit self, index: Size, outcome: Outcome) {
  ticket = @bookings.remove(index)
  if outcome.uses_eggs() { @bookings.use_up(ticket) }
  @closed.push(ClosedTicket { ticket, outcome })
}

// Switches each stage of a ticket out of the machines that affect it. Returns why any didn't fit.
pub fn Hatchery.switch(edit self, number: Size, today: Day) -> List<Shortage> {
  claim switching.has_switched(old @bookings, @bookings, number)
  claim if fails { identical(self, old self) }
  claim every ticket in old @bookings.tickets {
    if ticket.number == number {
      fails == (today > ticket.schedule.set and ticket.eggs.is_empty())
    }
  }

  index = @index_for(:switch, number, today)
  in_setters = switching.switch_stage(edit @bookings, index, :setter, today)
  in_hatchers = switching.switch_stage(edit @bookings, index, :hatcher, today)
  [in_setters, in_hatchers].filter_map(shortage => shortage)
}

pub fn Hatchery.add_batch(edit self, batch: Batch, today: Day) {
  claim succeeds == (batch.hatch_day <= today)
  claim if succeeds { has_added(old @batches, @batches, batch) } else { @batches == old @batches }

  if batch.hatch_day > today { fail Refusal.not_hatched_yet }
  @batches.insert(@batches.partition_point(other => other.hatch_day <= batch.hatch_day), batch)
}

spec fn has_added(before: [Batch], after: [Batch], batch: Batch) -> Bool {
  every other: Batch {
    after.count_of(other) == before.count_of(other) + if other == batch { 1 } else { 0 }
  }
}

pub fn Hatchery.remove_batch(edit self, index: Size) { _ = @batches.remove(index) }

pub fn Hatchery.add_machine(edit self, name: Str, machine: Machine) {
  key = unicode.name_key(name)
  if @bookings.machines.any((other, _) => unicode.name_key(other) == key) {
    fail Refusal.name_taken
  }

  @change_machine(name, machine)
}

pub fn Hatchery.change_machine(edit self, name: Str, machine: Machine) {
  var machines = copy @bookings.machines
  machines[name] = machine
  refit(edit @bookings, machines)
}

pub fn Hatchery.remove_machine(edit self, name: Str) {
  var machines = copy @bookings.machines
  machines.retain((other, _) => other != name)
  refit(edit @bookings, machines)
  @bookings.set_outage(name, none)
}

// Replaces any outage that the machine had. Today's date puts it back in service.
pub fn Hatchery.set_outage(edit self, name: Str, outage: Outage, today: Day) {
  // No ticket stands in the way.
  claim fails == (outage is :back_on(back) and back < today)
  claim if fails { identical(self, old self) }
  claim if succeeds {
    every day: Int {
      if day >= today {
        rules.is_in_service(@bookings, name, day) == (outage is :back_on(back) and day >= back)
      }
    }
  }

  claim every other: Text {
    other == name or @bookings.outages.get(other) == (old self).bookings.outages.get(other)
  }

  if outage is :back_on(back) and back < today { fail Refusal.back_day_passed }
  @bookings.set_outage(name, if outage == :back_on(today) { none } else { outage })
}

// Replaces the breed's count on each of these days, and shares the eggs out again. A count of none
// means no eggs.
pub fn Hatchery.enter_eggs(edit self, breed: Breed, span: Span, each_day: Count?, today: Day) {
  claim if succeeds {
    differ_only_in_eggs(old @bookings.tickets, @bookings.tickets)
  } else {
    identical(self, old self)
  }

  claim if succeeds {
    sharing.serves_short_tickets(@bookings, today)
      and sharing.takes_only_missing_eggs(old @bookings, @bookings)
      and sharing.spares_set_tickets(old @bookings.tickets, @bookings.tickets, today)
      and sharing.spares_reduced_tickets(old @bookings.tickets, @bookings.tickets)
  }

  claim fails == any lot: Lot {
    sharing.is_entered(lot, breed, span.first, span.last)
      and sharing.eggs_set(old @bookings.tickets, lot, today) > (each_day else 0)
  }

  claim if succeeds {
    every lot: Lot {
      @bookings.eggs.get(lot)
        == if sharing.is_entered(lot, breed, span.first, span.last) {
          each_day
        } else {
          (old self).bookings.eggs.get(lot)
        }
    }
  }

  var changed = copy @bookings
  sharing.recount_days(edit changed, breed, span, each_day, today) catch e {
    fail Refusal.promised_to(e.ticket)
  }

  sharing.top_up(edit changed, today)
  @bookings = changed
}

fn refit(edit bookings: Bookings, take machines: Map<Text, Machine>) {
  bookings.refit(machines) catch e { fail Refusal.promised_to(e.ticket) }
}
