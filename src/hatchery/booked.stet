// What can happen to a ticket once it's booked: a cancel, a reopening, a hatch, a loss or a switch.
part of hatchery

pub fn Hatchery.cancel(edit self, number: Size, today: Day) {
  claim every ticket in old @bookings.tickets {
    if ticket.number == number { succeeds == (today <= ticket.schedule.set) }
  }

  claim if succeeds { has_canceled(old self, self, number) } else { identical(self, old self) }
  claim if succeeds { sharing.serves_short_tickets(@bookings, today) }

  index = @index_for(:cancel, number, today)
  @close(index, :canceled)
  sharing.top_up(edit @bookings, today)
}

// The same, except that the other tickets may have gained eggs.
spec fn has_canceled(before: Hatchery, after: Hatchery, number: Size) -> Bool {
  open = before.bookings.tickets
  any index, ticket in open {
    ticket.number == number
      and differ_only_in_eggs(open.without(index), after.bookings.tickets)
      and sharing.lose_nothing(open.without(index), after.bookings.tickets)
      and sharing.spares_reduced_tickets(open.without(index), after.bookings.tickets)
      and identical(after.closed, before.closed + [ClosedTicket { ticket, outcome: :canceled }])
  }
}

// Opens a canceled ticket again, with the very eggs and trays that it had. If it was short, it also
// takes what it can of the free eggs, so that a new order can't have them first.
pub fn Hatchery.reopen(edit self, number: Size, today: Day) {
  claim succeeds == any entry in old @closed {
    entry.ticket.number == number
      and entry.outcome is :canceled
      and today <= entry.ticket.schedule.set
      and rules.can_reopen(old @bookings, entry.ticket)
  }

  claim if succeeds { has_reopened(old self, self, number) } else { identical(self, old self) }

  // It's in the list just once, and as an open ticket.
  claim if succeeds {
    @bookings.tickets.count(ticket => ticket.number == number) == 1
      and @closed.count(entry => entry.ticket.number == number) == 0
  }

  at = @find_closed(number) else fail Refusal.not_canceled
  ClosedTicket { ticket, outcome } = @closed[at]
  if outcome is not :canceled { fail Refusal.not_canceled }
  if ticket.is_set(today) { fail Refusal.too_late_to_reopen(ticket.schedule.set) }
  if @bookings.obstacle_to_reopening(ticket) is some(obstacle) {
    fail Refusal.cannot_reopen(obstacle)
  }

  index = @bookings.reopen(ticket)
  _ = @closed.remove(at)
  sharing.fill(edit @bookings, index)
  prove is_as_it_was(@bookings.tickets[index], (old @closed)[at].ticket)
  prove identical(@bookings.tickets.without(index), (old @bookings.tickets)[..])
}

// Whether the ticket with this number has gone from the closed ones to the open, and no other has
// changed.
spec fn has_reopened(before: Hatchery, after: Hatchery, number: Size) -> Bool {
  any at, entry in before.closed {
    entry.ticket.number == number
      and identical(after.closed[..], before.closed.without(at))
      and any index, ticket in after.bookings.tickets {
        identical(after.bookings.tickets.without(index), before.bookings.tickets[..])
          and is_as_it_was(ticket, entry.ticket)
          and sharing.is_served(after.bookings, ticket)
      }
  }
}

// Only a short ticket that has all its places may differ, and only by having more eggs.
spec fn is_as_it_was(ticket: Ticket, was: Ticket) -> Bool {
  identical(ticket, Ticket { ..was, eggs: ticket.eggs })
    and (every lot: Lot { eggs_of(ticket, lot) >= eggs_of(was, lot) })
    and (was.eggs.values().sum() < was.rates.eggs_to_set(was.order.ducklings)
      or identical(ticket, was))
    and (rules.has_all_places(was) or identical(ticket, was))
}

// Closes a ticket, and adds how it did to the batch records.
pub fn Hatchery.record_hatch(edit self, number: Size, batch: Batch, today: Day) {
  // Whatever was typed, the record has a day on which these eggs could have hatched.
  claim every ticket in old @bookings.tickets {
    if ticket.number == number {
      succeeds
        == (not ticket.eggs.is_empty()
          and today >= ticket.schedule.delivery
          and ticket.schedule.set < batch.hatch_day <= today)
    }
  }

  claim if succeeds {
    has_closed(old self, self, number, :hatched(batch.hatched))
      and has_added(old @batches, @batches, batch)
  } else {
    identical(self, old self)
  }

  index = @index_for(:hatch, number, today)
  set = @bookings.tickets[index].schedule.set
  if batch.hatch_day <= set { fail Refusal.hatched_too_soon(set) }
  @add_batch(batch, today)
  @close(index, :hatched(batch.hatched))
}

// Closes a ticket whose batch has died. That says nothing about the next eggs, so it adds no
// record.
pub fn Hatchery.record_loss(edit self, number: Size, today: Day) {
  claim every ticket in old @bookings.tickets {
    if ticket.number == number { succeeds == (today >= ticket.schedule.set) }
  }

  claim if succeeds { has_closed(old self, self, number, :lost) } else { identical(self, old self) }

  index = @index_for(:loss, number, today)
  @close(index, :lost)
}

// Whether the ticket with this number, and no other, has gone from the open ones to the closed.
spec fn has_closed(before: Hatchery, after: Hatchery, number: Size, outcome: Outcome) -> Bool {
  open = before.bookings.tickets
  any index, ticket in open {
    ticket.number == number
      and identical(after.bookings.tickets[..], open.without(index))
      and identical(after.closed, before.closed + [ClosedTicket { ticket, outcome }])
  }
}

// Switches each stage of a ticket out of the machines that affect it. Returns why any didn't fit.
pub fn Hatchery.switch(edit self, number: Size, today: Day) -> List<Shortage> {
  claim switching.has_switched(old @bookings, @bookings, number)
  claim if fails { identical(self, old self) }
  claim every ticket in old @bookings.tickets {
    if ticket.number == number {
      fails == (today > ticket.schedule.set and ticket.eggs.is_empty())
    }
  }

  index = @index_for(:switch, number, today)
  in_setters = switching.switch_stage(edit @bookings, index, :setter, today)
  in_hatchers = switching.switch_stage(edit @bookings, index, :hatcher, today)
  [in_setters, in_hatchers].filter_map(shortage => shortage)
}

fn Hatchery.close(edit self, index: Size, outcome: Outcome) {
  ticket = @bookings.remove(index)
  if outcome.uses_eggs() { @bookings.use_up(ticket) }
  @closed.push(ClosedTicket { ticket, outcome })
}

pub fn Hatchery.open_ticket(self, number: Size) -> read Ticket {
  @bookings.tickets[@index_of(number)]
}

pub fn Hatchery.index_of(self, number: Size) -> Size {
  claim result < @bookings.tickets.size
  claim every index, ticket in @bookings.tickets { (ticket.number == number) == (index == result) }

  prove times_used(@bookings.tickets, @closed, number) <= 1
  @bookings.tickets.find_where(ticket => ticket.number == number) else panic("the ticket is open")
}

// Returns an open ticket's position, or fails if this can't be done to it today.
fn Hatchery.index_for(self, action: Action, number: Size, today: Day) -> Size {
  index = @index_of(number)
  if refusal_of(action, @bookings.tickets[index], today) is some(refusal) { fail refusal }
  index
}

fn Hatchery.find_closed(self, number: Size) -> Size? {
  claim if result is some(at) { at < @closed.size }
  claim every at, entry in @closed { (entry.ticket.number == number) == (result == at) }

  prove times_used(@bookings.tickets, @closed, number) <= 1
  @closed.find_where(entry => entry.ticket.number == number)
}
