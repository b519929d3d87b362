// Answering an order, and booking the ticket that was offered.
part of hatchery

// Gives short tickets the free eggs that they can use, which has to come before any order.
pub fn Hatchery.top_up(edit self, today: Day) {
  claim sharing.only_tops_up(old @bookings, @bookings, today)
  claim sharing.serves_short_tickets(@bookings, today)

  sharing.top_up(edit @bookings, today)
}

// `shortages` are those on the day wanted. `offer` is the ticket for the nearest day that fits.
pub data Quote { shortages: List<Shortage>, offer: Ticket? }

pub fn Hatchery.quote(self, order: Order, today: Day) -> Quote {
  proved require sharing.serves_short_tickets(@bookings, today)

  claim fails == (rates.recent(@batches, order.breed) is none)

  // The offer is for this order, at the breed's recent rates, and can be booked.
  claim if succeeds and result.offer is some(ticket) {
    ticket.order == order
      and ticket.rates == rates.recent(@batches, order.breed)
      and ticket.number == @next_number()
      and rules.can_book(@bookings, ticket)
      and planner.wastes_no_tray(ticket, @bookings)
  }

  // Its eggs are set the breed's incubation time before delivery, and not before today.
  claim if succeeds and result.offer is some(ticket) {
    ticket.schedule.set >= today
      and ticket.schedule.set + order.breed.incubation_days == ticket.schedule.delivery
      and ticket.schedule.move + order.breed.hatcher_days == ticket.schedule.delivery
  }

  claim if succeeds and rates.recent(@batches, order.breed) is some(recent) {
    is_nearest(result, @bookings, Request { order, rates: recent, today })
  }

  claim never panics

  recent = rates.recent(@batches, order.breed) else fail Refusal.nothing_hatched
  request = Request { order, rates: recent, today }
  shortages = planner.shortages(@bookings, request, order.wanted)
  delivery = if shortages.is_empty() {
    some(order.wanted)
  } else {
    planner.nearest_day(@bookings, request)
  }

  Quote {
    shortages,
    offer: delivery.map(day => planner.write_ticket(@bookings, request, day, @next_number())),
  }
}

// Whether the quote says truly if the day wanted fits, and offers the nearest day that does.
spec fn is_nearest(quote: Quote, bookings: Bookings, request: Request) -> Bool {
  wanted = request.order.wanted
  offered: Day? = quote.offer?.schedule.delivery
  quote.shortages.is_empty() == planner.can_deliver(bookings, request, wanted)
    and quote.shortages.is_empty() == (offered == wanted)
    and every day: Day {
      if planner.can_deliver(bookings, request, day) { planner.is_as_good(offered, day, wanted) }
    }
}

// Closed tickets are kept, so a number is never used twice.
fn Hatchery.next_number(self) -> Size { @bookings.tickets.size + @closed.size + 1 }

// Books the offer in the latest quote, which may have been on the screen since yesterday.
// Every change closes that screen, so the offer is still good.
// allow(slow-guard): booking makes the same check anyway, and it's a small part of saving a ticket.
pub fn Hatchery.book(edit self, ticket: Ticket, today: Day) {
  require ticket.number == @next_number() and @bookings.can_book(ticket)

  claim fails
    == (ticket.schedule.set < today or not sharing.serves_short_tickets(old @bookings, today))
  claim never panics
  claim if succeeds {
    ticket.schedule.set >= today and identical(@bookings.tickets, old @bookings.tickets + [ticket])
  }

  // Whatever the date was before, a new order gets no eggs that a short ticket could use today.
  claim if succeeds {
    every other in old @bookings.tickets {
      every laid, _ in ticket.eggs {
        not sharing.could_use(other, Lot { breed: ticket.order.breed, laid }, today)
      }
    }
  }

  if ticket.schedule.set < today { fail Refusal.set_day_passed }
  if sharing.owes_eggs(@bookings, today) { fail Refusal.eggs_owed }
  @bookings.add(ticket) catch _ { panic("an offer fits") }
}
