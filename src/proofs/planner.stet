// Checks the planner's idea of a day that fits against the rules for booking.
part of planner

// No farmer is turned away from a day for which anyone could have written a ticket, with any choice
// of eggs and machines.
pub proof fn no_day_is_refused_in_vain(bookings: Bookings, ticket: Ticket, today: Day) {
  claim if rules.can_book(bookings, ticket)
      and Schedule.for_delivery(ticket.schedule.delivery, ticket.order.breed, today)
        == ticket.schedule {
    can_deliver(
      bookings,
      Request { order: ticket.order, rates: ticket.rates, today },
      ticket.schedule.delivery,
    )
  }

  if rules.can_book(bookings, ticket) {
    eggs_were_on_hand(bookings, ticket)
    space_was_on_hand(bookings, ticket, :setter)
    space_was_on_hand(bookings, ticket, :hatcher)  // The same argument holds for both stages.
  }
}

proof fn eggs_were_on_hand(bookings: Bookings, ticket: Ticket) {
  require rules.can_book(bookings, ticket)

  claim ticket.eggs.values().sum()
    <= eggs_on_hand(bookings, ticket.order.breed, ticket.schedule.set)

  set = ticket.schedule.set
  prove every day, _ in ticket.eggs {
    is_fit_to_set(day, set) and range_list(oldest_fit(set), set + 1)[day - oldest_fit(set)] == day
  }

  sum_within(
    ticket.eggs.entry_list(),
    entry => Int(entry.key),
    entry => Int(entry.value),
    range_list(oldest_fit(set), set + 1),
    laid => laid,
    laid => left_from(bookings, ticket.order.breed, laid),
  )
}

proof fn space_was_on_hand(bookings: Bookings, ticket: Ticket, stage: Stage) {
  require rules.can_book(bookings, ticket)

  claim places(ticket.loads, stage)
    <= space_on_hand(bookings, stage, ticket.schedule.days_in(stage))

  span = ticket.schedule.days_in(stage)
  prove every name, _ in bookings.machines { space_in(bookings, name, stage, span) >= 0 }

  sum_within(
    ticket.loads.entry_list(),
    entry => entry.key,
    entry => if entry.value.stage == stage { Int(entry.value.eggs) } else { 0 },
    bookings.machines.entry_list(),
    entry => entry.key,
    entry => space_in(bookings, entry.key, stage, span),
  )
}

// If each part takes from a source of its own, and no more than that holds, the parts don't add up
// to more than the sources.
proof fn sum_within<P: Exact, S: Exact, K: Exact>(
  parts: [P],
  source_of: fn(P) -> K,
  taken: fn(P) -> Int,
  sources: [S],
  key: fn(S) -> K,
  held: fn(S) -> Int,
) {
  decreases parts.size
  require every source in sources { held(source) >= 0 }
  require every i in 0..parts.size {
    every j in 0..i { not identical(source_of(parts[i]), source_of(parts[j])) }
  }

  require every piece in parts {
    any source in sources {
      identical(key(source), source_of(piece)) and taken(piece) <= held(source)
    }
  }

  claim parts.sum(taken) <= sources.sum(held)

  if parts.last() is some(last)
      and sources.find_where(
        source => identical(key(source), source_of(last)) and taken(last) <= held(source)
      ) is some(at) {
    sum_within(parts[..parts.size - 1], source_of, taken, sources.without(at), key, held)
  }
}
