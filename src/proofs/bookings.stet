// What follows from the rules for bookings.
part of bookings

// No ticket has more eggs than its setter trays hold.
pub proof fn eggs_fit_in_trays(bookings: Bookings, index: Size) {
  require index < bookings.tickets.size

  spec ticket = bookings.tickets[index]
  claim ticket.eggs.values().sum() <= ticket.loads.entry_list()
    .sum(entry => held_in_setter(bookings.machines.get(entry.key), entry.value.trays))

  sum_le(
    ticket.loads.entry_list(),
    entry => if entry.value.stage == :setter { Int(entry.value.eggs) } else { 0 },
    entry => held_in_setter(bookings.machines.get(entry.key), entry.value.trays),
  )
}

spec fn held_in_setter(machine: Machine?, trays: Int) -> Int {
  if machine is some(found) and found.stage is :setter { trays * found.eggs_per_tray } else { 0 }
}

// If all the tickets keep the rules, then each can be booked after those before it.
proof fn rules_allow_next(bookings: Bookings, tickets: [Ticket], at: Int) {
  require 0 <= at < tickets.size and identical(bookings.tickets[..], tickets[..at])
  require bookings.used_eggs.is_empty() and bookings.outages.is_empty()
  claim if rules.keep_rules(bookings.machines, bookings.eggs, tickets) {
    rules.can_hold(bookings, tickets[at])
  }

  ticket = tickets[at]
  if rules.keep_rules(bookings.machines, bookings.eggs, tickets) {
    prove every lot: Lot {
      eggs_held(tickets[..at], lot) + eggs_of(ticket, lot) <= eggs_held(tickets, lot)
    }

    prove every name: Text {
      every day: Int {
        rules.trays_held(tickets[..at], name, day) + trays_of(ticket, name, day)
          <= rules.trays_held(tickets, name, day)
      }
    }
  }
}
