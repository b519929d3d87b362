// The machines, the eggs, and the open tickets that they're promised to. Nothing else can change
// them, so the claims here hold for the whole program.
part bookings/checks, proofs/bookings

import ./breeds { Breed }
import ./days { Day }
import ./rates { Count }
import ./rules { eggs_held, eggs_of, trays_of }
import ./tickets { Load, Span, Stage, Ticket }

pub data Machine { stage: Stage, trays: Count, eggs_per_tray: Count }

// How long a machine is out of service.
pub type Outage = back_on(Day) | until_further_notice

// One breed's eggs from one day.
pub data Lot { breed: Breed, laid: Day }

// Nothing limits how many hatched tickets a file has, so an Int could overflow.
pub type EggTotal = i128 where 0 <= it <= i128(1) << 100

pub type Bookings {
  // By name.
  pub readonly machines: Map<Text, Machine>,
  pub readonly eggs: Map<Lot, Count>,
  pub readonly tickets: List<Ticket>,
  // The eggs that hatched and lost tickets used. The date can go back, so even old ones are kept.
  pub readonly used_eggs: Map<Lot, EggTotal> = Map(),
  // By the machine's name. One that has ended stays until it's replaced.
  pub readonly outages: Map<Text, Outage> = Map(),
}
  // No machine is booked beyond its tray count on any day.
  claim rules.has_enough_trays(@machines, @tickets)
  // No egg is promised twice.
  claim rules.has_enough_eggs(@eggs, @tickets)
  // Each batch fits in trays of its own, in machines of the right kind.
  claim every ticket in @tickets { rules.has_own_trays(ticket, @machines) }
  // Each ticket's eggs are fit to set.
  claim every ticket in @tickets { rules.is_fresh(ticket) }
  // It has a place for all of its eggs, and for their fertile share.
  claim every ticket in @tickets { rules.has_places(ticket) }
  // It takes no more places than its order needs.
  claim every ticket in @tickets { rules.wastes_no_place(ticket) }
  // Each ticket's eggs are set and moved in time to hatch on delivery day.
  claim every ticket in @tickets { rules.hatches_on_time(ticket) }

pub data DoesNotFit { ticket: Size }

// Books the tickets one by one. They keep their trays in a machine that's out of service.
pub fn Bookings.new(
  take machines: Map<Text, Machine>,
  take eggs: Map<Lot, Count>,
  tickets: [Ticket],
  take outages: Map<Text, Outage> = Map(),
) -> Bookings {
  claim succeeds == rules.keep_rules(old machines, old eggs, tickets)
  claim if succeeds {
    identical(result.machines, old machines)
      and identical(result.eggs, old eggs)
      and identical(result.tickets[..], tickets)
      and result.used_eggs.is_empty()
      and identical(result.outages, old outages)
  }

  var bookings = Bookings { machines, eggs, tickets: [] }
  for at, ticket in tickets {
    invariant identical(bookings.tickets[..], tickets[..at])
    invariant rules.keep_rules(bookings.machines, bookings.eggs, bookings.tickets)

    proof rules_allow_next(bookings, tickets, at)
    if not bookings.can_hold(ticket) { fail DoesNotFit { ticket: ticket.number } }
    bookings.tickets.push(ticket)
  }

  Bookings { ..bookings, outages }
}

// Books the open tickets again with other machines, so that a change can't take away what's
// promised.
pub fn Bookings.refit(edit self, take machines: Map<Text, Machine>) {
  rebooked = Bookings.new(machines, @eggs, @tickets, @outages)
  self = Bookings { ..rebooked, used_eggs: @used_eggs }
}

// A count of none means no eggs. It can be below the used eggs, but not what open tickets hold.
pub fn Bookings.set_egg_count(edit self, lot: Lot, count: Count?) {
  if @promised_eggs(lot) - @eggs_used(lot) > (count else 0) {
    holder = @tickets.last_where(ticket => ticket.eggs_from(lot.breed, lot.laid) > 0)
    fail DoesNotFit { ticket: holder?.number else panic("a ticket holds them") }
  }

  if count is some(given) { @eggs[lot] = given } else { _ = @eggs.swap_remove(lot) }
}

// Whether these are the same tickets, in the same trays.
pub spec fn differ_only_in_eggs(before: [Ticket], after: [Ticket]) -> Bool {
  before.size == after.size and every at in 0..after.size {
    identical(after[at], Ticket { ..before[at], eggs: after[at].eggs })
  }
}

pub spec fn Bookings.is_same_but_for_eggs(self, other: Bookings) -> Bool {
  differ_only_in_eggs(other.tickets, @tickets)
    and identical(@machines, other.machines)
    and identical(@used_eggs, other.used_eggs)
    and identical(@outages, other.outages)
}

// Whether one ticket's eggs from one day, and nothing else, have changed by this many.
pub spec fn Bookings.has_moved_eggs(
  self,
  before: Bookings,
  index: Size,
  laid: Day,
  count: Int,
) -> Bool {
  index < before.tickets.size
    and @is_same_but_for_eggs(before)
    and identical(@eggs, before.eggs)
    and (every at in 0..@tickets.size {
      at == index or identical(@tickets[at], before.tickets[at])
    })
    and @tickets[index].eggs.values().sum() == before.tickets[index].eggs.values().sum() + count
    and every lot: Lot {
      change = if lot == Lot { breed: @tickets[index].order.breed, laid } { count } else { 0 }
      eggs_of(@tickets[index], lot) == eggs_of(before.tickets[index], lot) + change
        and eggs_held(@tickets, lot) == eggs_held(before.tickets, lot) + change
    }
}

// Gives free eggs to the short ticket at this position.
pub fn Bookings.give_eggs(edit self, index: Size, laid: Day, count: Count) {
  proved require index < @tickets.size
  proved require rules.is_fit_to_set(laid, @tickets[index].schedule.set)
  proved require count <= rules.free_eggs(self, Lot { breed: @tickets[index].order.breed, laid })
  proved require count <= @tickets[index].eggs_lacking() and rules.has_all_places(@tickets[index])

  claim @has_moved_eggs(old self, index, laid, count)

  edit held = @tickets[index].eggs
  held[laid] = (held.get(laid) else 0) + count
}

// Frees some of the eggs that the ticket at this position holds. It keeps its trays.
pub fn Bookings.take_back_eggs(edit self, index: Size, laid: Day, count: Count) {
  proved require index < @tickets.size and count <= (@tickets[index].eggs.get(laid) else 0)

  claim @has_moved_eggs(old self, index, laid, -count)

  edit held = @tickets[index].eggs
  if count < held[laid] { held[laid] -= count } else { _ = held.swap_remove(laid) }
}

// Puts the ticket at this position into other trays, and frees those that it leaves.
pub fn Bookings.set_loads(edit self, index: Size, take loads: Map<Text, Load>) {
  proved require index < @tickets.size
  proved require rules.can_replace(self, @tickets[index], Ticket { ..@tickets[index], loads })

  @tickets[index].loads = loads
}

// With no outage, the machine is in service.
pub fn Bookings.set_outage(edit self, name: Str, outage: Outage?) {
  if outage is some(given) { @outages[name] = given } else { _ = @outages.swap_remove(name) }
}

pub fn Bookings.add(edit self, take ticket: Ticket) {
  claim succeeds == rules.can_book(old self, old ticket)
  claim never panics

  // A new order leaves the other tickets as they were, and makes no eggs or trays appear.
  claim identical(@tickets, if succeeds { old @tickets + [old ticket] } else { old @tickets })
  claim identical(@machines, old @machines) and identical(@eggs, old @eggs)

  if not @can_book(ticket) { fail DoesNotFit { ticket: ticket.number } }
  @tickets.push(ticket)
}

// Books a ticket again just as it was, in its place by number. Returns that position.
pub fn Bookings.reopen(edit self, take ticket: Ticket) -> Size {
  proved require rules.can_reopen(self, ticket)

  claim result < @tickets.size and identical(@tickets[result], old ticket)
  claim identical(@tickets.without(result), (old @tickets)[..])
  claim identical(self, Bookings { ..old self, tickets: @tickets })
  claim every lot: Lot {
    eggs_held(@tickets, lot) == eggs_held(old @tickets, lot) + eggs_of(old ticket, lot)
  }

  index = @tickets.find_where(other => other.number > ticket.number) else @tickets.size
  @tickets.insert(index, ticket)
  index
}

// Frees all that the ticket at this position holds.
pub fn Bookings.remove(edit self, index: Size) -> Ticket {
  require index < @tickets.size

  claim identical(@tickets[..], (old @tickets).without(index))
  claim identical(result, (old @tickets)[index])
  claim identical(@machines, old @machines) and identical(@eggs, old @eggs)

  @tickets.remove(index)
}

// Takes a hatched or lost ticket's eggs out of the store for good.
pub fn Bookings.use_up(edit self, ticket: Ticket) {
  claim every lot: Lot {
    @eggs_used(lot) == (old self).eggs_used(lot) + eggs_of(ticket, lot)
  }

  claim @is_same_but_for_used_eggs(old self)

  for laid, count in ticket.eggs {
    invariant every lot: Lot {
      @eggs_used(lot)
        == (old self).eggs_used(lot) + if _rest.has(lot.laid) { 0 } else { eggs_of(ticket, lot) }
    }

    @used_eggs.get_or_insert(Lot { breed: ticket.order.breed, laid }, 0) += count
  }
}

pub spec fn Bookings.is_same_but_for_used_eggs(self, other: Bookings) -> Bool {
  identical(self, Bookings { ..other, used_eggs: @used_eggs })
}
