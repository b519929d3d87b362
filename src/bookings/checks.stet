// Counts what's free, and checks a ticket against it. Nothing here changes the bookings.
// A function that has a spec of the same name in rules.stet is proved to agree with it.
part of bookings

pub fn Bookings.eggs_used(self, lot: Lot) -> EggTotal { @used_eggs.get(lot) else 0 }

// Counts the eggs on open, hatched and lost tickets. That can be more than were entered, if the
// count was cut later, or an earlier release promised them twice.
pub fn Bookings.promised_eggs(self, lot: Lot) -> i128 {
  claim result == eggs_held(@tickets, lot) + @eggs_used(lot) and result >= 0
  claim never panics

  prove every n in 0..=@tickets.size {
    0 <= eggs_held(@tickets[..n], lot) <= eggs_held(@tickets, lot)
  }

  prove eggs_held(@tickets, lot) <= rates.max_count

  @tickets.sum(ticket => ticket.eggs_from(lot.breed, lot.laid)) + @eggs_used(lot)
}

pub fn Bookings.free_eggs(self, lot: Lot) -> Int {
  claim result == rules.free_eggs(self, lot)
  claim 0 <= result <= (@eggs.get(lot) else 0)
  claim never panics

  Int(max(0, (@eggs.get(lot) else 0) - @promised_eggs(lot)))
}

pub fn Bookings.trays_held(self, name: Str, day: Int) -> Int {
  claim result == rules.trays_held(@tickets, name, day)
  claim never panics

  prove every n in 0..=@tickets.size {
    0 <= rules.trays_held(@tickets[..n], name, day) <= rules.trays_held(@tickets, name, day)
  }

  prove rules.trays_held(@tickets, name, day) <= rates.max_count

  @tickets.sum(ticket => ticket.trays_in(name, day))
}

// Returns the most trays that are booked on any of these days.
fn Bookings.peak_trays(self, name: Str, span: Span) -> Int {
  claim result == rules.peak_trays(@tickets, name, span.first, span.last)
  claim 0 <= result <= (@machines.get(name)?.trays else 0)
  claim never panics

  var peak = @trays_held(name, span.last)
  for day in span.first..span.last {
    invariant every other in span.first..day { rules.trays_held(@tickets, name, other) <= peak }
    invariant rules.trays_held(@tickets, name, span.last) <= peak

    peak = max(peak, @trays_held(name, day))
  }

  peak
}

// Returns how many trays a new ticket could have on all of these days.
pub fn Bookings.free_trays(self, name: Str, span: Span) -> Int {
  claim result == rules.free_trays(self, name, span)
  claim 0 <= result <= (@machines.get(name)?.trays else 0)
  claim never panics

  if @outage_on(name, span.first) is not none { return 0 }
  (@machines.get(name)?.trays else 0) - @peak_trays(name, span)
}

// Returns none if the machine is in service on this day.
pub fn Bookings.outage_on(self, name: Str, day: Int) -> Outage? {
  claim result == if rules.is_in_service(self, name, day) { none } else { @outages.get(name) }

  outage = try @outages.get(name)
  if outage is :back_on(back) and day >= back { none } else { outage }
}

// Whether an open ticket holds trays in the machine on a day when that's out. The days before
// `from`, which is usually today, don't count.
pub fn Bookings.is_affected(self, ticket: Ticket, name: Str, from: Day) -> Bool {
  claim result == any day: Int {
    day >= from and trays_of(ticket, name, day) > 0 and not rules.is_in_service(self, name, day)
  }

  load = ticket.loads.get(name) else return false
  span = ticket.schedule.days_in(load.stage)
  for day in max(from, span.first)..span.last + 1 {
    if ticket.trays_in(name, day) > 0 { return @outage_on(name, day) is not none }
  }

  false
}

pub fn Bookings.is_affected_anywhere(self, ticket: Ticket, today: Day) -> Bool {
  @outages.any((name, _) => @is_affected(ticket, name, today))
}

// Returns the numbers of the tickets that this machine's outage affects.
pub fn Bookings.affected_by(self, name: Str, today: Day) -> List<Size> {
  claim every number: Size {
    result.has(number) == any ticket in @tickets {
      ticket.number == number and @is_affected(ticket, name, today)
    }
  }

  @tickets.filter_map(ticket => if @is_affected(ticket, name, today) {
    ticket.number
  } else {
    none
  })
}

pub fn Bookings.can_book(self, ticket: Ticket) -> Bool {
  claim result == rules.can_book(self, ticket)
  claim never panics

  ticket.is_complete()
    and ticket.has_breeds_times()
    and @obstacle_to_taking_eggs(ticket) is none
    and @has_own_trays(ticket)
    and @can_take_trays(ticket)
}

fn Bookings.can_hold(self, ticket: Ticket) -> Bool {
  claim result == rules.can_hold(self, ticket)
  claim never panics

  ticket.is_planned()
    and ticket.has_breeds_times()
    and @obstacle_to_taking_eggs(ticket) is none
    and @has_own_trays(ticket)
    and ticket.loads.all((name, _) => @has_trays_each_day(ticket, name))
}

// Why a ticket can't have the eggs and trays that it once had.
pub type Obstacle =
  | wrong_plan
  | eggs_taken(laid: Day, needed: Count, free: Int)
  | machine_changed(name: Text)
  | machine_out(name: Text)
  | trays_taken(name: Text)

// Returns the first that it finds.
pub fn Bookings.obstacle_to_reopening(self, ticket: Ticket) -> Obstacle? {
  claim (result is none) == rules.can_reopen(self, ticket)

  // A closed ticket isn't checked when its file is read.
  if not (ticket.is_planned() and ticket.has_breeds_times()) { return :wrong_plan }
  @obstacle_to_taking_eggs(ticket) else @obstacle_in_machines(ticket)
}

fn Bookings.obstacle_to_taking_eggs(self, ticket: Ticket) -> Obstacle? {
  claim (result is none) == rules.can_take_eggs(self, ticket)

  for laid, count in ticket.eggs {
    free = @free_eggs(Lot { breed: ticket.order.breed, laid })
    if free < count { return :eggs_taken(laid, count, free) }
  }

  none
}

fn Bookings.obstacle_in_machines(self, ticket: Ticket) -> Obstacle? {
  claim (result is none)
    == (@has_own_trays(ticket)
      and rules.avoids_outages(ticket, self)
      and ticket.loads.all((name, _) => @has_trays_each_day(ticket, name)))

  for name, load in ticket.loads {
    if not @has_machine_for(ticket, name, load) { return :machine_changed(name) }
    if @is_out_on_its_days(ticket, name) { return :machine_out(name) }
    if not @has_trays_each_day(ticket, name) { return :trays_taken(name) }
  }

  none
}

// Every day on which it holds trays counts, whatever the date, and none is before its set day.
fn Bookings.is_out_on_its_days(self, ticket: Ticket, name: Str) -> Bool {
  @is_affected(ticket, name, from: ticket.schedule.set)
}

fn Bookings.has_own_trays(self, ticket: Ticket) -> Bool {
  claim result == rules.has_own_trays(ticket, @machines)

  ticket.loads.all((name, load) => @has_machine_for(ticket, name, load))
}

fn Bookings.has_machine_for(self, ticket: Ticket, name: Str, load: Load) -> Bool {
  machine = @machines.get(name) else return false
  machine.stage == load.stage
    and load.eggs <= load.trays * machine.eggs_per_tray
    and load.late.all(part => part.from <= ticket.schedule.days_in(load.stage).last)
}

fn Bookings.can_take_trays(self, ticket: Ticket) -> Bool {
  claim result == rules.can_take_trays(self, ticket)

  ticket.loads.all((name, load) => {
    load.late.is_empty() and load.trays <= @free_trays(name, ticket.schedule.days_in(load.stage))
  })
}

// A ticket that was switched may hold fewer trays on some days of a stage than on others.
fn Bookings.has_trays_each_day(self, ticket: Ticket, name: Str) -> Bool {
  claim result == every day: Int {
    rules.trays_held(@tickets, name, day) + trays_of(ticket, name, day)
      <= (@machines.get(name)?.trays else 0)
  }

  load = ticket.loads.get(name) else return true
  span = ticket.schedule.days_in(load.stage)
  trays = @machines.get(name)?.trays else 0
  for day in span.first..span.last + 1 {
    if @trays_held(name, day) + ticket.trays_in(name, day) > trays { return false }
  }

  true
}
