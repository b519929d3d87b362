// An order, and the work ticket that says how to fill it.
import ./breeds { Breed, former_times }
import ./days { Day }
import ./rates { Count, Rates }
import ./rules

pub data Order { farmer: Text, breed: Breed, ducklings: Count, wanted: Day }

// Eggs spend weeks in a setter, and their last days in a hatcher.
pub table Stage | title: Str {
  setter        | "Setter"
  hatcher       | "Hatcher"
}

pub fn Order.eggs_for(self, stage: Stage, rates: Rates) -> Size {
  match stage {
    :setter => rates.eggs_to_set(@ducklings)
    :hatcher => rates.eggs_to_move(@ducklings)
  }
}

// Both ends are included.
pub data Span { first: Day, last: Day } where first <= last

// The days on which eggs are set, are moved to a hatcher, and go out as ducklings.
pub data Schedule { set: Day, move: Day, delivery: Day } where set < move < delivery

// Counts backward from a delivery. Returns none if the eggs would have had to be set before today.
pub fn Schedule.for_delivery(delivery: Day, breed: Breed, today: Day) -> Schedule? {
  claim (result is none) == (delivery - today < breed.incubation_days)
  claim if result is some(schedule) {
    schedule.delivery == delivery
      and schedule.set >= today
      and schedule.set + breed.incubation_days == delivery
      and schedule.move + breed.hatcher_days == delivery
  }

  set = delivery - breed.incubation_days
  if set < today { return none }
  Schedule { set, move: delivery - breed.hatcher_days, delivery }
}

// A tray has to be washed, so it stays taken on the day that it's emptied.
pub fn Schedule.days_in(self, stage: Stage) -> Span {
  claim result.first == if stage is :setter { @set } else { @move }
  claim result.last == if stage is :setter { @move } else { @delivery }

  match stage {
    :setter => Span { first: @set, last: @move }
    :hatcher => Span { first: @move, last: @delivery }
  }
}

// Eggs that are stored for longer than this hatch poorly.
pub const max_storage_days = 7

// Trays that eggs were switched into after their stage had begun. Before that day, they may have
// been another batch's.
pub data LateTrays { from: Day, trays: Count }

// The part of a batch that goes into one machine. Its trays are whole ones, which it doesn't share.
// `trays` includes the late ones.
pub data Load { stage: Stage, trays: Count, eggs: Size, late: List<LateTrays> = [] }
  where late.sum(part => i128(part.trays)) <= trays

pub data Ticket {
  number: Size,
  order: Order,
  // These two are kept, so that later records or a change to a breed don't alter a promise.
  rates: Rates,
  schedule: Schedule,
  // How many eggs to take from the store, by the day that they were laid. A short ticket has fewer
  // than its order needs.
  eggs: Map<Day, Count>,
  // By the machine's name.
  loads: Map<Text, Load>,
}

pub fn Ticket.eggs_for(self, stage: Stage) -> Size { @order.eggs_for(stage, @rates) }

// A ticket is set once its set day has passed.
pub fn Ticket.is_set(self, today: Day) -> Bool { today > @schedule.set }

// The list asks this of every ticket at every key, so it doesn't copy the counts to add them.
pub fn Ticket.egg_count(self) -> Int {
  claim result == @eggs.values().sum()

  var total = 0
  for _, count in @eggs { total += count }
  total
}

// The eggs that it has, or for the hatcher, their fertile share.
pub fn Ticket.eggs_at(self, stage: Stage) -> Size {
  match stage {
    :setter => @egg_count()
    :hatcher => @rates.fertile_from(@egg_count())
  }
}

// A ticket that was switched with fewer eggs than planned gave up the places for the rest.
pub fn Ticket.has_all_places(self) -> Bool {
  claim result == rules.has_all_places(self)

  @eggs_placed(:setter) >= @eggs_for(:setter) and @eggs_placed(:hatcher) >= @eggs_for(:hatcher)
}

pub fn Ticket.eggs_lacking(self) -> Int { @eggs_for(:setter) - @egg_count() }

pub fn Ticket.is_short(self) -> Bool { @eggs_lacking() > 0 }

pub fn Ticket.trays_in(self, machine: Str, day: Int) -> Int {
  if not @schedule.set <= day <= @schedule.delivery { return 0 }
  load = @loads.get(machine) else return 0
  span = @schedule.days_in(load.stage)
  if not span.first <= day <= span.last { return 0 }
  load.trays - Int(load.late.sum(part => if day < part.from { i128(part.trays) } else { 0 }))
}

pub fn Ticket.eggs_from(self, breed: Breed, laid: Day) -> Int {
  if breed == @order.breed { @eggs.get(laid) else 0 } else { 0 }
}

// Whether the ticket has all the eggs that its order needs, all of them fresh, and a place for each
// at both stages.
pub fn Ticket.is_complete(self) -> Bool { @is_planned() and not @is_short() }

// Whether it's complete, apart from any eggs that it lacks, and the places for those.
pub fn Ticket.is_planned(self) -> Bool {
  @eggs_lacking() >= 0
    and @eggs.all((laid, _) => 0 <= @schedule.set - laid <= max_storage_days)
    and @eggs_at(:setter) <= @eggs_placed(:setter) <= @eggs_for(:setter)
    and @eggs_at(:hatcher) <= @eggs_placed(:hatcher) <= @eggs_for(:hatcher)
}

// Whether the ticket's days are as far apart as its breed's are, or once were.
pub fn Ticket.has_breeds_times(self) -> Bool {
  breed = @order.breed
  times = (breed, @schedule.delivery - @schedule.set, @schedule.delivery - @schedule.move)
  times == (breed, breed.incubation_days, breed.hatcher_days) or former_times.has(times)
}

// A file can give any number for each load, so an Int could overflow.
fn Ticket.eggs_placed(self, stage: Stage) -> i128 {
  @loads.values().sum(load => if load.stage == stage { i128(load.eggs) } else { 0 })
}
