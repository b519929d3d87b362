// Runs of random work, each of which is compared with the model after every step.
import random
import system { FakeDisk }
import ./bookings { Machine }
import ./breeds { Breed }
import ./model
import ./tickets { Span, Stage }
import ./trial { Refit, Step, Trial, pick }

with Fs, Disk, FileInfo, FileControl = FakeDisk.new()

test "every offer and refusal matches a plain model" (steps: List<Step>) {
  var trial = Trial.new()
  for step in steps.first_items(60) { trial.run(step) }
}

// Orders are the commonest, so that they compete for eggs and trays.
fn busy_step(edit rng: random.Rng) -> Step {
  breed = Breed.all[rng.below(Breed.all.size)]
  stage = Stage.all[rng.below(2)]
  (first, second, trays) = (rng.below(61), rng.below(61), rng.below(12) + 1)
  match rng.below(24) {
    0..=1 => :cancel(first)
    2..=4 => :record_hatch(first, second)
    5 => :enter_eggs(breed, first, second)
    6 => :add_machine(first, stage, trays, second % 12 + 1)
    7 => :change_machine(
      first,
      [Refit.trays(trays), :eggs_per_tray(trays), :stage(stage)][second % 3],
    )
    8 => :remove_machine(first)
    9..=12 => :add_batch(breed, first, second)
    13 => :remove_batch(first)
    14 => :restart
    15 => :wait(trays)
    else => :order(breed, first / 2, second)
  }
}

// Generated lists are too short to fill the machines, see a ticket through to its hatch, or give a
// breed more than five records.
test "the model agrees through a long, busy season" {
  var trial = Trial.new(), rng = random.new(each(0..12))
  for _ in 0..300 { trial.run(busy_step(edit rng)) }
  expect trial.model.tickets_written >= 10
  expect Breed.all.any(breed => trial.model.batches.count(batch => batch.breed == breed) > 5)
}

test "the model agrees when the date is set back, and a season is gone through again" {
  var trial = Trial.new(), rng = random.new(each(0..6))
  for _ in 0..3 {
    for _ in 0..60 { trial.run(busy_step(edit rng)) }
    for _ in 0..5 { trial.run(:wait(12)) }
    for which in 0..9 { trial.run(:record_hatch(which, 20)) }
    trial.run(:set_date_back(60))
  }

  expect not trial.model.used.is_empty()
}

test "the model agrees when machines keep breaking down" {
  var trial = Trial.new(), rng = random.new(each(0..6))
  for _ in 0..60 {
    for _ in 0..4 { trial.run(busy_step(edit rng)) }
    trial.run(:set_outage(rng.below(61), if rng.below(6) == 0 { none } else { rng.below(40) }))
  }

  expect trial.model.tickets_written >= 10
}

test "the model agrees when batches keep being lost, and egg counts cut" {
  var trial = Trial.new(), rng = random.new(each(0..6)), was_short = false
  for _ in 0..60 {
    for _ in 0..3 { trial.run(busy_step(edit rng)) }
    trial.run(:record_loss(rng.below(61)))

    // These eggs are about when an open ticket is set.
    ticket = pick(trial.model.open, rng.below(61)) else continue
    days_ahead = (ticket.schedule.set - rng.below(9) - trial.today).clamp(0, 60)
    trial.run(:enter_eggs(ticket.order.breed, days_ahead, rng.below(14)))
    if trial.model.open.any(other => model.is_short(other)) { was_short = true }
  }

  expect was_short
  expect trial.real.closed.any(entry => entry.outcome is :lost)
}

test "the model agrees when batches keep leaving broken machines, and the date goes back" {
  var trial = Trial.new(), rng = random.new(each(0..8)), most_late = 0
  trial.add_machine("Spare", Machine { stage: :setter, trays: 5, eggs_per_tray: 6 })
  for _ in 0..40 {
    trial.run(busy_step(edit rng))
    trial.run(:order(Breed.all[rng.below(Breed.all.size)], rng.below(50), rng.below(16)))
    trial.run(if rng.below(8) == 0 { :set_date_back(rng.below(20)) } else { :wait(2) })
    trial.run(:set_outage(rng.below(61), rng.below(8) + 3))
    for which in 0..trial.model.open.size { trial.run(:switch(which)) }
    trial.run(:restart)
    for ticket in trial.model.open {
      for _, load in ticket.loads { most_late = max(most_late, load.late.size) }
    }
  }

  expect most_late >= 1
}

test "the model agrees when tickets keep being canceled and reopened" {
  var trial = Trial.new(), rng = random.new(each(0..8)), reopened = 0, refused = 0
  for _ in 0..40 {
    trial.run(:order(Breed.all[rng.below(Breed.all.size)], rng.below(40), rng.below(30)))
    trial.run(:cancel(rng.below(61)))
    trial.run(busy_step(edit rng))
    trial.run(match rng.below(5) {
      0 => :set_outage(rng.below(61), rng.below(20))
      1 => :switch(rng.below(61))
      2 => :record_loss(rng.below(61))
      3 => :set_date_back(rng.below(5))
      else => :enter_eggs(Breed.all[rng.below(Breed.all.size)], rng.below(12), rng.below(20))
    })

    for number in trial.model.canceled.keys() {
      if rng.below(2) == 0 { continue }
      trial.run(:reopen(number - 1))
      if trial.model.canceled.has(number) { refused += 1 } else { reopened += 1 }
    }

    trial.run(:reopen(rng.below(61)))
  }

  expect reopened >= 5 and refused >= 5
}

test "the model agrees when short batches leave broken machines, and then more eggs turn up" {
  var trial = Trial.new(), rng = random.new(each(0..8))
  trial.add_machine("Spare", Machine { stage: :setter, trays: 5, eggs_per_tray: 6 })
  for _ in 0..25 {
    trial.run(:order(Breed.all[rng.below(Breed.all.size)], rng.below(40), rng.below(16)))
    ticket = trial.model.open.last() else continue
    (breed, set) = (ticket.order.breed, ticket.schedule.set)
    trial.enter_eggs(breed, Span { first: set - 7, last: set }, rng.below(4))
    trial.today = set + rng.below(3)
    trial.set_outage(ticket.loads.keys()[rng.below(ticket.loads.size)], none)
    for which in 0..trial.model.open.size { trial.run(:switch(which)) }
    trial.run(:restart)
    trial.run(:set_date_back(rng.below(12)))
    trial.enter_eggs(breed, Span { first: set - 7, last: set }, 12)
    trial.run(busy_step(edit rng))
    trial.run(if rng.below(2) == 0 { :cancel(rng.below(61)) } else { :record_loss(rng.below(61)) })
    trial.run(:reopen(rng.below(61)))
    for name, _ in copy trial.model.back_on { trial.set_outage(name, trial.today) }
  }

  expect not trial.model.reduced.is_empty()
}

test "the model agrees when eggs are entered too late for short tickets, and the date goes back" {
  var trial = Trial.new(), rng = random.new(each(0..6))
  for _ in 0..20 {
    trial.run(:order(Breed.all[rng.below(Breed.all.size)], rng.below(30), rng.below(40)))
    ticket = pick(trial.model.open, rng.below(61)) else continue
    (breed, set) = (ticket.order.breed, ticket.schedule.set)
    trial.enter_eggs(breed, Span { first: set - 7, last: set }, rng.below(3))
    trial.today = set + 1
    trial.enter_eggs(breed, Span { first: set - rng.below(8), last: set + 1 }, 12)
    trial.run(:set_date_back(rng.below(60)))
    trial.run(busy_step(edit rng))
  }

  expect trial.top_ups >= 3
}
