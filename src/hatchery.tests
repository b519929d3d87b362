import ./bookings { Obstacle }

// It has room for 1,000 eggs at each stage, and 500 Pekin eggs on each of days 100 and 101.
fn small_hatchery() -> Hatchery {
  var hatchery = Hatchery.new()
  hatchery.add_machine("Big", Machine { stage: :setter, trays: 10, eggs_per_tray: 100 })
  hatchery.add_machine("H", Machine { stage: :hatcher, trays: 10, eggs_per_tray: 100 })
  hatchery.enter_eggs(:pekin, Span { first: 100, last: 101 }, 500, today: 100)
  hatchery
}

fn Hatchery.offer(self, ducklings: Count) -> Ticket? {
  @quote(Order { farmer: "Somchai", breed: :pekin, ducklings, wanted: 129 }, today: 100).offer
}

// Its one ticket takes all the eggs, which are set on day 101.
fn full_hatchery() -> Hatchery {
  var hatchery = small_hatchery()
  hatchery.book(hatchery.offer(700) else panic("it fits"), today: 100)
  hatchery
}

fn batch_of(hatch_day: Day, hatched: Int) -> Batch {
  Batch { breed: :pekin, hatch_day, set: 1000, fertile: 900, hatched }
}

test "canceling frees the eggs and space, but not the ticket's number" {
  var hatchery = full_hatchery()
  expect hatchery.offer(1) is none
  hatchery.cancel(1, today: 101)
  expect hatchery.offer(700)?.number == 2 and hatchery.closed[0].outcome == :canceled
}

test "a ticket can't be canceled once its eggs are in the setter" {
  var hatchery = full_hatchery()
  expect hatchery.cancel(1, today: 102) fails :already_set
  expect hatchery == full_hatchery()
}

test "an offer that's left until its set day has passed isn't booked" {
  var hatchery = small_hatchery()
  expect hatchery.book(hatchery.offer(1) else panic("it fits"), today: 102) fails :set_day_passed
}

test "a hatch is recorded from delivery day on" {
  var hatchery = full_hatchery()
  expect hatchery.record_hatch(1, batch_of(128, 650), today: 128) fails :not_hatched_yet
  hatchery.record_hatch(1, batch_of(129, 650), today: 129)
  expect hatchery.bookings.tickets.is_empty() and hatchery.batches == [batch_of(129, 650)]
  expect hatchery.closed[0].outcome == :hatched(650)
}

test "ducklings may have hatched early, but not by the day that their eggs were set" {
  var hatchery = full_hatchery()
  expect hatchery.record_hatch(1, batch_of(101, 650), today: 129) fails :hatched_too_soon(101)
  hatchery.record_hatch(1, batch_of(128, 650), today: 129)
  expect hatchery.batches == [batch_of(128, 650)]
}

test "a batch can be lost from its set day on, which frees its trays but never its eggs" {
  var hatchery = full_hatchery()
  expect hatchery.record_loss(1, today: 100) fails :not_set_yet
  hatchery.record_loss(1, today: each(101, 129, 500))
  expect hatchery.offer(1) is none and hatchery.batches.is_empty()
  hatchery.enter_eggs(:pekin, Span { first: 99, last: 99 }, 1000, today: 100)
  expect hatchery.offer(700)?.number == 2
}

test "a batch record changes later offers" {
  var hatchery = small_hatchery()
  expect hatchery.add_batch(batch_of(101, 500), today: 100) fails :not_hatched_yet
  hatchery.add_batch(batch_of(90, 0), today: 100)
  expect hatchery.offer(1) fails :nothing_hatched
  hatchery.add_batch(batch_of(80, 500), today: 100)
  expect hatchery.offer(100)?.eggs_for(:setter) == 400
  hatchery.remove_batch(1)
  expect hatchery.offer(100)?.eggs_for(:setter) == 200
}

test "eggs that are set, and machines that are promised, can't be taken away" {
  var hatchery = full_hatchery()
  smaller = Machine { stage: :setter, trays: 9, eggs_per_tray: 100 }
  expect hatchery.enter_eggs(
    :pekin,
    Span { first: 101, last: 105 },
    499,
    today: 102,
  ) fails :promised_to(1)
  expect hatchery.change_machine("Big", smaller) fails :promised_to(1)
  expect hatchery.remove_machine("H") fails :promised_to(1)
  expect hatchery.add_machine("BIG", smaller) fails :name_taken
  expect hatchery == full_hatchery()
}

// Three tickets of 300 eggs each, set on days 101, 102 and 102. The second has 200 eggs from
// day 100.
fn three_tickets() -> Hatchery {
  var hatchery = small_hatchery()
  for wanted in [129, 130, 130] {
    order = Order { farmer: "Somchai", breed: :pekin, ducklings: 210, wanted }
    hatchery.book(hatchery.quote(order, 100).offer else panic("it fits"), today: 100)
  }

  hatchery
}

fn Hatchery.enter(edit self, day: Day, count: Int, today: Day) {
  @enter_eggs(:pekin, Span { first: day, last: day }, Count.of(count), today)
}

// By ticket number.
fn Hatchery.lacking(self) -> List<Int> {
  @bookings.tickets.sorted_by(ticket => ticket.number).map(ticket => ticket.eggs_lacking())
}

test "the highest number gives up eggs first, and the lowest gets them first, in any file's order" {
  booked = three_tickets().bookings
  open = each(booked.tickets, booked.tickets.reversed())
  var hatchery = Hatchery.restore(Bookings.new(booked.machines, booked.eggs, open), [], [])
    else panic("the numbers are the same")
  hatchery.enter(101, 150, today: 100)
  expect hatchery.lacking() == [0, 0, 250]
  hatchery.enter(100, 0, today: 100)
  expect hatchery.lacking() == [300, 200, 250]
  hatchery.enter(99, 350, today: 100)
  expect hatchery.lacking() == [0, 150, 250]

  // These are too old for the last two.
  hatchery.enter(94, 900, today: 100)
  expect hatchery.lacking() == [0, 150, 250]
}

test "the eggs of a set or a lost ticket count first, whatever its number" {
  var hatchery = three_tickets()
  hatchery.record_loss(3, today: 102)
  hatchery.enter(101, 310, today: 102)
  expect hatchery.lacking() == [0, 90]
  expect hatchery.enter(100, 299, today: 102) fails :promised_to(1)
  hatchery.enter(100, 300, today: 102)
  expect hatchery.lacking() == [0, 290]
}

test "a canceled ticket's eggs go to the lowest short ticket that isn't set" {
  var hatchery = three_tickets()
  hatchery.enter(100, 200, today: 100)
  expect hatchery.lacking() == [0, 200, 0]
  hatchery.enter(101, 450, today: 100)
  hatchery.enter(100, 100, today: 100)
  expect hatchery.lacking() == [100, 200, 50]
  (today, lacking) = each((101, [0, 50]), (102, [100, 0]))
  hatchery.cancel(3, today)
  expect hatchery.lacking() == lacking
}

test "a run of egg counts is refused whole if one day's is too low" {
  var hatchery = three_tickets()
  expect hatchery.enter_eggs(
    :pekin,
    Span { first: 99, last: 101 },
    299,
    today: 102,
  ) fails :promised_to(1)
  expect hatchery == three_tickets()
}

test "a machine that's out stays out when it's edited, but not when it's removed and added again" {
  var hatchery = small_hatchery()
  machine = Machine { stage: :setter, trays: 20, eggs_per_tray: 100 }
  hatchery.set_outage("Big", :until_further_notice, today: 100)
  hatchery.change_machine("Big", machine)
  expect hatchery.offer(1) is none
  hatchery.remove_machine("Big")
  hatchery.add_machine("Big", machine)
  expect hatchery.offer(1) is not none
}

// Its one ticket, which had all the eggs and setter trays, is canceled.
fn after_a_cancel() -> Hatchery {
  var hatchery = full_hatchery()
  hatchery.cancel(1, today: 100)
  hatchery
}

fn Hatchery.refuses_to_reopen(edit self, obstacle: Obstacle) {
  before = copy self
  expect @reopen(1, today: 100) fails :cannot_reopen(found) and found == obstacle
  expect self == before
}

test "a canceled ticket comes back as it was, up to and including its set day" {
  var hatchery = after_a_cancel()
  expect hatchery.reopen(1, today: 102) fails :too_late_to_reopen(101)
  hatchery.reopen(1, today: each(50, 100, 101))
  expect hatchery == full_hatchery()
  expect hatchery.reopen(each(0..3), today: 100) fails :not_canceled
}

test "a short ticket that's reopened takes the free eggs before a new order can" {
  var hatchery = full_hatchery()
  hatchery.enter(101, 400, today: 100)
  hatchery.cancel(1, today: 100)
  (entered, lacking, free) = each((0, 100, 0), (60, 40, 0), (130, 0, 30))
  hatchery.enter(99, entered, today: 100)
  hatchery.reopen(1, today: 100)
  expect hatchery.lacking() == [lacking]
  expect hatchery.bookings.free_eggs(Lot { breed: :pekin, laid: 99 }) == free

  // It keeps its own, though the new ones are older.
  eggs = hatchery.bookings.tickets[0].eggs
  expect eggs[100] == 500 and eggs[101] == 400
}

test "a hatched or lost ticket isn't reopened, even if the date goes back and there's room" {
  var hatchery = full_hatchery()
  if each(true, false) {
    hatchery.record_hatch(1, batch_of(129, 650), today: 129)
  } else {
    hatchery.record_loss(1, today: 101)
  }

  hatchery.enter_eggs(:pekin, Span { first: 100, last: 101 }, 5000, today: 100)
  expect hatchery.reopen(1, today: 100) fails :not_canceled
}

test "a ticket isn't reopened if one of its eggs is on an open or a lost ticket" {
  var hatchery = after_a_cancel()
  hatchery.book(hatchery.offer(1) else panic("it fits"), today: 100)
  if each(true, false) { hatchery.record_loss(2, today: 101) }
  hatchery.refuses_to_reopen(:eggs_taken(100, 500, 498))
}

test "a ticket isn't reopened if its eggs' count was cut, though other eggs would do" {
  var hatchery = after_a_cancel()
  hatchery.enter(99, 5000, today: 100)
  hatchery.enter(101, 499, today: 100)
  hatchery.refuses_to_reopen(:eggs_taken(101, 500, 499))
}

test "a ticket isn't reopened if canceling it gave its eggs to a short ticket" {
  var hatchery = three_tickets()
  hatchery.enter(101, 390, today: 100)
  hatchery.cancel(1, today: 100)
  hatchery.refuses_to_reopen(:eggs_taken(100, 300, 290))
}

test "a ticket isn't reopened while another has one of its trays, if only for a day" {
  var hatchery = after_a_cancel()
  hatchery.enter(126, 10, today: 100)
  order = Order { farmer: "Malee", breed: :pekin, ducklings: 1, wanted: 154 }
  hatchery.book(hatchery.quote(order, 100).offer else panic("it fits"), today: 100)
  hatchery.refuses_to_reopen(:trays_taken("Big"))
  hatchery.cancel(2, today: 100)
  hatchery.reopen(1, today: 100)
}

test "a ticket isn't reopened if its machine is gone, or no longer holds it" {
  var hatchery = after_a_cancel()
  (machine, obstacle) = each<(Machine?, Obstacle)>(
    (none, :machine_changed("Big")),
    (Machine { stage: :hatcher, trays: 10, eggs_per_tray: 100 }, :machine_changed("Big")),
    (Machine { stage: :setter, trays: 99, eggs_per_tray: 99 }, :machine_changed("Big")),
    (Machine { stage: :setter, trays: 9, eggs_per_tray: 999 }, :trays_taken("Big")),
  )
  hatchery.remove_machine("Big")
  if machine is some(changed) { hatchery.add_machine("Big", changed) }
  hatchery.refuses_to_reopen(obstacle)
}

test "a ticket isn't reopened if its machine is still out on the day that the eggs go in" {
  var hatchery = after_a_cancel()
  (name, first_day) = each(("Big", 101), ("H", 126))
  hatchery.set_outage(name, each(Outage.until_further_notice, :back_on(first_day + 1)), today: 100)
  hatchery.refuses_to_reopen(:machine_out(name))
  hatchery.set_outage(name, :back_on(first_day), today: 100)
  hatchery.reopen(1, today: 100)
}

test "a ticket isn't reopened if a damaged file gave it the wrong days or too many eggs" {
  var entry = after_a_cancel().closed[0]
  if each(true, false) { entry.ticket.schedule.delivery += 1 } else { entry.ticket.eggs[99] = 1 }
  var hatchery =
    Hatchery.restore(small_hatchery().bookings, [], [entry]) else panic("it's number 1")
  hatchery.refuses_to_reopen(:wrong_plan)
}
