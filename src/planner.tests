// Each machine is a name, a stage and a tray count, with ten eggs to a tray. Each lot is a day and
// a count of Pekin eggs.
fn hatchery(machines: [(Str, Stage, Count)], lots: [(Day, Count)]) -> Bookings {
  var by_name = Map<Text, Machine>(), eggs = Map<Lot, Count>()
  for (name, stage, trays) in machines {
    by_name[name] = Machine { stage, trays, eggs_per_tray: 10 }
  }

  for (laid, count) in lots { eggs[Lot { breed: :pekin, laid }] = count }
  Bookings.new(by_name, eggs, [])
}

// Asks on day 100 for Pekins. Of their eggs, 80% are fertile and half hatch.
fn request_for(ducklings: Count, wanted: Day) -> Request {
  Request {
    order: Order { farmer: "Somchai", breed: :pekin, ducklings, wanted },
    rates: Rates { set: 100, fertile: 80, hatched: 50, batches: 1 },
    today: 100,
  }
}

fn Ticket.placement(self) -> Text {
  @loads.map((name, load) => "{load.eggs} in {load.trays} of {name}").join(", ")
}

test "the oldest eggs that are still fresh go first" {
  bookings =
    hatchery([("S", :setter, 9), ("H", :hatcher, 9)], [(101, 30), (92, 30), (100, 30), (93, 30)])
  expect write_ticket(bookings, request_for(20, 128), 128, 1).eggs
    == Map.of_pairs([(93, 30), (100, 10)])
}

test "a batch stays in one machine if it can, and is split if it can't" {
  bookings = hatchery(
    [("A", :setter, 2), ("B", :setter, 5), ("C", :setter, 6), ("H", :hatcher, 9)],
    [(100, 500)],
  )
  expect write_ticket(bookings, request_for(21, 128), 128, 1).placement()
    == "42 in 5 of B, 34 in 4 of H"
  expect write_ticket(bookings, request_for(36, 128), 128, 1).placement()
    == "60 in 6 of C, 12 in 2 of A, 58 in 6 of H"
}

test "each shortage is named" {
  bookings = hatchery([("S", :setter, 5), ("H", :hatcher, 3)], [(100, 45)])
  expect shortages(bookings, request_for(18, 128), 128) == []
  expect shortages(bookings, request_for(18, 127), 127) == [:time]
  expect shortages(bookings, request_for(19, 128), 128) == [:space(:hatcher, 31, 30)]
  expect shortages(bookings, request_for(26, 128), 128)
    == [:eggs(52, 45), :space(:setter, 52, 50), :space(:hatcher, 42, 30)]
}

test "a setter needs room on every day of the stage, and not just the first" {
  var bookings = hatchery(
    [("A", :setter, 1), ("B", :setter, 1), ("H", :hatcher, 9)],
    [(100, 10), (115, 10), (125, 10)],
  )
  for number, delivery in [128, 153] {
    bookings.add(write_ticket(bookings, request_for(5, delivery), delivery, number))
  }

  // A is free only from day 126, and B only until day 124.
  expect shortages(bookings, request_for(5, 143), 143) == [:space(:setter, 10, 0)]
}

test "the nearest day may be earlier, but a tie goes to the later one" {
  // These eggs serve deliveries on days 128 to 135, and 141 to 148.
  bookings = hatchery([("S", :setter, 9), ("H", :hatcher, 9)], [(113, 10), (100, 10)])
  offers =
    [50, 130, 137, 138, 139, 2_000_000].map(day => nearest_day(bookings, request_for(5, day)))
  expect offers == [some(128), some(130), some(135), some(141), some(141), some(148)]
}

test "no day is offered for an order that never fits" {
  bookings = hatchery([("S", :setter, 9), ("H", :hatcher, 9)], [(100, 10)])
  expect nearest_day(bookings, request_for(6, 128)) is none
  expect nearest_day(hatchery([], []), request_for(1, 128)) is none
}
