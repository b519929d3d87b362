// A made-up hatchery, for trying the program out.
import ./bookings { Machine }
import ./breeds { Breed }
import ./days { Day }
import ./hatchery { Hatchery }
import ./rates { Batch, Count }
import ./tickets { Order, Span }

const daily_eggs: [(Breed, Count)] = [
  (:khaki_campbell, 600),
  (:pak_nam, 250),
  (:pekin, 400),
  (:muscovy, 120),
]

pub fn hatchery_on(today: Day) -> Hatchery {
  var made = Hatchery.new()
  made.add_machine("Setter A", Machine { stage: :setter, trays: 48, eggs_per_tray: 126 })
  made.add_machine("Setter B", Machine { stage: :setter, trays: 24, eggs_per_tray: 126 })
  made.add_machine("Hatcher A", Machine { stage: :hatcher, trays: 24, eggs_per_tray: 100 })
  for (breed, count) in daily_eggs {
    made.enter_eggs(breed, Span { first: today - 7, last: today + 59 }, count, today)
  }

  for batch in [
    Batch {
      breed: :khaki_campbell,
      hatch_day: today - 20,
      set: 2000,
      fertile: 1790,
      hatched: 1440,
    },
    Batch { breed: :pekin, hatch_day: today - 12, set: 1200, fertile: 1030, hatched: 820 },
    Batch { breed: :khaki_campbell, hatch_day: today - 6, set: 1500, fertile: 1310, hatched: 1020 },
  ] {
    made.add_batch(batch, today)
  }

  for order in [
    Order { farmer: "Somchai", breed: :khaki_campbell, ducklings: 1500, wanted: today + 30 },
    Order { farmer: "Malee", breed: :muscovy, ducklings: 300, wanted: today + 40 },
  ] {
    made.book(made.quote(order, today).offer else panic("the demo's orders fit"), today)
  }

  made
}
