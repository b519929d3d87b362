// Values for the tests of several modules.
import ./days { Day }
import ./hatchery { Hatchery }
import ./rates { Count, Rates }
import ./storage { Records }
import ./tickets { Load, Order, Schedule, Ticket }

// A ticket for Pekins from eggs that all hatch, and are laid on the day that they're set. It uses
// the machines S and H, with ten eggs to a tray.
pub fn sample_ticket(number: Size, ducklings: Count, set: Day) -> Ticket {
  trays = ducklings.ceil_div(10)
  Ticket {
    number,
    order: Order { farmer: "Somchai", breed: :pekin, ducklings, wanted: set + 28 },
    rates: Rates { set: 1, fertile: 1, hatched: 1, batches: 1 },
    schedule: Schedule { set, move: set + 25, delivery: set + 28 },
    eggs: Map.of_pairs([(set, ducklings)]),
    loads: Map.of_pairs([
      ("S", Load { stage: :setter, trays, eggs: ducklings }),
      ("H", Load { stage: :hatcher, trays, eggs: ducklings }),
    ]),
  }
}

// Saves a hatchery in the working folder, over whatever is there.
pub fn save_here(kept: Hatchery) {
  var records = Records.read(".")
  records.save(kept)
}
