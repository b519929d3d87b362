// Works out how many eggs an order needs, from how the breed's recent batches did.
import ./breeds { Breed }
import ./days { Day }

pub const max_count = 1_000_000

// A number of ducklings, eggs or trays that the clerk types.
pub type Count = Int where 1 <= it <= max_count

// One batch can take the eggs of several days, so this goes higher than a Count.
pub const max_batch_eggs = 10_000_000

pub type BatchCount = Int where 0 <= it <= max_batch_eggs

// The record of a batch that has finished.
pub data Batch {
  breed: Breed,
  hatch_day: Day,
  set: BatchCount,
  fertile: BatchCount,
  hatched: BatchCount,
} where 1 <= set and hatched <= fertile <= set

const recent_batches = 5

type Total = Int where 1 <= it <= recent_batches * max_batch_eggs

// Of `set` eggs, `fertile` are fertile and `hatched` hatch. These stay whole numbers, so that no
// percentage is rounded on the way. `batches` is how many records they come from.
pub data Rates { set: Total, fertile: Total, hatched: Total, batches: Size }
  where hatched <= fertile <= set

// Adds up the breed's latest batches. Returns none if not one duckling came of them, since then no
// number of eggs is enough.
pub fn recent(batches: [Batch], breed: Breed) -> Rates? {
  by_day = batches.filter(batch => batch.breed == breed).sorted_by(batch => batch.hatch_day)
  latest = by_day.last_items(recent_batches)
  if latest.is_empty() {
    return Rates {
      set: 100,
      fertile: breed.usual_fertile,
      hatched: breed.usual_hatched,
      batches: 0,
    }
  }

  hatched = latest.sum(batch => batch.hatched)
  if hatched == 0 { return none }

  Rates {
    set: latest.sum(batch => batch.set),
    fertile: latest.sum(batch => batch.fertile),
    hatched,
    batches: latest.size,
  }
}

// Returns the fewest eggs that give this many ducklings.
pub fn Rates.eggs_to_set(self, ducklings: Count) -> Size {
  claim result * @hatched >= ducklings * @set
  claim (result - 1) * @hatched < ducklings * @set

  // Nobody is promised more ducklings than there are eggs.
  claim result >= ducklings

  (ducklings * @set).ceil_div(@hatched)
}

// Returns how many of the eggs for this many ducklings will be fertile, rounded up. Only those move
// on to a hatcher.
pub fn Rates.eggs_to_move(self, ducklings: Count) -> Size {
  claim result * @set >= @eggs_to_set(ducklings) * @fertile
  claim (result - 1) * @set < @eggs_to_set(ducklings) * @fertile

  // There's a place in the hatcher for every duckling, and for no egg that wasn't set.
  claim ducklings <= result <= @eggs_to_set(ducklings)

  Int((i128(@eggs_to_set(ducklings)) * @fertile + @set - 1) / @set)
}
