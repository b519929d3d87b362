// Works out how many eggs an order needs, from how the breed's recent batches did.
import ./breeds { Breed }
import ./days { Day }

pub const max_count = 1_000_000

// A number of ducklings, eggs or trays that the clerk types.
pub type Count = Int where 1 <= it <= max_count

// One batch can take the eggs of several days, so this goes higher than a Count.
pub const max_batch_eggs = 10_000_000

pub type BatchCount = Int where 0 <= it <= max_batch_eggs

// The record of a batch that has finished.
pub data Batch {
  breed: Breed,
  hatch_day: Day,
  set: BatchCount,
  fertile: BatchCount,
  hatched: BatchCount,
} where 1 <= set and hatched <= fertile <= set

const recent_batches = 5

type Total = Int where 1 <= it <= recent_batches * max_batch_eggs

// Of `set` eggs, `fertile` are fertile and `hatched` hatch. These stay whole numbers, so that no
// percentage is rounded on the way. `batches` is how many records they come from.
pub data Rates { set: Total, fertile: Total, hatched: Total, batches: Size }
  where hatched <= fertile <= set

// Returns the breed's five latest batches, or all of them if it has fewer.
fn latest_of(batches: [Batch], breed: Breed) -> List<Batch> {
  claim result.size == min(5, batches.count(batch => batch.breed == breed))
  claim every batch in result {
    batch.breed == breed and result.count_of(batch) <= batches.count_of(batch)
  }

  // None that's left out hatched after one that's taken.
  claim every other in batches {
    if other.breed == breed and result.count_of(other) < batches.count_of(other) {
      every batch in result { other.hatch_day <= batch.hatch_day }
    }
  }

  claim never panics

  by_day = batches.filter(batch => batch.breed == breed).sorted_by(batch => batch.hatch_day)
  prove every batch: Batch {
    if batch.breed == breed { by_day.count_of(batch) == batches.count_of(batch) }
  }

  copy by_day.last_items(recent_batches)
}

// Adds up the breed's latest batches. Returns none if not one duckling came of them, since then no
// number of eggs is enough.
pub fn recent(batches: [Batch], breed: Breed) -> Rates? {
  claim are_rates_of(result, latest_of(batches, breed), breed)
  claim never panics

  latest = latest_of(batches, breed)
  if latest.is_empty() {
    return Rates {
      set: 100,
      fertile: breed.usual_fertile,
      hatched: breed.usual_hatched,
      batches: 0,
    }
  }

  hatched = latest.sum(batch => batch.hatched)
  if hatched == 0 { return none }

  Rates {
    set: latest.sum(batch => batch.set),
    fertile: latest.sum(batch => batch.fertile),
    hatched,
    batches: latest.size,
  }
}

spec fn are_rates_of(found: Rates?, latest: [Batch], breed: Breed) -> Bool {
  rates = found else return latest.size > 0 and every batch in latest { batch.hatched == 0 }
  rates.batches == latest.size
    and if latest.size == 0 {
      rates.set == 100
        and rates.fertile == breed.usual_fertile
        and rates.hatched == breed.usual_hatched
    } else {
      rates.set == latest.sum(batch => batch.set)
        and rates.fertile == latest.sum(batch => batch.fertile)
        and rates.hatched == latest.sum(batch => batch.hatched)
    }
}

// Returns the fewest eggs that give this many ducklings.
pub fn Rates.eggs_to_set(self, ducklings: Count) -> Size {
  claim result * @hatched >= ducklings * @set
  claim (result - 1) * @hatched < ducklings * @set

  // Nobody is promised more ducklings than there are eggs.
  claim result >= ducklings

  (ducklings * @set).ceil_div(@hatched)
}

// Returns how many of the eggs for this many ducklings will be fertile, rounded up. Only those move
// on to a hatcher.
pub fn Rates.eggs_to_move(self, ducklings: Count) -> Size {
  claim result * @set >= @eggs_to_set(ducklings) * @fertile
  claim (result - 1) * @set < @eggs_to_set(ducklings) * @fertile

  // There's a place in the hatcher for every duckling, and for no egg that wasn't set.
  claim ducklings <= result <= @eggs_to_set(ducklings)

  @fertile_from(@eggs_to_set(ducklings))
}

// Returns how many of this many eggs will be fertile, rounded up.
pub fn Rates.fertile_from(self, eggs: Size) -> Size {
  claim (result - 1) * @set < eggs * @fertile <= result * @set

  Int((i128(eggs) * @fertile + @set - 1) / @set)
}

// Returns how many ducklings to expect from this many eggs, rounded down.
pub fn Rates.ducklings_from(self, eggs: Size) -> Size {
  claim result * @set <= eggs * @hatched < (result + 1) * @set

  Int(i128(eggs) * @hatched / @set)
}
