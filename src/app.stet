// The state of the interface, and what the clerk can do to it.
import ./days { Day }
import ./hatchery { Hatchery }

pub data App {
  folder: Path,
  // The interface copies its state at each key, so this is shared.
  hatchery: Frozen<Hatchery>,
  today: Day,
}
