// The state of the interface, and what the clerk can do to it.
import ./days { Day }

pub data App { today: Day }
