// Puts plans into words.
import ./rates { Rates }

// This is only for showing. Egg counts are worked out from the whole numbers.
pub fn percent(part: Int, whole: Int) -> Text { "{(100.0 * F64(part) / F64(whole)).to_fixed(1)}%" }

pub fn rates_line(recent: Rates) -> Text {
  source = if recent.batches == 0 {
    "usual rates"
  } else {
    recent.batches.with_noun("batch", "batches")
  }

  "{percent(recent.fertile, recent.set)} fertile, and {percent(recent.hatched, recent.fertile)} of those hatch ({source})"
}
