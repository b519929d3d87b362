// The breeds that the hatchery sells.

// `incubation_days` run from setting to hatching, and the last `hatcher_days` of them are spent in
// a hatcher. Until a breed has a batch record, `usual_fertile` of 100 eggs are taken to be fertile,
// and `usual_hatched` of those same 100 to hatch.
pub table Breed | title: Str | incubation_days: Int | hatcher_days: Int | usual_fertile: Int
    | usual_hatched: Int {
  khaki_campbell | "Khaki Campbell" | 28 | 3 | 88 | 70
  pak_nam        | "Pak Nam"        | 28 | 3 | 85 | 68
  pekin          | "Pekin"          | 28 | 3 | 88 | 70
  mule           | "Mule duck"      | 32 | 3 | 70 | 52
  muscovy        | "Muscovy"        | 35 | 4 | 82 | 60
}

// Each is a breed, with the incubation and hatcher days that the table once gave it. A ticket keeps
// the days that it was booked with, so if you change a breed's, add the old ones here. Otherwise a
// hatchery that has such a ticket open would be taken for damaged.
pub const former_times: [(Breed, Int, Int)] = []
