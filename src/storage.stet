// Keeps the hatchery in a folder.
import bytes { Bytes }
import crc
import io
import ./bookings { Bookings, Lot, Machine, Outage }
import ./hatchery { ClosedTicket, Hatchery }
import ./rates { Batch, Count }
import ./tickets { Ticket }

data Saved {
  machines: Map<Text, Machine>,
  eggs: Map<Lot, Count>,
  tickets: List<Ticket>,
  closed: List<ClosedTicket>,
  batches: List<Batch>,
  outages: Map<Text, Outage> = Map(),
}

Saved is Bytes { is_saved = true }

pub table Problem | message: LogLine {
  in_use          | "another copy of the program has this hatchery open"
  damaged         | "hatchery.dat is damaged, so restore it from a backup"
}

pub Problem is Shown {
  fn text(self) -> LogLine { @message }
}

// Two copies would each promise the same trays, so only the one that holds this may go on.
pub fn lock(folder: Path) -> io.Lock {
  io.make_folders(folder)
  io.lock("{folder}/", 0s) catch io.Error { reason: :busy, .. } { fail Problem.in_use }
}

// A file is this mark, a checksum and the records. Damage can turn a tray count or an order into
// another that breaks no rule, and only the checksum shows that.
const mark = "DUCKLINGS"

fn sealed(records: [u8]) -> List<u8> {
  claim unsealed(result) == records

  concat([mark, crc.crc32c(0, records).be_bytes(), records])
}

fn unsealed(contents: [u8]) -> [u8]? {
  // The first release wrote just the records, which never begin with the mark.
  rest = contents.strip_prefix(mark) else return contents
  checksum = try rest.be32(0)
  records = rest[4..]
  if checksum == crc.crc32c(0, records) { records } else { none }
}

fn Saved.of(current: Hatchery) -> Saved {
  Saved {
    machines: current.bookings.machines,
    eggs: current.bookings.eggs,
    tickets: current.bookings.tickets,
    closed: current.closed,
    batches: current.batches,
    outages: current.bookings.outages,
  }
}

// The tickets are booked again as they're read, so not even a damaged file can overbook a machine.
fn Saved.restored(take self) -> Hatchery? {
  booked = Bookings.new(@machines, @eggs, @tickets, @outages) catch _ { return none }
  Hatchery.restore(booked, @batches, @closed)
}

fn Saved.encode(self) -> List<u8> { sealed(bytes.encode(self)) }

fn Saved.decode(contents: [u8]) -> Saved? {
  saved = try bytes.try_decode<Saved>(try unsealed(contents))

  // The first release had no short tickets, so in a file with no checksum, one is damage.
  if contents.starts_with(mark) or saved.tickets.all(ticket => ticket.is_complete()) {
    saved
  } else {
    none
  }
}

// What's written reads back, and no check on reading can then lock the clerk out of it.
pub proof fn reads_back(kept: Hatchery) {
  claim Saved.decode(Saved.of(kept).encode()) == Saved.of(kept)
  claim Saved.of(kept).restored() is some(back)
    and identical(Saved.of(back), Saved.of(kept))
    and every lot: Lot { back.bookings.eggs_used(lot) == kept.bookings.eggs_used(lot) }
}

// Returns none if nothing has been saved yet.
pub fn load(folder: Path) -> Hatchery? {
  // A file that can't be read is never taken for an empty hatchery.
  claim if succeeds and result is none { io.read failed io.Error { reason: :missing, .. } }

  contents = io.read("{folder}/hatchery.dat") catch io.Error { reason: :missing, .. } {
    return none
  }

  saved = Saved.decode(contents) else fail Problem.damaged
  saved.restored() else fail Problem.damaged
}

pub fn save(folder: Path, current: Hatchery) {
  claim if succeeds {
    any io.save(_, contents, _) returned _ { contents == Saved.of(current).encode() }
  }

  io.save("{folder}/hatchery.dat", Saved.of(current).encode())
}

// A save that fails at its very end has already replaced the file, so this undoes it.
pub fn put_back(folder: Path, kept: Hatchery) {
  claim every save(_, saved) returned _ { identical(saved, kept) }

  if load(folder) is some(found) and found != kept { save(folder, kept) }
}

pub fn save_printout(folder: Path, name: Str, lines: [Text]) {
  io.save("{folder}/{name}", lines.join("\n") + "\n")
}
