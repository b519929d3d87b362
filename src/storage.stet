// Keeps the hatchery in a folder.
import bytes { Bytes }
import crc
import file_changes { Snapshot }
import io
import ./bookings { Bookings, Lot, Machine, Outage }
import ./hatchery { ClosedTicket, Hatchery }
import ./rates { Batch, Count }
import ./tickets { Ticket }

data Saved {
  machines: Map<Text, Machine>,
  eggs: Map<Lot, Count>,
  tickets: List<Ticket>,
  closed: List<ClosedTicket>,
  batches: List<Batch>,
  outages: Map<Text, Outage> = Map(),
}

Saved is Bytes { is_saved = true }

pub table Problem | message: LogLine {
  in_use          | "another copy of the program has this hatchery open"
  damaged         | "hatchery.dat is damaged, so restore it from a backup"
  replaced        | "the folder's records have changed. Quit and start again."
}

pub Problem is Shown {
  fn text(self) -> LogLine { @message }
}

// Two copies would each promise the same trays, so only the one that holds this may go on.
pub fn lock(folder: Path) -> io.Lock {
  io.make_folders(folder)
  io.lock("{folder}/", 0s) catch io.Error { reason: :busy, .. } { fail Problem.in_use }
}

// A file is this mark, a checksum and the records. Damage can turn a tray count or an order into
// another that breaks no rule, and only the checksum shows that.
const mark = "DUCKLINGS"

fn sealed(records: [u8]) -> List<u8> {
  claim unsealed(result) == records

  concat([mark, crc.crc32c(0, records).be_bytes(), records])
}

fn unsealed(contents: [u8]) -> [u8]? {
  // The first release wrote just the records, which never begin with the mark.
  rest = contents.strip_prefix(mark) else return contents
  checksum = try rest.be32(0)
  records = rest[4..]
  if checksum == crc.crc32c(0, records) { records } else { none }
}

fn Saved.of(current: Hatchery) -> Saved {
  Saved {
    machines: current.bookings.machines,
    eggs: current.bookings.eggs,
    tickets: current.bookings.tickets,
    closed: current.closed,
    batches: current.batches,
    outages: current.bookings.outages,
  }
}

// The tickets are booked again as they're read, so not even a damaged file can overbook a machine.
fn Saved.restored(take self) -> Hatchery? {
  booked = Bookings.new(@machines, @eggs, @tickets, @outages) catch _ { return none }
  Hatchery.restore(booked, @batches, @closed)
}

fn Saved.encode(self) -> List<u8> { sealed(bytes.encode(self)) }

fn Saved.decode(contents: [u8]) -> Saved? {
  saved = try bytes.try_decode<Saved>(try unsealed(contents))

  // The first release had no short tickets, so in a file with no checksum, one is damage.
  if contents.starts_with(mark) or saved.tickets.all(ticket => ticket.is_complete()) {
    saved
  } else {
    none
  }
}

// What's written reads back, and no check on reading can then lock the clerk out of it.
pub proof fn reads_back(kept: Hatchery) {
  claim Saved.decode(Saved.of(kept).encode()) == Saved.of(kept)
  claim Saved.of(kept).restored() is some(back)
    and identical(Saved.of(back), Saved.of(kept))
    and every lot: Lot { back.bookings.eggs_used(lot) == kept.bookings.eggs_used(lot) }
}

// A folder's hatchery.dat, as this program last read or saved it. The lock doesn't stop a backup
// from being restored, so that may no longer be what's there.
pub type Records {
  folder: Path,
  // The interface copies its state at each key, so this is shared.
  pub readonly seen: Frozen<Snapshot>,
}

fn file_in(folder: Path) -> Path { "{folder}/hatchery.dat" }

pub fn Records.read(take folder: Path) -> Records {
  // A file that can't be read is never taken for a missing one.
  claim if succeeds {
    last file_changes.snapshot returned found and found.bytes == result.seen.bytes
  }

  Records { seen: Frozen.of(file_changes.snapshot(file_in(folder))), folder }
}

// Returns none if nothing has been saved yet.
pub fn Records.hatchery(self) -> Hatchery? {
  // A damaged file is never taken for an empty hatchery.
  claim if succeeds { (result is none) == (@seen.bytes is none) }

  saved = Saved.decode(try @seen.bytes) else fail Problem.damaged
  saved.restored() else fail Problem.damaged
}

pub fn load(folder: Path) -> Hatchery? { Records.read(folder).hatchery() }

fn Records.check_unchanged(self) {
  if file_changes.snapshot(file_in(@folder)).bytes != @seen.bytes { fail Problem.replaced }
}

pub fn Records.save(edit self, current: Hatchery) {
  // It only ever replaces what it has seen, and then has seen nothing new but its own bytes.
  claim before Snapshot.replace_if_unchanged(expected, _, _, _) {
    expected.bytes == (old self).seen.bytes
  }

  claim identical(@seen, old @seen) or @seen.bytes == Saved.of(current).encode()
  claim if succeeds {
    any Snapshot.replace_if_unchanged(_, _, contents, _) returned _ {
      contents == Saved.of(current).encode() and @seen.bytes == contents
    }
  }

  // Looking first tells a folder that's gone, or another copy's save, from a disk that fails.
  @check_unchanged()
  contents = Saved.of(current).encode()
  @seen.replace_if_unchanged(file_in(@folder), contents) catch e {
    if e.reason is :changed { fail Problem.replaced }

    // A save that fails at its very end has already replaced the file.
    found = file_changes.snapshot(file_in(@folder)) catch _ { fail e }
    if found.bytes == contents { @seen = Frozen.of(found) }
    fail e
  }

  @seen = Frozen.of(Snapshot { bytes: contents })
}

// Undoes a failed save, if it had already replaced the file.
pub fn Records.undo_save(edit self, kept: Hatchery) {
  claim every Records.save(_, saved) returned _ { identical(saved, kept) }
  claim identical(@seen, old @seen) or @seen.bytes == Saved.of(kept).encode()

  if load(@folder) is some(found) and found != kept { @save(kept) }
}

// Staff work from a printout, so it has to be of a ticket that's in the folder's records.
pub fn Records.save_printout(self, name: Str, lines: [Text]) {
  @check_unchanged()
  io.save("{@folder}/{name}", lines.join("\n") + "\n")
}
