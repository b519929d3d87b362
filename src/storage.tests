import system { FakeDisk }
import tasks
import ./breeds { Breed }
import ./demo
import ./samples { save_here }

with Fs, Disk, FileInfo, FileControl = FakeDisk.new()

const today = 20_825

test "what's saved is read back" {
  var kept = demo.hatchery_on(today)
  kept.cancel(1, today)
  kept.set_outage("Setter A", :until_further_notice, today)
  kept.set_outage("Hatcher A", :back_on(today + 9), today)
  expect load(".") is none
  save_here(kept)
  expect load(".") == kept
}

test "a file that can't be read isn't taken for a missing one" {
  save_here(demo.hatchery_on(today))
  Fs.denied = ["hatchery.dat"]
  expect load(".") fails io.Error { reason: :denied, .. }
}

test "a file that's cut short isn't taken for an empty hatchery" (position: u16) {
  save_here(demo.hatchery_on(today))
  whole = io.read("./hatchery.dat")
  io.save("./hatchery.dat", whole[..position % whole.size])
  expect load(".") fails Problem.damaged
}

// Saves the demo with its first ticket canceled and a third booked, and then alters the records.
// The checksum is made to match, so that only the hatchery's rules can refuse them.
fn save_altered(alter: fn(edit Saved)) {
  var kept = demo.hatchery_on(today)
  kept.cancel(1, today)
  kept.book(kept.quote(kept.closed[0].ticket.order, today).offer else panic("it's free"), today)
  save_here(kept)
  contents = io.read("./hatchery.dat")
  records = unsealed(contents) else panic("it was just saved")
  var saved = bytes.try_decode<Saved>(records) else panic("it was just saved")
  alter(edit saved)
  io.save("./hatchery.dat", sealed(bytes.encode(saved)))
}

test "a file that overbooks a machine is refused" {
  save_altered((edit saved) => saved.machines["Hatcher A"].trays = 1)
  expect load(".") fails Problem.damaged
}

test "a file is refused unless its three tickets have the numbers 1, 2 and 3" {
  numbers = [each(0..=4), each(0..=4), each(0..=4)]
  save_altered((edit saved) => {
    saved.closed[0].ticket.number = numbers[0]
    saved.tickets[0].number = numbers[1]
    saved.tickets[1].number = numbers[2]
  })

  if numbers.sorted() == [1, 2, 3] {
    expect load(".") is not none
  } else {
    expect load(".") fails Problem.damaged
  }
}

test "a file is refused if a ticket's days don't match its breed's incubation" {
  shift = each(-2, -1, 1)
  save_altered((edit saved) => {
    edit schedule = saved.tickets[0].schedule
    match each(0..3) {
      0 => schedule.set += shift
      1 => schedule.move += shift
      else => schedule.delivery += shift
    }
  })

  expect load(".") fails Problem.damaged
}

const first_release: [u8] = embed "golden/first_release.dat"

// If this fails after a change to a breed's days, see `former_times` in breeds.stet.
test "a file from the first release still opens, with a ticket of each breed" {
  io.save("./hatchery.dat", first_release)
  kept = load(".") else panic("it's there")
  expect kept.bookings.tickets.map(ticket => (ticket.order.breed, ticket.schedule.set - today))
    == [(Breed.khaki_campbell, 7), (:pak_nam, 7), (:pekin, 7), (:mule, 3), (:muscovy, 0)]
  expect kept.closed.size == 1 and kept.batches.size == 1 and kept.bookings.outages.is_empty()
}

test "the ticket that was canceled in that release can be reopened" {
  io.save("./hatchery.dat", first_release)
  var kept = load(".") else panic("it's there")
  canceled = kept.closed[0].ticket
  kept.reopen(1, today)
  expect kept.bookings.tickets[0] == canceled and kept.closed.is_empty()
  save_here(kept)
  expect load(".") == kept
}

// This is the demo, with Setter A out until further notice.
const before_bad_news: [u8] = embed "golden/before_bad_news.dat"

test "a file from before tickets could be short, switched or lost still opens" {
  io.save("./hatchery.dat", before_bad_news)
  var kept = demo.hatchery_on(today)
  kept.set_outage("Setter A", :until_further_notice, today)
  expect load(".") == kept
}

fn save_with_flip(whole: [u8], bit: Size) {
  var damaged = copy whole
  damaged[bit / 8] ^= u8(1) << (bit % 8)
  io.save("./hatchery.dat", damaged)
}

test "a file with any one bit changed is refused" {
  io.save("./hatchery.dat", first_release)
  save_here(load(".") else panic("it's there"))
  whole = io.read("./hatchery.dat")
  for bit in 0..whole.size * 8 {
    save_with_flip(whole, bit)
    expect load(".") fails Problem.damaged
  }
}

// It has no checksum, so it may open.
test "a first release's file with a bit changed doesn't open with wrong days, numbers or eggs" {
  for bit in 0..first_release.size * 8 {
    save_with_flip(first_release, bit)
    kept = (load(".") catch Problem.damaged { continue }) else panic("it's there")
    open = kept.bookings.tickets
    expect open.map(ticket => Int(ticket.number)) == [2, 3, 4, 5, 6]

    expect not open.any(ticket => ticket.is_short())

    // The two are the same until a breed's days are changed.
    for index, as_booked in [28, 28, 28, 32, 35] {
      day_count = open[index].schedule.delivery - open[index].schedule.set
      expect day_count == as_booked or day_count == open[index].order.breed.incubation_days
    }
  }
}

// Returns whether it was saved.
fn take_out(take records: Records, name: Str) -> Bool {
  var kept = records.hatchery() else panic("it was saved")
  kept.set_outage(name, :until_further_notice, today)
  records.save(kept) catch Problem.replaced { return false }
  true
}

test "of several copies that save at the same time, just one does, and its change is kept" {
  save_here(demo.hatchery_on(today))
  records = Records.read(".")
  names: List<Text> = ["Setter A", "Setter B", "Hatcher A"]
  simulate(only: [], () => {
    saved = tasks.map(names, name => if take_out(records, name) { some(name) } else { none })
    outages = load(".")?.bookings.outages else panic("it's there")
    expect outages.size == 1 and saved.filter_map(name => name) == outages.keys()
  })
}
