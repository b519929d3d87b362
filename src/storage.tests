import system { FakeDisk }
import ./demo

with Fs, Disk, FileInfo, FileControl = FakeDisk.new()

const today = 20_825

test "what's saved is read back" {
  var kept = demo.hatchery_on(today)
  kept.cancel(1, today)
  expect load(".") is none
  save(".", kept)
  expect load(".") == kept
}

test "a file that's cut short isn't taken for an empty hatchery" (position: u16) {
  save(".", demo.hatchery_on(today))
  whole = io.read("./hatchery.dat")
  io.save("./hatchery.dat", whole[..position % whole.size])
  expect load(".") fails Problem.damaged
}

// Saves the demo with its first ticket canceled and a third booked, and then alters the file.
fn save_altered(alter: fn(edit Saved)) {
  var kept = demo.hatchery_on(today)
  kept.cancel(1, today)
  kept.book(kept.quote(kept.closed[0].ticket.order, today).offer else panic("it's free"), today)
  save(".", kept)
  var saved = bytes.try_decode<Saved>(io.read("./hatchery.dat")) else panic("it was just saved")
  alter(edit saved)
  io.save("./hatchery.dat", bytes.encode(saved))
}

test "a file that overbooks a machine is refused" {
  save_altered((edit saved) => saved.machines["Hatcher A"].trays = 1)
  expect load(".") fails Problem.damaged
}

test "a file is refused unless its three tickets have the numbers 1, 2 and 3" {
  numbers = [each(0..=4), each(0..=4), each(0..=4)]
  save_altered((edit saved) => {
    saved.closed[0].ticket.number = numbers[0]
    saved.tickets[0].number = numbers[1]
    saved.tickets[1].number = numbers[2]
  })

  if numbers.sorted() == [1, 2, 3] {
    expect load(".") is not none
  } else {
    expect load(".") fails Problem.damaged
  }
}
