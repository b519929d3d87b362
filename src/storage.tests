import system { FakeDisk }
import ./demo

with Fs, Disk, FileInfo, FileControl = FakeDisk.new()

const today = 20_825

test "what's saved is read back" {
  var kept = demo.hatchery_on(today)
  kept.cancel(1, today)
  expect load(".") is none
  save(".", kept)
  expect load(".") == kept
}

test "a file that's cut short isn't taken for an empty hatchery" (position: u16) {
  save(".", demo.hatchery_on(today))
  whole = io.read("./hatchery.dat")
  io.save("./hatchery.dat", whole[..position % whole.size])
  expect load(".") fails Problem.damaged
}

test "a file that overbooks a machine is refused" {
  save(".", demo.hatchery_on(today))
  var saved = bytes.try_decode<Saved>(io.read("./hatchery.dat")) else panic("it was just saved")
  saved.machines["Hatcher A"].trays = 1
  io.save("./hatchery.dat", bytes.encode(saved))
  expect load(".") fails Problem.damaged
}
