import system { FakeDisk }
import /src/desk { Desk, erase, escape }
import /src/hatchery { Hatchery }
import /src/storage

with Fs, Disk, FileInfo, FileControl = FakeDisk.new()

test "a machine is added, changed and removed, and each change is saved" {
  var desk = Desk.new(Hatchery.new())
  desk.go_to(:machines)
  expect desk.press("").contains("There are no machines yet")
  expect desk.press("aBig\r \r12\r90\r").contains("Big Hatcher 12 90")
  expect desk.press("e\r{erase}1,200\r\r").contains("Big Hatcher 1,200 90")
  expect storage.load(".") == desk.app.hatchery.value
  expect desk.press("xn").contains("Big Hatcher")
  expect desk.press("xy").contains("Removed Big.")
  expect storage.load(".") == Hatchery.new()
}

test "a mistake is named, and the cursor goes to it" {
  var desk = Desk.new(Hatchery.new())
  desk.go_to(:machines)
  expect desk.press("aBig\r\r0\r90\r").contains("Trays: type a whole number from 1 to 1,000,000.")
  expect desk.press("{erase}8\r\r").contains("Big Setter 8 90")
}

test "a machine that's booked can't be removed" {
  var desk = Desk.with_demo()
  desk.go_to(:machines)
  expect desk.press("xy").contains("That would take away what's promised to ticket 1.")
  expect desk.press(escape).contains("Setter A")
}

test "a change that can't be saved isn't shown, and can be tried again" {
  var desk = Desk.new(Hatchery.new())
  desk.go_to(:machines)
  Fs.free_bytes = 0
  expect desk.press("aBig\r\r12\r90\r").contains("Not saved")
  expect desk.app.hatchery.value == Hatchery.new()
  Fs.free_bytes = 1 << 20
  expect desk.press("\r").contains("Big Setter 12 90")
}
