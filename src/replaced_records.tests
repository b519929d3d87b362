// Making changes after something else has replaced the folder's records.
import io
import system { FakeDisk }
import ./desk { Desk, changes, file_warning }
import ./storage

with Fs, Disk, FileInfo, FileControl = FakeDisk.new()

const start_again = "Quit and start again"

// test/restore.stet replaces a real folder.
test "of two copies that have the same records open, only the first to save a ticket does" {
  var first = Desk.with_saved_demo(), second = Desk.from_file()
  expect second.press("nNiran\r\r1500\r11/2\ry").contains("Saved ticket 3.")
  screen = first.press("nDao\r\r1500\r11/2\ry")
  expect screen.contains("Not saved") and screen.contains(start_again)
  expect storage.load(".") == second.app.hatchery.value
}

test "records that are copied over the program's own are left alone, until it starts again" {
  var other = Desk.with_demo()
  _ = other.press("nNiran\r\r1500\r11/2\ry")
  copied = io.read("./hatchery.dat")

  var desk = Desk.with_demo()
  expect desk.press("5aOld\r\r9\r90\r").contains("Saved Old.")
  io.save("./hatchery.dat", copied)
  for keys in ["aNew\r\r9\r90\r", "\r"] {
    expect desk.press(keys).contains(start_again) and io.read("./hatchery.dat") == copied
  }

  desk = Desk.from_file()
  expect desk.press("").contains("3 Niran")
  expect desk.press("5aNew\r\r9\r90\r").contains("Saved New.")
}

const older_release: [u8] = embed "golden/before_bad_news.dat"

test "whatever takes the records' place, no change is saved until they're back" {
  var desk = Desk.with_saved_demo(), other = Desk.from_file()
  own = io.read("./hatchery.dat")
  (keys, days_on) = each(changes)
  (desk.app.today, other.app.today) = (desk.app.today + days_on, other.app.today + days_on)
  match each(0..6) {
    0 => _ = other.press("5aOther\r\r9\r90\r")
    // This one has made the very same change, which mustn't be taken back out.
    1 => _ = other.press(keys)
    2 => io.save("./hatchery.dat", older_release)
    3 => io.save("./hatchery.dat", own[..own.size / 2])
    4 => io.save("./hatchery.dat", "")
    else => io.remove("./hatchery.dat")
  }

  found = copy Fs.files
  for pressed in [keys, keys.last_bytes(1)] {
    screen = desk.press(pressed)
    expect screen.contains(start_again) and not screen.contains(file_warning) and Fs.files == found
    expect desk.app.hatchery.value == Desk.with_demo().app.hatchery.value
  }

  io.save("./hatchery.dat", own)
  expect not desk.press(keys.last_bytes(1)).contains("Not ")
  expect storage.load(".") == desk.app.hatchery.value
}

test "no ticket is printed while other records have taken the place of the program's own" {
  var desk = Desk.with_demo()
  io.save("./hatchery.dat", older_release)
  expect desk.press("\rp").contains(start_again) and not io.exists("./ticket-2.txt")
}
