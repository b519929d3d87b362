import io
import system { FakeDisk }
import /src/desk { Desk, erase, today }
import /src/hatchery { Hatchery }

with Fs, Disk, FileInfo, FileControl = FakeDisk.new()

fn at_eggs() -> Desk {
  var desk = Desk.with_demo()
  desk.go_to(:eggs)
  desk
}

test "each day shows what's promised and what's free" {
  var desk = at_eggs()
  screen = desk.press("")
  expect screen.contains("Sat 2 Jan 2027 600 600 0")
    and screen.contains("Tue 5 Jan 2027 600 335 265")
  expect desk.press("b").contains("Pak Nam eggs")
}

test "a run of days is entered at once, and 0 clears a day" {
  var desk = at_eggs()
  screen = desk.press("e \r{erase}8/1\r{erase}2\r75\r")
  expect screen.contains("(today) 250 0 250") and screen.contains("Sun 10 Jan 2027 250")
  expect screen.contains("Fri 8 Jan 2027 75 0 75") and screen.contains("Sat 9 Jan 2027 75 0 75")
  expect desk.press("e\r\r\r0\r").contains("Fri 8 Jan 2027 -")
}

test "eggs that are set can't be written off, nor old ones entered" {
  var desk = at_eggs()
  desk.app.today = today + 3
  expect desk.press("e\r{erase}5/1\r\r334\r").contains("promised to ticket 1")
  expect desk.press("{erase}335\r").contains("Tue 5 Jan 2027 335 335 0")
  expect desk.press("e\r{erase}-8\r\r10\r").contains("too old")
}

// Anan's ticket takes all 1,000 of today's eggs. Its hatch is recorded, and the date is set back.
fn after_a_hatch() -> Desk {
  var desk = Desk.new(Hatchery.new())
  _ = desk.press("5aS\r\r10\r100\raH\r \r10\r100\r3e\r\r\r1000\r")
  expect desk.press("nAnan\r\r700\r+28\ry").contains("Saved ticket 1.")
  desk.app.today = today + 28
  expect desk.press("h\r\r880\r700\r").contains("700 hatched")
  desk.app.today = today
  desk
}

test "eggs that have hatched aren't promised again when the date is set back" {
  var desk = after_a_hatch()
  if each(true, false) { desk = Desk.from_file() }
  expect desk.press("3").contains("Thu 7 Jan 2027 (today) 1,000 1,000 0")
  screen = desk.press("nBoon\r\r700\r+28\r")
  expect screen.contains("Fresh eggs: 1,000 needed, 0 free.")
    and screen.contains("No other day fits")
}

test "entering a day's eggs again doesn't bring back those that have hatched" {
  var desk = after_a_hatch()
  expect desk.press("3e\r\r\r0\r").contains("(today) 0 1,000 0")
  expect desk.press("e\r\r\r400\r").contains("(today) 400 1,000 0")
  expect desk.press("e\r\r\r1200\r").contains("(today) 1,200 1,000 200")
}

test "nor does removing their batch record" {
  var desk = after_a_hatch()
  expect desk.press("4xy").contains("Removed the batch record.")
  expect desk.press("3").contains("(today) 1,000 1,000 0")
}

// An earlier release saved this, after giving the eggs of Anan's hatched ticket to Boon as well.
const promised_twice: [u8] = embed "../golden/promised_twice.dat"

test "a file in which eggs were promised twice opens, and canceling doesn't free them" {
  io.save("./hatchery.dat", promised_twice)
  var desk = Desk.from_file()
  expect desk.press("").contains("1 Anan") and desk.press("").contains("2 Boon")
  expect desk.press("3").contains("Thu 7 Jan 2027 (today) 1,000 2,000 0")
  expect desk.press("5e\r0\r\r").contains("Saved S.")
  expect desk.press("1xy").contains("Canceled ticket 2.")
  expect desk.press("3").contains("Thu 7 Jan 2027 (today) 1,000 1,000 0")
}
