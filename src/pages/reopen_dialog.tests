import io
import system { FakeDisk }
import /src/desk { Desk, down, end, escape, listed, today }
import /src/storage

with Fs, Disk, FileInfo, FileControl = FakeDisk.new()

test "a canceled ticket is reopened on y, just as it was" {
  var desk = Desk.with_demo()
  _ = desk.press("{down}\rp\r")
  printout = io.read_text("./ticket-1.txt")
  key = each("u", "U", "\u{0E35}")
  expect desk.press("x1\r{key}").contains("Reopen ticket 1 for Somchai?")
  expect listed(desk.press(each("n", escape))) == ["2 Jan", "1 canceled"]
  expect desk.app.dialog is none and storage.load(".")?.closed.size == 1
  expect desk.press("{key}y").contains("Reopened ticket 1.")
  expect desk.app.hatchery.value == Desk.with_demo().app.hatchery.value

  if each(false, true) { desk = Desk.from_file() }
  expect desk.press("2").contains("Sat 9 Jan 2027 ██······ 17/72")
  expect desk.press("3").contains("5 Jan 2027 600 335 265")
  expect desk.press("1").contains("1 Somchai Khaki Campbell 1,500 Sat 6 Feb 2027 set 9 Jan")
  io.remove("./ticket-1.txt")
  view = desk.press("{down}\rp")
  for line in [
    "600 laid 2 Jan, 600 laid 3 Jan, 600 laid 4 Jan",
    "335 laid 5 Jan",
    "into Setter A: 17 trays",
    "into Hatcher A: 19 trays",
  ] {
    expect view.contains(line)
  }

  expect not view.contains("CLOSED") and io.read_text("./ticket-1.txt") == printout
}

test "batch records that were added since don't change a reopened ticket" {
  var desk = Desk.with_demo()
  _ = desk.press("{down}x1\r4a\r+0\r1000\r800\r500\r")
  view = desk.press("1{down}uy\r")
  expect view.contains("Sat 9 Jan 2027: 2,135 eggs") and view.contains("88.6% fertile")
  expect not view.contains("CLOSED")
  expect desk.press("\rnNiran\r\r1500\r+50\r").contains("2,281 eggs")
}

test "a reopened ticket goes back in its place by number, and is the one that's chosen" {
  var desk = Desk.with_demo()
  expect desk.press("x2\rnNiran\r  \r100\r20/2\ry").contains("3 Niran Pekin 100 Sat 20 Feb 2027")
  expect listed(desk.press("{down}{down}uy")) == ["3 Jan", "2 Jan", "1 Jan"]
  expect desk.press("x").contains("Cancel ticket 2 for Malee?")
  _ = desk.press(escape)
  expect desk.press("nAnan\r\r100\r+50\r").contains("Ticket 4 for Anan")
}

test "a ticket is reopened on its set day, but not after" {
  var desk = Desk.with_demo()
  _ = desk.press("x2\rx1\r")
  desk = Desk.from_file()
  desk.app.today = today + 5
  expect desk.press("u").contains("It can't be reopened. Its set day, Sat 9 Jan 2027, has passed.")
  expect listed(desk.press("y")) == ["1 canceled", "2 canceled"]
  expect desk.press("{down}uy").contains("2 Malee Muscovy 300 Tue 16 Feb 2027 set TODAY")
}

test "a ticket isn't reopened if its set day passes while the question waits" {
  var desk = Desk.with_demo()
  desk.app.today = today + 2
  _ = desk.press("{down}x1\ru")
  before = copy desk.app.hatchery.value
  desk.app.today += 1
  expect desk.press("y").contains("has passed") and desk.app.hatchery.value == before
}

test "a switched ticket comes back in the trays that it was switched to, and can be canceled again" {
  var desk = Desk.with_demo()
  _ = desk.take_out(0, "")
  expect desk.press("1{down}sy").contains("Switched ticket 1.")
  _ = desk.take_out(0, "+0")
  expect desk.app.hatchery.bookings.outages.is_empty() and desk.app.dialog is none
  view = desk.press("1{down}x1\ruy\r")
  expect view.contains("into Setter B: 17 trays") and not view.contains("CLOSED")
  expect listed(desk.press("\rx1\r")) == ["2 Jan", "1 canceled"]
  expect desk.press("2").contains("Sat 9 Jan 2027 ········ 0/72")
}

test "u is only for a canceled ticket, and not an open, lost or hatched one" {
  var desk = Desk.with_demo()
  expect desk.press("{down}x1\r").contains("u reopen")
  _ = desk.press("uy")
  desk.app.today = today + 3
  expect listed(desk.press("l1\r{escape}")) == ["2 Jan", "1 lost"]
  desk.ignores_u()
  desk.app.today = today + 40
  expect listed(desk.press("21h\r\r420\r310\r")) == ["2 hatched", "1 lost"]
  desk.ignores_u()
}

// On either of its two rows.
fn Desk.ignores_u(edit self) {
  before = copy @app.hatchery.value
  for keys in ["21", down] {
    screen = @press(keys)
    expect not screen.contains("reopen") and @press("u") == screen and @press("y") == screen
  }

  expect @app.hatchery.value == before
}

test "the clerk is told why a ticket can't be reopened, and isn't asked" {
  var desk = Desk.with_demo()
  (keys, reason) = each(
    ("nNiran\r\r100\r+30\ry", "Eggs laid 2 Jan: 600 needed, 457 free."),
    ("nNiran\r  \r700\r+30\ry", "Hatcher A no longer has enough free trays on its days."),
    ("5e\r\r125\r", "Setter A has been removed, or no longer suits it."),
    ("5o\r\r", "Setter A is out of service on its days."),
  )
  _ = desk.press("{down}x1\r{keys}")
  before = copy desk.app.hatchery.value
  expect desk.press("21{end}u").contains("It can't be reopened. {reason}")
  _ = desk.press("y")
  expect desk.app.hatchery.value == before and storage.load(".") == before
}

test "a short ticket comes back short, and the clerk is told if it has gained eggs" {
  var desk = Desk.with_demo()
  _ = desk.enter_eggs("31/12", 10, 200)
  _ = desk.press("y1{down}\rp\r")
  printout = io.read_text("./ticket-1.txt")
  screen = desk.press("x1\ruy")
  expect screen.contains("\n* 1 Somchai") and screen.contains("\nReopened ticket 1.\n")
  io.remove("./ticket-1.txt")
  _ = desk.press("\rp\r")
  expect io.read_text("./ticket-1.txt") == printout

  _ = desk.press("x1\r")
  _ = desk.enter_eggs("9/1", 1, 900)
  screen_after = desk.press("1{down}uy")
  expect screen_after.contains("It took free eggs that it lacked, so print it again.")
  expect screen_after.contains("\n1 Somchai") and not screen_after.contains("*")
}
