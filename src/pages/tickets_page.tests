import io
import system { FakeDisk }
import /src/bookings { Bookings }
import /src/desk { Desk, down, end, escape, today }
import /src/hatchery { Hatchery }
import /src/storage

with Fs, Disk, FileInfo, FileControl = FakeDisk.new()

const printed = """
  Ticket 2 for Malee: Muscovy, 300 ducklings
  Allows for 82.0% fertile, and 73.2% of those hatch (usual rates)
  Set      Tue 12 Jan 2027: 500 eggs
             120 laid 5 Jan, 120 laid 6 Jan, 120 laid 7 Jan
             120 laid 8 Jan, 20 laid 9 Jan
             into Setter A: 4 trays, 500 eggs
  Move     Fri 12 Feb 2027: 410 fertile eggs
             into Hatcher A: 5 trays, 410 eggs
  Deliver  Tue 16 Feb 2027: 300 ducklings

  """

test "a ticket is written to a file for printing" {
  var desk = Desk.with_demo()
  expect desk.press("\rp").contains("Wrote ticket-2.txt")
  expect io.read_text("./ticket-2.txt") == printed
}

test "a ticket's view and printout name each machine that's out, for as long as it's affected" {
  var desk = Desk.with_demo()
  _ = desk.take_out(0, "")
  _ = desk.take_out(2, "13/2")
  desk.go_to(:tickets)
  setter = "OUT OF SERVICE: Setter A is out until further notice\n"
  hatcher = "OUT OF SERVICE: Hatcher A is out, back Sat 13 Feb 2027\n"
  (days_on, warning) = each((0, setter + hatcher), (36, setter + hatcher), (37, ""))
  desk.app.today = today + days_on
  screen = desk.press("\rp")
  expect io.read_text("./ticket-2.txt") == warning + printed
  expect screen.count("OUT OF SERVICE") == warning.count("OUT OF SERVICE")
}

test "a closed ticket holds no trays, so it isn't affected" {
  var desk = Desk.with_demo()
  _ = desk.take_out(0, "")
  screen = desk.press("1x2\r")
  expect screen.contains("\n! 1 Somchai") and screen.contains("\n2 Malee")
  expect not desk.view(1).contains("OUT OF SERVICE")
}

test "a canceled ticket stays in the list, and says so when it's opened" {
  var desk = Desk.with_demo()
  expect desk.press("x2\r").contains("2 Malee Muscovy 300 Tue 16 Feb 2027 canceled")
  expect desk.view(1).contains("CLOSED: canceled")
  expect not desk.press("x").contains("Are you sure?")
}

test "a ticket's next step follows the calendar" {
  var desk = Desk.with_demo()
  (days_on, next) = each(
    (4, "set 12 Jan"),
    (5, "set TODAY"),
    (6, "move 12 Feb"),
    (40, "deliver TODAY"),
    (41, "record hatch"),
  )
  desk.app.today = today + days_on
  expect desk.press("").contains("Tue 16 Feb 2027 {next}")
}

test "a ticket in the setter can't be canceled, and is closed by its hatch" {
  var desk = Desk.with_demo()
  desk.app.today = today + 39
  expect desk.press("hx").contains("already set")
  desk.app.today = today + 40
  expect desk.press("h\r\r420\r310\r").contains("Tue 16 Feb 2027 310 hatched")
  desk.go_to(:batches)
  expect desk.press("").contains("Tue 16 Feb 2027 Muscovy 500 420 310 62.0%")
}

// On 16 February, 17/2 is read as last year's.
test "a hatch can't be dated before its eggs were set" {
  var desk = Desk.with_demo()
  desk.app.today = today + 40
  expect desk.press("h17/2\r\r420\r310\r").contains("They were set on Tue 12 Jan 2027.")
  expect desk.app.hatchery.closed.is_empty()
}

test "a ticket that's longer than the screen still says that its file wasn't written" {
  var desk = Desk.with_cabinets(10)
  _ = desk.press("nNiran\r\r3200\r+28\ry\r")
  Fs.free_bytes = 0
  expect desk.press("p").contains("Not written")
}

test "the arrows reach the end of a long ticket, before it's saved and after" {
  var desk = Desk.with_cabinets(10)
  expect not desk.press("nNiran\r\r3200\r+28\r{each("", "y\r")}").contains("Deliver Thu")
  expect desk.press(down.repeat(9)).contains("Deliver Thu 4 Feb 2027: 3,200 ducklings")
}

test "a ticket stays open if canceling it wasn't saved" {
  var desk = Desk.with_saved_demo()
  Fs.failing_changes = [5]  // This is the sync that comes after the file has been replaced.
  expect desk.press("x2\r").contains("Not saved")
  expect storage.load(".")?.bookings.tickets.size == 2
}

test "a lost batch frees its trays, keeps its eggs used, and is offered again as a new order" {
  var desk = Desk.with_demo()
  desk.app.today = today + 1
  expect desk.press("{down}l").contains("aren't set yet") and desk.app.dialog is none
  desk.app.today = today + 3
  expect desk.press("l").contains("Close ticket 1 for Somchai as lost?")
  form = desk.press("1\r")
  for row in ["Farmer Somchai", "< Khaki Campbell >", "Ducklings 1500", "6/2/2027 Sat 6 Feb 2027"] {
    expect form.contains(row)
  }

  var later = Desk.from_file()
  later.app.today = today + 3
  expect later.press("2").contains("Sun 10 Jan 2027 ········ 0/72")
  eggs = later.press("3")
  for row in ["3 Jan 2027 600 600 0", "4 Jan 2027 600 600 0", "5 Jan 2027 600 335 265"] {
    expect eggs.contains(row)
  }

  expect later.app.hatchery.batches.size == 3

  answer = desk.press("\r\r\r\r")
  for line in [
    "so it's too soon",
    "The nearest day that fits is Sun 7 Feb 2027",
    "Ticket 3 for Somchai: Khaki Campbell, 1,500 ducklings",
    "265 laid 5 Jan, 600 laid 6 Jan, 600 laid 7 Jan",
    "600 laid 8 Jan, 70 laid 9 Jan",
  ] {
    expect answer.contains(line)
  }

  expect desk.press("y").contains("3 Somchai Khaki Campbell 1,500 Sun 7 Feb 2027 set TODAY")
}

test "Esc keeps a ticket open at the question, and leaves it lost at the order form" {
  var desk = Desk.with_demo()
  desk.app.today = today + 5
  key = each("l", "L", "ส")
  expect desk.press("{key}{escape}").contains("set TODAY") and storage.load(".") is none
  expect desk.press("{key}2\r{escape}").contains("2 Malee Muscovy 300 Tue 16 Feb 2027 lost")
  expect desk.view(1).contains("CLOSED: lost")
  expect not desk.press(key).contains("Are you sure?")
}

test "the order that replaces a lost ticket is for its delivery day, not the one first asked for" {
  var desk = Desk.with_demo()
  expect desk.press("nNiran\r\r50\r+10\ryl3\r").contains("4/2/2027 Thu 4 Feb 2027")
}

// The demo, in which ticket 2 has lost its 120 eggs from 5 January.
fn with_a_short_ticket() -> Desk {
  booked = Desk.with_demo().app.hatchery.bookings
  var open = copy booked.tickets
  _ = open[1].eggs.swap_remove(today - 2)
  kept = Hatchery.restore(Bookings.new(booked.machines, booked.eggs, open), [], [])
  Desk.new(kept else panic("the numbers are the same"))
}

const printed_short = """
  Ticket 2 for Malee: Muscovy, 300 ducklings
  Allows for 82.0% fertile, and 73.2% of those hatch (usual rates)
  SHORT: has 380 eggs, lacks 120. Expect 228 ducklings.
  Set      Tue 12 Jan 2027: 380 of the 500 eggs planned
             120 laid 6 Jan, 120 laid 7 Jan, 120 laid 8 Jan
             20 laid 9 Jan
             into Setter A: 4 trays, 500 eggs
  Move     Fri 12 Feb 2027: 410 fertile eggs
             into Hatcher A: 5 trays, 410 eggs
  Deliver  Tue 16 Feb 2027: 300 ducklings

  """

test "a short ticket's view, printout and hatch form give the eggs that it has" {
  var desk = with_a_short_ticket()
  expect desk.press("\rp").contains("SHORT: has 380 eggs, lacks 120. Expect 228 ducklings.")
  expect io.read_text("./ticket-2.txt") == printed_short
  desk.app.today = today + 40
  expect desk.press("\rh").contains("Eggs set 380")
}

test "a short ticket has a mark of its own, until it's closed" {
  var desk = with_a_short_ticket()
  screen = desk.press("")
  expect screen.contains("\n* 2 Malee") and screen.contains("\n1 Somchai")
  expect screen.contains("* is short of eggs")
  _ = desk.take_out(0, "")
  expect desk.press("1").contains("\n!* 2 Malee") and desk.press("").contains("\n! 1 Somchai")
  expect not desk.press("x2\r").contains("*")
}

// It's 20 January, Setter A and Hatcher A are out, and Setter B has room for 2,400 eggs. Ticket 2
// is selected.
fn after_two_breakdowns() -> Desk {
  var desk = Desk.with_demo()
  expect desk.press("5{down}e\r\r100\r").contains("Setter B Setter 24 100")
  desk.app.today = today + 13
  for row in [0, 2] { _ = desk.take_out(row, "") }
  desk.go_to(:tickets)
  desk
}

test "one stage switches though the other doesn't fit, and the calendar follows" {
  var desk = after_two_breakdowns()
  before = copy desk.app.hatchery.value
  offer = desk.press("{down}{each("s", "S", "ห")}")
  expect offer.contains("into Setter B: 22 trays, 2,135 eggs")
  expect offer.contains("Hatcher space: 1,891 eggs to place, room for 0.")
  _ = desk.press("\r{escape}")
  expect desk.app.dialog is none and desk.app.hatchery.value == before
  expect desk.press("sy").contains("Switched ticket 1.")

  view = desk.press("\rp")
  for text in [view, io.read_text("./ticket-1.txt")] {
    expect text.contains("OUT OF SERVICE: Hatcher A") and not text.contains("Setter A")
    expect text.contains("into Setter B") and text.contains("22 trays only from Wed 20 Jan 2027")
  }

  refusal = desk.press("\r21s")
  expect refusal.contains("Setter space: 500 eggs to place, room for 200.")
  expect refusal.contains("Hatcher space: 410 eggs to place, room for 0.")
  expect refusal.contains("nothing to save") and desk.press("y") == refusal

  desk = Desk.from_file()
  desk.app.today = today + 13
  expect desk.press("2").contains("Setter A 4/4 (out of service), Setter B 22/24")
}

test "a switch that waits overnight is offered again" {
  var desk = after_two_breakdowns()
  before = copy desk.app.hatchery.value
  _ = desk.press("{down}s")
  desk.app.today += 1
  screen = desk.press("y")
  expect screen.contains("The date has changed") and screen.contains("only from Thu 21 Jan")
  expect desk.app.hatchery.value == before and desk.press("y").contains("Switched ticket 1.")
}

test "a ticket that isn't affected has nothing to switch" {
  var desk = Desk.with_demo()
  expect desk.press("s").contains("Ticket 2 has no trays in a machine that's out")
}

test "a short ticket that isn't set yet takes all its planned trays with it, and loses its !" {
  var desk = with_a_short_ticket()
  _ = desk.take_out(0, "")
  offer = desk.press("1s")
  expect offer.contains("into Setter B: 4 trays, 500 eggs") and not offer.contains("only from")
  expect desk.press("y").contains("\n* 2 Malee")
}

// It has the setters S1 and S2 and a hatcher, all with 100 eggs to a tray, and 1,000 eggs today.
fn with_two_setters(setter_trays: Int, hatcher_trays: Int) -> Desk {
  var desk = Desk.new(Hatchery.new())
  for name in ["S1", "S2"] { _ = desk.press("5a{name}\r\r{setter_trays}\r100\r") }
  _ = desk.press("aH\r \r{hatcher_trays}\r100\r")
  _ = desk.enter_eggs("+0", 1, 1000)
  desk
}

test "a switch needs its trays only from today, and leaves the old machine free to remove" {
  var desk = with_two_setters(10, 20)
  _ = desk.enter_eggs("17/1", 1, 1000)
  expect desk.press("nAnan\r\r700\r4/2\r").contains("into S1")
  expect desk.press("ynBoon\r\r700\r14/2\r").contains("into S2")
  _ = desk.press("y")
  desk.app.today = today + 25
  _ = desk.take_out(1, "")
  expect desk.press("1s").contains("1,000 eggs to place, room for 0.")
  _ = desk.press(escape)
  desk.app.today += 1
  expect desk.press("s").contains("into S1: 10 trays, 1,000 eggs")
  expect not desk.press("y").contains("!")

  desk = Desk.from_file()
  desk.app.today = today + 26
  expect desk.press("5{down}xy").contains("Removed S2.")
  expect desk.press("15e\r9\r\r").contains("promised to ticket 1")
}

test "only the part of a batch that's in the broken machine moves, and it may join the rest" {
  var desk = with_two_setters(6, 10)
  order = desk.press("nAnan\r\r700\r4/2\r")
  expect order.contains("S1: 6 trays, 600 eggs") and order.contains("S2: 4 trays, 400 eggs")
  _ = desk.press("y")
  desk.app.today = today + 3
  _ = desk.press("5aS3\r\r10\r100\r")
  _ = desk.take_out(0, "")
  _ = desk.press("1sy")
  first = desk.view(0)
  expect first.contains("S3: 6 trays, 600 eggs") and first.contains("S2: 4 trays, 400 eggs")
  expect not first.contains("S1")
  _ = desk.take_out(3, "")
  _ = desk.press("15{down}e\r10\r\r1sy")
  second = desk.view(0)
  expect second.contains("S2: 10 trays, 1,000 eggs") and not second.contains("S3")

  // The eggs that stayed have had their trays all along.
  desk = Desk.from_file()
  expect desk.press("2").contains("S2 4/10") and desk.press(down.repeat(3)).contains("S2 10/10")
}

// Returns each ticket's number and its last word, from the top.
fn listed(screen: Str) -> List<Text> {
  screen.lines().filter_map(line => {
    words = line.words().list()
    number = try (try words.first()).to_int()
    if line.contains(" 2027 ") { "{number} {words[words.size - 1]}" } else { none }
  })
}

test "a canceled ticket is reopened on y, just as it was" {
  var desk = Desk.with_demo()
  _ = desk.press("{down}\rp\r")
  printout = io.read_text("./ticket-1.txt")
  key = each("u", "U", "\u{0E35}")
  expect desk.press("x1\r{key}").contains("Reopen ticket 1 for Somchai?")
  expect listed(desk.press(each("n", escape))) == ["2 Jan", "1 canceled"]
  expect desk.app.dialog is none and storage.load(".")?.closed.size == 1
  expect desk.press("{key}y").contains("Reopened ticket 1.")
  expect desk.app.hatchery.value == Desk.with_demo().app.hatchery.value

  if each(false, true) { desk = Desk.from_file() }
  expect desk.press("2").contains("Sat 9 Jan 2027 ██······ 17/72")
  expect desk.press("3").contains("5 Jan 2027 600 335 265")
  expect desk.press("1").contains("1 Somchai Khaki Campbell 1,500 Sat 6 Feb 2027 set 9 Jan")
  io.remove("./ticket-1.txt")
  view = desk.press("{down}\rp")
  for line in [
    "600 laid 2 Jan, 600 laid 3 Jan, 600 laid 4 Jan",
    "335 laid 5 Jan",
    "into Setter A: 17 trays",
    "into Hatcher A: 19 trays",
  ] {
    expect view.contains(line)
  }

  expect not view.contains("CLOSED") and io.read_text("./ticket-1.txt") == printout
}

test "batch records that were added since don't change a reopened ticket" {
  var desk = Desk.with_demo()
  _ = desk.press("{down}x1\r4a\r+0\r1000\r800\r500\r")
  view = desk.press("1{down}uy\r")
  expect view.contains("Sat 9 Jan 2027: 2,135 eggs") and view.contains("88.6% fertile")
  expect not view.contains("CLOSED")
  expect desk.press("\rnNiran\r\r1500\r+50\r").contains("2,281 eggs")
}

test "a reopened ticket goes back in its place by number, and is the one that's chosen" {
  var desk = Desk.with_demo()
  expect desk.press("x2\rnNiran\r  \r100\r20/2\ry").contains("3 Niran Pekin 100 Sat 20 Feb 2027")
  expect listed(desk.press("{down}{down}uy")) == ["3 Jan", "2 Jan", "1 Jan"]
  expect desk.press("x").contains("Cancel ticket 2 for Malee?")
  _ = desk.press(escape)
  expect desk.press("nAnan\r\r100\r+50\r").contains("Ticket 4 for Anan")
}

test "a ticket is reopened on its set day, but not after" {
  var desk = Desk.with_demo()
  _ = desk.press("x2\rx1\r")
  desk = Desk.from_file()
  desk.app.today = today + 5
  expect desk.press("u").contains("It can't be reopened. Its set day, Sat 9 Jan 2027, has passed.")
  expect listed(desk.press("y")) == ["1 canceled", "2 canceled"]
  expect desk.press("{down}uy").contains("2 Malee Muscovy 300 Tue 16 Feb 2027 set TODAY")
}

test "a ticket isn't reopened if its set day passes while the question waits" {
  var desk = Desk.with_demo()
  desk.app.today = today + 2
  _ = desk.press("{down}x1\ru")
  before = copy desk.app.hatchery.value
  desk.app.today += 1
  expect desk.press("y").contains("has passed") and desk.app.hatchery.value == before
}

test "a switched ticket comes back in the trays that it was switched to, and can be canceled again" {
  var desk = Desk.with_demo()
  _ = desk.take_out(0, "")
  expect desk.press("1{down}sy").contains("Switched ticket 1.")
  _ = desk.take_out(0, "+0")
  expect desk.app.hatchery.bookings.outages.is_empty() and desk.app.dialog is none
  view = desk.press("1{down}x1\ruy\r")
  expect view.contains("into Setter B: 17 trays") and not view.contains("CLOSED")
  expect listed(desk.press("\rx1\r")) == ["2 Jan", "1 canceled"]
  expect desk.press("2").contains("Sat 9 Jan 2027 ········ 0/72")
}

test "u is only for a canceled ticket, and not an open, lost or hatched one" {
  var desk = Desk.with_demo()
  expect desk.press("{down}x1\r").contains("u reopen")
  _ = desk.press("uy")
  desk.app.today = today + 3
  expect listed(desk.press("l1\r{escape}")) == ["2 Jan", "1 lost"]
  desk.ignores_u()
  desk.app.today = today + 40
  expect listed(desk.press("21h\r\r420\r310\r")) == ["2 hatched", "1 lost"]
  desk.ignores_u()
}

// On either of its two rows.
fn Desk.ignores_u(edit self) {
  before = copy @app.hatchery.value
  for keys in ["21", down] {
    screen = @press(keys)
    expect not screen.contains("reopen") and @press("u") == screen and @press("y") == screen
  }

  expect @app.hatchery.value == before
}

test "the clerk is told why a ticket can't be reopened, and isn't asked" {
  var desk = Desk.with_demo()
  (keys, reason) = each(
    ("nNiran\r\r100\r+30\ry", "Eggs laid 2 Jan: 600 needed, 457 free."),
    ("nNiran\r  \r700\r+30\ry", "Hatcher A no longer has enough free trays on its days."),
    ("5e\r\r125\r", "Setter A has been removed, or no longer suits it."),
    ("5o\r\r", "Setter A is out of service on its days."),
  )
  _ = desk.press("{down}x1\r{keys}")
  before = copy desk.app.hatchery.value
  expect desk.press("21{end}u").contains("It can't be reopened. {reason}")
  _ = desk.press("y")
  expect desk.app.hatchery.value == before and storage.load(".") == before
}

test "a short ticket comes back short, and the clerk is told if it has gained eggs" {
  var desk = Desk.with_demo()
  _ = desk.enter_eggs("31/12", 10, 200)
  _ = desk.press("y1{down}\rp\r")
  printout = io.read_text("./ticket-1.txt")
  screen = desk.press("x1\ruy")
  expect screen.contains("\n* 1 Somchai") and screen.contains("\nReopened ticket 1.\n")
  io.remove("./ticket-1.txt")
  _ = desk.press("\rp\r")
  expect io.read_text("./ticket-1.txt") == printout

  _ = desk.press("x1\r")
  _ = desk.enter_eggs("9/1", 1, 900)
  screen_after = desk.press("1{down}uy")
  expect screen_after.contains("It took free eggs that it lacked, so print it again.")
  expect screen_after.contains("\n1 Somchai") and not screen_after.contains("*")
}

test "a name that's typed in the list closes no ticket, and the ticket's number does" {
  var desk = Desk.with_demo()
  _ = desk.press("ปัญญา\r")
  expect listed(desk.press(escape)) == ["2 Jan", "1 Jan"]
  expect listed(desk.press("x2\r")) == ["1 Jan", "2 canceled"]
  expect listed(desk.press("{down}uy")) == ["2 Jan", "1 Jan"]

  desk.app.today = today + 2
  for keys in ["{down}สันติ\r", "l2\r"] {
    _ = desk.press(keys)
    expect listed(desk.press(escape)) == ["2 Jan", "1 TODAY"]
  }

  expect desk.press("l1\r").contains("Farmer Somchai")
  expect listed(desk.press(escape)) == ["2 Jan", "1 lost"]
}

test "an answer that isn't the ticket's number closes nothing, and is cleared for the next" {
  var desk = Desk.with_demo()
  desk.app.today = today + 5
  _ = desk.press(each("x", "l"))
  screen = desk.press("{each("", "y", "n", "1", "22", "02", "2y")}\r")
  expect screen.contains("That isn't its number") and storage.load(".") is none
  _ = desk.press("2\r")
  expect desk.app.hatchery.closed.map(entry => Int(entry.ticket.number)) == [2]
}

// The demo, with 50 Khaki Campbell eggs a day, so that ticket 1 has 400 of its 2,135.
fn with_400_eggs() -> Desk {
  var desk = Desk.with_demo()
  _ = desk.enter_eggs("31/12", 10, 50)
  expect desk.press("y").contains("Saved the eggs")
  desk
}

test "once it's set, a short batch needs room for just the eggs that it has, and gains no more" {
  var desk = with_400_eggs()
  _ = desk.press("5{down}e\r10\r\r1")
  desk.app.today = today + 2
  _ = desk.take_out(0, "")
  expect desk.press("1{down}s").contains("Setter space: 2,135 eggs to place, room for 1,260.")
  _ = desk.press(escape)
  desk.app.today = today + 6
  expect desk.press("sy").contains("Switched ticket 1.")
  expect desk.press("21sy").contains("Switched ticket 2.")

  if each(false, true) { desk = Desk.from_file() }
  desk.app.today = today + 6
  expect desk.press("2").contains("Setter B 8/10")
  view = desk.view(1)
  for line in [
    "SHORT: has 400 eggs, lacks 1,735. Expect 281 ducklings.",
    "into Setter B: 4 trays, 400 eggs",
    "4 trays only from Wed 13 Jan 2027",
    "into Hatcher A: 19 trays",
  ] {
    expect view.contains(line)
  }

  desk.app.today = today + 2
  expect desk.enter_eggs("+0", 1, 1000).contains("Sat 9 Jan 2027 (today) 1,000 50 950")
  expect desk.view(1).contains("has 400 eggs")
}

test "a short batch that's set needs hatcher room for just the fertile share of its eggs" {
  var desk = with_400_eggs()
  _ = desk.press("5aHatcher B\r \r3\r100\r")
  desk.app.today = today + 6
  _ = desk.take_out(2, "")
  expect desk.press("1{down}s").contains("Hatcher space: 355 eggs to place, room for 300.")
  _ = desk.press(escape)
  _ = desk.press("5{down.repeat(3)}e\r4\r\r1{down}sy")
  view = desk.view(1)
  expect view.contains("into Hatcher B: 4 trays, 355 eggs") and not view.contains("Hatcher A")
  expect view.contains("into Setter A: 17 trays")

  // Its setter would hold more eggs, but its hatcher wouldn't.
  desk.app.today = today + 2
  expect desk.enter_eggs("+0", 1, 1000).contains("Sat 9 Jan 2027 (today) 1,000 50 950")
}

test "a ticket that was set with no eggs can only be lost, and the clerk is told how" {
  var desk = Desk.with_demo()
  _ = desk.enter_eggs("2/1", 8, 0)
  _ = desk.press("y")
  desk.app.today = today + 3
  if each(true, false) { _ = desk.take_out(0, "") }
  before = copy desk.app.hatchery.value
  _ = desk.press("1{down}")
  for (days_on, key) in [(3, "s"), (3, "x"), (3, "h"), (30, "s"), (30, "x"), (30, "h")] {
    desk.app.today = today + days_on
    expect desk.press(key).contains("Close it with l.") and desk.app.dialog is none
  }

  expect desk.app.hatchery.value == before
  expect desk.press("l1\r{escape}").contains("Sat 6 Feb 2027 lost")
}

test "a switch that waits overnight is withdrawn, if the ticket is then set with no eggs" {
  var desk = Desk.with_demo()
  desk.app.today = today + 2
  _ = desk.enter_eggs("2/1", 8, 0)
  _ = desk.press("y")
  _ = desk.take_out(0, "")
  expect desk.press("1{down}s").contains("17 trays, 2,135 eggs")
  before = copy desk.app.hatchery.value
  desk.app.today += 1
  expect desk.press("y").contains("Close it with l.") and desk.app.hatchery.value == before
}

test "the question before a cancel warns only on the set day, and allows spaces around the number" {
  var desk = Desk.with_demo()
  question = desk.press("{down}x")
  expect question.contains("│ Cancel ticket 1 for Somchai? │") and not question.contains("Only do")
  _ = desk.press(escape)

  desk.app.today = today + 2
  warned = desk.press("x")
  expect warned.contains("Cancel ticket 1 for Somchai? Only do this if its eggs aren't in the │")
  expect warned.contains("│ setter yet. │")
  expect desk.press(" 1 \r").contains("Canceled ticket 1. Its eggs and trays are free.")
  _ = desk.press("\rp")
  expect io.read_text("./ticket-1.txt").starts_with("CLOSED: canceled\n")
}

test "a short batch can switch back to the machine that it left, and still shows the planned move" {
  var desk = with_400_eggs()
  desk.app.today = today + 6
  _ = desk.take_out(0, "")
  expect desk.press("1{down}sy").contains("Switched ticket 1.")
  desk.app.today = today + 13
  _ = desk.take_out(0, "+0")
  _ = desk.take_out(1, "")
  expect desk.press("1{down}sy").contains("Switched ticket 1.")
  view = desk.view(1)
  for line in [
    "into Setter A: 4 trays, 400 eggs",
    "4 trays only from Wed 20 Jan 2027",
    "Move Wed 3 Feb 2027: 1,891 fertile eggs",
  ] {
    expect view.contains(line)
  }

  expect not view.contains("into Setter B") and desk.press("2").contains("Setter A 8/48")
}

test "the list says to record an overdue ticket's hatch, but h isn't offered if it has no eggs" {
  var desk = Desk.with_demo()
  _ = desk.enter_eggs("2/1", 8, 0)
  _ = desk.press("y")
  desk.app.today = today + 31
  list = desk.press("1{down}")
  expect list.contains("1 Somchai Khaki Campbell 1,500 Sat 6 Feb 2027 record hatch")
  expect list.contains("l lost") and not list.contains("h record hatch")
  expect desk.press("h").contains("Close it with l.")
}
