import io
import system { FakeDisk }
import /src/desk { Desk, down, today }

with Fs, Disk, FileInfo, FileControl = FakeDisk.new()

const printed = """
  Ticket 2 for Malee: Muscovy, 300 ducklings
  Allows for 82.0% fertile, and 73.2% of those hatch (usual rates)
  Set      Tue 12 Jan 2027: 500 eggs
             120 laid 5 Jan, 120 laid 6 Jan, 120 laid 7 Jan
             120 laid 8 Jan, 20 laid 9 Jan
             into Setter A: 4 trays, 500 eggs
  Move     Fri 12 Feb 2027: 410 fertile eggs
             into Hatcher A: 5 trays, 410 eggs
  Deliver  Tue 16 Feb 2027: 300 ducklings

  """

test "a ticket is written to a file for printing" {
  var desk = Desk.with_demo()
  expect desk.press("\rp").contains("Wrote ticket-2.txt")
  expect io.read_text("./ticket-2.txt") == printed
}

test "a ticket's view and printout name each machine that's out, for as long as it's affected" {
  var desk = Desk.with_demo()
  _ = desk.take_out(0, "")
  _ = desk.take_out(2, "13/2")
  desk.go_to(:tickets)
  setter = "OUT OF SERVICE: Setter A is out until further notice\n"
  hatcher = "OUT OF SERVICE: Hatcher A is out, back Sat 13 Feb 2027\n"
  (days_on, warning) = each((0, setter + hatcher), (36, setter + hatcher), (37, ""))
  desk.app.today = today + days_on
  screen = desk.press("\rp")
  expect io.read_text("./ticket-2.txt") == warning + printed
  expect screen.count("OUT OF SERVICE") == warning.count("OUT OF SERVICE")
}

const printed_short = """
  Ticket 2 for Malee: Muscovy, 300 ducklings
  Allows for 82.0% fertile, and 73.2% of those hatch (usual rates)
  SHORT: has 380 eggs, lacks 120. Expect 228 ducklings.
  Set      Tue 12 Jan 2027: 380 of the 500 eggs planned
             120 laid 6 Jan, 120 laid 7 Jan, 120 laid 8 Jan
             20 laid 9 Jan
             into Setter A: 4 trays, 500 eggs
  Move     Fri 12 Feb 2027: 410 fertile eggs
             into Hatcher A: 5 trays, 410 eggs
  Deliver  Tue 16 Feb 2027: 300 ducklings

  """

test "a short ticket's view, printout and hatch form give the eggs that it has" {
  var desk = Desk.with_a_short_ticket()
  expect desk.press("\rp").contains("SHORT: has 380 eggs, lacks 120. Expect 228 ducklings.")
  expect io.read_text("./ticket-2.txt") == printed_short
  desk.app.today = today + 40
  expect desk.press("\rh").contains("Eggs set 380")
}

test "a ticket that's longer than the screen still says that its file wasn't written" {
  var desk = Desk.with_cabinets(10)
  _ = desk.press("nNiran\r\r3200\r+28\ry\r")
  Fs.free_bytes = 0
  expect desk.press("p").contains("Not written")
}

test "the arrows reach the end of a long ticket, before it's saved and after" {
  var desk = Desk.with_cabinets(10)
  expect not desk.press("nNiran\r\r3200\r+28\r{each("", "y\r")}").contains("Deliver Thu")
  expect desk.press(down.repeat(9)).contains("Deliver Thu 4 Feb 2027: 3,200 ducklings")
}
