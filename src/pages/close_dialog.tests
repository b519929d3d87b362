import io
import system { FakeDisk }
import /src/desk { Desk, down, escape, listed, today }
import /src/storage

with Fs, Disk, FileInfo, FileControl = FakeDisk.new()

test "a canceled ticket stays in the list, and says so when it's opened" {
  var desk = Desk.with_demo()
  expect desk.press("x2\r").contains("2 Malee Muscovy 300 Tue 16 Feb 2027 canceled")
  expect desk.view(1).contains("CLOSED: canceled")
  expect not desk.press("x").contains("Are you sure?")
}

test "the question before a cancel warns only on the set day, and allows spaces around the number" {
  var desk = Desk.with_demo()
  question = desk.press("{down}x")
  expect question.contains("│ Cancel ticket 1 for Somchai? │") and not question.contains("Only do")
  _ = desk.press(escape)

  desk.app.today = today + 2
  warned = desk.press("x")
  expect warned.contains("Cancel ticket 1 for Somchai? Only do this if its eggs aren't in the │")
  expect warned.contains("│ setter yet. │")
  expect desk.press(" 1 \r").contains("Canceled ticket 1. Its eggs and trays are free.")
  _ = desk.press("\rp")
  expect io.read_text("./ticket-1.txt").starts_with("CLOSED: canceled\n")
}

test "a ticket stays open if canceling it wasn't saved" {
  var desk = Desk.with_saved_demo()
  Fs.failing_changes = [5]  // This is the sync that comes after the file has been replaced.
  expect desk.press("x2\r").contains("Not saved")
  expect storage.load(".")?.bookings.tickets.size == 2
}

test "a lost batch frees its trays, keeps its eggs used, and is offered again as a new order" {
  var desk = Desk.with_demo()
  desk.app.today = today + 1
  expect desk.press("{down}l").contains("aren't set yet") and desk.app.dialog is none
  desk.app.today = today + 3
  expect desk.press("l").contains("Close ticket 1 for Somchai as lost?")
  form = desk.press("1\r")
  for row in ["Farmer Somchai", "< Khaki Campbell >", "Ducklings 1500", "6/2/2027 Sat 6 Feb 2027"] {
    expect form.contains(row)
  }

  var later = Desk.from_file()
  later.app.today = today + 3
  expect later.press("2").contains("Sun 10 Jan 2027 ········ 0/72")
  eggs = later.press("3")
  for row in ["3 Jan 2027 600 600 0", "4 Jan 2027 600 600 0", "5 Jan 2027 600 335 265"] {
    expect eggs.contains(row)
  }

  expect later.app.hatchery.batches.size == 3

  answer = desk.press("\r\r\r\r")
  for line in [
    "so it's too soon",
    "The nearest day that fits is Sun 7 Feb 2027",
    "Ticket 3 for Somchai: Khaki Campbell, 1,500 ducklings",
    "265 laid 5 Jan, 600 laid 6 Jan, 600 laid 7 Jan",
    "600 laid 8 Jan, 70 laid 9 Jan",
  ] {
    expect answer.contains(line)
  }

  expect desk.press("y").contains("3 Somchai Khaki Campbell 1,500 Sun 7 Feb 2027 set TODAY")
}

test "Esc keeps a ticket open at the question, and leaves it lost at the order form" {
  var desk = Desk.with_demo()
  desk.app.today = today + 5
  key = each("l", "L", "ส")
  expect desk.press("{key}{escape}").contains("set TODAY") and storage.load(".") is none
  expect desk.press("{key}2\r{escape}").contains("2 Malee Muscovy 300 Tue 16 Feb 2027 lost")
  expect desk.view(1).contains("CLOSED: lost")
  expect not desk.press(key).contains("Are you sure?")
}

test "the order that replaces a lost ticket is for its delivery day, not the one first asked for" {
  var desk = Desk.with_demo()
  expect desk.press("nNiran\r\r50\r+10\ryl3\r").contains("4/2/2027 Thu 4 Feb 2027")
}

test "a name that's typed in the list closes no ticket, and the ticket's number does" {
  var desk = Desk.with_demo()
  _ = desk.press("ปัญญา\r")
  expect listed(desk.press(escape)) == ["2 Jan", "1 Jan"]
  expect listed(desk.press("x2\r")) == ["1 Jan", "2 canceled"]
  expect listed(desk.press("{down}uy")) == ["2 Jan", "1 Jan"]

  desk.app.today = today + 2
  for keys in ["{down}สันติ\r", "l2\r"] {
    _ = desk.press(keys)
    expect listed(desk.press(escape)) == ["2 Jan", "1 TODAY"]
  }

  expect desk.press("l1\r").contains("Farmer Somchai")
  expect listed(desk.press(escape)) == ["2 Jan", "1 lost"]
}

test "an answer that isn't the ticket's number closes nothing, and is cleared for the next" {
  var desk = Desk.with_demo()
  desk.app.today = today + 5
  _ = desk.press(each("x", "l"))
  screen = desk.press("{each("", "y", "n", "1", "22", "02", "2y")}\r")
  expect screen.contains("That isn't its number") and storage.load(".") is none
  _ = desk.press("2\r")
  expect desk.app.hatchery.closed.map(entry => Int(entry.ticket.number)) == [2]
}
