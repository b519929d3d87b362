import system { FakeDisk }
import /src/desk { Desk, down, erase, escape, today }

with Fs, Disk, FileInfo, FileControl = FakeDisk.new()

fn at_batches() -> Desk {
  var desk = Desk.with_demo()
  desk.go_to(:batches)
  desk
}

test "a record changes its breed's rates" {
  var desk = at_batches()
  expect desk.press("")
    .contains("Khaki Campbell: 88.6% fertile, and 79.4% of those hatch (2 batches)")
  screen = desk.press("a\r7/1\r500\r100\r40\r")
  expect screen.contains("Thu 7 Jan 2027 Khaki Campbell 500 100 40 8.0%")
  expect screen.contains("80.0% fertile, and 78.1% of those hatch (3 batches)")
}

test "more can't hatch than were fertile, and a record can't be from the future" {
  var desk = at_batches()
  expect desk.press("a\r+1\r500\r400\r401\r")
    .contains("Hatched: type a whole number from 0 to 400.")
  expect desk.press("{erase}400\r").contains("hasn't hatched yet")
}

test "the selected record is the one that's removed" {
  var desk = at_batches()
  expect desk.press("{down}{down}x").contains("Remove the Khaki Campbell batch of Fri 18 Dec 2026?")
  _ = desk.press("y")
  expect desk.app.hatchery.batches.map(batch => Int(batch.set)) == [1200, 1500]
  expect desk.press("xyxy").contains("There are no batch records yet")
}

test "a day with no year is in the past twelve months, even if they have a leap day" {
  var desk = at_batches()
  desk.app.today = days.parse("1/3/2028", today, today) else panic("it's a day")
  expect desk.press("a\r2/3\r500\r100\r40\r").contains("Tue 2 Mar 2027 Khaki Campbell 500")
}

fn without_year(day: Day) -> Text { days.as_typed(day).cut_last('/').0 }

test "on every day of four years, a day with no year is the latest such day so far" {
  for now in today..today + 1461 {
    for days_ago in [0, 1, 363, 364, 365] {
      typed = without_year(now - days_ago)
      meant: Day = if typed == without_year(now) { now } else { now - days_ago }
      expect days.parse(typed, now, year_ago(now)) == meant
    }
  }
}

test "a breed's orders are refused while nothing hatched in its records" {
  var desk = at_batches()
  expect desk.press("a \r+0\r100\r80\r0\r").contains("Pak Nam: nothing hatched lately")
  order = "nNiran\r \r500\r20/2\r"
  expect desk.press(order).contains("Nothing hatched in this breed's recent batches")
  expect desk.app.dialog is some(:order(_))

  _ = desk.press(escape)
  expect desk.press("xy").contains("Removed the batch record.")
  screen = desk.press(order)
  expect screen.contains("It fits on Sat 20 Feb 2027.")
  expect screen.contains("Set Sat 23 Jan 2027: 736 eggs") and screen.contains("(usual rates)")
}
