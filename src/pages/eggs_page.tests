import system { FakeDisk }
import /src/desk { Desk, erase }

with Fs, Disk, FileInfo, FileControl = FakeDisk.new()

fn at_eggs() -> Desk {
  var desk = Desk.with_demo()
  desk.go_to(:eggs)
  desk
}

test "each day shows what's promised and what's free" {
  var desk = at_eggs()
  screen = desk.press("")
  expect screen.contains("Sat 2 Jan 2027 600 600 0")
    and screen.contains("Tue 5 Jan 2027 600 335 265")
  expect desk.press("b").contains("Pak Nam eggs")
}

test "a run of days is entered at once, and 0 clears a day" {
  var desk = at_eggs()
  screen = desk.press("e \r{erase}8/1\r{erase}2\r75\r")
  expect screen.contains("(today) 250 0 250") and screen.contains("Sun 10 Jan 2027 250")
  expect screen.contains("Fri 8 Jan 2027 75 0 75") and screen.contains("Sat 9 Jan 2027 75 0 75")
  expect desk.press("e\r\r\r0\r").contains("Fri 8 Jan 2027 -")
}

test "promised eggs can't be written off, nor old ones entered" {
  var desk = at_eggs()
  expect desk.press("e\r{erase}5/1\r\r334\r").contains("promised to ticket 1")
  expect desk.press("{erase}335\r").contains("Tue 5 Jan 2027 335 335 0")
  expect desk.press("e\r{erase}-8\r\r10\r").contains("too old")
}
