import system { FakeDisk }
import ./desk { Desk, end, page_down, pasted }

with Fs, Disk, FileInfo, FileControl = FakeDisk.new()

test "however long a dialog is, and wherever it's scrolled to, its keys and failures are in view" {
  (cabinets, name_size) = each((1, 5), (10, 5), (30, 5), (1, 3000))
  name = pasted("z".repeat(name_size))
  order = "n{name}\r\r{cabinets * 300}\r+20\r"
  (open, help, act, failure) = each(
    (order, "y save this ticket", "y", "Not saved"),
    ("{order}y\r", "p write a file", "p", "Not written"),
    ("{order}yx", "Enter confirm", "1\r", "Not saved"),
    ("{order}y3e\r-7\r\r0\r", "y save", "y", "Not saved"),
    ("{order}y5aSpare\r\r999\r99\ro\r\r1s", "y save this switch", "y", "Not saved"),
    ("{order}yx1\ru", "y yes", "y", "Not saved"),
    ("{order}yl", "Enter confirm", "1\r", "Not saved"),
    ("5a{name}\r\r1\r1\r{end}x", "y yes", "y", "Not saved"),
    ("5a{name}\r\r1\r1", "Esc close", "\r", "Not saved"),
    ("5a{name}\r\r1\r1\r{end}o", "Esc close", "\r", "Not saved"),
  )

  var desk = Desk.with_cabinets(cabinets)
  _ = desk.press(open)
  expect desk.press(page_down.repeat(each(0, 1, 9))).contains(help)
  Fs.free_bytes = 0
  expect desk.press(act).contains(failure)
}
