import system { FakeDisk }
import ./desk { Desk, down, erase, escape }
import ./storage

with Fs, Disk, FileInfo, FileControl = FakeDisk.new()

// Single keys, and runs of them that get through a form.
const presses = [
  "1",
  "2",
  "3",
  "4",
  "5",
  "a",
  "b",
  "e",
  "h",
  "n",
  "p",
  "x",
  "y",
  "\r",
  " ",
  "\t",
  "0",
  "-",
  "/",
  down,
  erase,
  escape,
  "\x1b[A",
  "\x1b[D",
  "\x1b[F",
  "\x1b[6~",
  "nNiran\r\r400\r+33\r",
  "aNew\r\r9\r90\r",
  "a\r-1\r90\r80\r0\r",
  "e\r\r\r0\r",
  "h\r\r9\r8\r",
]

type Step = press(u8) | wait(days: u8) | resize(columns: u8, rows: u8)

test "whatever is pressed, nothing panics and the file holds what the screen shows" (
  steps: List<Step>,
) {
  var desk = Desk.with_demo()
  storage.save(".", desk.app.hatchery.value)
  for step in steps.first_items(60) {
    match step {
      :press(which) => _ = desk.press(presses[which % presses.size])
      :wait(day_count) => desk.app.today += day_count % 40
      :resize(columns, rows) => desk.session.resize((columns % 100 + 1, rows % 30 + 1))
    }
  }

  _ = desk.press("")
  expect storage.load(".") == desk.app.hatchery.value
}
