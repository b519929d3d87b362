// A clerk's desk for the tests of the pages. It runs the whole view with no terminal.
import extra/term_ui as ui
import ./app { App, Page }
import ./bookings { Bookings, Machine }
import ./days { Day }
import ./demo
import ./hatchery { Hatchery }
import ./samples { save_here }
import ./storage
import ./tickets { Span, Stage }
import ./view

// Thursday 7 January 2027.
pub const today: Day = 20_825

pub const escape = "\x1b"
pub const up = "\x1b[A"
pub const down = "\x1b[B"
pub const left = "\x1b[D"
pub const right = "\x1b[C"
pub const home = "\x1b[H"
pub const end = "\x1b[F"
pub const page_down = "\x1b[6~"
pub const shift_tab = "\x1b[Z"
pub const backspace = "\x7f"
pub const delete = "\x1b[3~"

// Ctrl-U, which empties a field.
pub const erase = "\x15"

pub fn pasted(text: Str) -> Text { "\x1b[200~{text}\x1b[201~" }

// Each kind of change to the demo, and how many days to wait before it.
pub const changes: [(Str, Int)] = [
  ("nNiran\r\r100\r+40\ry", 0),
  ("x2\r", 0),
  ("l2\r", 5),
  ("h\r\r9\r8\r", 40),
  ("3e\r\r\r900\r", 0),
  ("3e\r2/1\r\r0\ry", 0),
  ("4a\r-1\r90\r80\r70\r", 0),
  ("4xy", 0),
  ("5aNew\r\r9\r90\r", 0),
  ("5e\r480\r\r", 0),
  ("5{down}xy", 0),
  ("5o\r", 0),
]

// What the clerk is told if a failed save couldn't be undone.
pub const file_warning = "may be in the file"

pub data Desk { app: App, session: ui.Session }

pub fn Desk.new(take hatchery: Hatchery) -> Desk {
  Desk {
    app: App.new(storage.Records.read("."), hatchery, today),
    session: ui.Session.new((80, 24)),
  }
}

pub fn Desk.with_demo() -> Desk { Desk.new(demo.hatchery_on(today)) }

pub fn Desk.with_saved_demo() -> Desk {
  save_here(demo.hatchery_on(today))
  Desk.from_file()
}

// Starts the program again, with what was saved.
pub fn Desk.from_file() -> Desk { Desk.new(storage.load(".") else panic("it was saved")) }

// It has this many machines of each kind, each with 6 trays of 88, and eggs to spare.
pub fn Desk.with_cabinets(count: Size) -> Desk {
  var kept = Hatchery.new()
  for stage in Stage.all {
    for number in 1..=count {
      kept.add_machine("{stage.title} {number}", Machine { stage, trays: 6, eggs_per_tray: 88 })
    }
  }

  kept.enter_eggs(:khaki_campbell, Span { first: today - 7, last: today + 60 }, 5000, today)
  Desk.new(kept)
}

// The demo, in which ticket 2 has lost its 120 eggs from 5 January.
pub fn Desk.with_a_short_ticket() -> Desk {
  booked = Desk.with_demo().app.hatchery.bookings
  var open = copy booked.tickets
  _ = open[1].eggs.swap_remove(today - 2)
  kept = Hatchery.restore(Bookings.new(booked.machines, booked.eggs, open), [], [])
  Desk.new(kept else panic("the numbers are the same"))
}

// Returns the screen after these keys, with one space between words so that tests needn't count.
pub fn Desk.press(edit self, keys: Str) -> Text {
  @session.send_keys(keys)
  frame = @session.render((edit provider) => with ui.View = edit provider { view.show(edit @app) })
  frame.text().lines().map(line => line.words().list().join(" ")).join("\n")
}

pub fn Desk.go_to(edit self, page: Page) { _ = @press("{Int(page) + 1}") }

// Enters eggs for the breed that the Eggs page shows. Returns the screen once the form is
// submitted.
pub fn Desk.enter_eggs(edit self, first_day: Str, day_count: Int, eggs: Int) -> Text {
  @press("3e\r{first_day}\r{day_count}\r{eggs}\r")
}

// Takes the machine in this row out of service, and returns what the clerk is told.
pub fn Desk.take_out(edit self, row: Size, back_on: Str) -> Text {
  screen = @press("15{down.repeat(row)}o{back_on}\r")
  _ = @press(escape)
  screen
}

// Returns the view of the ticket in this row of the list.
pub fn Desk.view(edit self, row: Size) -> Text {
  screen = @press("31{down.repeat(row)}\r")
  _ = @press(escape)
  screen
}

// Returns the number and the last word of each ticket in the list, from the top.
pub fn listed(screen: Str) -> List<Text> {
  screen.lines().filter_map(line => {
    words = line.words().list()
    number = try (try words.first()).to_int()
    if line.contains(" 2027 ") { "{number} {words[words.size - 1]}" } else { none }
  })
}
