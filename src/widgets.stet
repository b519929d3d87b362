// The parts that every page is made of.
import extra/term_ui as ui
import extra/tui { Style }
import ./app { App, Notice }

pub const good = Style { color: :green, bold: true }
pub const bad = Style { color: :red, bold: true }

// What each key types in the standard Thai layout, Kedmanee. The marks that can't stand alone are
// given by number.
table in_thai_layout(letter: Char) -> Char? {
  'a'  => 'ฟ'
  'b'  => '\u{0E34}'
  'e'  => '\u{0E33}'
  'h'  => '\u{0E49}'
  'l'  => 'ส'
  'n'  => '\u{0E37}'
  'o'  => 'น'
  'p'  => 'ย'
  'q'  => 'ๆ'
  's'  => 'ห'
  'u'  => '\u{0E35}'
  'x'  => 'ป'
  'y'  => '\u{0E31}'
  else => none
}

// Returns true when this letter's key is pressed, even if the keyboard is still set to Thai from
// typing a farmer's name, or Caps Lock is on.
pub fn key(letter: Char, help: Str) -> Bool {
  ui.is_pressed(:char(letter), help: help)
    or ui.is_pressed(:char(letter.upper_ascii()))
    or (in_thai_layout(letter) is some(thai) and ui.is_pressed(:char(thai)))
}

// A table that fills the page. It returns the row that's selected.
pub fn table(
  columns: [ui.TableColumn],
  count: Size,
  selected: Size,
  if_empty: Str,
  cells: fn(Size) -> List<Text>,
) -> Size {
  if count == 0 {
    ui.column(height: :fill, () => ui.text(if_empty))
    return 0
  }

  ui.table_list("rows", columns, count, selected, (row, column) => {
    ui.label(cells(row)[column], align: columns[column].align)
  })
}

pub fn notice(shown: Notice?) {
  match shown {
    some(:done(text)) => ui.text(text, style: good)
    some(:problem(text)) => ui.text(text, style: bad)
    none => ui.label("")
  }
}

// A dialog's text. It scrolls if there's too much, so that the keys and the notice stay in view.
pub fn body(lines: [Text], takes_focus: Bool = true) {
  ui.scroll(
    "body",
    takes_focus: takes_focus,
    height: :fit,
    () => for line in lines { ui.text(line) },
  )
}

// A dialog that Esc closes. `verb` says what Enter does in its last row.
pub fn form(edit app: App, title: Str, verb: Str, rows: fn(edit App)) {
  ui.dialog("form", title, width: :fixed(72), () => {
    rows(edit app)
    notice(app.notice)
    ui.label("Enter next row, then {verb}   ↑↓ move   ←→ choose   Esc close", style: Style {
      dim: true,
    })

    if ui.is_pressed(:escape) { app.dialog = none }
  })
}

// Returns true when the clerk says yes.
pub fn confirm(edit app: App, question: Str) -> Bool {
  var is_confirmed = false
  ui.dialog("confirm", "Are you sure?", width: :fixed(72), () => {
    body([question])
    notice(app.notice)
    is_confirmed = key('y', "yes")
    if key('n', "no") or ui.is_pressed(:escape) { app.dialog = none }
    ui.key_help()
  })

  is_confirmed
}
