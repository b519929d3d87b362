// The rows of a form, and reading what's typed in them. A row returns true when Enter is pressed.
import unicode
import extra/term_ui as ui
import extra/tui { Style }
import ./app { App }
import ./breeds { Breed }
import ./days { Day }
import ./rates

pub const muted = Style { dim: true }

// `field` is the label of the row that has to be mended.
pub data Mistake { field: Text, message: Text }

pub fn report(edit app: App, mistake: Mistake) {
  app.notice = :problem("{mistake.field}: {mistake.message}.")
  ui.focus(mistake.field)
}

fn row(label: Str, children: fn()) {
  has_focus = ui.has_focus(label)
  ui.row(gap: 1, () => {
    style = if has_focus { Style { color: :cyan, bold: true } } else { Style {} }
    ui.label("{if has_focus { ">" } else { " " }} {label}", style: style, width: :fixed(16))
    children()
  })
}

// What's in a row. A form can only put text there by `filled_in`, so typing never adds to it
// unseen.
pub type Field { pub readonly text: Text, is_filled_in: Bool }

pub const blank = Field { text: "", is_filled_in: false }

// The first text that's typed or pasted replaces this, unless the clerk has begun to edit it.
pub fn filled_in(take text: Text) -> Field { Field { text, is_filled_in: true } }

pub fn text(label: Str, edit field: Field, hint: Str = "") -> Bool {
  // The test stays outside the handler, since each handler makes the view run again at every key.
  if field.is_filled_in and ui.has_focus(label) {
    ui.intercept_keys(event => {
      if is_text(event) { field = blank }
      if event is :key(:backspace, _) { field.is_filled_in = false }
      false
    })
  }

  var is_entered = false
  before = copy field.text
  row(label, () => {
    is_entered = ui.text_input(label, edit field.text)
    if not hint.is_empty() { ui.label(hint, style: muted, width: :fixed(28)) }
  })

  if field.text != before { field.is_filled_in = false }
  is_entered
}

// A row drops the line breaks at the end of a paste.
fn is_text(event: tui.Event) -> Bool {
  match event {
    :key(:char(_), :plain) => true
    :paste(pasted) => pasted.bytes.any(byte => byte is not '\r' | '\n')
    else => false
  }
}

pub fn choice(label: Str, titles: [Str], edit chosen: Size) -> Bool {
  var is_entered = false
  row(label, () => ui.control(label, width: :fill, has_focus => {
    ui.label("< {titles[chosen]} >", style: Style { bold: has_focus })
    if ui.is_pressed(:right, help: "choose") or ui.is_pressed(:char(' ')) {
      chosen = (chosen + 1) % titles.size
    }

    if ui.is_pressed(:left) { chosen = (chosen + titles.size - 1) % titles.size }
    is_entered = ui.is_pressed(:enter)
  }))

  is_entered
}

pub fn breed(edit chosen: Breed) -> Bool {
  var index: Size = Int(chosen)
  is_entered = choice("Breed", Breed.all.map(each => each.title), edit index)
  chosen = Breed.all[index]
  is_entered
}

const day_examples = "14/2, 14/2/2570 or +30"

// Spells the day out beside the field, so that the clerk can read it back to the farmer.
pub fn day(label: Str, edit typed: Field, today: Day, earliest: Day) -> Bool {
  meant = days.parse(unicode.trim(typed.text), today, earliest)
  text(label, edit typed, hint: meant.map(found => days.text(found)) else day_examples)
}

pub fn read_day(field: Str, typed: Str, today: Day, earliest: Day) -> Day {
  days.parse(unicode.trim(typed), today, earliest)
    else fail Mistake { field, message: "type a day, such as {day_examples}" }
}

pub fn read_name(field: Str, typed: Str) -> Text {
  name = unicode.trim(typed)
  if name.is_empty() { fail Mistake { field, message: "type a name" } }
  if name.chars.any(char => char.is_unsafe_to_print()) {
    fail Mistake { field, message: "that has a character that can't be printed" }
  }

  name
}

// Commas may separate thousands. Anywhere else, one is more likely a slip.
pub fn read_number(field: Str, typed: Str, low: Int, high: Int) -> Int {
  claim if succeeds { low <= result <= high }

  digits = unicode.trim(typed)
  if digits.replace(",", "").to_int() is some(number)
      and low <= number <= high
      and (not digits.has(',') or digits == number.with_commas()) {
    return number
  }

  fail Mistake {
    field,
    message: "type a whole number from {low.with_commas()} to {high.with_commas()}",
  }
}

pub fn read_count(field: Str, typed: Str) -> rates.Count {
  read_number(field, typed, 1, rates.max_count)
}
