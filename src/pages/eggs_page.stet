// One breed's eggs day by day, and the form for entering them.
import extra/term_ui as ui
import /src/app { App }
import /src/bookings { Lot }
import /src/breeds { Breed }
import /src/days { Day }
import /src/fields { Field, Mistake }
import /src/hatchery { Hatchery }
import /src/rates { Count }
import /src/sharing
import /src/tickets { Span, max_storage_days }
import /src/widgets
import /src/wording

const columns = [
  ui.TableColumn { title: "Laid on" },
  ui.TableColumn { title: "Eggs", width: :fixed(12), align: :right },
  ui.TableColumn { title: "Promised", width: :fixed(12), align: :right },
  ui.TableColumn { title: "Free", width: :fixed(12), align: :right },
]

const least_days_ahead = 30
const max_days_at_once = 366

pub fn show(edit app: App) {
  breed = app.egg_breed
  booked = copy app.hatchery
  first: Day = app.today - max_storage_days
  var last: Int = app.today + least_days_ahead
  for lot, _ in booked.bookings.eggs {
    if lot.breed == breed { last = max(last, lot.laid) }
  }

  ui.label("{breed.title} eggs, collected or expected. They keep for {max_storage_days} days.")
  app.selected = widgets.table(columns, last - first + 1, app.selected, "", row => {
    lot = Lot { breed, laid: first + row }
    day = days.text(lot.laid) + if lot.laid == app.today { " (today)" } else { "" }
    count = booked.bookings.eggs.get(lot) else 0
    promised = Int(booked.bookings.promised_eggs(lot))
    if count == 0 and promised == 0 { return [day, "-", "", ""] }
    [day, count.with_commas(), promised.with_commas(), booked.bookings.free_eggs(lot).with_commas()]
  })

  if widgets.key('b', "next breed") { app.egg_breed = Breed.all[(Int(breed) + 1) % Breed.all.size] }
  if widgets.key('e', "enter eggs") {
    app.dialog =
      :eggs(Form { breed, first_day: fields.filled_in(days.as_typed(first + app.selected)) })
  }
}

pub data Form {
  breed: Breed,
  first_day: Field,
  day_count: Field = fields.filled_in("1"),
  eggs: Field = fields.blank,
}

pub fn form_dialog(edit app: App, take form: Form) {
  earliest = app.today - max_storage_days
  widgets.form(edit app, "Eggs laid", "save", (edit current) => {
    if fields.breed(edit form.breed) { ui.focus("First day") }
    if fields.day("First day", edit form.first_day, current.today, earliest) { ui.focus("Days") }
    if fields.text("Days", edit form.day_count, hint: "in a row") { ui.focus("Eggs each day") }
    is_submitted = fields.text("Eggs each day", edit form.eggs, hint: "replaces the old count")
    current.dialog = :eggs(form)
    if is_submitted {
      submit(edit current, form, earliest) catch mistake { fields.report(edit current, mistake) }
    }
  })
}

fn submit(edit app: App, form: Form, earliest: Day) {
  first = fields.read_day("First day", form.first_day.text, app.today, earliest)
  if first < earliest {
    fail Mistake { field: "First day", message: "those eggs are too old to set" }
  }

  day_count = fields.read_number("Days", form.day_count.text, 1, max_days_at_once)
  eggs = fields.read_number("Eggs each day", form.eggs.text, 0, rates.max_count)
  entry = Entry {
    breed: form.breed,
    span: Span { first, last: first + day_count - 1 },
    each_day: Count.of(eggs),
    today: app.today,
  }

  trial = app.try_out((edit kept) => entry.apply(edit kept)) else return
  changed = sharing.changed_tickets(app.hatchery.bookings, trial.bookings)
  if changed.is_empty() { return save(edit app, entry) }
  app.dialog = :egg_changes(Preview {
    form: Form { ..form, first_day: fields.filled_in(days.as_typed(first)) },
    entry,
    lines: changed.map(ticket => wording.lack_line(ticket)),
  })
}

// The eggs that were typed, and the day on which they were checked.
data Entry { breed: Breed, span: Span, each_day: Count?, today: Day }

fn Entry.apply(self, edit kept: Hatchery) { kept.enter_eggs(@breed, @span, @each_day, @today) }

fn save(edit app: App, entry: Entry) {
  if not app.change((edit kept) => entry.apply(edit kept)) { return }
  Span { first, last } = entry.span
  app.say(
    "Saved the eggs for {(last - first + 1).with_noun("day", "days")} from {days.text(first)}."
  )
  (app.egg_breed, app.selected) = (entry.breed, first - (entry.today - max_storage_days))
}

pub type Preview { form: Form, entry: Entry, lines: List<Text> }

pub fn preview_dialog(edit app: App, preview: Preview) {
  ui.dialog("egg changes", "Save these eggs?", width: :fixed(72), () => {
    ui.text("These tickets would change, and then be as follows.")
    widgets.body(preview.lines)
    widgets.notice(app.notice)
    if widgets.key('y', "save") {
      if app.today == preview.entry.today {
        save(edit app, preview.entry)
      } else {
        // One of the tickets may have been set since.
        (app.dialog, app.notice) = (:eggs(preview.form), :problem(wording.date_changed))
      }
    }

    if ui.is_pressed(:escape, help: "change nothing") { app.dialog = none }
    ui.key_help()
  })
}
