// The records of past batches, and the form for one.
import time { Date }
import extra/term_ui as ui
import /src/app { App }
import /src/breeds { Breed }
import /src/days { Day }
import /src/fields { Field }
import /src/rates { Batch }
import /src/tickets { Ticket }
import /src/widgets
import /src/wording

const columns = [
  ui.TableColumn { title: "Hatched on", width: :fixed(15) },
  ui.TableColumn { title: "Breed" },
  ui.TableColumn { title: "Eggs set", width: :fixed(10), align: :right },
  ui.TableColumn { title: "Fertile", width: :fixed(10), align: :right },
  ui.TableColumn { title: "Hatched", width: :fixed(10), align: :right },
  ui.TableColumn { title: "Rate", width: :fixed(7), align: :right },
]

// The latest hatch is at the top.
pub fn show(edit app: App) {
  kept = copy app.hatchery
  count = kept.batches.size
  if_empty =
    "There are no batch records yet, so orders use each breed's usual rates. Press a to add one."
  app.selected = widgets.table(columns, count, app.selected, if_empty, row => {
    batch = kept.batches[count - 1 - row]
    [
      days.text(batch.hatch_day),
      batch.breed.title,
      batch.set.with_commas(),
      batch.fertile.with_commas(),
      batch.hatched.with_commas(),
      wording.percent(batch.hatched, batch.set),
    ]
  })

  if widgets.key('a', "add") { app.dialog = :batch(Form {}) }

  if count == 0 { return }
  index = count - 1 - app.selected
  breed = kept.batches[index].breed
  summary = rates.recent(kept.batches, breed).map(recent => wording.rates_line(recent))
    else "nothing hatched lately"
  ui.label("{breed.title}: {summary}")
  if widgets.key('x', "remove") { app.dialog = :remove_batch(index) }
}

pub data Form {
  // The ticket that this record closes, if any.
  ticket: Size? = none,
  breed: Breed = :khaki_campbell,
  hatch_day: Field = fields.blank,
  set: Field = fields.blank,
  fertile: Field = fields.blank,
  hatched: Field = fields.blank,
}

pub fn Form.for_ticket(ticket: Ticket) -> Form {
  Form {
    ticket: ticket.number,
    breed: ticket.order.breed,
    hatch_day: fields.filled_in(days.as_typed(ticket.schedule.delivery)),
    set: fields.filled_in("{ticket.egg_count()}"),
  }
}

// Returns the first day of the twelve months that end today. A day with no year is in those.
fn year_ago(today: Day) -> Day {
  last_year = Date.from_day_number(today).plus_months(-12) else panic("it's not the year 0")
  last_year.day_number() + 1
}

pub fn form_dialog(edit app: App, take form: Form) {
  title = form.ticket.map(number => "Hatch of ticket {number}") else "Batch record"
  widgets.form(edit app, title, "save", (edit current) => {
    if form.ticket is none and fields.breed(edit form.breed) { ui.focus("Hatched on") }
    if fields.day("Hatched on", edit form.hatch_day, current.today, year_ago(current.today)) {
      ui.focus("Eggs set")
    }

    if fields.text("Eggs set", edit form.set) { ui.focus("Fertile") }
    if fields.text("Fertile", edit form.fertile, hint: "eggs, at candling") { ui.focus("Hatched") }
    is_submitted = fields.text("Hatched", edit form.hatched, hint: "ducklings fit to sell")
    current.dialog = :batch(form)
    if is_submitted {
      submit(edit current, form) catch mistake { fields.report(edit current, mistake) }
    }
  })
}

fn submit(edit app: App, form: Form) {
  today = app.today
  hatch_day = fields.read_day("Hatched on", form.hatch_day.text, today, year_ago(today))
  set = fields.read_number("Eggs set", form.set.text, 1, rates.max_batch_eggs)
  fertile = fields.read_number("Fertile", form.fertile.text, 0, set)
  hatched = fields.read_number("Hatched", form.hatched.text, 0, fertile)
  batch = Batch { breed: form.breed, hatch_day, set, fertile, hatched }
  is_saved = app.change((edit hatchery) => match form.ticket {
    some(number) => hatchery.record_hatch(number, batch, today)
    none => hatchery.add_batch(batch, today)
  })

  if is_saved { app.say("Saved the batch record.") }
}

pub fn removal_dialog(edit app: App, index: Size) {
  batch = app.hatchery.batches[index]
  question = "Remove the {batch.breed.title} batch of {days.text(batch.hatch_day)}?"
  if widgets.confirm(edit app, question) {
    if app.change((edit hatchery) => hatchery.remove_batch(index)) {
      app.say("Removed the batch record.")
    }
  }
}
