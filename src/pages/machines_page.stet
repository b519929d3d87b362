// The list of setters and hatchers, the form for one, and taking one out of service.
import unicode
import extra/term_ui as ui
import ./message { Message }
import /src/app { App }
import /src/bookings { Machine, Outage }
import /src/fields { Field }
import /src/tickets { Stage }
import /src/widgets
import /src/wording

const columns = [
  ui.TableColumn { title: "Machine" },
  ui.TableColumn { title: "Kind", width: :fixed(8) },
  ui.TableColumn { title: "Trays", width: :fixed(10), align: :right },
  ui.TableColumn { title: "Eggs a tray", width: :fixed(12), align: :right },
  ui.TableColumn { title: "Service", width: :fit },
]

pub fn show(edit app: App) {
  machines = app.hatchery.bookings.machines.entry_list()
  app.selected = widgets.table(
    columns,
    machines.size,
    app.selected,
    "There are no machines yet. Press a to add a setter, and again for a hatcher.",
    row => {
      machine = machines[row].value
      [
        machines[row].key,
        machine.stage.title,
        machine.trays.with_commas(),
        machine.eggs_per_tray.with_commas(),
        wording.service(app.hatchery.bookings.outage_on(machines[row].key, app.today)),
      ]
    },
  )

  if widgets.key('a', "add") { app.dialog = :machine(Form {}) }

  chosen = machines.get(app.selected) else return
  if widgets.key('e', "edit") { app.dialog = :machine(Form.of(chosen.key, chosen.value)) }
  if widgets.key('o', "out of service") { app.dialog = :outage(OutageForm { name: chosen.key }) }
  if widgets.key('x', "remove") { app.dialog = :remove_machine(chosen.key) }
}

pub data Form {
  // Tickets know a machine by its name, so only a new one can be given a name.
  is_new: Bool = true,
  name: Field = fields.blank,
  stage: Size = 0,
  trays: Field = fields.blank,
  eggs_per_tray: Field = fields.blank,
}

fn Form.of(name: Str, machine: Machine) -> Form {
  Form {
    is_new: false,
    name: fields.filled_in(name),
    stage: Int(machine.stage),
    trays: fields.filled_in("{machine.trays}"),
    eggs_per_tray: fields.filled_in("{machine.eggs_per_tray}"),
  }
}

pub fn form_dialog(edit app: App, take form: Form) {
  title = if form.is_new { "New machine" } else { "Edit {form.name.text}" }
  widgets.form(edit app, title, "save", (edit current) => {
    if form.is_new and fields.text("Name", edit form.name) { ui.focus("Kind") }
    if fields.choice("Kind", Stage.all.map(stage => stage.title), edit form.stage) {
      ui.focus("Trays")
    }

    if fields.text("Trays", edit form.trays) { ui.focus("Eggs a tray") }
    is_submitted = fields.text("Eggs a tray", edit form.eggs_per_tray)
    current.dialog = :machine(form)
    if is_submitted {
      submit(edit current, form) catch mistake { fields.report(edit current, mistake) }
    }
  })
}

fn submit(edit app: App, form: Form) {
  name = fields.read_name("Name", form.name.text)
  machine = Machine {
    stage: Stage.all[form.stage],
    trays: fields.read_count("Trays", form.trays.text),
    eggs_per_tray: fields.read_count("Eggs a tray", form.eggs_per_tray.text),
  }

  is_saved = app.change((edit hatchery) => {
    if form.is_new {
      hatchery.add_machine(name, machine)
    } else {
      hatchery.change_machine(name, machine)
    }
  })

  if is_saved { app.say("Saved {name}.") }
}

pub fn removal_dialog(edit app: App, name: Str) {
  if widgets.confirm(edit app, "Remove {name}?") {
    if app.change((edit hatchery) => hatchery.remove_machine(name)) { app.say("Removed {name}.") }
  }
}

pub data OutageForm { name: Text, back_on: Field = fields.blank }

pub fn outage_dialog(edit app: App, take form: OutageForm) {
  widgets.form(edit app, "Take {form.name} out of service", "save", (edit current) => {
    is_submitted = fields.day("Back on", edit form.back_on, current.today, earliest: current.today)
    ui.label("Blank means until further notice. +0 puts it back now.", style: fields.muted)
    current.dialog = :outage(form)
    if is_submitted {
      submit_outage(edit current, form) catch mistake { fields.report(edit current, mistake) }
    }
  })
}

fn submit_outage(edit app: App, form: OutageForm) {
  today = app.today
  outage: Outage = if unicode.trim(form.back_on.text).is_empty() {
    :until_further_notice
  } else {
    :back_on(fields.read_day("Back on", form.back_on.text, today, earliest: today))
  }

  name = form.name
  if not app.change((edit kept) => kept.set_outage(name, outage, today)) { return }
  numbers = app.hatchery.bookings.affected_by(name, today)
  if numbers.is_empty() { return app.say("No ticket is affected. Saved {name}.") }
  app.dialog = :message(Message {
    title: "Saved {name}",
    lines: [
      "Affected tickets: {numbers.map(number => "{number}").join(", ")}.",
      "They keep their trays in this machine, on days when it's out.",
    ],
  })
}
