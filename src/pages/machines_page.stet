// The list of setters and hatchers, and the form for one.
import extra/term_ui as ui
import /src/app { App }
import /src/bookings { Machine }
import /src/fields
import /src/tickets { Stage }
import /src/widgets

const columns = [
  ui.TableColumn { title: "Machine" },
  ui.TableColumn { title: "Kind", width: :fixed(8) },
  ui.TableColumn { title: "Trays", width: :fixed(10), align: :right },
  ui.TableColumn { title: "Eggs a tray", width: :fixed(12), align: :right },
]

pub fn show(edit app: App) {
  machines = app.hatchery.bookings.machines.entry_list()
  app.selected = widgets.table(
    columns,
    machines.size,
    app.selected,
    "There are no machines yet. Press a to add a setter, and again for a hatcher.",
    row => {
      machine = machines[row].value
      [
        machines[row].key,
        machine.stage.title,
        machine.trays.with_commas(),
        machine.eggs_per_tray.with_commas(),
      ]
    },
  )

  if widgets.key('a', "add") { app.dialog = :machine(Form {}) }

  chosen = machines.get(app.selected) else return
  if widgets.key('e', "edit") { app.dialog = :machine(Form.of(chosen.key, chosen.value)) }
  if widgets.key('x', "remove") { app.dialog = :remove_machine(chosen.key) }
}

pub data Form {
  // Tickets know a machine by its name, so only a new one can be given a name.
  is_new: Bool = true,
  name: Text = "",
  stage: Size = 0,
  trays: Text = "",
  eggs_per_tray: Text = "",
}

fn Form.of(name: Str, machine: Machine) -> Form {
  Form {
    is_new: false,
    name,
    stage: Int(machine.stage),
    trays: "{machine.trays}",
    eggs_per_tray: "{machine.eggs_per_tray}",
  }
}

pub fn form_dialog(edit app: App, take form: Form) {
  title = if form.is_new { "New machine" } else { "Edit {form.name}" }
  widgets.form(edit app, title, "save", (edit current) => {
    if form.is_new and fields.text("Name", edit form.name) { ui.focus("Kind") }
    if fields.choice("Kind", Stage.all.map(stage => stage.title), edit form.stage) {
      ui.focus("Trays")
    }

    if fields.text("Trays", edit form.trays) { ui.focus("Eggs a tray") }
    is_submitted = fields.text("Eggs a tray", edit form.eggs_per_tray)
    current.dialog = :machine(form)
    if is_submitted {
      submit(edit current, form) catch mistake { fields.report(edit current, mistake) }
    }
  })
}

fn submit(edit app: App, form: Form) {
  name = fields.read_name("Name", form.name)
  machine = Machine {
    stage: Stage.all[form.stage],
    trays: fields.read_count("Trays", form.trays),
    eggs_per_tray: fields.read_count("Eggs a tray", form.eggs_per_tray),
  }

  _ = app.change("Saved {name}.", (edit hatchery) => {
    if form.is_new {
      hatchery.add_machine(name, machine)
    } else {
      hatchery.change_machine(name, machine)
    }
  })
}

pub fn removal_dialog(edit app: App, name: Str) {
  if widgets.confirm(edit app, "Remove {name}?") {
    _ = app.change("Removed {name}.", (edit hatchery) => hatchery.remove_machine(name))
  }
}
