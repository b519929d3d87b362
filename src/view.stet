// The whole screen: a title, one of the pages, a line of keys, and any dialog on top.
import extra/term_ui as ui
import extra/tui { Style }
import ./app { App, Dialog, Page }
import ./days
import ./pages/batches_page
import ./pages/calendar_page
import ./pages/close_dialog
import ./pages/eggs_page
import ./pages/machines_page
import ./pages/message
import ./pages/order_form
import ./pages/reopen_dialog
import ./pages/switch_dialog
import ./pages/ticket_dialog
import ./pages/tickets_page
import ./widgets

// This runs again after every key or timer, so change the state only inside a handler, such as
// `if ui.is_pressed(…)`.
pub fn show(edit app: App) {
  // A notice stays until the next key.
  ui.intercept_keys(_ => {
    app.notice = none
    false
  })

  ui.column(padding: (1, 0), () => {
    title_bar(app)
    page_tabs(edit app)
    ui.separator()
    page(edit app)
    widgets.notice(if app.dialog is none { app.notice } else { none })
    if widgets.key('n', "new order") { app.dialog = :order(order_form.Form {}) }
    if widgets.key('q', "quit") { ui.quit() }
    if app.dialog is none { ui.key_help() } else { ui.label("") }
  })

  if app.dialog is some(open) { dialog(edit app, open) }
}

fn title_bar(app: App) {
  ui.row(() => {
    ui.label("Duckling Order Planner", style: Style { color: :yellow, bold: true })
    ui.spacer()
    ui.label("Today is {days.text(app.today)}")
  })
}

fn page_tabs(edit app: App) {
  var index: Size = Int(app.page)
  titles = Page.all.map(page => "{Int(page) + 1} {page.title}")
  ui.tabs("pages", titles.map(title => title[..]), edit index, takes_focus: false)
  for position in 0..titles.size {
    if ui.is_pressed(:char(Char(u8(position) + '1'))) { index = position }
  }

  app.open(Page.all[index])
}

fn page(edit app: App) {
  // Each page starts with its own scroll position.
  ui.component(app.page.name, () => match app.page {
    :tickets => tickets_page.show(edit app)
    :calendar => calendar_page.show(edit app)
    :eggs => eggs_page.show(edit app)
    :batches => batches_page.show(edit app)
    :machines => machines_page.show(edit app)
  })
}

fn dialog(edit app: App, open: Dialog) {
  match open {
    :order(form) => order_form.form_dialog(edit app, form)
    :answer(answer) => order_form.answer_dialog(edit app, answer)
    :ticket(ticket, outcome) => ticket_dialog.show(edit app, ticket, outcome)
    :close(question) => close_dialog.show(edit app, question)
    :reopen(ticket) => reopen_dialog.show(edit app, ticket)
    :switch(plan) => switch_dialog.show(edit app, plan)
    :eggs(form) => eggs_page.form_dialog(edit app, form)
    :egg_changes(preview) => eggs_page.preview_dialog(edit app, preview)
    :batch(form) => batches_page.form_dialog(edit app, form)
    :remove_batch(index) => batches_page.removal_dialog(edit app, index)
    :machine(form) => machines_page.form_dialog(edit app, form)
    :remove_machine(name) => machines_page.removal_dialog(edit app, name)
    :outage(form) => machines_page.outage_dialog(edit app, form)
    :message(shown) => message.show(edit app, shown)
  }
}
