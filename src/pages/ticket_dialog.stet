// One ticket in full, and the file for printing it.
import extra/term_ui as ui
import /src/app { App, Notice }
import /src/hatchery { Outcome }
import /src/storage
import /src/tickets { Ticket }
import /src/widgets
import /src/wording

pub fn show(edit app: App, ticket: Ticket, outcome: Outcome?) {
  var lines: List<Text> = match outcome {
    some(ended) => ["CLOSED: {wording.outcome_text(ended)}"]
    none => wording.outage_lines(app.hatchery.bookings, ticket, app.today)
  }

  lines.append(wording.ticket_lines(ticket))

  ui.dialog("ticket", "Work ticket", width: :fixed(78), () => {
    widgets.body(lines)
    widgets.notice(app.notice)
    if widgets.key('p', "write a file to print") {
      app.notice = write_file(app.records, ticket.number, lines)
    }

    if ui.is_pressed(:escape, help: "close") or ui.is_pressed(:enter) { app.dialog = none }
    ui.key_help()
  })
}

fn write_file(records: storage.Records, number: Size, lines: [Text]) -> Notice {
  name = "ticket-{number}.txt"
  wording.explain_failure(() => records.save_printout(name, lines)) catch failure {
    return :problem("Not written: {failure.reason}")
  }

  :done("Wrote {name} in the hatchery's folder.")
}
