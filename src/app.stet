// The state of the interface, and the one way in which it changes the hatchery.
import ./breeds { Breed }
import ./days { Day }
import ./hatchery { Hatchery, Outcome }
import ./pages/batches_page
import ./pages/close_dialog
import ./pages/eggs_page
import ./pages/machines_page
import ./pages/message { Message }
import ./pages/order_form
import ./pages/switch_dialog
import ./refusals { Refusal }
import ./storage { Records }
import ./tickets { Ticket, max_storage_days }
import ./wording

pub table Page | title: Str {
  tickets      | "Tickets"
  calendar     | "Calendar"
  eggs         | "Eggs"
  batches      | "Batches"
  machines     | "Machines"
}

pub type Dialog =
  | order(order_form.Form)
  | answer(order_form.Answer)
  | ticket(Ticket, Outcome?)
  | close(close_dialog.Question)
  | reopen(Ticket)
  | switch(switch_dialog.Switch)
  | eggs(eggs_page.Form)
  | egg_changes(eggs_page.Preview)
  | batch(batches_page.Form)
  | remove_batch(index: Size)
  | machine(machines_page.Form)
  | remove_machine(name: Text)
  | outage(machines_page.OutageForm)
  | message(Message)

// What came of the last key.
pub type Notice = done(Text) | problem(Text)

pub type App {
  pub readonly records: Records,
  // Only `change` replaces this, so no page can show what hasn't been saved. The interface copies
  // its state at each key, so it's shared.
  pub readonly hatchery: Frozen<Hatchery>,
  pub today: Day,
  pub page: Page = :tickets,
  // A row of the page's list.
  pub selected: Size = 0,
  // Whose eggs are listed.
  pub egg_breed: Breed = :khaki_campbell,
  pub dialog: Dialog? = none,
  pub notice: Notice? = none,
}

pub fn App.new(take records: Records, take kept: Hatchery, today: Day) -> App {
  App { records, hatchery: Frozen.of(kept), today }
}

pub fn App.open(edit self, page: Page) {
  if page == @page { return }
  @page = page

  // The eggs' list begins with the oldest that can be set, and opens at today's.
  @selected = if page is :eggs { max_storage_days } else { 0 }
}

pub fn App.say(edit self, take done: Text) { @notice = :done(done) }

pub fn App.refuse(edit self, refusal: Refusal) { @notice = :problem(wording.refusal_line(refusal)) }

// Returns the hatchery as a change would leave it, and saves nothing. If the change is refused, it
// tells the clerk why, and returns none.
pub fn App.try_out(edit self, apply: fn(edit Hatchery) fails Refusal) -> Hatchery? {
  var changed = copy @hatchery.value
  apply(edit changed) catch refusal {
    @refuse(refusal)
    return none
  }

  changed
}

// Makes a change and saves it, and only then shows it and closes the dialog. If either fails, the
// hatchery and the dialog stay as they were, and the clerk is told why.
pub fn App.change(edit self, apply: fn(edit Hatchery) fails Refusal) -> Bool {
  claim if result {
    last Records.save(_, saved) returned _ and identical(saved, @hatchery.value)
  }

  claim every Records.save(_, saved) returned _ { identical(saved, @hatchery.value) }
  claim if Records.save returned _ { result or Records.save failed _ }

  // A page can't lose a ticket, even by putting another hatchery in this one's place.
  claim every ticket in (old @hatchery).bookings.tickets { @hatchery.still_has(ticket) }
  claim every entry in (old @hatchery).closed { @hatchery.still_has_closed(entry) }

  // No dialog, such as an offer, outlives the hatchery that it was about.
  claim if result { @dialog is none }
  claim result or (identical(@hatchery, old @hatchery) and @notice is some(:problem(_)))

  changed = @try_out(apply) else return false
  wording.explain_failure(() => @records.save(changed)) catch failure {
    var problem = "Not saved: {failure.reason}"
    if failure.is_from_disk {
      @records.undo_save(@hatchery.value) catch _ {
        problem.add("\nThe change may be in the file anyway, so check at the next start.")
      }
    }

    @notice = :problem(problem)
    return false
  }

  (@hatchery, @dialog) = (Frozen.of(changed), none)
  true
}
