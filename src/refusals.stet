// Why a change can be refused, and what can be done to an open ticket on each day.
import ./bookings { Obstacle }
import ./days { Day }
import ./tickets { Ticket }

pub type Refusal =
  | nothing_hatched
  | set_day_passed
  | eggs_owed
  | already_set
  | set_with_no_eggs
  | not_set_yet
  | not_hatched_yet
  | hatched_too_soon(set: Day)
  | name_taken
  | back_day_passed
  | promised_to(ticket: Size)
  | not_canceled
  | too_late_to_reopen(set: Day)
  | cannot_reopen(Obstacle)

pub type Action = cancel | switch | hatch | loss

// Both the change and the key that leads to it ask this.
pub fn refusal_of(action: Action, ticket: Ticket, today: Day) -> Refusal? {
  // With no eggs, there's nothing to switch or hatch, and it's too late to get any.
  if ticket.is_set(today) and ticket.eggs.is_empty() and action is not :loss {
    return :set_with_no_eggs
  }

  match action {
    // Eggs that have been in a setter can't go back to the store, and still fill its trays.
    :cancel => if ticket.is_set(today) { :already_set } else { none }
    :switch => none
    :hatch => if today < ticket.schedule.delivery { :not_hatched_yet } else { none }
    :loss => if today < ticket.schedule.set { :not_set_yet } else { none }
  }
}
