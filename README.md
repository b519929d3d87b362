# Duckling Order Planner

A full-screen order form for a duck hatchery. The clerk enters the breed, the number of ducklings
and the day wanted. It allows for infertile eggs and failed hatches from recent batch records,
counts backward through the incubation, and checks the eggs, the setters and the hatchers. Then it
saves a work ticket, or offers the nearest day that fits.

## Running it

    stet build -o tmp/duckling-planner
    tmp/duckling-planner --demo tmp/demo    # a made-up hatchery, to try it out
    tmp/duckling-planner tmp/hatchery       # an empty one

The folder is made if it's missing, and can be anywhere. Each change is saved there at once, in
hatchery.dat. It's laid out for a terminal of at least 80 by 24.

Quit before you restore a backup. If the folder's records change while the program is open, it saves
nothing more, leaves them alone, and tells you to quit and start again. There are limits to that:
- It only looks when it has something to write, so until then the screen shows the old records.
- It looks just before it writes, so a file that's copied in during that instant can still be lost.
  Two copies of this release on one computer take turns. An earlier release doesn't look at all.
- It can't stop a backup from replacing tickets that were saved after that was made.

To try it in the demo, press `n`, and enter `Niran`, Pekin (by `→`), `500` and `+31`. On the day that
the demo is made, the answer is that the hatcher has room for only 500 of the 629 fertile eggs, with
a ticket for three days later. `y` saves that ticket.

In an empty hatchery, first enter the machines and the eggs. Batch records are optional.

| Page | Keys |
|-|-|
| Any | `n` new order, `1` to `5` or `←` `→` change page, `↑` `↓` choose a row, `q` quit |
| 1 Tickets | `Enter` view, and then `p` to write ticket-N.txt for printing; `x` cancel; `u` reopen a canceled ticket; `s` switch out of a machine that's out; `l` close as lost; `h` record the hatch |
| 2 Calendar | `Enter` view all of a day's work and trays |
| 3 Eggs | `e` enter the eggs laid or expected, `b` next breed |
| 4 Batches | `a` add a past batch, `x` remove |
| 5 Machines | `a` add, `e` edit, `o` take out of service or put back, `x` remove |

A ticket is marked `!` if it holds trays in a machine on a day, from today on, when that's out of
service, and `*` if it's short of eggs. A ticket, a day or a list of tickets that's too long for the
screen scrolls with `↑` `↓`.

To confirm `x` or `l` on a ticket, type its number and `Enter`.

When things go wrong:
- Enter the true egg count, even if it's below what's promised. Tickets that aren't set give up
  what's missing, and take other free eggs if they can. You see which would change before `y` saves.
- Take a broken machine out with `o`, and press `s` on each ticket that's marked `!`. A short batch
  that's already set only needs room for the eggs that it has.
- Press `l` on a batch that has died, or was set with no eggs. Its trays are freed, and the order form
  opens to replace it.
- Press `u` on a ticket that shouldn't have been canceled, up to and including its set day. It comes
  back as it was, if its eggs and trays are still free and its machines are in service. Otherwise
  you're told why not. A short one also takes any free eggs that it can use.

In a form, `Enter` goes to the next row and then submits, and `Esc` closes it. If a row is already
filled in, typing replaces it, `Backspace` edits it and `Enter` keeps it. A day is typed as `14/2`,
`14/2/2027`, `14/2/2570`, `2027-02-14`, or `+30` for 30 days from today. The letter keys also work
while the keyboard is set to Thai. NOTES.md has the hatchery's rules.

The program can't know the true date, so it believes the computer's. With a wrong date, a ticket's
days may already have passed. If the date goes back, short tickets that are no longer set take any
free eggs before the next order is checked, and you're told which.

## What's proved

For the open tickets, after any change and after reading any file:
- No machine is booked beyond its tray count on any day.
- Each batch has whole trays of its own, in the right kind of machine, and its eggs fit in them.
- They hold no more of a day's eggs than were entered.
- No ticket has more eggs than its setter trays hold, and it has hatcher space for their fertile
  share. None of them is over 7 days old on its set day.
- It has places for no more eggs than give its ducklings at the rates written on it, rounded up by
  less than one egg. It's booked with all those places, and gives some up only by switching once set.
- Its days match its breed's incubation time, or a former one that src/breeds.stet lists.
- No two tickets, open or closed, have the same number.

For the answer to an order:
- The ticket offered is for that order, at the rates of the breed's five latest batches, or its
  usual rates if it has none. There's no answer only if nothing hatched in those batches.
- Its eggs are set the breed's incubation time before delivery, and not before today.
- It's for the day wanted if that fits, and otherwise for the nearest that does, or the later of
  two. There's no offer only if no day fits.
- A day is turned away only if no ticket for it could be booked, with any choice of eggs and machines.
- It has all the eggs that it needs, and needs every tray that it takes in each machine.
- An order is only checked when there are no free eggs that a short ticket could use. Whatever the
  date, it's never booked with such eggs. That the clerk is told who got them, and then gets the
  answer, is only tested.
- Working it out never panics. Booking it then succeeds, unless its set day has passed or a short
  ticket could now use free eggs, and leaves every other ticket as it was.

For every change:
- No ticket disappears, and none has its number, order, rates or days altered.
- Only canceling, or recording a hatch or a loss, closes a ticket. Each closes just the one that was
  asked for, and only on the days when that's allowed.
- A hatched or lost ticket never opens again.
- Whatever the date, no ticket gets eggs that an open, hatched or lost ticket has.
- No ticket gains a tray in a machine on a day when that's out of service.
- Booking, canceling, reopening, switching or recording a loss leaves the machines, the egg counts
  and the batch records as they were.
- Recording a hatch adds its batch record, which is dated after the set day and no later than today.

For reopening a canceled ticket:
- It's reopened exactly when its set day hasn't passed, its own eggs and trays are free, its machines
  are in service on its days, and it keeps the rules for open tickets above. A refusal changes nothing.
- It comes back just once, with the number, order, rates, days, trays and eggs that it had. No other
  ticket changes. Its place in the list is only tested.
- If it was short, it also takes free eggs, until it has enough or there are no more that it can use.

For eggs:
- Entering eggs sets just those days' counts. It's refused exactly when a count would be below what
  open tickets have already set, and then changes nothing.
- An open ticket loses eggs only when their day's count is cut, and never once it's set. It loses no
  more than are missing, and none of them goes to another ticket. That a cut also allows for the eggs
  that hatched and lost tickets used is only tested.
- After eggs are entered or a ticket is canceled, there are no free eggs that a short ticket could
  use, unless it's already set or was switched with fewer eggs than planned. The open tickets keep
  their trays.
- A ticket that was switched with fewer eggs than planned never gains any.
- The ducklings to expect from a number of eggs are rounded down.

For a machine that's out of service:
- Taking it out, or putting it back, changes no ticket and no other machine. It's refused only for a
  past day, and otherwise the machine is out from today until the day given. Nothing else changes
  that, apart from removing a machine.
- The tickets that it affects are just the open ones with trays in it on a day, from today on, when
  it's out. Showing and marking them is only tested.
- A switch changes nothing but that ticket's trays. At each stage, the eggs either leave all the
  machines that affect the ticket, or stay as they were. Eggs in any other machine stay there. The day
  from which its new trays are held is only tested.
- A stage places the eggs planned for those machines. Once the ticket is set, it places the eggs that
  it has, or their fertile share, if that's fewer. It switches whenever there's room for that many,
  and otherwise gives that number and the room. That `s` tries both stages is only tested.
- A ticket that was set with no eggs can't be switched, canceled or hatched.

For saving:
- A change takes effect only once it has been saved.
- The records are only written by a call that first compares the file with the bytes that this
  program last read or saved. That comparison is Stet's own, and is made at each save.
- What's put in the file reads back the same, and passes the checks on reading. That nothing is left
  out of it, such as the batch records or which machines are out, is only tested.
- Starting writes a new hatchery only if the file is missing, and never if it can't be read.

The proofs start from what a page passes in, such as the order, the day and the chosen ticket, and
end at the ticket and the bytes of the file. They take the table of breeds and the computer's date as
right, and don't cover time or memory.

## What's checked as it runs

- A file's checksum, and that its open tickets keep the rules above. A file that fails is refused,
  which is how those rules hold for any file. A file from the first release has no checksum until the
  next change. It's refused if a ticket is short, but damage to it that breaks no rule, such as a
  higher tray count, isn't noticed.
- That an offer still fits when it's booked, and that a ticket to close or switch is open. Either
  would be a panic, but no key should change the hatchery while its dialog is open, which is tested.

## What's only tested

- That entering machines, or removing a batch record, does just what was asked, and is refused only
  when it should be. These, with orders for every breed, egg counts, closing and reopening tickets,
  outages, switches, restarts and a date that goes back, are compared with a plain model on random
  work.
- Which eggs and machines are chosen, which ticket gives up or gains eggs first, which of the
  batches from one day count as latest, and the reasons given for a day or a reopened ticket that
  doesn't fit.
- Reading the forms, dates and numbers, today's date, the screens and the printed ticket. That
  includes the marks, that what `y` saves is what was shown, and that only its number confirms
  canceling or losing a ticket.
- The disk: that the file which is read is the one that was saved, putting it back after a failed
  save, a power cut, copies that start or save at once, records or a folder that are replaced, and a
  file with any bit changed.
- Speed. With 30 machines and 1,000 open tickets, an order takes some tens of milliseconds, and
  searching a whole year in vain about a second. Cutting a year's eggs takes a fifth of a second.

## The code

| In src/ | What it has |
|-|-|
| breeds, days, rates | Incubation times, dates, and the eggs that an order needs |
| tickets, bookings | A work ticket, and the rules about machines and eggs |
| planner | Whether a day fits, the nearest that does, and its ticket |
| sharing, switching | Which tickets give up or gain eggs, and leaving a machine that's out |
| proofs/ | The longer proofs for planner and switching |
| hatchery, storage, demo | Each change that the clerk can make, saving, and the made-up hatchery |
| golden/ | Files that earlier releases saved, which have to go on opening |
| app, view, pages/, widgets, fields, wording | The screens and keys |
