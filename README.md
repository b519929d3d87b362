# Duckling Order Planner

A full-screen order form for a duck hatchery. The clerk enters the breed, the number of ducklings
and the day wanted. It allows for infertile eggs and failed hatches from recent batch records,
counts backward through the incubation, and checks the eggs, the setters and the hatchers. Then it
saves a work ticket, or offers the nearest day that fits.

## Running it

    stet build -o tmp/duckling-planner
    tmp/duckling-planner --demo tmp/demo    # a made-up hatchery, to try it out
    tmp/duckling-planner tmp/hatchery       # an empty one

The folder is made if it's missing, and can be anywhere. Each change is saved there at once, in
hatchery.dat. It's laid out for a terminal of at least 80 by 24.

To try it in the demo, press `n`, and enter `Niran`, Pekin (by `→`), `500` and `+31`. On the day that
the demo is made, the answer is that the hatcher has room for only 500 of the 629 fertile eggs, with
a ticket for three days later. `y` saves that ticket.

In an empty hatchery, first enter the machines and the eggs. Batch records are optional.

| Page | Keys |
|-|-|
| Any | `n` new order, `1` to `5` or `←` `→` change page, `↑` `↓` choose a row, `q` quit |
| 1 Tickets | `Enter` view, and then `p` to write ticket-N.txt for printing; `x` cancel; `u` reopen a canceled ticket; `s` switch out of a machine that's out; `l` close as lost; `h` record the hatch |
| 2 Calendar | `Enter` view all of a day's work and trays |
| 3 Eggs | `e` enter the eggs laid or expected, `b` next breed |
| 4 Batches | `a` add a past batch, `x` remove |
| 5 Machines | `a` add, `e` edit, `o` take out of service or put back, `x` remove |

A ticket is marked `!` if it holds trays in a machine on a day, from today on, when that's out of
service, and `*` if it's short of eggs. A ticket, a day or a list of tickets that's too long for the
screen scrolls with `↑` `↓`.

When things go wrong:
- Enter the true egg count, even if it's below what's promised. Tickets that aren't set give up
  what's missing, and take other free eggs if they can. You see which would change before `y` saves.
- Take a broken machine out with `o`, and press `s` on each ticket that's marked `!`.
- Press `l` on a batch that has died. Its trays are freed, and the order form opens to replace it.
- Press `u` on a ticket that shouldn't have been canceled, up to and including its set day. It comes
  back as it was, if its eggs and trays are still free and its machines are in service. Otherwise
  you're told why not. A short one also takes any free eggs that it can use.

In a form, `Enter` goes to the next row and then submits, and `Esc` closes it. A day is typed as
`14/2`, `14/2/2027`, `14/2/2570`, `2027-02-14`, or `+30` for 30 days from today. The letter keys
also work while the keyboard is set to Thai. NOTES.md has the hatchery's rules.

The program can't know the true date, so it believes the computer's. With a wrong date, a ticket's
days may already have passed.

## What's proved

For the open tickets, after any change and after reading any file:
- No machine is booked beyond its tray count on any day.
- Each batch has whole trays of its own, in the right kind of machine, and its eggs fit in them.
- They hold no more of a day's eggs than were entered.
- Each ticket has setter space for enough eggs to give its ducklings at the rates written on it,
  rounded up by less than one egg, and hatcher space for the fertile share. It has no more eggs than
  that, and none over 7 days old on its set day.
- Its days match its breed's incubation time, or a former one that src/breeds.stet lists.
- No two tickets, open or closed, have the same number.

For the answer to an order:
- The ticket offered is for that order, at the rates of the breed's five latest batches, or its
  usual rates if it has none. There's no answer only if nothing hatched in those batches.
- Its eggs are set the breed's incubation time before delivery, and not before today.
- It's for the day wanted if that fits, and otherwise for the nearest that does, or the later of
  two. There's no offer only if no day fits.
- A day is turned away only if no ticket for it could be booked, with any choice of eggs and machines.
- It has all the eggs that it needs, and needs every tray that it takes in each machine.
- Working it out never panics. Booking it then succeeds, unless its set day has passed, and leaves
  every other ticket as it was.

For each change:
- No ticket disappears, and none has its number, order, rates or days altered. Only canceling, or
  recording a hatch or a loss, closes one. That's just the ticket with that number, and only on the
  days when it's allowed.
- Whatever the date, no ticket gets eggs that an open, hatched or lost ticket has.
- A new or reopened ticket gets no tray in a machine on a day when that's out of service.
- A hatched or lost ticket never opens again.
- A canceled ticket is reopened exactly when its set day hasn't passed, its own eggs and trays are
  free, its machines are in service on its days, and it keeps the rules in the first list. A refusal
  changes nothing.
- A reopened ticket is in the list just once, with the number, order, rates, days, trays and eggs
  that it had, and no other ticket changes. Only a short one gains eggs, and no free egg is then fit
  for it while it's still short. Its place in the list is only tested.
- Entering eggs sets just those days' counts. It's refused exactly when one would be below what the
  open, set tickets hold, and then changes nothing.
- An open ticket loses eggs only when their day's count is cut, and never once it's set. It loses
  only those that are missing: none of that day's is then free, or has gone to another ticket.
- After eggs are entered or a ticket is canceled, no free egg is fit for a short ticket that isn't
  set. Neither changes another ticket's trays.
- A switch changes nothing but that ticket's trays, and adds none in a machine on a day when that's
  out. Each stage either leaves all the machines that affect it, or stays as it was. Eggs in any
  other machine stay there. That a stage switches whenever there's room, and the day from which its
  new trays are held, are only tested.
- The ducklings to expect from a number of eggs are rounded down.
- Taking a machine out of service, or putting it back, changes no ticket and no other machine. It's
  refused only for a past day, and otherwise the machine is out from today until the day given.
  Nothing else changes that, apart from removing a machine.
- The tickets that an outage is found to affect are just the open ones with trays in that machine on
  a day, from today on, when it's out. Showing and marking them is only tested.
- Recording a hatch adds its batch record, which is dated after the set day and no later than today.
- Booking, canceling, reopening, switching or recording a loss leaves the machines, the egg counts
  and the batch records as they were.
- The pages take up a change only once that very hatchery has been saved.
- The records that are saved read back the same, and pass the checks on reading.
- Starting writes a new hatchery only if the file is missing, and never if it can't be read.

The proofs start from the order and the day that the form passes in, and end at the ticket and the
bytes of the file. They take the table of breeds and the computer's date as right, and don't cover
time or memory.

## What's checked as it runs

- A file's checksum, and its tickets against the first list above, which is how that list holds for
  any file. One that fails is refused. A file from the first release has no checksum until the next
  change. It's refused if a ticket is short, but damage to it that breaks no rule, such as a higher
  tray count, isn't noticed.
- That an offer still fits when it's booked, and that a ticket to close or switch is open. Either
  would be a panic, but no key should change the hatchery while its dialog is open, which is tested.

## What's only tested

- That entering machines, or removing a batch record, does just what was asked, and is refused only
  when it should be. These, with orders for every breed, egg counts, closing and reopening tickets,
  outages, switches, restarts and a date that goes back, are compared with a plain model on random
  work.
- Which eggs and machines are chosen, which ticket gives up or gains eggs first, which of the
  batches from one day count as latest, and the reasons given for a day, a switch or a reopened
  ticket that doesn't fit.
- Reading the forms, dates and numbers, today's date, the screens and the printed ticket. That
  includes the marks, and that what `y` saves is what was shown.
- The disk: that the file which is read is the one that was saved, putting it back after a failed
  save, a power cut, two copies started at once, and a file with any bit changed.
- Speed. With 30 machines and 1,000 open tickets, an order takes some tens of milliseconds, and
  searching a whole year in vain about a second. Cutting a year's eggs takes a fifth of a second.

## The code

| In src/ | What it has |
|-|-|
| breeds, days, rates | Incubation times, dates, and the eggs that an order needs |
| tickets, bookings | A work ticket, and the rules about machines and eggs |
| planner | Whether a day fits, the nearest that does, and its ticket |
| sharing, switching | Which tickets give up or gain eggs, and leaving a machine that's out |
| proofs/ | The longer proofs for planner and switching |
| hatchery, storage, demo | Each change that the clerk can make, saving, and the made-up hatchery |
| golden/ | Files that earlier releases saved, which have to go on opening |
| app, view, pages/, widgets, fields, wording | The screens and keys |
