# Duckling Order Planner

A full-screen order form for a duck hatchery. The clerk enters the breed, the number of ducklings
and the day wanted. It allows for infertile eggs and failed hatches from recent batch records,
counts backward through the incubation, and checks the eggs, the setters and the hatchers. Then it
saves a work ticket, or offers the nearest day that fits.

## Running it

    stet build -o tmp/duckling-planner
    tmp/duckling-planner --demo tmp/demo    # a made-up hatchery, to try it out
    tmp/duckling-planner tmp/hatchery       # an empty one

The folder is made if it's missing, and can be anywhere. Each change is saved there at once, in
hatchery.dat. It's laid out for a terminal of at least 80 by 24.

To try it in the demo, press `n`, and enter `Niran`, Pekin (by `→`), `500` and `+31`. On the day that
the demo is made, the answer is that the hatcher has room for only 500 of the 629 fertile eggs, with
a ticket for three days later. `y` saves that ticket.

In an empty hatchery, first enter the machines and the eggs. Batch records are optional.

| Page | Keys |
|-|-|
| Any | `n` new order, `1` to `5` or `←` `→` change page, `↑` `↓` choose a row, `q` quit |
| 1 Tickets | `Enter` view, and then `p` to write ticket-N.txt for printing; `x` cancel; `h` record the hatch |
| 2 Calendar | Shows each day's trays and work |
| 3 Eggs | `e` enter the eggs laid or expected, `b` next breed |
| 4 Batches | `a` add a past batch, `x` remove |
| 5 Machines | `a` add, `e` edit, `x` remove |

In a form, `Enter` goes to the next row and then submits, and `Esc` closes it. A day is typed as
`14/2`, `14/2/2027`, `14/2/2570`, `2027-02-14`, or `+30` for 30 days from today. The letter keys
also work while the keyboard is set to Thai. NOTES.md has the hatchery's rules.

## What's proved

For the open tickets, after any change and after reading any file:
- No machine is booked beyond its tray count on any day.
- Each batch has whole trays of its own, in the right kind of machine, and its eggs fit in them.
- No more of a day's eggs are promised than were entered.
- Each ticket has enough eggs for its ducklings at the rates written on it, none over 7 days old,
  and setter space for them all, and hatcher space for the fertile share.

And for each order:
- Booking it leaves every other ticket as it was, and its eggs aren't set before today.
- Egg counts are rounded up, and by less than one egg.
- Counting backward gives the breed's incubation time and its days in the hatcher.
- The search for another day returns one that passes the check for eggs and space, and misses no
  nearer one that does.
- A change is only taken up once its save has succeeded.

The first four hold because each ticket is checked as it's booked or read. That the planner's
tickets always pass that check is only tested.

## What's only tested

- Which batches count as recent, whether the check for eggs and space turns away only the days that
  it must, and canceling and closing tickets. These are compared with a plain model on random work.
- Which eggs and machines are chosen, reading dates and numbers, the screens and the printed ticket.
- Saving and loading, with a failing disk, a power cut, and two copies started at once.
- Speed. With 30 machines and 1,000 open tickets, an order takes some tens of milliseconds, and
  searching a whole year in vain about a second and a half.

## The code

| In src/ | What it has |
|-|-|
| breeds, days, rates | Incubation times, dates, and the eggs that an order needs |
| tickets, bookings | A work ticket, and the rules about machines and eggs |
| planner | Whether a day fits, the nearest that does, and its ticket |
| hatchery, storage, demo | Each change that the clerk can make, saving, and the made-up hatchery |
| app, view, pages/, widgets, fields, wording | The screens and keys |
