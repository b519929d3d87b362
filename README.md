# Duckling Order Planner

This is a full-screen order form for a duck hatchery. When a farmer calls, the clerk enters the
breed, the number of ducklings and the day wanted. The program works out how many eggs that takes,
when they have to be set, and whether the setters and hatchers have room. It then offers a work
ticket for that day, or for the nearest day that fits.

## Taking an order

Build the program, and start it with a made-up hatchery in a new folder. The screen is laid out for
a terminal of at least 80 by 24.

    stet build -o tmp/duckling-planner
    tmp/duckling-planner --demo tmp/demo

It opens on a list of two tickets, for Malee and Somchai. The dates below are from a demo that was
made on Thursday 7 January 2027. On another day they move along with it, and the counts are the
same.

1. Press `n`. The form "New order" opens.
2. Type `Niran`, and press `Enter`.
3. Press `→` twice, so that the breed is Pekin, and press `Enter`.
4. Type `500`, and press `Enter`.
5. Type `+31`, which means 31 days from today, and press `Enter`. The answer appears:

       It doesn't fit on Sun 7 Feb 2027.
       - Hatcher space: 629 eggs to place, room for 500.
       The nearest day that fits is Wed 10 Feb 2027, 3 days later.
       y save this ticket  escape change the order
       ──────────────────────────────────────────────────────────────────────────
       Ticket 3 for Niran: Pekin, 500 ducklings
       Allows for 85.8% fertile, and 79.6% of those hatch (1 batch)
       Set      Wed 13 Jan 2027: 732 eggs
                  400 laid 6 Jan, 332 laid 7 Jan
                  into Setter A: 6 trays, 732 eggs
       Move     Sun 7 Feb 2027: 629 fertile eggs
                  into Hatcher A: 7 trays, 629 eggs
       Deliver  Wed 10 Feb 2027: 500 ducklings
                  first asked for Sun 7 Feb 2027

6. Press `y`. The screen says "Saved ticket 3.", and Niran is at the top of the list.
7. Press `Enter` to view the ticket, and then `p`. It says "Wrote ticket-3.txt in the hatchery's
   folder.", and that's the file to print for the staff.
8. Press `Esc` to close the ticket, and `q` to quit.

For a real hatchery, leave out `--demo`, and name a folder anywhere. It's made if it's missing, and
each change is saved there at once, in hatchery.dat. Enter the machines and the eggs before the
first order. Batch records are optional.

## The keys

| Page | Keys |
|-|-|
| Any | `n` new order, `1` to `5` or `←` `→` change page, `↑` `↓` choose a row, `q` quit |
| 1 Tickets | `Enter` view, `x` cancel, `u` reopen, `s` switch machines, `l` close as lost, `h` record the hatch |
| 2 Calendar | `Enter` view all of a day's work and trays |
| 3 Eggs | `e` enter the eggs laid or expected, `b` next breed |
| 4 Batches | `a` add a past batch, `x` remove |
| 5 Machines | `a` add, `e` edit, `o` take out of service or put back, `x` remove |

The letter keys also work while the keyboard is set to Thai. Anything that's too long for the screen
scrolls with `↑` `↓`. To confirm `x` or `l` on a ticket, type its number and press `Enter`.

In a form, `Enter` goes to the next row and then submits, and `Esc` closes it. If a row is already
filled in, typing replaces it, `Backspace` edits it and `Enter` keeps it. A day is typed as `14/2`,
`14/2/2027`, `14/2/2570`, `2027-02-14` or `+30`.

## When things go wrong

- **There are fewer eggs than expected.** Enter the true count. Tickets that aren't set give up
  what's missing, and take other free eggs if they can. You see which would change before `y` saves.
  A ticket that still lacks eggs is *short*, and is marked `*`.
- **A machine breaks.** Take it out with `o`. A ticket that holds trays in it on a day when it's
  out, from today on, is *affected*, and is marked `!`. Press `s` on each to move its eggs.
- **A batch dies, or was set with no eggs.** Press `l`. Its trays are freed, and the order form
  opens to replace it.
- **The wrong ticket was canceled.** Press `u`, up to and including its set day. It comes back as it
  was, if its eggs and trays are still free and its machines are in service. Otherwise you're told
  why not.
- **The computer's date is wrong.** The program can't know the true date, so a ticket's days may
  already have passed. If the date goes back, short tickets that are no longer set take any free
  eggs before the next order is checked, and you're told which.

## What's proved

These hold for every input, and not only for those that were tried.

- No machine is booked beyond its tray count on any day. Each batch has whole trays of its own, and
  its eggs fit in them.
- No ticket gets eggs that an open, hatched or lost ticket has, whatever the date. No open ticket
  has an egg that's over 7 days old on its set day.
- A new order gets enough eggs for its ducklings at the breed's recent rates, rounded up. It gets
  none that a short ticket could use, and leaves every other ticket as it was.
- The day offered is the nearest that fits. A day is turned away only if it's too soon, or no choice
  of free eggs and machines would do.
- No ticket gains a tray in a machine on a day when that's out of service.
- No ticket disappears, or has its number, order, rates or days altered. An open one loses eggs only
  when their day's count is cut, and never once it's set.
- A change takes effect only once it has been saved. The records are only written by a call that
  first compares the file with what this program last read or saved. That comparison is Stet's own.

`stet prove --list-claims` lists all the claims, including those on canceling, reopening and
switching. The proofs start from what a page passes in, such as the order, the day and the chosen
ticket, and end at the ticket and the bytes of the file. They take the table of breeds and the
computer's date as right, and don't cover time or memory.

Two things are checked as the program runs. A file is refused if its checksum is wrong or its open
tickets break a rule, which is how the rules hold for any file. And it would panic if an offer no
longer fitted when it was booked, or a ticket to close or switch wasn't open. No key should change
the hatchery while such a dialog is open, which is tested.

## What's only tested

- The screens, the printouts, the marks, and the reading of forms, dates and numbers are only
  tested. So are today's date, that what `y` saves is what was shown, and that only its number
  cancels or loses a ticket.
- So are the program's choices: which eggs and machines an order gets, which ticket gives up or
  gains eggs first, which of one day's batches count as latest, where a reopened ticket goes in the
  list, and the reason that's given when a day or a reopening is refused.
- Entering machines and removing batch records are only tested. So are that a cut allows for the
  eggs of hatched and lost tickets, that `s` tries both stages, and the day from which it holds the
  new trays. Every kind of change is compared with a plain model on random work.
- The disk is only tested: that nothing is left out of the file, and what comes of a failed save, a
  power cut, two copies at once, records that are replaced, or a changed bit.
- Speed is only measured. With 30 machines and 1,000 open tickets, an order takes some tens of
  milliseconds, cutting a year's eggs a fifth of a second, and searching a year in vain about a
  second.

## Backups and older files

Quit before you restore a backup. If the folder's records change while the program is open, it saves
nothing more, leaves them alone, and tells you to quit and start again. There are limits to that:

- It only looks when it has something to write, so until then the screen shows the old records.
- It looks just before it writes, so a file that's copied in during that instant can still be lost.
  Two copies of this release on one computer take turns. An earlier release doesn't look at all.
- It can't stop a backup from replacing tickets that were saved after that was made.

A file from the first release has no checksum until the next change. It's refused if a ticket is
short, but damage to it that breaks no rule, such as a higher tray count, isn't noticed.

## The code

NOTES.md has the hatchery's other rules. A module's tests are beside it, in a .tests file of its
name.

| In src/ | What it has |
|-|-|
| breeds, days, rates, tickets | Incubation times, dates, the eggs that an order needs, and a work ticket |
| rules | The specs for machines and eggs. The code that answers to each has the same name |
| bookings, bookings/ | What's promised to open tickets, the changes to that, and the checks before them |
| planner | Whether a day fits, the nearest that does, and its ticket |
| sharing, switching | Which tickets give up or gain eggs, and leaving a machine that's out |
| hatchery, hatchery/, refusals | Each change that the clerk can make, and why one is refused |
| proofs/ | The longer proofs for bookings, planner and switching |
| storage, demo, golden/ | Saving, the made-up hatchery, and files of earlier releases that have to open |
| main, app, view, pages/, widgets, fields, wording | The screens, the keys and the clerk's sentences |
| desk, samples | Helpers for the tests |
| model, trial, seasons | A plain hatchery, and the tests that compare the real one with it |
| random_keys, filled_in_rows, bad_disk, replaced_records, failures | Tests that span the pages |

The scripts in test/ type into the built program on a real terminal.
