# Notes

There are no open questions about the spec.

## Rules that must always hold
1. No machine is booked beyond its tray count on any day. No ticket gains a tray in one on a day
   when it's out of service, whether by an order, a reopening or a switch.
2. A tray holds only one batch, and no ticket has more eggs than fit in its trays, whatever the
   date.
3. Egg counts are always rounded up, so a new order is never saved with too few for the recent
   rates.
4. No ticket ever gets eggs that an open, hatched or lost ticket has, or space that's promised to
   another, whatever the date.
5. Eggs that are entered or freed go to the short tickets that can use them. A new order never gets
   such eggs, whatever the date.
6. A ticket loses eggs only when their day's count is cut, only as many as are missing, and never
   once it's set.
7. A ticket's eggs are set the breed's incubation time before delivery, and never before today.
8. An order is only turned away from a day that doesn't fit, and is offered the nearest that does.
9. Each ticket is in the list once, with a number of its own. It keeps its number, order, rates and
   days, even when it's reopened. A hatched or lost ticket never opens again.
10. An outage changes no ticket, and a switch or a reopening changes only its own.
11. What the screen calls saved is still there after a crash, and the program never saves over
    records that it hasn't seen.

## Other rules

### Orders
- The breeds, their incubation times and their usual rates are in src/breeds.stet. That file says
  how to change a time while tickets are open.
- The recent rates are those of the breed's latest five batches by hatch day, added together,
  however old, with no safety margin. With no batches, they're the usual rates. If nothing hatched
  in them, the order is refused.
- An egg may be set on the day that it's laid, or up to 7 days later, and the oldest go first. The
  hatcher is booked only for those that are expected to be fertile.
- A batch goes into the first machine that can hold it all, or else is split, starting with the one
  that has the most room. A ticket says how many trays, and the staff use any empty ones.
- A tray has to be washed, so it isn't free on the day that it's emptied. A batch holds trays in
  both machines on the day that it's moved, and in the hatcher on delivery day.
- Ducklings are delivered on the day that they hatch, on any day of the week. The nearest day may be
  earlier than the one wanted, and of two that are as near, it's the later.

### Closing and reopening
- A ticket is set once its set day has passed. It can be canceled until then, lost from its set day
  on, and hatched from delivery day on. One that was set with no eggs can only be lost, and `s`, `x`
  and `h` each say so, though the list says "record hatch" for it once it's overdue.
- A hatch adds a batch record, which can be removed. It has to be dated after the set day, and no
  record can be dated after today. A loss adds none, and fills in the order form with the farmer,
  breed, ducklings and delivery day.
- A closed ticket holds no trays, even on the day that it's closed. A canceled one's eggs are free.
  A hatched or lost one's stay promised for good, so Promised can be above a day's count, with 0
  free.
- Spaces around the number that confirms a cancel or a loss don't matter. Any other answer is
  cleared, and the question stays open until Esc.
- A reopened ticket needs the very eggs and trays that it had, even if the cancel gave those eggs
  away or its machine was already out. The clerk is told the first reason that's found, or else is
  asked. It goes back in its place by number, and is the chosen row. If it's short, it takes what it
  can of the free eggs, and the clerk is told.

### Eggs
- Entering eggs replaces a breed's counts for up to 366 days at once, from 7 days ago on.
- A day's eggs can't be cut below what open, set tickets hold, nor a machine below what open tickets
  hold. The refusal names a ticket that would lose out.
- In a cut, the eggs of set, hatched and lost tickets count first, and the others give up what's
  missing, highest number first. A count that's no lower takes no eggs, even if more are promised.
- After eggs are entered or a ticket is canceled, and before an order is checked, each short ticket
  that isn't set takes what it can of the free eggs. The lowest number goes first, and takes the
  oldest. The clerk is told which tickets change, and what each still lacks.
- Gains before an order are saved first, and Enter or Esc then shows the answer. If they can't be
  saved, the form stays open.
- A short ticket keeps its days and trays. Its view and printout give the eggs that it has and
  lacks, and the ducklings to expect at its own rates, rounded down, but its "Move" line gives the
  fertile eggs that were planned. Its hatch form starts with the eggs that it has.

### Machines
- A machine can't be renamed, and no two have names that differ only in case.
- A machine is out on every day before its "Back on", or until further notice if that's blank. Each
  day replaces the last, today puts it back at once, and a past day is refused. It stays out when
  it's edited, but not when it's removed and added again.
- Saving an outage lists the affected tickets, or says that there are none. Their views and
  printouts name the machine. On a day when it's out, the calendar's total for it is just the trays
  in use.
- A switch moves the eggs planned for the machines that affect a ticket into free trays, chosen as
  for a new order. The rest of the batch stays, and its part-filled trays aren't topped up. Each
  stage switches whole or not at all, and for one that doesn't fit, the clerk sees the eggs and the
  room.
- Once a ticket is set, a switch places only the eggs that it has, or their fertile share, if that's
  fewer. That number then counts as planned, and the ticket never gains eggs again, whatever the
  date.
- The new trays are held from the day of the switch, or the stage's first day if that's later, even
  if the date goes back. The trays that are left are free at once, on past days too.

### Forms and dates
- Typed or pasted text replaces a filled-in row wherever the cursor is. After any edit, it adds to
  it.
- Counts go up to 1,000,000, and a batch record's to 10,000,000.
- Today is the date in the computer's time zone. A typed year from 2400 on is in the Buddhist Era.
  With no year, an order's or an outage's day is in the coming twelve months, eggs' in the twelve
  from a week ago, and a batch's in the past twelve.
- If the date changes while eggs or a switch wait for `y`, they have to be checked again. So does an
  offer, if the date goes back and any short ticket could then take eggs.

### The folder
- Only one copy of the program can have a folder open. A second says so, and exits with 1, as it
  does for a file that's damaged or can't be read, which is left as it is. `--demo` does nothing to
  a folder that already has a hatchery.
- While hatchery.dat is missing, or differs by a byte from what was last read or saved, printing is
  refused along with every change. If the same bytes come back, the program carries on.
- After "Not saved", the change can be tried again. If it had reached the file, it's taken out. If
  the disk refuses that too, the clerk is told that it may be there at the next start.
- Every earlier release's file opens, even one in which used eggs were promised again. After the
  next change, releases from before tickets could be short take it for damaged. So do those from
  before a switch could place fewer eggs than planned, while such a ticket is open.
