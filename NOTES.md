# Notes

## Rules that must always hold
1. No machine is booked beyond its tray count on any day.
2. A tray holds only one batch, and no more eggs than fit in it.
3. Egg counts are always rounded up, so a new order never has too few eggs for the recent rates. It's
   never saved short.
4. A new order never takes eggs or space already promised to another.
5. A ticket's eggs are set the breed's incubation time before delivery, and never before today.
6. An order is only turned away from a day that doesn't fit, and the date offered is the nearest
   that does.
7. A ticket that the screen calls saved is still there after a crash.
8. No two tickets have the same number.
9. No ticket ever gets eggs that an open, hatched or lost ticket has, whatever the computer's date.
10. A new order or a reopened ticket never gets a tray in a machine on a day when it's out of service.
11. Taking a machine out of service, or putting it back, changes no ticket.
12. Eggs that are entered or freed go to the short tickets that can use them. A new order never gets
    eggs that a short ticket could use, whatever the date.
13. A ticket loses eggs only when their day's count is cut, only as many as are missing, and never
    once it's set.
14. Switching never overbooks a machine, uses one that's out, or changes another ticket.
15. A reopened ticket has the number, order, rates and days that it had, and is in the list just once.
16. A hatched or lost ticket never opens again.
17. The program never saves over records that it hasn't seen.
18. No ticket has more eggs than its setter trays hold, whatever the date.

## Other rules
- The breeds, their incubation times and their usual rates are those in src/breeds.stet. That file
  says how to change a time while tickets are open.
- The recent batch records are the breed's latest five by hatch day, added together, however old
  they are. There's no safety margin on top.
- The clerk enters how many eggs each breed lays on each day, past or expected. An egg may be set on
  the day that it's laid, or up to 7 days later.
- Infertile eggs are taken out at candling, so the hatcher is booked for the eggs that are expected
  to be fertile, rounded up.
- A tray has to be washed, so it isn't free on the day that it's emptied. A batch holds both its
  setter and its hatcher trays on the day it's moved, and its hatcher trays on delivery day.
- The nearest date may be earlier than the one wanted. If two are as near, it's the later.
- The ducklings are delivered on the day that they hatch. Any day of the week will do.
- A breed with no batch records uses its usual rates. If nothing hatched in its recent batches, its
  orders are refused.
- A ticket keeps the rates and days that it was booked with, whatever is recorded later.
- The oldest eggs that are fit to set go first.
- A batch goes into the first machine that can hold it all, or else is split, starting with the
  machine that has the most room. It changes machines within a stage only if it's switched. A ticket
  says how many trays, and the staff use any empty ones.
- A ticket can be canceled up to and including its set day. After that it stays open until its hatch
  is recorded, on or after delivery day. That adds a batch record, which has to be dated after the
  set day, and can be removed.
- From its set day on, an open ticket can be closed as lost. That adds no batch record. The order
  form then opens with its farmer, breed, ducklings and delivery day, as an ordinary new order.
- Canceling and losing are confirmed by the ticket's number and Enter. Spaces around it don't matter.
  Any other answer is cleared, and the question stays open until Esc. Other questions take `y`.
- A ticket that was set with no eggs at all has nothing to switch or hatch. From the day after its set
  day, `s`, `x` and `h` each say to close it with `l`, whether or not its machines are out.
- A canceled ticket can be reopened up to and including its set day, after a question. It gets the
  very eggs and trays that it had, goes back in its place by number, and is then the chosen row.
- Reopening changes no other ticket, and never picks other eggs or machines in place of its own. It's
  refused if any of those eggs or trays aren't free, even if the cancel itself gave the eggs to a short
  ticket, or if one of its machines is gone, no longer suits it, or is out on a day when it's needed,
  even if it was out before the cancel. The clerk is told the first reason that's found.
- A short ticket that's reopened also takes what it can of the free eggs, and the clerk is told.
- A closed ticket stays in the list, and its number isn't used again. It holds no trays, so once a
  hatch is recorded on delivery day, that day's hatcher trays show as free.
- A ticket is set once its set day has passed.
- A machine can't be cut below what open tickets hold, nor a day's eggs below what open, set tickets
  hold. The refusal names a ticket that would lose out.
- A hatched or lost ticket's eggs stay used for good, and count as promised. A canceled ticket's are
  free.
- A day's eggs can be cut below what hatched and lost tickets used, and a file in which those were
  promised again still opens. Promised is then more than the day's count, and Free is 0.
- When a day's count is cut, the eggs of set, hatched and lost tickets count first. The other
  tickets give up what's missing, highest number first. Entering a day's count again, no lower, takes
  no eggs from any ticket, even if more are promised than that.
- Whenever eggs are entered or a ticket is canceled, and before any order is checked, each ticket that
  lacks eggs and isn't set takes what it can of the free ones that are fit for its set day. The lowest
  number goes first, and takes the oldest first.
- If tickets gain eggs before an order, that's saved, and the clerk is told which. Enter or Esc then
  shows the answer. If it can't be saved, the form stays open, and nothing is offered.
- If the date goes back while an offer waits for `y`, and any short ticket could then take eggs, the
  offer isn't saved, and the clerk has to check the order again.
- Before eggs that would change any ticket are saved, the clerk sees each such ticket, and how many
  eggs it would still lack. After a cancel, the clerk is told which tickets gained eggs.
- A ticket that lacks eggs is short. It keeps its days and trays, and is marked while it's
  open. Its view and printout give the eggs that it has and lacks, and the ducklings to expect at its
  own rates, rounded down. Its hatch form starts with the eggs that it has.
- Entering eggs replaces those days' counts. It takes up to 366 days at once, from 7 days ago on.
- A machine can't be renamed, and no two have names that differ only in case.
- A machine is out of service from today until the day before its "Back on", or until further notice
  if that's blank. The day is typed as an order's is, and replaces any earlier one. Today puts the
  machine back at once, and a past day is refused. Open tickets never stand in the way.
- On its day a machine is back by itself. Editing it doesn't bring it back, but one that's removed
  and added again is in service. If the date goes back, it's out on every day before its "Back on".
- A new ticket may use a machine only if the batch goes in on or after the day that it's back.
- On a day when a machine is out, the calendar counts just the trays that tickets hold in it, both
  as in use and in the total, so none shows as free.
- A ticket is affected if it holds trays in a machine on a day, from today on, when that's out. The
  clerk is told the numbers of all that machine's affected tickets on saving, or that there are none.
  While it's affected, a ticket is marked in the list, and its view and printout name the machine.
- An affected ticket, set or not, can be switched. At each stage, the eggs planned for the machines
  that affect it go into free trays, chosen and rounded up as for a new order. The rest of the batch
  stays, and its part-filled trays aren't topped up.
- Once it's set, a stage places the eggs that the ticket has, if that's fewer. For the hatcher, that's
  their fertile share at its own rates, rounded up. Until then, even a short one needs room for all.
- A ticket that placed fewer eggs than planned, at either stage, never gains any, even if the date
  goes back and it loses some or is reopened. What it lacks and the ducklings to expect don't change.
  In a later switch, the eggs planned for a machine are those that were placed in it.
- The new trays are held from today, or from the stage's first day if that's later, to the stage's
  end, in machines that are in service on those days. The trays that are left are free at once, on
  past days too. If the date goes back, the new ones are still held only from the day of the switch.
- Each stage switches whole or not at all, and one may switch without the other. For one that doesn't
  fit, the clerk sees the eggs to place and the room that there is.
- If the date changes while eggs or a switch are waiting for `y`, the clerk has to check them again.
- The first text that's typed or pasted in a row that the program filled in replaces what's there,
  wherever the cursor is. After that, or Backspace or any other edit, typing adds to the row.
- Counts go up to 1,000,000, and a batch record's to 10,000,000.
- A typed year from 2400 on is in the Buddhist Era. With no year, an order's day is in the coming
  twelve months, eggs' in the twelve from a week ago, and a batch's in the past twelve.
- Today is the date in the computer's time zone.
- Only one copy of the program can have a folder open. A second says so, and exits with 1, as it
  does for a file that it can't read.
- While hatchery.dat is missing, or differs by a byte from what this program last read or saved, each
  change is refused, and so is writing a ticket to print. The clerk is told to quit and start again.
  If the same bytes are put back, it carries on.
- A file is refused as damaged, and left as it is, if its checksum is wrong or its tickets break a
  rule. One from the first release has no checksum, and gets one at the next change, not when it's
  opened. That release can't read it from then on.
- A file from before machines could be out of service opens with all of them in service. After the
  next change, those earlier releases take it for damaged.
- A file from before tickets could be short, switched or lost opens as it was. After the next change,
  those releases take it for damaged too, even if no ticket is any of those.
- Once an open ticket has been switched with fewer eggs than planned, releases from before that was
  possible take the file for damaged.
- After "Not saved", the change isn't in effect, and can be tried again. If it had already reached
  the file, it's taken out again. If the disk refuses that too, the clerk is told that the change may
  be there at the next start.
- `--demo` does nothing to a folder that already has a hatchery.
