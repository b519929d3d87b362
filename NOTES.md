# Notes

## Open questions for the owner
SPEC.md is silent on these. Each says what the program does until you decide.

1. **Which breeds, and how long does each take?** src/breeds.stet has five that are common in
   Thailand, with textbook incubation times and guessed starting rates. Please check them. That
   file says how to change a time while tickets are open.
2. **Which batch records are "recent"?** The breed's latest five by hatch day, added together,
   however old they are. There's no safety margin on top, so about half of all hatches will come in
   a little under the order.
3. **Where do eggs come from?** The clerk enters how many each breed lays on each day, past or
   expected. An egg may be set on the day that it's laid, or up to 7 days later.
4. **Do infertile eggs need hatcher space?** No. They're taken out at candling, so the hatcher is
   booked for the eggs that are expected to be fertile, rounded up.
5. **Is a tray free on the day that it's emptied?** No, it has to be washed. A batch holds both its
   setter and its hatcher trays on the day it's moved, and its hatcher trays on delivery day.
6. **May the nearest date be earlier than the one wanted?** Yes. If two are as near, it's the later.
7. **What if a machine breaks down, or the ducks lay fewer eggs than were promised?** The true
   number is refused while an open ticket holds more, even one whose eggs have left that machine.
   So a broken setter goes on being offered to new orders. The other way is to mark a machine as out
   of service, or to take the true number and list the tickets that no longer fit.
8. **Should a first release's file get its checksum as soon as it's opened?** It gets one at the next
   change, and until then some damage isn't noticed. Adding it at once would close that gap sooner,
   but just looking at a hatchery would then stop the first release from reading it.

## Rules that must always hold
1. No machine is booked beyond its tray count on any day.
2. A tray holds only one batch, and no more eggs than fit in it.
3. Egg counts are always rounded up, so a ticket never has too few eggs for the recent rates.
4. A new order never takes eggs or space already promised to another.
5. A ticket's eggs are set the breed's incubation time before delivery, and never before today.
6. An order is only turned away from a day that doesn't fit, and the date offered is the nearest
   that does.
7. A ticket that the screen calls saved is still there after a crash.
8. No two tickets have the same number.
9. A new order never gets eggs that an open or hatched ticket has, whatever the computer's date.

## Other rules
- The ducklings are delivered on the day that they hatch. Any day of the week will do.
- A breed with no batch records uses its usual rates. If nothing hatched in its recent batches, its
  orders are refused.
- A ticket keeps the rates and days that it was booked with, whatever is recorded later.
- The oldest eggs that are fit to set go first.
- A batch goes into the first machine that can hold it all, or else is split, starting with the
  machine that has the most room. It doesn't change machines within a stage. A ticket says how many
  trays, and the staff use any empty ones.
- A ticket can be canceled up to and including its set day. After that it stays open until its hatch
  is recorded, on or after delivery day. That adds a batch record, which has to be dated after the
  set day, and can be removed.
- A closed ticket stays in the list, and its number isn't used again. It holds no trays, so once a
  hatch is recorded on delivery day, that day's hatcher trays show as free.
- Machines and egg counts can't be cut below what open tickets hold. The refusal names a ticket
  that would lose out.
- A hatched ticket's eggs stay used for good, and count as promised. A canceled ticket's are free.
- A day's eggs can be cut below what hatched tickets used, and a file in which those were promised
  again still opens. Promised is then more than the day's count, and Free is 0.
- Entering eggs replaces those days' counts. It takes up to 366 days at once, from 7 days ago on.
- A machine can't be renamed, and no two have names that differ only in case.
- Counts go up to 1,000,000, and a batch record's to 10,000,000.
- A typed year from 2400 on is in the Buddhist Era. With no year, an order's day is in the coming
  twelve months, eggs' in the twelve from a week ago, and a batch's in the past twelve.
- Today is the date in the computer's time zone.
- Only one copy of the program can have a hatchery open. A second says so, and exits with 1, as it
  does for a file that it can't read.
- A file is refused as damaged, and left as it is, if its checksum is wrong or its tickets break a
  rule. One from the first release has no checksum, and gets one at the next change. That release
  can't read it from then on.
- After "Not saved", the change isn't in effect, and can be tried again. If it had already reached
  the file, it's taken out again. If the disk refuses that too, the clerk is told that the change may
  be there at the next start.
- `--demo` does nothing to a folder that already has a hatchery.
