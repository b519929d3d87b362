# Notes

## Open questions for the owner
SPEC.md is silent on these. Each says what the program does until you decide.

1. **Which breeds, and how long does each take?** src/breeds.stet has five that are common in
   Thailand, with textbook incubation times and guessed starting rates. Please check them.
2. **Which batch records are "recent"?** The breed's latest five by hatch day, added together,
   however old they are. There's no safety margin on top, so about half of all hatches will come in
   a little under the order.
3. **Where do eggs come from?** The clerk enters how many each breed lays on each day, past or
   expected. An egg may be set on the day that it's laid, or up to 7 days later.
4. **Do infertile eggs need hatcher space?** No. They're taken out at candling, so the hatcher is
   booked for the eggs that are expected to be fertile, rounded up.
5. **Is a tray free on the day that it's emptied?** No, it has to be washed. A batch holds both its
   setter and its hatcher trays on the day it's moved, and its hatcher trays on delivery day.
6. **May the nearest date be earlier than the one wanted?** Yes. If two are as near, it's the later.

## Rules that must always hold
1. No machine is booked beyond its tray count on any day.
2. A tray holds only one batch, and no more eggs than fit in it.
3. Egg counts are always rounded up, so a ticket never has too few eggs for the recent rates.
4. A new order never takes eggs or space already promised to another.
5. A ticket's eggs are set the breed's incubation time before delivery, and never before today.
6. An order is only turned away from a day that doesn't fit, and the date offered is the nearest
   that does.
7. A ticket that the screen calls saved is still there after a crash.
