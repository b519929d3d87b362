# Reviews

## 7 January 2027, at 3cd6edc

I tried the built program on a terminal, and a `Session` for other dates:
- Canceling and reopening, also after egg cuts, new orders and machine edits. Switching out and back
  in mid-stage, losing a batch, recording a hatch, and a date that goes back.
- Thai, pasted and odd names, mistyped numbers, days from the year 1000 to 2399, and time zones.
- A file that's cut short, zeroed, doubled, linked or replaced, and a second copy through a link.
- 12,000 random keys and runs of keys, with resizing, which gave no panic.
- 60 machines and 2,000 open tickets. The slowest answer, a year searched in vain, took 2.6 seconds.

I found one bug, and none in reopening or in the counts of eggs and trays.

### Bug: saved tickets are lost if the hatchery is replaced while the program is open

This can happen when a backup is restored, or the records are copied from another computer.

Input, on Thursday 7 January 2027:
1. Start `duckling-planner --demo farm`, and leave it open.
2. Run `cp -r farm backup; mv farm farm.old; cp -r backup farm`.
3. Start `duckling-planner farm` in a second terminal. Order 1,500 Khaki Campbell for Niran, for
   `+35`, and press `y`.
4. In the first terminal, save the same order for Dao.
5. Quit both, and start again.

Right answer: one of the two copies is refused, at step 3 or at step 4, and any ticket that was
called saved is there at step 5. NOTES.md says that only one copy can have a hatchery open, that a
saved ticket stays (rule 7), and that no number, eggs or space are given out twice (rules 4 and 8).

What it did: both copies said "Saved ticket 3.", with the same 2,135 eggs, and 19 of Hatcher A's 24
trays on the same days. At step 5 the list has just Dao's. Niran's ticket is gone, with no warning.

One copy is enough, too. While it's open, copy a hatchery.dat that has a third ticket over its own,
and add a machine. It says "Saved", and at the next start that ticket is gone.

### For the owner to decide

I saw each of these. The program keeps to NOTES.md in them, but they could hurt.
1. A name that's typed before `n` is pressed can close the chosen ticket, since its letters are keys.
   สันติ begins with `l` `y`, which closed a ticket on its set day as lost, and nothing undoes that.
   ปัญญา begins with `x` `y`, which canceled one. Should a loss take more than two letters?
2. A printout can go out of date with no word to print it again. In the demo, print ticket 1, and cut
   2 January's Khaki Campbell eggs to 0. The clerk sees just "Ticket 1 for Somchai: lacks none". It
   now has eggs from 3 to 6 January, while ticket-1.txt still says 2 to 5. Only reopening says so.
3. A wrong `x` can't be undone if a short ticket gained any of its eggs. In the demo, order 1,000
   Khaki Campbell for `+34`, and enter 200 eggs a day for 30 days from `31/12`. Cancel ticket 1, and
   press `u` at once. It's refused over 23 eggs, though the question before the cancel gave no warning.
4. A lost batch's trays get no day to be washed. With just 21 setter trays, all in use, I closed
   ticket 1 as lost on 13 January, and its replacement was offered those 17 trays that same day.
5. Eggs for a day with no year that's 8 days ago go to next year. On 7 January, `30/12` saved them for
   30 December 2027, where orders can be promised them. The year is shown, but nothing is asked.
6. If the date goes back, a new order can have a short ticket's eggs, against rule 12. Ticket 1 lacked
   1,335, and eggs for 8 and 9 January were entered on the 10th. Back on the 8th, a new order was
   offered 1,708 of them.
7. A first release's file has no checksum until the next change. Of 754 copies, each with one bit
   changed in a different byte, 113 weren't refused as damaged.
