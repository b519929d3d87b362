# Reviews

The first review's bug, and cases 1, 6, 8 and 15, have since been fixed. The owner left the rest as
they are.

## 7 January 2027, at 3cd6edc

I tried the built program on a terminal, and a `Session` for other dates:
- Canceling and reopening, also after egg cuts, new orders and machine edits. Switching out and back
  in mid-stage, losing a batch, recording a hatch, and a date that goes back.
- Thai, pasted and odd names, mistyped numbers, days from the year 1000 to 2399, and time zones.
- A file that's cut short, zeroed, doubled, linked or replaced, and a second copy through a link.
- 12,000 random keys and runs of keys, with resizing, which gave no panic.
- 60 machines and 2,000 open tickets. The slowest answer, a year searched in vain, took 2.6 seconds.

I found one bug, and none in reopening or in the counts of eggs and trays.

### Bug: saved tickets are lost if the hatchery is replaced while the program is open

This can happen when a backup is restored, or the records are copied from another computer.

Input, on Thursday 7 January 2027:
1. Start `duckling-planner --demo farm`, and leave it open.
2. Run `cp -r farm backup; mv farm farm.old; cp -r backup farm`.
3. Start `duckling-planner farm` in a second terminal. Order 1,500 Khaki Campbell for Niran, for
   `+35`, and press `y`.
4. In the first terminal, save the same order for Dao.
5. Quit both, and start again.

Right answer: one of the two copies is refused, at step 3 or at step 4, and any ticket that was
called saved is there at step 5. NOTES.md says that only one copy can have a hatchery open, that a
saved ticket stays (rule 7), and that no number, eggs or space are given out twice (rules 4 and 8).

What it did: both copies said "Saved ticket 3.", with the same 2,135 eggs, and 19 of Hatcher A's 24
trays on the same days. At step 5 the list has just Dao's. Niran's ticket is gone, with no warning.

One copy is enough, too. While it's open, copy a hatchery.dat that has a third ticket over its own,
and add a machine. It says "Saved", and at the next start that ticket is gone.

### For the owner to decide

I saw each of these. The program keeps to NOTES.md in them, but they could hurt.
1. A name that's typed before `n` is pressed can close the chosen ticket, since its letters are keys.
   สันติ begins with `l` `y`, which closed a ticket on its set day as lost, and nothing undoes that.
   ปัญญา begins with `x` `y`, which canceled one. Should a loss take more than two letters?
2. A printout can go out of date with no word to print it again. In the demo, print ticket 1, and cut
   2 January's Khaki Campbell eggs to 0. The clerk sees just "Ticket 1 for Somchai: lacks none". It
   now has eggs from 3 to 6 January, while ticket-1.txt still says 2 to 5. Only reopening says so.
3. A wrong `x` can't be undone if a short ticket gained any of its eggs. In the demo, order 1,000
   Khaki Campbell for `+34`, and enter 200 eggs a day for 30 days from `31/12`. Cancel ticket 1, and
   press `u` at once. It's refused over 23 eggs, though the question before the cancel gave no warning.
4. A lost batch's trays get no day to be washed. With just 21 setter trays, all in use, I closed
   ticket 1 as lost on 13 January, and its replacement was offered those 17 trays that same day.
5. Eggs for a day with no year that's 8 days ago go to next year. On 7 January, `30/12` saved them for
   30 December 2027, where orders can be promised them. The year is shown, but nothing is asked.
6. If the date goes back, a new order can have a short ticket's eggs, against rule 12. Ticket 1 lacked
   1,335, and eggs for 8 and 9 January were entered on the 10th. Back on the 8th, a new order was
   offered 1,708 of them.
7. A first release's file has no checksum until the next change. Of 754 copies, each with one bit
   changed in a different byte, 113 weren't refused as damaged.

## 7 January 2027, again, at 46e081d

I looked where the review above didn't, with the built program on a terminal, and a `Session` for
other dates:
- 6,000 random steps of work, typed as keys. After each, a separate model checked the tickets' views
  and marks, the calendar, the Eggs page, and any offer, refusal or preview. They always agreed.
- 60 files that four earlier releases saved after random work. Each opened with the same tickets and
  batch records, and kept them through a change and a restart.
- Ten years of records, with 36,500 tickets. No answer that I timed took a tenth of a second.
- A kill during a run of saves, a file size limit, a folder that's moved away and back, a terminal
  that's closed, and midnight passing while an offer waits for `y`.
- Odd folder names, dangling links, two folders linked to one hatchery.dat, and the mouse behind a
  dialog.

I found no new bug. The code hasn't changed, so the one above is still open.

### For the owner to decide

I saw each of these, in a demo made on 7 January. The program keeps to NOTES.md in them, but they
could hurt. They're numbered on from the list above, and the first three matter most.

8. A short batch can be refused a way out of a broken setter, for eggs that it doesn't have. Enter 50
   Khaki Campbell eggs a day for 10 days from `-7`, and cut Setter B to 10 trays. On 13 January, take
   Setter A out, and press `s` on ticket 1. It's set, with 400 eggs, and can gain no more. The answer
   is "2,135 eggs to place, room for 1,260", and "The eggs don't fit anywhere else".
9. A new order can take the only room that an affected ticket could switch to. Take Setter A out, and
   save 1,000 Khaki Campbell for `+35`. It says just "It fits". Ticket 1, which fitted in Setter B
   before, now can't switch. Short tickets get eggs before a new order does. Should this be the same?
10. A ticket can stay short when there are eggs for everyone. Save 1,000 Khaki Campbell for `+34`, as
    ticket 3, and enter 0 eggs for 3 days from `2/1`. Ticket 1 lacks 558. Ticket 3 has 1,423 that it
    could use, and could itself take the 2,400 that are free from 10 to 13 January. A new order is
    offered those.
11. A switch in mid-stage isn't listed as work. On 13 January, take Setter A out, and switch ticket 1.
    The calendar has no job for that day. The printout has the eggs set on 9 January "into Setter B",
    with "17 trays only from" the 13th, and doesn't say to move them, or that they're in Setter A.
12. A shortage that's entered the day after setting can't be recorded. On 10 January, a true count of
    100 for 5 January is refused, since ticket 1 was promised 335 of them. So it isn't marked short.
13. One small batch replaces a breed's usual rates. After a Pak Nam record of 10 eggs that all
    hatched, 500 ducklings get 500 eggs, where the usual rates would set 736.
14. A mistyped hatch stays on its ticket. On 6 February, I typed 15 for ticket 1's 1,500, and nothing
    was asked. The batch record can be removed, but the ticket still says "15 hatched".
15. The eggs form's "Days" starts at 1, and typing adds to that. `30` replaced the counts of 130 days,
    with no question, since no ticket changed. The old counts can't be brought back.
