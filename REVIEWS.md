# Reviews

## 2027-01-09, at a3f8b2d
I ran the built program on a terminal. 300 random runs of rows, keys, new queues at `r` and kills
agreed with a separate row-by-row model on the yarn, the record, the list to fetch, which jobs are taken,
the walk after `r` or a restart, and that each bobbin that's due is announced. I also tried bursts of
keys, links, odd JSON and CSV, the largest numbers, a crowded 80 by 24 screen, and the time taken on 240
racks of up to 8,000 bobbins. I didn't try real power cuts or a disk that hangs.

Job Q is the one in the ticket "Change the queue while a walk is under way".

### Bugs
Both need an unusual setting.

1. **If the folder is replaced while in use, a second display starts, and an acknowledged change is lost.**
   - Input: job Q in folder `f`, with the log at row 60. Start display A on `f`. Run
     `mv f old; cp -r old f`, as when putting back a copy. Start display B on `f`. In B, press Right,
     Enter and `y`, which records `60,R2,1880`. In A, press Enter and `y`.
   - Right: B is refused, or A's `y` says "Not saved". NOTES.md says that only one display may use a
     folder, and rule 5 that an acknowledged change is kept.
   - Seen: both run with no warning, and both show their change as made. f/changes.csv has only
     `60,R1,450`. After a restart, R2 has its old 1,880 left.
2. **Some racks of 8,000 take over 4 seconds a row, and the screen then blames a healthy disk.**
   - Input: 8 colors of 1,000 columns, and an endless pattern of 40 random rows. Along each shelf the
     lengths go 1, 2, 3 and 4 times 1,836,800, over and over, and `full` is 7,347,200. `row_ms` is 1,000,
     `shown_use` 12, `hidden_use` 3, `step_ms` 250, `change_ms` 30,000, `carries` 1, `margin_ms` 3,600,000
     and `gather_ms` 86,400,000. Log a row a second for 30 seconds.
   - Right: README.md said that a forecast for 8,000 bobbins takes under half a second, and that the
     warning is raised just when something's wrong with the log.
   - Seen: each row took 4.2 to 4.7 s to show. The screen fell up to 10 rows behind the loom, mostly with
     no warning. In one run of two it said "Can't read the log: its disk isn't answering". Of the 240
     racks, eight took over a second, all with `carries` of 1 or 2.

### For the owner to decide
Each of these was seen, and could hurt. README.md or NOTES.md names all but the last two, and some were
settled in earlier tickets. They're on job Q unless they say otherwise.

- **A restart takes a job that `r` refused.** At row 106, swap Stair and Porch. `r` refuses, and R1 is
  flagged with 22 left. After a restart it shows 38 left and 19 rows, with no flag or warning. It has 5.
- **`r` trusts a log that the screen is warning about.** At row 95, log the bad line `row: 106`, swap
  Stair and Porch, and press `r`. It's taken, though Stair has begun. At row 107 the warning goes, and
  rows 101 to 106 stay counted from Porch.
- **A restart forgets the count if the log was emptied.** Stop at row 106, empty the log and restart.
  It shows row 0 and R1 with 1,050 left, with no warning about the log, and `r` takes that same swap.
- **A restart while the log is away drops the walk for good.** There's a notice, but the walk doesn't come
  back with the log.
- **One wrong total sticks.** After `row 610` and then `row 62`, every bobbin is flagged, even after a
  restart. After a reset from row 60 to row 1, the warning ends at `row 61`, with 60 rows uncounted.
- **A changes.csv from the last job is believed.** With `50,R1,7` in it, R1 shows 900 left at row 60,
  where it has 450, and there's no warning.
- **The list to fetch can be short, even if no bobbin is changed early.** Take one bobbin of 1,000, with
  `full` 1,000, and 250 rows that use 12 each. `c` says 2 red, and it takes 3, since each bobbin's last 4
  units can't make a row. That's the formula that was asked for, and the screen says "at least".
- **A replacement isn't watched until it's acknowledged.** Take six bobbins of 1,200, with `full` 360,
  12 a row and `carries` 6. Set off at row 10. The new R1 goes on at row 21 and is empty at row 51, but
  at row 75 nothing is flagged. This needs a full bobbin that lasts less than a walk.
- **A bobbin that `r` flags on a walk is still dated from setting off** (see the open question in
  NOTES.md). With Porch before Stair, set off at row 95, and put an all-red carpet next at `r`. Stop the
  loom at row 103 for R1's flag. Enter offers 100 left over at row 95, where 20 are left.
- **One Esc too many ends a walk, with no question and no way back.** Set off at row 60, and press `a`,
  Esc and Esc. At row 94, Enter on R1 then offers row 94, which is too late unless it's moved back.
- **A link to a file outside the folder is refused** with just "access is denied". If it's woven.log, the
  screen warns and stays at row 0. If it's changes.csv, the display won't start.

## 2027-01-09, second review, at 20b778e
I ran the built program on a terminal, and looked where the review above didn't.
- **The plan.** 15,500 racks, of which 1,500 were built from rounds known to save every bobbin. On the
  other 14,000, no round was late, and none kept less in hand than full loads by deadline. A punctual
  attendant also worked 465 racks whose walks don't end on a row, about half with a restart after each
  walk. No flag was added, and nothing ran out.
- **The disk and the terminal.** Saves that fail or hang (by faults put into the program's system calls),
  signals, a closed terminal, resizing during a question, pasted keys, and long or odd names.
- **Size.** A log of 30 million rows, a record of 500,000 changes, queues of tall patterns, and memory
  over 1,500 rows and keys.

I didn't try real power cuts. The code hasn't changed, so the two bugs above are still open.

In the racks below there's one color, R, whose `full` is 60,000. The pattern is one row of R, with 50,000
repeats. `row_ms` is 1,000, both uses are 1, and `change_ms` is 10,000. A bobbin that isn't named has
60,000, and so lasts. The log is at row 0.

### Bugs
1. **An urgent round takes in bobbins that are due in 11 hours, for no gain, and their yarn is wasted.**
   - Input: 64 columns, `step_ms` 250 and `carries` 12, with `margin_ms` and `gather_ms` left out. R7 has
     144, R8 137, R9 89, R11 83, R15 135, R19 100, R39 115, R41 106, R42 134 and R53 104. R28 has 40,000,
     and R50 has 45,000. Press Space, log row 170, and press `a` and `y`.
   - Right: the first round has just the ten urgent bobbins, and R28 and R50 wait. README.md says that a
     bobbin joins a round if it's due within `gather_ms`, here 10 minutes. NOTES.md allows a later one "to
     keep the margin", but the least time in hand is 15.75 s with them or without. When those two have
     60,000, the program itself walks the same ten in the same order, in 2m09s.
   - Seen: the round is `R11 R9 R19 R53 R41 R39 R42 R15 R8 R7 R28 R50`, leaves now and takes 2m50s. The
     record has `0,R28,40000` and `0,R50,45000`, so two thirds and three quarters of a bobbin are left over.
   - How often: of 6,000 racks with 9 to 14 urgent bobbins, 17 had a first round with one to five bobbins
     that were due hours later. All 17 had `carries` of 12 or 16. With fewer I saw it only in later rounds,
     which were put right before they were walked.

### For the owner to decide
Each of these was seen, could hurt, and isn't listed above. README.md or NOTES.md names the first six.
They're on job Q unless they say otherwise.

- **A change that was "Not saved" and then declined can count after a restart.** At row 60, press Enter
  and `y` on R1, with the save's last step failing, and then `n`. At row 105, R1 is flagged with 32 left.
  After a restart it has 582 left and no flag. If it wasn't really changed, it runs out unannounced.
- **A save that hangs freezes the screen with no warning.** Press Space at row 60, with the save held for
  20 s. After 15 s of weaving it still says WEAVING, row 60, and R1 due in 50s. README.md's "One that hangs
  draws a warning" could mislead, since only a read of the log that hangs draws one.
- **A bobbin can be flagged though the plainest plan saves it.** Take 24 columns, `step_ms` 1,000,
  `carries` 3 and `margin_ms` 20,000. R3 has 34, R10 51, R5 66, R17 98, R9 116, R4 131, R22 167, R23 178,
  R20 191, R12 233, R14 245, R6 263, R21 300, R7 324, R2 339 and R8 359. R20 "can't be fitted in with the
  others", so the attendant would stop the loom. Three at a time in that order saves all 16 with the whole
  margin, and a later search did save R20. Of the 1,500 racks with a known answer, 11 had a needless flag.
- **A line that's added to changes.csv while the display runs is erased.** Record `60,R1,450`, add
  `55,N2,750` by hand, and record another change. The added line is gone, and nothing says so.
- **A loom that's faster than `row_ms` draws no warning.** Set off at row 60, and log ten rows a second.
  R1 is said to be due in 50s, and is empty in about 5.
- **A walk that was called off comes back if that wasn't saved.** Press Space and Esc at row 60, while
  walk.json can't be removed. The screen says so, but after a restart at row 80 the notice is gone, and R1
  is left to a walk that nobody is on.
- **A changes.csv that's sorted newest first is misread, with no warning.** With `190,R1,188` above
  `60,R1,450`, R1 shows 136 left at row 200, where it has 956. Enter and `y` then record that leftover.
- **"Stopped" is trusted for ever.** Log `stop` at row 60, and replace woven.log with a copy, while the loom
  goes on writing to the old file. It weaves to row 120, and the screen says STOPPED at row 60, with no
  warning.
- **Tall patterns take a lot of memory, and `r` doubles it.** With 8,000 bobbins, each carpet of 2,000
  pattern rows takes 260 MB. A queue of 15, in a job.json of 30 MB, took 3.9 GB, and 7.8 GB after `r`,
  which froze the screen for 7 s.
- **A question can hide what matters, at 80 by 24.** With a warning showing, `a` on a walk of 30 covers the
  line of flags. A color's name of 45 characters cuts its leftover short, in a line that ends "450…".
