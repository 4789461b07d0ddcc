# Reviews

## 2027-01-09, at a3f8b2d
I ran the built program on a terminal. 300 random runs of rows, keys, new queues at `r` and kills
agreed with a separate row-by-row model on the yarn, the record, the list to fetch, which jobs are taken,
the walk after `r` or a restart, and that each bobbin that's due is announced. I also tried bursts of
keys, links, odd JSON and CSV, the largest numbers, a crowded 80 by 24 screen, and the time taken on 240
racks of up to 8,000 bobbins. I didn't try real power cuts or a disk that hangs.

Job Q is the one in the ticket "Change the queue while a walk is under way".

### Bugs
Both need an unusual setting.

1. **If the folder is replaced while in use, a second display starts, and an acknowledged change is lost.**
   - Input: job Q in folder `f`, with the log at row 60. Start display A on `f`. Run
     `mv f old; cp -r old f`, as when putting back a copy. Start display B on `f`. In B, press Right,
     Enter and `y`, which records `60,R2,1880`. In A, press Enter and `y`.
   - Right: B is refused, or A's `y` says "Not saved". NOTES.md says that only one display may use a
     folder, and rule 5 that an acknowledged change is kept.
   - Seen: both run with no warning, and both show their change as made. f/changes.csv has only
     `60,R1,450`. After a restart, R2 has its old 1,880 left.
2. **Some racks of 8,000 take over 4 seconds a row, and the screen then blames a healthy disk.**
   - Input: 8 colors of 1,000 columns, and an endless pattern of 40 random rows. Along each shelf the
     lengths go 1, 2, 3 and 4 times 1,836,800, over and over, and `full` is 7,347,200. `row_ms` is 1,000,
     `shown_use` 12, `hidden_use` 3, `step_ms` 250, `change_ms` 30,000, `carries` 1, `margin_ms` 3,600,000
     and `gather_ms` 86,400,000. Log a row a second for 30 seconds.
   - Right: README.md said that a forecast for 8,000 bobbins takes under half a second, and that the
     warning is raised just when something's wrong with the log.
   - Seen: each row took 4.2 to 4.7 s to show. The screen fell up to 10 rows behind the loom, mostly with
     no warning. In one run of two it said "Can't read the log: its disk isn't answering". Of the 240
     racks, eight took over a second, all with `carries` of 1 or 2.

### For the owner to decide
Each of these was seen, and could hurt. README.md or NOTES.md names all but the last two, and some were
settled in earlier tickets. They're on job Q unless they say otherwise.

- **A restart takes a job that `r` refused.** At row 106, swap Stair and Porch. `r` refuses, and R1 is
  flagged with 22 left. After a restart it shows 38 left and 19 rows, with no flag or warning. It has 5.
- **`r` trusts a log that the screen is warning about.** At row 95, log the bad line `row: 106`, swap
  Stair and Porch, and press `r`. It's taken, though Stair has begun. At row 107 the warning goes, and
  rows 101 to 106 stay counted from Porch.
- **A restart forgets the count if the log was emptied.** Stop at row 106, empty the log and restart.
  It shows row 0 and R1 with 1,050 left, with no warning about the log, and `r` takes that same swap.
- **A restart while the log is away drops the walk for good.** There's a notice, but the walk doesn't come
  back with the log.
- **One wrong total sticks.** After `row 610` and then `row 62`, every bobbin is flagged, even after a
  restart. After a reset from row 60 to row 1, the warning ends at `row 61`, with 60 rows uncounted.
- **A changes.csv from the last job is believed.** With `50,R1,7` in it, R1 shows 900 left at row 60,
  where it has 450, and there's no warning.
- **The list to fetch can be short, even if no bobbin is changed early.** Take one bobbin of 1,000, with
  `full` 1,000, and 250 rows that use 12 each. `c` says 2 red, and it takes 3, since each bobbin's last 4
  units can't make a row. That's the formula that was asked for, and the screen says "at least".
- **A replacement isn't watched until it's acknowledged.** Take six bobbins of 1,200, with `full` 360,
  12 a row and `carries` 6. Set off at row 10. The new R1 goes on at row 21 and is empty at row 51, but
  at row 75 nothing is flagged. This needs a full bobbin that lasts less than a walk.
- **A bobbin that `r` flags on a walk is still dated from setting off** (see the open question in
  NOTES.md). With Porch before Stair, set off at row 95, and put an all-red carpet next at `r`. Stop the
  loom at row 103 for R1's flag. Enter offers 100 left over at row 95, where 20 are left.
- **One Esc too many ends a walk, with no question and no way back.** Set off at row 60, and press `a`,
  Esc and Esc. At row 94, Enter on R1 then offers row 94, which is too late unless it's moved back.
- **A link to a file outside the folder is refused** with just "access is denied". If it's woven.log, the
  screen warns and stays at row 0. If it's changes.csv, the display won't start.
