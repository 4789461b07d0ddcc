# Notes

## Rules that must always hold
1. **The count is exact.** A bobbin's yarn is summed from the actual rows, in whole units, through
   every repeat of every carpet, and the forecast names the very row that it can't finish. Only a woven
   row takes yarn, so a stopped loom uses none, and no row is counted twice. A change's leftover and the
   new bobbin's yarn follow from the row that I confirmed, and no other bobbin is touched.
2. **The past is never altered.** Neither reading the job again nor a restart counts a woven row from
   another carpet or pattern than the display remembers for it, or alters a recorded change.
3. **No bobbin runs out unannounced.** Each that's due to empty is either in a round that changes it
   beforehand, or flagged. That's so at a join between carpets too, and when the queue changes under
   a walk.
4. **Saving a bobbin comes first.** None is flagged to gain margin for another. Nor is one flagged for not
   fitting in when full loads would save all that can be reached. Those go by deadline and then by
   column, after any walk.
5. **I can really walk the rounds.** They allow for every step and every change, never overlap, and
   never need more bobbins than I can carry. Reading the job again never ends the one that I'm on, or
   alters its bobbins, its start or its time.
6. **A change that I acknowledge is kept,** with its leftover, through a restart and wherever the power
   is cut, and no walk still covers its bobbin. No save erases a change that the display didn't know of.
7. **If my answer can't be saved, I'm told,** and the forecast stays as it was. If I then decline it, it
   never counts without my having been warned. That goes for a change, and for taking one back.
8. **A stale forecast says so.** If the log can't be read or goes quiet, the screen warns me.

## Other rules

### Yarn and carpets
- A bobbin is due before the first row that it can't supply in full. The row on the loom gives no
  time, since it may be all but finished.
- If the loom weaves past the last carpet's end, its pattern is taken to go on for ever.
- If the loom weaves on past an empty bobbin, its leftover is 0.
- An empty `queue` is no queue, and a blank `name` is no name. Without a queue, only the list of what to
  fetch names the carpet.
- A carpet is finished once its last row is woven, so at or past the end there's nothing to fetch.
- In what to fetch, a bobbin on a walk counts as it is until it's acknowledged.

### The plan
- Every bobbin on the rack that's due is planned, however far off.
- A stopped loom may start at any moment, so the plan and its flags assume that it does.
- When not all can be saved, the plan tries for the most bobbins, and not for the most urgent, whatever
  that leaves over.
- When not all can have the margin, the plan raises the least time in hand. The first bobbin to be changed
  doesn't count, since no plan could give it more. The others may be given no more than that least, and
  on a rack of thousands the search for it is cut short.
- A bobbin that's due more than `gather_ms` after the next round's most urgent is only in that round if a
  round of its own, anywhere among the later ones, would make a change late or lower that least. Later
  rounds may show such a bobbin until they're next.
- The rounds are searched for afresh after each row, but those just shown are kept if they save more, or
  keep more of the margin.

### The log
- The count of woven rows never goes back. If the log's does, the screen warns until it catches up.
- A log that's cut, replaced or rewritten is read again from its top. A rewrite in place goes unnoticed
  only if it makes the log longer and leaves the last 256 bytes that were read where they were.
- A running loom counts as quiet after three rows' time with no new row, and at least 10 seconds.
  So does a stopped one whose log ends in the middle of a line, unless that has only spaces.

### Changes
- Any bobbin may be changed, due or not.
- A question's row may go back before the walk's start, as far as row 0. "Ago" is the rows woven since, at
  `row_ms` each, and keeps counting while the question is open.
- Only one display may use a folder. It won't start on a damaged job.json or changes.csv.
- Any difference in changes.csv's bytes counts as a change made elsewhere, and saves work again if it's
  undone. One that can't be read isn't saved over.
- A changes.csv that's put back has the very text that was last read or saved, or just its header if there
  was none. If that fails, it's tried again after each failed save, and the warning also ends when it works.

### Taking a job
- `r` looks at the log after it has read the job, so a row that's logged while it waits counts as woven.
  The row on the loom doesn't. A carpet with a woven row has to keep all of its pattern, and not only
  the rows that are woven.
- `r` gives the first of these reasons: job.json is unreadable or invalid, the log is missing or can't be
  read, `loom`, `attendant` or `colors` differs, or a woven row is altered. A log that has a bad line, has
  gone quiet or has gone back can still be read.
- A restart forgets what `r` said.
- With no rows woven, a damaged carpets.json is replaced. One that can't be read counts as damaged. A run
  that has no terminal takes no job, and leaves it alone.
- Carpets that weren't saved are tried again at each `r` that takes the job, and the notice stays until
  that works. Until then, a restart checks the job against the carpets from before, if there were any.

### Walks
- A walk keeps the time at which its round was to change each bobbin, even when others are acknowledged
  first. One that the present queue makes due before its time is flagged until it leaves the walk, or
  another queue gives it long enough. A bobbin that only loses its margin isn't flagged.
- A saved walk doesn't fit the job if it names a bobbin that isn't there or names one twice, has more
  than the attendant carries, began before one of its bobbins was mounted, or has a duration or a
  bobbin's time that no round with those bobbins could have. One that can't be read counts as damaged.
- A walk that an older version saved has no times for its bobbins, so each is given the latest that it
  could have had.
- A saved walk that's dropped is removed, and the notice stays until the next walk starts. It doesn't come
  back with a log that was behind or unreadable at the start, and so made it seem to begin too late.
- A walk's start or end that wasn't saved is tried again at each `y`, and the notice stays until a save
  works. Until then, a restart may find the walk from before it.
- While walk.json can't be written, changes are still saved. One is refused as "Not saved" only if it
  would put a bobbin back on a walk that the file may still have, as taking back a change can.
