# Notes

## Open questions
None.

## Rules that must always hold
1. **The count is exact.** A bobbin's yarn is summed from the actual rows, in whole units, through
   every repeat of every carpet, and the forecast names the very row that it can't finish.
2. **A stopped loom uses no yarn.** Only a woven row takes any, and no row is counted twice.
3. **No bobbin runs out unannounced.** Each that's due to empty is either in a round that changes it
   beforehand, or flagged. That's so at a join between carpets too, and when the queue changes under
   a walk.
4. **I can really walk the rounds.** They allow for every step and every change, never overlap, and
   never need more bobbins than I can carry.
5. **A change that I acknowledge is kept,** with its leftover, through a restart or a power cut, and
   it touches no other bobbin. If it can't be saved, I'm told, and the forecast stays as it was.
6. **A stale forecast says so.** If the log can't be read or goes quiet, the screen warns me.
7. **A bobbin's yarn and leftover follow from the row that I confirmed,** and no other bobbin is touched.
8. **Wherever the power is cut,** no acknowledged change is lost, and no walk still covers a bobbin that
   was acknowledged on it.
9. **No bobbin is flagged to gain margin for another.**
10. **Reading the job again never alters the past:** neither what was used by the rows woven within the
    old queue, nor any recorded change.
11. **Reading the job again never ends a walk,** or alters its bobbins, its start or its time.
12. **A restart never counts a woven row from another carpet or pattern** than the display remembers.
13. **No save erases a change that the display didn't know of.**
14. **A change that I declined never counts without my having been warned.** Nor does taking one back.
15. **No bobbin is flagged for not fitting in when full loads by deadline would save all that can be
    reached.** Those go by deadline and then by column, after any walk.

## Other rules
- Each column of the pattern has one bobbin of every color. In each row, one shows and the rest lie
  in the backing.
- A bobbin is due before the first row that it can't supply in full. The row on the loom gives no
  time, since it may be all but finished.
- A bobbin that outlasts the last carpet isn't due. If the loom weaves past that carpet's end, its
  pattern is taken to go on for ever.
- An empty `queue` is no queue, and a blank `name` is no name. Without a queue, only the list of what to
  fetch names the carpet.
- A carpet is finished once its last row is woven, so at or past the end there's nothing to fetch.
- What to fetch counts from now, so each carpet's numbers include those of the carpets before it. A
  bobbin on a walk counts as it is until it's acknowledged.
- If the loom weaves on past an empty bobbin, its leftover is 0.
- Every bobbin on the rack that's due is planned, however far off. Its replacement is planned once
  the change is acknowledged.
- Saving a bobbin comes before the margin, short walks and a small leftover. When not all can be
  saved, the plan tries for the most bobbins, and not for the most urgent.
- When not all can have the margin, the plan raises the least time in hand. The first bobbin to be changed
  doesn't count, since no plan could give it more. The others may be given no more than that least, and
  on a rack of thousands the search for it is cut short.
- A bobbin that's due more than `gather_ms` after the next round's most urgent is only in that round if a
  round of its own, anywhere among the later ones, would make a change late or lower that least. Later
  rounds may show such a bobbin until they're next.
- The rounds are searched for afresh after each row, but those just shown are kept if they save more, or
  keep more of the margin.
- The count of woven rows never goes back. If the log's does, the screen warns until it catches up.
  The count isn't saved, so a restart takes it from the log, or from the changes if they're later.
- A log that's cut, replaced or rewritten is read again from its top. A rewrite in place goes unnoticed
  only if it makes the log longer and leaves the last 256 bytes that were read where they were.
- A stopped loom may start at any moment, so the plan and its flags assume that it does.
- A running loom counts as quiet after three rows' time with no new row, and at least 10 seconds.
  So does a stopped one whose log ends in the middle of a line.
- A log whose disk hasn't answered for 3 seconds counts as one that can't be read.
- A record that's put back has the very text that was last read or saved, or just its header if there was
  none. If that fails, it's tried again after each failed save, and the warning also ends when it works.
- A change mounts a full bobbin of that color. Any bobbin may be changed, due or not.
- Only one display may use a folder. It takes in changes.csv only at the start, and job.json then and at
  each `r`. It won't start on a damaged one.
- Any difference in changes.csv's bytes counts as a change made elsewhere, and saves work again if it's
  undone. One that can't be read isn't saved over.
- `r` looks at the log after it has read the job, so a row that's logged while it waits counts as woven.
  The row on the loom doesn't. A carpet with a woven row has to keep all of its pattern, and not only
  the rows that are woven.
- `r` is refused if the log is missing or can't be read then, unless job.json is itself unreadable or
  invalid, which is said first. It waits for a disk that hangs. A log that has a bad line, has gone quiet or
  has gone back can still be read.
- A restart forgets what `r` said.
- With no rows woven, even a damaged carpets.json doesn't stop the start, and it's replaced. One that
  can't be read counts as damaged. A run that has no terminal takes no job, and leaves it alone.
- Carpets that weren't saved are tried again at each `r` that takes the job, and the notice stays until
  that works. Until then, a restart checks the job against the carpets from before, if there were any.
- A question's row stops at the rows woven when it opened, and at the latest earlier change of any of
  its bobbins, or else row 0. It may go back before the walk's start. "Ago" is the rows woven since, at
  `row_ms` each, and keeps counting while the question is open.
- A walk keeps the time at which its round was to change each bobbin, even when others are acknowledged
  first. One that the present queue makes due before its time is flagged, until it leaves the walk or
  another queue gives it long enough. A bobbin that only loses its margin isn't flagged.
- Otherwise a walk is trusted until it's overdue. From then on, its bobbins are flagged as they go out of
  reach.
- A saved walk doesn't fit the job if it names a bobbin that isn't there or names one twice, has more
  than the attendant carries, began before one of its bobbins was mounted, or has a duration or a
  bobbin's time that no round with those bobbins could have. One that can't be read counts as damaged.
- A walk that an older version saved has no times for its bobbins, so each is given the latest that it
  could have had.
- A saved walk doesn't wait for a log that can't be read at the start. The rows woven are then those of
  the changes, so it usually seems to begin after them, and is dropped.
- A walk that's dropped is removed, so it doesn't come back when the log catches up. The notice stays
  until the next walk starts.
- A walk's start or end that wasn't saved is tried again at each `y`, and the notice stays until a save
  works. Until then, a restart may find the walk from before it.
- While walk.json can't be written, changes are still saved. One is refused as "Not saved" only if it
  would put a bobbin back on a walk that the file may still have, as taking back a change can.
- Taking back a change, by `u` or `x`, also takes its bobbin off the walk under way, which wasn't timed
  for it.
