// The yarn on the rack now, which follows from the job, the rows woven and the bobbins changed.
// There's no clock here, so time by itself can't use any yarn.
import ./job { Bobbin, Job, Positive, RowCount, Units, fits_rack }
import ./queue { Queue, begins_alike, has_row, keeps_row, place_of }
import ./yarn { Repeat, Usage }

// A bobbin was replaced when `row` rows had been woven, and had `leftover` units on it.
pub data Change { row: RowCount, bobbin: Bobbin, leftover: Units }

// A bobbin had `length` units when `since` rows had been woven.
pub data Mounted { length: Units, since: RowCount }

pub data Outlook {
  left: Units,
  // It can supply this many more rows, and not one more.
  rows_left: RowCount,
  // The weaving time in which to change it, in milliseconds, or none if it outlasts the queue.
  deadline: Int?,
}

// The plain meaning of a bobbin's use in a row of a pattern.
spec fn use_by(job: Job, bobbin: Int, letters: Str) -> Int {
  require is_on_rack(job, bobbin), letters.size == job.columns()

  if letters[bobbin % job.columns()] == job.colors[bobbin / job.columns()].letter[0] {
    job.loom.shown_use
  } else {
    job.loom.hidden_use
  }
}

// A row is read straight from the pattern of its own carpet, which begins at its top.
spec fn use_in_row(job: Job, bobbin: Int, row: Int) -> Int {
  require is_on_rack(job, bobbin), row >= 0

  place = place_of(job.queue.starts, row)
  pattern = job.queue.carpets[place].pattern
  use_by(job, bobbin, pattern[(row - job.queue.starts[place]) % pattern.size])
}

// Each row from `start` up to `end` is added, one at a time.
pub spec fn use_between(job: Job, bobbin: Int, start: Int, end: Int) -> Int {
  require is_on_rack(job, bobbin), start >= 0
  decreases end - start

  if end <= start { return 0 }
  use_between(job, bobbin, start, end - 1) + use_in_row(job, bobbin, end - 1)
}

spec fn is_on_rack(job: Job, bobbin: Int) -> Bool {
  fits_rack(job) and bobbin >= 0 and bobbin / job.columns() < job.colors.size
}

spec fn follows_pattern(job: Job, bobbin: Int, pattern: [Text], uses: [Positive]) -> Bool {
  is_on_rack(job, bobbin) and uses.size == pattern.size and every row, use in uses {
    pattern[row].size == job.columns() and use == use_by(job, bobbin, pattern[row])
  }
}

spec fn follows_queue(job: Job, bobbin: Int, usage: Usage) -> Bool {
  is_on_rack(job, bobbin)
    and usage.starts == job.queue.starts
    and usage.repeats.size == job.queue.carpets.size
    and every place, repeat in usage.repeats {
      follows_pattern(job, bobbin, job.queue.carpets[place].pattern, repeat.uses)
    }
}

// A bobbin is the full one from its latest change, or else the one that the job began with.
spec fn is_mounted(job: Job, changes: [Change], bobbin: Int, mounted: Mounted) -> Bool {
  require is_on_rack(job, bobbin)

  columns = job.columns()
  color = job.colors[bobbin / columns]
  match changes.last_where(change => change.bobbin == bobbin) {
    some(latest) => mounted.length == color.full and mounted.since == latest.row
    none => mounted.length == color.lengths[bobbin % columns] and mounted.since == 0
  }
}

pub type Rack {
  pub readonly job: Job,
  pub readonly woven: RowCount = 0,
  pub readonly changes: List<Change> = [],
  pub readonly mounted: List<Mounted>,
  pub readonly usages: List<Usage>,
}
  claim fits_rack(@job) and @mounted.size == @usages.size == @job.colors.size * @job.columns()
  claim every bobbin, usage in @usages { follows_queue(@job, bobbin, usage) }
  claim every each in @mounted { each.since <= @woven }
  claim every change in @changes { change.row <= @woven and change.bobbin < @mounted.size }
  // The job and the record of changes say what's mounted, so a restart finds the same rack.
  claim every bobbin, each in @mounted { is_mounted(@job, @changes, bobbin, each) }

pub fn Rack.new(take job: Job) -> Rack {
  proved require fits_rack(job)

  claim result.job == old job and result.woven == 0 and result.changes.is_empty()

  usages = List.filled_by(job.bobbin_count(), bobbin => usage_of(job, bobbin))
  mounted = List.filled_by(job.bobbin_count(), bobbin => first_mounted(job, bobbin))
  Rack { job, mounted, usages }
}

fn usage_of(job: Job, bobbin: Bobbin) -> Usage {
  proved require is_on_rack(job, bobbin)

  claim follows_queue(job, bobbin, result)

  repeats = job.queue.carpets.map(carpet => Repeat.new(uses_of(job, bobbin, carpet.pattern)))
  Usage.new(job.queue.starts, repeats)
}

fn uses_of(job: Job, bobbin: Bobbin, pattern: [Text]) -> List<Positive> {
  proved require is_on_rack(job, bobbin) and pattern.all(row => row.size == job.columns())

  claim follows_pattern(job, bobbin, pattern, result)

  column = job.column_of(bobbin)
  letter = job.color_of(bobbin).letter[0]
  pattern.map(row => if row[column] == letter { job.loom.shown_use } else { job.loom.hidden_use })
}

fn first_mounted(job: Job, bobbin: Bobbin) -> Mounted {
  Mounted { length: job.color_of(bobbin).lengths[job.column_of(bobbin)], since: 0 }
}

// The rows that were woven within the old queue took the same yarn from every bobbin.
pub spec fn has_same_past(before: Rack, after: Rack) -> Bool {
  after.mounted.size == before.mounted.size and every bobbin in 0..before.mounted.size {
    every row in 0..before.woven {
      not has_row(before.job.queue, row)
        or use_in_row(after.job, bobbin, row) == use_in_row(before.job, bobbin, row)
    }
  }
}

// Goes on with other carpets. Any rows past the old queue's end are counted afresh from them.
pub fn Rack.requeue(edit self, take queue: Queue) {
  proved require fits_rack(Job { ..@job, queue })
  proved require every row in 0..@woven { keeps_row(@job.queue, queue, row) }

  claim @job == Job { ..old @job, queue: old queue } and @woven == old @woven
  claim @changes == old @changes and @mounted == old @mounted
  claim has_same_past(old self, self)

  @job.queue = queue
  @usages = List.filled_by(@job.bobbin_count(), bobbin => usage_of(@job, bobbin))
  spec before = old @job
  prove every bobbin in 0..@mounted.size {
    every row in 0..@woven {
      not has_row(before.queue, row)
        or use_in_row(@job, bobbin, row) == use_in_row(before, bobbin, row)
    }
  } by {
    if has_row(before.queue, row) { begins_alike(before.queue, @job.queue, @woven, row) }
  }
}

// Takes the total of rows woven. Yarn can't be unwoven, so a lower total changes nothing.
pub fn Rack.weave_to(edit self, rows: RowCount) {
  claim @woven == max(old @woven, rows)
  claim @job == old @job and @changes == old @changes and @mounted == old @mounted

  @woven = max(@woven, rows)
}

// The yarn on the bobbin that's mounted now, once `rows` rows have been woven.
pub spec fn left_after(rack: Rack, bobbin: Int, rows: Int) -> Int {
  require 0 <= bobbin < rack.mounted.size

  mounted = rack.mounted[bobbin]
  max(mounted.length - use_between(rack.job, bobbin, mounted.since, rows), 0)
}

pub fn Rack.outlook(self, bobbin: Bobbin) -> Outlook {
  require bobbin < @mounted.size

  claim result.left == left_after(self, bobbin, @woven)
  claim result.rows_left == @rows_left_at(bobbin, @woven)
  claim use_between(@job, bobbin, @woven, @woven + result.rows_left) <= result.left
  claim use_between(@job, bobbin, @woven, @woven + result.rows_left + 1) > result.left

  // The only bobbin that isn't due is one that lasts to the last carpet's end.
  claim (result.deadline is none)
    == (@job.queue.total_rows() is some(total) and @woven <= total <= @woven + result.rows_left)

  // However far along the current row is, the deadline comes before the row that it can't finish.
  claim if result.deadline is some(deadline) {
    deadline == 0 or deadline + @job.loom.row_ms <= result.rows_left * @job.loom.row_ms
  }

  // Nor is it any sooner than that, or bobbins would be flagged for nothing.
  claim if result.deadline is some(deadline) {
    deadline >= 0 and deadline + @job.loom.row_ms >= result.rows_left * @job.loom.row_ms
  }

  left = @left_at(bobbin, @woven)
  rows_left = @usages[bobbin].rows_from(left, @woven)

  // The usage's sums are the patterns', for the rows that it can supply.
  proof sums_agree(@job, bobbin, @usages[bobbin], @woven, @woven + rows_left)

  // They also agree through the row that it can't finish.
  proof sums_agree(@job, bobbin, @usages[bobbin], @woven, @woven + rows_left + 1)
  if @rows_to_go() is some(rows) and rows_left >= rows {
    return Outlook { left, rows_left, deadline: none }
  }

  // The row on the loom may be all but finished, so it gives no time.
  Outlook { left, rows_left, deadline: max(rows_left - 1, 0) * @job.loom.row_ms }
}

// Returns how many more rows the bobbin could supply once `row` were woven, by the present queue.
pub fn Rack.rows_left_at(self, bobbin: Bobbin, row: RowCount) -> RowCount {
  require bobbin < @mounted.size and @mounted[bobbin].since <= row

  claim use_between(@job, bobbin, row, row + result) <= left_after(self, bobbin, row)
  claim use_between(@job, bobbin, row, row + result + 1) > left_after(self, bobbin, row)

  rows = @usages[bobbin].rows_from(@left_at(bobbin, row), row)
  proof sums_agree(@job, bobbin, @usages[bobbin], row, row + rows)
  rows
}

fn Rack.left_at(self, bobbin: Bobbin, row: RowCount) -> Units {
  require bobbin < @mounted.size and @mounted[bobbin].since <= row

  claim result == left_after(self, bobbin, row)

  proof sums_agree(@job, bobbin, @usages[bobbin], @mounted[bobbin].since, row)
  @usages[bobbin].left_of(@mounted[bobbin].length, @mounted[bobbin].since, row)
}

// Returns how much more yarn than a bobbin has it would take to weave until `end` rows are done.
pub fn Rack.shortfall(self, bobbin: Bobbin, end: Int) -> i128 {
  require bobbin < @mounted.size and end >= @woven

  claim result == max(use_between(@job, bobbin, @woven, end) - left_after(self, bobbin, @woven), 0)

  proof sums_agree(@job, bobbin, @usages[bobbin], @woven, end)
  max(@usages[bobbin].between(@woven, end) - @left_at(bobbin, @woven), 0)
}

// Returns none if there's no end in sight, which is also so once the loom has woven past the end.
pub fn Rack.rows_to_go(self) -> Size? { Size.of((try @job.queue.total_rows()) - @woven) }

// Describes replacing a bobbin when `row` rows had been woven, without doing it.
pub fn Rack.change_at(self, bobbin: Bobbin, row: RowCount) -> Change {
  require bobbin < @mounted.size and @mounted[bobbin].since <= row <= @woven

  claim result.bobbin == bobbin and result.row == row
  claim result.leftover == left_after(self, bobbin, row)

  Change { row, bobbin, leftover: @left_at(bobbin, row) }
}

// A change also shows that its row has been woven, even if the log hasn't said so.
pub fn Rack.add_change(edit self, change: Change) {
  require change.bobbin < @mounted.size

  claim @changes == old @changes + [change]
  claim @job == old @job and @woven == max(old @woven, change.row)
  claim @mounted[change.bobbin].length == @job.color_of(change.bobbin).full
  claim @mounted[change.bobbin].since == change.row
  claim every bobbin, each in old @mounted { bobbin == change.bobbin or @mounted[bobbin] == each }

  @weave_to(change.row)
  @mounted[change.bobbin] = mounted_by(@job, change)
  @changes.push(change)
}

fn mounted_by(job: Job, change: Change) -> Mounted {
  Mounted { length: job.color_of(change.bobbin).full, since: change.row }
}

pub fn Rack.latest_change(self, bobbin: Bobbin) -> Change? {
  @changes.last_where(change => change.bobbin == bobbin)
}

// Only the bobbin's latest change is gone. The others are as they were, and in the same order.
pub spec fn is_taken_back(before: [Change], bobbin: Int, after: [Change]) -> Bool {
  match before.find_last_where(change => change.bobbin == bobbin) {
    some(at) => after == before[..at] + before[at + 1..]
    none => after == before
  }
}

// Returns the record as `undo` would leave it.
pub fn Rack.without_latest(self, bobbin: Bobbin) -> List<Change> {
  claim is_taken_back(@changes, bobbin, result)

  var changes = @changes
  if changes.find_last_where(change => change.bobbin == bobbin) is some(at) { changes.remove(at) }
  changes
}

// Takes back a bobbin's latest change, as if the one before had stayed on the rack all along.
pub fn Rack.undo(edit self, bobbin: Bobbin) {
  require bobbin < @mounted.size

  claim is_taken_back(old @changes, bobbin, @changes)
  claim @job == old @job and @woven == old @woven
  claim every other, each in old @mounted { other == bobbin or @mounted[other] == each }

  changes = @without_latest(bobbin)
  @mounted[bobbin] = if changes.last_where(change => change.bobbin == bobbin) is some(earlier) {
    mounted_by(@job, earlier)
  } else {
    first_mounted(@job, bobbin)
  }

  @changes = changes
}

proof fn sums_agree(job: Job, bobbin: Int, usage: Usage, start: Int, end: Int) {
  require follows_queue(job, bobbin, usage), 0 <= start <= end

  claim usage.summed_between(start, end) == use_between(job, bobbin, start, end)

  decreases end - start

  if start < end { sums_agree(job, bobbin, usage, start, end - 1) }
}
