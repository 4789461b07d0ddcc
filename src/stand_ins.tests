// Slow, plain models of the real loom and its attendant, which the display can't see. They do their
// own sums, so that a slip in the code that they check can't change them too.
import ./job { Bobbin, Job }
import ./plan { Round }
import ./queue { Carpet }

// Returns the place of a row's carpet and the row's letters, by going through the carpets in turn.
pub fn plain_row(carpets: [Carpet], row: Size) -> (Size, Text) {
  var place = 0, within: Int = row
  while place < carpets.size - 1
      and carpets[place].repeats is some(repeats)
      and within >= repeats * carpets[place].pattern.size {
    within -= repeats * carpets[place].pattern.size
    place += 1
  }

  (place, carpets[place].pattern[within % carpets[place].pattern.size])
}

// It takes its yarn one row at a time. A test may change the job's queue between rows.
pub data PlainLoom { job: Job, woven: Size = 0, left: List<Int> }

pub fn PlainLoom.new(take job: Job) -> PlainLoom {
  left = job.colors.flat_map(color => color.lengths.map(length => Int(length)))
  PlainLoom { job, left }
}

fn PlainLoom.columns(self) -> Size { @left.size / @job.colors.size }

pub fn PlainLoom.use(self, bobbin: Bobbin, row: Size) -> Int {
  letter = plain_row(@job.queue.carpets, row).1[bobbin % @columns()]
  shows = letter == @job.colors[bobbin / @columns()].letter[0]
  if shows { @job.loom.shown_use } else { @job.loom.hidden_use }
}

// An empty bobbin doesn't stop it.
pub fn PlainLoom.weave_to(edit self, rows: Size) {
  while @woven < rows {
    for bobbin in 0..@left.size { @left[bobbin] = max(@left[bobbin] - @use(bobbin, @woven), 0) }
    @woven += 1
  }
}

pub fn PlainLoom.mount_full(edit self, bobbin: Bobbin) {
  @left[bobbin] = @job.colors[bobbin / @columns()].full
}

pub fn PlainLoom.rows_left(self, bobbin: Bobbin) -> Int {
  var left = @left[bobbin], rows = 0
  while left >= @use(bobbin, @woven + rows) {
    left -= @use(bobbin, @woven + rows)
    rows += 1
  }

  rows
}

pub fn PlainLoom.can_finish_row(self, bobbin: Bobbin) -> Bool {
  @left[bobbin] >= @use(bobbin, @woven)
}

// Returns the time at which the present row began, in milliseconds of weaving.
pub fn PlainLoom.now(self) -> Int { @woven * @job.loom.row_ms }

// Keeps to the times of the round that was shown. Each errand is a time, and the bobbin to change.
pub data PlainAttendant { errands: List<(Int, Bobbin)> = [], back_at: Int = 0 }

// This needn't be when the round was to leave.
pub fn PlainAttendant.set_off(edit self, round: Round, time: Int) {
  @errands = round.stops.map(stop => (time + stop.done - round.leaves, stop.due.bobbin))
  @back_at = time + round.returns - round.leaves
}

// Makes the changes whose time has come.
pub fn PlainAttendant.do_errands(edit self, edit loom: PlainLoom) {
  for (time, bobbin) in @errands {
    if time <= loom.now() { loom.mount_full(bobbin) }
  }

  @errands.retain(((time, _)) => time > loom.now())
}

pub fn PlainAttendant.has_errand(self, bobbin: Bobbin) -> Bool {
  @errands.any(((_, other)) => other == bobbin)
}

pub fn PlainAttendant.drop_errand(edit self, bobbin: Bobbin) {
  @errands.retain(((_, other)) => other != bobbin)
}
