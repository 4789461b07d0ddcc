// Taking a job that has been read again, or refusing it.
part of app

// What came of reading the job again.
pub type Verdict = taken(row: RowCount) | refused(Refusal)

pub type Refusal =
  | invalid(Text)
  | unreadable_log(Text)
  | other_loom
  | other_attendant
  | other_colors
  | clash(Clash)

// Only the carpets differ, and none of the woven rows is altered.
spec fn can_take(app: App, job: Job, woven: Int) -> Bool {
  job == Job { ..app.rack.job, queue: job.queue }
    and every row in 0..woven { keeps_row(app.rack.job.queue, job.queue, row) }
}

// Takes a job that has been read again if it can, and returns whether it did. The loom may have
// woven on while it was read, and `logged` is the log's total since.
pub fn App.offer_job(edit self, take job: Job, logged: RowCount) -> Bool {
  proved require fits_rack(job)

  claim if old @question is not none {
    not result and self == old self
  } else if can_take(old self, old job, max(old @rack.woven, logged)) {
    result and @verdict is some(:taken(_)) and @rack.job == old job
  } else {
    not result and @verdict is some(:refused(_)) and self == App { ..old self, verdict: @verdict }
  }

  // Whatever the job says, the past stays as it was, and so does any walk.
  claim has_same_past(old @rack, @rack) and @rack.changes == old @rack.changes
  claim @walk == old @walk

  if @question is not none { return false }
  woven = max(@rack.woven, logged)
  if @find_refusal(job, woven) is some(refusal) {
    @verdict = :refused(refusal)
    return false
  }

  @verdict = :taken(woven)
  @rack.requeue(job.queue)
  follow_rack(edit @forecast, edit @to_fetch, @rack, @walk)
  true
}

fn App.find_refusal(self, job: Job, woven: RowCount) -> Refusal? {
  claim (result is none) == can_take(self, job, woven)

  if job.loom != @rack.job.loom { return :other_loom }
  if job.attendant != @rack.job.attendant { return :other_attendant }
  if job.colors != @rack.job.colors { return :other_colors }
  if @rack.job.queue.find_clash(job.queue, woven) is some(clash) { return :clash(clash) }
  none
}

// There's no job to offer, or no telling which rows are woven.
pub fn App.refuse_job(edit self, take refusal: Refusal) {
  claim self == App { ..old self, verdict: :refused(old refusal) }

  @verdict = :refused(refusal)
}
