// The state of the display, and what the loom and the attendant can do to it. There are no ports
// here, so the caller says how long the program has been running.
import io
import ./fetch { Unfinished }
import ./forecast { Forecast, Walk, WalkStop, is_changed_in_time, is_forecast_for, is_under_way_on }
import ./job { Bobbin, Job, RowCount, fits_rack }
import ./loom_log { LoomLog }
import ./plan { Due, can_reach }
import ./queue { Clash, keeps_row }
import ./rack { Change, Rack, has_same_past, is_taken_back, left_after }

pub type Warning =
  | unreadable_log(Text)
  | bad_line(Size)
  | log_behind(row: Int)
  | quiet_for(Duration)
  | past_the_end

// What the attendant is asked to confirm. Only a key can alter it, so a row that's woven meanwhile
// can't change what's agreed to.
pub type Question = acknowledge(Entry) | undo(Change)

// Changes that were made at `row`, and asked about when `asked_at` rows had been woven.
pub data Entry { row: RowCount, asked_at: RowCount, changes: List<Change> }

// What came of reading the job again.
pub type Verdict = taken(row: RowCount) | refused(Refusal)

pub type Refusal =
  | invalid(Text)
  | unreadable_log(Text)
  | other_loom
  | other_attendant
  | other_colors
  | clash(Clash)

// However long a question stays open, it's about the bobbins that are mounted and their real yarn.
spec fn is_true_of(rack: Rack, question: Question) -> Bool {
  match question {
    :acknowledge(entry) => entry.row <= entry.asked_at <= rack.woven
      and every change in entry.changes {
        change.bobbin < rack.mounted.size
          and rack.mounted[change.bobbin].since <= change.row == entry.row
          and change.leftover == left_after(rack, change.bobbin, change.row)
      }
    :undo(latest) => rack.changes.last_where(change => change.bobbin == latest.bobbin) == latest
  }
}

pub type App {
  pub readonly rack: Rack,
  pub readonly forecast: Forecast,
  pub readonly log: LoomLog,
  pub readonly walk: Walk? = none,
  pub readonly selected: Bobbin = 0,
  pub readonly question: Question? = none,
  pub readonly save_failure: io.Error? = none,
  // The list of what to fetch, while it's open. It's too slow to work out for every frame.
  pub readonly to_fetch: List<Unfinished>? = none,
  pub readonly verdict: Verdict? = none,
  log_failure: Text? = none,
  last_moved: Duration = 0s,
}
  // The forecast on the screen is always the one for the present rack and walk.
  claim is_forecast_for(@rack, @walk, @forecast)
  claim every round in @forecast.plan.rounds {
    every stop in round.stops { stop.due.bobbin < @rack.mounted.size }
  }
  claim if @to_fetch is some(carpets) { carpets == fetch.list(@rack) }
  claim @rack.woven >= @log.highest_row
  claim if @question is some(question) { is_true_of(@rack, question) }
  claim if @walk is some(walk) { is_under_way_on(@rack, walk) }
  // The job only changes when it's read again, and what came of that stays until the next time.
  claim every method except [offer_job] { @rack.job == old @rack.job }
  claim every method except [offer_job, refuse_job] { @verdict == old @verdict }
  // Only the log takes yarn, and only a yes changes a bobbin.
  claim every method except [follow] { @rack.woven == old @rack.woven }
  claim every method except [confirm, add_changes, undo] {
    @rack.changes == old @rack.changes and @rack.mounted == old @rack.mounted
  }
  // No key can silence a warning.
  claim every method except [follow, lose_log] {
    @log == old @log and @log_failure == old @log_failure and @last_moved == old @last_moved
  }
  // A walk was timed for the bobbins that were mounted at its start, so it never covers others.
  claim every method {
    if (old @walk) is some(before) and @walk is some(walk) {
      walk.row == before.row and walk.duration == before.duration and every stop in walk.stops {
        before.stops.has(stop) and @rack.mounted[stop.bobbin] == (old @rack.mounted)[stop.bobbin]
      }
    }
  }

pub fn App.new(take rack: Rack) -> App {
  claim result.rack == old rack and result.walk is none and result.question is none

  App { forecast: Forecast.new(rack), rack, log: LoomLog.new() }
}

pub fn App.follow(edit self, log: LoomLog, now: Duration) {
  // Only a new row uses yarn, however much time goes by.
  claim @rack.woven == max(old @rack.woven, log.highest_row) and @rack.mounted == old @rack.mounted
  claim @log == log and @log_failure is none and @walk == old @walk

  // While more is expected of the log, only a different row ends its silence.
  claim if (old @log).expects_more() and log.latest_row == (old @log).latest_row {
    @last_moved == old @last_moved
  } else {
    @last_moved == now
  }

  if log.latest_row != @log.latest_row or not @log.expects_more() { @last_moved = now }
  (@log, @log_failure) = (log, none)
  if log.highest_row > @rack.woven {
    @rack.weave_to(log.highest_row)
    follow_rack(edit @forecast, edit @to_fetch, @rack, @walk)
  }
}

// Works out the forecast again, and the list of what to fetch if that's open, after any change to
// the rack. It can't be a method, since App's claims don't hold until it's done.
fn follow_rack(
  edit forecast: Forecast,
  edit to_fetch: List<Unfinished>?,
  rack: Rack,
  walk: Walk?,
  changed: [Bobbin] = [],
) {
  forecast.update(rack, walk, changed)
  if to_fetch is not none { to_fetch = fetch.list(rack) }
}

pub fn App.lose_log(edit self, take reason: Text) {
  claim self == App { ..old self, log_failure: old reason }

  @log_failure = reason
}

// Only the carpets differ, and none of the woven rows is altered.
spec fn can_take(app: App, job: Job, woven: Int) -> Bool {
  job == Job { ..app.rack.job, queue: job.queue }
    and every row in 0..woven { keeps_row(app.rack.job.queue, job.queue, row) }
}

// Takes a job that has been read again, if it can. The loom may have woven on while it was read,
// and `logged` is the log's total since.
pub fn App.offer_job(edit self, take job: Job, logged: RowCount) {
  proved require fits_rack(job)

  claim if old @question is not none {
    self == old self
  } else if can_take(old self, old job, max(old @rack.woven, logged)) {
    @verdict is some(:taken(_)) and @rack.job == old job
  } else {
    @verdict is some(:refused(_)) and self == App { ..old self, verdict: @verdict }
  }

  // Whatever the job says, the past stays as it was, and so does any walk.
  claim has_same_past(old @rack, @rack) and @rack.changes == old @rack.changes
  claim @walk == old @walk

  if @question is not none { return }
  woven = max(@rack.woven, logged)
  if @find_refusal(job, woven) is some(refusal) {
    @verdict = :refused(refusal)
    return
  }

  @verdict = :taken(woven)
  @rack.requeue(job.queue)
  follow_rack(edit @forecast, edit @to_fetch, @rack, @walk)
}

fn App.find_refusal(self, job: Job, woven: RowCount) -> Refusal? {
  claim (result is none) == can_take(self, job, woven)

  if job.loom != @rack.job.loom { return :other_loom }
  if job.attendant != @rack.job.attendant { return :other_attendant }
  if job.colors != @rack.job.colors { return :other_colors }
  if @rack.job.queue.find_clash(job.queue, woven) is some(clash) { return :clash(clash) }
  none
}

// There's no job to offer, or no telling which rows are woven.
pub fn App.refuse_job(edit self, take refusal: Refusal) {
  claim self == App { ..old self, verdict: :refused(old refusal) }

  @verdict = :refused(refusal)
}

// Three rows' time has gone by with no new row, and at least 10 seconds.
spec fn has_gone_quiet(app: App, now: Duration) -> Bool {
  app.log.expects_more()
    and app.rack.job.queue.total_rows() != app.rack.woven
    and now - app.last_moved > 10s
    and now - app.last_moved > Duration.from_ms(app.rack.job.loom.row_ms) * 3
}

// Returns the first reason not to trust the forecast.
pub fn App.warning(self, now: Duration) -> Warning? {
  // The screen warns whenever one of these is so, and never otherwise.
  claim (result is not none)
    == (@log_failure is not none
      or @log.bad_line is not none
      or @log.latest_row != @rack.woven
      or has_gone_quiet(self, now)
      or (@rack.job.queue.total_rows() is some(total) and @rack.woven > total))

  if @log_failure is some(reason) { return :unreadable_log(reason) }
  if @log.bad_line is some(line) { return :bad_line(line) }
  if @log.latest_row < @rack.woven { return :log_behind(@log.latest_row) }

  quiet = now - @last_moved
  patience = max(Duration.from_ms(3 * @rack.job.loom.row_ms), 10s)
  if @log.expects_more() and quiet > patience and not @is_finished() { return :quiet_for(quiet) }
  if @rack.job.queue.total_rows() is some(total) and @rack.woven > total { return :past_the_end }
  none
}

pub fn App.is_finished(self) -> Bool { @rack.rows_to_go() == 0 }

pub fn App.is_stopped(self) -> Bool { not @log.is_running and not @is_finished() }

// Returns the bobbins of the round that's under way or comes next, in the order to change them.
pub fn App.next_bobbins(self) -> List<Bobbin> {
  if @walk is some(walk) { return walk.bobbins() }
  @forecast.plan.rounds.first()?.bobbins() else []
}

pub fn App.swap_list(edit self) {
  @to_fetch = if @to_fetch is none { fetch.list(@rack) } else { none }
}

// The selection stops at the edges of the rack.
pub fn App.move_selection(edit self, shelves: Int, columns: Int) {
  job = @rack.job
  shelf = (job.shelf_of(@selected) + shelves).clamp(0, job.colors.size - 1)
  column = (job.column_of(@selected) + columns).clamp(0, job.columns() - 1)
  @selected = job.bobbin_at(shelf, column)
}

// The flagged bobbins, by the reason that the attendant is given.
pub data Flags { out_of_reach: List<Due>, crowded_out: List<Due> }

spec fn is_most_urgent_first(dues: [Due]) -> Bool {
  every at in 1..dues.size { dues[at - 1].deadline <= dues[at].deadline }
}

pub fn App.flags(self) -> Flags {
  spec flagged = @forecast.plan.flagged
  claim every due: Due {
    result.out_of_reach.count_of(due) + result.crowded_out.count_of(due) == flagged.count_of(due)
  }

  // The attendant can't go to a bobbin before being back from any walk.
  spec attendant = @rack.job.attendant
  claim every due in result.out_of_reach { not can_reach(attendant, @forecast.free_at, due) }
  claim every due in result.crowded_out { can_reach(attendant, @forecast.free_at, due) }

  // The screen may only have room for the first few.
  claim is_most_urgent_first(result.out_of_reach) and is_most_urgent_first(result.crowded_out)

  dues = @forecast.plan.flagged.sorted_by(due => due.deadline)
  Flags {
    out_of_reach: dues.filter(due => not @is_within_reach(due)),
    crowded_out: dues.filter(due => @is_within_reach(due)),
  }
}

fn App.is_within_reach(self, due: Due) -> Bool {
  plan.is_within_reach(@rack.job.attendant, @forecast.free_at, due)
}

// Returns the bobbins that need changing, in the order that the screen lists them.
fn App.to_do(self) -> List<Bobbin> {
  var bobbins = @forecast.plan.flagged.sorted_by(due => due.deadline).map(due => due.bobbin)
  if @walk is some(walk) {
    for stop in walk.stops { bobbins.push_unique(stop.bobbin) }
  }

  for round in @forecast.plan.rounds { bobbins.append(round.bobbins()) }
  bobbins
}

pub fn App.select_most_urgent(edit self) {
  if @to_do().first() is some(bobbin) { @selected = bobbin }
}

// Moves the selection forward or back through the bobbins that need changing.
pub fn App.step_selection(edit self, step: Int) {
  bobbins = @to_do()
  at = bobbins.find(@selected) else return @select_most_urgent()
  @selected = bobbins[(at + step).floor_mod(bobbins.size)]
}

// Starts the next round, which may be before its time.
pub fn App.set_off(edit self) {
  claim if old @walk is none and (old @forecast).plan.rounds.first() is some(round) {
    @walk is some(walk)
      and walk.stops.map(stop => stop.bobbin) == round.stops.map(stop => stop.due.bobbin)
      and (every at, stop in walk.stops { stop.done == round.stops[at].done - round.leaves })
      and walk.row == @rack.woven
      and walk.duration == round.returns - round.leaves
  } else {
    self == old self
  }

  // So no bobbin is flagged for being too far along the walk, unless the queue changes.
  claim if old @walk is none and @walk is some(walk) {
    every stop in walk.stops {
      @rack.outlook(stop.bobbin).deadline is some(deadline)
        and 0 < stop.done <= deadline
        and is_changed_in_time(@rack, walk, stop)
    }
  }

  if @walk is not none { return }
  round = @forecast.plan.rounds.first() else return
  prove every at, stop in round.stops { stop.done > round.leaves >= 0 } by {
    plan.no_way_is_quicker(@rack.job.attendant, round.leaves, round.stops, at)
  }

  @walk = Walk {
    stops: round.stops.map(stop => WalkStop {
      bobbin: stop.due.bobbin,
      done: stop.done - round.leaves,
    }),
    row: @rack.woven,
    duration: round.returns - round.leaves,
  }

  @forecast.update(@rack, @walk)
}

// Takes up a walk that was under way before a restart. No rounds have been shown yet, so there are
// none to fall back on.
pub fn App.resume(edit self, take walk: Walk) {
  proved require @walk is none and is_under_way_on(@rack, walk)

  claim @walk == old walk

  @walk = walk
  @forecast = Forecast.new(@rack, @walk)
}

pub fn App.call_off(edit self) {
  @walk = none
  @forecast.update(@rack, @walk)
}

spec fn is_about(entry: Entry, bobbins: [Bobbin]) -> Bool {
  entry.changes.size == bobbins.size
    and every at, change in entry.changes { change.bobbin == bobbins[at] }
}

// The row of a bobbin on the walk starts at setting off. If it's left there, the new bobbin never
// has less yarn than the forecast says, however late it's acknowledged.
pub fn App.ask_about_selected(edit self) {
  claim @question is some(:acknowledge(entry))
    and is_about(entry, [@selected])
    and entry.asked_at == @rack.woven
    and entry.row == match @walk {
      some(walk) if walk.stops.any(stop => stop.bobbin == @selected) => walk.row
      else => @rack.woven
    }

  claim self == App { ..old self, question: @question }

  row = if @walk is some(walk) and walk.has(@selected) { walk.row } else { @rack.woven }
  @question = :acknowledge(Entry.new(@rack, [@selected], row, @rack.woven))
}

pub fn App.ask_about_walk(edit self) {
  claim if @walk is some(walk) {
    @question is some(:acknowledge(entry))
      and is_about(entry, walk.stops.map(stop => stop.bobbin))
      and entry.asked_at == @rack.woven
      and entry.row == walk.row
  }

  claim self == App { ..old self, question: @question }

  if @walk is some(walk) {
    @question = :acknowledge(Entry.new(@rack, walk.bobbins(), walk.row, @rack.woven))
  }
}

pub fn App.ask_about_undo(edit self) {
  claim if @rack.changes.last() is some(change) { @question == :undo(change) }

  if @rack.changes.last() is some(change) { @question = :undo(change) }
}

pub fn App.ask_about_undoing_selected(edit self) {
  claim if @rack.changes.any(change => change.bobbin == @selected) {
    @question is some(:undo(latest)) and latest.bobbin == @selected
  } else {
    self == old self
  }

  if @rack.latest_change(@selected) is some(change) { @question = :undo(change) }
}

// Moves the row of the changes that are asked about.
pub fn App.move_row(edit self, rows: Int) {
  // It goes all the way, unless it meets the question's opening, an earlier change or row 0.
  claim if (old @question) is some(:acknowledge(before)) {
    @question is some(:acknowledge(entry))
      and is_about(entry, before.changes.map(change => change.bobbin))
      and entry.asked_at == before.asked_at
      and if entry.row > before.row + rows {
        entry.row == 0
          or entry.changes.any(change => @rack.mounted[change.bobbin].since == entry.row)
      } else {
        entry.row == min(before.row + rows, before.asked_at)
      }
  } else {
    @question == old @question
  }

  claim self == App { ..old self, question: @question }

  some(:acknowledge(entry)) = @question else return
  bobbins = entry.changes.map(change => change.bobbin)
  earliest = bobbins.map(bobbin => @rack.mounted[bobbin].since).max() else 0
  row = (entry.row + rows).clamp(earliest, entry.asked_at)
  @question = :acknowledge(Entry.new(@rack, bobbins, row, entry.asked_at))
}

fn Entry.new(rack: Rack, bobbins: [Bobbin], row: RowCount, asked_at: RowCount) -> Entry {
  Entry { row, asked_at, changes: bobbins.map(bobbin => rack.change_at(bobbin, row)) }
}

pub fn App.dismiss(edit self) { (@question, @save_failure) = (none, none) }

// `save` is given the whole record of changes. If it fails, the question stays open, and the
// forecast stays as it was.
pub fn App.confirm(edit self, save: fn([Change]) fails io.Error) {
  claim if old @question is none { self == old self and save_record never called }
  claim if @question is not none {
    save_record failed _
      and @save_failure is not none
      and self == App { ..old self, save_failure: @save_failure }
  }

  // A question is only closed by a save, and what was saved is the record that the rack then has.
  claim if old @question is not none and @question is none {
    save_record never failed and last save_record(saved, _) returned _ and saved == @rack.changes
  }

  // That record differs by just what was agreed to.
  claim if old @question is some(:acknowledge(entry)) and @question is none {
    @rack.changes == old @rack.changes + entry.changes
  }

  claim if old @question is some(:undo(latest)) and @question is none {
    is_taken_back(old @rack.changes, latest.bobbin, @rack.changes)
  }

  question = @question else return
  record = match question {
    :acknowledge(entry) => @rack.changes + entry.changes
    :undo(latest) => @rack.without_latest(latest.bobbin)
  }

  save_record(record, save) catch e {
    @save_failure = e
    return
  }

  @dismiss()
  match question {
    :acknowledge(entry) => @add_changes(entry.changes)
    :undo(latest) => @undo(latest)
  }
}

// A claim can't name a closure's calls, so it names this function's.
fn save_record(record: [Change], save: fn([Change]) fails io.Error) { save(record) }

fn App.add_changes(edit self, changes: [Change]) {
  proved require @question is none
  proved require every change in changes { change.row <= @rack.woven }

  claim @rack.changes == old @rack.changes + changes
  claim @question is none

  for change in changes { @rack.add_change(change) }
  changed = changes.map(change => change.bobbin)
  take_off_walk(edit @walk, changed)
  follow_rack(edit @forecast, edit @to_fetch, @rack, @walk, changed)
  @select_most_urgent()
}

fn App.undo(edit self, latest: Change) {
  proved require @question is none

  claim is_taken_back(old @rack.changes, latest.bobbin, @rack.changes)
  claim @question is none

  @rack.undo(latest.bobbin)
  take_off_walk(edit @walk, [latest.bobbin])
  follow_rack(edit @forecast, edit @to_fetch, @rack, @walk, [latest.bobbin])
  @selected = latest.bobbin
}

// A walk ends when it has no bobbin left.
fn take_off_walk(edit walk: Walk?, changed: [Bobbin]) {
  edit current = walk else return
  current.stops.retain(stop => not changed.has(stop.bobbin))
  if current.stops.is_empty() { walk = none }
}
