// The state of the display, and what the loom and the attendant can do to it. There are no ports
// here, so the caller says how long the program has been running.
import io
import ./fetch { Unfinished }
import ./forecast { Forecast, Walk, WalkStop, is_changed_in_time, is_forecast_for, is_under_way_on }
import ./job { Bobbin, Job, RowCount, fits_rack }
import ./loom_log { LoomLog }
import ./plan { Due, can_reach }
import ./queue { Clash, keeps_row }
import ./rack { Change, Rack, has_same_past, is_taken_back, left_after }

part app/flags, app/new_job, app/questions, app/selection, app/walks, app/warnings

pub type App {
  pub readonly rack: Rack,
  pub readonly forecast: Forecast,
  pub readonly log: LoomLog,
  pub readonly walk: Walk? = none,
  pub readonly selected: Bobbin = 0,
  pub readonly question: Question? = none,
  pub readonly save_failure: io.Error? = none,
  // The list of what to fetch, while it's open. It's too slow to work out for every frame.
  pub readonly to_fetch: List<Unfinished>? = none,
  pub readonly verdict: Verdict? = none,
  log_failure: Text? = none,
  last_moved: Duration = 0s,
}
  // The forecast on the screen is always the one for the present rack and walk.
  claim is_forecast_for(@rack, @walk, @forecast)
  claim every round in @forecast.plan.rounds {
    every stop in round.stops { stop.due.bobbin < @rack.mounted.size }
  }
  claim if @to_fetch is some(carpets) { carpets == fetch.list(@rack) }
  claim @rack.woven >= @log.highest_row
  claim if @question is some(question) { is_true_of(@rack, question) }
  claim if @walk is some(walk) { is_under_way_on(@rack, walk) }
  // The job only changes when it's read again, and what came of that stays until the next time.
  claim every method except [offer_job] { @rack.job == old @rack.job }
  claim every method except [offer_job, refuse_job] { @verdict == old @verdict }
  // Only the log takes yarn, and only a yes changes a bobbin.
  claim every method except [follow] { @rack.woven == old @rack.woven }
  claim every method except [confirm, add_changes, undo] {
    @rack.changes == old @rack.changes and @rack.mounted == old @rack.mounted
  }
  // No key can silence a warning.
  claim every method except [follow, lose_log] {
    @log == old @log and @log_failure == old @log_failure and @last_moved == old @last_moved
  }
  // A walk was timed for the bobbins that were mounted at its start, so it never covers others.
  claim every method {
    if (old @walk) is some(before) and @walk is some(walk) {
      walk.row == before.row and walk.duration == before.duration and every stop in walk.stops {
        before.stops.has(stop) and @rack.mounted[stop.bobbin] == (old @rack.mounted)[stop.bobbin]
      }
    }
  }

pub fn App.new(take rack: Rack) -> App {
  claim result.rack == old rack and result.walk is none and result.question is none

  App { forecast: Forecast.new(rack), rack, log: LoomLog.new() }
}

pub fn App.follow(edit self, log: LoomLog, now: Duration) {
  // Only a new row uses yarn, however much time goes by.
  claim @rack.woven == max(old @rack.woven, log.highest_row) and @rack.mounted == old @rack.mounted
  claim @log == log and @log_failure is none and @walk == old @walk

  // While more is expected of the log, only a different row ends its silence.
  claim if (old @log).expects_more() and log.latest_row == (old @log).latest_row {
    @last_moved == old @last_moved
  } else {
    @last_moved == now
  }

  if log.latest_row != @log.latest_row or not @log.expects_more() { @last_moved = now }
  (@log, @log_failure) = (log, none)
  if log.highest_row > @rack.woven {
    @rack.weave_to(log.highest_row)
    follow_rack(edit @forecast, edit @to_fetch, @rack, @walk)
  }
}

pub fn App.lose_log(edit self, take reason: Text) {
  claim self == App { ..old self, log_failure: old reason }

  @log_failure = reason
}

pub fn App.swap_list(edit self) {
  @to_fetch = if @to_fetch is none { fetch.list(@rack) } else { none }
}

pub fn App.is_finished(self) -> Bool { @rack.rows_to_go() == 0 }

pub fn App.is_stopped(self) -> Bool { not @log.is_running and not @is_finished() }

// Works out the forecast again, and the list of what to fetch if that's open, after any change to
// the rack. It can't be a method, since App's claims don't hold until it's done.
fn follow_rack(
  edit forecast: Forecast,
  edit to_fetch: List<Unfinished>?,
  rack: Rack,
  walk: Walk?,
  changed: [Bobbin] = [],
) {
  forecast.update(rack, walk, changed)
  if to_fetch is not none { to_fetch = fetch.list(rack) }
}
