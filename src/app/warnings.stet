// The reasons not to trust the forecast.
part of app

pub type Warning =
  | unreadable_log(Text)
  | bad_line(Size)
  | log_behind(row: Int)
  | quiet_for(Duration)
  | past_the_end

// Three rows' time has gone by with no new row, and at least 10 seconds.
spec fn has_gone_quiet(app: App, now: Duration) -> Bool {
  app.log.expects_more()
    and app.rack.job.queue.total_rows() != app.rack.woven
    and now - app.last_moved > 10s
    and now - app.last_moved > Duration.from_ms(app.rack.job.loom.row_ms) * 3
}

// Returns the first reason not to trust the forecast.
pub fn App.warning(self, now: Duration) -> Warning? {
  // The screen warns whenever one of these is so, and never otherwise.
  claim (result is not none)
    == (@log_failure is not none
      or @log.bad_line is not none
      or @log.latest_row != @rack.woven
      or has_gone_quiet(self, now)
      or (@rack.job.queue.total_rows() is some(total) and @rack.woven > total))

  if @log_failure is some(reason) { return :unreadable_log(reason) }
  if @log.bad_line is some(line) { return :bad_line(line) }
  if @log.latest_row < @rack.woven { return :log_behind(@log.latest_row) }

  quiet = now - @last_moved
  patience = max(Duration.from_ms(3 * @rack.job.loom.row_ms), 10s)
  if @log.expects_more() and quiet > patience and not @is_finished() { return :quiet_for(quiet) }
  if @rack.job.queue.total_rows() is some(total) and @rack.woven > total { return :past_the_end }
  none
}
