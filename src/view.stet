// What the screen shows, and what each key does.
import extra/term_ui as ui
import extra/tui { Run, Style }
import ./app { App, Warning }
import ./wording { time_text }

const alarm = Style { color: :red, bold: true, reverse: true }

pub fn show(edit state: App) {
  loom_status(state)
  if state.warning(ui.elapsed()) is some(warning) { ui.text(warning_text(warning), style: alarm) }
  ui.spacer()
  if ui.is_pressed(:char('q'), help: "quit") { ui.quit() }
  ui.key_help()
}

fn loom_status(state: App) {
  (word, color): (Str, tui.Color) = if state.is_finished() {
    ("FINISHED", :cyan)
  } else if state.log.is_running {
    ("WEAVING", :green)
  } else {
    ("STOPPED", :yellow)
  }

  rack = state.rack
  var progress = " {rack.woven.with_commas()}"
  if rack.job.total_rows() is some(total) { progress.add(" of {total.with_commas()}") }
  progress.add(" rows woven")
  if not state.is_finished() {
    progress.add(" · repeat {rack.woven / rack.job.pattern.size + 1}")
    if not state.log.is_running { progress.add(" · times count from the restart") }
  }

  badge = Run { text: " {word} ", style: Style { color, bold: true, reverse: true } }
  ui.styled_text([badge, Run { text: progress }], wraps: false)
}

table warning_text(warning: Warning) -> Text {
  :unreadable_log(reason) => "The forecast may be stale. Can't read the log: {reason}"
  :bad_line(line)         => "The forecast may be stale. Line {line} of the log makes no sense."
  :log_behind(row)        => "The forecast may be wrong. The log has gone back to row {row}."
  :quiet_for(time)        => "The forecast may be stale. No row has been logged for {time_text(time.ms())}."
  :past_the_end           => "The loom has woven past the end of the carpet."
}
