// What the screen shows, and what each key does.
import io
import extra/term_ui as ui
import extra/tui { Run, Style }
import ./app { App, Question, Refusal, Verdict, Warning }
import ./job { Bobbin, RowCount }
import ./notice { Notice }
import ./plan_view
import ./rack { Change }
import ./rack_map
import ./wording { clash_text, stopped_note, time_text }

const alarm = Style { color: :red, bold: true, reverse: true }

// The lines that a question needs beside its changes: the border, the row and the keys.
const question_lines = 5

const min_name_width = 10

pub fn show(
  edit state: App,
  notices: [Notice],
  reread_job: fn(edit App),
  save: fn(App, [Change]) fails io.Error,
) {
  ui.with_size(height: :fixed(1), (columns, _) => loom_status(state, columns))
  if state.warning(ui.elapsed()) is some(warning) { ui.text(warning_text(warning), style: alarm) }

  // The flags go above the map, where a small screen can't cut them off.
  plan_view.flags(state)
  for notice in notices { ui.text(notice_text(notice), style: alarm) }
  if state.verdict is some(verdict) { verdict_line(verdict) }
  var room: Size = 0
  ui.with_size((_, rows) => {
    room = rows
    rack_panel(state, rows)
    plan_view.walk(state)
    if state.to_fetch is some(carpets) {
      plan_view.carpets(state, carpets)
    } else {
      plan_view.rounds(state)
    }

    queue_hints(state)
  })

  walk_keys(edit state)
  selection_keys(edit state)
  if ui.is_pressed(:enter, help: "changed ◆") { state.ask_about_selected() }
  if ui.is_pressed(:char('u'), help: "undo") { state.ask_about_undo() }
  if ui.is_pressed(:char('x'), help: "undo ◆") { state.ask_about_undoing_selected() }
  if ui.is_pressed(:char('c')) { state.swap_list() }
  if ui.is_pressed(:char('r')) { reread_job(edit state) }
  if ui.is_pressed(:char('q'), help: "quit") { ui.quit() }
  ui.key_help()
  if state.question is some(question) { confirmation(edit state, question, room, save) }
}

// A bobbin that's wrongly taken for full would run out unannounced, so one key isn't enough.
fn confirmation(
  edit state: App,
  question: Question,
  room: Size,
  save: fn(App, [Change]) fails io.Error,
) {
  (title, changes): (Str, List<Change>) = match question {
    :acknowledge(entry) => ("Replaced with a full bobbin?", copy entry.changes)
    :undo(latest) => ("Take back this change?", [latest])
  }

  ui.dialog("confirm", title, width: :fixed(60), () => {
    if state.save_failure is some(error) {
      ui.text("Not saved: {failure_text(error)}", style: alarm)
    }

    if question is :acknowledge(entry) { row_choice(edit state, entry.row) }
    change_list(state, changes, room)
    if ui.is_pressed(:char('y'), help: "yes") { state.confirm(save) }
    if ui.is_pressed(:char('n'), help: "no") or ui.is_pressed(:escape) { state.dismiss() }
    ui.key_help()
  })
}

fn failure_text(error: io.Error) -> Text {
  if error.reason is not :changed { return "{error}" }
  "changes.csv was changed elsewhere.\nA restart will read it."
}

fn row_choice(edit state: App, row: RowCount) {
  ago = (state.rack.woven - row) * state.rack.job.loom.row_ms
  ui.label("At row {row.with_commas()}, {time_text(ago)} ago", style: Style { bold: true })
  ui.text("Left/Right 1 row · Down/Up 10 · Page Down/Page Up 100", style: Style { dim: true })
  if ui.is_pressed(:left) { state.move_row(-1) }
  if ui.is_pressed(:right) { state.move_row(1) }
  if ui.is_pressed(:down) { state.move_row(-10) }
  if ui.is_pressed(:up) { state.move_row(10) }
  if ui.is_pressed(:page_down) { state.move_row(-100) }
  if ui.is_pressed(:page_up) { state.move_row(100) }
}

// The usual keys for scrolling move the row, so a list that's too long has its own.
fn change_list(state: App, changes: [Change], room: Size) {
  height = min(changes.size, max(room - question_lines, 1))
  ui.scroll_list(
    "changes",
    changes.size,
    takes_focus: false,
    height: :fixed(height),
    at => ui.label(change_text(state, changes[at])),
  )

  if height == changes.size { return }
  if ui.is_pressed(:char('['), help: "back") { ui.scroll_by("changes", -height) }
  if ui.is_pressed(:char(']'), help: "more") { ui.scroll_by("changes", height) }
}

fn change_text(state: App, change: Change) -> Text {
  "{full_name(state, change.bobbin)} · {change.leftover.with_commas()} left over at row {change.row.with_commas()}"
}

fn full_name(state: App, bobbin: Bobbin) -> Text {
  "{state.rack.job.name_of(bobbin)} {state.rack.job.color_of(bobbin).name}"
}

fn loom_status(state: App, columns: Size) {
  (word, color): (Str, tui.Color) = if state.is_finished() {
    ("FINISHED", :cyan)
  } else if state.log.is_running {
    ("WEAVING", :green)
  } else {
    ("STOPPED", :yellow)
  }

  badge = Run { text: " {word} ", style: Style { color, bold: true, reverse: true } }
  progress = progress_text(state, columns - badge.text.size)
  ui.styled_text([badge, Run { text: progress }], wraps: false)
}

fn progress_text(state: App, room: Int) -> Text {
  woven = state.rack.woven
  queue = state.rack.job.queue
  total = if queue.total_rows() is some(rows) { " of {rows.with_commas()}" } else { "" }
  count = " {woven.with_commas()}{total} rows woven"
  repeat = if state.is_finished() { "" } else { " · repeat {queue.repeat_at(woven)}" }
  if not queue.has_several() {
    return "{count}{repeat}{if state.is_stopped() { stopped_note } else { "" }}"
  }

  // A long name gives way to the place and the repeat.
  place = queue.place_at(woven)
  (before, after) = ("{count} · ", " ({place + 1} of {queue.carpets.size}){repeat}")
  name_room = max(room - tui.display_width(before + after), min_name_width)
  "{before}{tui.truncate(queue.name_of(place), name_room)}{after}"
}

table warning_text(warning: Warning) -> Text {
  :unreadable_log(reason) => "The forecast may be stale. Can't read the log: {reason}"
  :bad_line(line)         => "The forecast may be stale. Line {line} of the log makes no sense."
  :log_behind(row)        => "The forecast may be wrong. The log has gone back to row {row}."
  :quiet_for(time)        => "The forecast may be stale. No row has been logged for {time_text(time.ms())}."
  :past_the_end           => "The loom has woven past the end of the carpet."
}

table notice_text(notice: Notice) -> Text {
  :record_in_doubt            => "A restart may count the answer that wasn't saved, even if you declined it."
  :walk_dropped(:damaged)     => "A saved walk was dropped. It's damaged, or can't be read."
  :walk_dropped(:unfit)       => "A saved walk was dropped. It doesn't fit this job."
  :walk_dropped(:too_late)    => "A saved walk was dropped. It began after the rows woven."
  :walk_not_saved(reason)     => "The walk wasn't saved: {reason}"
  :walk_end_not_saved(reason) => "The end of the walk wasn't saved: {reason}"
  :carpets_not_saved(reason)  => "The job's carpets weren't saved for a restart: {reason}"
}

fn verdict_line(verdict: Verdict) {
  match verdict {
    :taken(row) =>
      ui.text("The job was taken at row {row.with_commas()}.", style: Style { color: :green })
    :refused(refusal) => ui.text("The job was refused: {refusal_text(refusal)}", style: alarm)
  }
}

table refusal_text(refusal: Refusal) -> Text {
  :invalid(reason)        => reason
  :unreadable_log(reason) => "the log can't be read: {reason}"
  :other_loom             => "`loom` differs, and only the carpets may."
  :other_attendant        => "`attendant` differs, and only the carpets may."
  :other_colors           => "`colors` differs, and only the carpets may."
  :clash(clash)           => clash_text(clash)
}

// The shelves get up to a third of the screen, and the pattern a part of what's still to spare.
fn rack_panel(state: App, rows: Size) {
  shelves = min(state.rack.job.colors.size, max(rows / 3, 1))
  pattern_lines = ((rows - shelves - 13) / 2).clamp(0, 12)
  ui.panel(rack_title(state), padding: (1, 0), () => {
    ui.canvas(height: :fixed(1 + shelves), (edit frame) => rack_map.draw(edit frame, state))
    ui.canvas(
      height: :fixed(pattern_lines),
      (edit frame) => rack_map.draw_coming_rows(edit frame, state),
    )
    ui.styled_text(rack_map.legend(), wraps: false)
  })

  ui.label(selection_text(state), style: Style { bold: true })
}

fn rack_title(state: App) -> Text {
  changes = state.rack.changes
  if changes.is_empty() { return "Rack" }
  leftover = changes.sum(change => change.leftover)
  "Rack · {changes.size.with_commas()} changed, with {leftover.with_commas()} left over"
}

fn selection_text(state: App) -> Text {
  outlook = state.forecast.outlooks[state.selected]
  future = match outlook.deadline {
    none => "lasts to the end"
    _ if outlook.rows_left == 0 => "can't finish this row"
    some(time) => "{outlook.rows_left.with_noun("row", "rows")} · due in {time_text(time)}"
  }

  queue = state.rack.job.queue
  carpet = if queue.has_several() and outlook.deadline is not none {
    ", in {queue.name_of(queue.place_at(state.rack.woven + outlook.rows_left))}"
  } else {
    ""
  }

  " ◆ {full_name(state, state.selected)} · {outlook.left.with_commas()} left · {future}{carpet}"
}

// These have a line of their own, since `ui.key_help` would wrap between a key and its meaning.
fn queue_hints(state: App) {
  if state.question is not none { return ui.label("") }
  other_list = if state.to_fetch is none { "what to fetch" } else { "rounds" }
  ui.styled_text(hint("c", other_list) + hint("r", "read the job again"), wraps: false)
}

fn hint(key: Str, meaning: Str) -> List<Run> {
  [Run { text: key }, Run { text: " {meaning}  ", style: Style { dim: true } }]
}

fn walk_keys(edit state: App) {
  if state.walk is none {
    if ui.is_pressed(:char(' '), help: "set off") { state.set_off() }
  } else {
    if ui.is_pressed(:char('a'), help: "all done") { state.ask_about_walk() }
    if ui.is_pressed(:escape, help: "call off") { state.call_off() }
  }
}

fn selection_keys(edit state: App) {
  if ui.is_pressed(:char('n'), help: "next") { state.step_selection(1) }
  if ui.is_pressed(:char('p')) { state.step_selection(-1) }
  if ui.is_pressed(:left) { state.move_selection(0, -1) }
  if ui.is_pressed(:right) { state.move_selection(0, 1) }
  if ui.is_pressed(:up) { state.move_selection(-1, 0) }
  if ui.is_pressed(:down) { state.move_selection(1, 0) }
  if ui.is_pressed(:home) { state.move_selection(0, -state.rack.job.columns()) }
  if ui.is_pressed(:end) { state.move_selection(0, state.rack.job.columns()) }
}
