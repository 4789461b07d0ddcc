// The lists around the map: the bobbins that are flagged, the walk that's under way, and the
// rounds or else the carpets.
import extra/term_ui as ui
import extra/tui { Run, Style }
import ./app { App }
import ./fetch { Needs, Unfinished }
import ./job { Bobbin, Job }
import ./plan { Round }
import ./rack_map { Band, band_of }
import ./wording { count_text, stopped_note, time_text }

const max_names_flagged = 12

pub fn flags(state: App) {
  flagged = state.flags()
  flag_line(state, "can't be reached in time", flagged.out_of_reach)
  flag_line(state, "can't be fitted in with the others", flagged.crowded_out)
}

// The count comes first, so that it's there even if the names don't all fit.
fn flag_line(state: App, reason: Str, dues: [plan.Due]) {
  if dues.is_empty() { return }
  var runs: List<Run> = [Run { text: " ! {dues.size} {reason} ", style: Band.flagged.style() }]
  for due in dues.first_items(max_names_flagged) {
    runs.append([Run { text: " " }, name_run(state, due.bobbin)])
    runs.push(Run { text: " ({time_text(due.deadline)})" })
  }

  if dues.size > max_names_flagged { runs.push(Run { text: " …" }) }
  ui.styled_text(runs, wraps: false)
}

pub fn walk(state: App) {
  current = state.walk else return
  time_left = current.time_left(state.rack)
  (text, color): (Text, tui.Color) = if time_left >= 0 {
    (" Under way, back in {time_text(time_left)} ", :cyan)
  } else {
    (" Under way, overdue by {time_text(-time_left)} ", :red)
  }

  var runs: List<Run> = [Run { text, style: Style { color, bold: true, reverse: true } }]
  for bobbin in current.bobbins() { runs.append([Run { text: " " }, name_run(state, bobbin)]) }
  ui.styled_text(runs)
}

pub fn rounds(state: App) {
  all = state.forecast.plan.rounds
  ui.panel(list_title(state, "Rounds ({all.size})", "next"), height: :fill, padding: (1, 0), () => {
    if all.is_empty() { return ui.label("There's no round to walk.") }
    ui.label(round_columns("", "leave in", "takes", "bobbins, in walking order"), style: Style {
      dim: true,
    })

    ui.scroll_list(
      "rounds",
      all.size,
      takes_focus: false,
      index => round_line(state, index, all[index]),
    )
  })
}

pub fn carpets(state: App, all: [Unfinished]) {
  title = list_title(state, "To fetch", "next round")
  ui.panel(title, height: :fill, padding: (1, 0), () => {
    if all.is_empty() { return ui.label("There's no carpet left to weave.") }
    carpet_columns("", "ends in", "carpet · full bobbins from now to its end, at least", Style {
      dim: true,
    })

    ui.scroll_list(
      "carpets",
      all.size,
      takes_focus: false,
      index => carpet_line(state.rack.job, all[index]),
    )
  })
}

fn carpet_line(job: Job, carpet: Unfinished) {
  (number, name) = ("{carpet.place + 1}", job.queue.name_of(carpet.place))
  needs = carpet.needs else return carpet_columns(number, "no end", name)
  carpet_columns(number, time_text(needs.time_ms), "{name} · {bobbins_text(job, needs)}")
}

fn bobbins_text(job: Job, needs: Needs) -> Text {
  var parts = List<Text>()
  for shelf, count in needs.bobbins {
    if count > 0 { parts.push("{count_text(count)} {job.colors[shelf].name}") }
  }

  if parts.is_empty() { "no bobbins" } else { parts.join(", ") }
}

// The last column wraps by itself, so that a count isn't taken for a carpet's number.
fn carpet_columns(number: Str, ends: Str, needs: Str, style: Style = Style {}) {
  ui.row(gap: 2, () => {
    ui.label("{number.pad_start(3)} {ends.pad_start(9)}", style)
    ui.text(needs, style, width: :fill)
  })
}

// The title keeps the next round in sight when the list is scrolled. With a queue, it also has the
// note on a stopped loom, for which the top line has no room.
fn list_title(state: App, heading: Str, next_label: Str) -> Text {
  var title = "{heading}"
  if state.forecast.plan.rounds.first() is some(round) {
    title.add(" · {next_label}: {leave_text(round)}")
  }

  if state.is_stopped() and state.rack.job.queue.has_several() { title.add(stopped_note) }
  title
}

fn round_line(state: App, index: Size, round: Round) {
  text =
    round_columns("{index + 1}", leave_text(round), time_text(round.returns - round.leaves), "")
  var runs: List<Run> = [
    Run {
      text,
      style: Style { bold: index == 0, color: if is_time_to_leave(round) { :red } else { :usual } },
    },
  ]
  for stop in round.stops {
    runs.append([name_run(state, stop.due.bobbin), Run { text: " " }])
  }

  ui.styled_text(runs)
}

fn is_time_to_leave(round: Round) -> Bool { round.leaves < 1000 }

fn leave_text(round: Round) -> Text {
  if is_time_to_leave(round) { "now" } else { time_text(round.leaves) }
}

fn round_columns(number: Str, leave: Str, takes: Str, bobbins: Str) -> Text {
  "{number.pad_start(3)} {leave.pad_start(9)} {takes.pad_start(7)}  {bobbins}"
}

fn name_run(state: App, bobbin: Bobbin) -> Run {
  color = band_of(state.forecast.outlooks[bobbin].deadline).color
  Run {
    text: state.rack.job.name_of(bobbin),
    style: Style { color, reverse: bobbin == state.selected },
  }
}
