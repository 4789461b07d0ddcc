// A Session runs the view with no terminal.
import random
import ./app { hear }
import ./forecast
import ./job { Attendant, Color, Job }
import ./keyboard { down, end, enter, escape, left, page_down, page_up, right, up }
import ./queue { Carpet, Queue }
import ./rack { Rack }
import ./samples { one_carpet, plain_job, queue_job, queue_json, sample_job, stair }
import ./stand_ins { PlainLoom }

const demo_json: [u8] = embed "../demo/job.json"

data Display { state: App, session: ui.Session, saved: List<Change> = [] }

fn Display.new(take job: Job, log: Str = "", size: (Int, Int) = (80, 24)) -> Display {
  var display = Display { state: App.new(Rack.new(job)), session: ui.Session.new(size) }
  hear(edit display.state, log)
  display
}

// Returns the screen after these keys are typed.
fn Display.press(edit self, keys: Str = "") -> Text { @frame_after(keys).text() }

fn Display.frame_after(edit self, keys: Str = "") -> tui.Frame {
  @session.send_keys(keys)
  @session.render((edit provider) => with ui.View = edit provider {
    show(edit @state, [], (edit _) => {}, (_, changes) => @saved = copy changes)
  })
}

// Returns the style of each of these glyphs on one line of the screen, from the left.
fn styles_of(frame: tui.Frame, line: Size, glyphs: Str) -> List<Style> {
  frame.runs()[line].flat_map(run => {
    List.filled(run.text.char_list().count(glyph => glyphs.contains("{glyph}")), run.style)
  })
}

test "the top line says what the loom is doing" {
  var display = Display.new(sample_job(repeats: 400), "row 7\n")
  expect display.press().starts_with(" WEAVING  7 of 1,200 rows woven · repeat 3")
  hear(edit display.state, "stop\n")
  expect display.press().contains("STOPPED  7 of 1,200 rows woven · repeat 3 · times count from")
  hear(edit display.state, "row 1200\n")
  expect display.press().starts_with(" FINISHED  1,200 of 1,200 rows woven")
}

test "each worry about the log is put on the screen" {
  (log, warning) = each(
    ("row 2\nrow x\n", "may be stale. Line 2 of the log makes no sense."),
    ("row 5\nrow 2\n", "may be wrong. The log has gone back to row 2."),
    ("row 7\n", "The loom has woven past the end of the carpet."),
  )

  var display = Display.new(sample_job(repeats: 2), log)
  expect display.press().contains(warning) and display.press(enter).contains(warning)
}

test "the map marks each bobbin by the time that it has left" {
  var display = Display.new(sample_job(repeats: 400))
  screen = display.press(down + end)
  expect screen.contains("■ R ● ▒ ░") and screen.contains("■ B ▒ ░ ◆")
  hear(edit display.state, "row 80\n")
  screen_later = display.press(down + end)
  expect screen_later.contains("■ R ! ● ░") and screen_later.contains("■ B ● ░ ◆")
  expect display.press(up).contains("■ B ● ░ ·")
}

test "the map colors each bobbin by the time that it has left" {
  // On the blue shelf, each unit is a row of 10 seconds.
  var job = Job { ..sample_job(), queue: one_carpet(["RRRRRRR"], repeats: 1000) }
  job.attendant = Attendant { ..job.attendant, carries: 1 }
  job.colors[0].lengths = List.filled(7, 10_000)
  job.colors[1].lengths = [0, 10, 30, 31, 91, 361, 1000]
  var display = Display.new(job)
  frame = display.frame_after()
  expect frame.text().lines()[5].contains("■ B ! ● █ ▓ ▒ ░ ·")
  expect styles_of(frame, 5, "!●█▓▒░·").map(style => style.color)
    == [201, 196, 196, 208, 220, 34, 244].map(number => tui.Color.numbered(u8(number)))
}

test "a flag isn't hidden on the map by an overdue walk" {
  var display = Display.new(sample_job())
  _ = display.press(down + " ")
  hear(edit display.state, "row 29\n")
  expect display.press().contains("■ R ! ")
}

test "a band ends exactly at its time" {
  deadlines = [0, 299_999, 300_000, 899_999, 900_000, 3_599_999, 3_600_000]
  expect deadlines.map(ms => rack_map.band_of(ms).glyph).join("") == "██▓▓▒▒░"
}

test "the arrows select a bobbin, and stop at the edges" {
  var display = Display.new(sample_job(repeats: 400), "row 1\n")
  expect display.press(up).contains("R1 red · 200 left · 29 rows · due in 4m40s")
  expect display.press(down + down + right.repeat(5))
    .contains("B3 blue · 6,999 left · lasts to the end")
}

test "a rack that's wider than the screen follows the selection" {
  var job = Job { ..sample_job(), queue: one_carpet(["R".repeat(200)], repeats: 10) }
  for edit color in job.colors { color.lengths = List.filled(200, 9000) }
  var display = Display.new(job)
  expect not display.press().contains("190")
  expect display.press(end).contains("190") and display.press().contains("·◆ │")
}

test "a rack that's taller than the screen follows the selection" {
  var job = sample_job(repeats: 1)
  for letter in "CDEFGHIJKL".chars {
    job.colors.push(Color { ..job.colors[1], letter: "{letter}" })
  }

  var display = Display.new(job)
  expect not display.press().contains("■ L")
  expect display.press(down.repeat(11)).contains("■ L ◆ · ·")
}

test "the coming rows begin with the next to be woven, and go on into the repeat" {
  (red, blue) = (tui.Color.rgb(200, 0, 0), tui.Color.rgb(0, 0, 200))
  var display = Display.new(sample_job(), "row 2\n")

  // A line has one row above another, and each column is two cells wide.
  cells = styles_of(display.frame_after(), 5, "▀")
  expect cells.map(style => style.color) == [blue, blue, blue, blue, red, red]
  expect cells.map(style => style.background) == [red, red, blue, blue, red, red]
}

test "the coming rows are drawn up to the end of the carpet" {
  var display = Display.new(sample_job(repeats: 2), "row 4\n")
  expect display.press().count("▀▀▀▀▀▀") == 1
  hear(edit display.state, "row 6\n")
  expect not display.press().contains("▀")
}

test "a screen of any size can be drawn" (columns: u8, rows: u8) {
  var display = Display.new(sample_job(), "row 40\n?\n", (Int(columns), Int(rows)))
  _ = display.press(down + end)
}

test "so can one with a queue, its list and a refusal" (columns: u8, rows: u8, name: Text) {
  var carpets = queue_job().queue.carpets
  carpets[0].name = name
  job = Job { ..queue_job(), queue: Queue.new(carpets) }
  var display = Display.new(job, "row 40\n", (Int(columns), Int(rows)))
  display.state.refuse_job(:invalid(name))
  _ = display.press(" c" + page_down)
}

test "the rounds are listed with when to leave" {
  var display = Display.new(sample_job(repeats: 100))
  screen = display.press()
  expect screen.contains("Rounds (2) · next: 4m24s")
  expect screen.contains("1     4m24s      7s  R1")
    and screen.contains("2    16m03s     14s  R2 B1")
  hear(edit display.state, "row 27\n")
  expect display.press().contains("1       now      7s  R1")
}

test "a round is listed, walked and confirmed whole, in the order that it was timed" {
  // The far end is the most urgent, so the others are changed on the way back.
  var job = Job { ..sample_job(), queue: one_carpet(["RRRRR"], repeats: 100) }
  job.attendant.carries = 5
  job.attendant.change_ms = 10_000
  job.colors[0].lengths = [70, 60, 50, 40, 30]
  job.colors[1].lengths = List.filled(5, 7000)
  var display = Display.new(job)
  expect display.press().contains("now   1m00s  R5 R4 R3 R2 R1")
  expect display.press(" ").contains("Under way, back in 1m00s  R5 R4 R3 R2 R1")
  hear(edit display.state, "row 6\n")
  expect display.press().contains("Under way, back in 0s")
    and not display.press().contains("reached")
  hear(edit display.state, "row 7\n")
  expect display.press().contains("overdue by 10s")
    and display.press().contains("5 can't be reached")

  question = display.press("a")
  for column, length in job.colors[0].lengths {
    expect question.contains("R{column + 1} red · {length} left over at row 0")
  }

  expect display.press("y").contains("5 changed, with 250 left over")
}

test "a bobbin can finish the row that takes its last unit" {
  var display = Display.new(sample_job(), "row 29\n")
  expect display.press().contains("R1 red · 1 left · 1 row · due in 0s")
  hear(edit display.state, "row 30\n")
  expect display.press().contains("R1 red · 0 left · can't finish this row")
}

test "a flag says why the bobbin can't be saved" {
  var job = sample_job()
  job.colors[0].lengths = [0, 2, 8000]
  job.colors[1].lengths[2] = 11
  var display = Display.new(job)
  screen = display.press()
  expect screen.contains("! 1 can't be reached in time  R1 (0s)")
  expect screen.contains("! 1 can't be fitted in with the others  B3 (10s)")
}

test "a flag's reason allows for the walk that's under way" {
  // R1 and R2 are both due in 10 seconds, and there's only time for one of them.
  var job = sample_job()
  job.colors[0].lengths = [20, 2, 8000]
  var display = Display.new(job)
  expect display.press().contains("! 1 can't be fitted in with the others  R2 (10s)")
  screen = display.press(" ")
  expect screen.contains("! 1 can't be reached in time  R2 (10s)") and not screen.contains("fitted")
}

test "a long list of flags has their full count, and names the most urgent" {
  // The far end is due first, and nothing can be changed in time.
  count = each(12, 13, 20)
  var job = Job { ..sample_job(), queue: one_carpet(["R".repeat(count)], repeats: 100) }
  job.attendant.change_ms = 600_000
  job.colors[0].lengths = List.filled_by(count, column => 10 * (count - column))
  job.colors[1].lengths = List.filled(count, 7000)
  var display = Display.new(job, size: (200, 24))
  names = List.filled_by(12, at => "R{count - at} ({time_text(at * 10_000)})").join(" ")
  more = if count > 12 { " …" } else { "" }
  expect display.press().lines()[1].trim() == "! {count} can't be reached in time  {names}{more}"
  expect display.press(down + "n").contains("◆ R{count} red")
}

test "it says to leave now only in the last second" {
  // R1's round would leave at 264 seconds with the usual margin of 20.
  (margin_ms, text) = each((264_000, "20s"), (283_000, "1s"), (283_001, "now"), (290_000, "now"))
  var job = sample_job(repeats: 11)
  job.attendant.margin_ms = margin_ms
  var display = Display.new(job)
  screen = display.press()
  expect screen.contains("next: {text} ") and screen.contains("1 {text.pad_start(9)}      7s  R1")
}

test "a round is called before it's too late, though the margin is less than a row" {
  // R1's round takes 6 seconds to reach it, and row 28 is the last that leaves that long.
  var job = sample_job()
  job.attendant.margin_ms = 0
  var display = Display.new(job, "row 28\n")
  expect display.press().contains("1       now      7s  R1")
}

test "on any loom, waiting until the screen says to leave costs no bobbin" (seed: u64) {
  var rng = random.new(seed), job = sample_job()
  job.loom.row_ms = 1 + rng.below([100, 5000, 300_000][rng.below(3)])
  row_ms: Int = job.loom.row_ms
  job.attendant = Attendant {
    step_ms: rng.below(row_ms),
    change_ms: 1 + rng.below(2 * row_ms),
    carries: 1 + rng.below(3),
    margin_ms: rng.below(3) * rng.below(row_ms),
  }

  for edit color in job.colors {
    for edit length in color.lengths { length = rng.below(80) }
  }

  var display = Display.new(job)
  flags_at_first = display.state.forecast.plan.flagged.size
  while not display.press().contains("next: now") and not display.press().contains("no round") {
    hear(edit display.state, "row {display.state.rack.woven + 1}\n")
    expect display.state.forecast.plan.flagged.size == flags_at_first
  }
}

test "n and p go through the bobbins that need changing, flagged ones first" {
  var display = Display.new(sample_job(repeats: 100), "row 29\n")
  expect display.press(right + right + "n").contains("◆ R1")
  expect display.press("n").contains("◆ R2") and display.press("nn").contains("◆ R1")
  expect display.press("p").contains("◆ B1")
}

test "with nothing due, there's no round" {
  var display = Display.new(sample_job(repeats: 1))
  expect display.press("np").contains("There's no round to walk.")
}

test "Page Down scrolls a long list of rounds, and the arrows stay on the map" {
  var display = Display.new(Job.parse(demo_json))
  _ = display.press()
  screen = display.press(down + end)
  expect screen.contains("◆ N64") and screen.contains("│   1 ")
  expect not display.press(page_down).contains("│   1 ")
}

test "a change is recorded with its leftover, and the forecast moves on" {
  var display = Display.new(sample_job(), "row 27\n")
  expect display.press(enter).contains("R1 red · 21 left over at row 27")
    and display.saved.is_empty()
  screen = display.press("y")
  expect display.saved == [Change { row: 27, bobbin: 0, leftover: 21 }]
  expect screen.contains("1 changed, with 21 left over") and screen.contains("◆ R2")
  expect display.press(left).contains("R1 red · 9,000 left")
}

test "nothing is recorded without a yes" {
  var display = Display.new(sample_job())
  _ = display.press(each("{enter}{enter}{enter}", "{enter}ny", "y", "{enter}{escape}"))
  expect display.saved.is_empty() and display.state.rack.changes.is_empty()
}

test "rows woven while the question is open come off the new bobbin" {
  var display = Display.new(sample_job(), "row 27\n")
  _ = display.press(enter)
  hear(edit display.state, "row 28\n")
  _ = display.press("y")
  expect display.saved == [Change { row: 27, bobbin: 0, leftover: 21 }]
  expect display.state.forecast.outlooks[0].left == 8990
}

test "a round that's under way stays put, and its changes date from setting off" {
  var display = Display.new(sample_job(), "row 27\n")
  _ = display.press("{enter}y")
  expect display.press(" ").contains("Under way, back in 14s  R2 B1")
  hear(edit display.state, "row 30\n")
  expect display.press(" ").contains("Under way, overdue by 16s  R2 B1")
  expect not display.press("ay").contains("Under way")
  expect display.saved[1..]
    == [Change { row: 27, bobbin: 1, leftover: 73 }, Change { row: 27, bobbin: 3, leftover: 492 }]
}

test "a bobbin that isn't on the walk dates from the row at which it's acknowledged" {
  var display = Display.new(sample_job(), "row 3\n")
  expect display.press(" ").contains("Under way, back in 7s  R1")
  hear(edit display.state, "row 6\n")
  _ = display.press(right + "{enter}y")
  expect display.saved == [Change { row: 6, bobbin: 1, leftover: 94 }]
  expect display.state.walk?.bobbins() == [0]
}

test "a change that's entered late can be dated back, as far as the one before it" {
  var display = Display.new(plain_job(), "row 95\n")
  expect display.press(enter).contains("R1 red · 50 left over at row 95")
  expect display.press(right).contains("R1 red · 50 left over at row 95")
  question = display.press(down.repeat(2) + left.repeat(5))
  expect question.contains("R1 red · 300 left over at row 70") and question.contains("25s ago")
  _ = display.press("y")
  expect display.saved == [Change { row: 70, bobbin: 0, leftover: 300 }]
  expect display.press(left).contains("◆ R1 red · 8,750 left")

  expect display.press(enter + page_down).contains("R1 red · 9,000 left over at row 70")
  _ = display.press("n")
  expect display.saved == [Change { row: 70, bobbin: 0, leftover: 300 }]
}

test "a change on a forgotten walk can be dated forward, as far as when the question opened" {
  var display = Display.new(plain_job(), "row 60\n")
  expect display.press(" ").contains("Under way, back in 24s  R1 R2")
  hear(edit display.state, "row 100\n")
  expect display.press(enter).contains("R1 red · 400 left over at row 60")
  hear(edit display.state, "row 105\n")
  question = display.press(page_up)
  expect question.contains("R1 red · 0 left over at row 100") and question.contains(" 5s ago")
  _ = display.press("y")
  expect display.saved == [Change { row: 100, bobbin: 0, leftover: 0 }]
  expect display.state.forecast.outlooks[0].left == 8950 and display.state.walk?.bobbins() == [1]
}

test "the row that's given applies to every bobbin of the walk" {
  var display = Display.new(plain_job(), "row 60\n")
  _ = display.press(" ")
  hear(edit display.state, "row 85\n")
  expect not display.press("a" + up + "y").contains("Under way")
  expect display.saved
    == [Change { row: 70, bobbin: 0, leftover: 300 }, Change { row: 70, bobbin: 1, leftover: 500 }]
  expect display.state.forecast.outlooks[..2].map(outlook => outlook.left) == [8850, 8850]
}

test "a long question keeps its row and keys in sight, and every leftover can be brought into it" {
  var job = Job { ..plain_job(), queue: one_carpet(["R".repeat(40)]) }
  job.attendant.carries = 40
  job.colors[0].lengths = List.filled(40, 9000)
  var display = Display.new(job, "row 200\n", each((80, 24), (44, 12)))
  top = display.press(" a" + page_down)
  var seen = copy top
  for _ in 0..8 {
    screen = display.press("]")
    for part in ["At row 100, 1m40s ago", "Left/Right 1", "Down/Up 10", "Page Up 100", "y yes"] {
      expect screen.contains(part)
    }

    seen.add(screen)
  }

  for column in 1..=40 {
    expect seen.contains("R{column} red · 8,000 left over at row 100")
  }

  expect display.press("[".repeat(8)) == top
}

const row_keys: List<(Text, Int)> = [
  (page_up, 100),
  (page_down, -100),
  (up, 10),
  (down, -10),
  (right, 1),
  (left, -1),
]

// Returns the keys that move a question's row up by so many.
fn keys_to_move(rows: Int) -> Text {
  (hundred, ten, one) = if rows < 0 { (page_down, down, left) } else { (page_up, up, right) }
  hundred.repeat(rows.abs() / 100) + ten.repeat(rows.abs() / 10 % 10) + one.repeat(rows.abs() % 10)
}

// Returns a bobbin's yarn after so many rows. Each change is given as its bobbin and its row.
fn real_yarn(job: Job, changed: [(Bobbin, Int)], bobbin: Bobbin, rows: Int) -> Int {
  var loom = PlainLoom.new(job)
  for row in 0..=rows {
    loom.weave_to(row)
    if changed.has((bobbin, row)) { loom.mount_full(bobbin) }
  }

  loom.left[bobbin]
}

// The attendant fumbles with the keys first, and the loom may weave on while the question is open.
test "however late a change is entered, the record and the rack can be made the real ones" (
  seed: u64,
) {
  job = sample_job()
  var rng = random.new(seed), display = Display.new(job), woven = 0
  var changed = List<(Bobbin, Int)>(), record = List<Change>()
  for _ in 0..5 {
    set_off_at = display.state.walk?.row else woven
    _ = display.press(if rng.below(2) == 0 { " " } else { "n" })
    woven += rng.below(150)
    hear(edit display.state, "row {woven}\n")

    walk: List<Bobbin> = display.state.walk?.bobbins() else []
    is_whole_walk = not walk.is_empty() and rng.below(2) == 0
    bobbins: List<Bobbin> = if is_whole_walk { walk } else { [display.state.selected] }
    _ = display.press(if is_whole_walk { "a" } else { enter })
    first = changed.filter(((bobbin, _)) => bobbins.has(bobbin)).map(((_, at)) => at).max() else 0
    last = woven
    var row = if walk.has(bobbins[0]) { set_off_at } else { woven }
    for _ in 0..rng.below(5) {
      woven += rng.below(3)
      hear(edit display.state, "row {woven}\n")
      (key, rows) = row_keys[rng.below(6)]
      _ = display.press(key)
      row = (row + rows).clamp(first, last)
    }

    made_at = first + rng.below(last - first + 1)
    question = display.press(keys_to_move(made_at - row))
    for bobbin in bobbins {
      leftover = real_yarn(job, changed, bobbin, made_at)
      expect question.contains("{leftover.with_commas()} left over at row {made_at}")
      record.push(Change { row: made_at, bobbin, leftover })
      changed.push((bobbin, made_at))
    }

    expect question.contains("{time_text((woven - made_at) * 10_000)} ago")
    _ = display.press("y")
    expect display.saved == record
    for bobbin, outlook in display.state.forecast.outlooks {
      expect outlook.left == real_yarn(job, changed, bobbin, woven)
    }
  }
}

test "what's left of a round that's called off goes back in the plan" {
  var display = Display.new(sample_job(repeats: 100))
  expect display.press("{enter}y {enter}y").contains("Under way, back in 14s  B1")
  expect display.press().contains("There's no round to walk.")
  screen = display.press(escape)
  expect not screen.contains("Under way") and screen.contains("7s  B1")
}

test "a change that was acknowledged by mistake can be taken back" {
  var display = Display.new(sample_job(), "row 27\n")
  expect not display.press("u").contains("Take back")
  _ = display.press("{enter}y")
  hear(edit display.state, "row 28\n")
  expect display.press("u").contains("Take back this change?")
  expect display.press("y").contains("◆ R1 red · 11 left") and display.saved.is_empty()
}

type Correction = enter | take_back | undo

test "taking back any bobbin's change leaves all else as if it had never been entered" (seed: u64) {
  job = sample_job()
  var rng = random.new(seed)
  var display = Display.new(job), record = List<Change>(), changed = List<(Bobbin, Int)>()
  for row in 0..25 {
    bobbin = rng.below(6)
    hear(edit display.state, "row {row}\n")
    _ = display.press(up + left.repeat(2) + down.repeat(bobbin / 3) + right.repeat(bobbin % 3))
    match [Correction.enter, :enter, :take_back, :undo][rng.below(4)] {
      :enter => {
        _ = display.press("{enter}y")
        record.push(Change { row, bobbin, leftover: real_yarn(job, changed, bobbin, row) })
      }
      :take_back => {
        _ = display.press("xy")
        if record.find_last_where(change => change.bobbin == bobbin) is some(at) {
          record.remove(at)
        }
      }
      :undo => {
        _ = display.press("uy")
        _ = record.pop()
      }
    }

    expect display.saved == record
    changed = record.map(change => (change.bobbin, Int(change.row)))
    for other, outlook in display.state.forecast.outlooks {
      expect outlook.left == real_yarn(job, changed, other, row)
    }
  }
}

test "whatever is pressed, the rack is what the saved changes make it" (choices: List<(u8, Bool)>) {
  var display = Display.new(sample_job()), rows = 0
  _ = display.press()
  for (choice, weaves) in choices.first_items(60) {
    if weaves { rows += 9 }
    hear(edit display.state, "row {rows}\n")
    events = display.session.active_events()
    display.session.send_event(events[choice % events.size])
    _ = display.press()

    var restarted = Rack.new(sample_job())
    for change in display.saved { restarted.add_change(change) }
    expect restarted.mounted == display.state.rack.mounted
    expect display.state.forecast == forecast.Forecast.new(display.state.rack, display.state.walk)
  }
}

test "all the keys that are offered fit on the usual screen" {
  var display = Display.new(sample_job())
  help = display.press(each("", " ")).lines()[23]
  expect help.contains("x undo ◆") and help.contains("q quit")
  expect display.press().contains("c what to fetch") and display.press("c").contains("c rounds")
  expect display.press().contains("r read the job again")
}

test "a flag is seen even on a tiny screen" {
  var display = Display.new(Job.parse(demo_json), size: (40, 5))
  expect display.press().contains("1 can't be reached in time  G58")
}

test "the top line has the carpet of the next row, and its own repeat" {
  (row, line) = each(
    (0, "STOPPED  0 of 400 rows woven · Hall (1 of 3) · repeat 1"),
    (99, "WEAVING  99 of 400 rows woven · Hall (1 of 3) · repeat 100"),
    (100, "WEAVING  100 of 400 rows woven · Stair (2 of 3) · repeat 1"),
    (106, "WEAVING  106 of 400 rows woven · Stair (2 of 3) · repeat 3"),
    (400, "FINISHED  400 of 400 rows woven · Porch (3 of 3)"),
    (401, "WEAVING  401 of 400 rows woven · Porch (3 of 3) · repeat 152"),
  )

  var display = Display.new(queue_job(), "row {row}\n")
  screen = display.press()
  expect screen.lines()[0].trim() == line
  expect screen.contains("past the end") == (row > 400)
  expect screen.contains("times count from the restart") == (row == 0)
}

test "a long name doesn't push the place and the repeat off the top line" {
  var display = Display.new(Job.parse(queue_json().replace("Hall", "Grand hall ".repeat(20))))
  expect display.press().lines()[0].ends_with("· Grand hall Grand hall Grand… (1 of 3) · repeat 1")
}

test "a bobbin that's due names the carpet of the first row that it can't finish" {
  var display = Display.new(queue_job())
  expect display.press().contains("R1 red · 1,050 left · 111 rows · due in 1m50s, in Stair")
  expect display.press(down).contains("N1 navy · 1,500 left · 270 rows · due in 4m29s, in Porch")
  expect display.press(right).contains("N2 navy · 1,300 left · 250 rows · due in 4m09s, in Porch")
  expect display.press(up).contains("R2 red · 2,000 left · lasts to the end\n")
  expect display.state.forecast.plan.rounds.flat_map(round => round.bobbins()).sorted() == [0, 2, 3]

  hear(edit display.state, "row 250\n")
  expect display.press(down).contains("N2 navy · 0 left · can't finish this row, in Porch")
}

test "without a queue, the top line and the selected bobbin name no carpet" {
  var display = Display.new(Job.parse(queue_json([]).replace("1050", "500")))
  expect display.press().contains("50 rows · due in 49s\n") and not display.press().contains("Hall")
}

fn endless_job() -> Job { Job.parse(queue_json([stair, `{"pattern": ["NN"]}`])) }

test "a last carpet needs no name or end" {
  var display = Display.new(endless_job())
  expect display.press().contains(" 0 rows woven · Hall (1 of 3)")
  expect display.press(right).contains("R2 red · 2,000 left · 400 rows · due in 6m39s, in Carpet 3")
}

test "the coming rows run on across a join" {
  (red, navy) = (tui.Color.rgb(200, 0, 0), tui.Color.rgb(0, 0, 200))
  var display = Display.new(Job.parse(queue_json().replace("1050", "9000")), "row 99\n")
  cells = styles_of(display.frame_after(), 5, "▀")
  expect cells.map(style => style.color) == [red, red, navy, navy]
  expect cells.map(style => style.background) == [navy, navy, red, red]
}

// Returns each line of the list of carpets, with single spaces.
fn listed(screen: Str) -> List<Text> {
  below = screen.cut_text("to its end, at least").1 else return []
  lines = below.lines()[1..].filter(line => line.starts_with("│"))
  lines
    .map(line => line.replace("│", "").words().list().join(" "))
    .filter(line => not line.is_empty())
}

test "c swaps the rounds for the unfinished carpets, which stay current" {
  var display = Display.new(queue_job())
  rounds = display.press()
  expect listed(display.press("c"))
    == ["1 1m40s Hall · no bobbins", "2 4m10s Stair · 1 red", "3 6m40s Porch · 1 red, 4 navy"]
  expect not display.press().contains("Rounds") and display.press("c") == rounds

  _ = display.press("c")
  hear(edit display.state, "row 100\n")
  expect listed(display.press()) == ["2 2m30s Stair · 1 red", "3 5m00s Porch · 1 red, 4 navy"]
  hear(edit display.state, each("row 400\n", "row 401\n"))
  expect display.press().contains("There's no carpet left to weave.")
}

test "an endless carpet has no time or bobbins, and a job with no queue has a list too" {
  var display = Display.new(endless_job())
  expect listed(display.press("c"))[1..] == ["2 4m10s Stair · 1 red", "3 no end Carpet 3"]
  display = Display.new(sample_job(repeats: 100))
  expect listed(display.press("c")) == ["1 50m00s Carpet 1 · 2 red, 1 blue"]
}

test "beside the carpets, all that's urgent stays in sight, and the other keys work" {
  var job = queue_job()
  (job.attendant.carries, job.colors[1].lengths[0]) = (1, 10)
  var display = Display.new(job, "row 90\n?\n")
  screen = display.press("c ")
  for part in [
    "log makes no sense",
    "reached in time  N1",
    "Under way",
    "next round: 2m",
    "Porch",
  ] {
    expect screen.contains(part)
  }

  expect listed(display.press("ay"))[1] == "2 2m40s Stair · 2 navy"
  expect listed(display.press("uy"))[1] == "2 2m40s Stair · 1 red, 2 navy"
}

test "the largest numbers that a job allows can be listed" {
  (most, day) = (1_000_000_000, 86_400_000)
  carpet = Carpet { pattern: List.filled(1000, "RRR"), repeats: most }
  var job = Job { ..plain_job(), queue: Queue.new([carpet, carpet]) }
  (job.loom.row_ms, job.loom.shown_use) = (day, most)
  (job.colors[0].full, job.colors[0].lengths) = (1, [0, 0, 0])
  var display = Display.new(job)
  expect listed(display.press("c"))[1]
    == "2 48000000000000h00m Carpet 2 · 6,000,000,000,000,000,000,000 red"
}

test "the demo has three different carpets" {
  carpets = Job.parse(demo_json).queue.carpets
  expect carpets.size == 3 and Set.of(carpets.map(carpet => carpet.pattern)).size == 3
}

test "the last of a long queue can be scrolled to, and the list keeps its place as rows are woven" {
  demo = Job.parse(demo_json)
  carpet = Carpet { pattern: demo.queue.carpets[0].pattern, repeats: 100 }
  var display = Display.new(Job { ..demo, queue: Queue.new(List.filled(50, carpet)) })
  expect not display.press(each("c", " c")).contains("Carpet 50")
  for _ in 0..50 { _ = display.press(page_down) }
  hear(edit display.state, "row 1\n")
  screen = display.press()
  for part in ["44h26m  Carpet 50", "next round: ", "c rounds", "r read the job again", "q quit"] {
    expect screen.contains(part)
  }

  expect screen.contains("│                681 cream")
  hear(edit display.state, "row 156800\n")
  expect listed(display.press())[0].starts_with("50 53m20s Carpet 50")
}
