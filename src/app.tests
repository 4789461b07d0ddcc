import random
import ./job { Attendant, Job, Loom, Positive, Units }
import ./queue { Queue }
import ./samples { one_carpet, random_carpets, sample_job }
import ./stand_ins { PlainAttendant, PlainLoom }

// The loom adds these lines to its log.
pub fn hear(edit app: App, lines: Str, now: Duration = 0s) {
  var log = copy app.log
  log.push(lines)
  app.follow(log, now)
}

fn App.acknowledge(edit self, bobbin: Bobbin) {
  @selected = bobbin
  @ask_about_selected()
  @confirm((_, _) => {})
}

fn App.acknowledge_walk(edit self) {
  @ask_about_walk()
  @confirm((_, _) => {})
}

fn sample_app() -> App { App.new(Rack.new(sample_job())) }

test "a stopped loom uses no yarn, and its silence is no worry" {
  var app = sample_app()
  hear(edit app, "row 3\nstop\n")
  before = app.forecast
  hear(edit app, "", 9h)
  expect app.forecast == before and before.outlooks[0].left == 189
  expect app.warning(9h) is none
  hear(edit app, "start\n", 10h)
  expect app.forecast == before and app.warning(10h + 30s) is none
}

test "a running loom that logs nothing for three rows is a worry" {
  var app = sample_app()
  hear(edit app, "row 3\n", 5s)
  hear(edit app, "row 3\n", 20s)
  expect app.warning(35s) is none and app.warning(36s) == :quiet_for(31s)
  hear(edit app, "row 4\n", 40s)
  expect app.warning(40s) is none
}

test "a fast loom is given 10 seconds before its silence is a worry" {
  var job = sample_job()
  job.loom.row_ms = each(1, 1000, 3333)
  var app = App.new(Rack.new(job))
  hear(edit app, "row 3\n", 5s)
  expect app.warning(15s) is none and app.warning(15_001ms) == :quiet_for(10_001ms)
}

test "a log whose lines never end isn't taken for a stopped loom's" {
  var app = sample_app()
  hear(edit app, each("row 1\rrow 2\rrow 29\r", "row 29", "row 3\nstop\nsta"), 5s)
  hear(edit app, "", 35s)
  expect app.warning(35s) is none
  hear(edit app, "", 36s)
  expect app.warning(36s) == :quiet_for(31s)
}

table Scrap | text: Str {
  row       | "row 7"
  stop      | "stop"
  start     | "start"
  half_word | "st"
  newline   | "\n"
  cr        | "\r"
  space     | " "
  zero      | "\x00"
}

type Scraps = List<Scrap> where it.size <= 8

test "whatever the log holds, a long silence is only trusted if it last said that the loom stopped" (
  scraps: Scraps,
) {
  text = scraps.map(scrap => scrap.text).join("")
  var app = sample_app()
  hear(edit app, text)
  hear(edit app, "", 1h)

  ending = text.cut_last('\n').1 else text
  whole_lines = text[..text.size - ending.size].lines().map(line => line.trim())
  last_order = whole_lines.last_where(line => line == "stop" or line == "start")
  has_stopped = ending.is_blank() and last_order == "stop"
  if app.warning(1h) is none { expect text.is_blank() or has_stopped }
}

test "a log that goes back, is garbled or can't be read is a worry until it recovers" {
  var app = sample_app()
  hear(edit app, "row 5\nrow 2\n")
  expect app.warning(0s) == :log_behind(2) and app.rack.woven == 5
  hear(edit app, "rwo 6\n")
  expect app.warning(0s) == :bad_line(3)
  app.lose_log("gone")
  expect app.warning(0s) == :unreadable_log("gone")
  hear(edit app, "row 7\n")
  expect app.warning(0s) is none
}

test "a finished carpet is no worry, unless the loom weaves on" {
  var app = App.new(Rack.new(sample_job(repeats: 2)))
  hear(edit app, "row 6\n")
  expect app.is_finished() and app.warning(1h) is none
  hear(edit app, "row 7\n", 1h)
  expect app.warning(1h) == :past_the_end
}

test "a walk can't hide a bobbin that an undo has brought back" {
  // R1 is all but empty, and is taken for changed. Its replacement is short, so it's next again.
  var job = sample_job()
  job.colors[0].full = 210
  var app = App.new(Rack.new(job))
  hear(edit app, "row 29\n")
  app.ask_about_selected()
  app.confirm((_, _) => {})
  app.set_off()
  expect app.walk?.has(0) == true and app.forecast.plan.flagged.is_empty()

  app.selected = 0
  if each(true, false) { app.ask_about_undo() } else { app.ask_about_undoing_selected() }
  app.confirm((_, _) => {})
  expect app.forecast.plan.flagged == [Due { bobbin: 0, place: 1, deadline: 0 }]
}

test "taking back another bobbin's change leaves the walk alone" {
  var app = sample_app()
  app.ask_about_selected()
  app.confirm((_, _) => {})
  app.set_off()
  app.ask_about_undo()
  app.confirm((_, _) => {})
  expect app.rack.changes.is_empty() and app.walk?.bobbins() == [1, 3]
}

test "the largest numbers that a job allows don't overflow" {
  (most, day) = (1_000_000_000, 86_400_000)
  var job = sample_job(repeats: each(none, some(most)))
  job.loom = Loom { row_ms: each(1, day), shown_use: each(1, most), hidden_use: 1 }
  job.attendant = Attendant {
    step_ms: each(0, day),
    change_ms: day,
    carries: most,
    margin_ms: day,
    gather_ms: 0,
  }

  job.colors[0].full = most
  job.colors[0].lengths = [most, most, 2]
  var app = App.new(Rack.new(job))
  app.set_off()
  hear(edit app, "row {most}\n")
  app.ask_about_selected()
  app.confirm((_, _) => {})
  expect app.rack.changes.size == 1 and app.warning(0s) is none
}

// An attendant obeys the screen for a whole carpet, beside a real rack that the app can't see.
test "an attendant who follows the rounds never lets a bobbin run out" {
  job = Job.parse(small_carpet)
  var app = App.new(Rack.new(job)), loom = PlainLoom.new(job), attendant = PlainAttendant {}
  for row in 0..1500 {
    attendant.do_errands(edit loom)
    if app.walk is not none and loom.now() >= attendant.back_at { app.acknowledge_walk() }
    if app.walk is none and app.forecast.plan.rounds.first() is some(round) and round.leaves <= 0 {
      attendant.set_off(round, loom.now())
      app.set_off()
    }

    for bobbin in 0..loom.left.size { expect loom.can_finish_row(bobbin) }
    loom.weave_to(row + 1)
    hear(edit app, "row {row + 1}\n")
    expect app.forecast.plan.flagged.is_empty()
  }

  expect app.rack.changes.size > 24
}

// There's one shelf, each unit is a row of a second, and a replacement lasts to the end.
fn busy_job(take lengths: List<Units>, carries: Positive) -> Job {
  var job = Job { ..sample_job(), queue: one_carpet(["R".repeat(lengths.size)], repeats: 2000) }
  job.loom = Loom { row_ms: 1000, shown_use: 1, hidden_use: 1 }
  job.attendant = Attendant { step_ms: 1000, change_ms: 5000, carries }
  job.colors.truncate(1)
  job.colors[0].lengths = lengths
  job
}

test "setting off doesn't flag a bobbin that a later round had room for" {
  lengths: List<Units> = [
    89, 30, 114, 267, 99, 270, 171, 248, 98, 280, 276, 227, 164, 266, 206, 236, 162, 113, 155, 234,
  ]
  var app = App.new(Rack.new(busy_job(lengths, carries: 3)))
  expect app.forecast.plan.flagged.is_empty()
  app.set_off()
  expect app.forecast.plan.flagged == []
}

test "an attendant who keeps to the rounds never sees more flags than before" (seed: u64) {
  var rng = random.new(seed)
  lengths: List<Units> = List.filled_by(24, _ => 10 + rng.below(340))
  var app = App.new(Rack.new(busy_job(lengths, carries: 2 + rng.below(3))))
  var flags = app.forecast.plan.flagged.size
  while app.walk is not none or not app.forecast.plan.rounds.is_empty() {
    wait = app.walk?.time_left(app.rack) else app.forecast.plan.rounds[0].leaves
    if wait > 0 {
      hear(edit app, "row {app.rack.woven + min(wait / 1000, 1 + rng.below(60))}\n")
    } else if app.walk is none {
      app.set_off()
      if rng.below(2) == 0 { app.call_off() }
    } else {
      app.acknowledge_walk()
    }

    expect app.forecast.plan.flagged.size <= flags
    flags = app.forecast.plan.flagged.size
  }

  // Each of the others was changed, and just once.
  expect app.rack.changes.size == lengths.size - flags
}

// The rack is often more than one attendant can keep up with.
fn random_job(edit rng: random.Rng) -> Job {
  var job = Job.parse(small_carpet)
  job.loom = Loom {
    row_ms: 1 + rng.below(2000),
    shown_use: 1 + rng.below(10),
    hidden_use: 1 + rng.below(3),
  }

  job.attendant = Attendant {
    step_ms: rng.below(400),
    change_ms: 1 + rng.below(3000),
    carries: 1 + rng.below(4),
    margin_ms: rng.below(3) * 2000,
    gather_ms: rng.below(20_000),
  }

  // The carpets are short, so that there are joins on the way, and the loom may pass the end.
  job.queue = Queue.new(random_carpets(edit rng, columns: 6))
  for edit color in job.colors {
    for edit length in color.lengths { length = rng.below(250) }
  }

  job
}

// This attendant may leave early, at any moment of a row, or not at all, and may be late to say
// that a round is done. The loom is stopped for a bobbin that's really empty.
test "a bobbin that really runs out was flagged, and none has less yarn than is shown" (seed: u64) {
  var rng = random.new(seed)
  job = random_job(edit rng)
  var app = App.new(Rack.new(job)), loom = PlainLoom.new(job), attendant = PlainAttendant {}
  for row in 0..60 {
    attendant.do_errands(edit loom)
    if app.walk is not none and loom.now() >= attendant.back_at and rng.below(3) > 0 {
      app.acknowledge_walk()
    }

    for bobbin, left in copy loom.left {
      expect left >= app.forecast.outlooks[bobbin].left
      if loom.can_finish_row(bobbin) { continue }

      // Nothing is due on a finished loom, which only warns once it has woven on.
      expect app.flags().out_of_reach.any(due => due.bobbin == bobbin)
        == (row != job.queue.total_rows())
      expect not attendant.has_errand(bobbin)
      app.acknowledge(bobbin)
      expect app.rack.changes.last() == Change { row, bobbin, leftover: left }
      loom.mount_full(bobbin)
    }

    if app.walk is none and app.forecast.plan.rounds.first() is some(round) and rng.below(4) == 0 {
      attendant.set_off(round, loom.now() + rng.below(job.loom.row_ms) + 1)
      app.set_off()
    }

    loom.weave_to(row + 1)
    hear(edit app, "row {row + 1}\n")
  }
}

// The real loom takes each row from the queue as it stands at the time, and stops at its end.
test "however the orders change, a bobbin has the yarn that the rows really woven left it" (
  seed: u64,
) {
  var rng = random.new(seed), loom = PlainLoom.new(random_job(edit rng))
  var app = App.new(Rack.new(loom.job))
  for _ in 0..40 {
    var carpets = copy app.rack.job.queue.carpets
    carpets.truncate(rng.below(carpets.size + 1))
    if edit carpets.last() is some(last) { last.repeats = 1 + rng.below(8) }
    if carpets.is_empty() or rng.below(2) == 0 { carpets.append(random_carpets(edit rng, 6)) }
    offered = Job { ..loom.job, queue: Queue.new(carpets) }
    if app.offer_job(offered, logged: 0) { loom.job = offered }

    expect app.rack.job == loom.job
    expect app.forecast.outlooks.map(outlook => Int(outlook.left)) == loom.left
    if app.is_finished() { continue }

    loom.weave_to(loom.woven + 1)
    hear(edit app, "row {loom.woven}\n")
  }
}

// Returns a queue that keeps the woven rows, and ends the carpet on the loom soon.
fn with_new_orders(edit rng: random.Rng, rack: Rack) -> Queue {
  queue = rack.job.queue
  place = queue.place_at(rack.woven)
  var carpets = copy queue.carpets[..place + 1]
  carpets[place].repeats = queue.repeat_at(rack.woven) + rng.below(2)
  Queue.new(carpets + random_carpets(edit rng, columns: 6))
}

// The attendant keeps to the times of the round that was shown, and may acknowledge any bobbin
// that's done. The loom is stopped for one that's really empty.
test "however the orders change during a walk, a bobbin that really runs out was flagged" (
  seed: u64,
) {
  var rng = random.new(seed), job = random_job(edit rng)
  job.loom = Loom { row_ms: 100 + rng.below(400), shown_use: 10, hidden_use: 1 }
  var app = App.new(Rack.new(job)), loom = PlainLoom.new(job), attendant = PlainAttendant {}
  for row in 0..60 {
    attendant.do_errands(edit loom)
    for bobbin in app.walk?.bobbins() else [] {
      if not attendant.has_errand(bobbin) and rng.below(3) == 0 { app.acknowledge(bobbin) }
    }

    if app.is_finished() or rng.below(4) == 0 {
      before = copy app
      loom.job.queue = with_new_orders(edit rng, app.rack)
      expect app.offer_job(loom.job, logged: row)
      expect app.verdict == :taken(row) and app.walk == before.walk
      expect app.forecast.free_at == before.forecast.free_at
    }

    for bobbin in 0..loom.left.size {
      if loom.can_finish_row(bobbin) { continue }
      expect app.flags().out_of_reach.any(due => due.bobbin == bobbin)
      attendant.drop_errand(bobbin)
      app.acknowledge(bobbin)
      loom.mount_full(bobbin)
    }

    if app.walk is none and app.forecast.plan.rounds.first() is some(round) {
      attendant.set_off(round, loom.now() + rng.below(job.loom.row_ms) + 1)
      app.set_off()
      expect app.forecast.plan.flagged.all(due => not attendant.has_errand(due.bobbin))
    }

    loom.weave_to(row + 1)
    hear(edit app, "row {row + 1}\n")
  }
}

const small_carpet = """
  \{
    "loom": \{"row_ms": 1000, "shown_use": 10, "hidden_use": 1},
    "attendant": \{"step_ms": 500, "change_ms": 4000, "carries": 3, "margin_ms": 5000, "gather_ms": 40000},
    "repeats": 500,
    "colors": [
      \{"letter": "R", "name": "red", "rgb": [200, 0, 0], "full": 2500, "lengths": [600, 90, 700, 400, 400, 2500]},
      \{"letter": "B", "name": "blue", "rgb": [0, 0, 200], "full": 2000, "lengths": [70, 600, 300, 500, 900, 250]}
    ],
    "pattern": ["RBRRBB", "RBBRRB", "RBRBBR"]
  }
  """
