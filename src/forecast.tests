import ./job { Job, Units }
import ./samples { one_carpet, plain_job, sample_job }

fn bobbins_by_round(forecast: Forecast) -> List<List<Bobbin>> {
  forecast.plan.rounds.map(round => round.bobbins())
}

test "only bobbins that empty before the carpet ends are planned" {
  forecast = Forecast.new(Rack.new(sample_job(repeats: 100)))
  expect bobbins_by_round(forecast) == [[0], [1, 3]] and forecast.plan.flagged.is_empty()
  expect forecast.plan.rounds[0].leaves == 290_000 - 20_000 - 5000 - 1000
}

test "a bobbin that's left too long is flagged, until it's changed" {
  var rack = Rack.new(sample_job())
  rack.weave_to(28)
  expect Forecast.new(rack).plan.flagged.is_empty()
  rack.weave_to(each(29, 30, 31))
  expect Forecast.new(rack).plan.flagged == [Due { bobbin: 0, place: 1, deadline: 0 }]
  rack.add_change(rack.change_at(0, rack.woven))
  expect Forecast.new(rack).plan.flagged.is_empty()
}

test "a walk's bobbins leave the plan, which waits for the attendant" {
  var rack = Rack.new(sample_job(repeats: 100))
  rack.weave_to(2)
  stops: List<WalkStop> = [WalkStop { bobbin: 1, done: 7000 }, WalkStop { bobbin: 3, done: 13_000 }]
  forecast = Forecast.new(rack, Walk { stops, row: 1, duration: 270_000 })
  expect bobbins_by_round(forecast) == [[0]] and forecast.plan.rounds[0].leaves == 260_000
}

test "a bobbin that's changed out of turn loses its place in the rounds to fall back on" {
  walk = Walk { stops: [WalkStop { bobbin: 0, done: 6000 }], row: 0, duration: 7000 }
  forecast = Forecast.new(Rack.new(sample_job(repeats: 100)), walk)
  expect forecast.itinerary([]) == [[0], [1, 3]]
  expect forecast.itinerary([1]) == [[0], [3]]
}

test "a walk that's never acknowledged can't hide a bobbin" {
  var job = sample_job()
  job.attendant.change_ms = 15_000
  var rack = Rack.new(job)
  on_time = Walk { stops: [WalkStop { bobbin: 0, done: 16_000 }], row: 27, duration: 20_000 }
  overdue = Walk { ..on_time, row: 20 }
  rack.weave_to(27)
  expect Forecast.new(rack, overdue).plan.flagged.is_empty()
  rack.weave_to(28)
  expect Forecast.new(rack, overdue).plan.flagged.map(due => due.bobbin) == [0]
  rack.weave_to(29)
  expect Forecast.new(rack, on_time).plan.flagged.is_empty()
  rack.weave_to(30)
  expect Forecast.new(rack, on_time).plan.flagged.map(due => due.bobbin) == [0]
}

test "a walk doesn't hide a bobbin that's due before it gets there" {
  // At setting off, R1 had 40 rows left, so it was due in 39 seconds.
  (done, flagged) = each((39_000, 0), (39_001, 1))
  var rack = Rack.new(plain_job())
  walk = Walk { stops: [WalkStop { bobbin: 0, done }], row: 60, duration: 42_000 }
  rack.weave_to(each(60, 80, 99, 100, 102))
  forecast = Forecast.new(rack, walk)
  expect forecast.plan.flagged.count(due => due.bobbin == 0) == flagged
  expect not bobbins_by_round(forecast).any(round => round.has(0))
}

test "the search allows for the walk, so it doesn't lose a bobbin that could be saved after it" {
  // R2 and R3 would each have a round. After the walk, there's only time if they share one.
  var job = Job { ..sample_job(), queue: one_carpet(["RRR"], repeats: 100) }
  (job.attendant.gather_ms, job.attendant.change_ms) = (0, 6000)
  job.colors[0].lengths = [8000, 40, 50]
  walk = Walk { stops: [WalkStop { bobbin: 0, done: 21_000 }], row: 0, duration: 22_000 }
  forecast = Forecast.new(Rack.new(job), walk)
  expect bobbins_by_round(forecast) == [[1, 2]] and forecast.plan.flagged.is_empty()
}

test "with time in hand, every bobbin of a wide rack is in a round" {
  var job = Job { ..sample_job(), queue: one_carpet(["R".repeat(400)]) }
  for edit color in job.colors {
    color.lengths = List.filled_by(400, column => 900_000 + column)
  }

  forecast = Forecast.new(Rack.new(job))
  expect bobbins_by_round(forecast).sum(round => round.size) == 800
}

// R20 is due in 1m08s, and R2 and R3 in five minutes.
fn wide_job(first_length: Units) -> Job {
  var job = Job { ..plain_job(), queue: one_carpet(["R".repeat(20)]) }
  job.colors[0].lengths = [first_length, 3000, 3000] + List.filled(16, Units(50_000)) + [690]
  job
}

test "bobbins that could wait don't use up an urgent one's margin" {
  forecast = Forecast.new(Rack.new(wide_job(360)))
  expect forecast.outlooks[0].deadline == 35_000 and forecast.outlooks[19].deadline == 68_000
  expect forecast.plan.flagged.is_empty()
  for round in forecast.plan.rounds {
    for stop in round.stops { expect stop.due.deadline - stop.done >= 20_000 }
  }
}

test "a bobbin that can't have its margin doesn't cost the next one its own" {
  stops = Forecast.new(Rack.new(wide_job(140))).plan.rounds.flat_map(round => copy round.stops)
  expect stops[0].due.bobbin == 0 and stops[0].due.deadline - stops[0].done == 2000
  expect stops.size == 20 and stops[1..].all(stop => stop.due.deadline - stop.done >= 20_000)
}
