import ./job { Job }
import ./samples { sample_job }

fn bobbins_by_round(forecast: Forecast) -> List<List<Bobbin>> {
  forecast.plan.rounds.map(round => round.stops.map(stop => stop.due.bobbin))
}

test "only bobbins that empty before the carpet ends are planned" {
  forecast = Forecast.new(Rack.new(Job { ..sample_job(), repeats: 100 }))
  expect bobbins_by_round(forecast) == [[0], [1, 3]] and forecast.plan.flagged.is_empty()
  expect forecast.plan.rounds[0].leaves == 290_000 - 20_000 - 5000 - 1000
}

test "a bobbin that's left too long is flagged, until it's changed" {
  var rack = Rack.new(sample_job())
  rack.weave_to(28)
  expect Forecast.new(rack).plan.flagged.is_empty()
  rack.weave_to(each(29, 30, 31))
  expect Forecast.new(rack).plan.flagged == [Due { bobbin: 0, place: 1, deadline: 0 }]
  rack.record(rack.change_at(0, rack.woven))
  expect Forecast.new(rack).plan.flagged.is_empty()
}

test "a walk's bobbins leave the plan, which waits for the attendant" {
  var rack = Rack.new(Job { ..sample_job(), repeats: 100 })
  rack.weave_to(2)
  forecast = Forecast.new(rack, Walk { bobbins: [1, 3], row: 1, duration: 270_000 })
  expect bobbins_by_round(forecast) == [[0]] and forecast.plan.rounds[0].leaves == 260_000
}

test "a walk that's never acknowledged can't hide a bobbin" {
  var job = sample_job()
  job.attendant.change_ms = 15_000
  var rack = Rack.new(job)
  on_time = Walk { bobbins: [0], row: 27, duration: 20_000 }
  overdue = Walk { ..on_time, row: 20 }
  rack.weave_to(27)
  expect Forecast.new(rack, overdue).plan.flagged.is_empty()
  rack.weave_to(28)
  expect Forecast.new(rack, overdue).plan.flagged.map(due => due.bobbin) == [0]
  rack.weave_to(29)
  expect Forecast.new(rack, on_time).plan.flagged.is_empty()
  rack.weave_to(30)
  expect Forecast.new(rack, on_time).plan.flagged.map(due => due.bobbin) == [0]
}
