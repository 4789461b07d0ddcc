import ./job { Job }
import ./samples { sample_job }

fn bobbins_by_round(forecast: Forecast) -> List<List<Bobbin>> {
  forecast.plan.rounds.map(round => round.stops.map(stop => stop.due.bobbin))
}

test "only bobbins that empty before the carpet ends are planned" {
  forecast = Forecast.new(Rack.new(Job { ..sample_job(), repeats: 100 }))
  expect bobbins_by_round(forecast) == [[0], [1, 3]] and forecast.plan.flagged.is_empty()
  expect forecast.plan.rounds[0].leaves == 290_000 - 20_000 - 5000 - 1000
}

test "a bobbin that's left too long is flagged, until it's changed" {
  var rack = Rack.new(sample_job())
  rack.weave_to(28)
  expect Forecast.new(rack).plan.flagged.is_empty()
  rack.weave_to(each(29, 30, 31))
  expect Forecast.new(rack).plan.flagged == [Due { bobbin: 0, place: 1, deadline: 0 }]
  rack.record(rack.change_at(0, rack.woven))
  expect Forecast.new(rack).plan.flagged.is_empty()
}
