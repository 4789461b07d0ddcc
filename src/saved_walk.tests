import random
import ./forecast { Forecast }
import ./job { Attendant }
import ./samples { plain_job, sample_job }

fn saved(names: Str, duration_ms: Size, row: RowCount = 60) -> SavedWalk {
  bobbins = names.words().map(name => SavedBobbin { name, changes: 0 })
  SavedWalk { row, duration_ms, bobbins }
}

fn rack_at(row: RowCount) -> Rack {
  var rack = Rack.new(plain_job())
  rack.weave_to(row)
  rack
}

test "a walk may begin at the rows woven, and no later" {
  walk = saved("R2 R1", 24_000)
  stops: List<WalkStop> = [
    WalkStop { bobbin: 1, done: 12_000 },
    WalkStop { bobbin: 0, done: 23_000 },
  ]
  expect walk.resume(rack_at(60)) == Walk { stops, row: 60, duration: 24_000 }
  expect walk.resume(rack_at(59)) fails :too_late
}

test "a walk that none of the job's rounds could have been doesn't fit" {
  walk = each(
    saved("R1 R4", 40_000),
    saved("R1 B1", 40_000),
    saved("R1 R01", 40_000),
    saved("R1 R2", 23_999),
    saved("R1 R2", 42_001),
    saved("R1", 1 << 56),
  )

  expect walk.resume(rack_at(60)) fails :unfit
}

test "a bobbin's time has to leave room for the way there, and for the way back" {
  (done_ms, fits) = each((10_999, false), (11_000, true), (23_000, true), (23_001, false))
  var walk = saved("R1", 24_000)
  walk.bobbins[0].done_ms = done_ms
  if fits {
    expect walk.resume(rack_at(60))?.stops == [WalkStop { bobbin: 0, done: done_ms }]
  } else {
    expect walk.resume(rack_at(60)) fails :unfit
  }
}

test "an older version's walk opens, and a bobbin is given the latest time that it could have had" {
  text = `{"row":60,"duration_ms":24000,"bobbins":[{"name":"R1","changes":0}]}`
  expect json.decode_strict<SavedWalk>(text).resume(rack_at(60))
    == Walk { stops: [WalkStop { bobbin: 0, done: 23_000 }], row: 60, duration: 24_000 }
}

test "a walk doesn't fit if it has more than the attendant carries" {
  expect saved("R1 B1 R2", 19_000, row: 0).resume(Rack.new(sample_job())) fails :unfit
}

test "a walk doesn't fit if its bobbin was mounted after it began" {
  var rack = rack_at(70)
  rack.add_change(rack.change_at(0, 61))
  walk = SavedWalk { ..saved("R1", 12_000), bobbins: [SavedBobbin { name: "R1", changes: 1 }] }
  expect walk.resume(rack) fails :unfit
}

test "what's left of any round reads back the same, whichever of its saves was the last" (
  seed: u64,
) {
  var rng = random.new(seed), job = sample_job()
  job.attendant = Attendant {
    step_ms: rng.below(3) * rng.below(9000),
    change_ms: 1 + rng.below(9000),
    carries: 1 + rng.below(7),
  }

  for edit color in job.colors {
    for edit length in color.lengths { length = 20 + rng.below(80) }
  }

  var rack = Rack.new(job)
  rack.weave_to(rng.below(2))
  for round in Forecast.new(rack).plan.rounds {
    var stops =
      round.stops.map(stop => WalkStop { bobbin: stop.due.bobbin, done: stop.done - round.leaves })
    var texts = List<Text>()
    duration = round.returns - round.leaves
    while not stops.is_empty() {
      walk = Walk { stops, row: rack.woven, duration }
      texts.push(json.encode(SavedWalk.new(rack, walk)))
      for text in texts {
        expect json.decode_strict<SavedWalk>(text).resume(rack) == walk
      }

      rack.add_change(rack.change_at(stops.remove(rng.below(stops.size)).bobbin, rack.woven))
    }

    for text in texts {
      expect json.decode_strict<SavedWalk>(text).resume(rack) is none
    }
  }
}
