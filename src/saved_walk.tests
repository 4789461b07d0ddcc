import random
import ./forecast { Forecast }
import ./job { Attendant }
import ./samples { plain_job, sample_job }

fn saved(names: Str, duration_ms: Size, row: RowCount = 60) -> SavedWalk {
  bobbins = names.words().map(name => SavedBobbin { name, changes: 0 })
  SavedWalk { row, duration_ms, bobbins }
}

fn rack_at(row: RowCount) -> Rack {
  var rack = Rack.new(plain_job())
  rack.weave_to(row)
  rack
}

test "a walk may begin at the rows woven, and no later" {
  walk = saved("R2 R1", 24_000)
  expect walk.resume(rack_at(60)) == Walk { bobbins: [1, 0], row: 60, duration: 24_000 }
  expect walk.resume(rack_at(59)) fails :too_late
}

test "a walk that none of the job's rounds could have been doesn't fit" {
  walk = each(
    saved("R1 R4", 40_000),
    saved("R1 B1", 40_000),
    saved("R1 R01", 40_000),
    saved("R1 R2", 23_999),
    saved("R1 R2", 42_001),
    saved("R1", 1 << 56),
  )

  expect walk.resume(rack_at(60)) fails :unfit
}

test "a walk doesn't fit if it has more than the attendant carries" {
  expect saved("R1 B1 R2", 19_000, row: 0).resume(Rack.new(sample_job())) fails :unfit
}

test "a walk doesn't fit if its bobbin was mounted after it began" {
  var rack = rack_at(70)
  rack.record(rack.change_at(0, 61))
  walk = SavedWalk { ..saved("R1", 12_000), bobbins: [SavedBobbin { name: "R1", changes: 1 }] }
  expect walk.resume(rack) fails :unfit
}

test "what's left of any round reads back the same, whichever of its saves was the last" (
  seed: u64,
) {
  var rng = random.new(seed), job = sample_job()
  job.attendant = Attendant {
    step_ms: rng.below(3) * rng.below(9000),
    change_ms: 1 + rng.below(9000),
    carries: 1 + rng.below(7),
  }

  for edit color in job.colors {
    for edit length in color.lengths { length = 20 + rng.below(80) }
  }

  var rack = Rack.new(job)
  rack.weave_to(rng.below(2))
  for round in Forecast.new(rack).plan.rounds {
    var bobbins = round.stops.map(stop => stop.due.bobbin), texts = List<Text>()
    duration = round.returns - round.leaves
    while not bobbins.is_empty() {
      walk = Walk { bobbins, row: rack.woven, duration }
      texts.push(json.encode(SavedWalk.new(rack, walk)))
      for text in texts {
        expect json.decode_strict<SavedWalk>(text).resume(rack) == walk
      }

      rack.record(rack.change_at(bobbins.remove(rng.below(bobbins.size)), rack.woven))
    }

    for text in texts {
      expect json.decode_strict<SavedWalk>(text).resume(rack) is none
    }
  }
}
