import random
import ./job { Job }
import ./queue { Queue }
import ./samples { queue_job, random_carpets, sample_job }
import ./stand_ins { PlainLoom }

fn bobbins_by_shelf(rack: Rack, end: Int) -> List<i128> { needs_until(rack, end).bobbins }

test "a carpet is finished once its last row is woven" {
  (row, place) = each((0, 0), (99, 0), (100, 1), (399, 2), (400, 3), (401, 3))
  var rack = Rack.new(queue_job())
  rack.weave_to(row)
  expect first_unfinished(rack) == place
}

test "each place on the rack is rounded up by itself, and one that's just enough needs none" {
  // N2 has just enough for 250 rows. By row 400, N1 is 1,300 short and N2 is 1,500 short.
  rack = Rack.new(queue_job())
  expect bobbins_by_shelf(rack, 250) == [1, 0] and bobbins_by_shelf(rack, 251) == [1, 1]
  expect bobbins_by_shelf(rack, 400) == [1, 4] and needs_until(rack, 400).time_ms == 400_000
}

test "yarn that an empty bobbin failed to give isn't fetched afterwards" {
  var rack = Rack.new(queue_job())
  rack.weave_to(390)
  expect bobbins_by_shelf(rack, 400) == [1, 2]
}

test "the count is that of a loom which uses each bobbin to its last unit" (seed: u64) {
  var rng = random.new(seed)
  carpets = random_carpets(edit rng, columns: 3)
  var job = Job { ..sample_job(), queue: Queue.new(carpets) }
  for edit color in job.colors {
    color.full = 1 + rng.below(90)
    for edit length in color.lengths { length = rng.below(200) }
  }

  var rack = Rack.new(job)
  rack.weave_to(rng.below(40))
  rack.add_change(rack.change_at(rng.below(6), rng.below(rack.woven + 1)))
  loom = PlainLoom.new(job)
  var left = List.filled_by(6, bobbin => Int(rack.outlook(bobbin).left))
  var fetched: List<i128> = [0, 0]
  for row in rack.woven..100 {
    for bobbin in 0..6 {
      left[bobbin] -= loom.use(bobbin, row)
      while left[bobbin] < 0 {
        left[bobbin] += job.colors[bobbin / 3].full
        fetched[bobbin / 3] += 1
      }
    }

    expect bobbins_by_shelf(rack, row + 1) == fetched
  }
}
