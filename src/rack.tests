import ./job { Color, Loom }
import ./queue { Carpet, Queue }
import ./samples { queue_job, queue_json, sample_job }
import ./stand_ins { PlainLoom }

test "a bobbin's outlook comes from its own column and color" {
  var rack = Rack.new(sample_job())
  expect rack.outlook(0) == Outlook { left: 210, rows_left: 30, deadline: 290_000 }
  expect rack.outlook(1) == Outlook { left: 100, rows_left: 100, deadline: 990_000 }

  rack.weave_to(2)
  expect rack.outlook(0).left == 190 and rack.outlook(3).left == 598
}

test "a total that's repeated or goes back uses no yarn and returns none" {
  var rack = Rack.new(sample_job())
  for rows in [5, 5, 2] { rack.weave_to(rows) }
  expect rack.woven == 5 and rack.outlook(0).left == 169
}

test "a bobbin that outlasts the carpet isn't due, unless the loom weaves on" {
  expect Rack.new(sample_job(repeats: 11)).outlook(0).deadline == 290_000

  var rack = Rack.new(sample_job(repeats: 10))
  rack.weave_to(each(0, 30))
  expect rack.outlook(0).deadline is none
  rack.weave_to(31)
  expect rack.outlook(0).deadline == 0 and rack.outlook(1).deadline == 680_000
}

test "a change records the leftover, and mounts a full bobbin" {
  var rack = Rack.new(sample_job())
  rack.weave_to(28)
  rack.add_change(rack.change_at(0, 27))
  expect rack.changes == [Change { row: 27, bobbin: 0, leftover: 21 }]
  expect rack.outlook(0).left == 8990
}

test "undoing a change leaves the rack as if it had never been made" (
  bobbins: List<Small>,
  last: Small,
) {
  var rack = Rack.new(sample_job())
  for bobbin in bobbins {
    rack.add_change(rack.change_at(bobbin, rack.woven))
    rack.weave_to(rack.woven + 2)
  }

  before = copy rack
  rack.add_change(rack.change_at(last, rack.woven))
  rack.undo(last)
  expect rack.mounted == before.mounted and rack.changes == before.changes
}

type Small = Int where 0 <= it <= 5
type Step = weave(Small) | change(Small)

data Design { first_row: [Bool; 3], more_rows: List<[Bool; 3]>, repeats: Small }

fn Design.carpet(self, repeats: Positive?) -> Carpet {
  rows = List.filled(1, @first_row) + @more_rows
  pattern = rows.map(row => row.map(is_red => if is_red { "R" } else { "B" }).join(""))
  Carpet { pattern, repeats }
}

test "the rack agrees with a loom that weaves one row at a time" (
  earlier: List<Design>,
  last: Design,
  lengths: [u8; 6],
  uses: (Small, Small),
  steps: List<Step>,
) {
  var carpets = earlier.map(design => design.carpet(design.repeats + 1))
  carpets.push(last.carpet(Positive.of(last.repeats)))
  var job = Job { ..sample_job(), queue: Queue.new(carpets) }
  job.loom = Loom { row_ms: 7, shown_use: uses.0 + 1, hidden_use: uses.1 + 1 }
  for shelf in 0..2 {
    job.colors[shelf].full = 40 + shelf
    for column in 0..3 {
      job.colors[shelf].lengths[column] = lengths[3 * shelf + column]
    }
  }

  var rack = Rack.new(job), plain = PlainLoom.new(job)
  for step in steps {
    match step {
      :weave(rows) => {
        plain.weave_to(plain.woven + rows)
        rack.weave_to(plain.woven)
      }
      :change(bobbin) => {
        rack.add_change(rack.change_at(bobbin, rack.woven))
        expect rack.changes.last()?.leftover == plain.left[bobbin]
        plain.mount_full(bobbin)
      }
    }

    total = carpets.sum(carpet => (carpet.repeats else 0) * carpet.pattern.size)
    for bobbin in 0..6 {
      rows_left = plain.rows_left(bobbin)
      lasts = last.repeats > 0 and plain.woven <= total <= plain.woven + rows_left
      deadline: Int? = if lasts { none } else { 7 * max(rows_left - 1, 0) }
      expect rack.outlook(bobbin) == Outlook { left: plain.left[bobbin], rows_left, deadline }
    }
  }
}

test "a new queue counts the rows past the old end afresh, and leaves the record as it was" {
  var rack = Rack.new(Job.parse(queue_json([])))
  rack.weave_to(106)
  rack.add_change(rack.change_at(0, 106))
  expect rack.outlook(3).left == 240

  rack.requeue(queue_job().queue)
  expect rack.outlook(3).left == 288 and rack.outlook(0).left == 1000
  expect rack.changes == [Change { row: 106, bobbin: 0, leftover: 0 }]
}
