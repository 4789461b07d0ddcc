// Small jobs that the tests share.
import random
import ./job { Job, Positive }
import ./queue { Carpet, Queue }

// R1 uses 10, 10 and 1 units in the pattern's three rows, and B1 uses 1, 1 and 10.
pub const sample_json = """
  \{
    "loom": \{"row_ms": 10000, "shown_use": 10, "hidden_use": 1},
    "attendant": \{"step_ms": 1000, "change_ms": 5000, "carries": 2, "margin_ms": 20000},
    "colors": [
      \{"letter": "R", "name": "red", "rgb": [200, 0, 0], "full": 9000, "lengths": [210, 100, 8000]},
      \{"letter": "B", "name": "blue", "rgb": [0, 0, 200], "full": 7000, "lengths": [600, 5000, 7000]}
    ],
    "pattern": ["RBR", "RBB", "BBR"]
  }
  """

pub fn sample_job(repeats: Positive? = none) -> Job {
  job = Job.parse(sample_json)
  Job { ..job, queue: one_carpet(job.queue.carpets[0].pattern, repeats) }
}

pub fn one_carpet(take pattern: List<Text>, repeats: Positive? = none) -> Queue {
  Queue.new([Carpet { pattern, repeats }])
}

// A row takes a second, and 10 units from each bobbin. R1 lasts 100 rows, and R2 lasts 120.
pub const plain_json = """
  \{
    "loom": \{"row_ms": 1000, "shown_use": 10, "hidden_use": 2},
    "attendant": \{"step_ms": 1000, "change_ms": 10000, "carries": 3, "margin_ms": 20000},
    "colors": [
      \{"letter": "R", "name": "red", "rgb": [200, 0, 0], "full": 9000, "lengths": [1000, 1200, 50000]}
    ],
    "pattern": ["RRR"]
  }
  """

pub fn plain_job() -> Job { Job.parse(plain_json) }

pub const hall = `"name": "Hall", "pattern": ["RN"], "repeats": 100`
pub const stair = `{"name": "Stair", "pattern": ["NR", "NR", "RR"], "repeats": 50}`
pub const porch = `{"name": "Porch", "pattern": ["NN"], "repeats": 150}`

// A row takes a second. The three carpets end at rows 100, 250 and 400.
pub fn queue_json(following: [Str] = [stair, porch]) -> Text {
  queue = if following.is_empty() { "" } else { `, "queue": [` + following.join(", ") + "]" }
  """
    \{
      "loom": \{"row_ms": 1000, "shown_use": 10, "hidden_use": 2},
      "attendant": \{"step_ms": 1000, "change_ms": 10000, "carries": 3, "margin_ms": 20000},
      "colors": [
        \{"letter": "R", "name": "red", "rgb": [200, 0, 0], "full": 1000, "lengths": [1050, 2000]},
        \{"letter": "N", "name": "navy", "rgb": [0, 0, 200], "full": 1000, "lengths": [1500, 1300]}
      ],
      {hall}{queue}
    }
    """
}

pub fn queue_job() -> Job { Job.parse(queue_json()) }

// Returns one to four carpets in R and B, the last of which may be endless.
pub fn random_carpets(edit rng: random.Rng, columns: Size) -> List<Carpet> {
  var carpets = List.filled_by(1 + rng.below(4), _ => {
    pattern = List.filled_by(1 + rng.below(5), _ => {
      List.filled_by(columns, _ => if rng.below(2) == 0 { "R" } else { "B" }).join("")
    })

    Carpet { pattern, repeats: 1 + rng.below(8) }
  })

  if rng.below(3) == 0 { carpets[carpets.size - 1].repeats = none }
  carpets
}
