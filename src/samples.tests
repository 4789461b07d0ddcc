// Small jobs that the tests share.
import ./job { Job }

// R1 uses 10, 10 and 1 units in the pattern's three rows, and B1 uses 1, 1 and 10.
pub const sample_json = """
  \{
    "loom": \{"row_ms": 10000, "shown_use": 10, "hidden_use": 1},
    "attendant": \{"step_ms": 1000, "change_ms": 5000, "carries": 2, "margin_ms": 20000},
    "colors": [
      \{"letter": "R", "name": "red", "rgb": [200, 0, 0], "full": 9000, "lengths": [210, 100, 8000]},
      \{"letter": "B", "name": "blue", "rgb": [0, 0, 200], "full": 7000, "lengths": [600, 5000, 7000]}
    ],
    "pattern": ["RBR", "RBB", "BBR"]
  }
  """

pub fn sample_job() -> Job { Job.parse(sample_json) }

// A row takes a second, and 10 units from each bobbin. R1 lasts 100 rows, and R2 lasts 120.
pub const plain_json = """
  \{
    "loom": \{"row_ms": 1000, "shown_use": 10, "hidden_use": 2},
    "attendant": \{"step_ms": 1000, "change_ms": 10000, "carries": 3, "margin_ms": 20000},
    "colors": [
      \{"letter": "R", "name": "red", "rgb": [200, 0, 0], "full": 9000, "lengths": [1000, 1200, 50000]}
    ],
    "pattern": ["RRR"]
  }
  """

pub fn plain_job() -> Job { Job.parse(plain_json) }
