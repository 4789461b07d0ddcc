import ./samples { queue_job, queue_json, sample_job, sample_json }

// Returns why the sample is refused once a part of it is replaced.
fn refusal(part: Str, replacement: Str, sample: Str = sample_json) -> Text {
  _ = Job.parse(sample.replace(part, replacement)) catch e { return e.reason }
  "accepted"
}

test "a job has a bobbin of each color for each column" {
  job = sample_job()
  expect List.filled_by(job.bobbin_count(), bobbin => job.name_of(bobbin)).join(" ")
    == "R1 R2 R3 B1 B2 B3"
  expect job.queue.total_rows() is none
  expect Job.parse(sample_json.replace(`"pattern"`, `"repeats": 4, "pattern"`)).queue.total_rows()
    == 12
}

test "the margin is 2 minutes and the gathering 10, unless they're set" {
  attendant = Job.parse(sample_json.replace(`, "margin_ms": 20000`, "")).attendant
  expect attendant.margin_ms == 120_000 and attendant.gather_ms == 600_000
}

test "a bobbin is found by its name" {
  job = sample_job()
  bobbin = each(0..6)
  expect job.bobbin_named(job.name_of(bobbin)) == bobbin
  expect job.bobbin_named(each("", "R", "R0", "R4", "G1", "R-1", "Ré", "é1")) is none
}

test "a pattern that doesn't fit the rack is refused" {
  expect refusal(`"RBR", "RBB", "BBR"`, "") == "the pattern is empty"
  expect refusal(`"RBB"`, `"RB"`) == "pattern row 2 needs 3 columns, and has 2"
  expect refusal(`"RBB"`, `"RBG"`) == "pattern row 2, column 3, isn't the letter of a color"
  expect refusal("210, ", "") == "color R needs 3 lengths, and has 2"
  expect refusal(`"letter": "B"`, `"letter": "R"`) == "two colors have the letter R"
}

test "a number that's out of range or a misspelled setting is refused by name" {
  expect refusal("210", each("-1", "2.5", "1000000001")).contains("colors[0].lengths[0]")
  expect refusal(`"row_ms": 10000`, `"row_ms": 0`).contains("row_ms")
  expect refusal(`"change_ms": 5000`, `"change_ms": 0`).contains("change_ms")
  expect refusal(`"carries": 2`, `"carries": 0`).contains("carries")
  expect refusal(`"letter": "B"`, `"letter": "1"`).contains("must be one letter")
  expect refusal("margin_ms", "margin").contains("margin")
}

test "a job's own carpet comes first, and then its queue" {
  expect queue_job().queue.carpets == [
    Carpet { name: "Hall", pattern: ["RN"], repeats: 100 },
    Carpet { name: "Stair", pattern: ["NR", "NR", "RR"], repeats: 50 },
    Carpet { name: "Porch", pattern: ["NN"], repeats: 150 },
  ]
  expect Job.parse(sample_json.replace(`"pattern"`, `"queue": [], "pattern"`)) == sample_job()
}

test "a bad carpet is refused with its place and the reason" {
  (part, replacement, reason) = each(
    (`, "repeats": 50`, "", "carpet 2: only the last carpet may leave out repeats"),
    (`"NR", "NR", "RR"`, "", "carpet 2: the pattern is empty"),
    (`"RR"`, `"NRR"`, "carpet 2: pattern row 3 needs 2 columns, and has 3"),
    (`"RR"`, `"NX"`, "carpet 2: pattern row 3, column 2, isn't the letter of a color"),
    (`"NN"`, `"NNN"`, "carpet 3: pattern row 1 needs 2 columns, and has 3"),
    (`, "repeats": 100`, "", "carpet 1: only the last carpet may leave out repeats"),
    (`"RN"`, `"RNN"`, "carpet 1: color R needs 3 lengths, and has 2"),
    (`, "repeats": 150`, "", "accepted"),
  )

  expect refusal(part, replacement, queue_json()) == reason
}

test "so is one with a field that's out of range, misspelled or missing" {
  (part, replacement, place, field) = each(
    (`"repeats": 100`, `"repeats": 0`, 1, "repeats"),
    (`"Hall"`, "7", 1, "name"),
    (`"pattern": ["RN"],`, "", 1, "pattern"),
    (`"repeats": 50`, `"repeats": 0`, 2, "repeats"),
    (`"repeats": 150`, `"repeat": 150`, 3, "repeat"),
    (`"repeats": 150`, `"queue": []`, 3, "queue"),
    (`"pattern": ["NN"],`, "", 3, "pattern"),
  )

  reason = refusal(part, replacement, queue_json())
  expect reason.starts_with("carpet {place}: ") and reason.contains(field)
  expect not refusal(`"pattern"`, `"repeats": 0, "pattern"`).contains("carpet")
}
