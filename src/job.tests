import ./samples { sample_job, sample_json }

// Returns why the sample is refused once a part of it is replaced.
fn refusal(part: Str, replacement: Str) -> Text {
  _ = Job.parse(sample_json.replace(part, replacement)) catch e { return e.reason }
  "accepted"
}

test "a job has a bobbin of each color for each column" {
  job = sample_job()
  expect List.filled_by(job.bobbin_count(), bobbin => job.name_of(bobbin)).join(" ")
    == "R1 R2 R3 B1 B2 B3"
  expect job.queue.total_rows() is none
  expect Job.parse(sample_json.replace(`"pattern"`, `"repeats": 4, "pattern"`)).queue.total_rows()
    == 12
}

test "the margin is 2 minutes and the gathering 10, unless they're set" {
  attendant = Job.parse(sample_json.replace(`, "margin_ms": 20000`, "")).attendant
  expect attendant.margin_ms == 120_000 and attendant.gather_ms == 600_000
}

test "a bobbin is found by its name" {
  job = sample_job()
  bobbin = each(0..6)
  expect job.bobbin_named(job.name_of(bobbin)) == bobbin
  expect job.bobbin_named(each("", "R", "R0", "R4", "G1", "R-1", "Ré", "é1")) is none
}

test "a pattern that doesn't fit the rack is refused" {
  expect refusal(`"RBR", "RBB", "BBR"`, "") == "the pattern is empty"
  expect refusal(`"RBB"`, `"RB"`) == "pattern row 2 needs 3 columns, and has 2"
  expect refusal(`"RBB"`, `"RBG"`) == "pattern row 2, column 3, isn't the letter of a color"
  expect refusal("210, ", "") == "color R needs 3 lengths, and has 2"
  expect refusal(`"letter": "B"`, `"letter": "R"`) == "two colors have the letter R"
}

test "a number that's out of range or a misspelled setting is refused by name" {
  expect refusal("210", each("-1", "2.5", "1000000001")).contains("colors[0].lengths[0]")
  expect refusal(`"row_ms": 10000`, `"row_ms": 0`).contains("row_ms")
  expect refusal(`"change_ms": 5000`, `"change_ms": 0`).contains("change_ms")
  expect refusal(`"carries": 2`, `"carries": 0`).contains("carries")
  expect refusal(`"letter": "B"`, `"letter": "1"`).contains("must be one letter")
  expect refusal("margin_ms", "margin").contains("margin")
}
