import ./samples { one_carpet, sample_job }

test "a change is one line, with the bobbin's name" {
  expect format(sample_job(), [Change { row: 27, bobbin: 4, leftover: 21 }])
    == "row,bobbin,leftover\n27,B2,21\n"
}

test "what's written reads back the same" (drawn: List<(RowCount, u8, Units)>) {
  changes = drawn.map(((row, bobbin, leftover)) => Change { row, bobbin: bobbin % 6, leftover })
  expect parse(sample_job(), format(sample_job(), changes)) == changes
}

test "every bobbin of a wide rack reads back as itself, though letters differ only in case" {
  var job = Job { ..sample_job(), queue: one_carpet(["R".repeat(120)]) }
  job.colors[1].letter = "r"
  for edit color in job.colors { color.lengths = List.filled(120, 9) }
  changes = List.filled_by(240, bobbin => Change { row: 1000, bobbin, leftover: 1234 })
  expect parse(job, format(job, changes)) == changes
}

test "a damaged line is refused by its number" {
  line = each("5,R1", "5,R4,0", "5,G1,0", "-5,R1,0", "5,R1,x", "5,R1,0,0", "1000000001,R1,0")
  expect parse(sample_job(), "row,bobbin,leftover\r\n1,R1,0\r\n\n{line}\n") fails BadLine {
    number: 4,
  }

  expect parse(sample_job(), each("", "1,R1,0\n")) fails BadLine { number: 1 }
}
