// The text of changes.csv, which people and spreadsheets can read. changes_file keeps it on disk.
import ./job { Job, RowCount, Units }
import ./rack { Change }

const header = "row,bobbin,leftover"

pub data BadLine { number: Size }

pub fn format(job: Job, changes: [Change]) -> Text {
  var text = "{header}\n"
  for change in changes {
    text.add("{change.row},{job.name_of(change.bobbin)},{change.leftover}\n")
  }

  text
}

// No line is skipped for being damaged, since the next save would erase it.
pub fn parse(job: Job, text: Str) -> List<Change> {
  lines = text.lines()
  if lines.first() != header { fail BadLine { number: 1 } }

  var changes = List<Change>()
  for index in 1..lines.size {
    if lines[index].is_blank() { continue }
    changes.push(parse_line(job, lines[index]) else fail BadLine { number: index + 1 })
  }

  changes
}

fn parse_line(job: Job, line: Str) -> Change? {
  [row, name, leftover] = line.split(',').list() else return none
  Change {
    row: try RowCount.of(try row.parse_digits(10)),
    bobbin: try job.bobbin_named(name),
    leftover: try Units.of(try leftover.parse_digits(10)),
  }
}
