// Reads the loom's log as it grows. Its lines are `row N`, `stop` and `start`. N is the total woven
// so far, so a line that's lost or repeated can't put the count out.
import ./job { RowCount }

pub type LoomLog {
  pub readonly latest_row: RowCount = 0,
  pub readonly highest_row: RowCount = 0,
  pub readonly is_running: Bool = false,
  // A line that made no sense. It may have been a row, so it matters until the next row is read.
  pub readonly bad_line: Size? = none,
  line_count: Size = 0,
  unfinished_line: List<u8> = [],
}
  claim @latest_row <= @highest_row
  claim every method { @highest_row >= old @highest_row }

pub fn LoomLog.new() -> LoomLog { LoomLog {} }

// A line counts once its newline has come, since `row 12` may be the start of `row 123`.
pub fn LoomLog.push(edit self, bytes: [u8]) {
  claim if not bytes.has('\n') { @highest_row == old @highest_row }

  for byte in bytes {
    if byte == '\n' {
      @read_line(replace(edit @unfinished_line, []).trim())
    } else {
      @unfinished_line.push(byte)
    }
  }
}

fn LoomLog.read_line(edit self, line: [u8]) {
  // Stopping, starting and nonsense weave nothing, and a total that's repeated adds nothing.
  claim @highest_row == max(old @highest_row, parse_row(line) else 0)
  claim if parse_row(line) is some(row) { @latest_row == row and @bad_line is none }

  @line_count += 1
  if line == "stop" {
    @is_running = false
  } else if line == "start" {
    @is_running = true
  } else if parse_row(line) is some(row) {
    if row > @latest_row { @is_running = true }
    (@latest_row, @highest_row, @bad_line) = (row, max(@highest_row, row), none)
  } else if not line.is_empty() {
    @bad_line = @line_count
  }
}

fn parse_row(line: [u8]) -> RowCount? {
  claim if result is not none { line.starts_with("row ") }

  digits = try line.strip_prefix("row ")
  RowCount.of(try digits.parse_digits(10))
}

// A line that has been begun may be news that a stopped loom has started.
pub fn LoomLog.expects_more(self) -> Bool { @is_running or not @unfinished_line.trim().is_empty() }

// Prepares to read a new file from its top. The rows that the old one told of are still woven.
pub fn LoomLog.start_over(edit self) { self = LoomLog { highest_row: @highest_row } }
