fn log_of(text: Str) -> LoomLog {
  var log = LoomLog.new()
  log.push(text)
  log
}

test "the count survives lines that are lost, repeated or out of order" {
  log = log_of("row 1\r\nrow 1\n\nrow 7\nrow 3\n")
  expect log.highest_row == 7 and log.latest_row == 3 and log.bad_line is none
}

test "a stop lasts until a start or a new row" {
  expect not log_of(each("", "row 1\nstop\n", "row 1\nstop\nrow 1\n")).is_running
  expect not log_of("row 2\nstop\nrow 1\n").is_running
  expect log_of(each("row 1\n", "stop\nstart\n", "row 1\nstop\nrow 2\n")).is_running
  expect log_of("row 1\nstop\nstart\nstop\n").highest_row == 1
}

test "a line that's still being written doesn't count" {
  expect log_of("row 9\nrow 1").latest_row == 9
}

test "it makes no difference where the log is cut into pieces" {
  text = "row 9\r\nstop\nwhat\nrow 123\nstop\n?\n"
  at = each(0..=text.size)
  var log = log_of(text[..at])
  log.push(text[at..])
  expect log == log_of(text)
}

test "a line that makes no sense is remembered until the next row" {
  line = each("row", "row -1", "row 2x", "row 1000000001", "row 99999999999999999999", "halt")
  expect log_of("row 1\n{line}\nstop\n").bad_line == 2
  expect log_of("row 1\n{line}\nstart\n").bad_line == 2
  expect log_of("row 1\n{line}\n").highest_row == 1
  expect log_of("row 1\n{line}\nrow 3\n").bad_line is none
}

test "a new file drops the old one's unfinished line, and keeps its rows" {
  var log = log_of("row 50\nrow 5")
  log.start_over()
  log.push("1\n")
  expect log.highest_row == 50 and log.latest_row == 0 and log.bad_line == 1
}
