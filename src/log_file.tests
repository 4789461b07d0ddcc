import system { FakeDisk }

with Fs, Disk, FileInfo, FileControl = FakeDisk.new()

// A new file is renamed over the log.
fn replace_log(text: Str) { io.save("woven.log", text) }

// The log stays the same file, as it does when it's opened with a shell's `>`.
fn rewrite_log(text: Str) {
  file = io.open_to_write("woven.log")
  file.resize(0)
  file.write_at(0, text)
}

fn following(text: Str) -> LogFile {
  replace_log(text)
  var file = LogFile.new("woven.log")
  file.catch_up()
  file
}

test "a log that's replaced by a longer one is read from its top" {
  // The two differ only near the top, far from where the reading had got to.
  idle = "stop\n".repeat(100)
  var file = following("row 3\n{idle}")
  replace_log("row 8\n{idle}stop\n")
  file.catch_up()
  expect file.log.latest_row == 8
}

test "a log that's rewritten in place isn't joined to the old one's unfinished line" {
  var file = following("row 4\nrow 5")
  rewrite_log("start\nrow 60\n")
  file.catch_up()
  expect file.log.highest_row == 60
}

test "a log that's changed without growing is read from its top" {
  idle = "stop\n".repeat(100)
  var file = following("row 3\n{idle}")
  Fs.time += 1_000_000_000
  rewrite_log("row 8\n{idle}")
  file.catch_up()
  expect file.log.latest_row == 8
}

test "a log that only grows isn't read again" {
  idle = "stop\n".repeat(100)
  var file = following("row 3\n{idle}")

  // Only a reader that went back to the top could see this.
  io.open_to_write("woven.log").write_at(0, "row 9")
  for _ in 0..2 {
    io.open_to_write("woven.log").add("start\n")
    file.catch_up()
    expect file.log.latest_row == 3 and file.log.is_running
  }
}

test "a named pipe is refused, since reading it could wait for ever" {
  file_details.make_pipe("woven.log", 0o600)
  var file = LogFile.new("woven.log")
  expect file.catch_up() fails io.Error { reason: :not_file, .. }
}

table Piece | text: Str {
  row_start | "row 1"
  digit     | "2"
  line_end  | "\n"
  low_row   | "row 7\n"
  high_row  | "row 30\n"
  stop      | "stop\n"
  start     | "start\n"
}

type Pieces = List<Piece> where it.size <= 3
type Edit = add | replace | rewrite
data Step { edit_kind: Edit, pieces: Pieces, is_polled: Bool }
type Steps = List<Step> where it.size <= 12

test "whatever is done to the file, following it is the same as reading it afresh" (steps: Steps) {
  var file = following(""), text = "", highest_seen = 0
  for step in steps {
    Fs.time += 1_000_000_000
    written = step.pieces.map(piece => piece.text).join("")
    text = if step.edit_kind is :add { text + written } else { written }
    match step.edit_kind {
      :add => io.open_to_write("woven.log").add(written)
      :replace => replace_log(written)
      :rewrite => rewrite_log(written)
    }

    if not step.is_polled { continue }
    file.catch_up()
    var fresh = LoomLog.new()
    fresh.push(text)
    highest_seen = max(highest_seen, fresh.highest_row)
    expect file.log.highest_row == highest_seen and file.log.latest_row == fresh.latest_row
    expect file.log.is_running == fresh.is_running and file.log.bad_line == fresh.bad_line
  }
}

test "a read that fails part of the way loses no line and repeats none" {
  var file = following("row 1\nro"), fresh = LoomLog.new()
  added = "w 2\n" + "stop\n".repeat(30_000) + "row 3\n?\nstart\n"
  io.open_to_write("woven.log").add(added)
  simulate(() => file.catch_up() catch _ {})
  file.catch_up()
  fresh.push("row 1\nro{added}")
  expect file.log == fresh
}
