// Follows the loom's log on the disk.
import file_details
import io
import ./loom_log { LoomLog }

// This is enough for many lines, whose totals a different log is most unlikely to share.
const bytes_to_remember = 256

pub type LogFile {
  path: Path,
  pub readonly log: LoomLog,
  bytes_read: Size = 0,
  last_bytes: List<u8> = [],
  last_seen: io.Stat? = none,
}

pub fn log_path(folder: Path) -> Path { "{folder}/woven.log" }

pub fn LogFile.new(take path: Path) -> LogFile { LogFile { path, log: LoomLog.new() } }

// Reads what has been added since the last call, or all of a file that has been cut or replaced.
pub fn LogFile.catch_up(edit self) {
  file = file_details.open_regular_file(@path)
  stat = file.stat()
  if @last_seen == some(stat) { return }
  if not @has_only_grown(file, stat) {
    @log.start_over()
    (@bytes_read, @last_bytes, @last_seen) = (0, [], none)
  }

  file.read_with(at: @bytes_read, bytes => {
    @log.push(bytes)
    @bytes_read += bytes.size
    recent = @last_bytes + bytes.last_items(bytes_to_remember)
    @last_bytes = copy recent.last_items(bytes_to_remember)
  })

  @last_seen = stat
}

// A log that's rewritten in place is still the same file, and so may one seem that's removed and
// made again. Reading on from its middle could join two half lines into a row that was never woven.
fn LogFile.has_only_grown(self, file: io.File, stat: io.Stat) -> Bool {
  @last_seen is some(before)
    and stat.is_same_file(before)
    and stat.size > before.size
    and file.read_exact(@bytes_read - @last_bytes.size, @last_bytes.size) == @last_bytes
}
