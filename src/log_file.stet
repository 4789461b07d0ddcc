// Follows the loom's log on the disk.
import io
import ./loom_log { LoomLog }

pub type LogFile {
  path: Path,
  pub readonly log: LoomLog,
  bytes_read: Size = 0,
  last_seen: io.Stat? = none,
}

pub fn LogFile.new(take path: Path) -> LogFile { LogFile { path, log: LoomLog.new() } }

// Reads what has been added since the last call, or all of a file that has been cut or replaced.
pub fn LogFile.catch_up(edit self) {
  file = io.open(@path)
  stat = file.stat()
  if @last_seen == some(stat) { return }
  if @last_seen is some(before) and not (stat.is_same_file(before) and stat.size > before.size) {
    @log.start_over()
    @bytes_read = 0
  }

  file.read_with(at: @bytes_read, bytes => {
    @log.push(bytes)
    @bytes_read += bytes.size
  })

  @last_seen = stat
}
