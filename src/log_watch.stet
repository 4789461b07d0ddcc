// Reads the log in a task of its own, so that a disk that hangs can't hold up the screen.
import cores
import tasks
import ./log_file { LogFile }
import ./loom_log { LoomLog }

pub const poll_interval = 125ms

// How long the disk may take to answer before the log counts as unreadable.
const patience = 3s

pub type Reading = read(LoomLog) | failed(Text)

pub shared port LogWatch = LatestReading { post, reading_at }

pub data LatestReading { reading: Reading, taken_at: MonotonicTime }

pub fn LatestReading.post(edit self, take reading: Reading, now: MonotonicTime) {
  self = LatestReading { reading, taken_at: now }
}

pub fn LatestReading.reading_at(self, now: MonotonicTime) -> Reading {
  // An old reading is never passed off as the present one.
  claim if now - @taken_at <= 3s { result == @reading } else { result is :failed(_) }

  if now - @taken_at > patience { :failed("its disk isn't answering") } else { @reading }
}

pub fn take_reading(edit file: LogFile) -> Reading {
  claim if LogFile.catch_up returned _ { result == :read(file.log) } else { result is :failed(_) }

  file.catch_up() catch e { return :failed("{e}") }
  :read(file.log)
}

// Runs until it's canceled. A read has no time limit, since each that's given up keeps a thread.
pub fn keep_reading(first: LogFile) {
  var file = copy first
  while tasks.sleep(poll_interval) is :woke {
    (caught_up, reading) = cores.without_blocking(() => {
      var next = copy file
      taken = take_reading(edit next)
      (next, taken)
    }) catch cores.Interrupted(_) {
      return
    }

    file = caught_up
    LogWatch.post(reading, Clock.monotonic())
  }
}
