// Reads job.json from the disk, at the start and at each `r`.
import io
import ./app { App }
import ./job { InvalidJob, Job, fits_rack }
import ./log_file { LogFile, log_path }
import ./log_watch

pub fn read_job(folder: Path) -> Job {
  claim if succeeds { fits_rack(result) }

  Job.parse(io.read("{folder}/job.json"))
}

// Offers the job to the display, as `r` does. Returns whether it was taken.
pub fn reread_job(folder: Path, edit state: App) -> Bool {
  claim never uses files except [files.read]
  claim state.walk == old state.walk and state.rack.changes == old state.rack.changes

  // A job is only checked against the total of a log that has just been read.
  claim before App.offer_job(_, _, logged) {
    last log_watch.take_reading(_) returned :read(log) and logged == log.highest_row
  }

  claim after read_job(_) returned _ { log_watch.take_reading called }
  claim after log_watch.take_reading(_) returned :read(_) { App.offer_job called }
  claim result == (App.offer_job returned true)
  claim if log_watch.take_reading returned :failed(_) {
    state.verdict is some(:refused(:unreadable_log(_))) and state.rack == old state.rack
  }

  job = read_job(folder) catch e {
    state.refuse_job(:invalid(match e {
      InvalidJob(invalid) => invalid.reason
      io.Error(error) => "{error}"
    }))

    return false
  }

  // After a wait for the disk, the screen's count may be well behind the loom's.
  var file = LogFile.new(log_path(folder))
  match log_watch.take_reading(edit file) {
    :read(log) => state.offer_job(job, log.highest_row)
    :failed(reason) => {
      state.refuse_job(:unreadable_log(reason))
      false
    }
  }
}
