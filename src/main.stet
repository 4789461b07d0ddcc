// bobbins FOLDER
//
// Shows which bobbins of a carpet loom run out next, until the user quits.
import cli
import io
import screen_io { ScreenIo }
import system
import tasks
import terminal
import extra/term_ui as ui
import ./app { App }
import ./carpets_file { CarpetsFile, write_carpets }
import ./changes_csv
import ./changes_file { ChangesFile }
import ./job { InvalidJob }
import ./job_file { read_job }
import ./log_file { LogFile, log_path }
import ./log_watch { LatestReading, LogWatch }
import ./own_files { OwnFiles }
import ./rack { Rack }
import ./screen { follow_log, run_screen }
import ./walk_file { WalkFile, write_walk }

// Forecasts when each bobbin of a carpet loom will empty. FOLDER holds job.json and the loom's
// woven.log. The changes that you acknowledge are kept there in changes.csv, a round that's under
// way in walk.json, and the carpets that were last taken in carpets.json.
data Options { folder: cli.File }

Options is cli.Cli { folder as "FOLDER" }

// How long the program has to finish after a signal such as SIGTERM.
const time_to_stop = 5s

type Failure { message: LogLine }

// Nothing else writes a file, so the job and the loom's log are never touched.
claim never uses files except [files.read, io.lock, ChangesFile.save, write_walk, write_carpets]

// No record is saved that would bring back a walk on the disk.
claim before ChangesFile.save(_, _, changes) {
  last WalkFile.prepare_for(_, _, _, record) returned _ and record == changes
}

// The screen never starts on a job that alters a woven row of the carpets that are remembered.
claim before run_screen(_, state, _) {
  last CarpetsFile.check_past(_, checked) returned _ and checked == state.rack
}

fn refuse_start(reason: Str) -> never { fail Failure { message: "{system.unquoted_line(reason)}" } }

fn load(folder: Path) -> (Rack, ChangesFile) {
  // The next save would erase any change that's left out.
  claim if succeeds {
    every changes_csv.parse(_, _) returned changes { result.0.changes == changes }
  }

  job = read_job(folder) catch InvalidJob(invalid) { refuse_start("job.json: {invalid.reason}") }

  var rack = Rack.new(job)
  file = ChangesFile.open(folder)
  saved = file.text else return (rack, file)
  changes = changes_csv.parse(rack.job, saved) catch line {
    refuse_start("changes.csv: line {line.number} isn't valid for this job")
  }

  for change in changes { rack.add_change(change) }
  (rack, file)
}

fn run(folder: Path) -> ui.Ending {
  // Once either of two displays had saved a change, the other couldn't.
  _lock = io.lock("{folder}/", 0s) catch io.Error { reason: :busy, .. } {
    refuse_start("another display is using that folder")
  }

  (loaded, changes) = load(folder)
  var state = App.new(loaded), log = LogFile.new(log_path(folder))
  reading = log_watch.take_reading(edit log)
  follow_log(edit state, reading, 0s)

  carpets = CarpetsFile.new(folder)
  carpets.check_past(state.rack) catch objection { refuse_start(objection.reason) }
  walks = WalkFile.open(folder, state.rack)
  if walks.ought_to_hold is some(walk) { state.resume(walk) }
  state.select_most_urgent()

  var own_files = OwnFiles.new(changes, walks, carpets)
  (ending, received) = terminal.full_screen(time_to_stop, console => with ScreenIo = console.io() {
    with LogWatch = LatestReading { reading, taken_at: Clock.monotonic() } {
      tasks.cancel_when(
        () => run_screen(folder, edit state, edit own_files),
        () => log_watch.keep_reading(log),
      )
    }
  }) catch e {
    fail Failure { message: "can't use the terminal: {e}" }
  }

  // If a signal stopped the program, it exits by that signal once main has returned.
  if received is some(signal) { Signals.exit_with_signal(signal) }
  ending
}

fn main() -> u8 {
  options = cli.read<Options>("bobbins") catch e { return cli.report(e) }
  ending = run(options.folder.path()) catch e {
    return match e {
      Failure(failure) => io.report(1, "bobbins: {failure.message}")
      io.Error(error) => io.report(1, "bobbins: {error}")
    }
  }

  match ending {
    :quit => 0
    :interrupted => 130  // as a shell reports Ctrl-C
  }
}
