// Runs the view on the terminal, between the loom's log and the display's own files.
import extra/term_ui as ui
import ./app { App }
import ./carpets_file { write_carpets }
import ./changes_file { ChangesFile }
import ./job_file { reread_job }
import ./log_watch { LogWatch, Reading, poll_interval }
import ./own_files { OwnFiles }
import ./view
import ./walk_file { write_walk }

pub fn run_screen(folder: Path, edit state: App, edit own_files: OwnFiles) -> ui.Ending {
  // A disk may hang, and a screen that waits for it can't warn. Only a save and `r` have to wait.
  claim never uses files except [ChangesFile.save, write_walk, write_carpets, reread_job]

  own_files.begin(state)

  // After a panic it's better to end than to keep showing a forecast that has stopped moving.
  ui.run_without_undo(
    ui.Options { uses_mouse: false },
    (edit provider) => with ui.View = edit provider {
      if ui.every("poll", poll_interval) {
        follow_log(edit state, LogWatch.reading_at(Clock.monotonic()), ui.elapsed())
      }

      var has_new_job = false
      view.show(
        edit state,
        own_files.notices(),
        (edit current) => has_new_job = reread_job(folder, edit current),
        (current, record) => own_files.save_record(current, record),
      )

      if has_new_job { own_files.remember_carpets(state) }
      own_files.follow_walk(state)
    },
  )
}

// The loom won't wait for its log, so a failure is shown and the display carries on.
pub fn follow_log(edit state: App, reading: Reading, now: Duration) {
  claim match reading {
    :read(log) => state.log == log
    :failed(_) => state.warning(now) is some(:unreadable_log(_))
  }

  match reading {
    :read(log) => state.follow(log, now)
    :failed(reason) => state.lose_log(reason)
  }
}
