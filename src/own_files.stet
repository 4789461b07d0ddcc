// The three files that the display writes, and how the screen keeps them in step with its state.
import ./app { App }
import ./carpets_file { CarpetsFile }
import ./changes_file { ChangesFile }
import ./notice { Notice }
import ./rack { Change }
import ./walk_file { WalkFile }

pub type OwnFiles { changes: ChangesFile, walk: WalkFile, carpets: CarpetsFile }

pub fn OwnFiles.new(
  take changes: ChangesFile,
  take walk: WalkFile,
  take carpets: CarpetsFile,
) -> OwnFiles {
  OwnFiles { changes, walk, carpets }
}

// Nothing is written until this is called, since only a screen can say what went wrong.
pub fn OwnFiles.begin(edit self, state: App) {
  @walk.catch_up(state.rack, state.walk) catch _ {}  // `notices` has the failure.
  @remember_carpets(state)
}

// Call this when a job has been taken.
pub fn OwnFiles.remember_carpets(edit self, state: App) { @carpets.remember(state.rack.job.queue) }

// Call this after each frame, since any key may have started, shortened or ended the walk.
pub fn OwnFiles.follow_walk(edit self, state: App) { @walk.follow(state.rack, state.walk) }

// `record` is all of the changes, as they're to be if this works.
pub fn OwnFiles.save_record(edit self, state: App, record: [Change]) {
  @walk.prepare_for(state.rack, state.walk, record)
  @changes.save(state.rack.job, record)
}

pub fn OwnFiles.notices(self) -> List<Notice> {
  @changes.notices() + @walk.notices() + @carpets.notices()
}
