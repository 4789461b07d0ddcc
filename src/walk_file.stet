// Keeps the walk that's under way on the disk. When there's none, there's no file.
import file_details
import io
import json
import ./forecast { Walk, is_under_way_on }
import ./job { Job }
import ./notice { Notice }
import ./rack { Change, Rack }
import ./saved_walk { Flaw, SavedBobbin, SavedWalk }

pub type WalkFile {
  folder: Path,
  // The walk that the file ought to have, and that walk as it's written.
  pub readonly walk: Walk? = none,
  contents: SavedWalk? = none,
  is_behind: Bool = false,
  // The bobbins that the file may have. A save that failed may have left the old ones or the new.
  listed: List<SavedBobbin> = [],
  // Those of them that only the record of changes keeps off the walk.
  released: List<SavedBobbin> = [],
  flaw: Flaw? = none,
  failure: Text? = none,
}

fn walk_path(folder: Path) -> Path { "{folder}/walk.json" }

// Nothing is written yet, so a walk is only dropped by a display that gets as far as saying so.
pub fn WalkFile.open(take folder: Path, rack: Rack) -> WalkFile {
  claim if result.walk is some(walk) { is_under_way_on(rack, walk) }

  saved = read_walk(folder) catch e {
    if e is io.Error(error) and error.reason is :missing { return WalkFile { folder } }
    return WalkFile { folder, is_behind: true, flaw: :damaged }
  }

  var file = WalkFile { folder, listed: saved.bobbins }
  file.walk = saved.resume(rack) catch flaw {
    file.flaw = flaw
    none
  }

  file.contents = file.walk.map(walk => SavedWalk.new(rack, walk))
  file.is_behind = file.contents != saved
  file.find_released(rack)
  file
}

fn read_walk(folder: Path) -> SavedWalk {
  json.decode_strict<SavedWalk>(file_details.open_regular_file(walk_path(folder)).read_all())
}

// Call this after anything that may have changed the walk or the record.
pub fn WalkFile.follow(edit self, rack: Rack, walk: Walk?) {
  // A new walk is always saved, and nothing else makes the screen wait for the disk.
  claim if walk == old @walk { write_walk never called } else { write_walk called }
  claim @walk == walk

  if walk != @walk {
    if walk is not none { @flaw = none }
    @walk = walk
    @contents = walk.map(current => SavedWalk.new(rack, current))
    if @contents is some(saved) { @listed.extend(saved.bobbins) }
    @is_behind = true
    @catch_up() catch _ {}  // The walk goes on, and `notices` has the failure.
  }

  @find_released(rack)
}

fn WalkFile.find_released(edit self, rack: Rack) {
  @released = if @is_behind {
    @listed.filter(saved => not saved.is_waiting(rack.job, rack.changes))
  } else {
    []
  }
}

// Call this before saving a record. It fails only if the file can't be brought up to date, and the
// new record would put a bobbin back on the walk that it has, as taking back a change can.
pub fn WalkFile.prepare_for(edit self, job: Job, record: [Change]) {
  claim if succeeds and @is_behind { @released.all(saved => not saved.is_waiting(job, record)) }

  @catch_up() catch e {
    if @released.any(saved => saved.is_waiting(job, record)) { fail e }
  }
}

pub fn WalkFile.catch_up(edit self) {
  claim if old @is_behind and not @is_behind { write_walk returned _ }
  claim (@failure is not none) == fails or not old @is_behind

  if not @is_behind { return }
  write_walk(@folder, @contents) catch e {
    @failure = "{e}"
    fail e
  }

  (@is_behind, @failure) = (false, none)
  @listed = if @contents is some(saved) { saved.bobbins } else { [] }
}

pub fn write_walk(folder: Path, contents: SavedWalk?) {
  claim never uses files except [io.save, io.remove]
  claim before io.save(path, _, durable) { path == walk_path(folder) and durable }
  claim before io.remove(path, durable) { path == walk_path(folder) and durable }
  claim if succeeds {
    if contents is none { io.remove returned _ } else { io.save returned _ }
  }

  match contents {
    some(saved) => io.save(walk_path(folder), json.encode(saved))
    none => io.remove(walk_path(folder))
  }
}

pub fn WalkFile.notices(self) -> List<Notice> {
  var notices = List<Notice>()
  if @flaw is some(flaw) { notices.push(:walk_dropped(flaw)) }
  if @failure is some(reason) {
    notices.push(if @walk is none { :walk_end_not_saved(reason) } else { :walk_not_saved(reason) })
  }

  notices
}
