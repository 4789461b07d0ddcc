// Keeps the walk that's under way on the disk. When there's none, there's no file.
//
// OwnFiles calls `catch_up` as the screen starts, `follow` after each frame, and `prepare_for`
// before each save of the record. All are given the present rack and walk, so any order is safe.
import file_details
import io
import json
import ./forecast { Walk, is_under_way_on }
import ./notice { Notice }
import ./rack { Change, Rack }
import ./saved_walk { Flaw, SavedBobbin, SavedWalk }

pub type WalkFile {
  folder: Path,
  // The file is behind until a write of this walk has worked.
  pub readonly ought_to_hold: Walk? = none,
  is_behind: Bool = false,
  // Every bobbin that a restart may find in it. A failed write may leave the old or the new.
  may_hold: Set<SavedBobbin> = Set(),
  // Why the walk that was found at the start was dropped, and why the latest write failed.
  flaw: Flaw? = none,
  failure: Text? = none,
}

fn walk_path(folder: Path) -> Path { "{folder}/walk.json" }

// Nothing is written yet, so a walk is only dropped by a display that gets as far as saying so.
pub fn WalkFile.open(take folder: Path, rack: Rack) -> WalkFile {
  claim if result.ought_to_hold is some(walk) { is_under_way_on(rack, walk) }

  saved = read_walk(folder) catch e {
    if e is io.Error(error) and error.reason is :missing { return WalkFile { folder } }
    return WalkFile { folder, is_behind: true, flaw: :damaged }
  }

  may_hold = Set.of(saved.bobbins)
  walk = saved.resume(rack) catch flaw {
    return WalkFile { folder, is_behind: true, may_hold, flaw }
  }

  WalkFile { folder, ought_to_hold: walk, is_behind: as_saved(rack, walk) != saved, may_hold }
}

fn as_saved(rack: Rack, walk: Walk?) -> SavedWalk? {
  walk.map(current => SavedWalk.new(rack, current))
}

fn read_walk(folder: Path) -> SavedWalk {
  json.decode_strict<SavedWalk>(file_details.open_regular_file(walk_path(folder)).read_all())
}

// Writes the file, unless it's known to hold this walk already.
pub fn WalkFile.catch_up(edit self, rack: Rack, walk: Walk?) {
  claim @ought_to_hold == walk
  claim if old @is_behind or walk != old @ought_to_hold {
    write_walk called and (@is_behind or write_walk returned _) and (@failure is not none) == fails
  } else {
    write_walk never called
  }

  if walk != @ought_to_hold {
    (@ought_to_hold, @is_behind) = (walk, true)
    if walk is not none { @flaw = none }
  }

  if not @is_behind { return }
  contents = as_saved(rack, walk)
  bobbins = contents?.bobbins else []
  write_walk(@folder, contents) catch e {
    @may_hold.extend(bobbins)
    @failure = "{e}"
    fail e
  }

  (@is_behind, @may_hold, @failure) = (false, Set.of(bobbins), none)
}

// Unlike `catch_up`, this doesn't try again after a write that failed.
pub fn WalkFile.follow(edit self, rack: Rack, walk: Walk?) {
  // A new walk is always saved, and nothing else makes the screen wait for the disk.
  claim if walk == old @ought_to_hold { write_walk never called } else { write_walk called }
  claim @ought_to_hold == walk

  if walk == @ought_to_hold { return }
  @catch_up(rack, walk) catch _ {}  // The walk goes on, and `notices` has the failure.
}

// `record` is about to replace the rack's. This fails only if the file can't be brought up to date,
// and that record would put a bobbin back on a walk that it may hold, as taking back a change can.
pub fn WalkFile.prepare_for(edit self, rack: Rack, walk: Walk?, record: [Change]) {
  claim if succeeds and @is_behind {
    every saved in @may_hold {
      saved.is_waiting(rack.job, rack.changes) or not saved.is_waiting(rack.job, record)
    }
  }

  @catch_up(rack, walk) catch e {
    if @may_hold.any(saved => is_brought_back(saved, rack, record)) { fail e }
  }
}

fn is_brought_back(saved: SavedBobbin, rack: Rack, record: [Change]) -> Bool {
  not saved.is_waiting(rack.job, rack.changes) and saved.is_waiting(rack.job, record)
}

pub fn write_walk(folder: Path, contents: SavedWalk?) {
  claim never uses files except [io.save, io.remove]
  claim before io.save(path, _, durable) { path == walk_path(folder) and durable }
  claim before io.remove(path, durable) { path == walk_path(folder) and durable }
  claim if succeeds {
    if contents is none { io.remove returned _ } else { io.save returned _ }
  }

  match contents {
    some(saved) => io.save(walk_path(folder), json.encode(saved))
    none => io.remove(walk_path(folder))
  }
}

pub fn WalkFile.notices(self) -> List<Notice> {
  var notices = List<Notice>()
  if @flaw is some(flaw) { notices.push(:walk_dropped(flaw)) }
  if @failure is some(reason) {
    notices.push(
      if @ought_to_hold is none { :walk_end_not_saved(reason) } else { :walk_not_saved(reason) }
    )
  }

  notices
}
