// A walk as it's kept for a restart.
//
// The walk and the record of changes are two files, and the power may fail between their saves. So
// each bobbin is saved with its count of changes, and is off the walk once the record has another.
import json { Json }
import ./forecast { Walk, WalkStop, is_under_way_on }
import ./job { Bobbin, Job, RowCount }
import ./plan { screen_place, walk_time }
import ./rack { Change, Rack }

// Older versions didn't save `done_ms`.
pub data SavedBobbin { name: Text, changes: Size, done_ms: Size? = none }

pub data SavedWalk { row: RowCount, duration_ms: Size, bobbins: List<SavedBobbin> }
  where not bobbins.is_empty()

pub SavedWalk is Json { is_saved = true }

// Why a saved walk can't be taken up again.
pub type Flaw = damaged | unfit | too_late

pub fn SavedWalk.new(rack: Rack, walk: Walk) -> SavedWalk {
  bobbins = walk.stops.map(stop => SavedBobbin {
    name: rack.job.name_of(stop.bobbin),
    changes: count_changes(rack.changes, stop.bobbin),
    done_ms: Size(stop.done),
  })

  SavedWalk { row: walk.row, duration_ms: walk.duration, bobbins }
}

fn count_changes(record: [Change], bobbin: Bobbin) -> Size {
  record.count(change => change.bobbin == bobbin)
}

// Returns whether a restart with this record would leave the bobbin on its walk.
pub fn SavedBobbin.is_waiting(self, job: Job, record: [Change]) -> Bool {
  job.bobbin_named(@name) is some(bobbin) and count_changes(record, bobbin) == @changes
}

// Returns what's left of the walk, or none if it's finished.
pub fn SavedWalk.resume(self, rack: Rack) -> Walk? {
  claim if @row > rack.woven { fails }
  claim if succeeds and result is some(walk) {
    is_under_way_on(rack, walk) and walk.row == @row and walk.duration == @duration_ms
  }

  // No bobbin is covered that has had a change since it was saved, and each keeps its time.
  claim if succeeds and result is some(walk) {
    every stop in walk.stops {
      any saved in @bobbins {
        rack.job.bobbin_named(saved.name) == stop.bobbin
          and rack.changes.count(change => change.bobbin == stop.bobbin) == saved.changes
          and (saved.done_ms is none or saved.done_ms == stop.done)
      }
    }
  }

  latest = @latest_times(rack.job) else fail Flaw.unfit
  if @row > rack.woven { fail Flaw.too_late }

  var waiting = List<WalkStop>()
  for at, saved in @bobbins {
    if not saved.is_waiting(rack.job, rack.changes) { continue }
    bobbin = rack.job.bobbin_named(saved.name) else fail Flaw.unfit
    if rack.mounted[bobbin].since > @row { fail Flaw.unfit }
    waiting.push(WalkStop { bobbin, done: saved.done_ms else latest[at] })
  }

  if waiting.is_empty() { return none }
  Walk { stops: waiting, row: @row, duration: @duration_ms }
}

// Returns the latest that each bobbin could be changed, or none if this couldn't be what's left of
// one of the job's rounds. Its duration has time for these bobbins, and is no more than a full load
// takes with the whole rack between each two.
fn SavedWalk.latest_times(self, job: Job) -> List<Int>? {
  attendant = job.attendant
  bobbins = @bobbins.filter_map(saved => job.bobbin_named(saved.name))
  if Set.of(bobbins).size != @bobbins.size or bobbins.size > attendant.carries { return none }

  var shortest = 0, place: Size = screen_place, soonest = List<Int>()
  for bobbin in bobbins {
    next = job.column_of(bobbin) + 1
    shortest += walk_time(attendant, place, next) + attendant.change_ms
    soonest.push(shortest)
    place = next
  }

  shortest += walk_time(attendant, place, screen_place)
  across = i128(walk_time(attendant, screen_place, job.columns()))
  longest = min(attendant.carries, job.bobbin_count()) * (across + attendant.change_ms) + across
  if not shortest <= @duration_ms <= longest { return none }

  // The rest of the duration is for bobbins that have left the walk, and were anywhere in it.
  latest = soonest.map(time => time + @duration_ms - shortest)
  for at, saved in @bobbins {
    if saved.done_ms is some(done) and not soonest[at] <= done <= latest[at] { return none }
  }

  latest
}
