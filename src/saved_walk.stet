// A walk as it's kept for a restart.
//
// The walk and the record of changes are two files, and the power may fail between their saves. So
// each bobbin is saved with its count of changes, and is off the walk once the record has another.
import json { Json }
import ./forecast { Walk, is_under_way_on }
import ./job { Bobbin, Job, RowCount }
import ./plan { screen_place, walk_time }
import ./rack { Change, Rack }

pub data SavedBobbin { name: Text, changes: Size }

pub data SavedWalk { row: RowCount, duration_ms: Size, bobbins: List<SavedBobbin> }
  where not bobbins.is_empty()

pub SavedWalk is Json { is_saved = true }

// Why a saved walk can't be taken up again.
pub type Flaw = damaged | unfit | too_late

pub fn SavedWalk.new(rack: Rack, walk: Walk) -> SavedWalk {
  bobbins = walk.bobbins.map(bobbin => SavedBobbin {
    name: rack.job.name_of(bobbin),
    changes: count_changes(rack.changes, bobbin),
  })

  SavedWalk { row: walk.row, duration_ms: walk.duration, bobbins }
}

fn count_changes(record: [Change], bobbin: Bobbin) -> Size {
  record.count(change => change.bobbin == bobbin)
}

// Returns whether a restart with this record would leave the bobbin on its walk.
pub fn SavedBobbin.is_waiting(self, job: Job, record: [Change]) -> Bool {
  job.bobbin_named(@name) is some(bobbin) and count_changes(record, bobbin) == @changes
}

// Returns what's left of the walk, or none if it's finished.
pub fn SavedWalk.resume(self, rack: Rack) -> Walk? {
  claim if @row > rack.woven { fails }
  claim if succeeds and result is some(walk) {
    is_under_way_on(rack, walk) and walk.row == @row and walk.duration == @duration_ms
  }

  // No bobbin is covered that has had a change since it was saved.
  claim if succeeds and result is some(walk) {
    every bobbin in walk.bobbins {
      any saved in @bobbins {
        rack.job.bobbin_named(saved.name) == bobbin
          and rack.changes.count(change => change.bobbin == bobbin) == saved.changes
      }
    }
  }

  if not @fits(rack.job) { fail Flaw.unfit }
  if @row > rack.woven { fail Flaw.too_late }

  var waiting = List<Bobbin>()
  for saved in @bobbins {
    if not saved.is_waiting(rack.job, rack.changes) { continue }
    bobbin = rack.job.bobbin_named(saved.name) else fail Flaw.unfit
    if rack.mounted[bobbin].since > @row { fail Flaw.unfit }
    waiting.push(bobbin)
  }

  if waiting.is_empty() { return none }
  Walk { bobbins: waiting, row: @row, duration: @duration_ms }
}

// Returns whether this could be what's left of one of the job's rounds. Its duration has time for
// these bobbins, and is no more than a full load takes with the whole rack between each two.
fn SavedWalk.fits(self, job: Job) -> Bool {
  attendant = job.attendant
  bobbins = @bobbins.filter_map(saved => job.bobbin_named(saved.name))
  if Set.of(bobbins).size != @bobbins.size or bobbins.size > attendant.carries { return false }

  var shortest = 0, place: Size = screen_place
  for bobbin in bobbins {
    next = job.column_of(bobbin) + 1
    shortest += walk_time(attendant, place, next) + attendant.change_ms
    place = next
  }

  shortest += walk_time(attendant, place, screen_place)
  across = i128(walk_time(attendant, screen_place, job.columns()))
  longest = min(attendant.carries, job.bobbin_count()) * (across + attendant.change_ms) + across
  shortest <= @duration_ms <= longest
}
