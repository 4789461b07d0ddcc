// Every bobbin's outlook, and the plan for those that are due.
import ./job { Bobbin, RowCount }
import ./plan { Due, Plan, are_one_at_a_time, is_walkable, is_within_reach, visits }
import ./rack { Outlook, Rack }
import ./rounds

// A round that the attendant set off on at `row`, and its bobbins that aren't acknowledged yet.
// It's kept out of the plan, so that it can't be reshuffled while nobody is at the screen.
pub data Walk { bobbins: List<Bobbin>, row: RowCount, duration: Int }

// This is negative once the attendant is overdue.
pub fn Walk.time_left(self, rack: Rack) -> Int {
  @duration - (rack.woven - @row) * rack.job.loom.row_ms
}

// Returns whether the walk can still be relied on to save this bobbin. While it's on time, one that
// seems to be empty has been changed, and the attendant isn't back yet to say so.
fn Walk.covers(self, rack: Rack, due: Due) -> Bool {
  @bobbins.has(due.bobbin)
    and (@time_left(rack) >= 0 or is_within_reach(rack.job.attendant, 0, due))
}

// The plan begins at `free_at`, when the attendant is back from any walk.
pub data Forecast { outlooks: List<Outlook>, free_at: Int, plan: Plan }

// A job with no columns is refused as it's read.
spec fn place_of(rack: Rack, bobbin: Int) -> Int {
  if rack.job.pattern.first() is some(row) and row.size > 0 { bobbin % row.size + 1 } else { 0 }
}

// A walk only counts for a bobbin that has emptied if the attendant isn't overdue.
spec fn is_on_walk(rack: Rack, walk: Walk?, due: Due) -> Bool {
  walk is some(current)
    and current.bobbins.has(due.bobbin)
    and (current.time_left(rack) >= 0 or due.deadline > 0)
}

spec fn is_announced(rack: Rack, plan: Plan, walk: Walk?, due: Due) -> Bool {
  visits(plan.rounds, due) > 0 or plan.flagged.has(due) or is_on_walk(rack, walk, due)
}

pub fn Forecast.new(rack: Rack, walk: Walk? = none) -> Forecast {
  claim result.outlooks.size == rack.mounted.size
  claim every bobbin, outlook in result.outlooks { outlook == rack.outlook(bobbin) }

  // No bobbin runs out unannounced.
  claim every bobbin, outlook in result.outlooks {
    if outlook.deadline is some(deadline) {
      is_announced(rack, result.plan, walk, Due { bobbin, place: place_of(rack, bobbin), deadline })
    }
  }

  claim every round in result.plan.rounds { is_walkable(rack.job.attendant, round) }
  claim result.free_at >= 0 and are_one_at_a_time(result.plan.rounds, result.free_at)
  claim if walk is some(current) { result.free_at >= current.time_left(rack) }

  outlooks = List.filled_by(rack.mounted.size, bobbin => rack.outlook(bobbin))
  dues = dues_to_plan(rack, walk, outlooks)
  free_at = if walk is some(current) { max(current.time_left(rack), 0) } else { 0 }
  proposals = rounds.propose(rack.job.attendant, free_at, dues)
  Forecast { outlooks, free_at, plan: Plan.new(rack.job.attendant, free_at, dues, proposals) }
}

fn dues_to_plan(rack: Rack, walk: Walk?, outlooks: [Outlook]) -> List<Due> {
  claim every bobbin, outlook in outlooks {
    if outlook.deadline is some(deadline) {
      result.has(Due { bobbin, place: place_of(rack, bobbin), deadline })
        or is_on_walk(rack, walk, Due { bobbin, place: place_of(rack, bobbin), deadline })
    }
  }

  var dues = List<Due>()
  for bobbin, outlook in outlooks {
    deadline = outlook.deadline else continue
    due = Due { bobbin, place: rack.job.column_of(bobbin) + 1, deadline }
    if not (walk is some(current) and current.covers(rack, due)) { dues.push(due) }
  }

  dues
}
