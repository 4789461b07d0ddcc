// Every bobbin's outlook, and the plan for those that are due.
import ./job { Attendant, Bobbin, Job, RowCount }
import ./plan { Due, Plan, are_one_at_a_time, can_reach, is_walkable, is_within_reach, visits }
import ./rack { Outlook, Rack }
import ./rounds

// A round that the attendant set off on at `row`, and its bobbins that aren't acknowledged yet.
// It's kept out of the plan, so that it can't be reshuffled while nobody is at the screen.
pub data Walk { stops: List<WalkStop>, row: RowCount, duration: Int }

// The bobbin is to be changed by `done` milliseconds after setting off.
pub data WalkStop { bobbin: Bobbin, done: Int }

pub fn Walk.bobbins(self) -> List<Bobbin> { @stops.map(stop => stop.bobbin) }

pub fn Walk.has(self, bobbin: Bobbin) -> Bool { @stops.any(stop => stop.bobbin == bobbin) }

// It has begun, and its bobbins were all mounted by then.
pub spec fn is_under_way_on(rack: Rack, walk: Walk) -> Bool {
  walk.row <= rack.woven and every stop in walk.stops {
    stop.bobbin < rack.mounted.size and rack.mounted[stop.bobbin].since <= walk.row
  }
}

// This is negative once the attendant is overdue.
pub fn Walk.time_left(self, rack: Rack) -> Int {
  claim result == time_left_on(self, rack)

  @duration - (rack.woven - @row) * rack.job.loom.row_ms
}

// Returns whether the walk can still be relied on to save this bobbin. If the walk gets there in
// time and isn't overdue, one that seems to be empty has been changed, and the attendant isn't back
// yet to say so.
fn Walk.covers(self, rack: Rack, due: Due) -> Bool {
  @stops.any(stop => stop.bobbin == due.bobbin and @is_in_time_for(rack, stop))
    and (@time_left(rack) >= 0 or is_within_reach(rack.job.attendant, 0, due))
}

// This was so at setting off, but another queue may use the bobbin up sooner. As for any deadline,
// the row that was on the loom gives no time.
fn Walk.is_in_time_for(self, rack: Rack, stop: WalkStop) -> Bool {
  stop.done <= (rack.rows_left_at(stop.bobbin, @row) - 1) * rack.job.loom.row_ms
}

// The plan begins at `free_at`, when the attendant is back from changing those that are `on_walk`.
pub data Forecast { outlooks: List<Outlook>, on_walk: List<Bobbin>, free_at: Int, plan: Plan }

spec fn time_left_on(walk: Walk, rack: Rack) -> Int {
  walk.row * rack.job.loom.row_ms + walk.duration - rack.woven * rack.job.loom.row_ms
}

// However far along its row the loom was at setting off, the bobbin is changed before the first row
// that it can't finish.
pub spec fn is_changed_in_time(rack: Rack, walk: Walk, stop: WalkStop) -> Bool {
  stop.bobbin < rack.mounted.size
    and rack.mounted[stop.bobbin].since <= walk.row
    and stop.done + rack.job.loom.row_ms
      <= rack.rows_left_at(stop.bobbin, walk.row) * rack.job.loom.row_ms
}

// A walk only counts for a bobbin that it gets to in time. Once it's overdue, that must also still
// be within reach of the screen.
spec fn is_on_walk(rack: Rack, walk: Walk?, due: Due) -> Bool {
  walk is some(current)
    and current.stops.any(
      stop => stop.bobbin == due.bobbin and is_changed_in_time(rack, current, stop)
    )
    and (time_left_on(current, rack) >= 0 or can_reach(rack.job.attendant, 0, due))
}

// This is a bobbin that's due, with its own place and deadline, and that no walk is seeing to.
spec fn needs_planning(rack: Rack, walk: Walk?, outlooks: [Outlook], due: Due) -> Bool {
  due.bobbin < outlooks.size
    and outlooks[due.bobbin].deadline == due.deadline
    and due.place == due.bobbin % rack.job.columns() + 1
    and not is_on_walk(rack, walk, due)
}

// No bobbin runs out unannounced. Each is in one round or has one flag, and nothing else does.
pub spec fn is_forecast_for(rack: Rack, walk: Walk?, forecast: Forecast) -> Bool {
  forecast.outlooks.size == rack.mounted.size
    and (every bobbin, outlook in forecast.outlooks { outlook == rack.outlook(bobbin) })
    and (every due: Due {
      visits(forecast.plan.rounds, due) + forecast.plan.flagged.count(each => each == due)
        == if needs_planning(rack, walk, forecast.outlooks, due) { 1 } else { 0 }
    })
    and (every round in forecast.plan.rounds {
      is_walkable(rack.job.attendant, round)
        and every stop in round.stops { needs_planning(rack, walk, forecast.outlooks, stop.due) }
    })
    and are_one_at_a_time(forecast.plan.rounds, forecast.free_at)
    and forecast.free_at
      == if walk is some(current) { max(time_left_on(current, rack), 0) } else { 0 }
}

// `earlier` has the bobbins of the rounds that the attendant was last shown.
pub fn Forecast.new(rack: Rack, walk: Walk? = none, earlier: [List<Bobbin>] = []) -> Forecast {
  claim is_forecast_for(rack, walk, result)

  outlooks = List.filled_by(rack.mounted.size, bobbin => rack.outlook(bobbin))
  dues = dues_to_plan(rack, walk, outlooks)
  free_at = if walk is some(current) { max(current.time_left(rack), 0) } else { 0 }
  proposals = rounds.propose(with_a_row_in_hand(rack.job), free_at, dues, earlier)
  Forecast {
    outlooks,
    on_walk: walk?.bobbins() else [],
    free_at,
    plan: Plan.new(rack.job.attendant, free_at, dues, proposals),
  }
}

// Makes the next forecast, which can fall back on this one's walk and rounds.
pub fn Forecast.update(edit self, rack: Rack, walk: Walk?, changed: [Bobbin] = []) {
  claim is_forecast_for(rack, walk, self)

  self = Forecast.new(rack, walk, @itinerary(changed))
}

// Returns the bobbins of the walk and of each round. One that has been `changed` is due at another
// time now, so it loses its place.
fn Forecast.itinerary(self, changed: [Bobbin]) -> List<List<Bobbin>> {
  var trips = @plan.rounds.map(round => round.bobbins())
  if not @on_walk.is_empty() { trips.insert(0, copy @on_walk) }
  for edit trip in trips { trip.retain(bobbin => not changed.has(bobbin)) }
  trips
}

// Time passes a whole row at once, so with a smaller margin a round could go from not yet due to
// too late.
fn with_a_row_in_hand(job: Job) -> Attendant {
  Attendant { ..job.attendant, margin_ms: max(job.attendant.margin_ms, job.loom.row_ms) }
}

fn dues_to_plan(rack: Rack, walk: Walk?, outlooks: [Outlook]) -> List<Due> {
  claim every due: Due {
    result.count(each => each == due)
      == if needs_planning(rack, walk, outlooks, due) { 1 } else { 0 }
  }

  var dues = List<Due>()
  for bobbin, outlook in outlooks {
    deadline = outlook.deadline else continue
    due = Due { bobbin, place: rack.job.column_of(bobbin) + 1, deadline }
    if not (walk is some(current) and current.covers(rack, due)) { dues.push(due) }
  }

  dues
}
