// Rounds in the making. They're timed as if each left as early as it could, which shows whether one
// more bobbin will fit, and at the end they're put off for as long as is safe.
import ./job { Attendant, Bobbin }
import ./plan { Due, Proposal, screen_place, visit_time, walk_time }

// One round. It takes `duration`, and is in time if it leaves by `latest`.
type Tour {
  dues: List<Due> = [],
  duration: Int = 0,
  latest: Int = Int.max_value(),
  // As `latest`, if its first bobbin's deadline is left out.
  latest_but_for_first: Int = Int.max_value(),
}

// A position in a tour, the time that a bobbin adds there, and the time then left to spare.
type Slot { at: Size, delay: Int, spare: Int }

fn Tour.new(attendant: Attendant, take dues: List<Due>) -> Tour {
  var place = screen_place, elapsed = 0
  var latest = Int.max_value(), latest_but_for_first = Int.max_value()
  for at, due in dues {
    elapsed += visit_time(attendant, place, due)
    latest = min(latest, due.deadline - elapsed)
    if at > 0 {
      latest_but_for_first = min(latest_but_for_first, due.deadline - elapsed)
    }

    place = due.place
  }

  duration = elapsed + walk_time(attendant, place, screen_place)
  Tour { dues, duration, latest, latest_but_for_first }
}

// Finds where a bobbin adds the least walking without making any change late. The tour may come
// back up to `allowance` later than it does now.
fn Tour.slot_for(self, attendant: Attendant, leaves: Int, allowance: Int, due: Due) -> Slot? {
  if @dues.size >= attendant.carries { return none }

  // This goes backward from the return, so `spare` covers all that comes after the slot.
  var best: Slot? = none, spare = allowance, next = screen_place, time = leaves + @duration
  for at in reverse 0..=@dues.size {
    previous = if at > 0 { @dues[at - 1].place } else { screen_place }
    direct = walk_time(attendant, previous, next)
    time -= direct
    visit = visit_time(attendant, previous, due)
    delay = visit + walk_time(attendant, due.place, next) - direct
    slot = Slot { at, delay, spare: min(spare - delay, due.deadline - time - visit) }
    if slot.spare >= 0 and slot.beats(best) { best = slot }

    if at > 0 { spare = min(spare, @dues[at - 1].deadline - time) }
    time -= attendant.change_ms
    next = previous
  }

  best
}

fn Slot.beats(self, other: Slot?) -> Bool {
  rival = other else return true
  (@delay, -@spare) < (rival.delay, -rival.spare)
}

fn Tour.insert(edit self, attendant: Attendant, slot: Slot, due: Due) {
  var dues = @dues
  dues.insert(slot.at, due)
  self = Tour.new(attendant, dues)
}

// The attendant is free at `starts`, and back from the last tour at `ends`.
pub type Route { attendant: Attendant, starts: Int, ends: Int, tours: List<Tour> = [] }

pub fn Route.new(attendant: Attendant, free_at: Int) -> Route {
  Route { attendant, starts: free_at, ends: free_at }
}

// Adds a round after the others, unless it would be late.
pub fn Route.add_round(edit self, take dues: List<Due>) -> Bool {
  tour = Tour.new(@attendant, dues)
  if @ends > tour.latest { return false }
  @ends += tour.duration
  @tours.push(tour)
  true
}

// Adds a bobbin to the last round, if there's room and time.
pub fn Route.join_last_round(edit self, due: Due) -> Bool {
  edit tour = @tours.last() else return false
  slot = tour.slot_for(@attendant, @ends - tour.duration, Int.max_value(), due) else return false
  tour.insert(@attendant, slot, due)
  @ends += slot.delay
  true
}

// Fits a bobbin in wherever it adds the least time: in any round, or on a trip of its own before
// one. Returns false if it fits nowhere.
pub fn Route.squeeze_in(edit self, due: Due) -> Bool {
  var best: Slot? = none, best_tour = 0, is_own_trip = false
  var allowance = Int.max_value(), leaves = @ends
  for index, tour in reverse @tours {
    if allowance < @attendant.change_ms { break }
    leaves -= tour.duration
    if tour.slot_for(@attendant, leaves, allowance, due) is some(slot) and slot.beats(best) {
      (best, best_tour, is_own_trip) = (slot, index, false)
    }

    allowance = min(allowance, tour.latest - leaves)
    if Tour {}.slot_for(@attendant, leaves, allowance, due) is some(slot) and slot.beats(best) {
      (best, best_tour, is_own_trip) = (slot, index, true)
    }
  }

  slot = best else return false
  if is_own_trip { @tours.insert(best_tour, Tour {}) }
  @tours[best_tour].insert(@attendant, slot, due)
  @ends += slot.delay
  true
}

// A search with a wide window fills a round with whatever fits. This takes out of the first round
// each bobbin that's due too long after its most urgent, unless that would leave less of `margin`.
pub fn Route.put_off_what_can_wait(edit self, margin: Int) {
  // Putting one off may leave time to put off another.
  while @tours.first() is some(first) {
    dues = first.dues.sorted_by(due => due.deadline)
    for _, due in reverse dues {
      if due.deadline - dues[0].deadline > @attendant.gather_ms {
        @put_off(due, min(margin, @margin_kept()))
      }
    }

    if @tours[0].dues.size == dues.size { break }
  }
}

// Moves a bobbin from the first round to a later trip of its own, if that leaves so much in hand.
// Where there's a choice, the trip goes ahead of the rounds that are less urgent.
fn Route.put_off(edit self, due: Due, in_hand: Int) {
  rest = Tour.new(@attendant, @tours[0].dues.filter(other => other != due))
  trip = Tour.new(@attendant, [due])
  ends = @ends - @tours[0].duration + rest.duration

  // This goes backward from the end, until it meets a round that can't wait for the trip.
  var best: Size? = none, leaves = ends
  for at in reverse 1..=@tours.size {
    if @tours.get(at) is some(next) {
      leaves -= next.duration
      if leaves + trip.duration + in_hand > next.latest { break }
    }

    is_in_time = leaves + in_hand <= trip.latest
    if is_in_time and (best is none or trip.latest < @tours[at].latest) { best = at }
  }

  position = best else return
  @ends = ends + trip.duration
  @tours[0] = rest
  @tours.insert(position, trip)
}

pub fn Route.bobbin_count(self) -> Int { @tours.sum(tour => tour.dues.size) }

pub fn Route.dues(self) -> List<Due> { @tours.flat_map(tour => copy tour.dues) }

pub fn Route.bobbins(self) -> List<List<Bobbin>> {
  @tours.map(tour => tour.dues.map(due => due.bobbin))
}

// Returns the least time in hand, up to the margin. The very first bobbin is left out, since no
// route could give it more, and it mustn't set how little is enough for the others.
pub fn Route.margin_kept(self) -> Int {
  var least: Int = @attendant.margin_ms, leaves = @starts
  for index, tour in @tours {
    latest = if index == 0 { tour.latest_but_for_first } else { tour.latest }
    least = min(least, latest - leaves)
    leaves += tour.duration
  }

  least
}

pub fn Route.has_whole_margin(self) -> Bool { @margin_kept() == @attendant.margin_ms }

// No margin makes up for a bobbin that's lost.
pub fn Route.improves_on(self, other: Route) -> Bool {
  @bobbin_count() >= other.bobbin_count() and @margin_kept() > other.margin_kept()
}

// Yarn that's taken off early is wasted, so each round leaves as late as it can with the margin in
// hand. Plan.new holds back any that would leave before the attendant is free.
pub fn Route.proposals(self) -> List<Proposal> {
  var proposals = List<Proposal>(), leaves = Int.max_value()
  for _, tour in reverse @tours {
    leaves = min(tour.latest - @attendant.margin_ms, leaves - tour.duration)
    proposals.push(Proposal { leaves, dues: tour.dues })
  }

  proposals.reversed()
}
