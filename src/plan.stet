// Turns proposed rounds into a timetable that can be walked, and flags each bobbin that isn't in
// it. The claims here hold whatever is proposed, so the search for good rounds needs no proof.
//
// Times are milliseconds of weaving from now. A place is a number of steps from the screen.
import ./job { Attendant, Bobbin }

pub const screen_place = 0

pub data Due { bobbin: Bobbin, place: Size, deadline: Int }
pub data Proposal { leaves: Int, dues: List<Due> }

pub data Stop { due: Due, done: Int }
pub data Round { leaves: Int, stops: List<Stop>, returns: Int }
pub data Plan { rounds: List<Round>, flagged: List<Due> }

pub fn Round.bobbins(self) -> List<Bobbin> { @stops.map(stop => stop.due.bobbin) }

pub fn walk_time(attendant: Attendant, from: Size, to: Size) -> Int {
  (to - from).abs() * attendant.step_ms
}

// Returns the time to walk to a bobbin and change it.
pub fn visit_time(attendant: Attendant, from: Size, due: Due) -> Int {
  walk_time(attendant, from, due.place) + attendant.change_ms
}

// Returns whether there's time for this bobbin if the attendant goes to it before any other.
pub fn is_within_reach(attendant: Attendant, free_at: Int, due: Due) -> Bool {
  claim result == can_reach(attendant, free_at, due)

  free_at + visit_time(attendant, screen_place, due) <= due.deadline
}

pub spec fn can_reach(attendant: Attendant, leaves: Int, due: Due) -> Bool {
  leaves + due.place * attendant.step_ms + attendant.change_ms <= due.deadline
}

spec fn steps_between(a: Int, b: Int) -> Int { max(a - b, b - a) }

// Each change is finished by its deadline, with time for the walk to it and for the change itself.
spec fn are_in_time(attendant: Attendant, leaves: Int, stops: [Stop]) -> Bool {
  every at, stop in stops {
    stop.done <= stop.due.deadline
      and stop.done
        == (if at == 0 { leaves } else { stops[at - 1].done })
          + steps_between(if at == 0 { 0 } else { stops[at - 1].due.place }, stop.due.place)
            * attendant.step_ms
          + attendant.change_ms
  }
}

pub spec fn is_walkable(attendant: Attendant, round: Round) -> Bool {
  round.stops.last() is some(last)
    and round.stops.size <= attendant.carries
    and are_in_time(attendant, round.leaves, round.stops)
    and round.returns == last.done + last.due.place * attendant.step_ms
}

pub spec fn are_one_at_a_time(rounds: [Round], free_at: Int) -> Bool {
  every at, round in rounds {
    round.leaves >= if at == 0 { free_at } else { rounds[at - 1].returns }
  }
}

pub spec fn visits(rounds: [Round], due: Due) -> Int {
  rounds.sum(round => round.stops.count(stop => stop.due == due))
}

// The attendant can't leave before `free_at`.
pub fn Plan.new(attendant: Attendant, free_at: Int, dues: [Due], proposals: [Proposal]) -> Plan {
  // Each bobbin is visited once or flagged once, and nothing else is.
  claim every due: Due {
    visits(result.rounds, due) + result.flagged.count(each => each == due)
      == dues.count(each => each == due)
  }

  claim every round in result.rounds { is_walkable(attendant, round) }
  claim are_one_at_a_time(result.rounds, free_at)

  var rounds = List<Round>(), waiting = copy dues
  for proposal in proposals {
    // A bobbin only stops waiting by joining a round, so what's left at the end is what to flag.
    invariant every due: Due {
      visits(rounds, due) + waiting.count(each => each == due) == dues.count(each => each == due)
    }

    leaves = max(proposal.leaves, rounds.last()?.returns else free_at)
    stops = take_stops(attendant, leaves, proposal.dues, edit waiting)
    last = stops.last() else continue
    returns = last.done + walk_time(attendant, last.due.place, screen_place)
    rounds.push(Round { leaves, stops, returns })
  }

  Plan { rounds, flagged: waiting }
}

// Times the proposed changes, and takes each that can be made out of `waiting`.
fn take_stops(
  attendant: Attendant,
  leaves: Int,
  proposed: [Due],
  edit waiting: List<Due>,
) -> List<Stop> {
  claim result.size <= attendant.carries and are_in_time(attendant, leaves, result)
  claim every due: Due {
    result.count(stop => stop.due == due) + waiting.count(each => each == due)
      == (old waiting).count(each => each == due)
  }

  var stops = List<Stop>()
  for next in proposed.first_items(attendant.carries) {
    from = stops.last()?.due.place else screen_place
    done = (stops.last()?.done else leaves) + visit_time(attendant, from, next)
    if done <= next.deadline and waiting.find(next) is some(at) {
      stops.push(Stop { due: waiting.remove(at), done })
    }
  }

  stops
}

// A bobbin that's called out of reach really is, since no round at all could change it in time.
pub proof fn no_round_saves(attendant: Attendant, free_at: Int, due: Due, round: Round) {
  require not can_reach(attendant, free_at, due)
  require is_walkable(attendant, round) and round.leaves >= free_at

  claim every stop in round.stops { stop.due != due }

  prove every at, stop in round.stops { stop.due != due } by {
    no_way_is_quicker(attendant, round.leaves, round.stops, at)
  }
}

pub proof fn no_way_is_quicker(attendant: Attendant, leaves: Int, stops: [Stop], at: Int) {
  require are_in_time(attendant, leaves, stops), 0 <= at < stops.size

  claim stops[at].done >= leaves + stops[at].due.place * attendant.step_ms + attendant.change_ms

  if at > 0 { no_way_is_quicker(attendant, leaves, stops, at - 1) }
}
