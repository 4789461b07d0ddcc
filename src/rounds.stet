// Chooses which bobbins share a round. Short walks and little waste come first, and are given up
// only as far as that saves more bobbins.
import ./job { Attendant, Bobbin }
import ./plan { Due, Proposal, is_within_reach }
import ./rescue
import ./route { Route }

// Which bobbins are first to join a round.
type Priority = nearest | soonest

// The search may miss rounds that it found a moment ago, so the `earlier` ones are kept if they
// save more.
pub fn propose(
  attendant: Attendant,
  free_at: Int,
  all_dues: [Due],
  earlier: [List<Bobbin>] = [],
) -> List<Proposal> {
  var dues = all_dues.filter(due => is_within_reach(attendant, free_at, due))
  dues.sort_by(due => (due.deadline, due.place))
  if dues.is_empty() { return [] }

  fresh = search(attendant, free_at, dues)
  if fresh.bobbin_count() == dues.size { return fresh.proposals() }

  kept = draft(attendant, free_at, still_due(earlier, dues), dues, attendant.gather_ms, :nearest)
  if kept.bobbin_count() > fresh.bobbin_count() { kept.proposals() } else { fresh.proposals() }
}

fn still_due(rounds: [List<Bobbin>], dues: [Due]) -> List<List<Due>> {
  due_of = Map.of(dues, due => (due.bobbin, due))
  rounds
    .map(round => round.filter_map(bobbin => due_of.get(bobbin)))
    .filter(round => not round.is_empty())
}

// Widens the window until every bobbin is saved, or it can't get any wider.
fn search(attendant: Attendant, free_at: Int, dues: [Due]) -> Route {
  var best = Route.new(attendant, free_at), window: Int = attendant.gather_ms
  loop {
    urgent = dues[..count_within(dues, dues[0], window)]
    for priority in Priority.all {
      opening = match priority {
        :nearest => List<List<Due>>()
        :soonest => rescue.best_rounds(attendant, free_at, urgent.first_items(rescue.max_bobbins))
      }

      route = draft(attendant, free_at, opening, dues, window, priority)
      if route.bobbin_count() == dues.size { return route }
      if route.bobbin_count() > best.bobbin_count() { best = route }
    }

    if urgent.size == dues.size { return best }
    window = max(window * 4, attendant.change_ms)
  }
}

// Begins with the `opening` rounds that are in time. After those, the most urgent bobbin starts
// each round, and is joined by others that are due within `window` of it. The dues are in order of
// their deadlines.
fn draft(
  attendant: Attendant,
  free_at: Int,
  opening: [List<Due>],
  dues: [Due],
  window: Int,
  priority: Priority,
) -> Route {
  var route = Route.new(attendant, free_at), placed = Set<Due>()
  for round in opening {
    if route.add_round(round) { placed.extend(round) }
  }

  var waiting = dues.filter(due => not placed.has(due))
  while not waiting.is_empty() {
    first = waiting.remove(0)
    if route.add_round([first]) {
      gather(edit route, first, window, priority, edit waiting)
    } else {
      route.squeeze_in(first)
    }
  }

  route
}

// Fills the round that `first` began.
fn gather(edit route: Route, first: Due, window: Int, priority: Priority, edit waiting: List<Due>) {
  var candidates = List.filled_by(count_within(waiting, first, window), at => at)
  if priority is :nearest {
    candidates.sort_by_int(at => (waiting[at].place - first.place).abs())
  }

  var joined = List<Size>()
  for at in candidates {
    if route.join_last_round(waiting[at]) { joined.push(at) }
  }

  for _, at in reverse joined.sorted() { _ = waiting.remove(at) }
}

fn count_within(dues: [Due], first: Due, window: Int) -> Size {
  dues.partition_point(due => due.deadline - first.deadline <= window)
}
