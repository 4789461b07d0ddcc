// Chooses which bobbins share a round. Short walks and little waste come first, and are given up
// only as far as that saves more bobbins.
import ./job { Attendant }
import ./plan { Due, Proposal, is_within_reach }
import ./rescue
import ./route { Route }

// Which bobbins are first to join a round.
type Priority = nearest | soonest

pub fn propose(attendant: Attendant, free_at: Int, all_dues: [Due]) -> List<Proposal> {
  var dues = all_dues.filter(due => is_within_reach(attendant, free_at, due))
  dues.sort_by(due => (due.deadline, due.place))
  if dues.is_empty() { return [] }

  var best = Route.new(attendant, free_at), window: Int = attendant.gather_ms
  loop {
    for priority in Priority.all {
      route = draft(attendant, free_at, dues, window, priority)
      if route.bobbin_count() == dues.size { return route.proposals() }
      if route.bobbin_count() > best.bobbin_count() { best = route }
    }

    if count_within(dues, dues[0], window) == dues.size { return best.proposals() }
    window = max(window * 4, attendant.change_ms)
  }
}

// The most urgent bobbin starts each round, and is joined by others that are due within `window`
// of it. The dues are in order of their deadlines.
fn draft(
  attendant: Attendant,
  free_at: Int,
  dues: [Due],
  window: Int,
  priority: Priority,
) -> Route {
  var route = Route.new(attendant, free_at), waiting = copy dues
  if priority is :soonest {
    urgent = dues[..count_within(dues, dues[0], window)].first_items(rescue.max_bobbins)
    for round in rescue.best_rounds(attendant, free_at, urgent) {
      if route.add_round(round) { waiting.retain(due => not round.has(due)) }
    }
  }

  while not waiting.is_empty() {
    first = waiting.remove(0)
    if route.add_round([first]) {
      gather(edit route, first, window, priority, edit waiting)
    } else {
      route.squeeze_in(first)
    }
  }

  route
}

// Fills the round that `first` began.
fn gather(edit route: Route, first: Due, window: Int, priority: Priority, edit waiting: List<Due>) {
  var candidates = List.filled_by(count_within(waiting, first, window), at => at)
  if priority is :nearest {
    candidates.sort_by_int(at => (waiting[at].place - first.place).abs())
  }

  var joined = List<Size>()
  for at in candidates {
    if route.join_last_round(waiting[at]) { joined.push(at) }
  }

  for _, at in reverse joined.sorted() { _ = waiting.remove(at) }
}

fn count_within(dues: [Due], first: Due, window: Int) -> Size {
  dues.partition_point(due => due.deadline - first.deadline <= window)
}
