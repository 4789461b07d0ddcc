// Chooses which bobbins share a round.
import ./job { Attendant }
import ./plan { Due, Proposal }
import ./route { Route }

// The most urgent bobbin starts a round, and is joined by the nearest of those due soon after it.
pub fn propose(attendant: Attendant, free_at: Int, dues: [Due]) -> List<Proposal> {
  var route = Route.new(attendant, free_at)
  var waiting = dues.sorted_by(due => (due.deadline, due.place))
  while not waiting.is_empty() {
    first = waiting.remove(0)
    if route.add_round([first]) { gather(edit route, first, attendant.gather_ms, edit waiting) }
  }

  route.proposals()
}

// Fills the round that `first` began, from the bobbins that are due within `window` of it.
fn gather(edit route: Route, first: Due, window: Int, edit waiting: List<Due>) {
  count = waiting.partition_point(due => due.deadline - first.deadline <= window)
  var candidates = List.filled_by(count, at => at), joined = List<Size>()
  candidates.sort_by_int(at => (waiting[at].place - first.place).abs())
  for at in candidates {
    if route.join_last_round(waiting[at]) { joined.push(at) }
  }

  for _, at in reverse joined.sorted() { _ = waiting.remove(at) }
}
