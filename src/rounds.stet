// Chooses which bobbins share a round. Short walks and little waste are given up only as far as
// that saves more bobbins, or keeps more of the margin for those that are saved.
import ./job { Attendant, Bobbin }
import ./plan { Due, Proposal, is_within_reach, screen_place, visit_time }
import ./rescue
import ./route { Route }

// Which bobbins are first to join a round.
type Priority = nearest | soonest

// The ways to draft rounds, with the shortest walks first. One that `rescues` opens with the best
// rounds for the most urgent few.
table Tactic          | rescues: Bool | priority: Priority {
  nearest_only        | false         | :nearest
  rescue_then_nearest | true          | :nearest
  rescue_then_soonest | true          | :soonest
}

// A search that needs all of its bobbins can give up at the first that doesn't fit, so it has time
// for every tactic.
type Goal = most | all

// The search for more margin stops once its tries have placed this many bobbins, since it's done
// again after every woven row. A rack of a few hundred never gets that far.
const max_effort = 6000

// The search may miss rounds that it found a moment ago, so the `earlier` ones are kept if they
// save more, or keep more of the margin.
pub fn propose(
  attendant: Attendant,
  free_at: Int,
  all_dues: [Due],
  earlier: [List<Bobbin>] = [],
) -> List<Proposal> {
  dues = by_deadline(all_dues.filter(due => is_within_reach(attendant, free_at, due)))
  if dues.is_empty() { return [] }

  var route = search(attendant, free_at, dues, :most)
  if route.bobbin_count() < dues.size {
    kept = build_on(attendant, free_at, earlier, dues, :most)
    if kept.bobbin_count() > route.bobbin_count() { route = kept }
  }

  // It can also miss the plainest rounds of all.
  if route.bobbin_count() < dues.size {
    full_loads = by_full_loads(attendant, free_at, dues)
    if full_loads.bobbin_count() == dues.size { route = full_loads }
  }

  // This comes before the margin, so that no bobbin is flagged for its sake.
  while with_more_saved(attendant, free_at, route, dues) is some(fuller) { route = fuller }

  // Rounds with more in hand, or a shorter first one, may have room for another bobbin, and saving
  // it comes first.
  loop {
    var roomier = with_more_margin(attendant, free_at, route, earlier) else copy route
    roomier.put_off_what_can_wait(attendant.margin_ms)
    if roomier == route { break }
    route = build_on(attendant, free_at, roomier.bobbins(), dues, :most)
    if route.bobbin_count() == roomier.bobbin_count() { break }
  }

  route.proposals()
}

fn by_deadline(dues: [Due]) -> List<Due> { dues.sorted_by(due => (due.deadline, due.place)) }

// Keeps those of the rounds that are in time, and fits the other bobbins around them.
fn build_on(
  attendant: Attendant,
  free_at: Int,
  rounds: [List<Bobbin>],
  dues: [Due],
  goal: Goal,
) -> Route {
  draft(attendant, free_at, still_due(rounds, dues), dues, attendant.gather_ms, :nearest, goal)
}

// Takes the bobbins in their order, a full load at a time.
fn by_full_loads(attendant: Attendant, free_at: Int, dues: [Due]) -> Route {
  loads = dues.chunks(attendant.carries).map(load => load.map(due => due.bobbin))
  build_on(attendant, free_at, loads, dues, :all)
}

// Returns rounds that save more bobbins, if putting off those that can wait makes room for any.
fn with_more_saved(attendant: Attendant, free_at: Int, route: Route, dues: [Due]) -> Route? {
  if route.bobbin_count() == dues.size { return none }

  var shorter = copy route
  shorter.put_off_what_can_wait(margin: 0)
  if shorter == route { return none }
  fuller = build_on(attendant, free_at, shorter.bobbins(), dues, :most)
  if fuller.bobbin_count() > route.bobbin_count() { fuller } else { none }
}

// Returns other rounds for the very same bobbins, if it finds any that keep more of the margin.
fn with_more_margin(
  attendant: Attendant,
  free_at: Int,
  route: Route,
  earlier: [List<Bobbin>],
) -> Route? {
  if route.margin_kept() == attendant.margin_ms { return none }

  // This tries for the whole margin, and then halves the range that's in doubt.
  dues = by_deadline(route.dues())
  var best = copy route, wanted: Int = attendant.margin_ms, too_much = wanted + 1, effort = 0
  while best.margin_kept() < wanted < too_much and effort < max_effort {
    found = search_with_margin(attendant, free_at, dues, wanted)
    effort += found.bobbin_count()
    if found.improves_on(best) { best = found } else { too_much = wanted }
    wanted = (best.margin_kept() + too_much) / 2
  }

  kept = build_on(attendant, free_at, earlier, dues, :all)
  if kept.improves_on(best) { best = kept }

  // Full loads by deadline set the least that will do, but their walks are long.
  full_loads = by_full_loads(attendant, free_at, dues)
  if full_loads.improves_on(best) {
    found = search_with_margin(attendant, free_at, dues, full_loads.margin_kept())
    best = if found.bobbin_count() == dues.size { found } else { full_loads }
  }

  if best.improves_on(route) { best } else { none }
}

// Searches as if each bobbin were due sooner by `margin`, or as soon as it can be reached. If they
// can't all be, it returns as many as it got to.
fn search_with_margin(attendant: Attendant, free_at: Int, dues: [Due], margin: Int) -> Route {
  sooner = dues.map(due => {
    soonest = free_at + visit_time(attendant, screen_place, due)
    Due { ..due, deadline: max(due.deadline - margin, soonest) }
  })

  found = search(attendant, free_at, by_deadline(sooner), :all)
  var route = Route.new(attendant, free_at)
  for round in still_due(found.bobbins(), dues) { _ = route.add_round(round) }
  route
}

fn still_due(rounds: [List<Bobbin>], dues: [Due]) -> List<List<Due>> {
  due_of = Map.of(dues, due => (due.bobbin, due))
  rounds
    .map(round => round.filter_map(bobbin => due_of.get(bobbin)))
    .filter(round => not round.is_empty())
}

// Widens the window until every bobbin is saved, or it can't get any wider.
fn search(attendant: Attendant, free_at: Int, dues: [Due], goal: Goal) -> Route {
  var best = Route.new(attendant, free_at), window: Int = attendant.gather_ms
  var rescued = List<List<Due>>(), rescue_size = 0
  loop {
    urgent = dues[..dues.partition_point(due => is_within(window, dues[0], due))]
    few = urgent.first_items(rescue.max_bobbins)
    for tactic in Tactic.all {
      if tactic is :rescue_then_nearest and goal is :most { continue }
      if tactic.rescues and few.size > rescue_size {
        (rescued, rescue_size) = (rescue.best_rounds(attendant, free_at, few), few.size)

        // That search is exact, so there's no use in going on.
        if goal is :all and rescued.sum(round => round.size) < few.size { return best }
      }

      opening: [List<Due>] = if tactic.rescues { rescued } else { [] }
      route = draft(attendant, free_at, opening, dues, window, tactic.priority, goal)
      if route.bobbin_count() == dues.size { return route }
      if route.bobbin_count() > best.bobbin_count() { best = route }
    }

    if urgent.size == dues.size { return best }
    window = max(window * 4, attendant.change_ms)
  }
}

// Begins with the `opening` rounds that are in time. After those, the most urgent bobbin starts
// each round, and is joined by others that are due within `window` of it. The dues are in order of
// their deadlines.
fn draft(
  attendant: Attendant,
  free_at: Int,
  opening: [List<Due>],
  dues: [Due],
  window: Int,
  priority: Priority,
  goal: Goal,
) -> Route {
  var route = Route.new(attendant, free_at), placed = Set<Due>()
  for round in opening {
    if route.add_round(round) { placed.extend(round) }
  }

  // The most urgent are at the end, where they're quick to take out.
  var waiting = dues.filter(due => not placed.has(due)).reversed()
  while waiting.pop() is some(first) {
    if route.add_round([first]) {
      gather(edit route, first, window, priority, edit waiting)
    } else if not route.squeeze_in(first) and goal is :all {
      break
    }
  }

  route
}

// Fills the round that `first` began.
fn gather(edit route: Route, first: Due, window: Int, priority: Priority, edit waiting: List<Due>) {
  too_far_off = waiting.partition_point(due => not is_within(window, first, due))
  var candidates = List.filled_by(waiting.size - too_far_off, rank => waiting.size - 1 - rank)
  if priority is :nearest {
    candidates.sort_by_int(at => (waiting[at].place - first.place).abs())
  }

  var joined = List<Size>()
  for at in candidates {
    if route.join_last_round(waiting[at]) { joined.push(at) }
  }

  for _, at in reverse joined.sorted() { _ = waiting.remove(at) }
}

fn is_within(window: Int, first: Due, due: Due) -> Bool { due.deadline - first.deadline <= window }
