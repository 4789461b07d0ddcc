// Chooses which bobbins share a round. Short walks and little waste are given up only as far as
// that saves more bobbins, or keeps more of the margin for those that are saved.
import ./job { Attendant, Bobbin }
import ./plan { Due, Proposal, is_within_reach, screen_place, visit_time }
import ./rescue
import ./route { Route }

// Which bobbins are first to join a round.
type Priority = nearest | soonest

// A search for the `most` bobbins is judged by how many it saves. One that needs `all` of them is
// judged by the margin that it keeps, and can give up at the first bobbin that doesn't fit.
type Goal = most | all

// The ways to draft rounds, with the shortest walks first. One that `rescues` opens with the best
// rounds for the most urgent few.
table Tactic          | rescues: Bool | priority: Priority {
  nearest_only        | false         | :nearest
  rescue_then_nearest | true          | :nearest
  rescue_then_soonest | true          | :soonest
}

// A draft for the most bobbins is slow, since it goes on to try each that doesn't fit in every
// round. So that search does without the tactic whose purpose is to keep a rescue's walks short.
table is_worth_trying(tactic: Tactic, goal: Goal) -> Bool {
  :rescue_then_nearest | :most => false
  _                    | _     => true
}

// The search for more margin stops once its tries have placed this many bobbins, since it's done
// again after every woven row. A rack of a few hundred never gets that far.
const max_effort = 6000

// The attendant can leave at `free_at`, and was last shown the `earlier` rounds.
type Planner { attendant: Attendant, free_at: Int, earlier: [List<Bobbin>] }

pub fn propose(
  attendant: Attendant,
  free_at: Int,
  all_dues: [Due],
  earlier: [List<Bobbin>] = [],
) -> List<Proposal> {
  dues = by_deadline(all_dues.filter(due => is_within_reach(attendant, free_at, due)))
  if dues.is_empty() { return [] }

  // The stages are in this order so that no bobbin is flagged for the margin's sake.
  planner = Planner { attendant, free_at, earlier }
  fullest = planner.save_the_most(dues)
  planner.keep_the_most_margin(fullest, dues).proposals()
}

fn by_deadline(dues: [Due]) -> List<Due> { dues.sorted_by(due => (due.deadline, due.place)) }

fn Planner.save_the_most(self, dues: [Due]) -> Route {
  var route = @best_with_fallbacks(@search(dues, :most), dues, :most)
  while @with_more_saved(route, dues) is some(fuller) { route = fuller }
  route
}

// Returns rounds that save more bobbins, if putting off those that can wait makes room for any.
fn Planner.with_more_saved(self, route: Route, dues: [Due]) -> Route? {
  if route.bobbin_count() == dues.size { return none }

  // No margin is kept, or a bobbin might stay in the round for that while another was flagged.
  var shorter = copy route
  shorter.put_off_what_can_wait(margin: 0)
  if shorter == route { return none }
  fuller = @build_on(shorter.bobbins(), dues, :most)
  if fuller.bobbin_count() > route.bobbin_count() { fuller } else { none }
}

// Rounds with more in hand, or a shorter first one, may have room for another bobbin. Saving it
// comes first, and the margin is then sought again. That ends with the first pass to save no more.
fn Planner.keep_the_most_margin(self, take fullest: Route, dues: [Due]) -> Route {
  var route = fullest, saved = 0
  while route.bobbin_count() > saved {
    saved = route.bobbin_count()
    var roomier = @with_more_margin(route)
    roomier.put_off_what_can_wait(@attendant.margin_ms)
    if roomier != route { route = @build_on(roomier.bobbins(), dues, :most) }
  }

  route
}

// Returns these rounds, or others for the very same bobbins that keep more of the margin.
fn Planner.with_more_margin(self, route: Route) -> Route {
  if route.has_whole_margin() { return route }

  // This tries for the whole margin, and then halves the range that's in doubt.
  dues = by_deadline(route.dues())
  var best = copy route, wanted: Int = @attendant.margin_ms, too_much = wanted + 1, effort = 0
  while best.margin_kept() < wanted < too_much and effort < max_effort {
    found = @search_with_margin(dues, wanted)
    effort += found.bobbin_count()
    if found.improves_on(best) { best = found } else { too_much = wanted }
    wanted = (best.margin_kept() + too_much) / 2
  }

  @best_with_fallbacks(best, dues, :all)
}

// A search can miss the rounds that it found a moment ago, and even the plainest rounds of all. So
// both stages try those too, and take them if they're better than what was `found`.
fn Planner.best_with_fallbacks(self, take found: Route, dues: [Due], goal: Goal) -> Route {
  if goal.is_met_by(found, dues) { return found }

  kept = @build_on(@earlier, dues, goal)
  best = if goal.prefers(kept, found) { kept } else { found }
  if goal.is_met_by(best, dues) { return best }

  full_loads = @by_full_loads(dues) else return best
  if not goal.prefers(full_loads, best) { return best }
  match goal {
    :most => full_loads
    :all => @with_shorter_walks(full_loads, dues)
  }
}

fn Goal.is_met_by(self, route: Route, dues: [Due]) -> Bool {
  match self {
    :most => route.bobbin_count() == dues.size
    :all => route.has_whole_margin()
  }
}

fn Goal.prefers(self, route: Route, other: Route) -> Bool {
  match self {
    :most => route.bobbin_count() > other.bobbin_count()
    :all => route.improves_on(other)
  }
}

// Takes the bobbins in their order, a full load at a time. Returns none unless that saves them all.
fn Planner.by_full_loads(self, dues: [Due]) -> Route? {
  loads = dues.chunks(@attendant.carries).map(load => load.map(due => due.bobbin))
  route = @build_on(loads, dues, :all)
  if route.bobbin_count() == dues.size { route } else { none }
}

// Full loads show that their margin can be had, and the search may keep it with less walking.
fn Planner.with_shorter_walks(self, take full_loads: Route, dues: [Due]) -> Route {
  found = @search_with_margin(dues, full_loads.margin_kept())
  if found.bobbin_count() == dues.size { found } else { full_loads }
}

// Keeps those of the rounds that are in time, and fits the other bobbins around them.
fn Planner.build_on(self, rounds: [List<Bobbin>], dues: [Due], goal: Goal) -> Route {
  @draft(still_due(rounds, dues), dues, @attendant.gather_ms, :nearest, goal)
}

// Searches as if each bobbin were due sooner by `margin`, or as soon as it can be reached. If they
// can't all be, it returns as many as it got to.
fn Planner.search_with_margin(self, dues: [Due], margin: Int) -> Route {
  sooner = dues.map(due => {
    soonest = @free_at + visit_time(@attendant, screen_place, due)
    Due { ..due, deadline: max(due.deadline - margin, soonest) }
  })

  found = @search(by_deadline(sooner), :all)
  var route = Route.new(@attendant, @free_at)
  for round in still_due(found.bobbins(), dues) { _ = route.add_round(round) }
  route
}

fn still_due(rounds: [List<Bobbin>], dues: [Due]) -> List<List<Due>> {
  due_of = Map.of(dues, due => (due.bobbin, due))
  rounds
    .map(round => round.filter_map(bobbin => due_of.get(bobbin)))
    .filter(round => not round.is_empty())
}

// Widens the window until every bobbin is saved, or it can't get any wider.
fn Planner.search(self, dues: [Due], goal: Goal) -> Route {
  var best = Route.new(@attendant, @free_at), window: Int = @attendant.gather_ms
  var rescued = List<List<Due>>(), rescue_size = 0
  loop {
    urgent = dues[..dues.partition_point(due => is_within(window, dues[0], due))]
    few = urgent.first_items(rescue.max_bobbins)
    for tactic in Tactic.all {
      if not is_worth_trying(tactic, goal) { continue }
      if tactic.rescues and few.size > rescue_size {
        (rescued, rescue_size) = (rescue.best_rounds(@attendant, @free_at, few), few.size)

        // That search is exact, so there's no use in going on.
        if goal is :all and rescued.sum(round => round.size) < few.size { return best }
      }

      opening: [List<Due>] = if tactic.rescues { rescued } else { [] }
      route = @draft(opening, dues, window, tactic.priority, goal)
      if route.bobbin_count() == dues.size { return route }
      if route.bobbin_count() > best.bobbin_count() { best = route }
    }

    if urgent.size == dues.size { return best }
    window = max(window * 4, @attendant.change_ms)
  }
}

// Begins with the `opening` rounds that are in time. After those, the most urgent bobbin starts
// each round, and is joined by others that are due within `window` of it. The dues are in order of
// their deadlines.
fn Planner.draft(
  self,
  opening: [List<Due>],
  dues: [Due],
  window: Int,
  priority: Priority,
  goal: Goal,
) -> Route {
  var route = Route.new(@attendant, @free_at), placed = Set<Due>()
  for round in opening {
    if route.add_round(round) { placed.extend(round) }
  }

  // The most urgent are at the end, where they're quick to take out.
  var waiting = dues.filter(due => not placed.has(due)).reversed()
  while waiting.pop() is some(first) {
    if route.add_round([first]) {
      gather(edit route, first, window, priority, edit waiting)
    } else if not route.squeeze_in(first) and goal is :all {
      break
    }
  }

  route
}

// Fills the round that `first` began.
fn gather(edit route: Route, first: Due, window: Int, priority: Priority, edit waiting: List<Due>) {
  too_far_off = waiting.partition_point(due => not is_within(window, first, due))
  var candidates = List.filled_by(waiting.size - too_far_off, rank => waiting.size - 1 - rank)
  if priority is :nearest {
    candidates.sort_by_int(at => (waiting[at].place - first.place).abs())
  }

  var joined = List<Size>()
  for at in candidates {
    if route.join_last_round(waiting[at]) { joined.push(at) }
  }

  for _, at in reverse joined.sorted() { _ = waiting.remove(at) }
}

fn is_within(window: Int, first: Due, due: Due) -> Bool { due.deadline - first.deadline <= window }
