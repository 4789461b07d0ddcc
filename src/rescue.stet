// An exact search for the rounds that save the most of a few urgent bobbins. Taking them in order
// of their deadlines can lose one that another order would save.
import ./job { Attendant }
import ./plan { Due, screen_place, visit_time, walk_time }

// The work doubles with each bobbin, and it's done again after every woven row.
pub const max_bobbins = 8

// `changed` has a bit for each bobbin, and `used` counts those of the current round.
data Situation { changed: Int, place: Size, used: Size }

// Of two ways to reach a Situation, only the earlier can matter.
data Way { time: Int, rounds: List<List<Due>> }

pub fn best_rounds(attendant: Attendant, free_at: Int, dues: [Due]) -> List<List<Due>> {
  require dues.size <= max_bobbins

  start = Situation { changed: 0, place: screen_place, used: 0 }
  var ways = Map.of_pairs([(start, Way { time: free_at, rounds: [] })])
  loop {
    longer = with_one_more(attendant, dues, ways)
    if longer.is_empty() { break }
    ways = longer
  }

  ends = ways.entry_list()
  first_back =
    ends.min_by(end => end.value.time + walk_time(attendant, end.key.place, screen_place))
  first_back?.value.rounds else panic("there's always a way")
}

fn with_one_more(
  attendant: Attendant,
  dues: [Due],
  ways: Map<Situation, Way>,
) -> Map<Situation, Way> {
  var longer = Map<Situation, Way>()
  for now, way in ways {
    for index, due in dues {
      if (now.changed & (1 << index)) != 0 { continue }
      for is_new_round in [false, true] {
        if not is_new_round and not 0 < now.used < attendant.carries { continue }
        time = way.time + time_to_change(attendant, now.place, due, is_new_round)
        used = if is_new_round { 1 } else { now.used + 1 }
        next = Situation { changed: now.changed | (1 << index), place: due.place, used }
        if time > due.deadline or (longer.get(next) is some(known) and known.time <= time) {
          continue
        }

        var rounds = way.rounds
        if is_new_round { rounds.push([]) }
        rounds[rounds.size - 1].push(due)
        longer[next] = Way { time, rounds }
      }
    }
  }

  longer
}

fn time_to_change(attendant: Attendant, from: Size, due: Due, is_new_round: Bool) -> Int {
  if not is_new_round { return visit_time(attendant, from, due) }
  walk_time(attendant, from, screen_place) + visit_time(attendant, screen_place, due)
}
