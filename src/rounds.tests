import random
import ./plan { Plan }

const attendant = Attendant { step_ms: 1, change_ms: 10, carries: 3, margin_ms: 50, gather_ms: 500 }

// Each bobbin is given as its place and its deadline.
fn dues_of(bobbins: [(Size, Int)]) -> List<Due> {
  List.filled_by(bobbins.size, bobbin => {
    Due { bobbin, place: bobbins[bobbin].0, deadline: bobbins[bobbin].1 }
  })
}

fn plan_for(
  walker: Attendant,
  bobbins: [(Size, Int)],
  free_at: Int = 0,
  earlier: [List<Bobbin>] = [],
) -> Plan {
  dues = dues_of(bobbins)
  Plan.new(walker, free_at, dues, propose(walker, free_at, dues, earlier))
}

fn places(made: Plan) -> List<List<Size>> {
  made.rounds.map(round => round.stops.map(stop => stop.due.place))
}

test "nothing due needs no round" {
  expect plan_for(attendant, []) == Plan { rounds: [], flagged: [] }
}

test "a round leaves as late as the margin allows, or at once if that's gone" {
  expect plan_for(attendant, [(20, 1000)]).rounds[0].leaves == 920
  expect plan_for(attendant, [(20, 40)]).rounds[0].leaves == 0
}

test "neighbors share a round, even when their deadlines alternate" {
  made = plan_for(attendant, [(90, 2000), (2, 2010), (92, 2020), (4, 2030), (91, 2040), (3, 2050)])
  expect places(made).map(round => round.sorted()) == [[90, 91, 92], [2, 3, 4]]
  expect made.rounds.map(round => round.returns - round.leaves) == [214, 38]
}

test "a bobbin isn't changed far too early for the sake of company" {
  expect places(plan_for(attendant, [(5, 1000), (6, 1500)])) == [[5, 6]]
  expect places(plan_for(attendant, [(5, 1000), (6, 1501)])) == [[5], [6]]
}

test "an urgent bobbin comes first, and the others are changed on the way back" {
  expect places(plan_for(attendant, [(10, 400), (50, 100), (30, 300)])) == [[50, 30, 10]]
}

test "a round is brought forward to make time for the next" {
  made = plan_for(Attendant { ..attendant, carries: 1 }, [(10, 1000), (20, 1000)])
  expect made.rounds.map(round => (round.leaves, round.returns)) == [(890, 920), (920, 970)]
}

test "a bobbin that's out of reach doesn't spoil the others' round" {
  made = plan_for(attendant, [(50, 59), (5, 70), (6, 80)])
  expect places(made) == [[5, 6]] and made.flagged.map(due => due.place) == [50]
}

test "with time in hand, each change keeps its margin and no round doubles back" (
  bobbins: List<(u8, u16)>,
) {
  made = plan_for(attendant, bobbins.map(((place, time)) => (Size(place), 10_000_000 + Int(time))))
  expect made.flagged.is_empty()
  for round in made.rounds {
    farthest = round.stops.map(stop => stop.due.place).max() else panic("a round has a stop")
    expect round.returns - round.leaves == 2 * farthest + 10 * round.stops.size
    expect round.stops.all(stop => stop.done + 50 <= stop.due.deadline)
  }
}

test "a near bobbin goes ahead of a more urgent far one, if that saves both" {
  made = plan_for(Attendant { ..attendant, carries: 1 }, [(50, 75), (1, 80)])
  expect places(made) == [[1], [50]]
}

test "a bobbin joins a round early, if that's the only way to save it" {
  made = plan_for(Attendant { ..attendant, gather_ms: 0 }, [(50, 60), (51, 80), (9, 900_000)])
  expect places(made) == [[50, 51], [9]]
}

test "when not all can be saved, two are saved in place of one" {
  made = plan_for(attendant, [(20, 30), (1, 31), (2, 32)])
  expect made.flagged.map(due => due.place) == [20]
}

test "a whole rack that's due at once is started early enough" {
  // Each three neighbors need a trip to the farthest of them, and three changes.
  needed = 2 * (3 + 300) * 100 / 2 + 300 * 10
  expect plan_for(attendant, List.filled_by(300, at => (at + 1, needed))).flagged.is_empty()
}

// Tries every order, with and without a return to the screen before each bobbin.
fn most_saved(walker: Attendant, bobbins: [(Size, Int)], time: Int, place: Int, used: Int) -> Int {
  var most = 0
  for at, (target, deadline) in bobbins {
    others = bobbins[..at] + bobbins[at + 1..]
    direct = time + (target - place).abs() * walker.step_ms + walker.change_ms
    if used < walker.carries and direct <= deadline {
      most = max(most, 1 + most_saved(walker, others, direct, target, used + 1))
    }

    restocked = time + (target + place) * walker.step_ms + walker.change_ms
    if place > 0 and restocked <= deadline {
      most = max(most, 1 + most_saved(walker, others, restocked, target, 1))
    }
  }

  most
}

type Place = Size where 1 <= it <= 30
type Few = Int where 1 <= it <= 4
type UpToEight = Size where it <= 8

test "among a few bobbins, no plan at all flags fewer" (
  drawn: [(Place, u8); 8],
  count: UpToEight,
  carries: Few,
  gather_ms: u8,
  free_at: Few,
) {
  walker = Attendant { ..attendant, carries, gather_ms }
  bobbins = drawn[..count].map(((place, deadline)) => (Size(place), Int(deadline) % 150))
  expect plan_for(walker, bobbins, free_at).flagged.size
    == count - most_saved(walker, bobbins, free_at, 0, 0)
}

// Counts up to the margin, with every round leaving as soon as it can.
fn least_in_hand(walker: Attendant, free_at: Int, rounds: [List<Due>]) -> Int {
  var time = free_at, least: Int = walker.margin_ms
  for round in rounds {
    var place = 0
    for due in round {
      time += (due.place - place).abs() * walker.step_ms + walker.change_ms
      least = min(least, due.deadline - time)
      place = due.place
    }

    time += place * walker.step_ms
  }

  least
}

fn dues_by_round(made: Plan) -> List<List<Due>> {
  made.rounds.map(round => round.stops.map(stop => stop.due))
}

fn is_on_time(walker: Attendant, rounds: [List<Due>]) -> Bool {
  rounds.all(round => round.size <= walker.carries) and least_in_hand(walker, 0, rounds) >= 0
}

test "among many bobbins, none that's flagged would fit anywhere in the rounds" (
  seed: u64,
  carries: Few,
  is_replanned: Bool,
) {
  var rng = random.new(seed)
  walker = Attendant { ..attendant, carries, gather_ms: rng.below(200) }
  bobbins = List.filled_by(30, _ => (Size(1 + rng.below(30)), Int(rng.below(700))))
  var made = plan_for(walker, bobbins)
  if is_replanned {
    earlier = made.rounds.map(round => round.bobbins())
    later = bobbins.map(((place, deadline)) => (place, deadline - rng.below(3)))
    made = plan_for(walker, later, earlier: earlier)
  }

  rounds = dues_by_round(made)
  for due in made.flagged {
    for index in 0..=rounds.size {
      var with_trip = copy rounds
      with_trip.insert(index, [due])
      expect not is_on_time(walker, with_trip)
    }

    for index, round in rounds {
      for at in 0..=round.size {
        var with_stop = copy rounds
        with_stop[index].insert(at, due)
        expect not is_on_time(walker, with_stop)
      }
    }
  }
}

fn in_full_loads(walker: Attendant, made: Plan) -> List<List<Due>> {
  dues = dues_by_round(made).flat_map(round => copy round)
  dues.sorted_by(due => (due.deadline, due.place)).chunks(walker.carries).map(load => copy load)
}

test "no plan keeps less in hand than full loads by deadline, or flags a bobbin to keep more" (
  seed: u64,
) {
  var rng = random.new(seed)
  for count in [3, 6, 12, 30] {
    walker = Attendant {
      step_ms: rng.below(3),
      change_ms: 1 + rng.below(20),
      carries: 1 + rng.below(5),
      margin_ms: rng.below(120),
      gather_ms: rng.below(3) * rng.below(400),
    }

    (free_at, span) = (rng.below(2) * rng.below(40), count * (10 + rng.below(80)))
    bobbins = List.filled_by(count, _ => (Size(1 + rng.below(30)), 10 * rng.below(span / 10)))
    made = plan_for(walker, bobbins, free_at)
    in_hand = least_in_hand(walker, free_at, dues_by_round(made))
    expect in_hand >= least_in_hand(walker, free_at, in_full_loads(walker, made))

    // Putting the rounds off gives none of that away.
    expect made.rounds.all(
      round => round.stops.all(stop => stop.due.deadline - stop.done >= in_hand)
    )

    without_margin = plan_for(Attendant { ..walker, margin_ms: 0 }, bobbins, free_at)
    expect made.flagged.all(due => without_margin.flagged.has(due))
  }
}

test "a bobbin is saved even if that takes all of another's margin" {
  made = plan_for(attendant, [(30, 40), (1, 79)])
  expect places(made) == [[30, 1]] and made.rounds[0].stops[1].done == 79
}

test "walks stay short when they're changed for the margin" {
  // By deadline, each of the later loads would go to both ends.
  later: List<(Size, Int)> = [(90, 5000), (2, 5010), (92, 5020), (4, 5030), (91, 5040), (3, 5050)]
  made = plan_for(attendant, later + [(1, 61), (2, 400), (3, 400), (60, 130)])
  expect least_in_hand(attendant, 0, dues_by_round(made)) == 50
  expect places(made).last_items(2).map(round => round.sorted()) == [[90, 91, 92], [2, 3, 4]]
}

test "among a few bobbins, no plan that saves the same ones keeps more in hand" (seed: u64) {
  var rng = random.new(seed)
  walker = Attendant { ..attendant, carries: 1 + rng.below(4), gather_ms: rng.below(300) }
  made = plan_for(
    walker,
    List.filled_by(1 + rng.below(8), _ => (Size(1 + rng.below(30)), rng.below(220))),
  )
  in_hand = least_in_hand(walker, 0, dues_by_round(made))
  saved = dues_by_round(made).flat_map(round => round.map(due => (due.place, due.deadline)))

  // With more in hand, they could all be saved by leaving that much later.
  expect in_hand == walker.margin_ms or most_saved(walker, saved, in_hand + 1, 0, 0) < saved.size
}

test "a later search loses no more of the margin than the time that has passed" (seed: u64) {
  var rng = random.new(seed)
  bobbins = List.filled_by(30, _ => (Size(1 + rng.below(30)), 40 + rng.below(900)))
  made = plan_for(attendant, bobbins)
  in_hand = least_in_hand(attendant, 0, dues_by_round(made))
  passed = rng.below(in_hand + 1)
  earlier = dues_by_round(made).map(round => round.map(due => due.bobbin))
  again = plan_for(attendant, bobbins, passed, earlier)
  if made.flagged.is_empty() {
    expect again.flagged.is_empty()
    expect least_in_hand(attendant, passed, dues_by_round(again)) >= in_hand - passed
  }
}

test "a rack that's too large to search in full still keeps as much in hand as full loads" {
  var rng = random.new(u64(each(0..10)))
  urgent = List.filled_by(6, _ => (Size(1 + rng.below(30)), 40 + rng.below(200)))
  made =
    plan_for(attendant, urgent + List.filled_by(max_effort, at => (1 + at % 30, 9000 + 100 * at)))
  expect least_in_hand(attendant, 0, dues_by_round(made))
    >= least_in_hand(attendant, 0, in_full_loads(attendant, made))
}

// A row is a second and uses one unit, so each bobbin is given as its column and its length.
fn plan_for_lengths(walker: Attendant, lengths: [(Size, Int)]) -> Plan {
  plan_for(walker, lengths.map(((column, length)) => (column, (length - 1) * 1000)))
}

test "sixteen bobbins that three at a time would save are all saved" {
  walker = Attendant { step_ms: 1000, change_ms: 10_000, carries: 3, margin_ms: 20_000 }
  lengths: List<(Size, Int)> = [
    (3, 34),
    (10, 51),
    (5, 66),
    (17, 98),
    (9, 116),
    (4, 131),
    (22, 167),
    (23, 178),
    (20, 191),
    (12, 233),
    (14, 245),
    (6, 263),
    (21, 300),
    (7, 324),
    (2, 339),
    (8, 359),
  ]

  too_soon: List<(Size, Int)> = each([], [(1, 5)])
  made = plan_for_lengths(walker, lengths + too_soon)
  expect made.flagged.map(due => due.place) == too_soon.map(((column, _)) => column)
  expect made.rounds.all(round => round.stops.all(stop => stop.due.deadline - stop.done >= 20_000))
}

// Returns bobbins that are each due soon after full loads in this order would change them.
fn tight_rack(
  edit rng: random.Rng,
  walker: Attendant,
  free_at: Int,
  count: Size,
) -> List<(Size, Int)> {
  slack = 1 + rng.below(25)
  var bobbins = List<(Size, Int)>(), time = free_at, place = 0
  for at in 0..count {
    if at % walker.carries == 0 { (time, place) = (time + place * walker.step_ms, 0) }
    target = 1 + rng.below(30)
    time += (target - place).abs() * walker.step_ms + walker.change_ms
    place = target
    bobbins.push((target, max(time + rng.below(slack), bobbins.last()?.1 else 0)))
  }

  bobbins
}

test "no bobbin within reach is flagged if full loads by deadline would save them all" (seed: u64) {
  var rng = random.new(seed)
  for count in [16, 30, 60] {
    walker = Attendant {
      step_ms: 1,
      change_ms: 1 + rng.below(20),
      carries: 1 + rng.below(9),
      margin_ms: rng.below(2) * rng.below(120),
      gather_ms: rng.below(3) * rng.below(400),
    }

    free_at = rng.below(2) * rng.below(40)
    var bobbins = tight_rack(edit rng, walker, free_at, count)
    for _ in 0..rng.below(3) { bobbins.push((1 + rng.below(30), rng.below(free_at + 20))) }
    rng.shuffle(edit bobbins)

    reachable = dues_of(bobbins).filter(due => least_in_hand(walker, free_at, [[due]]) >= 0)
    loads = reachable.sorted_by(due => (due.deadline, due.place)).chunks(walker.carries)
    if least_in_hand(walker, free_at, loads.map(load => copy load)) >= 0 {
      expect plan_for(walker, bobbins, free_at).flagged.all(due => not reachable.has(due))
    }
  }
}

test "an urgent round leaves two bobbins that are due in 11 hours for later" {
  walker = Attendant { step_ms: 250, change_ms: 10_000, carries: 12 }
  urgent: List<(Size, Int)> = [
    (7, 144),
    (8, 137),
    (9, 89),
    (11, 83),
    (15, 135),
    (19, 100),
    (39, 115),
    (41, 106),
    (42, 134),
    (53, 104),
  ]
  made = plan_for_lengths(walker, urgent + [(28, 40_000), (50, 45_000)])
  expect made.flagged.is_empty() and places(made)[1..] == [[28], [50]]
  expect least_in_hand(walker, 0, dues_by_round(made)) >= 15_750
}

// As least_in_hand, but for the first bobbin, which no plan could give more.
fn margin_of(walker: Attendant, free_at: Int, rounds: [List<Due>]) -> Int {
  var others = copy rounds
  others[0][0].deadline = Int.max_value()
  least_in_hand(walker, free_at, others)
}

test "a bobbin only joins the next round early if any later round of its own would be worse" (
  seed: u64,
) {
  var rng = random.new(seed)
  for urgent in [3, 9, 12] {
    walker = Attendant {
      step_ms: rng.below(3),
      change_ms: 1 + rng.below(20),
      carries: 2 + rng.below(15),
      margin_ms: rng.below(200),
      gather_ms: rng.below(3) * rng.below(200),
    }

    (free_at, horizon) = (rng.below(2) * rng.below(40), [400, 2000, 100_000][rng.below(3)])
    bobbins = List.filled_by(urgent + 1 + rng.below(6), at => {
      (Size(1 + rng.below(30)), 50 + rng.below(if at < urgent { 200 } else { horizon }))
    })

    rounds = dues_by_round(plan_for(walker, bobbins, free_at))
    next = rounds.first() else continue
    soonest = next.map(due => due.deadline).min() else panic("a round has a stop")
    for due in next.filter(due => due.deadline - soonest > walker.gather_ms) {
      for index in 1..=rounds.size {
        var later = copy rounds
        later[0].retain(other => other != due)
        later.insert(index, [due])

        // One that would be late has less than nothing in hand.
        expect margin_of(walker, free_at, later) < margin_of(walker, free_at, rounds)
      }
    }
  }
}

test "a bobbin joins a round early, if that keeps more of the margin" {
  made = plan_for(Attendant { ..attendant, gather_ms: 0 }, [(50, 110), (51, 180)])
  expect places(made) == [[50, 51]]
}

test "a bobbin that's put off doesn't bring forward a round that's less urgent" {
  dues = dues_of([(5, 100), (6, 5000), (7, 1000), (8, 9000)])
  var route = Route.new(attendant, 0)
  for round in [copy dues[..2], [dues[2]], [dues[3]]] { expect route.add_round(round) }
  route.put_off_what_can_wait(attendant.margin_ms)
  expect route.bobbins() == [[0], [2], [1], [3]]
}

test "the time that's gained by putting a bobbin off saves another, before it goes to the margin" {
  walker = Attendant { step_ms: 2, change_ms: 17, carries: 6, margin_ms: 172, gather_ms: 0 }
  columns: List<Size> = [26, 11, 20, 26, 12, 12, 26, 17, 16, 1, 1, 9, 11, 14, 16, 14, 16, 23]
  deadlines = [154, 139, 153, 181, 54, 109, 24, 29, 40, 154, 187, 60, 48, 216, 42, 148, 139, 28]
  bobbins =
    List.filled_by(18, at => (columns[at], deadlines[at])) + [(18, 1997), (16, 1767), (10, 1825)]
  without_margin = plan_for(Attendant { ..walker, margin_ms: 0 }, bobbins, free_at: 4)
  expect plan_for(walker, bobbins, free_at: 4).flagged.all(due => without_margin.flagged.has(due))
}
