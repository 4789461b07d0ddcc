import ./plan { Plan }

const attendant = Attendant { step_ms: 1, change_ms: 10, carries: 3, margin_ms: 50, gather_ms: 500 }

// Each bobbin is given as its place and its deadline.
fn plan_for(walker: Attendant, bobbins: [(Size, Int)], free_at: Int = 0) -> Plan {
  dues = List.filled_by(bobbins.size, bobbin => {
    Due { bobbin, place: bobbins[bobbin].0, deadline: bobbins[bobbin].1 }
  })

  Plan.new(walker, free_at, dues, propose(walker, free_at, dues))
}

fn places(made: Plan) -> List<List<Size>> {
  made.rounds.map(round => round.stops.map(stop => stop.due.place))
}

test "nothing due needs no round" {
  expect plan_for(attendant, []) == Plan { rounds: [], flagged: [] }
}

test "a round leaves as late as the margin allows, or at once if that's gone" {
  expect plan_for(attendant, [(20, 1000)]).rounds[0].leaves == 920
  expect plan_for(attendant, [(20, 40)]).rounds[0].leaves == 0
}

test "neighbors share a round, even when their deadlines alternate" {
  made = plan_for(attendant, [(90, 2000), (2, 2010), (92, 2020), (4, 2030), (91, 2040), (3, 2050)])
  expect places(made).map(round => round.sorted()) == [[90, 91, 92], [2, 3, 4]]
  expect made.rounds.map(round => round.returns - round.leaves) == [214, 38]
}

test "a bobbin isn't changed far too early for the sake of company" {
  expect places(plan_for(attendant, [(5, 1000), (6, 1500)])) == [[5, 6]]
  expect places(plan_for(attendant, [(5, 1000), (6, 1501)])) == [[5], [6]]
}

test "an urgent bobbin comes first, and the others are changed on the way back" {
  expect places(plan_for(attendant, [(10, 400), (50, 100), (30, 300)])) == [[50, 30, 10]]
}

test "a round is brought forward to make time for the next" {
  made = plan_for(Attendant { ..attendant, carries: 1 }, [(10, 1000), (20, 1000)])
  expect made.rounds.map(round => (round.leaves, round.returns)) == [(890, 920), (920, 970)]
}

test "a bobbin that's out of reach doesn't spoil the others' round" {
  made = plan_for(attendant, [(50, 59), (5, 70), (6, 80)])
  expect places(made) == [[5, 6]] and made.flagged.map(due => due.place) == [50]
}

test "with time in hand, each change keeps its margin and no round doubles back" (
  bobbins: List<(u8, u16)>,
) {
  made = plan_for(attendant, bobbins.map(((place, time)) => (Size(place), 10_000_000 + Int(time))))
  expect made.flagged.is_empty()
  for round in made.rounds {
    farthest = round.stops.map(stop => stop.due.place).max() else panic("a round has a stop")
    expect round.returns - round.leaves == 2 * farthest + 10 * round.stops.size
    expect round.stops.all(stop => stop.done + 50 <= stop.due.deadline)
  }
}
