const attendant = Attendant { step_ms: 1, change_ms: 10, carries: 2 }
const near = Due { bobbin: 0, place: 2, deadline: 100 }
const middle = Due { bobbin: 1, place: 5, deadline: 100 }
const far = Due { bobbin: 2, place: 30, deadline: 50 }

test "a round is timed step by step, out and back" {
  plan = Plan.new(attendant, 0, [near, far], [Proposal { leaves: 10, dues: [far, near] }])
  stops = [Stop { due: far, done: 50 }, Stop { due: near, done: 88 }]
  expect plan == Plan { rounds: [Round { leaves: 10, stops, returns: 90 }], flagged: [] }
}

test "a change that would be a moment late is flagged" {
  plan = Plan.new(attendant, 11, [far], [Proposal { leaves: 0, dues: [far] }])
  expect plan == Plan { rounds: [], flagged: [far] }
  expect is_within_reach(attendant, 10, far) and not is_within_reach(attendant, 11, far)
}

test "a bobbin that's forgotten or can't be carried is flagged" {
  dues = [near, middle, far]
  expect Plan.new(attendant, 0, dues, []).flagged == dues
  expect Plan.new(attendant, 0, dues, [Proposal { leaves: 0, dues: [far, middle, near] }]).flagged
    == [near]
}

test "a round waits for the one before, and no bobbin is visited twice" {
  proposals = [Proposal { leaves: 0, dues: [near] }, Proposal { leaves: 0, dues: [near, middle] }]
  plan = Plan.new(attendant, 0, [near, middle], proposals)
  expect plan.rounds[1]
    == Round { leaves: 14, stops: [Stop { due: middle, done: 29 }], returns: 34 }
}
