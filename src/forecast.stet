// Every bobbin's outlook, and the plan for those that are due.
import ./job { Bobbin }
import ./plan { Due, Plan, are_one_at_a_time, is_walkable, visits }
import ./rack { Outlook, Rack }
import ./rounds

pub data Forecast { outlooks: List<Outlook>, plan: Plan }

spec fn is_in_a_round_or_flagged(plan: Plan, due: Due) -> Bool {
  visits(plan.rounds, due) > 0 or plan.flagged.has(due)
}

pub fn Forecast.new(rack: Rack) -> Forecast {
  claim result.outlooks.size == rack.mounted.size
  claim every bobbin, outlook in result.outlooks { outlook == rack.outlook(bobbin) }

  // No bobbin runs out unannounced.
  claim every bobbin, outlook in result.outlooks {
    if outlook.deadline is some(deadline) {
      is_in_a_round_or_flagged(result.plan, due_at(rack, bobbin, deadline))
    }
  }

  claim every round in result.plan.rounds { is_walkable(rack.job.attendant, round) }
  claim are_one_at_a_time(result.plan.rounds, 0)

  outlooks = List.filled_by(rack.mounted.size, bobbin => rack.outlook(bobbin))
  var dues = List<Due>()
  for bobbin, outlook in outlooks {
    if outlook.deadline is some(deadline) { dues.push(due_at(rack, bobbin, deadline)) }
  }

  attendant = rack.job.attendant
  Forecast { outlooks, plan: Plan.new(attendant, 0, dues, rounds.propose(attendant, 0, dues)) }
}

fn due_at(rack: Rack, bobbin: Bobbin, deadline: Int) -> Due {
  Due { bobbin, place: rack.job.column_of(bobbin) + 1, deadline }
}
