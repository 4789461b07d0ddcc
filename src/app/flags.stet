// The bobbins that no round can save, and why.
part of app

// The flagged bobbins, by the reason that the attendant is given.
pub data Flags { out_of_reach: List<Due>, crowded_out: List<Due> }

spec fn is_most_urgent_first(dues: [Due]) -> Bool {
  every at in 1..dues.size { dues[at - 1].deadline <= dues[at].deadline }
}

pub fn App.flags(self) -> Flags {
  spec flagged = @forecast.plan.flagged
  claim every due: Due {
    result.out_of_reach.count_of(due) + result.crowded_out.count_of(due) == flagged.count_of(due)
  }

  // The attendant can't go to a bobbin before being back from any walk.
  spec attendant = @rack.job.attendant
  claim every due in result.out_of_reach { not can_reach(attendant, @forecast.free_at, due) }
  claim every due in result.crowded_out { can_reach(attendant, @forecast.free_at, due) }

  // The screen may only have room for the first few.
  claim is_most_urgent_first(result.out_of_reach) and is_most_urgent_first(result.crowded_out)

  dues = @forecast.plan.flagged.sorted_by(due => due.deadline)
  Flags {
    out_of_reach: dues.filter(due => not @is_within_reach(due)),
    crowded_out: dues.filter(due => @is_within_reach(due)),
  }
}

fn App.is_within_reach(self, due: Due) -> Bool {
  plan.is_within_reach(@rack.job.attendant, @forecast.free_at, due)
}
