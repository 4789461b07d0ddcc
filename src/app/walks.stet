// Starting and ending a walk, which is a round that's under way.
part of app

// Returns the bobbins of the round that's under way or comes next, in the order to change them.
pub fn App.next_bobbins(self) -> List<Bobbin> {
  if @walk is some(walk) { return walk.bobbins() }
  @forecast.plan.rounds.first()?.bobbins() else []
}

// Starts the next round, which may be before its time.
pub fn App.set_off(edit self) {
  claim if old @walk is none and (old @forecast).plan.rounds.first() is some(round) {
    @walk is some(walk)
      and walk.stops.map(stop => stop.bobbin) == round.stops.map(stop => stop.due.bobbin)
      and (every at, stop in walk.stops { stop.done == round.stops[at].done - round.leaves })
      and walk.row == @rack.woven
      and walk.duration == round.returns - round.leaves
  } else {
    self == old self
  }

  // So no bobbin is flagged for being too far along the walk, unless the queue changes.
  claim if old @walk is none and @walk is some(walk) {
    every stop in walk.stops {
      @rack.outlook(stop.bobbin).deadline is some(deadline)
        and 0 < stop.done <= deadline
        and is_changed_in_time(@rack, walk, stop)
    }
  }

  if @walk is not none { return }
  round = @forecast.plan.rounds.first() else return
  prove every at, stop in round.stops { stop.done > round.leaves >= 0 } by {
    plan.no_way_is_quicker(@rack.job.attendant, round.leaves, round.stops, at)
  }

  @walk = Walk {
    stops: round.stops.map(stop => WalkStop {
      bobbin: stop.due.bobbin,
      done: stop.done - round.leaves,
    }),
    row: @rack.woven,
    duration: round.returns - round.leaves,
  }

  @forecast.update(@rack, @walk)
}

// Takes up a walk that was under way before a restart. No rounds have been shown yet, so there are
// none to fall back on.
pub fn App.resume(edit self, take walk: Walk) {
  proved require @walk is none and is_under_way_on(@rack, walk)

  claim @walk == old walk

  @walk = walk
  @forecast = Forecast.new(@rack, @walk)
}

pub fn App.call_off(edit self) {
  @walk = none
  @forecast.update(@rack, @walk)
}

// A walk ends when it has no bobbin left.
fn take_off_walk(edit walk: Walk?, changed: [Bobbin]) {
  edit current = walk else return
  current.stops.retain(stop => not changed.has(stop.bobbin))
  if current.stops.is_empty() { walk = none }
}
