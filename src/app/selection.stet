// Which bobbin is selected.
part of app

// The selection stops at the edges of the rack.
pub fn App.move_selection(edit self, shelves: Int, columns: Int) {
  job = @rack.job
  shelf = (job.shelf_of(@selected) + shelves).clamp(0, job.colors.size - 1)
  column = (job.column_of(@selected) + columns).clamp(0, job.columns() - 1)
  @selected = job.bobbin_at(shelf, column)
}

pub fn App.select_most_urgent(edit self) {
  if @to_do().first() is some(bobbin) { @selected = bobbin }
}

// Moves the selection forward or back through the bobbins that need changing.
pub fn App.step_selection(edit self, step: Int) {
  bobbins = @to_do()
  at = bobbins.find(@selected) else return @select_most_urgent()
  @selected = bobbins[(at + step).floor_mod(bobbins.size)]
}

// Returns the bobbins that need changing, in the order that the screen lists them.
fn App.to_do(self) -> List<Bobbin> {
  var bobbins = @forecast.plan.flagged.sorted_by(due => due.deadline).map(due => due.bobbin)
  if @walk is some(walk) {
    for stop in walk.stops { bobbins.push_unique(stop.bobbin) }
  }

  for round in @forecast.plan.rounds { bobbins.append(round.bobbins()) }
  bobbins
}
