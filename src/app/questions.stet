// Asking the attendant to confirm a change, or to take one back, and acting on a yes.
part of app

// What the attendant is asked to confirm. Only a key can alter it, so a row that's woven meanwhile
// can't change what's agreed to.
pub type Question = acknowledge(Entry) | undo(Change)

// Changes that were made at `row`, and asked about when `asked_at` rows had been woven.
pub data Entry { row: RowCount, asked_at: RowCount, changes: List<Change> }

fn Entry.new(rack: Rack, bobbins: [Bobbin], row: RowCount, asked_at: RowCount) -> Entry {
  Entry { row, asked_at, changes: bobbins.map(bobbin => rack.change_at(bobbin, row)) }
}

// However long a question stays open, it's about the bobbins that are mounted and their real yarn.
spec fn is_true_of(rack: Rack, question: Question) -> Bool {
  match question {
    :acknowledge(entry) => entry.row <= entry.asked_at <= rack.woven
      and every change in entry.changes {
        change.bobbin < rack.mounted.size
          and rack.mounted[change.bobbin].since <= change.row == entry.row
          and change.leftover == left_after(rack, change.bobbin, change.row)
      }
    :undo(latest) => rack.changes.last_where(change => change.bobbin == latest.bobbin) == latest
  }
}

spec fn is_about(entry: Entry, bobbins: [Bobbin]) -> Bool {
  entry.changes.size == bobbins.size
    and every at, change in entry.changes { change.bobbin == bobbins[at] }
}

// The row of a bobbin on the walk starts at setting off. If it's left there, the new bobbin never
// has less yarn than the forecast says, however late it's acknowledged.
pub fn App.ask_about_selected(edit self) {
  claim @question is some(:acknowledge(entry))
    and is_about(entry, [@selected])
    and entry.asked_at == @rack.woven
    and entry.row == match @walk {
      some(walk) if walk.stops.any(stop => stop.bobbin == @selected) => walk.row
      else => @rack.woven
    }

  claim self == App { ..old self, question: @question }

  row = if @walk is some(walk) and walk.has(@selected) { walk.row } else { @rack.woven }
  @question = :acknowledge(Entry.new(@rack, [@selected], row, @rack.woven))
}

pub fn App.ask_about_walk(edit self) {
  claim if @walk is some(walk) {
    @question is some(:acknowledge(entry))
      and is_about(entry, walk.stops.map(stop => stop.bobbin))
      and entry.asked_at == @rack.woven
      and entry.row == walk.row
  }

  claim self == App { ..old self, question: @question }

  if @walk is some(walk) {
    @question = :acknowledge(Entry.new(@rack, walk.bobbins(), walk.row, @rack.woven))
  }
}

pub fn App.ask_about_undo(edit self) {
  claim if @rack.changes.last() is some(change) { @question == :undo(change) }

  if @rack.changes.last() is some(change) { @question = :undo(change) }
}

pub fn App.ask_about_undoing_selected(edit self) {
  claim if @rack.changes.any(change => change.bobbin == @selected) {
    @question is some(:undo(latest)) and latest.bobbin == @selected
  } else {
    self == old self
  }

  if @rack.latest_change(@selected) is some(change) { @question = :undo(change) }
}

// Moves the row of the changes that are asked about.
pub fn App.move_row(edit self, rows: Int) {
  // It goes all the way, unless it meets the question's opening, an earlier change or row 0.
  claim if (old @question) is some(:acknowledge(before)) {
    @question is some(:acknowledge(entry))
      and is_about(entry, before.changes.map(change => change.bobbin))
      and entry.asked_at == before.asked_at
      and if entry.row > before.row + rows {
        entry.row == 0
          or entry.changes.any(change => @rack.mounted[change.bobbin].since == entry.row)
      } else {
        entry.row == min(before.row + rows, before.asked_at)
      }
  } else {
    @question == old @question
  }

  claim self == App { ..old self, question: @question }

  some(:acknowledge(entry)) = @question else return
  bobbins = entry.changes.map(change => change.bobbin)
  earliest = bobbins.map(bobbin => @rack.mounted[bobbin].since).max() else 0
  row = (entry.row + rows).clamp(earliest, entry.asked_at)
  @question = :acknowledge(Entry.new(@rack, bobbins, row, entry.asked_at))
}

pub fn App.dismiss(edit self) { (@question, @save_failure) = (none, none) }

// `save` is given the state as it is, and the whole record of changes as it's to be. If it fails,
// the question stays open, and the forecast stays as it was.
pub fn App.confirm(edit self, save: fn(App, [Change]) fails io.Error) {
  claim if old @question is none { self == old self and save_record never called }
  claim if @question is not none {
    save_record failed _
      and @save_failure is not none
      and self == App { ..old self, save_failure: @save_failure }
  }

  // A question is only closed by a save, and what was saved is the record that the rack then has.
  claim if old @question is not none and @question is none {
    save_record never failed and last save_record(_, saved, _) returned _ and saved == @rack.changes
  }

  // That record differs by just what was agreed to.
  claim if old @question is some(:acknowledge(entry)) and @question is none {
    @rack.changes == old @rack.changes + entry.changes
  }

  claim if old @question is some(:undo(latest)) and @question is none {
    is_taken_back(old @rack.changes, latest.bobbin, @rack.changes)
  }

  question = @question else return
  record = match question {
    :acknowledge(entry) => @rack.changes + entry.changes
    :undo(latest) => @rack.without_latest(latest.bobbin)
  }

  save_record(self, record, save) catch e {
    @save_failure = e
    return
  }

  @dismiss()
  match question {
    :acknowledge(entry) => @add_changes(entry.changes)
    :undo(latest) => @undo(latest)
  }
}

// A claim can't name a closure's calls, so it names this function's.
fn save_record(app: App, record: [Change], save: fn(App, [Change]) fails io.Error) {
  save(app, record)
}

fn App.add_changes(edit self, changes: [Change]) {
  proved require @question is none
  proved require every change in changes { change.row <= @rack.woven }

  claim @rack.changes == old @rack.changes + changes
  claim @question is none

  for change in changes { @rack.add_change(change) }
  changed = changes.map(change => change.bobbin)
  take_off_walk(edit @walk, changed)
  follow_rack(edit @forecast, edit @to_fetch, @rack, @walk, changed)
  @select_most_urgent()
}

fn App.undo(edit self, latest: Change) {
  proved require @question is none

  claim is_taken_back(old @rack.changes, latest.bobbin, @rack.changes)
  claim @question is none

  @rack.undo(latest.bobbin)
  take_off_walk(edit @walk, [latest.bobbin])
  follow_rack(edit @forecast, edit @to_fetch, @rack, @walk, [latest.bobbin])
  @selected = latest.bobbin
}
