// What's being woven and how: the carpets, the yarn on the rack at the start, and the pace of the
// loom and its attendant. Only the carpets can change while the program runs.
import json { Json }
import ./queue { Carpet, Queue, can_be_queued }

// These ranges are far beyond any loom's, and keep every total inside an Int.
pub type Units = Int where 0 <= it <= 1_000_000_000
pub type RowCount = Int where 0 <= it <= 1_000_000_000
pub type Positive = Int where 1 <= it <= 1_000_000_000
pub type Millis = Int where 0 <= it <= 86_400_000

// A bobbin's place on the rack, counted along each shelf in turn. There's a shelf for each color,
// with a place for each column of the pattern.
pub type Bobbin = Size

pub data Loom {
  row_ms: Millis,
  // The yarn that one row takes from a bobbin whose color shows, and from one in the backing.
  shown_use: Positive,
  hidden_use: Positive,
} where row_ms > 0, "row_ms can't be 0"

// The attendant starts and ends each round at the screen, one step before the first column.
pub data Attendant {
  step_ms: Millis,  // from one column to the next
  change_ms: Millis,
  carries: Positive,
  // The time to keep in hand, where there's any to spare.
  margin_ms: Millis = 120_000,
  // A bobbin may join the round of one that's due this much sooner.
  gather_ms: Millis = 600_000,
} where change_ms > 0, "change_ms can't be 0"

pub type Letter = Text where it.size == 1 and it[0].is_letter(), "must be one letter"

pub data Color {
  letter: Letter,
  name: Text,
  rgb: (u8, u8, u8),
  full: Positive,        // the length of a replacement
  lengths: List<Units>,  // each column's, before the first row
}

pub data Job { loom: Loom, attendant: Attendant, colors: List<Color>, queue: Queue }

// A job as it's written. Its first carpet's fields are its own, and `queue` has those that follow.
data JobFile {
  loom: Loom,
  attendant: Attendant,
  colors: List<Color>,
  name: Text? = none,
  pattern: List<Text>,
  repeats: Positive? = none,
  queue: List<Carpet> = [],
}

JobFile is Json

pub data InvalidJob { reason: Text }

// Every shelf of the rack and every row of every pattern has a place for each column.
pub spec fn fits_rack(job: Job) -> Bool {
  job.colors.size > 0
    and job.colors[0].lengths.size > 0
    and job.colors.all(color => color.lengths.size == job.colors[0].lengths.size)
    and every carpet in job.queue.carpets {
      carpet.pattern.all(row => row.size == job.colors[0].lengths.size)
    }
}

// Unknown fields are refused, so that a misspelled setting isn't silently left at its default.
pub fn Job.parse(bytes: [u8]) -> Job {
  claim if succeeds { fits_rack(result) }

  file = json.decode_strict<JobFile>(bytes) catch e {
    fail InvalidJob { reason: explain(e, bytes) }
  }

  JobFile { loom, attendant, colors, name, pattern, repeats, queue: rest } = take file
  var carpets = rest
  carpets.insert(0, Carpet { name, pattern, repeats })
  if find_flaw(colors, carpets) is some(reason) { fail InvalidJob { reason } }
  Job { loom, attendant, colors, queue: Queue.new(carpets) }
}

// An error's path has an index into `queue`, which isn't the carpet's place.
fn explain(error: json.Error, bytes: [u8]) -> Text {
  (field, rest) = error.path.cut('[')
  if field == "queue" and rest?.cut(']').0.to_int() is some(index) {
    return "carpet {index + 2}: {error}"
  }

  is_first_carpet = field == "name" or field == "pattern" or field == "repeats"
  if is_first_carpet and has_queue(bytes) { "carpet 1: {error}" } else { "{error}" }
}

fn has_queue(bytes: [u8]) -> Bool {
  document = json.parse(bytes) catch _ { return false }
  document.at("queue").item(0).has_value()
}

fn find_flaw(colors: [Color], carpets: [Carpet]) -> Text? {
  require carpets.size > 0

  claim if result is none {
    can_be_queued(carpets)
      and colors.size > 0
      and carpets[0].pattern[0].size > 0
      and colors.all(color => color.lengths.size == carpets[0].pattern[0].size)
      and every carpet in carpets {
        carpet.pattern.all(row => row.size == carpets[0].pattern[0].size)
      }
  }

  var is_known = [false; 256]
  for color in colors {
    if is_known[color.letter[0]] { return "two colors have the letter {color.letter}" }
    is_known[color.letter[0]] = true
  }

  for place, carpet in carpets {
    invariant place == 0
      or (carpets[0].pattern.size > 0
        and colors.all(color => color.lengths.size == carpets[0].pattern[0].size))

    which = if carpets.size > 1 { "carpet {place + 1}: " } else { "" }
    if carpet.pattern.is_empty() or carpet.pattern[0].is_empty() {
      return "{which}the pattern is empty"
    }

    // The job's first row says how many columns there are.
    columns = carpets[0].pattern[0].size
    if colors.first_where(color => color.lengths.size != columns) is some(color) {
      return "{which}color {color.letter} needs {columns} lengths, and has {color.lengths.size}"
    }

    if find_bad_row(carpet.pattern, columns, is_known) is some(reason) { return "{which}{reason}" }
    if carpet.repeats is none and place < carpets.size - 1 {
      return "{which}only the last carpet may leave out repeats"
    }
  }

  none
}

fn find_bad_row(pattern: [Text], columns: Size, is_known: [Bool; 256]) -> Text? {
  claim if result is none {
    every row in pattern {
      row.size == columns and row.bytes.all(letter => is_known[letter])
    }
  }

  for index, row in pattern {
    if row.bytes.find_where(letter => not is_known[letter]) is some(column) {
      return "pattern row {index + 1}, column {column + 1}, isn't the letter of a color"
    }

    if row.size != columns {
      return "pattern row {index + 1} needs {columns} columns, and has {row.size}"
    }
  }

  none
}

pub fn Job.columns(self) -> Size { @colors[0].lengths.size }

pub fn Job.bobbin_count(self) -> Size { @colors.size * @columns() }

pub fn Job.bobbin_at(self, shelf: Size, column: Size) -> Bobbin { shelf * @columns() + column }

pub fn Job.shelf_of(self, bobbin: Bobbin) -> Size { bobbin / @columns() }

pub fn Job.column_of(self, bobbin: Bobbin) -> Size { bobbin % @columns() }

pub fn Job.color_of(self, bobbin: Bobbin) -> read Color { @colors[@shelf_of(bobbin)] }

// A bobbin goes by its color's letter and its column, counted from 1, as in R12.
pub fn Job.name_of(self, bobbin: Bobbin) -> Text {
  "{@color_of(bobbin).letter}{@column_of(bobbin) + 1}"
}

pub fn Job.bobbin_named(self, name: Str) -> Bobbin? {
  shelf = try @colors.find_where(color => name.starts_with(color.letter))
  number = try name[1..].parse_digits(10)
  if 1 <= number <= @columns() { @bobbin_at(shelf, number - 1) } else { none }
}
