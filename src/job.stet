// What's being woven and how: the carpets, the yarn on the rack at the start, and the pace of the
// loom and its attendant. None of it changes while the program runs.
import json { Json }
import ./queue { Carpet, Queue }

// These ranges are far beyond any loom's, and keep every total inside an Int.
pub type Units = Int where 0 <= it <= 1_000_000_000
pub type RowCount = Int where 0 <= it <= 1_000_000_000
pub type Positive = Int where 1 <= it <= 1_000_000_000
pub type Millis = Int where 0 <= it <= 86_400_000

// A bobbin's place on the rack, counted along each shelf in turn. There's a shelf for each color,
// with a place for each column of the pattern.
pub type Bobbin = Size

pub data Loom {
  row_ms: Millis,
  // The yarn that one row takes from a bobbin whose color shows, and from one in the backing.
  shown_use: Positive,
  hidden_use: Positive,
} where row_ms > 0, "row_ms can't be 0"

// The attendant starts and ends each round at the screen, one step before the first column.
pub data Attendant {
  step_ms: Millis,  // from one column to the next
  change_ms: Millis,
  carries: Positive,
  // The time to keep in hand, where there's any to spare.
  margin_ms: Millis = 120_000,
  // A bobbin may join the round of one that's due this much sooner.
  gather_ms: Millis = 600_000,
} where change_ms > 0, "change_ms can't be 0"

pub type Letter = Text where it.size == 1 and it[0].is_letter(), "must be one letter"

pub data Color {
  letter: Letter,
  name: Text,
  rgb: (u8, u8, u8),
  full: Positive,        // the length of a replacement
  lengths: List<Units>,  // each column's, before the first row
}

pub data Job { loom: Loom, attendant: Attendant, colors: List<Color>, queue: Queue }

// A job as it's written.
data JobFile {
  loom: Loom,
  attendant: Attendant,
  colors: List<Color>,
  pattern: List<Text>,
  repeats: Positive? = none,
}

JobFile is Json

pub data InvalidJob { reason: Text }

// Every shelf of the rack and every row of every pattern has a place for each column.
pub spec fn fits_rack(job: Job) -> Bool {
  job.colors.size > 0
    and job.colors[0].lengths.size > 0
    and job.colors.all(color => color.lengths.size == job.colors[0].lengths.size)
    and every carpet in job.queue.carpets {
      carpet.pattern.all(row => row.size == job.colors[0].lengths.size)
    }
}

// Unknown fields are refused, so that a misspelled setting isn't silently left at its default.
pub fn Job.parse(bytes: [u8]) -> Job {
  claim if succeeds { fits_rack(result) }

  file = json.decode_strict<JobFile>(bytes) catch e { fail InvalidJob { reason: "{e}" } }
  JobFile { loom, attendant, colors, pattern, repeats } = take file
  if find_flaw(colors, pattern) is some(reason) { fail InvalidJob { reason } }
  Job { loom, attendant, colors, queue: Queue.new([Carpet { pattern, repeats }]) }
}

fn find_flaw(colors: [Color], pattern: [Text]) -> Text? {
  if pattern.is_empty() or pattern[0].is_empty() { return "the pattern is empty" }

  columns = pattern[0].size
  var is_known = [false; 256]
  for color in colors {
    if is_known[color.letter[0]] { return "two colors have the letter {color.letter}" }
    is_known[color.letter[0]] = true
    if color.lengths.size != columns {
      return "color {color.letter} needs {columns} lengths, and has {color.lengths.size}"
    }
  }

  for index, row in pattern {
    if row.bytes.find_where(letter => not is_known[letter]) is some(column) {
      return "pattern row {index + 1}, column {column + 1}, isn't the letter of a color"
    }

    if row.size != columns {
      return "pattern row {index + 1} needs {columns} columns, and has {row.size}"
    }
  }

  none
}

pub fn Job.columns(self) -> Size { @colors[0].lengths.size }

pub fn Job.bobbin_count(self) -> Size { @colors.size * @columns() }

pub fn Job.bobbin_at(self, shelf: Size, column: Size) -> Bobbin { shelf * @columns() + column }

pub fn Job.shelf_of(self, bobbin: Bobbin) -> Size { bobbin / @columns() }

pub fn Job.column_of(self, bobbin: Bobbin) -> Size { bobbin % @columns() }

pub fn Job.color_of(self, bobbin: Bobbin) -> read Color { @colors[@shelf_of(bobbin)] }

// A bobbin goes by its color's letter and its column, counted from 1, as in R12.
pub fn Job.name_of(self, bobbin: Bobbin) -> Text {
  "{@color_of(bobbin).letter}{@column_of(bobbin) + 1}"
}

pub fn Job.bobbin_named(self, name: Str) -> Bobbin? {
  shelf = try @colors.find_where(color => name.starts_with(color.letter))
  number = try name[1..].parse_digits(10)
  if 1 <= number <= @columns() { @bobbin_at(shelf, number - 1) } else { none }
}
