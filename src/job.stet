// What's being woven and how: the pattern, the yarn on the rack at the start, and the pace of the
// loom and its attendant. None of it changes while the program runs.
import json { Json }

// These ranges are far beyond any loom's, and keep every total inside an Int.
pub type Units = Int where 0 <= it <= 1_000_000_000
pub type RowCount = Int where 0 <= it <= 1_000_000_000
pub type Positive = Int where 1 <= it <= 1_000_000_000
pub type Millis = Int where 0 <= it <= 86_400_000

// A bobbin's place on the rack, counted along each shelf in turn. There's a shelf for each color,
// with a place for each column of the pattern.
pub type Bobbin = Size

pub data Loom {
  row_ms: Millis,
  // The yarn that one row takes from a bobbin whose color shows, and from one in the backing.
  shown_use: Positive,
  hidden_use: Positive,
} where row_ms > 0, "row_ms can't be 0"

// The attendant starts and ends each round at the screen, one step before the first column.
pub data Attendant {
  step_ms: Millis,  // from one column to the next
  change_ms: Millis,
  carries: Positive,
  // The time to keep in hand, where there's any to spare.
  margin_ms: Millis = 120_000,
  // A bobbin may join the round of one that's due this much sooner.
  gather_ms: Millis = 600_000,
} where change_ms > 0, "change_ms can't be 0"

pub type Letter = Text where it.size == 1 and it[0].is_letter(), "must be one letter"

pub data Color {
  letter: Letter,
  name: Text,
  rgb: (u8, u8, u8),
  full: Positive,        // the length of a replacement
  lengths: List<Units>,  // each column's, before the first row
}

pub data Job {
  loom: Loom,
  attendant: Attendant,
  colors: List<Color>,
  // Each row has the letter of the color that shows in each column.
  pattern: List<Text>,
  // Without this, the pattern repeats for ever.
  repeats: Positive? = none,
}

pub Job is Json

pub data InvalidJob { reason: Text }

// Every row of the pattern and every shelf of the rack has a place for each column.
pub spec fn fits_rack(job: Job) -> Bool {
  job.pattern.size > 0
    and job.pattern[0].size > 0
    and job.pattern.all(row => row.size == job.pattern[0].size)
    and job.colors.all(color => color.lengths.size == job.pattern[0].size)
}

// Unknown fields are refused, so that a misspelled setting isn't silently left at its default.
pub fn Job.parse(bytes: [u8]) -> Job {
  claim if succeeds { fits_rack(result) }

  job = json.decode_strict<Job>(bytes) catch e { fail InvalidJob { reason: "{e}" } }
  if job.flaw() is some(reason) { fail InvalidJob { reason } }
  job
}

fn Job.flaw(self) -> Text? {
  if @pattern.is_empty() or @pattern[0].is_empty() { return "the pattern is empty" }

  var is_known = [false; 256]
  for color in @colors {
    if is_known[color.letter[0]] { return "two colors have the letter {color.letter}" }
    is_known[color.letter[0]] = true
    if color.lengths.size != @columns() {
      return "color {color.letter} needs {@columns()} lengths, and has {color.lengths.size}"
    }
  }

  for index, row in @pattern {
    if row.bytes.find_where(letter => not is_known[letter]) is some(column) {
      return "pattern row {index + 1}, column {column + 1}, isn't the letter of a color"
    }

    if row.size != @columns() {
      return "pattern row {index + 1} needs {@columns()} columns, and has {row.size}"
    }
  }

  none
}

pub fn Job.columns(self) -> Size { @pattern[0].size }

pub fn Job.bobbin_count(self) -> Size { @colors.size * @columns() }

pub fn Job.bobbin_at(self, shelf: Size, column: Size) -> Bobbin { shelf * @columns() + column }

pub fn Job.shelf_of(self, bobbin: Bobbin) -> Size { bobbin / @columns() }

pub fn Job.column_of(self, bobbin: Bobbin) -> Size { bobbin % @columns() }

pub fn Job.color_of(self, bobbin: Bobbin) -> read Color { @colors[@shelf_of(bobbin)] }

// A bobbin goes by its color's letter and its column, counted from 1, as in R12.
pub fn Job.name_of(self, bobbin: Bobbin) -> Text {
  "{@color_of(bobbin).letter}{@column_of(bobbin) + 1}"
}

pub fn Job.bobbin_named(self, name: Str) -> Bobbin? {
  shelf = try @colors.find_where(color => name.starts_with(color.letter))
  number = try name[1..].parse_digits(10)
  if 1 <= number <= @columns() { @bobbin_at(shelf, number - 1) } else { none }
}

// Returns the rows in the whole carpet, or none if it has no end.
pub fn Job.total_rows(self) -> Int? { @repeats.map(repeats => repeats * @pattern.size) }
