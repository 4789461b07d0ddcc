// How much yarn one bobbin gives up over any run of rows, and how many rows a length will weave.
// Rows are counted from 0, straight through the carpets and their patterns' repeats.
import ./job { Positive, RowCount, Units }
import ./queue { find_place, place_of, rise_from_zero }

// Each row of one carpet before `end` is added, one at a time.
spec fn summed_within(uses: [Positive], end: Int) -> Int {
  if end <= 0 or uses.size == 0 { return 0 }
  summed_within(uses, end - 1) + uses[(end - 1) % uses.size]
}

// What a bobbin uses in each row of one repeat. The running totals answer for any run of a carpet's
// rows without visiting them.
pub type Repeat { pub readonly uses: List<Positive>, totals: List<Int> }
  claim @uses.size > 0 and @totals.size == @uses.size + 1
  claim every row, total in @totals { total == summed_within(@uses, row) }

pub fn Repeat.new(take uses: List<Positive>) -> Repeat {
  require uses.size > 0

  claim result.uses == old uses

  var totals: List<Int> = [0]
  for row, use in uses { totals.push(totals[row] + use) }

  Repeat { uses, totals }
}

// Returns the yarn that the carpet's own rows before `end` use. For a whole carpet, that may be too
// much for an Int.
fn Repeat.before(self, end: Int) -> i128 {
  require end >= 0

  claim result == summed_within(@uses, end)

  height = @uses.size
  proof repeats_add_up(@uses, end / height, end % height)
  i128(end / height) * @totals[height] + @totals[end % height]
}

pub spec fn line_up(starts: [Int], repeats: [Repeat]) -> Bool {
  rise_from_zero(starts)
    and repeats.size == starts.size
    and every repeat in repeats { repeat.uses.size > 0 }
}

// The plain meaning of yarn use: each row before `end` is added, one at a time, from its own
// carpet.
pub spec fn summed(starts: [Int], repeats: [Repeat], end: Int) -> Int {
  require line_up(starts, repeats)

  if end <= 0 { return 0 }
  place = place_of(starts, end - 1)
  uses = repeats[place].uses
  summed(starts, repeats, end - 1) + uses[(end - 1 - starts[place]) % uses.size]
}

// For each carpet, this has its first row, a bobbin's use in one repeat, and its use before then.
pub type Usage {
  pub readonly starts: List<Int>,
  pub readonly repeats: List<Repeat>,
  totals: List<i128>,
}
  claim line_up(@starts, @repeats) and @totals.size == @starts.size
  claim every place, total in @totals { total == summed(@starts, @repeats, @starts[place]) }

pub fn Usage.new(take starts: List<Int>, take repeats: List<Repeat>) -> Usage {
  proved require rise_from_zero(starts) and repeats.size == starts.size

  claim result.starts == old starts and result.repeats == old repeats

  var totals: List<i128> = [0]
  for place in 0..starts.size - 1 {
    proof carpet_adds_up(starts, repeats, place, starts[place + 1])
    totals.push(totals[place] + repeats[place].before(starts[place + 1] - starts[place]))
  }

  Usage { starts, repeats, totals }
}

pub spec fn Usage.summed_between(self, start: Int, end: Int) -> Int {
  summed(@starts, @repeats, end) - summed(@starts, @repeats, start)
}

// Returns the yarn that all the rows before `end` use.
fn Usage.before(self, end: Int) -> i128 {
  require end >= 0

  claim result == summed(@starts, @repeats, end)

  place = find_place(@starts, end)
  proof carpet_adds_up(@starts, @repeats, place, end)
  @totals[place] + @repeats[place].before(end - @starts[place])
}

// Returns the yarn that the rows from `start` up to `end` use.
pub fn Usage.between(self, start: Int, end: Int) -> i128 {
  require start >= 0 and end >= 0

  claim result == @summed_between(start, end)

  @before(end) - @before(start)
}

// Returns what's left of a length that began to be woven at row `start`, once the rows before `end`
// are done. A loom that weaves on past an empty bobbin gets nothing more from it.
pub fn Usage.left_of(self, length: Units, start: RowCount, end: RowCount) -> Units {
  require start <= end

  claim result == max(length - @summed_between(start, end), 0)
  claim if start == end { result == length }

  Int(max(length - @between(start, end), 0))
}

// Returns how many whole rows a length will weave, beginning with row `start`.
pub fn Usage.rows_from(self, length: Units, start: RowCount) -> RowCount {
  claim @summed_between(start, start + result) <= length
  claim @summed_between(start, start + result + 1) > length

  // Every row uses at least one unit, so there can't be more rows than units.
  proof each_row_uses_some(@starts, @repeats, start, length + 1)
  empty_at = @before(start) + length
  var enough = 0, too_many = length + 1
  while too_many - enough > 1 {
    // The answer stays between the two bounds.
    invariant @summed_between(start, start + enough) <= length
      and length < @summed_between(start, start + too_many)

    middle = (enough + too_many) / 2
    if @before(start + middle) <= empty_at { enough = middle } else { too_many = middle }
  }

  enough
}

proof fn repeats_add_up(uses: [Positive], repeats: Int, rows: Int) {
  require uses.size > 0, repeats >= 0, 0 <= rows <= uses.size

  claim summed_within(uses, repeats * uses.size + rows)
    == repeats * summed_within(uses, uses.size) + summed_within(uses, rows)

  decreases (repeats, rows)

  if rows > 0 {
    repeats_add_up(uses, repeats, rows - 1)
  } else if repeats > 0 {
    repeats_add_up(uses, repeats - 1, uses.size)
  }
}

proof fn carpet_adds_up(starts: [Int], repeats: [Repeat], place: Int, end: Int) {
  require line_up(starts, repeats), 0 <= place < starts.size, starts[place] <= end
  require place == starts.size - 1 or end <= starts[place + 1]

  claim summed(starts, repeats, end)
    == summed(starts, repeats, starts[place])
      + summed_within(repeats[place].uses, end - starts[place])

  decreases end - starts[place]

  if end > starts[place] { carpet_adds_up(starts, repeats, place, end - 1) }
}

proof fn each_row_uses_some(starts: [Int], repeats: [Repeat], start: Int, rows: Int) {
  require line_up(starts, repeats), start >= 0, rows >= 0

  claim summed(starts, repeats, start + rows) - summed(starts, repeats, start) >= rows

  if rows > 0 { each_row_uses_some(starts, repeats, start, rows - 1) }
}
