// How much yarn one bobbin gives up over any run of rows, and how many rows a length will weave.
// Rows are counted from 0 at the start of the carpet, straight through the pattern's repeats.
import ./job { Positive, RowCount, Units }

// The plain meaning of yarn use: each row before `end` is added, one at a time.
pub spec fn summed(uses: [Positive], end: Int) -> Int {
  if end <= 0 or uses.size == 0 { return 0 }
  summed(uses, end - 1) + uses[(end - 1) % uses.size]
}

// What a bobbin uses in each row of one repeat. The running totals answer for any run of rows
// without visiting them.
pub type Usage { pub readonly uses: List<Positive>, totals: List<Int> }
  claim @uses.size > 0 and @totals.size == @uses.size + 1
  claim every row, total in @totals { total == summed(@uses, row) }

pub fn Usage.new(take uses: List<Positive>) -> Usage {
  require uses.size > 0

  claim result.uses == old uses

  var totals: List<Int> = [0]
  for row, use in uses { totals.push(totals[row] + use) }

  Usage { uses, totals }
}

// Returns the yarn that all the rows before `end` use.
fn Usage.before(self, end: Size) -> Int {
  claim result == summed(@uses, end)

  height = @uses.size
  proof repeats_add_up(@uses, end / height, end % height)
  end / height * @totals[height] + @totals[end % height]
}

// Returns the yarn that the rows from `start` up to `end` use.
pub fn Usage.between(self, start: Size, end: Size) -> Int {
  claim result == summed(@uses, end) - summed(@uses, start)

  @before(end) - @before(start)
}

// Returns what's left of a length that began to be woven at row `start`, once the rows before `end`
// are done. A loom that weaves on past an empty bobbin gets nothing more from it.
pub fn Usage.left_of(self, length: Units, start: RowCount, end: RowCount) -> Units {
  require start <= end

  claim result == max(length - (summed(@uses, end) - summed(@uses, start)), 0)
  claim if start == end { result == length }

  max(length - @between(start, end), 0)
}

// Returns how many whole rows a length will weave, beginning with row `start`.
pub fn Usage.rows_from(self, length: Units, start: RowCount) -> RowCount {
  claim summed(@uses, start + result) - summed(@uses, start) <= length
  claim summed(@uses, start + result + 1) - summed(@uses, start) > length

  // Every row uses at least one unit, so there can't be more rows than units.
  proof each_row_uses_some(@uses, start, length + 1)
  var enough = 0, too_many = length + 1
  while too_many - enough > 1 {
    // The answer stays between the two bounds.
    invariant summed(@uses, start + enough) - summed(@uses, start) <= length
      and length < summed(@uses, start + too_many) - summed(@uses, start)

    middle = (enough + too_many) / 2
    if @between(start, start + middle) <= length { enough = middle } else { too_many = middle }
  }

  enough
}

proof fn repeats_add_up(uses: [Positive], repeats: Int, rows: Int) {
  require uses.size > 0, repeats >= 0, 0 <= rows <= uses.size

  claim summed(uses, repeats * uses.size + rows)
    == repeats * summed(uses, uses.size) + summed(uses, rows)

  decreases (repeats, rows)

  if rows > 0 {
    repeats_add_up(uses, repeats, rows - 1)
  } else if repeats > 0 {
    repeats_add_up(uses, repeats - 1, uses.size)
  }
}

proof fn each_row_uses_some(uses: [Positive], start: Int, rows: Int) {
  require uses.size > 0, start >= 0, rows >= 0

  claim summed(uses, start + rows) - summed(uses, start) >= rows

  if rows > 0 { each_row_uses_some(uses, start, rows - 1) }
}
