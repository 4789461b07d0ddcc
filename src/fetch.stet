// What it takes to weave from now to the end of each carpet. A carpet may have a billion repeats,
// so these numbers can be too large for an Int.
import ./job { Bobbin }
import ./rack { Rack, left_after, use_between }

// `bobbins` has a count for each color.
pub data Needs { time_ms: i128, bobbins: List<i128> }

// An endless carpet has no `needs`.
pub data Unfinished { place: Size, needs: Needs? }

pub fn list(rack: Rack) -> List<Unfinished> {
  claim result.size == rack.job.queue.carpets.size - first_unfinished(rack)
  claim every at, carpet in result {
    carpet.place == first_unfinished(rack) + at and match rack.job.queue.end_of(carpet.place) {
      some(end) => carpet.needs == needs_until(rack, end)
      none => carpet.needs is none
    }
  }

  queue = rack.job.queue
  first = first_unfinished(rack)
  List.filled_by(queue.carpets.size - first, at => Unfinished {
    place: first + at,
    needs: queue.end_of(first + at).map(end => needs_until(rack, end)),
  })
}

// Returns the place of the first carpet with a row still to weave, or else the count of carpets.
fn first_unfinished(rack: Rack) -> Size {
  claim result <= rack.job.queue.carpets.size
  claim every place in 0..rack.job.queue.carpets.size {
    (place < result) == (rack.job.queue.end_of(place) is some(end) and end <= rack.woven)
  }

  queue = rack.job.queue
  if queue.total_rows() is some(total) and total <= rack.woven { return queue.carpets.size }
  queue.place_at(rack.woven)
}

// Returns what it takes until `end` rows have been woven.
fn needs_until(rack: Rack, end: Int) -> Needs {
  require end >= rack.woven

  claim result.time_ms == (end - rack.woven) * rack.job.loom.row_ms
  claim result.bobbins.size == rack.job.colors.size
  claim every shelf, count in result.bobbins { count == bobbins_until(rack, shelf, end) }

  Needs {
    time_ms: i128(end - rack.woven) * rack.job.loom.row_ms,
    bobbins: List.filled_by(rack.job.colors.size, shelf => bobbins_until(rack, shelf, end)),
  }
}

// One place on the rack needs its coming use less its yarn, in full bobbins and rounded up.
spec fn needed_at(rack: Rack, bobbin: Int, end: Int) -> Int {
  if not 0 <= bobbin < rack.mounted.size { return 0 }
  use = use_between(rack.job, bobbin, rack.woven, end)
  max(use - left_after(rack, bobbin, rack.woven), 0).ceil_div(rack.job.color_of(bobbin).full)
}

// Returns how many full bobbins of this shelf's color it takes until `end` rows have been woven.
// That's the least, since a bobbin that's changed early has a leftover.
fn bobbins_until(rack: Rack, shelf: Size, end: Int) -> i128 {
  require shelf < rack.job.colors.size and end >= rack.woven

  spec columns = rack.job.columns()
  claim result
    == range_list(0, columns).sum(column => needed_at(rack, shelf * columns + column, end))

  var count: i128 = 0
  for column in 0..rack.job.columns() {
    count += replacements(rack, rack.job.bobbin_at(shelf, column), end)
  }

  count
}

fn replacements(rack: Rack, bobbin: Bobbin, end: Int) -> i128 {
  require bobbin < rack.mounted.size and end >= rack.woven

  claim result == needed_at(rack, bobbin, end)

  // They have yarn enough for the rows, and none of them could be done without.
  spec use = use_between(rack.job, bobbin, rack.woven, end)
  spec left = left_after(rack, bobbin, rack.woven)
  claim result >= 0 and left + result * rack.job.color_of(bobbin).full >= use
  claim result == 0 or left + (result - 1) * rack.job.color_of(bobbin).full < use

  full = rack.job.color_of(bobbin).full
  (rack.shortfall(bobbin, end) + full - 1) / full
}
