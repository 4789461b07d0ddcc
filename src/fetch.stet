// What it takes to weave from now to the end of each carpet. A carpet may have a billion repeats,
// so these numbers can be too large for an Int.
import ./job { Bobbin }
import ./rack { Rack, left_after, use_between }

// Returns the place of the first carpet with a row still to weave, or else the count of carpets.
pub fn first_unfinished(rack: Rack) -> Size {
  claim result <= rack.job.queue.carpets.size
  claim every place in 0..rack.job.queue.carpets.size {
    (place < result) == (rack.job.queue.end_of(place) is some(end) and end <= rack.woven)
  }

  queue = rack.job.queue
  if queue.total_rows() is some(total) and total <= rack.woven { return queue.carpets.size }
  queue.place_at(rack.woven)
}

// Returns the milliseconds of weaving until `end` rows have been woven.
pub fn time_until(rack: Rack, end: Int) -> i128 {
  claim result == (end - rack.woven) * rack.job.loom.row_ms

  i128(end - rack.woven) * rack.job.loom.row_ms
}

// One place on the rack needs its coming use less its yarn, in full bobbins and rounded up.
spec fn needed_at(rack: Rack, bobbin: Int, end: Int) -> Int {
  require 0 <= bobbin < rack.mounted.size

  use = use_between(rack.job, bobbin, rack.woven, end)
  max(use - left_after(rack, bobbin, rack.woven), 0).ceil_div(rack.job.color_of(bobbin).full)
}

// Returns how many full bobbins of this shelf's color it takes until `end` rows have been woven.
// That's the least, since a bobbin that's changed early has a leftover.
pub fn bobbins_until(rack: Rack, shelf: Size, end: Int) -> i128 {
  require shelf < rack.job.colors.size and end >= rack.woven

  spec columns = rack.job.columns()
  claim result
    == range_list(0, columns).sum(column => needed_at(rack, shelf * columns + column, end))

  var count: i128 = 0
  for column in 0..rack.job.columns() {
    count += replacements(rack, rack.job.bobbin_at(shelf, column), end)
  }

  count
}

fn replacements(rack: Rack, bobbin: Bobbin, end: Int) -> i128 {
  require bobbin < rack.mounted.size and end >= rack.woven

  claim result == needed_at(rack, bobbin, end)

  // They have yarn enough for the rows, and none of them could be done without.
  spec use = use_between(rack.job, bobbin, rack.woven, end)
  spec left = left_after(rack, bobbin, rack.woven)
  claim result >= 0 and left + result * rack.job.color_of(bobbin).full >= use
  claim result == 0 or left + (result - 1) * rack.job.color_of(bobbin).full < use

  full = rack.job.color_of(bobbin).full
  (rack.shortfall(bobbin, end) + full - 1) / full
}
