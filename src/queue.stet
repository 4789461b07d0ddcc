// The carpets that are woven one after another, and which of them has each row. Rows are counted
// from 0, straight through. A carpet's place is counted from 0 too.
import json { Json }
import ./job { Positive }

pub data Carpet {
  name: Text? = none,
  // Each row has the letter of the color that shows in each column.
  pattern: List<Text>,
  // Without this, the pattern repeats for ever.
  repeats: Positive? = none,
}

pub Carpet is Json

// Each has a pattern, and only the last may go on for ever.
pub spec fn can_be_queued(carpets: [Carpet]) -> Bool {
  carpets.size > 0 and every place, carpet in carpets {
    carpet.pattern.size > 0 and (carpet.repeats is not none or place == carpets.size - 1)
  }
}

pub spec fn rise_from_zero(starts: [Int]) -> Bool {
  starts.size > 0 and starts[0] == 0 and starts.is_sorted()
}

// `starts` has the first row of each carpet.
pub type Queue { pub readonly carpets: List<Carpet>, pub readonly starts: List<Int> }
  claim can_be_queued(@carpets) and @starts.size == @carpets.size and rise_from_zero(@starts)
  // There's no gap between them.
  claim every place in 1..@starts.size { ends_at(@carpets, @starts, place - 1, @starts[place]) }

pub spec fn ends_at(carpets: [Carpet], starts: [Int], place: Int, end: Int) -> Bool {
  require 0 <= place < carpets.size == starts.size

  carpets[place].repeats is some(repeats)
    and end == starts[place] + repeats * carpets[place].pattern.size
}

pub fn Queue.new(take carpets: List<Carpet>) -> Queue {
  proved require can_be_queued(carpets)

  claim result.carpets == old carpets

  var starts: List<Int> = [0]
  for place, carpet in carpets[..carpets.size - 1] {
    repeats = carpet.repeats else panic("only the last carpet is endless")
    starts.push(starts[place] + repeats * carpet.pattern.size)
  }

  Queue { carpets, starts }
}

// Returns none if these carpets can't be woven one after another.
pub fn Queue.of(take carpets: List<Carpet>) -> Queue? {
  claim (result is not none) == can_be_queued(old carpets)
  claim if result is some(queue) { queue.carpets == old carpets }

  if carpets.is_empty() or carpets.any(carpet => carpet.pattern.is_empty()) { return none }
  if carpets[..carpets.size - 1].any(carpet => carpet.repeats is none) { return none }
  Queue.new(carpets)
}

// A row is in the last carpet that has begun by then, so the last of all is taken to go on.
pub spec fn place_of(starts: [Int], row: Int) -> Int {
  starts.find_last_where(start => start <= row) else 0
}

pub fn find_place(starts: [Int], row: Int) -> Size {
  proved require rise_from_zero(starts) and row >= 0

  claim result == place_of(starts, row)

  starts.partition_point(start => start <= row) - 1
}

pub fn Queue.place_at(self, row: Size) -> Size { find_place(@starts, row) }

// Returns the letters that show in this row.
pub fn Queue.letters_at(self, row: Size) -> Str {
  place = @place_at(row)
  pattern = @carpets[place].pattern
  pattern[(row - @starts[place]) % pattern.size]
}

// Returns which repeat of its own carpet a row is in, counted from 1.
pub fn Queue.repeat_at(self, row: Size) -> Int {
  place = @place_at(row)
  (row - @starts[place]) / @carpets[place].pattern.size + 1
}

// Returns the rows woven when this carpet is finished, or none if it has no end.
pub fn Queue.end_of(self, place: Size) -> Int? {
  require place < @carpets.size

  claim (result is none) == (@carpets[place].repeats is none)
  claim if result is some(end) { ends_at(@carpets, @starts, place, end) }

  carpet = @carpets[place]
  carpet.repeats.map(repeats => @starts[place] + repeats * carpet.pattern.size)
}

pub fn Queue.total_rows(self) -> Int? {
  claim (result is none) == (@carpets[@carpets.size - 1].repeats is none)
  claim if result is some(total) {
    total == @carpets.sum(carpet => (carpet.repeats else 0) * carpet.pattern.size)
  }

  @end_of(@carpets.size - 1)
}

pub fn Queue.has_several(self) -> Bool { @carpets.size > 1 }

pub fn Queue.name_of(self, place: Size) -> Text {
  if @carpets[place].name is some(name) and not name.is_blank() { return name }
  "Carpet {place + 1}"
}

// How another queue would alter the woven rows of the carpet at a place.
pub type Clash = dropped(Size) | other_pattern(Size) | cut_short(Size) | runs_over(Size)

pub spec fn has_row(queue: Queue, row: Int) -> Bool {
  last = queue.carpets[queue.carpets.size - 1]
  row >= 0 and match last.repeats {
    some(repeats) => row < queue.starts[queue.carpets.size - 1] + repeats * last.pattern.size
    none => true
  }
}

// A row of the old queue is still in the carpet of the same place, with the same pattern.
pub spec fn keeps_row(before: Queue, after: Queue, row: Int) -> Bool {
  place = place_of(before.starts, row)
  not has_row(before, row)
    or (has_row(after, row)
      and place_of(after.starts, row) == place
      and after.carpets[place].pattern == before.carpets[place].pattern)
}

// Returns why `next` can't take this queue's place once so many rows are woven, if it can't.
pub fn Queue.find_clash(self, next: Queue, woven: Size) -> Clash? {
  claim (result is none) == every row in 0..woven { keeps_row(self, next, row) }

  for place, start in @starts {
    // The earlier carpets' rows are kept, and this one begins at the same row in both queues.
    invariant every row in 0..woven {
      place_of(@starts, row) >= place or keeps_row(self, next, row)
    }

    invariant place == 0
      or place >= @starts.size
      or @starts[place] >= woven
      or (place <= next.carpets.size and next.end_of(place - 1) == @starts[place])

    if start >= woven { break }
    prove has_row(self, start) and place_of(@starts, start) == place
    if place >= next.carpets.size { return :dropped(place) }
    if next.carpets[place].pattern != @carpets[place].pattern { return :other_pattern(place) }

    end = @woven_by_end_of(place, woven)
    next_end = next.woven_by_end_of(place, woven)
    if next_end < end {
      prove not keeps_row(self, next, end - 1)
      return :cut_short(place)
    }

    // Rows past the last carpet were a guess, so it may grow to take them in.
    if next_end > end and place < @carpets.size - 1 {
      prove not keeps_row(self, next, end)
      return :runs_over(place)
    }
  }

  none
}

// Returns how many of the woven rows are in this carpet or those before it.
fn Queue.woven_by_end_of(self, place: Size, woven: Size) -> Int {
  if @end_of(place) is some(end) { min(end, woven) } else { woven }
}

// If no woven row has moved to another carpet, none of their carpets begins at another row.
pub proof fn begins_alike(before: Queue, after: Queue, woven: Int, row: Int) {
  require every each in 0..woven { keeps_row(before, after, each) }
  require 0 <= row < woven and has_row(before, row)

  spec place = place_of(before.starts, row)
  claim keeps_row(before, after, row) and after.starts[place] == before.starts[place]

  prove keeps_row(before, after, row)
  prove keeps_row(before, after, before.starts[place])
  prove keeps_row(before, after, after.starts[place])
}
