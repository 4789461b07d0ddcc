import random
import ./samples { random_carpets }
import ./stand_ins { plain_row }

fn three_carpets(last_repeats: Positive?) -> Queue {
  Queue.new([
    Carpet { name: "Hall", pattern: ["A", "B"], repeats: 2 },
    Carpet { pattern: ["C", "D", "E"], repeats: 1 },
    Carpet { name: " ", pattern: ["F", "G"], repeats: last_repeats },
  ])
}

test "each carpet begins at the top of its own pattern, and the last is taken to go on" {
  queue = three_carpets(each(none, some(1)))
  expect List.filled_by(12, row => "{queue.letters_at(row)}").join("") == "ABABCDEFGFGF"
  expect List.filled_by(12, row => "{queue.place_at(row)}").join("") == "000011122222"
  expect List.filled_by(12, row => "{queue.repeat_at(row)}").join("") == "112211111223"
}

test "the queue ends with its last carpet" {
  expect three_carpets(5).end_of(1) == 7 and three_carpets(5).total_rows() == 17
  expect three_carpets(none).end_of(1) == 7 and three_carpets(none).total_rows() is none
}

test "a carpet with no name goes by its place" {
  queue = three_carpets(none)
  expect List.filled_by(3, place => queue.name_of(place)) == ["Hall", "Carpet 2", "Carpet 3"]
}

// Returns whether a queue of these carpets reaches this row.
fn reaches(carpets: [Carpet], row: Int) -> Bool {
  carpets.any(carpet => carpet.repeats is none)
    or row < carpets.sum(carpet => (carpet.repeats else 0) * carpet.pattern.size)
}

test "another queue clashes just when it moves a woven row, or changes its pattern" (seed: u64) {
  var rng = random.new(seed)
  before = random_carpets(edit rng, columns: 1)
  var after = copy before
  for _ in 0..rng.below(3) {
    (at, other) = (rng.below(after.size), rng.below(after.size))
    match rng.below(6) {
      0 => after.swap(at, other)
      1 => if after.size > 1 { _ = after.remove(at) }
      2 => after.insert(rng.below(after.size + 1), random_carpets(edit rng, columns: 1)[0])
      3 => after[at].repeats = Positive.of(rng.below(9))
      4 => after[at].pattern.push("R")
      else => after[at].name = "Renamed"
    }
  }

  for edit carpet in after[..after.size - 1] { carpet.repeats = carpet.repeats else 4 }

  var is_kept = true
  for row in 0..170 {
    expect (Queue.new(before).find_clash(Queue.new(after), row) is none) == is_kept
    if not reaches(before, row) { continue }
    place = plain_row(before, row).0
    is_kept = is_kept
      and reaches(after, row)
      and plain_row(after, row).0 == place
      and after[place].pattern == before[place].pattern
  }
}
