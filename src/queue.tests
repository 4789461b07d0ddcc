fn three_carpets(last_repeats: Positive?) -> Queue {
  Queue.new([
    Carpet { name: "Hall", pattern: ["A", "B"], repeats: 2 },
    Carpet { pattern: ["C", "D", "E"], repeats: 1 },
    Carpet { name: " ", pattern: ["F", "G"], repeats: last_repeats },
  ])
}

test "each carpet begins at the top of its own pattern, and the last is taken to go on" {
  queue = three_carpets(each(none, some(1)))
  expect List.filled_by(12, row => "{queue.letters_at(row)}").join("") == "ABABCDEFGFGF"
  expect List.filled_by(12, row => "{queue.place_at(row)}").join("") == "000011122222"
  expect List.filled_by(12, row => "{queue.repeat_at(row)}").join("") == "112211111223"
}

test "the queue ends with its last carpet" {
  expect three_carpets(5).end_of(1) == 7 and three_carpets(5).total_rows() == 17
  expect three_carpets(none).end_of(1) == 7 and three_carpets(none).total_rows() is none
}

test "a carpet with no name goes by its place" {
  queue = three_carpets(none)
  expect List.filled_by(3, place => queue.name_of(place)) == ["Hall", "Carpet 2", "Carpet 3"]
}
