fn repeating(take uses: List<Positive>) -> Usage { Usage.new([0], [Repeat.new(uses)]) }

test "use follows the actual rows, through the repeats" {
  usage = repeating([10, 10, 1])
  expect usage.between(0, 3) == 21 and usage.between(2, 4) == 11 and usage.between(1, 302) == 2110
  expect usage.between(7, 7) == 0
}

test "the same length lasts longer where the color is hidden" {
  usage = repeating([10, 10, 1, 1, 1, 1])
  expect usage.rows_from(14, 0) == 1 and usage.rows_from(14, 2) == 5
}

test "a row that takes the very last unit is woven" {
  usage = repeating([10, 10, 1])
  expect usage.rows_from(21, 0) == 3 and usage.rows_from(20, 0) == 2 and usage.rows_from(0, 2) == 0
}

test "an empty bobbin doesn't go below nothing" {
  expect repeating([10]).left_of(25, 0, 2) == 5 and repeating([10]).left_of(25, 0, 3) == 0
}

test "the largest numbers don't overflow" {
  most = 1_000_000_000
  expect repeating([most]).rows_from(most, most) == 1
  expect repeating([1]).rows_from(most, most) == most
  expect repeating([most]).left_of(most, 0, most) == 0
}

test "use goes on across each join, from the top of the next pattern" {
  // The rows take 10 1 10 1 | 2 2 5 | 7 7 7 …
  usage = Usage.new([0, 4, 7], [Repeat.new([10, 1]), Repeat.new([2, 2, 5]), Repeat.new([7])])
  expect usage.between(3, 5) == 3 and usage.between(0, 7) == 31 and usage.between(6, 107) == 705
  expect usage.rows_from(1, 3) == 1 and usage.rows_from(16, 3) == 4 and usage.rows_from(17, 3) == 5
  expect usage.left_of(20, 3, 8) == 3
}

test "the longest carpets don't overflow" {
  most = 1_000_000_000
  usage = Usage.new([0, 100 * most], List.filled(2, Repeat.new(List.filled(100, Positive(most)))))
  expect usage.between(0, 200 * most) == i128(200 * most) * most
}
