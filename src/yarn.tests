test "use follows the actual rows, through the repeats" {
  usage = Usage.new([10, 10, 1])
  expect usage.between(0, 3) == 21 and usage.between(2, 4) == 11 and usage.between(1, 302) == 2110
  expect usage.between(7, 7) == 0
}

test "the same length lasts longer where the color is hidden" {
  usage = Usage.new([10, 10, 1, 1, 1, 1])
  expect usage.rows_from(14, 0) == 1 and usage.rows_from(14, 2) == 5
}

test "a row that takes the very last unit is woven" {
  usage = Usage.new([10, 10, 1])
  expect usage.rows_from(21, 0) == 3 and usage.rows_from(20, 0) == 2 and usage.rows_from(0, 2) == 0
}

test "an empty bobbin doesn't go below nothing" {
  expect Usage.new([10]).left_of(25, 0, 2) == 5 and Usage.new([10]).left_of(25, 0, 3) == 0
}

test "the largest numbers don't overflow" {
  most = 1_000_000_000
  expect Usage.new([most]).rows_from(most, most) == 1
  expect Usage.new([1]).rows_from(most, most) == most
  expect Usage.new([most]).left_of(most, 0, most) == 0
}
