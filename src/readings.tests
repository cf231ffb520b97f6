test "a word may have exactly as many readings as the limit" {
  expect count_readings([2, 1, 3], 6) == 6
  expect count_readings([2, 1, 3], 5) is none
  expect count_readings([], 1) == 1
}

test "a count that no Int holds is over every limit" {
  expect count_readings(List.filled(62, Positive(2)), Int.max_value()) == 1 << 62
  expect count_readings(List.filled(each(63, 64, 200), Positive(2)), Int.max_value()) is none
}

test "the first part's choice changes fastest" {
  expect List.filled_by(6, number => choices_of([2, 1, 3], number))
    == [[0, 0, 0], [1, 0, 0], [0, 0, 1], [1, 0, 1], [0, 0, 2], [1, 0, 2]]
}
