fn distance(first: Str, second: Str) -> Size {
  edit_distance(first.char_list(), second.char_list())
}

test "an insertion, a deletion and a replacement each count as one" {
  expect distance("john", "john") == 0
  expect distance("john", each("johan", "jon", "joan", "ohn", "johns")) == 1
  expect distance("kitten", "sitting") == 3 and distance("sitting", "kitten") == 3
  expect distance("", "jon") == 3 and distance("jon", "") == 3 and distance("", "") == 0
}

test "swapping two letters takes two edits" { expect distance("brian", "brain") == 2 }

test "a letter counts as one, however many bytes it takes" { expect distance("ж𐐨é", "z") == 3 }
