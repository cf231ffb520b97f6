import ./helpers { places, rule }

test "a rule applies where all of its letters are" {
  expect places(rule("ch"), "chicha c") == [0, 3]
  expect places(rule("CH"), "ach") == [1]
  expect places(rule("C\u{327}"), "cç") == [1]
}

test "a rule can ask for an edge of the word, or for any letter" {
  expect places(rule("a", preceded_by: [:edge]), "aaa") == [0]
  expect places(rule("a", followed_by: [:edge]), "aaa") == [2]
  expect places(rule("a", preceded_by: [:any_letter], followed_by: [:any_letter]), "aaa") == [1]
}

test "one_of needs a letter, and none_of is also satisfied by an edge" {
  expect places(rule("c", followed_by: [:one_of("EI")]), "cecacic") == [0, 4]
  expect places(rule("c", followed_by: [:none_of("ei")]), "cecacic") == [2, 6]
  expect places(rule("c", preceded_by: [:none_of("s")]), "cscac") == [0, 4]
}

test "a context of several places is in the order of the word" {
  expect places(rule("x", preceded_by: [:one_of("a"), :one_of("b")]), "baxabx") == [5]
  expect places(rule("x", preceded_by: [:edge, :one_of("a")]), "axax") == [1]
  expect places(rule("x", followed_by: [:one_of("e"), :edge]), "xexe") == [2]
}
