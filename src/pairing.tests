import ./soundex
import ./words { words_of }

fn paired(query: Str, name: Str) -> Pairing? {
  scheme = soundex.build()
  Query.new(words_of(scheme, query)).pair_with(words_of(scheme, name))
}

test "words pair in any order, and the name may have some left over" {
  expect paired("smith john", "John Paul Smyth") == Pairing { partners: [2, 0], distance: 1 }
}

test "each word of the query needs a partner of its own, which sounds like it" {
  expect paired("John John", each("John", "John Smith")) is none
  expect paired("Kathryn", "Cathryn") is none
}

test "the total decides, and not the first word's closest partner" {
  expect paired("Jon John", "John Jan") == Pairing { partners: [1, 0], distance: 1 }
}

test "a tie goes to the earliest stored words" {
  expect paired("Jon", "John Jan") == Pairing { partners: [0], distance: 1 }
  expect paired("Jan John", "Jon Jon Jon") == Pairing { partners: [0, 1], distance: 2 }
}
