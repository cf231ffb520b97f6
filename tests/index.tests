import soundalike { Index, Options, Rule, Scheme, soundex }
import ./helpers { english }

// Each word's item is its position.
fn index_of(take scheme: Scheme, words: [Str]) -> Index<Int> {
  var index = Index<Int>.new(scheme)
  for position, word in words { _ = index.add(word, position) }
  index
}

fn found(index: Index<Int>, query: Str) -> List<Int> {
  index.search(query).matches.map(hit => hit.item)
}

test "a search finds the items whose words sound like the query" {
  index = index_of(soundex(), ["Robert", "Rubin", "Rupert", "Robert"])
  expect found(index, "Rubbert") == [0, 2, 3]
  expect index.search("Rubbert").matches.map(hit => hit.word) == ["Robert", "Rupert", "Robert"]
  expect found(index, "Smith") == []
  expect found(index_of(soundex(), []), "Smith") == []
}

test "an item comes once and in order, however many keys it shares" {
  index = index_of(english(), ["kin", "chin", "sin", "shin"])
  expect index.search("chain").matches.map(hit => "{hit.word} {hit.key}")
    == ["kin KN", "chin XN", "shin XN"]
}

test "of several shared keys, a match shows the stored word's first" {
  scheme = Scheme.new([
    Rule { letters: "c", readings: ["S", "K", "X"] },
    Rule { letters: "q", readings: ["X", "K"] },
  ])

  index = index_of(scheme, ["c", "q"])
  expect index.search("q").matches.map(hit => hit.key) == ["K", "X"]
  expect index.search("c").matches.map(hit => hit.key) == ["S", "X"]

  hit = index.search("q").matches[0]
  expect "{hit.trace()} {hit.query_trace()}" == "[c→K (rule 0)] [q→K (rule 1)]"
}

test "a match has a trace for each of its two words" {
  index = index_of(english(), ["tough"])
  hit = index.search("tuff").matches[0]
  expect hit.key == "TF"
  expect "{hit.trace()}" == "[t→T (no rule), o→∅ (rule 9), u→∅ (rule 10), gh→F (rule 4)]"
  expect "{hit.query_trace()}" == "[t→T (no rule), u→∅ (rule 10), f→F (no rule), f→∅ (no rule)]"
}

test "adding a word says whether it can be found by all of its readings" {
  var index = Index<Int>.new(english(Options { max_readings: 2 }))
  expect index.add("chin", 0) == :complete
  expect index.add("tough", 1) == :truncated
  expect index.add("?", 2) == :no_keys
  expect index.entries.size == 3 and found(index, "?") == []
}

test "results say when the limit may have hidden a match, on either side" {
  scheme = english(Options { max_readings: 1 })
  expect not index_of(scheme, ["kin"]).search("kin").is_truncated()

  plain = index_of(scheme, ["kin"])
  from_query = plain.search("chin")
  expect from_query.matches.is_empty() and from_query.is_truncated()
  expect from_query.query.is_truncated and from_query.truncated_entries == 0

  ambiguous = index_of(scheme, ["chin", "sin", "tough"])
  from_stored = ambiguous.search("kin")
  expect from_stored.matches.is_empty() and from_stored.is_truncated()
  expect not from_stored.query.is_truncated and from_stored.truncated_entries == 2
}

fn roberts() -> Index<Int> {
  var index = Index<Int>.new(soundex())
  for at, word in ["Robert", "Rubin", "Rupert"] { _ = index.add(word, at + 1) }
  index
}

fn words(index: Index<Int>) -> List<Text> { index.entries.map(entry => entry.word) }

test "a word that's removed is no longer found" {
  var index = roberts()
  expect index.remove_where(item => item == 3) == 1
  expect index.search("Rubbert").matches.map(hit => hit.word) == ["Robert"]
}

test "if no item passes, nothing is removed" {
  var index = roberts()
  expect index.remove_where(item => item == 9) == 0
  expect index.search("Rubbert").matches.map(hit => hit.word) == ["Robert", "Rupert"]

  var empty = Index<Int>.new(soundex())
  expect empty.remove_where(_ => true) == 0
}

test "the entries close up in order, and a word that's added again goes at the end" {
  var index = roberts()
  expect index.remove_where(item => item == 1) == 1
  expect words(index) == ["Rubin", "Rupert"] and found(index, "Ruben") == [2]

  expect index.add("Robert", 1) == :complete
  expect index.search("Rubbert").matches.map(hit => "{hit.position} {hit.word} {hit.item}")
    == ["1 Rupert 3", "2 Robert 1"]
}

test "changing a copy of an index leaves the first as it was" {
  first = index_of(soundex(), ["Robert", "Rupert"])
  var second = copy first
  expect second.remove_where(item => item == 0) == 1
  expect second.add("Robert", 2) == :complete
  expect found(second, "Rupert") == [1, 2] and found(first, "Rupert") == [0, 1]
}

test "an item is removed from under all of its words and keys, even a word with none" {
  var index = index_of(english(), ["chin", "kin", "shin"])
  expect index.add("?", 0) == :no_keys and index.add("tough", 0) == :complete
  expect index.remove_where(item => item == 0) == 3
  expect words(index) == ["kin", "shin"]
  expect found(index, "chain") == [1, 2] and found(index, "tuff") == []
}

test "results are only truncated until the last truncated word is removed" {
  var index = index_of(english(Options { max_readings: 1 }), ["chin", "sin", "tough"])
  expect index.remove_where(item => item == 0) == 1
  expect index.search("sin").truncated_entries == 1
  expect index.remove_where(item => item == 2) == 1
  expect not index.search("sin").is_truncated()
}

test "a removal asks about each entry once, in order" {
  var index = roberts(), asked = List<Int>()
  removed = index.remove_where(item => {
    asked.push(item)
    asked.size == 2
  })

  expect removed == 1 and asked == [1, 2, 3] and words(index) == ["Robert", "Rupert"]
}

type UnknownItem { item: Int }

test "if a removal's test fails, nothing is removed" {
  var index = roberts()
  expect index.remove_where(item => if item < 3 {
    true
  } else {
    fail UnknownItem { item }
  }) fails UnknownItem { item: 3 }

  expect words(index) == ["Robert", "Rubin", "Rupert"] and found(index, "Rubbert") == [1, 3]
}

unique type Badge { id: Int }

test "an item that can't be copied can be removed" {
  var index = Index<Badge>.new(soundex())
  for id, word in ["Robert", "Rupert"] { _ = index.add(word, Badge { id }) }
  expect index.remove_where(badge => badge.id == 0) == 1
  expect index.search("Rubbert").matches.map(hit => hit.item.id) == [1]
}
