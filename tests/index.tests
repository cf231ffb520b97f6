import soundalike { Index, Options, Rule, Scheme, soundex }
import ./helpers { english }

// Each word's item is its position.
fn index_of(take scheme: Scheme, words: [Str]) -> Index<Int> {
  var index = Index<Int>.new(scheme)
  for position, word in words { _ = index.add(word, position) }
  index
}

fn found(index: Index<Int>, query: Str) -> List<Int> {
  index.search(query).matches.map(hit => hit.item)
}

test "a search finds the items whose words sound like the query" {
  index = index_of(soundex(), ["Robert", "Rubin", "Rupert", "Robert"])
  expect found(index, "Rubbert") == [0, 2, 3]
  expect index.search("Rubbert").matches.map(hit => hit.word) == ["Robert", "Rupert", "Robert"]
  expect found(index, "Smith") == []
  expect found(index_of(soundex(), []), "Smith") == []
}

test "an item comes once and in order, however many keys it shares" {
  index = index_of(english(), ["kin", "chin", "sin", "shin"])
  expect index.search("chain").matches.map(hit => "{hit.word} {hit.key}")
    == ["kin KN", "chin XN", "shin XN"]
}

test "of several shared keys, a match shows the stored word's first" {
  scheme = Scheme.new([
    Rule { letters: "c", readings: ["S", "K", "X"] },
    Rule { letters: "q", readings: ["X", "K"] },
  ])

  index = index_of(scheme, ["c", "q"])
  expect index.search("q").matches.map(hit => hit.key) == ["K", "X"]
  expect index.search("c").matches.map(hit => hit.key) == ["S", "X"]

  hit = index.search("q").matches[0]
  expect "{hit.trace()} {hit.query_trace()}" == "[c→K (rule 0)] [q→K (rule 1)]"
}

test "a match has a trace for each of its two words" {
  index = index_of(english(), ["tough"])
  hit = index.search("tuff").matches[0]
  expect hit.key == "TF"
  expect "{hit.trace()}" == "[t→T (no rule), o→∅ (rule 9), u→∅ (rule 10), gh→F (rule 4)]"
  expect "{hit.query_trace()}" == "[t→T (no rule), u→∅ (rule 10), f→F (no rule), f→∅ (no rule)]"
}

test "adding a word says whether it can be found by all of its readings" {
  var index = Index<Int>.new(english(Options { max_readings: 2 }))
  expect index.add("chin", 0) == :complete
  expect index.add("tough", 1) == :truncated
  expect index.add("?", 2) == :no_keys
  expect index.entries.size == 3 and found(index, "?") == []
}

test "results say when the limit may have hidden a match, on either side" {
  scheme = english(Options { max_readings: 1 })
  expect not index_of(scheme, ["kin"]).search("kin").is_truncated()

  plain = index_of(scheme, ["kin"])
  from_query = plain.search("chin")
  expect from_query.matches.is_empty() and from_query.is_truncated()
  expect from_query.query.is_truncated and from_query.truncated_entries == 0

  ambiguous = index_of(scheme, ["chin", "sin", "tough"])
  from_stored = ambiguous.search("kin")
  expect from_stored.matches.is_empty() and from_stored.is_truncated()
  expect not from_stored.query.is_truncated and from_stored.truncated_entries == 2
}
