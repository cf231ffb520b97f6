import soundalike { NameIndex, Options, Rule, Scheme, soundex }

fn c_as_k_or_s(options: Options = Options {}) -> Scheme {
  Scheme.new([Rule { letters: "c", readings: ["K", "S"] }], options)
}

// Each name's item is its position.
fn index_of(take scheme: Scheme, names: [Str]) -> NameIndex<Int> {
  var index = NameIndex<Int>.new(scheme)
  for position, name in names { _ = index.add(name, position) }
  index
}

fn directory() -> NameIndex<Int> {
  index_of(soundex(), [
    "Sandy Jones",
    "Smyth, John",
    "John Paul Smith",
    "Smith, John",
    "John Smith",
    "John Sanders",
    "Jane Smith-Lee",
  ])
}

// Returns each match's name and distance.
fn found(index: NameIndex<Int>, query: Str) -> List<Text> {
  index.search(query).matches.map(hit => "{hit.name} {hit.distance}")
}

// Returns the pairs of the only match.
fn pairs(index: NameIndex<Int>, query: Str) -> List<Text> {
  [hit] = index.search(query).matches else panic("there should be one match")
  hit.pairs.map(pair => "{pair.query_word}={pair.word} {pair.key}")
}

test "a name is stored even if it has no words" {
  var index = NameIndex<Text>.new(soundex())
  expect index.add("Pat O’Brien", "pat") == :complete
  expect index.add("J.R.Müller", "jr") == :complete
  expect index.add("Иван 3", "ivan") == :no_keys
  expect index.entries.map(entry => "{entry.item}: {entry.name}, {entry.words.size}")
    == ["pat: Pat O’Brien, 2", "jr: J.R.Müller, 3", "ivan: Иван 3, 0"]
}

test "adding says truncated if any one word has more readings than the limit" {
  var index = NameIndex<Int>.new(c_as_k_or_s(Options { max_readings: 2 }))
  expect index.add("Cal Cox", 0) == :complete
  expect index.add(each("Cecil Fox", "Fox, Cecil"), 1) == :truncated
}

test "the closest come first, then those with fewer words over, then those in order" {
  index = directory()
  expect found(index, "john smith")
    == ["John Smith 0", "Smith, John 0", "John Paul Smith 0", "Smyth, John 1", "Jane Smith-Lee 3"]
  expect index.search("john smith").matches.map(hit => hit.item) == [4, 3, 2, 1, 6]
  expect found(index, each("John John", "", "? 3")) == []
}

test "one word finds every name that has it, and a full tie goes to the one added first" {
  expect found(directory(), each("Smith", "Smith Иван")) == [
    "Smith, John 0",
    "John Smith 0",
    "John Paul Smith 0",
    "Jane Smith-Lee 0",
    "Smyth, John 1",
    "Sandy Jones 4",
  ]
}

test "a tie in order goes by the pairing that's shown" {
  // The first name could also be paired in order, with its last two words.
  index = index_of(soundex(), ["Lee Ann Lee", "Ann Lee Bo"])
  expect found(index, "Ann Lee") == ["Ann Lee Bo 0", "Lee Ann Lee 0"]
}

test "the best few are the first of the full order, and the total counts them all" {
  index = directory()
  expect index.search("Smith", best: 2).matches.map(hit => hit.name)
    == ["Smith, John", "John Smith"]

  best = each(0, 2, 6, 7)
  results = index.search("Smith", best)
  expect results.matches.map(hit => copy hit.item) == [3, 4, 2, 6, 1, 0].first_items(best)
  expect results.total == 6 and not results.is_truncated()
}

test "a stored word with no keys isn't left over" {
  index = index_of(soundex(), ["Ann Lee", "Ann Иван 3", "Ann"])
  expect found(index, "Ann") == ["Ann Иван 3 0", "Ann 0", "Ann Lee 0"]
}

test "Soundex ignores a name's non-Latin words, but not an initial or a title" {
  var index = NameIndex<Int>.new(soundex())
  expect index.add("Иван Smith", 0) == :complete and index.add("John Smith", 1) == :complete
  expect found(index, "Иван Smith") == ["Иван Smith 0", "John Smith 0"]
  expect found(index, each("Иван", "J Smith", "Mr John Smith")) == []
}

test "a name that's stored twice is found twice" {
  expect found(index_of(soundex(), ["Jon Jon", "Jon Jon"]), "Jon") == ["Jon Jon 0", "Jon Jon 0"]
}

test "words are never joined or split" {
  index = index_of(soundex(), ["van Deusen", "Vandeusen"])
  expect found(index, "Vandeusen") == ["Vandeusen 0"]
  expect found(index, "van Deusen") == ["van Deusen 0"]
}

test "other scripts' punctuation divides a name, but the Catalan middle dot doesn't" {
  index = index_of(Scheme.new([]), ["ジョン・スミス", "حسن،علي", "Gal·la Puig"])
  expect found(index, "スミス") == ["ジョン・スミス 0"]
  expect found(index, "علي") == ["حسن،علي 0"]
  expect found(index, "Galla") == ["Gal·la Puig 0"] and found(index, "Gal") == []
}

test "full-width signs divide both names and queries" {
  expect found(index_of(soundex(), ["Smith，Mary"]), each("Smith", "Mary")) == ["Smith，Mary 0"]
  expect found(index_of(soundex(), ["Mary Smith"]), "Smith（Mary）") == ["Mary Smith 0"]
}

test "a distance counts accents if they're kept, and letters that are skipped" {
  keep_accents = each(false, true)
  scheme = Scheme.new(soundex().rules, Options { ..soundex().options, keep_accents })
  expect found(index_of(scheme, ["Müller"]), "MULLER2")
    == [if keep_accents { "Müller 2" } else { "Müller 1" }]
}

test "a name finds its library spelling, at no distance" {
  name = "T\u{fe20}S\u{fe21}vetaeva"
  expect found(index_of(soundex(), [name]), "Tsvetaeva") == ["{name} 0"]
}

test "a mark just after a divider is dropped" {
  index =
    index_of(Scheme.new([], Options { keep_accents: true }), ["Ann \u{301}", "Ann \u{301}Lee"])
  expect found(index, "\u{301}") == []
  expect found(index, "Lee") == ["Ann \u{301}Lee 0"]
}

test "results say when a stored word or one of the query's was truncated" {
  var index = index_of(c_as_k_or_s(Options { max_readings: 2 }), ["Cal Cox"])
  expect found(index, "Kox") == ["Cal Cox 1"] and not index.search("Kox").is_truncated()
  expect index.search("Kox Cecil").is_truncated()

  expect index.add("Cecil Fox", 1) == :truncated
  expect found(index, "Kox") == ["Cal Cox 1"] and index.search(each("Kox", "")).is_truncated()
}

test "a match shows the pairing with the least total" {
  index = index_of(soundex(), ["John Jan"])
  expect found(index, each("Jon John", "Jon")) == ["John Jan 1"]
  expect pairs(index, "Jon John") == ["Jon=Jan J500", "John=John J500"]
  expect pairs(index, "Jon") == ["Jon=John J500"]
}

test "a word with two readings leaves the partner that another word needs" {
  index = index_of(c_as_k_or_s(), ["Kit Sit"])
  expect found(index, "Cit Kit") == ["Kit Sit 1"] and found(index, "Kit Kit") == []
  expect pairs(index, "Cit Kit") == ["Cit=Sit SIT", "Kit=Kit KIT"]

  pair = index.search("Cit Kit").matches[0].pairs[0]
  expect "{pair.query_trace()}" == "[c→S (rule 0), i→I (no rule), t→T (no rule)]"
  expect "{pair.trace()}" == "[s→S (no rule), i→I (no rule), t→T (no rule)]"
}

test "of several shared keys, a pair shows the stored word's first" {
  scheme = Scheme.new([
    Rule { letters: "c", readings: ["S", "K", "X"] },
    Rule { letters: "q", readings: ["X", "K"] },
  ])

  expect pairs(index_of(scheme, ["c"]), "q") == ["q=c K"]
  expect pairs(index_of(scheme, ["q"]), "c") == ["c=q X"]
}

test "a word in the middle of a name has an edge" {
  scheme = Scheme.new([Rule { letters: "e", followed_by: [:edge], readings: [""] }])
  index = index_of(scheme, ["Grace Lane"])
  expect found(index, "Grac") == ["Grace Lane 1"] and pairs(index, "Grac") == ["Grac=Grace GRAC"]
}

test "a pair shows its words as written, though a distance ignores how" {
  index = index_of(soundex(), ["Pat O’Brien", "J.R.Müller", "Иван 3"])
  expect found(index, "obrien") == ["Pat O’Brien 0"] and found(index, "Brien") == []
  expect pairs(index, "obrien") == ["obrien=O’Brien O165"]
  expect found(index, "muller r") == ["J.R.Müller 0"]
  expect pairs(index, "muller r") == ["muller=Müller M460", "r=R R000"]
}

test "thirty words that sound alike are paired in order" {
  name = "Jon ".repeat(30)
  index = index_of(soundex(), [name])
  expect found(index, "John ".repeat(30)) == ["{name} 30"]
  expect index.search("John ".repeat(30)).matches[0].pairs.map(pair => pair.position)
    == List.filled_by(30, at => at)
  expect found(index, "John ".repeat(31)) == []
}

fn numbered(names: [(Str, Int)]) -> NameIndex<Int> {
  var index = NameIndex<Int>.new(soundex())
  for (name, item) in names { _ = index.add(name, item) }
  index
}

fn john_and_mary() -> NameIndex<Int> {
  numbered([("John Smith", 1), ("Mary Jones", 2), ("Mary Smith", 2)])
}

fn stored_names(index: NameIndex<Int>) -> List<Text> { index.entries.map(entry => entry.name) }

test "a person who's stored under several names goes in one call" {
  var index = john_and_mary()
  expect index.remove_where(item => item == 2) == 2
  expect found(index, "Smith") == ["John Smith 0"] and index.search("Smith").total == 1
  expect found(index, "Mary") == []
}

test "if no item passes, no name is removed" {
  var index = john_and_mary(), empty = numbered([])
  expect index.remove_where(item => item == 9) == 0
  expect found(index, "Smith") == ["John Smith 0", "Mary Smith 0"]
  expect empty.remove_where(_ => true) == 0
}

test "a removal leaves someone else with the same name" {
  var index = numbered([("John Smith", 1), ("John Smith", 2)])
  expect index.remove_where(item => item == 2) == 1
  expect index.entries.map(entry => entry.item) == [1]
}

test "a name with no keys can be removed, and the others close up" {
  var index = numbered([("Ann Lee", 1), ("Иван", 2), ("Bo Chan", 3)])
  expect index.remove_where(item => item == 2) == 1
  expect stored_names(index) == ["Ann Lee", "Bo Chan"]
  expect index.search("Chan").matches.map(hit => "{hit.position} {hit.name}") == ["1 Bo Chan"]
  expect index.remove_where(item => item == 2) == 0
}

test "an index that's been emptied can be filled again" {
  var index = john_and_mary()
  expect index.remove_where(_ => true) == 3 and index.entries.is_empty()
  expect index.add("Jon Smyth", 1) == :complete
  expect found(index, "John Smith") == ["Jon Smyth 2"]
}

test "a name that's removed and added again loses a tie that it used to win" {
  var index = index_of(soundex(), ["Jon Jon", "Jon Jon"])
  expect index.remove_where(item => item == 0) == 1
  expect index.add("Jon Jon", 0) == :complete
  expect index.search("Jon").matches.map(hit => hit.item) == [1, 0]
}

test "changing a copy of a name index leaves the first as it was" {
  first = index_of(soundex(), ["Robert", "Rupert"])
  var second = copy first
  expect second.remove_where(item => item == 0) == 1
  expect second.add("Robert", 2) == :complete
  expect second.search("Rupert").matches.map(hit => hit.item) == [1, 2]
  expect first.search("Rupert").matches.map(hit => hit.item) == [1, 0]
}

test "results are only truncated until the last truncated name is removed" {
  var index = index_of(c_as_k_or_s(Options { max_readings: 2 }), ["Cecil Cecil", "Cox", "Cecil"])
  expect index.remove_where(item => item == 0) == 1
  expect index.search("Kox").truncated_entries == 1
  expect index.remove_where(item => item == 2) == 1
  expect not index.search("Kox").is_truncated()
}

type UnknownItem { item: Int }

test "if a removal's test fails, no name is removed" {
  var index = john_and_mary()
  expect index.remove_where(item => if item == 1 {
    true
  } else {
    fail UnknownItem { item }
  }) fails UnknownItem { item: 2 }

  expect stored_names(index) == ["John Smith", "Mary Jones", "Mary Smith"]
  expect found(index, "Smith") == ["John Smith 0", "Mary Smith 0"]
}
