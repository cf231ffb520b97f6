import soundalike { NameIndex, Options, Rule, Scheme, soundex }

fn c_as_k_or_s(options: Options = Options {}) -> Scheme {
  Scheme.new([Rule { letters: "c", readings: ["K", "S"] }], options)
}

test "a name is stored even if it has no words" {
  var index = NameIndex<Text>.new(soundex())
  expect index.add("Pat O’Brien", "pat") == :complete
  expect index.add("J.R.Müller", "jr") == :complete
  expect index.add("Иван 3", "ivan") == :no_keys
  expect index.entries.map(entry => "{entry.item}: {entry.name}, {entry.words.size}")
    == ["pat: Pat O’Brien, 2", "jr: J.R.Müller, 3", "ivan: Иван 3, 0"]
}

test "adding says truncated if any one word has more readings than the limit" {
  var index = NameIndex<Int>.new(c_as_k_or_s(Options { max_readings: 2 }))
  expect index.add("Cal Cox", 0) == :complete
  expect index.add(each("Cecil Fox", "Fox, Cecil"), 1) == :truncated
}
