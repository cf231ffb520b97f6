import soundalike { Encoding, InvalidRule, Options, Rule, Scheme }
import ./helpers { english }

test "a letter's sound depends on its neighbors" {
  expect english().encode("Cycle").keys == ["SKL"]
  expect english().encode("knack").keys == ["NK"]
  expect english().encode("acknow").keys == ["KNW"]
}

test "an ambiguous word has a key for every combination of readings" {
  expect english().encode("chough")
    == Encoding { keys: ["X", "K", "XF", "KF", "XG", "KG"], is_truncated: false }
}

test "readings that come out the same give one key" {
  expect english().encode("chch").keys == ["X", "KX", "XK", "K"]
  expect english().encode("ghgh").keys == ["", "F", "G", "GF", "FG"]
}

test "the result says when there are more readings than the limit" {
  expect not english(Options { max_readings: 6 }).encode("chough").is_truncated
  expect english(Options { max_readings: 5 }).encode("chough")
    == Encoding { keys: ["X", "K", "XF", "KF", "XG"], is_truncated: true }

  expect english(Options { max_readings: 1 }).encode("chough")
    == Encoding { keys: ["X"], is_truncated: true }
}

test "a word with 2^500 readings is cut off at the limit" {
  encoding = english().encode("cha".repeat(500))
  expect encoding.is_truncated and encoding.keys.size == 64
}

test "a letter that no rule reads is kept, or else skipped" {
  expect english().encode("Иван 2").keys == ["ИВАН2"]
  expect english(Options { unknown_letters: :skip }).encode("scratch").keys == ["KX", "KK"]
}

test "a letter that's skipped is still a neighbor" {
  rules: List<Rule> = [
    Rule { letters: "a", preceded_by: [:edge], readings: ["X"] },
    Rule { letters: "a", readings: ["Y"] },
  ]

  scheme = Scheme.new(rules, Options { unknown_letters: :skip })
  expect scheme.encode("a").keys == ["X"] and scheme.encode("2a").keys == ["Y"]
}

test "padding that's also a sound can't be told from it" {
  rules: List<Rule> = [Rule { letters: "th", readings: ["0"] }]
  scheme = Scheme.new(rules, Options { key_length: :padded(4, '0') })
  expect scheme.encode(each("Ruth", "Ru")).keys == ["RU00"]
}

test "a word of which nothing is read has no keys" {
  nothing = Encoding { keys: [], is_truncated: false }
  expect english().encode(each("", " ?")) == nothing
  expect english(Options { unknown_letters: :skip }).encode("Иван") == nothing
}

test "a mark with no letter before it is dropped" {
  accented = Scheme.new([], Options { keep_accents: true })
  expect accented.encode("\u{301}").keys == []
    and not accented.compare("\u{301}", "\u{301}").is_match
  expect accented.encode("\u{301}a").keys == ["A"]
  expect Scheme.new([], Options { keep_accents: each(false, true) }).encode("\u{9be}").keys == []
}

test "a silent word has the empty key" { expect english().encode("eye").keys == [""] }

test "a scheme can tell accented letters apart" {
  rules: List<Rule> = [Rule { letters: "ç", readings: ["S"] }]
  expect Scheme.new(rules, Options { keep_accents: true }).encode("ÇA c").keys == ["SAC"]
}

test "library ties and tone marks are accents" {
  expect Scheme.new([]).encode("T\u{fe20}S\u{fe21}vetaeva").keys == ["TSVETAEVA"]
  expect Scheme.new([]).encode("Ade\u{1dc4}").keys == ["ADE"]

  accented = Scheme.new([], Options { keep_accents: true })
  expect not accented.compare("T\u{fe20}S\u{fe21}vetaeva", "Tsvetaeva").is_match
}

test "an iota subscript and a nukta count even when accents don't" {
  expect Scheme.new([]).encode("ᾳ").keys == ["ΑΙ"]
  expect not Scheme.new([]).compare("जैद", "ज\u{93c}\u{948}द").is_match
}

// Which rules are refused is tested in src/rules.tests.
test "a caller can match a refusal, and print it" {
  rules: List<Rule> = [Rule { letters: "ç", readings: ["S"] }]
  expect Scheme.new(rules) fails InvalidRule { rule: 0, .. }
  expect "{InvalidRule { rule: 2, flaw: :no_letters }}" == "rule 2 has no letters"
}
