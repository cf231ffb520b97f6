import soundalike { Encoding, InvalidRule, Options, Rule, Scheme }
import ./helpers { english }

test "a letter's sound depends on its neighbors" {
  expect english().encode("Cycle").keys == ["SKL"]
  expect english().encode("knack").keys == ["NK"]
  expect english().encode("acknow").keys == ["KNW"]
}

test "an ambiguous word has a key for every combination of readings" {
  expect english().encode("chough")
    == Encoding { keys: ["X", "K", "XF", "KF", "XG", "KG"], is_truncated: false }
}

test "readings that come out the same give one key" {
  expect english().encode("chch").keys == ["X", "KX", "XK", "K"]
  expect english().encode("ghgh").keys == ["", "F", "G", "GF", "FG"]
}

test "the result says when there are more readings than the limit" {
  expect not english(Options { max_readings: 6 }).encode("chough").is_truncated
  expect english(Options { max_readings: 5 }).encode("chough")
    == Encoding { keys: ["X", "K", "XF", "KF", "XG"], is_truncated: true }

  expect english(Options { max_readings: 1 }).encode("chough")
    == Encoding { keys: ["X"], is_truncated: true }
}

test "a word with 2^500 readings is cut off at the limit" {
  encoding = english().encode("cha".repeat(500))
  expect encoding.is_truncated and encoding.keys.size == 64
}

test "a letter that no rule reads is kept, or else skipped" {
  expect english().encode("Иван 2").keys == ["ИВАН2"]
  expect english(Options { unknown_letters: :skip }).encode("scratch").keys == ["KX", "KK"]
}

test "a word of which nothing is read has no keys" {
  nothing = Encoding { keys: [], is_truncated: false }
  expect english().encode(each("", " ?")) == nothing
  expect english(Options { unknown_letters: :skip }).encode("Иван") == nothing
}

test "a silent word has the empty key" { expect english().encode("eye").keys == [""] }

test "a scheme can tell accented letters apart" {
  rules: List<Rule> = [Rule { letters: "ç", readings: ["S"] }]
  expect Scheme.new(rules, Options { keep_accents: true }).encode("ÇA c").keys == ["SAC"]
  expect Scheme.new(rules) fails InvalidRule { rule: 0, .. }
}
