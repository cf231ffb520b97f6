import soundalike { FiredRule, Options, Scheme, Step, soundex }
import ./helpers { english }

fn shown(scheme: Scheme, word: Str, key: Str) -> Text {
  steps = scheme.trace(word, key) else return "none"
  steps.map(step => "{step}").join(", ")
}

test "a trace has the rule and the reading for each part of the word" {
  expect english().trace("Chin", "KN") == [
    Step { letters: "ch", fired: FiredRule { position: 2, reading: "K" }, written: "K" },
    Step { letters: "i", fired: FiredRule { position: 8, reading: "-" }, written: "" },
    Step { letters: "n", fired: none, written: "N" },
  ]
}

test "each key has its own trace" {
  expect shown(english(), "ugh", "F") == "u→∅ (rule 10), gh→F (rule 4)"
  expect shown(english(), "ugh", "") == "u→∅ (rule 10), gh→∅ (rule 4)"
}

test "a trace shows what was skipped, replaced, merged and cut off" {
  steps = try soundex().trace("1Pfisters", "P236")
  expect steps.map(step => step.fired?.reading else "?").join("") == "?11-23-62"
  expect steps.map(step => step.written) == ["", "P", "", "", "2", "3", "", "6", ""]
}

test "there is no trace for a key that the word doesn't have" {
  expect english().trace("chin", "SN") is none
  expect english(Options { max_readings: 1 }).trace("chin", "KN") is none
  expect soundex().trace("42", each("", "0000")) is none
}

test "any text is accepted, and each of its keys is what its trace wrote" (
  word: Text,
  keep_accents: Bool,
) {
  scheme = english(Options { keep_accents, merge_repeats: true })
  for key in scheme.encode(word).keys {
    expect (try scheme.trace(word, key)).map(step => step.written).join("") == key
  }
}
