import soundalike { Comparison, Options, soundex }
import ./helpers { english }

test "words match when they share a key" {
  expect soundex().compare("Robert", "Rupert")
    == Comparison { is_match: true, shared_keys: ["R163"], is_truncated: false }

  expect soundex().compare("Robert", "Rubin")
    == Comparison { is_match: false, shared_keys: [], is_truncated: false }
}

test "two words that match a third needn't match each other" {
  scheme = english()
  expect scheme.compare("chin", "shin").shared_keys == ["XN"]
  expect scheme.compare("kin", "chin").shared_keys == ["KN"]
  expect not scheme.compare("shin", "kin").is_match
}

test "words with no keys match nothing" {
  expect not soundex().compare(each("", "Иван"), each("", "Иван", "42")).is_match
}

test "a match that the limit hides is reported from either side" {
  scheme = english(Options { max_readings: 1 })
  hidden = Comparison { is_match: false, shared_keys: [], is_truncated: true }
  expect scheme.compare("kin", "chin") == hidden and scheme.compare("chin", "kin") == hidden
}

test "an apostrophe or a stretched letter makes no difference, even when accents do" {
  scheme = english(Options { keep_accents: each(false, true) })
  expect scheme.compare("O\u{2bc}Brien", each("O'Brien", "O’Brien", "OBrien")).is_match
  expect scheme.compare("Мар\u{2bc}яна", "Мар'яна").is_match
  expect scheme.compare("مح\u{640}\u{640}مد", "محمد").is_match
}
