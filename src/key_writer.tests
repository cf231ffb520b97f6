// Writes a key for a word that starts with "é".
fn key(options: Options, parts: [Str]) -> Text {
  var writer = KeyWriter.new(options)
  for sounds in parts { writer.add('é', sounds) }
  writer.finish()
}

const merging = Options { merge_repeats: true }

test "by default a key is the sounds in order" {
  expect key(Options {}, ["K", "KS", "", "-", "ʃ"]) == "KKSʃ"
}

test "repeats merge within a reading, between readings and across silence" {
  expect key(merging, ["KK", "KS", "", "S", "K"]) == "KSK"
}

test "a separator keeps repeats apart" { expect key(merging, ["N-N", "-", "N"]) == "NNN" }

test "the first letter stands for the first sounds, which still absorb a repeat" {
  options = Options { ..merging, keep_first_letter: true }
  expect key(options, ["KS", "S", "T"]) == "ÉT"
  expect key(options, ["", "S"]) == "ÉS"
}

test "a key's length counts characters" {
  expect key(Options { key_length: :at_most(2) }, ["ʃ", "ŋk", "T"]) == "ʃŋ"
  expect key(Options { key_length: :at_most(2) }, ["ʃ"]) == "ʃ"
  expect key(Options { key_length: :padded(3, '·') }, ["ʃ"]) == "ʃ··"
  expect key(Options { key_length: :padded(1, '0') }, ["AB"]) == "A"
}
