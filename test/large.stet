// Runs the package on large inputs, checks the answers, and prints how long each took.

import random
import soundalike { Index, Options, Rule, Scheme, soundex }
import ./support/timing { check, removals }

fn random_words(count: Size) -> List<Text> {
  var rng = random.new(1)
  List.filled_by(count, _ => {
    var word = ""
    for _ in 0..4 + rng.below(7) { word.push_char(Char(u8('a' + rng.below(26)))) }
    word
  })
}

// Has a rule with two readings for each of the first `count` words' first three letters.
fn branching_scheme(count: Size) -> Scheme {
  rules = random_words(count).map(word => Rule { letters: word[..3], readings: [word[..1], "X"] })
  Scheme.new(rules, Options { merge_repeats: true, key_length: :at_most(6) })
}

fn index_and_search(name: Str, take scheme: Scheme, count: Size) {
  words = random_words(count)
  var index = Index<Int>.new(scheme), start = Clock.monotonic()
  is_complete = words.all(word => index.add(word, index.entries.size) == :complete)
  check(is_complete, "{name}, adding {count} words", start)

  start = Clock.monotonic()
  var total = 0, is_each_found = true
  for item, word in words[..1000] {
    matches = index.search(word).matches
    total += matches.size
    if not matches.any(hit => hit.item == item) { is_each_found = false }
  }

  check(is_each_found, "{name}, 1000 searches with {total} matches", start)
}

fn time_to_encode(scheme: Scheme, words: [Text]) -> Duration {
  start = Clock.monotonic()
  if words.any(word => scheme.encode(word).keys.size != 1) { panic("each word has one key") }
  Clock.monotonic() - start
}

// The table has a rule for each word of a pronouncing dictionary. Its time is compared with that of
// a small one, so that it doesn't matter how fast the machine is.
fn dictionary(count: Size) {
  words = random_words(count)
  rules = words.map(word => {
    Rule { letters: word, readings: ["!"], preceded_by: [:edge], followed_by: [:edge] }
  })

  others = words.map(word => "{word}0")
  small = time_to_encode(Scheme.new(rules[..1000]), others)
  start = Clock.monotonic()
  scheme = Scheme.new(rules)
  large = time_to_encode(scheme, others)
  if large > small * 25 { panic("{count} rules took {large}, where 1000 took {small}") }
  check(
    words.all(word => scheme.encode(word).keys == ["!"]),
    "a dictionary of {count} words",
    start,
  )
}

fn long_ambiguous_word(size: Size) {
  scheme = Scheme.new([Rule { letters: "é", readings: ["A", "B"] }], Options { keep_accents: true })
  word = "É".repeat(size)
  start = Clock.monotonic()
  encoding = scheme.encode(word)
  steps = scheme.trace(word, encoding.keys[63]) else panic("a key has a trace")
  is_right = encoding.is_truncated and encoding.keys.size == 64 and steps.size == size
  check(is_right, "keys and a trace for {size} ambiguous letters", start)
}

fn many_readings(letters: Size) {
  count = 1 << letters
  scheme =
    Scheme.new([Rule { letters: "a", readings: ["A", "B"] }], Options { max_readings: count })
  word = "a".repeat(letters)
  start = Clock.monotonic()
  var index = Index<Int>.new(scheme)
  is_right = index.add(word, 0) == :complete
    and index.search(word).matches.size == 1
    and scheme.compare(word, word).shared_keys.size == count
  check(is_right, "adding, searching and comparing a word with {count} keys", start)
}

fn main() {
  index_and_search("Soundex", soundex(), 1_000_000)
  index_and_search("2000 branching rules", branching_scheme(2000), 200_000)
  removals("Soundex", :words(Index.new(soundex())), random_words(1_000_000))

  // With no rules, nearly every word has a key of its own.
  removals("no rules", :words(Index.new(Scheme.new([]))), random_words(1_000_000))
  dictionary(130_000)
  long_ambiguous_word(200_000)
  many_readings(17)
}
