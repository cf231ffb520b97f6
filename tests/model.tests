// Compares the package with a slow model of the spec, on random tables. There are only three
// letters and two sounds, so that rules overlap and keys collide.

import random
import soundalike { Index, KeyLength, Neighbor, Options, Rule, Scheme }

fn random_text(edit rng: random.Rng, alphabet: Str, shortest: Int, longest: Int) -> Text {
  var text = ""
  for _ in 0..shortest + rng.below(longest - shortest + 1) {
    text.push_char(Char(alphabet[rng.below(alphabet.size)]))
  }

  text
}

fn random_context(edit rng: random.Rng) -> List<Neighbor> {
  List.filled_by(max(0, rng.below(6) - 3), _ => match rng.below(4) {
    0 => Neighbor.edge
    1 => Neighbor.any_letter
    2 => Neighbor.one_of(random_text(edit rng, "abc", 1, 2))
    else => Neighbor.none_of(random_text(edit rng, "abc", 1, 2))
  })
}

fn random_rules(edit rng: random.Rng) -> List<Rule> {
  List.filled_by(rng.below(12), _ => Rule {
    letters: random_text(edit rng, "abc", 1, 1 + rng.below(3)),
    readings: List.filled_by(1 + rng.below(3), _ => random_text(edit rng, "AX-", 0, 2)),
    preceded_by: random_context(edit rng),
    followed_by: random_context(edit rng),
  })
}

fn random_options(edit rng: random.Rng) -> Options {
  lengths: List<KeyLength> = [
    :unlimited,
    :at_most(1 + rng.below(4)),
    :padded(1 + rng.below(4), '0'),
  ]
  Options {
    max_readings: 1 + rng.below(24),
    unknown_letters: if rng.below(2) == 0 { :keep } else { :skip },
    merge_repeats: rng.below(2) == 0,
    keep_first_letter: rng.below(2) == 0,
    key_length: lengths[rng.below(3)],
  }
}

// The word is wrapped in dots, which stand for its edges.
fn model_applies(rule: Rule, word: Str, at: Int) -> Bool {
  padded = "..{word}.."
  fits(rule.preceded_by, padded[at + 2 - rule.preceded_by.size..])
    and word[at..].starts_with(rule.letters)
    and fits(rule.followed_by, padded[at + 2 + rule.letters.size..])
}

fn fits(context: [Neighbor], text: Str) -> Bool {
  neighbor = context.first() else return true
  is_fit = match neighbor {
    :edge => text[0] == '.'
    :any_letter => text[0] != '.'
    :one_of(letters) => letters.contains(text[..1])
    :none_of(letters) => not letters.contains(text[..1])
  }

  is_fit and fits(context[1..], text[1..])
}

fn model_winner(rules: [Rule], word: Str, at: Int) -> Int? {
  for size in reverse 1..4 {
    winner = rules.find_where(rule => rule.letters.size == size and model_applies(rule, word, at))
    if winner is not none { return winner }
  }

  none
}

// `sounds` is none for a letter that's skipped.
data Part { letters: Text, rule: Int?, sounds: Text? }

// Lists every reading of the word from `at` on.
fn model_readings(rules: [Rule], options: Options, word: Str, at: Int) -> List<List<Part>> {
  if at == word.size { return [[]] }

  letter = word[at..at + 1]
  heads: List<Part> = if model_winner(rules, word, at) is some(rule) {
    rules[rule].readings.map(sounds => Part { letters: rules[rule].letters, rule, sounds })
  } else if options.unknown_letters == :keep {
    [Part { letters: letter, rule: none, sounds: letter.upper_ascii() }]
  } else {
    [Part { letters: letter, rule: none, sounds: none }]
  }

  model_readings(rules, options, word, at + heads[0].letters.size)
    .flat_map(tail => heads.map(head => [head] + tail))
}

fn model_sounds(parts: [Part], options: Options) -> Text {
  var sounds = parts.filter_map(part => part.sounds).join("").into_bytes()
  if options.merge_repeats { sounds.dedup() }
  sounds.utf8_lossy().replace("-", "")
}

fn model_key(reading: [Part], options: Options) -> Text? {
  first = try reading.first_where(part => part.sounds is not none)
  var key = model_sounds(reading, options)
  if options.keep_first_letter {
    key = first.letters[..1].upper_ascii() + key[model_sounds([first], options).size..]
  }

  match options.key_length {
    :unlimited => key
    :at_most(length) => copy key.first_bytes(length)
    :padded(length, fill) => copy (key + "{fill}".repeat(length)).first_bytes(length)
  }
}

fn model_keys(rules: [Rule], options: Options, word: Str) -> List<Text> {
  var keys = List<Text>()
  for reading in model_readings(rules, options, word, 0).first_items(options.max_readings) {
    if model_key(reading, options) is some(key) { keys.push_unique(key) }
  }

  keys
}

test "keys, truncation and traces agree with the model" (seed: u64) {
  var rng = random.new(seed)
  rules = random_rules(edit rng)
  options = random_options(edit rng)
  scheme = Scheme.new(rules, options)
  for _ in 0..8 {
    word = random_text(edit rng, "abc", 0, 6)
    readings = model_readings(rules, options, word, 0)
    encoding = scheme.encode(word)
    expect encoding.keys == model_keys(rules, options, word)
    expect encoding.is_truncated == (readings.size > options.max_readings)

    for key in encoding.keys {
      steps = try scheme.trace(word, key)
      reading = try readings.first_where(reading => model_key(reading, options) == key)
      expect steps.map(step => step.letters) == reading.map(part => part.letters)
      for i, part in reading {
        expect steps[i].fired?.position == part.rule
        expect part.rule is none or steps[i].fired?.reading == part.sounds
      }

      expect steps.map(step => step.written).join("") == key.trim_chars("0")
    }
  }
}

test "searching and comparing agree with a look at every word" (seed: u64) {
  var rng = random.new(seed)
  rules = random_rules(edit rng)
  options = random_options(edit rng)
  words = List.filled_by(8, _ => random_text(edit rng, "abc", 0, 4))
  keys = words.map(word => model_keys(rules, options, word))

  var index = Index<Int>.new(Scheme.new(rules, options))
  for item, word in words { _ = index.add(word, item) }
  for i, query in words {
    var expected = List<Int>()
    for item, word in words {
      is_match = keys[i].any(key => keys[item].has(key))
      expect index.scheme.compare(query, word).is_match == is_match
      if is_match { expected.push(item) }
    }

    matches = index.search(query).matches
    expect matches.map(hit => copy hit.item) == expected
    for hit in matches {
      expect hit.trace() == index.scheme.trace(words[hit.item], hit.key)
      expect hit.query_trace() == index.scheme.trace(query, hit.key)
    }
  }
}
