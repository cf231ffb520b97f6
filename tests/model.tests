// Compares the package with a slow model of the spec, on random tables.

import soundalike {
  Coverage, Encoding, FiredRule, Index, NameIndex, Neighbor, Options, Rule, Scheme, Step,
}
import /test/support/any_index { AnyIndex }
import ./random_inputs { Inputs, Name, alphabets, capital_of }

fn joined(chars: [Char]) -> Text { chars.map(char => "{char}").join("") }

// The word is wrapped in dots, which stand for its edges.
fn model_applies(rule: Rule, word: [Char], at: Int) -> Bool {
  padded = "..{joined(word)}..".char_list()
  letters = rule.letters.char_list().map(letter => Neighbor.one_of("{letter}"))
  fits(rule.preceded_by + letters + rule.followed_by, padded[at + 2 - rule.preceded_by.size..])
}

fn fits(context: [Neighbor], text: [Char]) -> Bool {
  neighbor = context.first() else return true
  is_fit = match neighbor {
    :edge => text[0] == '.'
    :any_letter => text[0] != '.'
    :one_of(letters) => names(letters, text[0])
    :none_of(letters) => not names(letters, text[0])
  }

  is_fit and fits(context[1..], text[1..])
}

fn names(letters: Str, letter: Char) -> Bool {
  letter != '.' and letters.char_list().any(named => named == letter or named == capital_of(letter))
}

fn model_winner(rules: [Rule], word: [Char], at: Int) -> Size? {
  for size in reverse 1..4 {
    winner =
      rules.find_where(rule => rule.letters.char_count() == size and model_applies(rule, word, at))
    if winner is some(position) { return position }
  }

  none
}

// `sounds` is none for a letter that's skipped.
data Part { letters: List<Char>, rule: Size?, sounds: Text? }

// Lists every reading of the word from `at` on.
fn model_readings(rules: [Rule], options: Options, word: [Char], at: Int = 0) -> List<List<Part>> {
  letter = word.get(at) else return [[]]
  heads: List<Part> = if model_winner(rules, word, at) is some(rule) {
    letters = word[at..at + rules[rule].letters.char_count()]
    rules[rule].readings.map(sounds => Part { letters, rule, sounds })
  } else if options.unknown_letters == :keep {
    [Part { letters: [letter], rule: none, sounds: "{capital_of(letter)}" }]
  } else {
    [Part { letters: [letter], rule: none, sounds: none }]
  }

  model_readings(rules, options, word, at + heads[0].letters.size)
    .flat_map(tail => heads.map(head => [head] + tail))
}

fn model_sounds(parts: [Part], options: Options) -> List<Char> {
  var sounds = parts.filter_map(part => part.sounds).join("").char_list()
  if options.merge_repeats { sounds.dedup() }
  sounds.filter(sound => sound != '-')
}

// Returns the key of these parts before it's padded.
fn model_written(parts: [Part], options: Options) -> List<Char> {
  first = parts.first_where(part => part.sounds is not none) else return []
  var key = model_sounds(parts, options)
  if options.keep_first_letter {
    key = [capital_of(first.letters[0])] + key[model_sounds([first], options).size..]
  }

  if options.key_length is :at_most(length) | :padded(length, _) { key.truncate(length) }
  key
}

fn model_key(reading: [Part], options: Options) -> Text? {
  if reading.all(part => part.sounds is none) { return none }

  var key = model_written(reading, options)
  if options.key_length is :padded(length, fill) { key.grow_to(length, fill) }
  joined(key)
}

fn model_encoding(readings: [List<Part>], options: Options) -> Encoding {
  var keys = List<Text>()
  for reading in readings.first_items(options.max_readings) {
    if model_key(reading, options) is some(key) { keys.push_unique(key) }
  }

  Encoding { keys, is_truncated: readings.size > options.max_readings }
}

fn model_trace(readings: [List<Part>], options: Options, key: Str) -> List<Step> {
  parts = readings.first_where(reading => model_key(reading, options) == key)
    else panic("the model has no such key")

  List.filled_by(parts.size, i => Step {
    letters: joined(parts[i].letters),
    fired: if parts[i].rule is some(position) and parts[i].sounds is some(reading) {
      FiredRule { position, reading }
    } else {
      none
    },
    written: joined(
      model_written(parts[..i + 1], options)[model_written(parts[..i], options).size..]
    ),
  })
}

fn check_words(take inputs: Inputs) {
  rules = inputs.rules()
  options = inputs.options
  scheme = Scheme.new(rules, options)
  for _ in 0..8 {
    word = inputs.word(6)
    readings = model_readings(rules, options, word.letters)
    encoding = scheme.encode(word.typed)
    expect encoding == model_encoding(readings, options)
    for key in encoding.keys {
      expect scheme.trace(word.typed, key) == model_trace(readings, options, key)
    }
  }
}

test "keys, truncation and traces agree with the model" (seed: u64) {
  set_time_limit(120s)
  for alphabet in alphabets { check_words(Inputs.new(seed, alphabet)) }
}

// Takes an index that holds each text, with its position as its item. Returns the index as it is,
// and after each of two rounds of removing and adding, beside the model's list of its items.
fn rounds(edit inputs: Inputs, take index: AnyIndex, texts: [Text]) -> List<(AnyIndex, List<Int>)> {
  var items = List.filled_by(texts.size, item => item), states = List<(AnyIndex, List<Int>)>()
  for round in 0..3 {
    if round > 0 {
      leaving = inputs.items(texts.size, texts.size)
      expect index.remove_where(item => leaving.has(item)) == items.count(item => leaving.has(item))
      items = items.filter(item => not leaving.has(item))
      for item in inputs.items(texts.size, 3) {
        _ = index.add(texts[item], item)
        items.push(item)
      }
    }

    expect index.items() == items
    states.push((index, items))
  }

  states
}

fn check_searches(take inputs: Inputs) {
  rules = inputs.rules()
  options = inputs.options
  words = List.filled_by(8, _ => inputs.word(4))
  readings = words.map(word => model_readings(rules, options, word.letters))
  encodings = readings.map(all => model_encoding(all, options))

  var filled = Index<Int>.new(Scheme.new(rules, options))
  for item, word in words {
    coverage = filled.add(word.typed, item)
    expect (coverage == :truncated) == encodings[item].is_truncated
    expect (coverage == :no_keys) == encodings[item].keys.is_empty()
  }

  for (changed, items) in rounds(edit inputs, :words(filled), words.map(word => word.typed)) {
    :words(index) = changed else panic("an index keeps its kind")
    for i, query in words {
      var expected = List<(Int, Int, Text)>()
      for position, item in items {
        shared_keys = encodings[item].keys.filter(key => encodings[i].keys.has(key))
        comparison = index.scheme.compare(words[item].typed, query.typed)
        expect comparison.shared_keys == shared_keys
        expect comparison.is_match == (shared_keys.size > 0)
        if shared_keys.first() is some(key) { expected.push((position, item, key)) }
      }

      results = index.search(query.typed)
      expect results.matches.map(hit => (Int(hit.position), copy hit.item, "{hit.key}")) == expected
      expect results.is_truncated() == ([i] + items).any(item => encodings[item].is_truncated)
      for hit in results.matches {
        expect hit.word == words[hit.item].typed
        expect hit.trace() == model_trace(readings[hit.item], options, hit.key)
        expect hit.query_trace() == model_trace(readings[i], options, hit.key)
      }
    }
  }
}

test "searching and comparing agree with a look at every word, as words come and go" (seed: u64) {
  set_time_limit(120s)
  for alphabet in alphabets { check_searches(Inputs.new(seed, alphabet)) }
}

data ModelWord { typed: Text, letters: List<Char>, readings: List<List<Part>>, encoding: Encoding }

fn model_words(rules: [Rule], options: Options, name: Name) -> List<ModelWord> {
  words = name.words.map(word => {
    readings = model_readings(rules, options, word.letters)
    encoding = model_encoding(readings, options)
    ModelWord { typed: word.typed, letters: word.letters, readings, encoding }
  })

  words.filter(word => not word.encoding.keys.is_empty())
}

fn model_distance(from: [Char], to: [Char]) -> Int {
  if from.is_empty() or to.is_empty() { return from.size + to.size }
  if from[0] == to[0] { return model_distance(from[1..], to[1..]) }

  inserted_or_deleted = min(model_distance(from, to[1..]), model_distance(from[1..], to))
  1 + min(inserted_or_deleted, model_distance(from[1..], to[1..]))
}

fn model_shared_key(heard: ModelWord, stored: ModelWord) -> Text? {
  try stored.encoding.keys.first_where(key => heard.encoding.keys.has(key))
}

// Lists every pairing, as its distance and each query word's partner.
fn model_pairings(query: [ModelWord], stored: [ModelWord]) -> List<(Int, List<Int>)> {
  heard = query.first() else return [(0, [])]
  var pairings = List<(Int, List<Int>)>()
  for (distance, partners) in model_pairings(query[1..], stored) {
    for partner, word in stored {
      if partners.has(partner) or model_shared_key(heard, word) is none { continue }
      pairings.push((distance + model_distance(heard.letters, word.letters), [partner] + partners))
    }
  }

  pairings
}

data ModelMatch { item: Int, position: Int, distance: Int, partners: List<Int> }

// `names` has each item's words, and `items` has the item of each entry.
fn model_matches(query: [ModelWord], names: [List<ModelWord>], items: [Int]) -> List<ModelMatch> {
  if query.is_empty() { return [] }

  var matches = List<ModelMatch>()
  for position, item in items {
    (distance, partners) = model_pairings(query, names[item]).sorted().first() else continue
    matches.push(ModelMatch { item, position, distance, partners })
  }

  // These are stable, so the last one matters most.
  matches.sort_by(hit => hit.partners != hit.partners.sorted())
  matches.sort_by(hit => names[hit.item].size)
  matches.sort_by(hit => hit.distance)
  matches
}

fn check_name_searches(take inputs: Inputs) {
  rules = inputs.rules()
  options = inputs.options
  vocabulary = List.filled_by(5, _ => inputs.name_word(3))
  names = List.filled_by(6, _ => inputs.name(vocabulary, 5))
  stored = names.map(name => model_words(rules, options, name))

  var filled = NameIndex<Int>.new(Scheme.new(rules, options))
  for item, name in names {
    coverage = filled.add(name.typed, item)
    expect (coverage == :truncated) == stored[item].any(word => word.encoding.is_truncated)
    expect (coverage == :no_keys) == stored[item].is_empty()
  }

  for (changed, items) in rounds(edit inputs, :names(filled), names.map(name => name.typed)) {
    :names(index) = changed else panic("an index keeps its kind")
    for best in 0..4 {
      query = inputs.name(vocabulary, 3)
      heard = model_words(rules, options, query)
      expected = model_matches(heard, stored, items)
      is_truncated = ([heard] + items.map(item => stored[item])).any(
        words => words.any(word => word.encoding.is_truncated)
      )

      few = index.search(query.typed, best)
      expect few.matches.map(hit => copy hit.item)
        == expected.first_items(best).map(hit => hit.item)
      expect few.total == expected.size and few.is_truncated() == is_truncated

      matches = index.search(query.typed).matches
      expect matches.size == expected.size
      for rank, hit in matches {
        partners = hit.pairs.map(pair => Int(pair.position))
        expect ModelMatch {
          item: hit.item,
          position: hit.position,
          distance: hit.distance,
          partners,
        } == expected[rank]

        expect hit.name == names[hit.item].typed
        for at, pair in hit.pairs {
          partner = stored[hit.item][pair.position]
          expect pair.query_word == heard[at].typed and pair.word == partner.typed
          expect model_shared_key(heard[at], partner) == "{pair.key}"
          expect pair.trace() == model_trace(partner.readings, options, pair.key)
          expect pair.query_trace() == model_trace(heard[at].readings, options, pair.key)
        }
      }
    }
  }
}

test "a name search agrees with a look at every pairing of every name, as names come and go" (
  seed: u64,
) {
  set_time_limit(120s)
  for alphabet in alphabets { check_name_searches(Inputs.new(seed, alphabet)) }
}
