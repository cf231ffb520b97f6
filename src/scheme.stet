// Turns words into keys.

part trace

import unicode
import ./chars { bytes_of, text_of }
import ./key_spec { Part, cut, key_of, padding, uncut_key }
import ./key_writer { KeyWriter }
import ./letters { letters_of }
import ./options { KeyLength, Options, Positive }
import ./readings {
  choices_of, count_readings, digits_of, every_reading_has_a_number, is_reading, reading_count,
}
import ./rule_table { RuleTable, Segment, is_split }
import ./rules { InvalidRule, Rule, are_patterns_of, compile, is_valid }

// A table of rules that has been checked, and the options that it's used with.
pub type Scheme { pub readonly rules: List<Rule>, pub readonly options: Options, table: RuleTable }
  // So whatever is proved of the table's patterns is true of the caller's rules.
  claim are_patterns_of(@table.patterns, @rules, @options.keep_accents)

pub data Encoding {
  // No key is repeated, and the first comes from each rule's first reading.
  keys: List<Text>,
  // The word has more readings than `max_readings`, so it may have keys that aren't listed.
  is_truncated: Bool,
}

pub data Comparison {
  is_match: Bool,
  // These are in the order of the first word's keys.
  shared_keys: List<Text>,
  // Either word has more readings than `max_readings`, so a shared key may have been missed.
  is_truncated: Bool,
}

// A word, and the rule that reads each part of it.
type SplitWord { letters: List<Char>, segments: List<Segment> }

pub fn Scheme.new(take rules: List<Rule>, options: Options = Options {}) -> Scheme
    fails InvalidRule {
  claim succeeds == every rule in old rules { is_valid(rule, options.keep_accents) }
  claim if succeeds { result.rules == old rules and result.options == options }

  table = RuleTable.new(compile(rules, options.keep_accents))
  Scheme { rules, options, table }
}

// Returns a word's keys. A word with no letters has none, and nor does one whose letters are all
// skipped.
pub fn Scheme.encode(self, word: Str) -> Encoding {
  spec whole = @split(word)
  spec ways = @counts(whole)
  spec tried = min(reading_count(ways), @options.max_readings)

  claim result.is_truncated == (reading_count(ways) > @options.max_readings)

  // The exact claim below implies these two, but only by induction. An importer's proofs about the
  // number of keys use the first. The proofs of `trace` and of the last claim here use the second.
  claim result.keys.size <= @options.max_readings
  claim every key in result.keys { @is_among(key, whole, ways, tried) }

  claim result.keys.is_empty() == @is_unread(whole)
  claim @is_unread(whole) or result.keys.map(key => key.bytes) == @first_keys(whole, ways, tried)

  // Unless the result says otherwise, no reading's key is missing.
  claim every choices: List<Int> {
    if is_reading(ways, choices) and not result.is_truncated and not @is_unread(whole) {
      any key in result.keys { key.bytes == @reading_key(whole, choices) }
    }
  }

  claim every key: Text {
    if not result.is_truncated { result.keys.has(key) == @can_sound_as(word, key) }
  }

  split = @split(word)
  if @is_unread(split) { return Encoding { keys: [], is_truncated: false } }

  counts = @counts(split)
  total = count_readings(counts, @options.max_readings)
  keys = @keys(split, counts, total else @options.max_readings)
  prove every choices: List<Int> {
    if is_reading(counts, choices) and total is not none {
      any key in keys { key.bytes == @reading_key(split, choices) }
    }
  } by {
    every_reading_has_a_number(counts, choices)
  }

  Encoding { keys, is_truncated: total is none }
}

// Some reading of the word has this key, whether or not the limit lets `encode` reach it.
pub spec fn Scheme.can_sound_as(self, word: Str, key: Str) -> Bool {
  whole = @split(word)
  not @is_unread(whole) and any choices: List<Int> {
    is_reading(@counts(whole), choices) and key.bytes == @reading_key(whole, choices)
  }
}

// Says whether two words sound alike, which is when they share a key.
pub fn Scheme.compare(self, first: Str, second: Str) -> Comparison {
  spec a = @encode(first)
  spec b = @encode(second)

  claim result.is_match == share_a_key(a.keys, b.keys)
  claim result.shared_keys == a.keys.filter(key => b.keys.has(key))
  claim result.is_truncated == (a.is_truncated or b.is_truncated)

  left = @encode(first)
  right = @encode(second)
  right_keys = Set.of(right.keys)
  shared_keys = left.keys.filter(key => right_keys.has(key))
  Comparison {
    is_match: not shared_keys.is_empty(),
    shared_keys,
    is_truncated: left.is_truncated or right.is_truncated,
  }
}

pub spec fn share_a_key(first: [Text], second: [Text]) -> Bool {
  any key in first { second.has(key) }
}

// This is the first of `keys` that `others` also has.
pub spec fn is_first_shared(key: Str, keys: [Text], others: [Text]) -> Bool {
  keys.find_where(each => others.has(each)) is some(first) and key == keys[first]
}

// Returns the keys of the first `total` readings.
fn Scheme.keys(self, word: SplitWord, counts: [Positive], total: Positive) -> List<Text> {
  // The last claim implies the others, but only by induction. The proofs of `encode`'s two weaker
  // claims use these two.
  claim 1 <= result.size <= total
  claim every key in result { @is_among(key, word, counts, total) }

  // `trace` needs this, to prove that a key with a trace is one of the word's keys.
  claim every number in 0..total {
    any key in result { key.bytes == @reading_key(word, digits_of(counts, number)) }
  }

  claim result.map(key => key.bytes) == @first_keys(word, counts, total)

  if total == 1 { return [@key(word, choices_of(counts, 0))] }

  var keys = Set<Text>()
  for number in 0..total {
    invariant keys.size <= number
    invariant every done in 0..number {
      any key in keys { key.bytes == @reading_key(word, digits_of(counts, done)) }
    }

    invariant every key in keys { @is_among(key, word, counts, total) }
    invariant keys.keys().map(key => key.bytes) == @first_keys(word, counts, number)

    keys.put(@key(word, choices_of(counts, number)))
  }

  keys.into_list()
}

// Returns the keys of the word's first `total` readings, in order and without repeats.
spec fn Scheme.first_keys(self, word: SplitWord, counts: [Positive], total: Int) -> [[u8]] {
  if total <= 0 { return [] }

  earlier = @first_keys(word, counts, total - 1)
  key = @reading_key(word, digits_of(counts, total - 1))
  if earlier.has(key) { earlier } else { earlier + [key] }
}

// One of the word's first `total` readings has this key.
spec fn Scheme.is_among(self, key: Str, word: SplitWord, counts: [Positive], total: Int) -> Bool {
  any number: Int {
    0 <= number < total and key.bytes == @reading_key(word, digits_of(counts, number))
  }
}

fn Scheme.split(self, word: Str) -> SplitWord {
  claim result.letters == letters_of(word, @options.keep_accents)
  claim is_split(@table.patterns, result.letters, result.segments)

  letters = letters_of(word, @options.keep_accents)
  segments = @table.split(letters)
  SplitWord { letters, segments }
}

// If such words shared an empty key, Soundex would match "Иван" with "123" and with "".
fn Scheme.is_unread(self, word: SplitWord) -> Bool {
  claim result
    == (word.segments.is_empty()
      or (@options.unknown_letters == :skip
        and every segment in word.segments { segment.rule is none }))

  word.segments.all(segment => segment.rule is none and @options.unknown_letters == :skip)
}

// Returns the number of ways to say each segment.
fn Scheme.counts(self, word: SplitWord) -> List<Positive> {
  claim result.size == word.segments.size
  claim every i, segment in word.segments {
    result[i] == if segment.rule is some(position) { @rules[position].readings.size } else { 1 }
  }

  word.segments.map(segment => {
    Positive(if segment.rule is some(rule) { @table.patterns[rule].readings.size } else { 1 })
  })
}

fn Scheme.key(self, word: SplitWord, choices: [Int]) -> Text {
  claim result.bytes == @reading_key(word, choices)

  var writer = KeyWriter.new(@options)
  for i, segment in word.segments {
    invariant writer.parts == @parts(word, choices, i)

    @write(edit writer, word, segment, choices[i])
  }

  writer.finish()
}

fn Scheme.write(self, edit writer: KeyWriter, word: SplitWord, segment: Segment, choice: Int) {
  proved require writer.is_up_to_date()

  claim writer.is_up_to_date() and writer.options == old writer.options
  claim writer.parts == old writer.parts + @part(word, segment, choice)
  claim (old writer.written).bytes.is_prefix_of(writer.written.bytes)

  letter = word.letters[segment.start]
  if segment.rule is some(rule) {
    writer.add(letter, @table.patterns[rule].readings[choice])
  } else if @options.unknown_letters == :keep {
    writer.add(letter, text_of([unicode.upper_char(letter)]))
  }
}

// Returns the key that the caller's rules and options give one reading of a word.
spec fn Scheme.reading_key(self, word: SplitWord, choices: [Int]) -> [u8] {
  opaque
  key_of(@parts(word, choices, word.segments.size), @options)
}

// Returns what a reading says for the word's first `count` segments.
spec fn Scheme.parts(self, word: SplitWord, choices: [Int], count: Int) -> [Part] {
  if not (0 < count <= min(word.segments.size, choices.size)) { return [] }
  @parts(word, choices, count - 1) + @part(word, word.segments[count - 1], choices[count - 1])
}

// This is empty for a letter that's skipped.
spec fn Scheme.part(self, word: SplitWord, segment: Segment, choice: Int) -> [Part] {
  letter = word.letters.get(segment.start) else return []
  if segment.rule is some(position) {
    rule = @rules.get(position) else return []
    reading = rule.readings.get(choice) else return []
    [Part { letter, sounds: reading.chars.remaining() }]
  } else if @options.unknown_letters == :keep {
    [Part { letter, sounds: [unicode.upper_char(letter)] }]
  } else {
    []
  }
}
