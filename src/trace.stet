// Explains how a word got one of its keys.

part of scheme

pub data Step {
  // The letters that were read, spelled as the rules saw them.
  letters: Text,
  // This is none for a letter that no rule reads.
  fired: FiredRule?,
  // What the step added to the key, after merging and the key's length had their say.
  written: Text,
}

// `position` is the rule's place in the scheme's `rules`, and `reading` is the one that was chosen.
pub data FiredRule { position: Size, reading: Text }

Step is Shown {
  fn text(self) -> Text {
    reason = if @fired is some(rule) { "rule {rule.position}" } else { "no rule" }
    "{@letters}→{if @written.is_empty() { "∅" } else { @written }} ({reason})"
  }
}

// Returns the steps that made one of a word's keys, or none if `encode` doesn't give it that key.
// If several readings have the key, this shows the first.
pub fn Scheme.trace(self, word: Str, key: Str) -> List<Step>? {
  spec whole = @split(word)
  spec ways = @counts(whole)

  claim if @encode(word) returns encoding { (result is not none) == encoding.keys.has(key) }
  claim if result is some(steps) { follows(steps, whole.segments) }
  claim if result is some(steps) {
    any number: Int {
      @is_first_with(key, whole, ways, number) and @shows(steps, whole, digits_of(ways, number))
    }
  }

  // Nobody is shown the trace of another key: the steps wrote all of this one but its padding.
  claim if result is some(steps) { spells(steps, key.bytes, @options.key_length) }

  split = @split(word)
  if @is_unread(split) { return none }

  counts = @counts(split)
  total = count_readings(counts, @options.max_readings) else @options.max_readings
  for number in 0..total {
    invariant every earlier in 0..number {
      @reading_key(split, digits_of(counts, earlier)) != key.bytes
    }

    choices = choices_of(counts, number)
    if @key(split, choices) == key { return @steps(split, choices) }
  }

  none
}

// Returns the trace of a key that a search has already found the word to have.
internal fn Scheme.known_trace(self, word: Str, key: Str) -> List<Step> {
  @trace(word, key) else panic("both words of a match have its key")
}

fn Scheme.steps(self, word: SplitWord, choices: [Int]) -> List<Step> {
  claim follows(result, word.segments) and @shows(result, word, choices)
  claim spells(result, @reading_key(word, choices), @options.key_length)

  var steps = List<Step>(), writer = KeyWriter.new(@options)
  for i, segment in word.segments {
    invariant writer.is_up_to_date() and writer.options == @options
    invariant writer.parts == @parts(word, choices, i)
    invariant writer.written.bytes == @written_by(word, choices, i)
    invariant writer.written.bytes == steps.flat_map(step => step.written.bytes)
    invariant steps.size == i and every j, step in steps { @is_step(step, word, choices, j) }

    start = writer.written.size
    @write(edit writer, word, segment, choices[i])
    steps.push(Step {
      letters: text_of(word.letters[segment.start..segment.end]),
      fired: segment.rule.map(position => {
        FiredRule { position, reading: @table.patterns[position].readings[choices[i]] }
      }),
      written: writer.written[start..],
    })
  }

  steps
}

// The steps name the rules that won, in order.
spec fn follows(steps: [Step], segments: [Segment]) -> Bool {
  steps.size == segments.size
    and every i, step in steps { step.fired?.position == segments[i].rule }
}

spec fn Scheme.is_first_with(
  self,
  key: Str,
  word: SplitWord,
  counts: [Positive],
  number: Int,
) -> Bool {
  0 <= number < reading_count(counts)
    and @reading_key(word, digits_of(counts, number)) == key.bytes
    and every earlier in 0..number { @reading_key(word, digits_of(counts, earlier)) != key.bytes }
}

// The steps are those of the reading that makes these choices.
spec fn Scheme.shows(self, steps: [Step], word: SplitWord, choices: [Int]) -> Bool {
  steps.size == word.segments.size and every i, step in steps { @is_step(step, word, choices, i) }
}

// The step has the letters of segment `i`, the reading that was chosen from the caller's rule for
// them, and what that added to the key.
spec fn Scheme.is_step(self, step: Step, word: SplitWord, choices: [Int], i: Int) -> Bool {
  segment = word.segments.get(i) else return false
  choice = choices.get(i) else return false
  segment.start <= segment.end <= word.letters.size
    and step.letters.bytes == bytes_of(word.letters[segment.start..segment.end])
    and @written_by(word, choices, i) + step.written.bytes == @written_by(word, choices, i + 1)
    and if step.fired is some(fired) {
      @rules.get(fired.position) is some(rule) and rule.readings.get(choice) == fired.reading
    }
}

// Returns as much of a reading's key as its first `count` segments give.
spec fn Scheme.written_by(self, word: SplitWord, choices: [Int], count: Int) -> [u8] {
  opaque
  bytes_of(cut(uncut_key(@parts(word, choices, count), @options), @options.key_length))
}

spec fn spells(steps: [Step], key: [u8], length: KeyLength) -> Bool {
  written = steps.flat_map(step => step.written.bytes)
  key == written + padding(written.char_count(), length)
}
