// Explains how a word got one of its keys.

part of scheme

pub data Step {
  // The letters that were read, spelled as the rules saw them.
  letters: Text,
  // This is none for a letter that no rule reads.
  fired: FiredRule?,
  // What the step added to the key, after merging and the key's length had their say.
  written: Text,
}

// `position` is the rule's place in the scheme's `rules`, and `reading` is the one that was chosen.
pub data FiredRule { position: Size, reading: Text }

Step is Shown {
  fn text(self) -> Text {
    reason = if @fired is some(rule) { "rule {rule.position}" } else { "no rule" }
    "{@letters}→{if @written.is_empty() { "∅" } else { @written }} ({reason})"
  }
}

// Returns the steps that made one of a word's keys, or none if `encode` doesn't give it that key.
// If several readings have the key, this shows the first.
pub fn Scheme.trace(self, word: Str, key: Str) -> List<Step>? {
  spec whole = @split(word)

  claim if @encode(word) returns encoding { (result is not none) == encoding.keys.has(key) }
  claim if result is some(steps) { follows(steps, whole.segments) }

  split = @split(word)
  if @is_unread(split) { return none }

  counts = @counts(split)
  total = count_readings(counts, @options.max_readings) else @options.max_readings
  for number in 0..total {
    invariant every earlier in 0..number {
      @reading_key(split, digits_of(counts, earlier)) != key.bytes
    }

    choices = choices_of(counts, number)
    if @key(split, choices) == key { return @steps(split, choices) }
  }

  none
}

fn Scheme.steps(self, word: SplitWord, choices: [Int]) -> List<Step> {
  claim follows(result, word.segments)

  var steps = List<Step>(), writer = KeyWriter.new(@options)
  for i, segment in word.segments {
    start = writer.written.size
    @write(edit writer, word, segment, choices[i])
    steps.push(Step {
      letters: text_of(word.letters[segment.start..segment.end]),
      fired: segment.rule.map(position => {
        FiredRule { position, reading: @table.patterns[position].readings[choices[i]] }
      }),
      written: writer.written[start..],
    })
  }

  steps
}

// The steps name the rules that won, in order.
spec fn follows(steps: [Step], segments: [Segment]) -> Bool {
  steps.size == segments.size
    and every i, step in steps { step.fired?.position == segments[i].rule }
}
