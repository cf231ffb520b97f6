// Rules as a caller writes them, and the checks that turn them into patterns.

part spelling

import unicode
import ./chars { text_of }
import ./letters { is_mark, rule_letters_of }
import ./patterns { Condition, Pattern }

// Says how some letters sound when they have certain neighbors.
pub data Rule {
  letters: Text,
  // The ways to say the letters. Each character of a reading is one sound class.
  readings: List<Text>,
  // Both contexts are in the order of the word. They are looked at, but not used up.
  preceded_by: List<Neighbor> = [],
  followed_by: List<Neighbor> = [],
}

// What has to be at one place beside a rule's letters. `edge` is any place outside the word, which
// also satisfies `none_of`.
pub type Neighbor = edge | any_letter | one_of(Text) | none_of(Text)

// A rule that could never work as it's written. `rule` is its position in the table, from 0.
pub data InvalidRule { rule: Size, flaw: Flaw }

pub type Flaw =
  | no_letters
  | no_readings
  | empty_neighbor
  | never_in_a_word(Misspelling)
  | two_places(Text)
  | would_join(Text)

// The rule says `written`, but in a word that text is turned into `read_as` before rules see it.
pub data Misspelling { written: Text, read_as: Text }

InvalidRule is Shown {
  fn text(self) -> Text {
    match @flaw {
      :no_letters => "rule {@rule} has no letters"
      :no_readings => "rule {@rule} has no readings (for silent letters, give it the reading \"\")"
      :empty_neighbor => "rule {@rule} has a neighbor that lists no letters"
      :never_in_a_word(text) =>
        "rule {@rule} has \"{text.written}\", which in a word is read as \"{text.read_as}\""
      :two_places(letter) =>
        "rule {@rule} has a neighbor that lists \"{letter}\", which takes two places in a word"
          + " (to list an accent by itself, put it first)"
      :would_join(letter) =>
        "rule {@rule} has a neighbor that lists characters which would join into \"{letter}\""
          + " (reorder them, or write the joined letter as one character)"
    }
  }
}

pub fn compile(rules: [Rule], keep_accents: Bool) -> List<Pattern> fails InvalidRule {
  claim succeeds == every rule in rules { is_valid(rule, keep_accents) }
  claim if succeeds { are_patterns_of(result, rules, keep_accents) }

  // A refusal names the first rule that can't work.
  claim if fails problem {
    problem.rule < rules.size
      and not is_valid(rules[problem.rule], keep_accents)
      and every i in 0..problem.rule { is_valid(rules[i], keep_accents) }
  }

  var patterns = List<Pattern>()
  for position, rule in rules {
    pattern = pattern_of(rule, keep_accents) catch flaw {
      fail InvalidRule { rule: position, flaw }
    }

    patterns.push(pattern)
  }

  patterns
}

fn pattern_of(rule: Rule, keep_accents: Bool) -> Pattern fails Flaw {
  claim succeeds == is_valid(rule, keep_accents)
  claim if succeeds { is_pattern_of(result, rule, keep_accents) }

  letters = checked_letters(rule.letters, keep_accents)
  if letters.is_empty() { fail :no_letters }
  if rule.readings.is_empty() { fail :no_readings }
  Pattern {
    letters,
    readings: rule.readings,
    preceded_by: context_of(rule.preceded_by, keep_accents),
    followed_by: context_of(rule.followed_by, keep_accents),
  }
}

fn context_of(neighbors: [Neighbor], keep_accents: Bool) -> List<Condition> fails Flaw {
  claim succeeds == every neighbor in neighbors { is_valid_neighbor(neighbor, keep_accents) }
  claim if succeeds { is_context_of(result, neighbors, keep_accents) }

  neighbors.map(neighbor => condition_of(neighbor, keep_accents))
}

fn condition_of(neighbor: Neighbor, keep_accents: Bool) -> Condition fails Flaw {
  claim succeeds == is_valid_neighbor(neighbor, keep_accents)
  claim if succeeds { is_condition_of(result, neighbor, keep_accents) }

  match neighbor {
    :edge => :edge
    :any_letter => :any_letter
    :one_of("") | :none_of("") => fail :empty_neighbor
    :one_of(text) => :one_of(listed_letters(text, keep_accents))
    :none_of(text) => :none_of(listed_letters(text, keep_accents))
  }
}

// The specs here and in spelling.stet that say `opaque` do so to keep the prover from opening them
// all at once, down to Unicode's functions. That search was too long for an importer to repeat.

// The rule has none of the mistakes that a table is refused for.
pub spec fn is_valid(rule: Rule, keep_accents: Bool) -> Bool {
  opaque
  is_read_as_written(rule.letters, keep_accents)
    and rule_letters_of(rule.letters, keep_accents).size > 0
    and rule.readings.size > 0
    and (every neighbor in rule.preceded_by { is_valid_neighbor(neighbor, keep_accents) })
    and (every neighbor in rule.followed_by { is_valid_neighbor(neighbor, keep_accents) })
}

spec fn is_valid_neighbor(neighbor: Neighbor, keep_accents: Bool) -> Bool {
  opaque
  match neighbor {
    :edge | :any_letter => true
    :one_of(text) | :none_of(text) => text != "" and is_list_of_letters(text, keep_accents)
  }
}

// The patterns are the caller's rules, in the caller's order, with the same contexts and readings.
pub spec fn are_patterns_of(patterns: [Pattern], rules: [Rule], keep_accents: Bool) -> Bool {
  patterns.size == rules.size
    and every i in 0..rules.size { is_pattern_of(patterns[i], rules[i], keep_accents) }
}

spec fn is_pattern_of(pattern: Pattern, rule: Rule, keep_accents: Bool) -> Bool {
  opaque
  pattern.letters == rule_letters_of(rule.letters, keep_accents)
    and pattern.readings == rule.readings
    and is_context_of(pattern.preceded_by, rule.preceded_by, keep_accents)
    and is_context_of(pattern.followed_by, rule.followed_by, keep_accents)
}

spec fn is_context_of(context: [Condition], neighbors: [Neighbor], keep_accents: Bool) -> Bool {
  context.size == neighbors.size
    and every i in 0..neighbors.size { is_condition_of(context[i], neighbors[i], keep_accents) }
}

spec fn is_condition_of(condition: Condition, neighbor: Neighbor, keep_accents: Bool) -> Bool {
  opaque
  match neighbor {
    :edge => condition is :edge
    :any_letter => condition is :any_letter
    :one_of(text) =>
      condition is :one_of(letters) and letters == rule_letters_of(text, keep_accents)
    :none_of(text) =>
      condition is :none_of(letters) and letters == rule_letters_of(text, keep_accents)
  }
}
