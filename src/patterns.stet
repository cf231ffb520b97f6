// The form in which a rule is matched against a word, once it has been checked.

// A rule whose letters are spelled as a word's are.
pub data Pattern {
  letters: List<Char>,
  readings: List<Text>,
  preceded_by: List<Condition>,
  followed_by: List<Condition>,
} where letters.size > 0 and readings.size > 0

pub type Condition = edge | any_letter | one_of(List<Char>) | none_of(List<Char>)

// Returns true if the rule's letters start at `at`, and have the neighbors that it asks for.
pub fn Pattern.applies(self, word: [Char], at: Size) -> Bool {
  claim result == applies_at(self, word, at)

  end = at + @letters.size
  end <= word.size
    and word[at..end] == @letters
    and context_holds(@preceded_by, word, at - @preceded_by.size)
    and context_holds(@followed_by, word, end)
}

fn context_holds(context: [Condition], word: [Char], start: Int) -> Bool {
  claim result == every i in 0..context.size { holds_at(context[i], word, start + i) }

  for i, condition in context {
    letter = word.get(start + i) else {
      if condition is :edge | :none_of(_) { continue }
      return false
    }

    holds = match condition {
      :edge => false
      :any_letter => true
      :one_of(letters) => letters.has(letter)
      :none_of(letters) => not letters.has(letter)
    }

    if not holds { return false }
  }

  true
}

pub spec fn applies_at(rule: Pattern, word: [Char], at: Int) -> Bool {
  end = at + rule.letters.size
  start = at - rule.preceded_by.size
  0 <= at
    and end <= word.size
    and word[at..end] == rule.letters
    and (every i in 0..rule.preceded_by.size { holds_at(rule.preceded_by[i], word, start + i) })
    and (every i in 0..rule.followed_by.size { holds_at(rule.followed_by[i], word, end + i) })
}

spec fn holds_at(condition: Condition, word: [Char], at: Int) -> Bool {
  is_inside = 0 <= at < word.size
  match condition {
    :edge => not is_inside
    :any_letter => is_inside
    :one_of(letters) => is_inside and letters.has(word[at])
    :none_of(letters) => not (is_inside and letters.has(word[at]))
  }
}
