// Counts and numbers the readings of a word.
//
// `counts` says in how many ways each part of the word can be said, and a reading chooses one way
// for each part. A reading's number has those choices as its digits, lowest first. So the readings
// that fit under a limit vary the start of the word, which is the part that short keys keep.

import ./options { Positive }

// Returns none if there are more than `limit`. A long word can have far more than an Int holds.
pub fn count_readings(counts: [Positive], limit: Positive) -> Positive? {
  claim (result is none) == (reading_count(counts) > limit)
  claim if result is some(total) { total == reading_count(counts) }

  var total: Positive = 1
  for at, count in reverse counts {
    invariant total == reading_count(counts[at..]) and total <= limit

    if count == 1 { continue }
    total = try total.checked_mul(count)
    if total > limit { return none }
  }

  total
}

pub fn choices_of(counts: [Positive], number: Int) -> List<Int> {
  require number >= 0

  claim result == digits_of(counts, number)

  var choices = List<Int>(), rest = number
  choices.reserve(counts.size)
  for count in counts {
    choices.push(rest % count)
    rest /= count
  }

  choices
}

pub spec fn reading_count(counts: [Positive]) -> Int {
  claim result >= 1

  if counts.size == 0 { 1 } else { counts[0] * reading_count(counts[1..]) }
}

pub spec fn is_reading(counts: [Positive], choices: [Int]) -> Bool {
  choices.size == counts.size and every i, choice in choices { 0 <= choice < counts[i] }
}

pub spec fn digits_of(counts: [Positive], number: Int) -> [Int] {
  claim if number >= 0 { is_reading(counts, result) }

  if counts.size == 0 { return [] }
  [number % counts[0]] + digits_of(counts[1..], number / counts[0])
}

spec fn number_of(counts: [Positive], choices: [Int]) -> Int {
  if counts.size == 0 or choices.size == 0 { return 0 }
  choices[0] + counts[0] * number_of(counts[1..], choices[1..])
}

// Counting from 0 up to the number of readings misses none of them.
pub proof fn every_reading_has_a_number(counts: [Positive], choices: [Int]) {
  require is_reading(counts, choices)

  claim 0 <= number_of(counts, choices) < reading_count(counts)
  claim digits_of(counts, number_of(counts, choices)) == choices

  if counts.size > 0 { every_reading_has_a_number(counts[1..], choices[1..]) }
}
