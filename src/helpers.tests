// Helpers for the unit tests.

import ./rules { Neighbor, Rule, compile }

pub fn rule(
  letters: Str,
  reading: Str = "X",
  preceded_by: [Neighbor] = [],
  followed_by: [Neighbor] = [],
) -> Rule {
  Rule { letters, readings: [reading], preceded_by, followed_by }
}

// Returns the characters below a code point. By default it stops short of the rare ideographs and
// the private and unassigned planes, which would make most tests too slow.
pub fn all_chars(below: Size = 0x2_0000) -> List<Char> {
  List.filled_by(below, code => Char.of(u32(code))).filter_map(char => char)
}

// Lists every position in the word at which the rule applies.
pub fn places(only: Rule, word: Str) -> List<Int> {
  patterns = compile([only], true)
  letters = word.char_list()
  List.filled_by(letters.size, at => at).filter(at => patterns[0].applies(letters, at))
}
