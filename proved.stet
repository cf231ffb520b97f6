// Laws about more than one call. The package's users can't import this file.

import ./src/scheme { Scheme }

pub fn matching_works_in_both_directions(scheme: Scheme, first: Str, second: Str) -> Bool {
  claim result

  scheme.compare(first, second).is_match == scheme.compare(second, first).is_match
}

pub fn a_word_with_a_key_matches_itself(scheme: Scheme, word: Str) -> Bool {
  claim result

  keys = scheme.encode(word).keys
  scheme.compare(word, word).is_match == (keys.size > 0)
}
