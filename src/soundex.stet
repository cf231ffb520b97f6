// American Soundex, as the US National Archives give it, written as an ordinary table.

import ./options { Options }
import ./rules { Rule }
import ./scheme { Scheme }

const classes: List<(Text, Text)> = [
  ("bfpv", "1"),
  ("cgjkqsxz", "2"),
  ("dt", "3"),
  ("l", "4"),
  ("mn", "5"),
  ("r", "6"),
  // Consonants of one class are both written if a vowel is between them, but not if an h or w is.
  ("aeiouy", "-"),
  ("hw", ""),
]

const key_shape = Options {
  unknown_letters: :skip,
  merge_repeats: true,
  keep_first_letter: true,
  key_length: :padded(4, '0'),
}

pub fn build() -> Scheme {
  var rules = List<Rule>()
  for (letters, sound) in classes {
    for letter in letters.chars { rules.push(Rule { letters: "{letter}", readings: [sound] }) }
  }

  Scheme.new(rules, key_shape) catch _ { panic("the Soundex table is valid") }
}
