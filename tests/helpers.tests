import soundalike { Options, Rule, Scheme }

// A few English spellings. Vowels only keep consonants apart, and other letters are themselves.
pub fn english(options: Options = Options { merge_repeats: true }) -> Scheme {
  rules: List<Rule> = [
    Rule { letters: "c", followed_by: [:one_of("eiy")], readings: ["S"] },
    Rule { letters: "c", readings: ["K"] },
    Rule { letters: "ch", readings: ["X", "K"] },
    Rule { letters: "sh", readings: ["X"] },
    Rule { letters: "gh", readings: ["", "F", "G"] },
    Rule { letters: "kn", preceded_by: [:edge], readings: ["N"] },
  ]

  vowels = "aeiouy".char_list().map(vowel => Rule { letters: "{vowel}", readings: ["-"] })
  Scheme.new(rules + vowels, options)
}
