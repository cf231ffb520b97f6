// Makes random tables and words. Each alphabet has only a few letters and sounds, so that rules
// overlap and keys collide. How a letter is read is written out here, and not asked of the package.

import random
import soundalike { KeyLength, Neighbor, Options, Rule }

// `accented` is what rules see with `keep_accents`, and `plain` is what they see without it.
pub data Letter { accented: Text, plain: Text, spellings: List<Text> }

pub data Alphabet { letters: List<Letter>, sounds: Text, punctuation: Text }

pub const alphabets: List<Alphabet> = [
  // The first two are ASCII, which the package reads by a shortcut.
  Alphabet {
    letters: [letter("a", ["A"]), letter("b", ["B"]), letter("c", ["C"])],
    sounds: "AX-",
    punctuation: " '-.",
  },
  Alphabet {
    letters: [letter("z", ["Z"]), letter("0", []), letter("9", [])],
    sounds: "Zz0-",
    punctuation: "/:@[_\t",
  },
  Alphabet {
    letters: [
      letter("e", ["E", "Ｅ"]),
      Letter { ..letter("é", ["É", "e\u{301}", "E\u{301}"]), plain: "e" },
      letter("2", ["２"]),
    ],
    sounds: "ÉE2-",
    punctuation: " -’™\u{ad}",
  },
  Alphabet {
    letters: [
      letter("s", ["S"]),
      letter("ss", ["ß", "ẞ"]),
      Letter { ..letter("š", ["Š", "s\u{30c}"]), plain: "s" },
      letter("ж", ["Ж"]),
    ],
    sounds: "Жʃ𐐀-",
    punctuation: "'—·🙂\u{a0}",
  },
]

fn letter(read_as: Text, other_spellings: List<Text>) -> Letter {
  Letter { accented: read_as, plain: read_as, spellings: [read_as] + other_spellings }
}

pub fn capital_of(small: Char) -> Char {
  at = "abczeésšж029".char_list().find(small) else panic("no alphabet has this letter")
  "ABCZEÉSŠЖ029".char_list()[at]
}

// What a caller passes, and the letters that rules should see in it.
pub data Word { typed: Text, letters: List<Char> }

pub data Name { typed: Text, words: List<Word> }

// These include every one that's in an alphabet's punctuation.
const dividers: List<Text> = [
  " ",
  "\t",
  "\u{a0}",
  "-",
  "—",
  ".",
  "/",
  ":",
  ", ",
  " & ",
  "，",
  "（",
  "・",
  "。",
  "\u{60c}",
]

pub type Inputs { rng: random.Rng, alphabet: Alphabet, pub readonly options: Options }

pub fn Inputs.new(seed: u64, take alphabet: Alphabet) -> Inputs {
  var rng = random.new(seed)
  lengths: List<KeyLength> = [
    :unlimited,
    :at_most(1 + rng.below(4)),
    :padded(1 + rng.below(4), ['0', '·'][rng.below(2)]),
  ]

  options = Options {
    max_readings: 1 + rng.below(24),
    keep_accents: rng.below(2) == 0,
    unknown_letters: if rng.below(2) == 0 { :keep } else { :skip },
    merge_repeats: rng.below(2) == 0,
    keep_first_letter: rng.below(2) == 0,
    key_length: lengths[rng.below(3)],
  }

  Inputs { rng, alphabet, options }
}

pub fn Inputs.word(edit self, longest: Int) -> Word {
  var typed = @punctuation(), letters = List<Char>()
  for _ in 0..@rng.below(longest + 1) {
    next = @letter()
    typed.add(next.spellings[@rng.below(next.spellings.size)])
    typed.add(@punctuation())
    letters.extend(@read(next))
  }

  Word { typed, letters }
}

// Returns a word that a name index won't divide.
pub fn Inputs.name_word(edit self, longest: Int) -> Word {
  var word = @word(longest)
  for divider in dividers { word.typed = word.typed.replace(divider, "") }
  word
}

// Makes a name from a few of these words.
pub fn Inputs.name(edit self, words: [Word], most: Int) -> Name {
  var name = Name { typed: "", words: [] }
  for _ in 0..@rng.below(most + 1) {
    word = words[@rng.below(words.size)]
    if not name.words.is_empty() { name.typed.add(dividers[@rng.below(dividers.size)]) }
    name.typed.add(word.typed)
    name.words.push(word)
  }

  name
}

// Picks up to `most` of the items below `count`, perhaps with repeats.
pub fn Inputs.items(edit self, count: Int, most: Int) -> List<Int> {
  List.filled_by(@rng.below(most + 1), _ => @rng.below(count))
}

pub fn Inputs.rules(edit self) -> List<Rule> {
  List.filled_by(@rng.below(12), _ => Rule {
    letters: @rule_letters(1 + @rng.below(3)),
    readings: List.filled_by(1 + @rng.below(3), _ => random_text(edit @rng, @alphabet.sounds, 2)),
    preceded_by: @context(),
    followed_by: @context(),
  })
}

fn Inputs.context(edit self) -> List<Neighbor> {
  List.filled_by(max(0, @rng.below(6) - 3), _ => match @rng.below(4) {
    0 => Neighbor.edge
    1 => Neighbor.any_letter
    2 => Neighbor.one_of(@rule_letters(2))
    else => Neighbor.none_of(@rule_letters(2))
  })
}

// A rule has to spell its letters as they are read, though in either case.
fn Inputs.rule_letters(edit self, longest: Int) -> Text {
  var text = ""
  for _ in 0..1 + @rng.below(longest) {
    next = @letter()
    small = @read(next)[0]
    text.push_char(if @rng.below(2) == 0 { small } else { capital_of(small) })
  }

  text
}

fn Inputs.letter(edit self) -> Letter { @alphabet.letters[@rng.below(@alphabet.letters.size)] }

fn Inputs.read(self, typed: Letter) -> List<Char> {
  (if @options.keep_accents { typed.accented } else { typed.plain }).char_list()
}

fn Inputs.punctuation(edit self) -> Text { random_text(edit @rng, @alphabet.punctuation, 1) }

fn random_text(edit rng: random.Rng, choices: Str, longest: Int) -> Text {
  chars = choices.char_list()
  var text = ""
  for _ in 0..rng.below(longest + 1) { text.push_char(chars[rng.below(chars.size)]) }
  text
}
