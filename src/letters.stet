// Turns what someone typed into the letters that rules are matched against.

import text_search
import unicode

// Unicode calls these two letters. The tatweel only stretches the Arabic letter before it, so a
// mark on it belongs to that letter.
const modifier_apostrophe: Char = '\u{2bc}'
const tatweel: Char = '\u{640}'

// Returns a word's letters and digits in lower case. Spaces and punctuation make no sound, so they
// are dropped, and "O'Brien" is read as "obrien".
pub fn letters_of(word: Str, keep_accents: Bool) -> List<Char> {
  if word.is_ascii() { return ascii_letters(word) }

  // Symbols are dropped first, or normalizing would spell ™ as two letters. They're dropped again
  // at the end, since normalizing can bring in punctuation, as with ŀ.
  normal = if keep_accents { normalized(only_letters(word)) } else { without_accents(word) }
  only_letters(normal).char_list()
}

// Reads the text of a rule. That may stand for the middle of a word, and so begin with a mark. It's
// read after a digit, which keeps such a mark and never joins with it.
pub fn rule_letters_of(text: Str, keep_accents: Bool) -> List<Char> {
  if text.is_ascii() { return ascii_letters(text) }

  var letters = letters_of("0{text}", keep_accents)
  _ = letters.remove(0)
  letters
}

// Spells letters in one way, whatever their case and however they were typed. Normalizing and
// folding can each leave work for the other.
fn normalized(letters: Str) -> Text {
  cased = unicode.nfkc(letters)
  folded = fold_case(cased)
  if folded == cased { folded } else { unicode.nfkc(folded) }
}

// Returns a word's letters, normalized and with no accents. An accent is a mark from one of
// Unicode's five general blocks, or anything else that text_search drops. The dot of ज़ isn't one.
fn without_accents(word: Str) -> Text {
  // The rare ones can't wait. Some count as symbols, and would take the marks after them along.
  normal = normalized(only_letters(word, ignoring: is_rare_accent))

  // text_search spells æ, ð and ø in plain letters, but not þ, which Soundex would then skip.
  replaced(text_search.fold(normal), "þ", "th")
}

// text_search drops the accents from U+0300 to U+036F, but not those of these later blocks.
fn is_rare_accent(char: Char) -> Bool {
  Int(char) is 0x1ab0..=0x1aff | 0x1dc0..=0x1dff | 0x20d0..=0x20ff | 0xfe20..=0xfe2f
}

// Unicode folds İ to an i with a second dot, which would keep "İpek" from matching "ipek".
fn fold_case(text: Str) -> Text { replaced(unicode.fold_full(text), "i\u{307}", "i") }

// Few words have anything to replace, and this saves copying the others.
fn replaced(take text: Text, from: Str, to: Str) -> Text {
  if text.contains(from) { text.replace(from, to) } else { text }
}

fn ascii_letters(word: [u8]) -> List<Char> {
  var letters = List<Char>()
  letters.reserve(word.size)
  for byte in word {
    if byte.is_letter() or byte.is_digit() { letters.push(Char(byte.lower_ascii())) }
  }

  letters
}

// Drops all but letters, digits and their marks, and reads the text as if the characters that it's
// `ignoring` weren't there. Marks count, because many scripts write their vowels with them. But one
// that's on a space or a symbol goes with it, or it would become an accent on the letter before. So
// does one that's on nothing, at the start of the text.
fn only_letters(text: Str, ignoring: fn(Char) -> Bool = nothing) -> Text {
  var kept = "", is_kept = false
  kept.reserve(text.size)
  for char in text.chars {
    if unicode.is_default_ignorable(char) or char == tatweel or ignoring(char) { continue }
    is_kept = is_letter(char) or unicode.is_digit(char) or (is_kept and is_mark(char))
    if is_kept { kept.push_char(char) }
  }

  kept
}

fn nothing(_char: Char) -> Bool { false }

fn is_letter(char: Char) -> Bool { unicode.is_letter(char) and char != modifier_apostrophe }

pub fn is_mark(char: Char) -> Bool { unicode.category(char) is :nonspacing_mark | :spacing_mark }
