// Turns what someone typed into the letters that rules are matched against.

import text_search
import unicode

// Unicode calls these two letters. The tatweel only stretches the Arabic letter before it, so a
// mark on it belongs to that letter.
const modifier_apostrophe: Char = '\u{2bc}'
const tatweel: Char = '\u{640}'

// The first and last code point of each range.
const diacritics: List<Int> =
  unicode.property_ranges("Diacritic") else panic("Unicode has this property")

// Returns a word's letters and digits in lower case. Spaces and punctuation make no sound, so they
// are dropped, and "O'Brien" is read as "obrien".
pub fn letters_of(word: Str, keep_accents: Bool) -> List<Char> {
  if word.is_ascii() { return ascii_letters(word) }

  // Symbols are dropped first, or normalizing would spell ™ as two letters. Normalizing and folding
  // can each leave work for the other, and can bring in punctuation, as with ŀ.
  cased = unicode.nfkc(only_letters(word, keep_accents))
  var normal = fold_case(cased)
  if normal != cased { normal = unicode.nfkc(normal) }
  only_letters(if keep_accents { normal } else { drop_accents(normal) }, keep_accents).char_list()
}

// Reads the text of a rule. That may stand for the middle of a word, and so begin with a mark. It's
// read after a digit, which keeps such a mark and never joins with it.
pub fn rule_letters_of(text: Str, keep_accents: Bool) -> List<Char> {
  if text.is_ascii() { return ascii_letters(text) }

  var letters = letters_of("0{text}", keep_accents)
  _ = letters.remove(0)
  letters
}

// Unicode folds İ to an i with a second dot, which would keep "İpek" from matching "ipek".
fn fold_case(text: Str) -> Text { replaced(unicode.fold_full(text), "i\u{307}", "i") }

// text_search spells æ, ð and ø in plain letters, but not þ, which Soundex would then skip.
fn drop_accents(text: Str) -> Text { replaced(text_search.fold(text), "þ", "th") }

// Few words have anything to replace, and this saves copying the others.
fn replaced(take text: Text, from: Str, to: Str) -> Text {
  if text.contains(from) { text.replace(from, to) } else { text }
}

fn ascii_letters(word: [u8]) -> List<Char> {
  var letters = List<Char>()
  letters.reserve(word.size)
  for byte in word {
    if byte.is_letter() or byte.is_digit() { letters.push(Char(byte.lower_ascii())) }
  }

  letters
}

// Marks count, because many scripts write their vowels with them. But one that's on a space or a
// symbol goes with it, or it would become an accent on the letter before. So does one that's on
// nothing, at the start of the text.
fn only_letters(text: Str, keep_accents: Bool) -> Text {
  var kept = "", is_kept = false
  kept.reserve(text.size)
  for char in text.chars {
    if unicode.is_default_ignorable(char) or char == tatweel { continue }
    if not keep_accents and is_rare_accent(char) { continue }
    is_kept = is_letter(char) or unicode.is_digit(char) or (is_kept and is_mark(char))
    if is_kept { kept.push_char(char) }
  }

  kept
}

// text_search drops the accents from U+0300 to U+036F, but not those of these later blocks.
fn is_rare_accent(char: Char) -> Bool {
  Int(char) is 0x1ab0..=0x1aff | 0x1dc0..=0x1dff | 0x20d0..=0x20ff | 0xfe20..=0xfe2f
}

fn is_letter(char: Char) -> Bool { unicode.is_letter(char) and char != modifier_apostrophe }

fn is_mark(char: Char) -> Bool { unicode.category(char) is :nonspacing_mark | :spacing_mark }

// Returns true if the text has a small letter that's read as a different small letter, as ς is.
pub fn has_variant_form(text: Str) -> Bool {
  not text.is_ascii() and text.chars.any(is_variant_form)
}

// Cherokee's small letters also change when they're folded, but only into their own capitals.
fn is_variant_form(char: Char) -> Bool {
  unicode.fold_char(char) != char
    and unicode.lower_char(unicode.upper_char(char)) != unicode.lower_char(char)
}

// Returns true if these are a letter and its accent, as in ẹ́, which has no character of its own.
// A vowel sign isn't an accent, but a sound in its own right.
pub fn is_accented_letter(letter: Char, next: Char) -> Bool {
  is_mark(next)
    and not is_mark(letter)
    and (unicode.script(next) is :inherited
      or diacritics.chunks(2).any(range => range[0] <= Int(next) <= range[1]))
}

// Given the letters that a text is read as, returns the first that was made by joining some of its
// characters, other than a letter and its accents. Characters needn't be side by side to join, so
// this looks for a letter that's read more often than it was written.
pub fn joined_letter(written: Str, letters: [Char]) -> Char? {
  if written.is_ascii() or is_read_one_by_one(written, letters) { return none }

  var unused = Map<Char, Int>()
  for char in written.chars { unused.increment(char) }
  for letter in letters {
    edit count = unused.get_or_insert(letter, 0)
    count -= 1
    if count < 0 and is_compound(letter) { return letter }
  }

  none
}

fn is_read_one_by_one(written: Str, letters: [Char]) -> Bool {
  var rest = written.chars
  letters.all(letter => {
    rest.next() is some(char) and (char == letter or unicode.fold_char(char) == letter)
  })
}

// Returns true for a letter such as a Korean syllable, whose pieces are sounds in their own right.
fn is_compound(letter: Char) -> Bool {
  pieces = unicode.nfd("{letter}").char_list()
  pieces[1..].any(piece => not is_accented_letter(pieces[0], piece))
}
