// Checks that the text of a rule, or of a neighbor's list, will be read as it was written.

part of rules

// The first and last code point of each range.
const diacritics: List<Int> =
  unicode.property_ranges("Diacritic") else panic("Unicode has this property")

// Only case is forgiven. If a rule for "ç" were turned into one for "c", as a word is, it would
// take over every plain c, and one for "ς" would take over every σ.
fn checked_letters(written: Str, keep_accents: Bool) -> List<Char> fails Flaw {
  claim succeeds == is_read_as_written(written, keep_accents)
  claim if succeeds { result == rule_letters_of(written, keep_accents) }

  letters = rule_letters_of(written, keep_accents)
  read_as = text_of(letters)
  if read_as != unicode.nfc(unicode.fold_simple(written)) or has_variant_form(written) {
    fail :never_in_a_word(Misspelling { written, read_as })
  }

  letters
}

// Returns true if the text has a small letter that's read as a different small letter, as ς is.
fn has_variant_form(text: Str) -> Bool { not text.is_ascii() and text.chars.any(is_variant_form) }

// Cherokee's small letters also change when they're folded, but only into their own capitals.
fn is_variant_form(char: Char) -> Bool {
  unicode.fold_char(char) != char
    and unicode.lower_char(unicode.upper_char(char)) != unicode.lower_char(char)
}

// A neighbor is one place. If ẹ́ were listed as its two characters, it would also stand for a bare
// ẹ, and for the accent on any other letter. If two vowel signs in a list were joined, as they are
// in a word, it would stand for a third and for neither of them.
fn listed_letters(written: Str, keep_accents: Bool) -> List<Char> fails Flaw {
  claim succeeds == is_list_of_letters(written, keep_accents)
  claim if succeeds { result == rule_letters_of(written, keep_accents) }

  letters = checked_letters(written, keep_accents)
  for i in 1..letters.size {
    if is_letter_and_diacritic(letters[i - 1], letters[i]) {
      fail :two_places(text_of(letters[i - 1..i + 1]))
    }
  }

  if joined_letter(written, letters) is some(joined) { fail :would_join("{joined}") }
  letters
}

// A diacritic is a mark that only modifies its letter, unlike a vowel sign, which is a sound in its
// own right. Accents are diacritics, but so are marks that a word always keeps, like the dot of ज़.
fn is_letter_and_diacritic(letter: Char, next: Char) -> Bool {
  is_mark(next)
    and not is_mark(letter)
    and (unicode.script(next) is :inherited
      or diacritics.chunks(2).any(range => range[0] <= Int(next) <= range[1]))
}

// Given the letters that a text is read as, returns the first that was made by joining some of its
// characters, other than a letter and its diacritics. Characters needn't be side by side to join,
// so this looks for a letter that's read more often than it was written.
fn joined_letter(written: Str, letters: [Char]) -> Char? {
  if written.is_ascii() or is_read_one_by_one(written, letters) { return none }

  var unused = Map<Char, Int>()
  for char in written.chars { unused.increment(char) }
  for letter in letters {
    edit count = unused.get_or_insert(letter, 0)
    count -= 1
    if count < 0 and is_compound(letter) { return letter }
  }

  none
}

// This is only a shortcut. In most lists each letter is the character that was written there, so
// none was joined, and a large table is built sooner if their characters aren't counted.
fn is_read_one_by_one(written: Str, letters: [Char]) -> Bool {
  var rest = written.chars
  letters.all(letter => {
    rest.next() is some(char) and (char == letter or unicode.fold_char(char) == letter)
  })
}

// Returns true for a letter such as a Korean syllable, whose pieces are sounds in their own right.
fn is_compound(letter: Char) -> Bool {
  pieces = unicode.nfd("{letter}").char_list()
  pieces[1..].any(piece => not is_letter_and_diacritic(pieces[0], piece))
}

// rules.stet says why these two are `opaque`.
spec fn is_read_as_written(text: Str, keep_accents: Bool) -> Bool {
  opaque
  text_of(rule_letters_of(text, keep_accents)) == unicode.nfc(unicode.fold_simple(text))
    and not has_variant_form(text)
}

spec fn is_list_of_letters(text: Str, keep_accents: Bool) -> Bool {
  opaque
  letters = rule_letters_of(text, keep_accents)
  is_read_as_written(text, keep_accents)
    and joined_letter(text, letters) is none
    and every i in 1..letters.size { not is_letter_and_diacritic(letters[i - 1], letters[i]) }
}
