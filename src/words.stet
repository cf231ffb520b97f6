// Divides a full name into its words, and reads each of them alone.

import unicode
import ./letters { letters_of }
import ./scheme { Encoding, Scheme }

pub data Word {
  // The word as it was written.
  text: Text,
  // Its letters as the scheme reads them, which is what a distance counts.
  letters: List<Char>,
  encoding: Encoding,
}

// Returns the words of a name that have keys, in order.
pub fn words_of(scheme: Scheme, name: Str) -> List<Word> {
  var words = List<Word>()
  for text in unicode.split_where(name, is_divider) {
    encoding = scheme.encode(text)
    if encoding.keys.is_empty() { continue }
    words.push(Word { text, letters: letters_of(text, scheme.options.keep_accents), encoding })
  }

  words
}

fn is_divider(char: Char) -> Bool {
  char.is_space()
    or char is ',' | '.' | ';' | ':' | '/' | '&' | '(' | ')'
    or unicode.category(char) is :dash_punctuation
}
