// Divides a full name into its words, and reads each of them alone.

import unicode
import ./letters { letters_of }
import ./scheme { Encoding, Scheme }

pub data Word {
  // The word as it was written.
  text: Text,
  // Its letters as the scheme reads them, which is what a distance counts.
  letters: List<Char>,
  encoding: Encoding,
}

// Returns the words of a name that have keys, in order.
pub fn words_of(scheme: Scheme, name: Str) -> List<Word> {
  spec parts = parts_of(name)

  claim every word in result { is_read_by(scheme, word) }
  claim result.map(word => word.text.bytes)
    == parts.filter(text => not scheme.encode(text).keys.is_empty()).map(text => text.bytes)

  var words = List<Word>()
  for done, text in parts_of(name) {
    invariant words.map(word => word.text.bytes)
      == parts[..done]
        .filter(each => not scheme.encode(each).keys.is_empty())
        .map(each => each.bytes)

    encoding = scheme.encode(text)
    if encoding.keys.is_empty() { continue }
    words.push(Word { text, letters: letters_of(text, scheme.options.keep_accents), encoding })
  }

  words
}

fn parts_of(name: Str) -> List<Str> { unicode.split_where(name, is_divider) }

// The middle dot U+00B7 divides Chinese names, but isn't here, as it stands inside Catalan ones.
fn is_divider(char: Char) -> Bool {
  // This is only a shortcut, which saves looking up the category of most of a name's characters.
  if char is 'a'..='z' | 'A'..='Z' { return false }

  char.is_space()
    or char is ',' | '.' | ';' | ':' | '/' | '&' | '(' | ')'
    or char is '，' | '．' | '；' | '：' | '\u{ff0f}' | '＆' | '（' | '）'  // The same, full-width.
    or char is '\u{30fb}' | '\u{ff65}'  // These are the Japanese middle dots.
    or char is '、' | '。'
    or char is '\u{60c}' | '\u{61b}'  // These are the Arabic comma and semicolon.
    or unicode.category(char) is :dash_punctuation
}

pub spec fn is_read_by(scheme: Scheme, word: Word) -> Bool {
  word.encoding == scheme.encode(word.text)
    and word.encoding.keys.size > 0
    and word.letters == letters_of(word.text, scheme.options.keep_accents)
}
