// Turns the sounds of one reading into a key.

import unicode
import ./options { Options }

// In a reading, this keeps two equal sounds from merging. It is never written.
const separator: Char = '-'

pub type KeyWriter {
  options: Options,
  pub readonly written: Text = "",
  length: Int = 0,
  previous: Char? = none,
}

pub fn KeyWriter.new(options: Options) -> KeyWriter { KeyWriter { options } }

// Adds the sounds that were chosen for some letters, the first of which is `letter`.
pub fn KeyWriter.add(edit self, letter: Char, sounds: Str) {
  is_replaced = @options.keep_first_letter and @length == 0
  if is_replaced { @write(unicode.upper_char(letter)) }

  // Sounds that the first letter replaces still absorb a repeat, so Soundex drops Pfister's f.
  for sound in sounds.chars {
    is_merged = @options.merge_repeats and @previous == sound
    if not (is_replaced or is_merged or sound == separator) { @write(sound) }
    @previous = sound
  }
}

fn KeyWriter.write(edit self, char: Char) {
  if @is_full() { return }
  @written.push_char(char)
  @length += 1
}

fn KeyWriter.is_full(self) -> Bool {
  match @options.key_length {
    :unlimited => false
    :at_most(limit) | :padded(limit, _) => @length >= limit
  }
}

pub fn KeyWriter.finish(take self) -> Text {
  var key = take @written
  if @options.key_length is :padded(length, fill) {
    for _ in @length..length { key.push_char(fill) }
  }

  key
}
