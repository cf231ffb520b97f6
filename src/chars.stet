// Converts a list of characters to text.

pub fn text_of(letters: [Char]) -> Text {
  claim result.bytes == bytes_of(letters)
  claim result.chars.remaining() == letters

  var text = ""
  for letter in letters { text.push_char(letter) }
  text
}

pub spec fn bytes_of(chars: [Char]) -> [u8] {
  claim result.char_count() == chars.size

  last = chars.last() else return []
  prove "{last}".bytes.char_count() == 1
  bytes_of(chars[..chars.size - 1]) + "{last}".bytes
}
