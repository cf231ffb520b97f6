// Says what the key of a reading is. Only proofs use this, to check KeyWriter against it.

import unicode
import ./chars { bytes_of }
import ./options { KeyLength, Options }

// The sounds that were chosen for some letters, the first of which is `letter`.
pub spec data Part { letter: Char, sounds: List<Char> }

pub spec fn key_of(parts: [Part], options: Options) -> [u8] {
  opaque
  kept = cut(uncut_key(parts, options), options.key_length)
  bytes_of(kept) + padding(kept.size, options.key_length)
}

pub spec fn uncut_key(parts: [Part], options: Options) -> [Char] {
  initial_of(parts, options)
    + audible(sounds_of(parts), replaced_count(parts, options), options.merge_repeats)
}

pub spec fn sounds_of(parts: [Part]) -> [Char] {
  claim if parts.size > 0 { parts[0].sounds.size <= result.size }

  if parts.size == 0 {
    []
  } else {
    sounds_of(parts[..parts.size - 1]) + parts[parts.size - 1].sounds
  }
}

pub spec fn initial_of(parts: [Part], options: Options) -> [Char] {
  if options.keep_first_letter and parts.size > 0 {
    [unicode.upper_char(parts[0].letter)]
  } else {
    []
  }
}

// Returns how many sounds the initial stands for.
pub spec fn replaced_count(parts: [Part], options: Options) -> Int {
  if options.keep_first_letter and parts.size > 0 { parts[0].sounds.size } else { 0 }
}

// Leaves out the first `replaced` sounds, each "-", and if they merge, each sound that's the same
// as the one before it.
pub spec fn audible(sounds: [Char], replaced: Int, merge_repeats: Bool) -> [Char] {
  if sounds.size == 0 or sounds.size <= replaced { return [] }

  earlier = sounds[..sounds.size - 1]
  last = sounds[sounds.size - 1]
  is_dropped = last == '-' or (merge_repeats and earlier.last() == last)
  audible(earlier, replaced, merge_repeats) + if is_dropped { [] } else { [last] }
}

pub spec fn cut(chars: [Char], length: KeyLength) -> [Char] {
  match length {
    :unlimited => chars
    :at_most(limit) | :padded(limit, _) => if chars.size <= limit { chars } else { chars[..limit] }
  }
}

// Returns what fills up a key that has `size` characters.
pub spec fn padding(size: Int, length: KeyLength) -> [u8] {
  if length is :padded(limit, fill) { repeated(fill, limit - size) } else { [] }
}

pub spec fn repeated(char: Char, count: Int) -> [u8] {
  if count <= 0 { [] } else { repeated(char, count - 1) + "{char}".bytes }
}
