// How a scheme reads words and shapes their keys.

pub data Options {
  // Only this many readings of a word are turned into keys. Results say when there were more.
  max_readings: Positive = 64,
  // If this is false, "é" is read as "e".
  keep_accents: Bool = false,
  // What becomes of a letter or a digit that no rule reads.
  unknown_letters: UnknownLetters = :keep,
  // Writes a sound once when it comes several times in a row. A "-" in a reading ends such a run.
  merge_repeats: Bool = false,
  // Starts the key with the word's first letter, as a capital, in place of the first rule's sounds.
  keep_first_letter: Bool = false,
  key_length: KeyLength = :unlimited,
}

pub type Positive = Int where it >= 1

// A letter that's kept is a sound class of its own, and is written as a capital.
pub type UnknownLetters = keep | skip

// Lengths count characters. `padded` also fills up a short key with the given one.
pub type KeyLength = unlimited | at_most(Positive) | padded(Positive, Char)
