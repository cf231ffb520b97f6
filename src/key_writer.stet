// Turns the sounds of one reading into a key.

import unicode
import ./chars { bytes_of }
import ./key_spec {
  Part, audible, cut, initial_of, key_of, repeated, replaced_count, sounds_of, uncut_key,
}
import ./options { Options }

// In a reading, this keeps two equal sounds from merging. It is never written.
const separator: Char = '-'

pub type KeyWriter {
  pub readonly options: Options,
  pub readonly written: Text = "",
  length: Int = 0,
  previous: Char? = none,
  // All that has been added so far.
  pub readonly parts: ProofOnly<List<Part>> = proof_only([]),
  // What would have been written, if keys had no limit.
  uncut: ProofOnly<List<Char>> = proof_only([]),
}
  claim @written.bytes == bytes_of(cut(@uncut, @options.key_length))
  claim @length == cut(@uncut, @options.key_length).size

pub fn KeyWriter.new(options: Options) -> KeyWriter {
  claim result.is_up_to_date() and result.parts == [] and result.options == options

  KeyWriter { options }
}

// Adds the sounds that were chosen for some letters, the first of which is `letter`.
// This and `finish` aren't `pub`, or each importer would have to prove their requirements again.
internal fn KeyWriter.add(edit self, letter: Char, sounds: Str) {
  proved require @is_up_to_date()

  claim @is_up_to_date() and @options == old @options
  claim @parts == old @parts + [Part { letter, sounds: sounds.chars.remaining() }]
  claim (old @written).bytes.is_prefix_of(@written.bytes)

  spec var heard = sounds_of(@parts)
  @parts = proof_only(@parts + [Part { letter, sounds: sounds.chars.remaining() }])
  spec initial = initial_of(@parts, @options)
  spec replaced = replaced_count(@parts, @options)

  is_replaced = @options.keep_first_letter and @length == 0
  prove is_replaced == (@options.keep_first_letter and @parts.size == 1)
  if is_replaced { @write(unicode.upper_char(letter)) }

  // Sounds that the first letter replaces still absorb a repeat, so Soundex drops Pfister's f.
  for sound in sounds.chars {
    invariant heard + _rest.chars.remaining() == sounds_of(@parts)
    invariant @previous == heard.last()
    invariant @uncut == initial + audible(heard, replaced, @options.merge_repeats)

    // A key only grows, which lets a trace say what each step added.
    invariant (old @written).bytes.is_prefix_of(@written.bytes)

    is_merged = @options.merge_repeats and @previous == sound
    if not (is_replaced or is_merged or sound == separator) { @write(sound) }
    @previous = sound
    spec heard = heard + [sound]
  }
}

fn KeyWriter.write(edit self, char: Char) {
  claim @uncut == old @uncut + [char]

  if not @is_full() {
    @written.push_char(char)
    @length += 1
  }

  @uncut = proof_only(@uncut + [char])
}

fn KeyWriter.is_full(self) -> Bool {
  match @options.key_length {
    :unlimited => false
    :at_most(limit) | :padded(limit, _) => @length >= limit
  }
}

internal fn KeyWriter.finish(take self) -> Text {
  proved require @is_up_to_date()

  claim result.bytes == key_of(old @parts, old @options)

  spec unpadded = cut(@uncut, @options.key_length)
  var key = take @written
  if @options.key_length is :padded(length, fill) {
    for size in @length..length {
      // The prover can find this by itself, but only by a long search.
      invariant key.bytes == bytes_of(unpadded) + repeated(fill, size - unpadded.size)

      key.push_char(fill)
    }
  }

  key
}

// The writer holds what its `parts` call for. That's only false partway through `add`.
pub spec fn KeyWriter.is_up_to_date(self) -> Bool {
  @uncut == uncut_key(@parts, @options) and @previous == sounds_of(@parts).last()
}
