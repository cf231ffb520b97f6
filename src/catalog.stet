// Keeps track of the entries of either kind of index: which keys each is under, and how many are
// truncated. The index holds the list of entries itself, since its callers read that.

import ./positions {
  PositionsByKey, count_under, file_under, lists, positions_under, remove_marked,
  unmarked_is_filter,
}
import ./scheme { Encoding }

// To a catalog, an entry is just the encodings of its words.
internal trait Encoded {
  word_count(self) -> Size
  encoding_at(self, at: Size) -> read Encoding
}

internal type Catalog {
  pub readonly positions_by_key: PositionsByKey = Map(),
  // The number of entries with a word that has more readings than the limit.
  pub readonly truncated_count: Size = 0,
}

// How well an entry that was just added can be found. It's stored in any case.
pub type Coverage = complete | truncated | no_keys

internal fn Catalog.new() -> Catalog { Catalog {} }

// Puts an entry at the end of the list, and under every key of each of its words.
internal fn Catalog.add<Entry: Encoded>(
  edit self,
  edit entries: List<Entry>,
  take entry: Entry,
) -> Coverage {
  claim identical(entries, old entries + [old entry])
  claim if (old self).describes(old entries) { @describes(entries) }

  file_words(edit @positions_by_key, entry, entries.size)
  coverage = coverage_of(entry)
  if coverage == :truncated { @truncated_count += 1 }
  entries.push(entry)
  coverage
}

fn file_words(edit positions_by_key: PositionsByKey, entry: any Encoded, position: Size) {
  claim every key: Text, other: Size {
    lists(positions_by_key, key, other)
      == (lists(old positions_by_key, key, other) or (other == position and has_key(entry, key)))
  }

  for at in 0..entry.word_count() {
    invariant every key: Text, other: Size {
      lists(positions_by_key, key, other)
        == (lists(old positions_by_key, key, other)
          or (other == position and any done in 0..at { entry.encoding_at(done).keys.has(key) }))
    }

    file_under(edit positions_by_key, entry.encoding_at(at).keys, position)
  }
}

fn coverage_of(entry: any Encoded) -> Coverage {
  if is_truncated(entry) { :truncated } else if has_keys(entry) { :complete } else { :no_keys }
}

fn is_truncated(entry: any Encoded) -> Bool {
  for at in 0..entry.word_count() {
    if entry.encoding_at(at).is_truncated { return true }
  }

  false
}

fn has_keys(entry: any Encoded) -> Bool {
  for at in 0..entry.word_count() {
    if not entry.encoding_at(at).keys.is_empty() { return true }
  }

  false
}

// Removes every entry that passes the test, and returns how many there were. Every entry is tested
// before any is removed, so a test that fails changes nothing.
internal fn Catalog.remove_where<Entry: Encoded, E>(
  edit self,
  edit entries: List<Entry>,
  passes: fn(Entry) -> Bool fails E,
) -> Size fails E {
  claim if succeeds {
    identical(entries, (old entries).filter(entry => not passes(entry)))
      and result == (old entries).count(entry => passes(entry))
  } by {
    unmarked_is_filter(old entries, entry => passes(entry) catch _ { false })
  }

  claim if fails or result == 0 {
    identical(self, old self) and identical(entries, old entries)
  }

  claim if (old self).describes(old entries) { @describes(entries) }

  is_marked = entries.map(entry => passes(entry))
  removed = is_marked.count(is_removed => is_removed)
  if removed == 0 { return 0 }

  remove_marked(edit entries, edit @positions_by_key, is_marked)
  @truncated_count = entries.count(entry => is_truncated(entry))
  removed
}

// Each entry is listed under all of its words' keys and under no others, and the count is right.
internal spec fn Catalog.describes<Entry: Encoded>(self, entries: [Entry]) -> Bool {
  @truncated_count == entries.count(entry => is_truncated(entry))
    and every key: Text, position: Size {
      lists(@positions_by_key, key, position)
        == (position < entries.size and has_key(entries[position], key))
    }
}

spec fn has_key<Entry: Encoded>(entry: Entry, key: Text) -> Bool {
  any at in 0..entry.word_count() { entry.encoding_at(at).keys.has(key) }
}
