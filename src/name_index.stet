// Keeps a caller's items under the words of their full names, and finds those that sound like a
// query, closest first.

import ./index { Coverage }
import ./positions { PositionsByKey, file_under }
import ./scheme { Scheme }
import ./words { Word, words_of }

pub type NameIndex<Item: Owned> {
  pub readonly scheme: Scheme,
  // These are in the order that they were added.
  pub readonly entries: List<NameEntry<Item>>,
  positions_by_key: PositionsByKey,
  truncated_count: Size,
}

// `words` leaves out any word of the name that has no keys.
pub data NameEntry<Item: Owned> { name: Text, item: Item, words: List<Word> }

pub fn NameIndex.new(take scheme: Scheme) -> NameIndex<Item> {
  NameIndex { scheme, entries: [], positions_by_key: Map(), truncated_count: 0 }
}

// Stores an item under every key of each word of a name. Several items may have the same name.
pub fn NameIndex.add(edit self, name: Str, take item: Item) -> Coverage {
  words = words_of(@scheme, name)
  coverage = coverage_of(words)
  for word in words {
    file_under(edit @positions_by_key, word.encoding.keys, @entries.size)
  }

  if coverage == :truncated { @truncated_count += 1 }
  @entries.push(NameEntry { name, item, words })
  coverage
}

fn coverage_of(words: [Word]) -> Coverage {
  if words.is_empty() { :no_keys } else if any_truncated(words) { :truncated } else { :complete }
}

fn any_truncated(words: [Word]) -> Bool { words.any(word => word.encoding.is_truncated) }
