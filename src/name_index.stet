// Keeps a caller's items under the words of their full names, and finds those that sound like a
// query, closest first.

import ./index { Coverage }
import ./pairing { Pairing, Query, WordPair }
import ./positions { PositionsByKey, count_under, file_under, positions_under }
import ./scheme { Scheme }
import ./words { Word, words_of }

pub type NameIndex<Item: Owned> {
  pub readonly scheme: Scheme,
  // These are in the order that they were added.
  pub readonly entries: List<NameEntry<Item>>,
  positions_by_key: PositionsByKey,
  truncated_count: Size,
}

// `words` leaves out any word of the name that has no keys.
pub data NameEntry<Item: Owned> { name: Text, item: Item, words: List<Word> }

pub data NameResults<Item: Owned> {
  // Each entry comes once, closest first.
  matches: List<NameMatch<Item>>,
  // The number of entries that match, including any that weren't asked for.
  total: Size,
  // The words of the query that have keys.
  query: List<Word>,
  // The number of names in the whole index with a word that has more readings than the limit.
  truncated_entries: Size,
}

pub data NameMatch<Item: Owned> {
  // The place in the index's `entries`.
  position: Size,
  name: Str,
  item: read Item,
  distance: Size,
  // There's one for each word of the query, in order.
  pairs: List<WordPair>,
}

// An entry that matches, and what decides its place in the results.
data Hit { position: Size, pairing: Pairing, left_over: Size, is_reordered: Bool }

pub fn NameIndex.new(take scheme: Scheme) -> NameIndex<Item> {
  NameIndex { scheme, entries: [], positions_by_key: Map(), truncated_count: 0 }
}

// Stores an item under every key of each word of a name. Several items may have the same name.
pub fn NameIndex.add(edit self, name: Str, take item: Item) -> Coverage {
  words = words_of(@scheme, name)
  coverage = coverage_of(words)
  for word in words {
    file_under(edit @positions_by_key, word.encoding.keys, @entries.size)
  }

  if coverage == :truncated { @truncated_count += 1 }
  @entries.push(NameEntry { name, item, words })
  coverage
}

fn coverage_of(words: [Word]) -> Coverage {
  if words.is_empty() { :no_keys } else if any_truncated(words) { :truncated } else { :complete }
}

fn any_truncated(words: [Word]) -> Bool { words.any(word => word.encoding.is_truncated) }

// Finds the entries whose names have a different word for each word of the query, that it shares a
// key with. With `best`, it returns only that many of the closest.
pub fn NameIndex.search(self, query: Str, best: Size? = none) -> NameResults<Item> {
  from self

  wanted = Query.new(words_of(@scheme, query))
  hits = @ranked_hits(wanted)
  matches = hits.first_items(best else hits.size).map(hit => @match_of(hit, wanted))
  NameResults {
    matches,
    total: hits.size,
    query: wanted.words,
    truncated_entries: @truncated_count,
  }
}

fn NameIndex.ranked_hits(self, query: Query) -> List<Hit> {
  var hits = @candidates(query.words).filter_map(position => @hit_at(position, query))
  hits.sort_by(hit => (hit.pairing.distance, hit.left_over, hit.is_reordered, hit.position))
  hits
}

// A match has a partner for every word of the query, so only the names that have one for its rarest
// word need a look.
fn NameIndex.candidates(self, query: [Word]) -> List<Size> {
  rarest = query.min_by(word => count_under(@positions_by_key, word.encoding.keys)) else return []
  positions_under(@positions_by_key, rarest.encoding.keys)
}

fn NameIndex.hit_at(self, position: Size, query: Query) -> Hit? {
  stored = @entries[position].words
  pairing = try query.pair_with(stored)
  is_reordered = not pairing.partners.is_sorted()
  Hit { position, pairing, left_over: stored.size - query.words.size, is_reordered }
}

fn NameIndex.match_of(self, hit: Hit, query: Query) -> NameMatch<Item> {
  from self

  entry = @entries[hit.position]
  NameMatch {
    position: hit.position,
    name: entry.name,
    item: entry.item,
    distance: hit.pairing.distance,
    pairs: query.pairs(entry.words, hit.pairing.partners, @scheme),
  }
}

// Returns true if the limit on readings may have hidden a match.
pub fn NameResults.is_truncated(self) -> Bool { any_truncated(@query) or @truncated_entries > 0 }
