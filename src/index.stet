// Keeps a caller's items under the keys of their words, and finds those that sound like a query.

import ./catalog { Catalog, Coverage, Encoded }
import ./positions { positions_under }
import ./scheme { Encoding, Scheme, Step, is_first_shared, share_a_key }

pub type Index<Item: Owned> {
  pub readonly scheme: Scheme,
  // These are in the order that they were added.
  pub readonly entries: List<Entry<Item>>,
  catalog: Catalog,
}
  claim every entry in @entries { entry.encoding == @scheme.encode(entry.word) }
  claim @catalog.describes(@entries)

pub data Entry<Item: Owned> { word: Text, item: Item, encoding: Encoding }

Entry<Item: Owned> is Encoded {
  fn word_count(self) -> Size { 1 }
  fn encoding_at(self, _at: Size) -> read Encoding { @encoding }
}

pub data Results<Item: Owned> {
  // Each entry comes once, in the order that they were added.
  matches: List<Match<Item>>,
  query: Encoding,
  // The number of words in the whole index that have more readings than the limit.
  truncated_entries: Size,
}

pub type Match<Item: Owned> {
  // The place in the index's `entries`.
  pub readonly position: Size,
  pub readonly word: Str,
  pub readonly item: read Item,
  // The first of the stored word's keys that the query also has.
  pub readonly key: Str,
  query: Str,
  scheme: read Scheme,
}
  // So each of the two words has a trace for the key.
  claim @scheme.encode(@word).keys.has(@key) and @scheme.encode(@query).keys.has(@key)

pub fn Index.new(take scheme: Scheme) -> Index<Item> {
  claim result.entries.is_empty() and identical(result.scheme, old scheme)

  Index { scheme, entries: [], catalog: Catalog.new() }
}

// Stores an item under every key of a word. Several items may have the same word.
pub fn Index.add(edit self, word: Str, take item: Item) -> Coverage {
  spec added = Entry { word, item: old item, encoding: (old @scheme).encode(word) }

  claim identical(@entries, old @entries + [added]) and identical(@scheme, old @scheme)
  claim (result == :truncated) == added.encoding.is_truncated
  claim (result == :no_keys) == added.encoding.keys.is_empty()

  @catalog.add(edit @entries, Entry { word, item, encoding: @scheme.encode(word) })
}

// Removes every entry whose item passes the test, and returns how many there were. The test is
// asked once about each entry, in order. If it fails, nothing is removed.
pub fn Index.remove_where<Item: Owned, E>(edit self, passes: fn(Item) -> Bool fails E) -> Size
    fails E {
  claim if succeeds {
    identical(@entries, (old @entries).filter(entry => not passes(entry.item)))
      and result == (old @entries).count(entry => passes(entry.item))
  }

  claim identical(@scheme, old @scheme)
  claim if fails or result == 0 { identical(self, old self) }

  @catalog.remove_where(edit @entries, entry => passes(entry.item))
}

// Finds the entries whose words share a key with the query.
pub fn Index.search(self, query: Str) -> Results<Item> {
  claim result.query == @scheme.encode(query)
  claim result.truncated_entries == @entries.count(entry => entry.encoding.is_truncated)

  // Nothing is missed, and nothing is found twice.
  claim every position, entry in @entries {
    if share_a_key(result.query.keys, entry.encoding.keys) {
      result.matches.any(found => found.position == position)
    }
  }

  claim every i in 1..result.matches.size {
    result.matches[i - 1].position < result.matches[i].position
  }

  claim every found in result.matches { @is_match(found, result.query.keys) }

  // A match's traces are worked out from these.
  claim every found in result.matches { found.query == query and identical(found.scheme, @scheme) }

  encoding = @scheme.encode(query)
  wanted = Set.of(encoding.keys)
  positions = positions_under(@catalog.positions_by_key, encoding.keys)

  // The prover can find this by itself, but only by a search that's near an importer's limit.
  prove every position, entry in @entries {
    if share_a_key(encoding.keys, entry.encoding.keys) { positions.has(position) }
  }

  matches = positions.map(position => @match_at(position, query, wanted))
  Results { matches, query: encoding, truncated_entries: @catalog.truncated_count }
}

fn Index.match_at(self, position: Size, query: Str, wanted: Set<Text>) -> Match<Item> {
  from self, query

  spec query_keys = @scheme.encode(query).keys

  proved require every key: Text { wanted.has(key) == query_keys.has(key) }

  claim result.position == position and @is_match(result, query_keys)
  claim result.query == query and identical(result.scheme, @scheme)

  entry = @entries.get(position) else panic("only stored entries are filed")
  key = entry.encoding.keys.first_where(key => wanted.has(key))
    else panic("an entry is only filed under its own keys")

  Match { position, word: entry.word, item: entry.item, key, query, scheme: @scheme }
}

// Returns true if the limit on readings may have hidden a match.
pub fn Results.is_truncated(self) -> Bool {
  claim result == (@query.is_truncated or @truncated_entries > 0)

  @query.is_truncated or @truncated_entries > 0
}

// Returns the rules that gave the stored word the shared key. A common key can have thousands of
// matches, so a trace is only worked out when it's asked for.
pub fn Match.trace(self) -> List<Step> {
  claim @scheme.trace(@word, @key) == result

  @scheme.known_trace(@word, @key)
}

// Returns the rules that gave the query the shared key.
pub fn Match.query_trace(self) -> List<Step> {
  claim @scheme.trace(@query, @key) == result

  @scheme.known_trace(@query, @key)
}

// The match shows a stored entry, and the first of its keys that the query also has.
spec fn Index.is_match(self, found: Match<Item>, query_keys: [Text]) -> Bool {
  @entries.get(found.position) is some(entry)
    and found.word == entry.word
    and identical(found.item, entry.item)
    and is_first_shared(found.key, entry.encoding.keys, query_keys)
}
