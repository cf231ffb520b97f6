// Keeps a caller's items under the words of their full names, and finds those that sound like a
// query, closest first.

import ./catalog { Catalog, Coverage, Encoded }
import ./pairing { Pairing, Query, WordPair, is_best_pairing, is_pairing }
import ./positions { count_under, positions_under }
import ./scheme { Encoding, Scheme }
import ./words { Word, words_of }

pub type NameIndex<Item: Owned> {
  pub readonly scheme: Scheme,
  // These are in the order that they were added.
  pub readonly entries: List<NameEntry<Item>>,
  catalog: Catalog,
}
  claim every entry in @entries { entry.words == words_of(@scheme, entry.name) }
  claim @catalog.describes(@entries)

// `words` leaves out any word of the name that has no keys.
pub data NameEntry<Item: Owned> { name: Text, item: Item, words: List<Word> }

NameEntry<Item: Owned> is Encoded {
  fn word_count(self) -> Size { @words.size }
  fn encoding_at(self, at: Size) -> read Encoding { @words[at].encoding }
}

pub data NameResults<Item: Owned> {
  // Each entry comes once, closest first.
  matches: List<NameMatch<Item>>,
  // The number of entries that match, including any that weren't asked for.
  total: Size,
  // The words of the query that have keys.
  query: List<Word>,
  // The number of names in the whole index with a word that has more readings than the limit.
  truncated_entries: Size,
}

pub data NameMatch<Item: Owned> {
  // The place in the index's `entries`.
  position: Size,
  name: Str,
  item: read Item,
  distance: Size,
  // There's one for each word of the query, in order.
  pairs: List<WordPair>,
}

// An entry that matches, and what decides its place in the results.
data Hit { position: Size, pairing: Pairing, left_over: Size, is_reordered: Bool }

pub fn NameIndex.new(take scheme: Scheme) -> NameIndex<Item> {
  claim result.entries.is_empty() and identical(result.scheme, old scheme)

  NameIndex { scheme, entries: [], catalog: Catalog.new() }
}

// Stores an item under every key of each word of a name. Several items may have the same name.
pub fn NameIndex.add(edit self, name: Str, take item: Item) -> Coverage {
  spec added = NameEntry { name, item: old item, words: words_of(old @scheme, name) }

  claim identical(@entries, old @entries + [added]) and identical(@scheme, old @scheme)
  claim (result == :truncated) == added.words.any(word => word.encoding.is_truncated)
  claim (result == :no_keys) == added.words.is_empty()

  @catalog.add(edit @entries, NameEntry { name, item, words: words_of(@scheme, name) })
}

fn any_truncated(words: [Word]) -> Bool { words.any(word => word.encoding.is_truncated) }

// Removes every entry whose item passes the test, and returns how many there were. The test is
// asked once about each entry, in order. If it fails, nothing is removed.
pub fn NameIndex.remove_where<Item: Owned, E>(edit self, passes: fn(Item) -> Bool fails E) -> Size
    fails E {
  claim if succeeds {
    identical(@entries, (old @entries).filter(entry => not passes(entry.item)))
      and result == (old @entries).count(entry => passes(entry.item))
  }

  claim identical(@scheme, old @scheme)
  claim if fails or result == 0 { identical(self, old self) }

  @catalog.remove_where(edit @entries, entry => passes(entry.item))
}

// Finds the entries whose names have a different word for each word of the query, that it shares a
// key with. With `best`, it returns only that many of the closest.
pub fn NameIndex.search(self, query: Str, best: Size? = none) -> NameResults<Item> {
  from self

  claim result.query == words_of(@scheme, query)
  claim result.truncated_entries == @entries.count(entry => any_truncated(entry.words))
  claim result.matches.size == min(best else result.total, result.total)
  claim every found in result.matches { @is_match(found, result.query) }
  claim result.matches.all_distinct(found => found.position)
  claim every later, found in result.matches {
    every earlier in 0..later { @comes_before(result.matches[earlier], found) }
  }

  // Nothing is missed, unless it wasn't asked for.
  claim every position, entry in @entries {
    if best is none and can_pair(result.query, entry.words) {
      result.matches.any(found => found.position == position)
    }
  }

  // How many were asked for makes no difference to the total, or to any match that's shown.
  spec heard = Query.new(words_of(@scheme, query))
  spec all = @ranked_hits(heard)

  claim result.total == all.size
  claim every at, found in result.matches { identical(found, @match_of(all[at], heard)) }

  wanted = Query.new(words_of(@scheme, query))
  hits = @ranked_hits(wanted)
  matches = hits.first_items(best else hits.size).map(hit => @match_of(hit, wanted))
  NameResults {
    matches,
    total: hits.size,
    query: wanted.words,
    truncated_entries: @catalog.truncated_count,
  }
}

fn NameIndex.ranked_hits(self, query: Query) -> List<Hit> {
  claim every hit in result { @is_hit(hit, query.words) }
  claim result.all_distinct(hit => hit.position) and is_ranked(result)
  claim every position, entry in @entries {
    if can_pair(query.words, entry.words) { result.any(hit => hit.position == position) }
  }

  candidates = @candidates(query.words)
  var hits = List<Hit>()
  for done, position in candidates {
    invariant every hit in hits { candidates[..done].has(hit.position) }
    invariant every passed in candidates[..done] {
      if can_pair(query.words, @entries[passed].words) { hits.any(hit => hit.position == passed) }
    }

    if @hit_at(position, query) is some(hit) { hits.push(hit) }
  }

  rank(edit hits)
  hits
}

fn rank(edit hits: [Hit]) {
  proved require hits.all_distinct(hit => hit.position)

  claim is_permutation(hits, old hits) and hits.all_distinct(hit => hit.position)
  claim is_ranked(hits)

  hits.sort_by(hit => (hit.pairing.distance, hit.left_over, hit.is_reordered, hit.position))
}

// A match has a partner for every word of the query, so only the names that have one for its rarest
// word need a look.
fn NameIndex.candidates(self, query: [Word]) -> List<Size> {
  claim if query.is_empty() { result.is_empty() }
  claim every position in result { position < @entries.size }
  claim result.all_distinct(position => position)
  claim every position, entry in @entries {
    if can_pair(query, entry.words) { result.has(position) }
  }

  rarest =
    query.min_by(word => count_under(@catalog.positions_by_key, word.encoding.keys)) else return []
  positions_under(@catalog.positions_by_key, rarest.encoding.keys)
}

fn NameIndex.hit_at(self, position: Size, query: Query) -> Hit? {
  proved require position < @entries.size and query.words.size > 0

  claim if result is some(hit) { hit.position == position and @is_hit(hit, query.words) }
  claim if result is none { not can_pair(query.words, @entries[position].words) }

  stored = @entries[position].words
  pairing = try query.pair_with(stored)
  is_reordered = not pairing.partners.is_sorted()
  Hit { position, pairing, left_over: stored.size - query.words.size, is_reordered }
}

fn NameIndex.match_of(self, hit: Hit, query: Query) -> NameMatch<Item> {
  from self

  claim result.position == hit.position and result.distance == hit.pairing.distance

  // Every hit meets this condition. But as a `proved require`, an importer would have to prove it
  // again from the claims of `Query.pair_with`, which Stet can't yet do, and couldn't release.
  claim if @is_hit(hit, query.words) {
    result.partners() == hit.pairing.partners and @is_match(result, query.words)
  }

  entry = @entries[hit.position]
  NameMatch {
    position: hit.position,
    name: entry.name,
    item: entry.item,
    distance: hit.pairing.distance,
    pairs: query.pairs(entry.words, hit.pairing.partners, @scheme),
  }
}

// Returns true if the limit on readings may have hidden a match.
pub fn NameResults.is_truncated(self) -> Bool { any_truncated(@query) or @truncated_entries > 0 }

pub spec fn can_pair(query: [Word], stored: [Word]) -> Bool {
  opaque
  query.size > 0 and any partners: List<Size> { is_pairing(query, stored, partners) }
}

spec fn NameIndex.is_hit(self, hit: Hit, query: [Word]) -> Bool {
  opaque
  @entries.get(hit.position) is some(entry)
    and query.size > 0
    and is_best_pairing(query, entry.words, hit.pairing.partners, hit.pairing.distance)
    and hit.left_over == entry.words.size - query.size
    and hit.is_reordered == not is_in_order(hit.pairing.partners)
}

// The match shows a stored entry, and the best pairing of the query's words with its own.
spec fn NameIndex.is_match(self, found: NameMatch<Item>, query: [Word]) -> Bool {
  @entries.get(found.position) is some(entry)
    and found.name == entry.name
    and identical(found.item, entry.item)
    and query.size > 0
    and is_best_pairing(query, entry.words, found.partners(), found.distance)
    and every at, pair in found.pairs { pair.shows(query[at], entry.words, @scheme) }
}

// The order of the results, in terms of what a caller can see.
pub spec fn NameIndex.comes_before(self, first: NameMatch<Item>, second: NameMatch<Item>) -> Bool {
  if first.distance != second.distance {
    first.distance < second.distance
  } else if @left_over(first) != @left_over(second) {
    @left_over(first) < @left_over(second)
  } else if is_in_order(first.partners()) != is_in_order(second.partners()) {
    is_in_order(first.partners())
  } else {
    first.position < second.position
  }
}

spec fn NameIndex.left_over(self, found: NameMatch<Item>) -> Int {
  if @entries.get(found.position) is some(entry) { entry.words.size - found.pairs.size } else { 0 }
}

spec fn is_ranked(hits: [Hit]) -> Bool {
  every later, b in hits {
    every a in hits[..later] {
      (a.pairing.distance, a.left_over, a.is_reordered, a.position)
        < (b.pairing.distance, b.left_over, b.is_reordered, b.position)
    }
  }
}

spec fn NameMatch.partners(self) -> [Size] { @pairs.map(pair => pair.position) }

spec fn is_in_order(partners: [Size]) -> Bool {
  every at in 1..partners.size { partners[at - 1] < partners[at] }
}
