// Pairs each word of a query with a different word of a stored name.

import ./assignment { Costs, cheapest_assignment, comes_first, is_assignment, total_cost }
import ./distance { edit_distance, fewest_edits }
import ./scheme { Scheme, Step, is_first_shared, share_a_key }
import ./words { Word }

// A word may have very many keys, so each word's are also kept as a set.
pub type Query { pub readonly words: List<Word>, key_sets: List<Set<Text>> }
  claim @key_sets.size == @words.size
  claim every at, word in @words {
    every key: Text { @key_sets[at].has(key) == word.encoding.keys.has(key) }
  }

pub data Pairing {
  // For each word of the query, the place of its partner among the stored words.
  partners: List<Size>,
  // The sum of the pairs' distances.
  distance: Size,
}

// A word of the query and its partner, both as they were written.
pub type WordPair {
  pub readonly query_word: Text,
  pub readonly word: Str,
  // The partner's place in its entry's `words`.
  pub readonly position: Size,
  // The first of the partner's keys that the query's word also has.
  pub readonly key: Str,
  scheme: read Scheme,
}

pub fn Query.new(take words: List<Word>) -> Query {
  claim result.words == old words

  key_sets = words.map(word => Set.of(word.encoding.keys))
  Query { words, key_sets }
}

// Returns the pairing with the least distance, or none if the words can't all be paired. In a tie,
// the query's first word takes the earliest stored word that it can, then the second, and so on.
pub fn Query.pair_with(self, stored: [Word]) -> Pairing? {
  claim if result is some(best) {
    is_best_pairing(@words, stored, best.partners, best.distance)
  }

  claim every other: List<Size> {
    if result is none { not is_pairing(@words, stored, other) }
  }

  // Most names are ruled out by these, before any distance is worked out.
  prove every other: List<Size> {
    if is_pairing(@words, stored, other) { @words.size <= stored.size }
  } by {
    pigeonhole_in_range(other, partner => partner, 0, stored.size)
  }

  if @words.size > stored.size { return none }
  for at in 0..@words.size {
    if stored.all(word => @shared_key(at, word) is none) { return none }
  }

  costs = List.filled_by(@words.size, at => stored.map(word => @distance_to(at, word)))
  prove is_table_of(costs, @words, stored)
  prove every other: List<Size> {
    is_assignment(costs, other) == is_pairing(@words, stored, other)
  }

  prove every other: List<Size> {
    if is_pairing(@words, stored, other) {
      total_cost(costs, other) == total_distance(@words, stored, other)
    }
  } by {
    totals_agree(costs, @words, stored, other)
  }

  partners = try cheapest_assignment(costs, stored.size)
  var distance: Size = 0
  for at, partner in partners {
    invariant distance == total_cost(costs, partners[..at])

    distance += costs[at][partner] else panic("partners share a key")
  }

  Pairing { partners, distance }
}

pub fn Query.pairs(self, stored: [Word], partners: [Size], scheme: Scheme) -> List<WordPair> {
  from stored, scheme

  claim result.size == @words.size
  claim every at, pair in result {
    pair.position == partners[at] and pair.shows(@words[at], stored, scheme)
  }

  List.filled_by(@words.size, at => {
    position = partners[at]
    key = @shared_key(at, stored[position]) else panic("partners share a key")
    WordPair { query_word: @words[at].text, word: stored[position].text, position, key, scheme }
  })
}

// Returns the first of a stored word's keys that the query's word at this place also has.
fn Query.shared_key(self, at: Size, word: Word) -> Str? {
  from word

  spec heard = @words[at].encoding.keys

  proved require at < @words.size

  claim (result is not none) == share_a_key(heard, word.encoding.keys)
  claim if result is some(key) { is_first_shared(key, word.encoding.keys, heard) }

  try word.encoding.keys.first_where(key => @key_sets[at].has(key))
}

// Returns none if the two words don't sound alike.
fn Query.distance_to(self, at: Size, word: Word) -> Size? {
  proved require at < @words.size

  claim is_distance(result, @words[at], word)

  if @shared_key(at, word) is none { return none }
  edit_distance(@words[at].letters, word.letters)
}

// Returns the rules that gave the stored word the shared key.
pub fn WordPair.trace(self) -> List<Step> {
  claim @scheme.trace(@word, @key) == result

  @scheme.known_trace(@word, @key)
}

// Returns the rules that gave the query's word the shared key.
pub fn WordPair.query_trace(self) -> List<Step> {
  claim @scheme.trace(@query_word, @key) == result

  @scheme.known_trace(@query_word, @key)
}

// Each word of the query has a different partner, which it shares a key with.
pub spec fn is_pairing(query: [Word], stored: [Word], partners: [Size]) -> Bool {
  partners.size == query.size
    and partners.all_distinct(partner => partner)
    and every at, partner in partners {
      partner < stored.size and share_a_key(query[at].encoding.keys, stored[partner].encoding.keys)
    }
}

pub spec fn is_best_pairing(
  query: [Word],
  stored: [Word],
  partners: [Size],
  distance: Int,
) -> Bool {
  is_pairing(query, stored, partners)
    and distance == total_distance(query, stored, partners)
    and every other: List<Size> {
      if is_pairing(query, stored, other) {
        comes_first(distance, partners, total_distance(query, stored, other), other)
      }
    }
}

pub spec fn total_distance(query: [Word], stored: [Word], partners: [Size]) -> Int {
  last = partners.last() else return 0
  heard = query.get(partners.size - 1) else return 0
  partner = stored.get(last) else return 0
  total_distance(query, stored, partners[..partners.size - 1])
    + fewest_edits(heard.letters, partner.letters)
}

// The pair has both words as written, and the first key that they share.
pub spec fn WordPair.shows(self, heard: Word, stored: [Word], scheme: Scheme) -> Bool {
  stored.get(@position) is some(partner)
    and @query_word == heard.text
    and @word == partner.text
    and is_first_shared(@key, partner.encoding.keys, heard.encoding.keys)
    and identical(@scheme, scheme)
}

spec fn is_distance(distance: Size?, heard: Word, stored: Word) -> Bool {
  (distance is not none) == share_a_key(heard.encoding.keys, stored.encoding.keys)
    and if distance is some(edits) { edits == fewest_edits(heard.letters, stored.letters) }
}

spec fn is_table_of(costs: [Costs], query: [Word], stored: [Word]) -> Bool {
  costs.size == query.size and every at, row in costs {
    row.size == stored.size
      and every place, cost in row { is_distance(cost, query[at], stored[place]) }
  }
}

proof fn totals_agree(costs: [Costs], query: [Word], stored: [Word], partners: [Size]) {
  require is_table_of(costs, query, stored), partners.size <= query.size
  require every at, partner in partners { partner < stored.size and costs[at][partner] is not none }

  claim total_cost(costs, partners) == total_distance(query, stored, partners)

  if partners.size > 0 {
    totals_agree(costs, query, stored, partners[..partners.size - 1])
  }
}
