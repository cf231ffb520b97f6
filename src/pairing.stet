// Pairs each word of a query with a different word of a stored name.

import ./assignment { cheapest_assignment }
import ./distance { edit_distance }
import ./scheme { Scheme, Step }
import ./words { Word }

// A word may have very many keys, so each word's are also kept as a set.
pub type Query { pub readonly words: List<Word>, key_sets: List<Set<Text>> }

pub data Pairing {
  // For each word of the query, the place of its partner among the stored words.
  partners: List<Size>,
  // The sum of the pairs' distances.
  distance: Size,
}

// A word of the query and its partner, both as they were written.
pub type WordPair {
  pub readonly query_word: Text,
  pub readonly word: Str,
  // The partner's place in its entry's `words`.
  pub readonly position: Size,
  // The first of the partner's keys that the query's word also has.
  pub readonly key: Str,
  scheme: read Scheme,
}

pub fn Query.new(take words: List<Word>) -> Query {
  key_sets = words.map(word => Set.of(word.encoding.keys))
  Query { words, key_sets }
}

// Returns the pairing with the least distance, or none if the words can't all be paired. In a tie,
// the query's first word takes the earliest stored word that it can, then the second, and so on.
pub fn Query.pair_with(self, stored: [Word]) -> Pairing? {
  // Most names are ruled out by these, before any distance is worked out.
  if @words.size > stored.size { return none }
  for at in 0..@words.size {
    if stored.all(word => @shared_key(at, word) is none) { return none }
  }

  costs = List.filled_by(@words.size, at => stored.map(word => @distance_to(at, word)))
  partners = try cheapest_assignment(costs, stored.size)
  var distance: Size = 0
  for at, partner in partners {
    distance += costs[at][partner] else panic("partners share a key")
  }

  Pairing { partners, distance }
}

pub fn Query.pairs(self, stored: [Word], partners: [Size], scheme: Scheme) -> List<WordPair> {
  from stored, scheme

  List.filled_by(@words.size, at => {
    position = partners[at]
    key = @shared_key(at, stored[position]) else panic("partners share a key")
    WordPair { query_word: @words[at].text, word: stored[position].text, position, key, scheme }
  })
}

// Returns the first of a stored word's keys that the query's word at this place also has.
fn Query.shared_key(self, at: Size, word: Word) -> Str? {
  from word

  try word.encoding.keys.first_where(key => @key_sets[at].has(key))
}

// Returns none if the two words don't sound alike.
fn Query.distance_to(self, at: Size, word: Word) -> Size? {
  if @shared_key(at, word) is none { return none }
  edit_distance(@words[at].letters, word.letters)
}

// Returns the rules that gave the stored word the shared key.
pub fn WordPair.trace(self) -> List<Step> { @trace_of(@word) }

// Returns the rules that gave the query's word the shared key.
pub fn WordPair.query_trace(self) -> List<Step> { @trace_of(@query_word) }

fn WordPair.trace_of(self, word: Str) -> List<Step> {
  @scheme.trace(word, @key) else panic("both words of a pair have its key")
}
