// Laws that are proved by calling the package as a user would. Most relate several calls. Four
// about removal make only one, and are here to give `remove_where` a test to be proved for. The
// package's users can't import this file.

import ./src/index { Index }
import ./src/name_index { NameIndex, can_pair }
import ./src/pairing { is_pairing, total_distance }
import ./src/scheme { Scheme }
import ./src/words { words_of }

pub fn matching_works_in_both_directions(scheme: Scheme, first: Str, second: Str) -> Bool {
  claim result

  scheme.compare(first, second).is_match == scheme.compare(second, first).is_match
}

pub fn a_word_with_a_key_matches_itself(scheme: Scheme, word: Str) -> Bool {
  claim result

  keys = scheme.encode(word).keys
  scheme.compare(word, word).is_match == (keys.size > 0)
}

// This ties the index to `compare`, and has the index's claims proved for a concrete item.
pub fn a_search_agrees_with_compare(stored: Index<Int>, query: Str, position: Size) -> Bool {
  require position < stored.entries.size

  claim result

  is_found = stored.search(query).matches.any(found => found.position == position)
  is_found == stored.scheme.compare(query, stored.entries[position].word).is_match
}

pub fn an_added_item_is_found_by_its_word(edit stored: Index<Int>, word: Str, item: Int) -> Bool {
  claim result

  stored.add(word, item) == :no_keys or stored.search(word).matches.any(found => found.item == item)
}

// A match explains the word that was stored and the query that was asked, by the index's scheme.
pub fn a_match_traces_both_of_its_words(stored: Index<Int>, query: Str, at: Size) -> Bool {
  claim result

  results = stored.search(query)
  found = results.matches.get(at) else return true
  word = stored.entries[found.position].word
  stored.scheme.trace(word, found.key) == found.trace()
    and stored.scheme.trace(query, found.key) == found.query_trace()
}

pub fn a_search_is_truncated_when_one_of_its_words_is(stored: Index<Int>, query: Str) -> Bool {
  claim result

  stored.search(query).is_truncated()
    == (stored.scheme.encode(query).is_truncated
      or stored.entries.any(entry => stored.scheme.encode(entry.word).is_truncated))
}

// If the query and a stored word can be said alike, they match or else the caller is warned.
pub fn the_limit_never_hides_a_match_silently(
  stored: Index<Int>,
  query: Str,
  position: Size,
  key: Text,
) -> Bool {
  require position < stored.entries.size

  spec word = stored.entries[position].word

  claim if stored.scheme.can_sound_as(query, key) and stored.scheme.can_sound_as(word, key) {
    result
  }

  results = stored.search(query)
  comparison = stored.scheme.compare(query, stored.entries[position].word)
  (results.is_truncated() or results.matches.any(found => found.position == position))
    and (comparison.is_truncated or comparison.is_match)
}

pub fn a_name_search_finds_just_the_names_that_pair(
  stored: NameIndex<Int>,
  query: Str,
  position: Size,
) -> Bool {
  require position < stored.entries.size

  spec name = stored.entries[position].name

  claim result == can_pair(words_of(stored.scheme, query), words_of(stored.scheme, name))

  stored.search(query).matches.any(found => found.position == position)
}

pub fn an_added_item_is_found_by_its_name(
  edit stored: NameIndex<Int>,
  name: Str,
  item: Int,
) -> Bool {
  claim result

  // Each word can be paired with itself.
  words = words_of(stored.scheme, name)
  in_order = List.filled_by(words.size, at => Size(at))
  prove every word in words { word.encoding.keys.has(word.encoding.keys[0]) }
  prove is_pairing(words, words, in_order)

  stored.add(name, item) == :no_keys or stored.search(name).matches.any(found => found.item == item)
}

pub fn the_best_are_the_first_of_the_full_order(
  stored: NameIndex<Int>,
  query: Str,
  best: Size,
) -> ProofOnly<Bool> {
  claim result

  few = stored.search(query, best)
  all = stored.search(query)
  proof_only(
    few.total == all.matches.size
      and all.total == all.matches.size
      and few.matches.size == min(best, all.matches.size)
      and every at, found in few.matches { identical(found, all.matches[at]) },
  )
}

// Whichever way the words of a name that's left out are paired, it's no closer than one that's
// shown.
pub fn no_name_left_out_is_closer(
  stored: NameIndex<Int>,
  query: Str,
  best: Size,
  position: Size,
  partners: List<Size>,
) -> ProofOnly<Bool> {
  require position < stored.entries.size

  spec heard = words_of(stored.scheme, query)
  spec words = stored.entries[position].words

  claim if heard.size > 0 and is_pairing(heard, words, partners) { result }

  shown = stored.search(query, best).matches
  all = stored.search(query).matches
  prove if heard.size > 0 and is_pairing(heard, words, partners) {
    can_pair(heard, words) and any found in all {
      found.position == position and found.distance <= total_distance(heard, words, partners)
    }
  }

  proof_only(
    shown.any(found => found.position == position)
      or every found in shown { found.distance <= total_distance(heard, words, partners) }
  )
}

// A pair explains the two words that it shows, by the index's scheme.
pub fn a_pair_traces_both_of_its_words(
  stored: NameIndex<Int>,
  query: Str,
  rank: Size,
  at: Size,
) -> Bool {
  claim result

  results = stored.search(query)
  found = results.matches.get(rank) else return true
  pair = found.pairs.get(at) else return true
  stored.scheme.trace(pair.word, pair.key) == pair.trace()
    and stored.scheme.trace(pair.query_word, pair.key) == pair.query_trace()
}

pub fn a_name_search_is_truncated_when_one_of_its_words_is(
  stored: NameIndex<Int>,
  query: Str,
  best: Size?,
) -> Bool {
  claim result

  stored.search(query, best).is_truncated()
    == (has_truncated_word(stored.scheme, query)
      or stored.entries.any(entry => has_truncated_word(stored.scheme, entry.name)))
}

fn has_truncated_word(scheme: Scheme, name: Str) -> Bool {
  words_of(scheme, name).any(word => scheme.encode(word.text).is_truncated)
}

// The claims of `remove_where` are only proved for the tests that it's given. A set can stand for
// any test on an item, so this and the next have them proved for all.
pub fn a_removal_takes_out_just_the_words_that_pass(
  edit stored: Index<Int>,
  leaving: Set<Int>,
) -> Size {
  claim identical(stored.entries, (old stored.entries).filter(entry => not leaving.has(entry.item)))
  claim result == (old stored.entries).count(entry => leaving.has(entry.item))

  stored.remove_where(item => leaving.has(item))
}

pub fn a_removal_takes_out_just_the_names_that_pass(
  edit stored: NameIndex<Int>,
  leaving: Set<Int>,
) -> Size {
  claim identical(stored.entries, (old stored.entries).filter(entry => not leaving.has(entry.item)))
  claim result == (old stored.entries).count(entry => leaving.has(entry.item))

  stored.remove_where(item => leaving.has(item))
}

// Nobody who has left can still be found, and nobody else is lost or turns up in their place.
pub fn a_removal_only_hides_who_left_from_a_word_search(
  edit stored: Index<Int>,
  leaving: Set<Int>,
  query: Str,
  person: Int,
) -> Bool {
  claim result

  was_found = stored.search(query).matches.any(found => found.item == person)
  _ = stored.remove_where(item => leaving.has(item))
  is_found = stored.search(query).matches.any(found => found.item == person)
  is_found == (was_found and not leaving.has(person))
}

pub fn a_removal_only_hides_who_left_from_a_name_search(
  edit stored: NameIndex<Int>,
  leaving: Set<Int>,
  query: Str,
  person: Int,
) -> Bool {
  claim result

  was_found = finds_by_name(stored, query, person)
  _ = stored.remove_where(item => leaving.has(item))
  finds_by_name(stored, query, person) == (was_found and not leaving.has(person))
}

fn finds_by_name(stored: NameIndex<Int>, query: Str, person: Int) -> Bool {
  claim result == any entry in stored.entries {
    entry.item == person and can_pair(words_of(stored.scheme, query), entry.words)
  }

  stored.search(query).matches.any(found => found.item == person)
}

pub type UnknownItem { item: Int }

fn is_leaving(item: Int, answers: Map<Int, Bool>) -> Bool {
  answers.get(item) else fail UnknownItem { item }
}

// This and the next give `remove_where` a test that can fail, and hold whatever it had passed
// first.
pub fn a_test_that_fails_removes_no_words(
  edit stored: Index<Int>,
  answers: Map<Int, Bool>,
) -> Size {
  claim if fails { identical(stored, old stored) }

  stored.remove_where(item => is_leaving(item, answers))
}

pub fn a_test_that_fails_removes_no_names(
  edit stored: NameIndex<Int>,
  answers: Map<Int, Bool>,
) -> Size {
  claim if fails { identical(stored, old stored) }

  stored.remove_where(item => is_leaving(item, answers))
}
