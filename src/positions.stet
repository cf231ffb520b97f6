// Lists the positions of an index's entries under their keys.

pub type PositionsByKey = Map<Text, List<Size>>

pub fn file_under(edit positions_by_key: PositionsByKey, keys: [Text], position: Size) {
  claim every key: Text, other: Size {
    lists(positions_by_key, key, other)
      == (lists(old positions_by_key, key, other) or (other == position and keys.has(key)))
  }

  for done, new_key in keys {
    invariant every key: Text, other: Size {
      lists(positions_by_key, key, other)
        == (lists(old positions_by_key, key, other)
          or (other == position and keys[..done].has(key)))
    }

    positions_by_key.get_or_insert(new_key, []).push(position)
  }
}

// Takes out the entries that are marked, and lists the others at their new positions.
// This isn't `pub`, or each importer would have to prove its requirement again.
internal fn remove_marked<Entry>(
  edit entries: List<Entry>,
  edit positions_by_key: PositionsByKey,
  is_marked: [Bool],
) {
  proved require is_marked.size == entries.size

  spec sources = unmarked(is_marked)

  claim entries.size == sources.size
  claim every at, source in sources { identical(entries[at], (old entries)[source]) }
  claim every key: Text, at: Size {
    lists(positions_by_key, key, at)
      == (at < sources.size and lists(old positions_by_key, key, sources[at]))
  }

  new_positions = close_up(edit entries, is_marked)
  for _, edit positions in positions_by_key { renumber(edit positions, new_positions) }

  // Otherwise the keys of everyone who has left would pile up.
  positions_by_key.retain((_, positions) => not positions.is_empty())
}

// Returns where each entry has moved to, or none if it was taken out.
fn close_up<Entry>(edit entries: List<Entry>, is_marked: [Bool]) -> List<Size?> {
  proved require is_marked.size == entries.size

  spec sources = unmarked(is_marked)

  claim entries.size == sources.size and result.size == is_marked.size
  claim every at, source in sources { identical(entries[at], (old entries)[source]) }
  claim are_moves(result, sources)

  var new_positions = List<Size?>(), kept: Size = 0
  for position, is_removed in is_marked {
    spec so_far = unmarked(is_marked[..position])

    invariant kept == so_far.size and new_positions.size == position
    invariant entries.size == is_marked.size
    invariant every at, source in so_far { identical(entries[at], (old entries)[source]) }
    invariant every at in position..entries.size { identical(entries[at], (old entries)[at]) }
    invariant are_moves(new_positions, so_far)

    if is_removed {
      new_positions.push(none)
    } else {
      new_positions.push(kept)
      entries.swap(kept, position)
      kept += 1
    }
  }

  entries.truncate(kept)
  new_positions
}

fn renumber(edit positions: List<Size>, new_positions: [Size?]) {
  claim every at: Size {
    positions.has(at) == any source in old positions { new_positions[source] == at }
  }

  positions = positions.filter_map(position => new_positions[position])
}

pub fn positions_under(positions_by_key: PositionsByKey, keys: [Text]) -> List<Size> {
  claim every position: Size {
    result.has(position) == keys.any(key => lists(positions_by_key, key, position))
  }

  claim every i in 1..result.size { result[i - 1] < result[i] }

  var positions = List<Size>()
  for done, key in keys {
    invariant every position: Size {
      positions.has(position) == keys[..done].any(each => lists(positions_by_key, each, position))
    }

    if positions_by_key.get(key) is some(more) { positions.extend(more) }
  }

  positions.sort()
  positions.dedup()
  positions
}

// Returns how many positions `positions_under` would go through, without going through them.
pub fn count_under(positions_by_key: PositionsByKey, keys: [Text]) -> Int {
  keys.sum(key => if positions_by_key.get(key) is some(positions) { positions.size } else { 0 })
}

pub spec fn lists(positions_by_key: PositionsByKey, key: Text, position: Size) -> Bool {
  positions_by_key.get(key) is some(positions) and positions.has(position)
}

// The positions that aren't marked, in order.
pub spec fn unmarked(is_marked: [Bool]) -> [Int] {
  claim result.size <= is_marked.size
  claim every position in result { 0 <= position < is_marked.size }

  is_last_marked = is_marked.last() else return []
  earlier = unmarked(is_marked[..is_marked.size - 1])
  if is_last_marked { earlier } else { earlier + [is_marked.size - 1] }
}

// `new_positions` says where each entry went, and `sources` where each came from.
spec fn are_moves(new_positions: [Size?], sources: [Int]) -> Bool {
  (every at, source in sources { new_positions.get(source) is some(moved) and moved == at })
    and every source, moved in new_positions {
      if moved is some(at) { at < sources.size and sources[at] == source }
    }
}

// If the marks are a test's answers, taking out what's marked is a filter.
pub proof fn unmarked_is_filter<Entry: Exact>(entries: [Entry], passes: fn(Entry) -> Bool) {
  spec rest = entries.filter(entry => not passes(entry))
  spec sources = unmarked(entries.map(passes))

  claim rest.size == sources.size
    and every at, source in sources { identical(rest[at], entries[source]) }

  if entries.size > 0 {
    last = entries.size - 1
    unmarked_is_filter(entries[..last], passes)

    // Filtering them all is filtering the earlier ones, and then the last.
    filter_join(entries[..last], [entries[last]], entry => not passes(entry))
  }
}
