// Lists the positions of an index's entries under their keys.

pub type PositionsByKey = Map<Text, List<Size>>

pub fn file_under(edit positions_by_key: PositionsByKey, keys: [Text], position: Size) {
  claim every key: Text, other: Size {
    lists(positions_by_key, key, other)
      == (lists(old positions_by_key, key, other) or (other == position and keys.has(key)))
  }

  for done, new_key in keys {
    invariant every key: Text, other: Size {
      lists(positions_by_key, key, other)
        == (lists(old positions_by_key, key, other)
          or (other == position and keys[..done].has(key)))
    }

    positions_by_key.get_or_insert(new_key, []).push(position)
  }
}

// Takes out the entries that are marked, and lists the others at their new positions.
pub fn remove_marked<Entry>(
  edit entries: List<Entry>,
  edit positions_by_key: PositionsByKey,
  is_marked: [Bool],
) {
  proved require is_marked.size == entries.size

  new_positions = close_up(edit entries, is_marked)
  for _, edit positions in positions_by_key { renumber(edit positions, new_positions) }

  // Otherwise the keys of everyone who has left would pile up.
  positions_by_key.retain((_, positions) => not positions.is_empty())
}

// Returns where each entry has moved to, or none if it was taken out.
fn close_up<Entry>(edit entries: List<Entry>, is_marked: [Bool]) -> List<Size?> {
  proved require is_marked.size == entries.size

  var new_positions = List<Size?>(), kept: Size = 0
  for position, is_removed in is_marked {
    if is_removed {
      new_positions.push(none)
    } else {
      new_positions.push(kept)
      entries.swap(kept, position)
      kept += 1
    }
  }

  entries.truncate(kept)
  new_positions
}

fn renumber(edit positions: List<Size>, new_positions: [Size?]) {
  positions = positions.filter_map(position => new_positions[position])
}

pub fn positions_under(positions_by_key: PositionsByKey, keys: [Text]) -> List<Size> {
  claim every position: Size {
    result.has(position) == keys.any(key => lists(positions_by_key, key, position))
  }

  claim every i in 1..result.size { result[i - 1] < result[i] }

  var positions = List<Size>()
  for done, key in keys {
    invariant every position: Size {
      positions.has(position) == keys[..done].any(each => lists(positions_by_key, each, position))
    }

    if positions_by_key.get(key) is some(more) { positions.extend(more) }
  }

  positions.sort()
  positions.dedup()
  positions
}

// Returns how many positions `positions_under` would go through, without going through them.
pub fn count_under(positions_by_key: PositionsByKey, keys: [Text]) -> Int {
  keys.sum(key => if positions_by_key.get(key) is some(positions) { positions.size } else { 0 })
}

pub spec fn lists(positions_by_key: PositionsByKey, key: Text, position: Size) -> Bool {
  positions_by_key.get(key) is some(positions) and positions.has(position)
}
