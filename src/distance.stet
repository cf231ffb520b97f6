// Measures how far apart two spellings are.

// Returns the fewest insertions, deletions and replacements of one letter that turn one word into
// the other.
pub fn edit_distance(first: [Char], second: [Char]) -> Size {
  claim result == fewest_edits(first, second)

  // Item j is the distance from as much of `first` as has been read to `second[..j]`.
  var distances = List.filled_by(second.size + 1, j => Size(j))
  for i, letter in first {
    invariant every k, distance in distances { distance == fewest_edits(first[..i], second[..k]) }

    var diagonal = replace(edit distances[0], i + 1)
    for j, other in second {
      invariant diagonal == fewest_edits(first[..i], second[..j])

      // Up to j, the distances already take in this letter.
      invariant every k in 0..=j { distances[k] == fewest_edits(first[..i + 1], second[..k]) }

      by_replacing = diagonal + if letter == other { 0 } else { 1 }
      diagonal = distances[j + 1]
      distances[j + 1] = min(by_replacing, min(diagonal, distances[j]) + 1)
    }
  }

  distances[second.size]
}

// The last letter is deleted, inserted, or else kept or replaced.
pub spec fn fewest_edits(first: [Char], second: [Char]) -> Int {
  claim result >= 0

  decreases first.size + second.size

  if first.size == 0 or second.size == 0 { return first.size + second.size }

  first_start = first[..first.size - 1]
  second_start = second[..second.size - 1]
  replaced = if first[first.size - 1] == second[second.size - 1] { 0 } else { 1 }
  min(
    min(fewest_edits(first_start, second), fewest_edits(first, second_start)) + 1,
    fewest_edits(first_start, second_start) + replaced,
  )
}
