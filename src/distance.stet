// Measures how far apart two spellings are.

// Returns the fewest insertions, deletions and replacements of one letter that turn one word into
// the other.
pub fn edit_distance(first: [Char], second: [Char]) -> Size {
  // Item j is the distance from as much of `first` as has been read to `second[..j]`.
  var distances = List.filled_by(second.size + 1, j => Size(j))
  for i, letter in first {
    var diagonal = replace(edit distances[0], i + 1)
    for j, other in second {
      by_replacing = diagonal + if letter == other { 0 } else { 1 }
      diagonal = distances[j + 1]
      distances[j + 1] = min(by_replacing, min(diagonal, distances[j]) + 1)
    }
  }

  distances[second.size]
}
