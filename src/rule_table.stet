// Decides which rule reads each part of a word.

import ./patterns { Pattern, applies_at }

// Rules are looked up by their letters, so that a large table is about as quick as a small one.
pub type RuleTable {
  pub readonly patterns: List<Pattern>,
  positions_by_letters: Map<List<Char>, List<Size>>,
  // How many letters to look up, for the rules that start with each one.
  sizes_by_first_letter: Map<Char, List<Size>>,
}
  claim every letters, positions in @positions_by_letters {
    positions.is_sorted() and every position in positions {
      position < @patterns.size and @patterns[position].letters == letters
    }
  }

  claim every position, pattern in @patterns {
    @positions_by_letters.get(pattern.letters) is some(positions) and positions.has(position)
  }

  claim every _, sizes in @sizes_by_first_letter { sizes.is_sorted() }
  claim every pattern in @patterns {
    @sizes_by_first_letter.get(pattern.letters[0]) is some(sizes)
      and sizes.has(pattern.letters.size)
  }

// The letters from `start` up to `end`, and the position of the rule that reads them. Where no
// rule applies, it's a single letter.
pub data Segment { start: Size, end: Size, rule: Size? }

pub fn RuleTable.new(take patterns: List<Pattern>) -> RuleTable {
  claim result.patterns == old patterns

  var table = RuleTable { patterns: [], positions_by_letters: Map(), sizes_by_first_letter: Map() }
  for pattern in take patterns { table.add(pattern) }
  table
}

fn RuleTable.add(edit self, take pattern: Pattern) {
  claim @patterns == old @patterns + [old pattern]

  @positions_by_letters.get_or_insert(pattern.letters, []).push(@patterns.size)
  edit sizes = @sizes_by_first_letter.get_or_insert(pattern.letters[0], [])
  sizes.push_unique(pattern.letters.size)
  sizes.sort()
  @patterns.push(pattern)
}

// Cuts a word into segments, from left to right.
pub fn RuleTable.split(self, word: [Char]) -> List<Segment> {
  claim is_split(@patterns, word, result)

  var segments = List<Segment>(), start: Size = 0
  while start < word.size {
    invariant start <= word.size and reads_up_to(@patterns, word, segments, start)

    rule = @winner(word, start)
    end = start + if rule is some(position) { @patterns[position].letters.size } else { 1 }
    segments.push(Segment { start, end, rule })
    start = end
  }

  segments
}

fn RuleTable.winner(self, word: [Char], at: Size) -> Size? {
  require at < word.size

  claim is_winner(@patterns, word, at, result)

  // No time is spent on rules for other letters, however many of them the table has.
  claim before Pattern.applies(tried, _, _) { tried.letters.is_prefix_of(word[at..]) }

  // This is why it's enough to look at the rules that start with the letter here.
  prove every pattern in @patterns {
    if applies_at(pattern, word, at) { pattern.letters[0] == word[at] }
  }

  sizes = try @sizes_by_first_letter.get(word[at])
  for untried, size in reverse sizes {
    invariant every pattern in @patterns {
      if applies_at(pattern, word, at) { sizes[..untried].has(pattern.letters.size) }
    }

    if @earliest(word, at, size) is some(position) { return position }
  }

  none
}

// Returns the first rule of `size` letters that applies.
fn RuleTable.earliest(self, word: [Char], at: Size, size: Size) -> Size? {
  claim if result is some(position) {
    position < @patterns.size
      and @patterns[position].letters.size == size
      and applies_at(@patterns[position], word, at)
  }

  claim every other, pattern in @patterns {
    if pattern.letters.size == size and applies_at(pattern, word, at) {
      result is some(position) and position <= other
    }
  }

  if at + size > word.size { return none }

  candidates = try @positions_by_letters.get(word[at..at + size])
  candidates.first_where(position => @patterns[position].applies(word, at))
}

// The longest rule that applies wins, and table order settles ties.
pub spec fn is_winner(patterns: [Pattern], word: [Char], at: Int, winner: Size?) -> Bool {
  position = winner else return every pattern in patterns { not applies_at(pattern, word, at) }
  position < patterns.size
    and applies_at(patterns[position], word, at)
    and every other, pattern in patterns {
      if applies_at(pattern, word, at) {
        pattern.letters.size <= patterns[position].letters.size
          and (other >= position or pattern.letters.size < patterns[position].letters.size)
      }
    }
}

// Every letter is read exactly once, in order, by the rule that wins where its segment starts.
pub spec fn is_split(patterns: [Pattern], word: [Char], segments: [Segment]) -> Bool {
  reads_up_to(patterns, word, segments, word.size)
}

spec fn reads_up_to(patterns: [Pattern], word: [Char], segments: [Segment], end: Int) -> Bool {
  end == end_of(segments, segments.size) and every i, segment in segments {
    segment.start == end_of(segments, i)
      and segment.start < segment.end <= word.size
      and is_winner(patterns, word, segment.start, segment.rule)
      and segment.end - segment.start
        == if segment.rule is some(position) { patterns[position].letters.size } else { 1 }
  }
}

// Returns where the first `count` segments end.
spec fn end_of(segments: [Segment], count: Int) -> Int {
  if 0 < count <= segments.size { segments[count - 1].end } else { 0 }
}
