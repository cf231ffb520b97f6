// Decides which rule reads each part of a word.

import ./rules { Pattern, applies_at }

// `by_first_letter` lists the positions of the rules that start with each letter, so that a large
// table is about as quick as a small one.
pub type RuleTable { pub readonly patterns: List<Pattern>, by_first_letter: Map<Char, List<Size>> }
  claim every _, positions in @by_first_letter {
    every position in positions { position < @patterns.size }
  }

  claim every position, pattern in @patterns {
    @by_first_letter.get(pattern.letters[0]) is some(positions) and positions.has(position)
  }

// The letters from `start` up to `end`, and the position of the rule that reads them. Where no
// rule applies, it's a single letter.
pub data Segment { start: Size, end: Size, rule: Size? }

pub fn RuleTable.new(take patterns: List<Pattern>) -> RuleTable {
  claim result.patterns == old patterns

  var table = RuleTable { patterns: [], by_first_letter: Map() }
  for pattern in take patterns { table.add(pattern) }
  table
}

fn RuleTable.add(edit self, take pattern: Pattern) {
  claim @patterns == old @patterns + [old pattern]

  @by_first_letter.get_or_insert(pattern.letters[0], []).push(@patterns.size)
  @patterns.push(pattern)
}

// Cuts a word into segments, from left to right.
pub fn RuleTable.split(self, word: [Char]) -> List<Segment> {
  claim is_split(@patterns, word, result)

  var segments = List<Segment>(), start: Size = 0
  while start < word.size {
    invariant start <= word.size and reads_up_to(@patterns, word, segments, start)

    rule = @winner(word, start)
    end = start + if rule is some(position) { @patterns[position].letters.size } else { 1 }
    segments.push(Segment { start, end, rule })
    start = end
  }

  segments
}

fn RuleTable.winner(self, word: [Char], at: Size) -> Size? {
  require at < word.size

  claim is_winner(@patterns, word, at, result)

  // No time is spent on rules for other letters, however many of them the table has.
  claim before Pattern.applies(tried, _, _) { tried.letters.is_prefix_of(word[at..]) }

  // This is why it's enough to look at the rules that start with the letter here.
  prove every pattern in @patterns {
    if applies_at(pattern, word, at) { pattern.letters[0] == word[at] }
  }

  candidates = try @by_first_letter.get(word[at])
  var best: Size? = none
  for tried, position in candidates {
    invariant if best is some(leader) {
      leader < @patterns.size and applies_at(@patterns[leader], word, at)
    }

    invariant every other in candidates[..tried] {
      if applies_at(@patterns[other], word, at) {
        best is some(leader) and not @outranks(other, leader)
      }
    }

    if best is some(rival) and not @outranks(position, rival) { continue }
    if @patterns[position].applies(word, at) { best = position }
  }

  best
}

fn RuleTable.outranks(self, rule: Size, rival: Size) -> Bool {
  require rule < @patterns.size, rival < @patterns.size

  lead = @patterns[rule].letters.size - @patterns[rival].letters.size
  lead > 0 or (lead == 0 and rule < rival)
}

// The longest rule that applies wins, and table order settles ties.
pub spec fn is_winner(patterns: [Pattern], word: [Char], at: Int, winner: Size?) -> Bool {
  position = winner else return every pattern in patterns { not applies_at(pattern, word, at) }
  position < patterns.size
    and applies_at(patterns[position], word, at)
    and every other, pattern in patterns {
      if applies_at(pattern, word, at) {
        pattern.letters.size <= patterns[position].letters.size
          and (other >= position or pattern.letters.size < patterns[position].letters.size)
      }
    }
}

// Every letter is read exactly once, in order, by the rule that wins where its segment starts.
pub spec fn is_split(patterns: [Pattern], word: [Char], segments: [Segment]) -> Bool {
  reads_up_to(patterns, word, segments, word.size)
}

spec fn reads_up_to(patterns: [Pattern], word: [Char], segments: [Segment], end: Int) -> Bool {
  end == end_of(segments, segments.size) and every i, segment in segments {
    segment.start == end_of(segments, i)
      and segment.start < segment.end <= word.size
      and is_winner(patterns, word, segment.start, segment.rule)
      and segment.end - segment.start
        == if segment.rule is some(position) { patterns[position].letters.size } else { 1 }
  }
}

// Returns where the first `count` segments end.
spec fn end_of(segments: [Segment], count: Int) -> Int {
  if 0 < count <= segments.size { segments[count - 1].end } else { 0 }
}
