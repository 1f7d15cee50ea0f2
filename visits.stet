// Remembers which sections a clearing has passed. Forgetting them all takes one step, so a clearing
// in a large block doesn't pay for the sections that it never reaches.

// A section is known by the edge where it starts, which has the number of the last round to pass
// it.
internal type Visits { round: Int = 1, last_rounds: List<Int> }
  claim every last in @last_rounds { last <= @round }

internal fn Visits.new(edge_count: Size) -> Visits {
  Visits { last_rounds: List.filled(edge_count, 0) }
}

internal fn Visits.forget_all(edit self) {
  claim every start: Int { not @has(start) }

  @round += 1
}

// Returns false if the section had been passed already.
internal fn Visits.add(edit self, start: u32) -> Bool {
  claim result == not (old self).has(start)
  claim every other: Int { @has(other) == (other == start or (old self).has(other)) }

  replace(edit @last_rounds[start], @round) != @round
}

internal spec fn Visits.has(self, start: Int) -> Bool {
  0 <= start < @last_rounds.size and @last_rounds[start] == @round
}
