// A node's results that could move now, in order of size, so that an offer needs no search.
import sorted { SortedMap }
import ./protocol { ResultName }

pub data Candidate { name: ResultName, size: Int }

pub type Candidates { by_size: SortedMap<(Int, ResultName), ()> }
  claim @by_size.is_valid()

pub fn Candidates.new() -> Candidates {
  claim every candidate: Candidate { not result.has(candidate) }

  Candidates { by_size: SortedMap.new() }
}

pub spec fn Candidates.has(self, candidate: Candidate) -> Bool {
  @by_size.has((candidate.size, candidate.name))
}

pub fn Candidates.update(edit self, name: Str, size: Int, can_move: Bool) {
  claim every other: Candidate {
    @has(other)
      == if other.name == name and other.size == size { can_move } else { (old self).has(other) }
  }

  if can_move { _ = @by_size.put((size, name), ()) } else { _ = @by_size.remove((size, name)) }
}

pub fn Candidates.smallest_size(self) -> Int? { @by_size.first()?.key.0 }

// The next one to send: the smallest that's enough if that fits, or else the largest that fits.
pub fn Candidates.choose(self, excess: Int, room: Int) -> Candidate? {
  claim if result is some(chosen) { @has(chosen) and chosen.size <= room }

  if excess <= 0 { return none }
  fitting = @by_size.iter().less_than((room + 1, ""))
  (size, name) = (try (fitting.at_least((excess, "")).next() else fitting.descending().next())).key
  Candidate { name, size }
}
