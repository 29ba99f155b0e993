// Which results a full or retiring node sends to a peer that has room, and whom it asks next if
// that peer turns them down.
import fnv
import random
import sorted { SortedMap }
import ./ledger { NodeName }
import ./protocol { ResultName }

pub data Candidate { name: ResultName, size: Int }

// The results that could move now, in order of size, so that an offer needs no search.
pub type Candidates { by_size: SortedMap<(Int, ResultName), ()> }
  claim @by_size.is_valid()

pub fn Candidates.new() -> Candidates {
  claim every candidate: Candidate { not result.has(candidate) }

  Candidates { by_size: SortedMap.new() }
}

pub spec fn Candidates.has(self, candidate: Candidate) -> Bool {
  @by_size.has((candidate.size, candidate.name))
}

pub fn Candidates.update(edit self, name: Str, size: Int, can_move: Bool) {
  claim every other: Candidate {
    @has(other)
      == if other.name == name and other.size == size { can_move } else { (old self).has(other) }
  }

  if can_move { _ = @by_size.put((size, name), ()) } else { _ = @by_size.remove((size, name)) }
}

pub fn Candidates.smallest_size(self) -> Int? { @by_size.first()?.key.0 }

// The next one to send: the smallest that's enough if that fits, or else the largest that fits.
pub fn Candidates.choose(self, excess: Int, room: Int) -> Candidate? {
  claim if result is some(chosen) { @has(chosen) and chosen.size <= room }

  if excess <= 0 { return none }
  fitting = @by_size.iter().less_than((room + 1, ""))
  (size, name) = (try (fitting.at_least((excess, "")).next() else fitting.descending().next())).key
  Candidate { name, size }
}

// The peers whose offers a node passed over because it had just taken another.
pub type Fallbacks {
  peers: Set<NodeName> = Set(),
  smallest_sent: Int? = none,  // Of the results that it has sent on offers since its last retry.
}

pub fn Fallbacks.new() -> Fallbacks { Fallbacks {} }

pub fn Fallbacks.note_sent(edit self, size: Int) {
  @smallest_sent = min(size, @smallest_sent else size)
}

pub fn Fallbacks.pass_over(edit self, peer: Str, room: Int) {
  if @smallest_sent is some(size) and size <= room { @peers.add(peer) }
}

// The peers outlast a retry only while a move may still be turned down.
pub fn Fallbacks.note_retry(edit self, is_moving: Bool) {
  @smallest_sent = none
  if not is_moving { @peers.clear() }
}

// Offers come back in the order of asking. Each node has an order of its own, or else all those
// that lost one race for room would meet again in the next.
pub fn Fallbacks.take_peers(edit self, asker: Str) -> List<NodeName> {
  var peers = replace(edit @peers, Set()).keys(), rng = random.new(fnv.hash_64(asker.bytes))
  rng.shuffle(edit peers)
  peers
}
