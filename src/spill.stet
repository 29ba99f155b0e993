// Which results a full node sends to a peer that has room.
import ./protocol { Megabytes, ResultName }

pub data Candidate { name: ResultName, size: Megabytes }

// Takes the largest ones that fit, but finishes with the smallest one that's enough.
pub fn choose(idle: [Candidate], excess: Int, room: Int) -> List<Candidate> {
  claim every candidate in result { idle.has(candidate) }
  claim result.is_empty() or result.sum(candidate => candidate.size) <= room

  by_size = idle.sorted_by(candidate => (candidate.size, candidate.name[..]))
  var chosen = List<Candidate>(), total = 0
  for at, candidate in reverse by_size {
    if total >= excess { break }
    smaller_is_enough = at > 0 and total + by_size[at - 1].size >= excess
    if smaller_is_enough or total + candidate.size > room { continue }
    chosen.push(candidate)
    total += candidate.size
  }

  chosen
}
