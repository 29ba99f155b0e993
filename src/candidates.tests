fn sizes_chosen(sizes: List<u32>, excess: Int, room: Int) -> List<u32> {
  var candidates = Candidates(), chosen = List<u32>(), total = 0
  for at, size in sizes { candidates.update("r{at}", size, can_move: true) }
  while candidates.choose(excess - total, room - total) is some(next) {
    candidates.update(next.name, next.size, can_move: false)
    chosen.push(u32(next.size))
    total += next.size
  }

  chosen
}

test sizes_chosen {
  [5, 90, 20], 4, 100  => [5]
  [5, 90, 20], 6, 100  => [20]
  [5, 90, 20], 93, 100 => [90, 5]
  [5, 90, 20], 50, 30  => [20, 5]
  [5, 90, 20], 50, 4   => []
  [5, 90, 20], 0, 100  => []
  [], 1, 100           => []
}

test "the choice fits, and is only short if nothing else would" (
  sizes: List<u8>,
  excess: u8,
  room: u8,
) {
  var left = sizes.map(size => u32(size))
  chosen = sizes_chosen(left, excess, room)
  total = chosen.sum(size => Int(size))
  for size in chosen {
    left.remove(left.find(size) else panic("it wasn't a candidate"))
  }

  expect total <= room
  expect total >= excess or left.all(size => total + size > room)
}
