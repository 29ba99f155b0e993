// Remembers which of the numbers 1, 2, 3… have arrived. Once the gaps are filled, that takes no
// more room than one number, so spotting a repeat needs no record of each message.

pub type Seen { all_up_to: Int = 0, later: Set<Int> = Set() }

pub fn Seen.new() -> Seen { Seen {} }

pub spec fn Seen.has(self, number: Int) -> Bool { number <= @all_up_to or @later.has(number) }

// Returns whether the number is new.
pub fn Seen.add(edit self, number: Int) -> Bool {
  claim result == not (old self).has(number)
  claim every other: Int { @has(other) == (other == number or (old self).has(other)) }

  if number <= @all_up_to or not @later.add(number) { return false }
  while @later.swap_remove(@all_up_to + 1) { @all_up_to += 1 }

  true
}

test "each number is new once, and filled gaps take no room" {
  var seen = Seen()
  expect [3, 1, 3, 1, 2, 2].map(number => seen.add(number))
    == [true, true, false, false, true, false]
  expect seen.later.is_empty()
}
