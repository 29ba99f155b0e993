// The list of references to one result. It's kept by the result's home, and travels with the data.
//
// It lists references by number and doesn't just count them, so a release can only ever remove
// the one reference that it names.

pub type NodeName = Text
pub data Task { name: Text, node: NodeName }

// How a node stopped for good.
pub type Departure = expelled | retired

// What a holder can do with a reference. Its steps are numbered from 0, and the ledger takes each
// one once and in order. So a release can't overtake a loan that was made before it.
pub type Step = lend(Task) | begin_use | end_use | release

pub data Entry { holder: Task, steps_taken: Int = 0, is_using: Bool = false }

// A reference pins its result from a `begin_use` until the next `end_use`.
pub spec fn is_using_after(was_using: Bool, steps: [Step]) -> Bool {
  claim if not steps.has(:end_use) { result == (was_using or steps.has(:begin_use)) }

  match steps.last() {
    none => was_using
    some(:begin_use) => true
    some(:end_use) => false
    some(_) => is_using_after(was_using, steps[..steps.size - 1])
  }
}

// The number of the reference that a result's creator gets.
pub const first_number = 1

pub type Ledger {
  pub readonly entries: Map<Int, Entry>,
  pub readonly last_number: Int,
  pins: Int = 0,
}
  // A new reference can't get the number of an earlier one.
  claim every number, _ in @entries { number <= @last_number }
  claim @pins == @entries.values().count(entry => entry.is_using)

pub fn Ledger.new(creator: Task) -> Ledger {
  var entries = Map<Int, Entry>()
  entries[first_number] = Entry { holder: creator }
  Ledger { entries, last_number: first_number }
}

pub fn Ledger.is_in_use(self) -> Bool {
  claim result == any _, entry in @entries { entry.is_using }

  @pins > 0
}

// Takes a step if it's the reference's next one. Returns false for a repeat, or one that's early.
// A loan's new reference has the number `last_number`.
pub fn Ledger.apply(edit self, number: Int, position: Int, step: Step) -> Bool {
  claim result == ((old @entries).get(number) is some(entry) and entry.steps_taken == position)
  claim result or identical(self, old self)

  // Nobody else's reference is touched, and this one goes only by its own release.
  claim every other, entry in old @entries { other == number or @entries.get(other) == entry }
  claim if result { @entries.has(number) == (step is not :release) }

  // The same message can't take effect again, since neither a position nor a number comes back.
  claim if result and @entries.get(number) is some(entry) { entry.steps_taken == position + 1 }
  claim every other, _ in @entries { (old @entries).has(other) or other > old @last_number }
  claim @last_number >= old @last_number

  // A use sets the pin, and only its end clears it.
  claim if result and @entries.get(number) is some(entry) {
    entry.holder == (old @entries)[number].holder
      and entry.is_using
        == (step is :begin_use or ((old @entries)[number].is_using and step is not :end_use))
  }

  // The borrower is listed from the moment of the loan, before it has heard of it.
  claim if result and step is :lend(borrower) {
    @last_number > old @last_number and @entries.get(@last_number) == Entry { holder: borrower }
  }

  edit entry = @entries.get(number) else return false
  if entry.steps_taken != position { return false }
  entry.steps_taken += 1
  if entry.is_using and step is :end_use | :release { @pins -= 1 }
  if not entry.is_using and step is :begin_use { @pins += 1 }
  match step {
    :begin_use => entry.is_using = true
    :end_use => entry.is_using = false
    :release => @entries.swap_remove(number)
    :lend(borrower) => {
      @last_number += 1
      @entries[@last_number] = Entry { holder: borrower }
    }
  }

  true
}

// Removes a reference that its borrower will never take. Returns its entry, if it was still listed.
pub fn Ledger.cancel(edit self, number: Int) -> Entry? {
  claim result == (old @entries).get(number)
  claim not @entries.has(number) and @last_number == old @last_number
  claim every other: Int {
    other == number or @entries.get(other) == (old @entries).get(other)
  }

  entry = try @entries.swap_remove(number)
  if entry.is_using { @pins -= 1 }
  entry
}

// Removes the references of tasks on departed nodes, and returns them.
pub fn Ledger.write_off(edit self, departed: Map<NodeName, Departure>) -> Map<Int, Entry> {
  claim every number, entry in old @entries {
    @entries.get(number) == if departed.has(entry.holder.node) { none } else { entry }
  }

  claim every number, _ in @entries { (old @entries).has(number) }
  claim @last_number == old @last_number

  removed = @entries.filter((_, entry) => departed.has(entry.holder.node))
  @entries.retain((_, entry) => not departed.has(entry.holder.node))
  @pins = @entries.count((_, entry) => entry.is_using)
  removed
}
