// The terms that the store's claims are written in. `before` is the store as a call found it.
part of store

pub spec fn Store.entry(self, name: Text, number: Int) -> Entry? {
  kept = try @results.get(name)
  kept.ledger.entries.get(number)
}

// The result is here, and its ledger has this reference.
pub spec fn Store.lists(self, name: Text, number: Int, holder: Task) -> Bool {
  @entry(name, number)?.holder == holder
}

// Every entry is as it was, with its pin and its count of steps.
pub spec fn Store.keeps_all(self, before: Store) -> Bool {
  every name, kept in before.results {
    every number, entry in kept.ledger.entries { @entry(name, number) == entry }
  }
}

spec fn Store.keeps_all_but(self, before: Store, reference: Reference) -> Bool {
  every name, kept in before.results {
    every number, entry in kept.ledger.entries {
      @entry(name, number) == entry or (name == reference.to and number == reference.number)
    }
  }
}

spec fn Store.keeps_all_but_expelled(self, before: Store) -> Bool {
  every name, kept in before.results {
    every number, entry in kept.ledger.entries {
      @entry(name, number) == entry or @expelled.has(entry.holder.node)
    }
  }
}

// The steps that an entry takes from a request's first `count`. It skips those that it has taken
// before, and takes none if an earlier one is missing.
pub spec fn new_steps(request: Request, count: Int, entry: Entry) -> [Step] {
  start = entry.steps_taken - request.first
  if 0 <= start <= count <= request.steps.size { request.steps[start..count] } else { [] }
}

spec fn has_taken(now: Entry?, was: Entry, steps: [Step]) -> Bool {
  entry = now else return steps.has(:release)
  not steps.has(:release)
    and entry.holder == was.holder
    and entry.steps_taken == was.steps_taken + steps.size
    and entry.is_using == is_using_after(was.is_using, steps)
}

// The reference has taken just the request's new steps, or none if its result is moving.
pub spec fn Store.has_served(self, before: Store, request: Request) -> Bool {
  name = request.reference.to
  was = before.entry(name, request.reference.number) else return true
  now = @entry(name, request.reference.number)
  if before.results[name].stage is not :settled { return now == was }
  has_taken(now, was, new_steps(request, request.steps.size, was))
}
