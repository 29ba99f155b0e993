fn task(name: Str) -> Task { Task { name, node: "n" } }

fn Ledger.holders(self) -> List<Text> { @entries.map((_, entry) => entry.holder.name).sorted() }

test "a repeated release leaves a later loan to the same task alone" {
  var ledger = Ledger(task("ann"))
  expect ledger.apply(1, 0, :lend(task("bo")))
  expect ledger.apply(2, 0, :release)
  expect ledger.apply(1, 1, :lend(task("bo")))
  expect not ledger.apply(2, 0, :release)
  expect ledger.holders() == ["ann", "bo"]
}

test "a repeated loan doesn't bring a released reference back" {
  var ledger = Ledger(task("ann"))
  expect ledger.apply(1, 0, :lend(task("bo")))
  expect ledger.apply(2, 0, :release)
  expect not ledger.apply(1, 0, :lend(task("bo")))
  expect ledger.holders() == ["ann"]
}

test "a release can't overtake the loan before it" {
  var ledger = Ledger(task("ann"))
  expect not ledger.apply(1, 1, :release)
  expect ledger.apply(1, 0, :lend(task("bo")))
  expect ledger.apply(1, 1, :release)
  expect ledger.holders() == ["bo"]
}

test "a result is in use until its last user stops" {
  var ledger = Ledger(task("ann"))
  expect ledger.apply(1, 0, :lend(task("bo"))) and not ledger.is_in_use()
  expect ledger.apply(1, 1, :begin_use) and ledger.apply(2, 0, :begin_use)
  expect ledger.apply(1, 2, :end_use) and ledger.is_in_use()
  expect ledger.apply(2, 1, :release) and not ledger.is_in_use()
}

test "a reference is canceled once" {
  var ledger = Ledger(task("ann"))
  expect ledger.apply(1, 0, :lend(task("bo")))
  expect ledger.cancel(2)?.holder == task("bo")
  expect ledger.cancel(2) is none
  expect ledger.holders() == ["ann"]
}

test "only the references of expelled nodes are written off" {
  var ledger = Ledger(task("ann"))
  expect ledger.apply(1, 0, :lend(Task { name: "bo", node: "gone" }))
  expect ledger.write_off(Map.of_pairs([("gone", Departure.expelled)])).keys() == [2]
  expect ledger.holders() == ["ann"]
}
