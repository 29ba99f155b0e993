const x1 = Reference { to: "x", number: 1 }
const x2 = Reference { to: "x", number: 2 }
const at_a = Address { node: "a" }
const at_c = Address { node: "c", version: 1 }

// Node b, whose task ann holds x#1.
fn holding() -> Borrower {
  var borrower = Borrower("b"), out = Outbox()
  borrower.start_task("ann")
  borrower.on_grant("a", x1, "ann", at_a, edit out)
  borrower
}

// Each request that it would send again, as its node, first position and steps.
fn Borrower.unanswered(self) -> List<(Text, Int, List<Step>)> {
  var out = Outbox()
  @retry(edit out)
  out.messages.map(((to, message)) => {
    :request(request) = message else panic("a borrower only retries requests")
    (to, request.first, request.steps)
  })
}

test "steps are sent again until they're confirmed" {
  var borrower = holding(), out = Outbox()
  bo = Task { name: "bo", node: "c" }
  borrower.lend("ann", "x", bo, edit out)
  borrower.drop("ann", "x", edit out)
  expect borrower.unanswered() == [("a", 0, [:lend(bo), :release])]
  borrower.on_confirmed(x1, 1)
  borrower.on_confirmed(x1, 0)
  expect borrower.unanswered() == [("a", 1, [:release])]
  borrower.on_closed(x1, at_a)
  expect borrower.unanswered().is_empty() and borrower.handles.is_empty()
}

test "a late copy of a grant doesn't bring a dropped reference back" {
  var borrower = holding(), out = Outbox()
  borrower.drop("ann", "x", edit out)
  borrower.on_closed(x1, at_a)
  borrower.on_grant("a", x1, "ann", at_a, edit out)
  expect out.messages.last() == ("a", :declined(x1))
  expect borrower.drop("ann", "x", edit out) fails :not_held("ann", "x")
}

test "a task that ends releases each of its references, and takes no more" {
  var borrower = holding(), out = Outbox()
  borrower.on_grant("a", x2, "ann", at_a, edit out)
  borrower.end_task("ann", edit out)
  expect borrower.unanswered() == [("a", 0, [:release]), ("a", 0, [:release])]
  expect not borrower.give("ann", Reference { to: "y", number: 1 }, at_a)
  expect borrower.end_task("ann", edit out) fails :not_running("ann")
}

test "a task reads only between the home's confirmation and its own end of use" {
  var borrower = holding(), out = Outbox()
  expect borrower.end_use("ann", "x", edit out) fails :not_using("ann", "x")
  borrower.begin_use("ann", "x", edit out)
  expect borrower.begin_use("ann", "x", edit out) fails :already_using("ann", "x")
  expect not borrower.handles[x1].is_reading()
  borrower.on_confirmed(x1, 1)
  expect borrower.handles[x1].is_reading()
  borrower.end_use("ann", "x", edit out)
  expect not borrower.handles[x1].is_reading()
}

test "only the newest address counts" {
  var borrower = holding(), out = Outbox()
  borrower.drop("ann", "x", edit out)
  borrower.on_grant("c", x1, "ann", at_c, edit out)
  borrower.on_grant("a", x1, "ann", at_a, edit out)
  borrower.on_closed(x1, at_a)
  expect borrower.unanswered() == [("c", 0, [:release])]
}

test "a release to an expelled home is forgotten, unless a loan comes before it" {
  var borrower = holding(), out = Outbox()
  bo = Task { name: "bo", node: "c" }
  borrower.on_grant("a", x2, "ann", at_a, edit out)
  borrower.lend("ann", "x", bo, edit out)
  borrower.end_task("ann", edit out)
  borrower.forget_releases_to(Map.of_pairs([("a", Departure.expelled)]))
  expect borrower.handles.keys() == [x1]

  // The result had moved on before its home was expelled.
  borrower.on_grant("c", x1, "ann", at_c, edit out)
  expect borrower.unanswered() == [("c", 0, [:lend(bo), :release])]
}
