// The terms that the borrower's claims are written in. `before` is the borrower as a call found it.
part of borrower

spec fn Borrower.times_held(self, task: Text, reference: Reference) -> Int {
  running = @tasks.get(task) else return 0
  numbers = running.held.get(reference.to) else return 0
  numbers.count_of(reference.number)
}

pub spec fn Borrower.holds(self, task: Text, reference: Reference) -> Bool {
  @times_held(task, reference) > 0
}

spec fn Borrower.is_held(self, reference: Reference) -> Bool {
  any task: Text { @holds(task, reference) }
}

// The reference that a `drop` gives up.
spec fn Borrower.last_held(self, task: Text, name: Text) -> Reference? {
  running = try @tasks.get(task)
  numbers = try running.held.get(name)
  Reference { to: name, number: try numbers.last() }
}

// The task is running and has never had this reference, so a loan of it is still owed.
pub spec fn Borrower.would_take(self, task: Text, reference: Reference) -> Bool {
  @tasks.get(task) is some(running) and not running.taken.has(reference)
}

spec fn Borrower.is_open(self, reference: Reference) -> Bool {
  @handles.get(reference) is some(handle) and not handle.pending.has(:release)
}

// Each task holds all that it did, and holds or is still owed all that it was owed.
pub spec fn Borrower.keeps_holds(self, before: Borrower) -> Bool {
  every task: Text, reference: Reference {
    (not before.holds(task, reference) or @holds(task, reference))
      and (not before.would_take(task, reference)
        or @would_take(task, reference)
        or @holds(task, reference))
  }
}

pub spec fn Borrower.brings_nothing_back(self, before: Borrower) -> Bool {
  every task: Text, reference: Reference {
    if @holds(task, reference) or @would_take(task, reference) {
      before.holds(task, reference) or before.would_take(task, reference)
    }
  }
}

spec fn Borrower.may_say(self, message: Message) -> Bool {
  match message {
    :request(request) => not (request.steps.has(:release) and @is_held(request.reference))
    :declined(reference) => not @is_held(reference) and not @handles.has(reference)
    :accepted(reference, version) =>
      @handles.get(reference) is some(handle) and handle.home.version >= version
    else => false
  }
}

// A new reference goes to its task if that's owed it. A grant is declined only if it isn't, and the
// node has no record of the reference, which might have a loan waiting.
pub spec fn Borrower.has_answered_grant(
  self,
  before: Borrower,
  from: Text,
  reference: Reference,
  task: Text,
  home: Address,
  out: Outbox,
) -> Bool {
  is_known = before.handles.has(reference)
  if is_known or before.would_take(task, reference) {
    (is_known or @holds(task, reference))
      and out.messages.last() == (from, :accepted(reference, home.version))
  } else {
    out.messages.last() == (from, :declined(reference))
  }
}
