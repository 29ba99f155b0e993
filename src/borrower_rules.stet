// The terms that the borrower's claims are written in. `before` is the borrower as a call found it.
part of borrower

spec fn Borrower.times_held(self, task: Text, reference: Reference) -> Int {
  running = @tasks.get(task) else return 0
  numbers = running.held.get(reference.to) else return 0
  numbers.count_of(reference.number)
}

pub spec fn Borrower.holds(self, task: Text, reference: Reference) -> Bool {
  @times_held(task, reference) > 0
}

spec fn Borrower.is_held(self, reference: Reference) -> Bool {
  any task: Text { @holds(task, reference) }
}

// The reference through which a task lends and uses a result.
spec fn Borrower.first_held(self, task: Text, name: Text) -> Reference? {
  running = try @tasks.get(task)
  numbers = try running.held.get(name)
  Reference { to: name, number: try numbers.first() }
}

// The reference that a `drop` gives up.
spec fn Borrower.last_held(self, task: Text, name: Text) -> Reference? {
  running = try @tasks.get(task)
  numbers = try running.held.get(name)
  Reference { to: name, number: try numbers.last() }
}

// The task is running and has never had this reference, so a loan of it is still owed.
pub spec fn Borrower.would_take(self, task: Text, reference: Reference) -> Bool {
  @tasks.get(task) is some(running) and not running.taken.has(reference)
}

spec fn Borrower.is_open(self, reference: Reference) -> Bool {
  @handles.get(reference) is some(handle) and not handle.pending.has(:release)
}

// Each task holds all that it did, and holds or is still owed all that it was owed.
pub spec fn Borrower.keeps_holds(self, before: Borrower) -> Bool {
  every task: Text, reference: Reference {
    (not before.holds(task, reference) or @holds(task, reference))
      and (not before.would_take(task, reference)
        or @would_take(task, reference)
        or @holds(task, reference))
  }
}

pub spec fn Borrower.brings_nothing_back(self, before: Borrower) -> Bool {
  every task: Text, reference: Reference {
    if @holds(task, reference) or @would_take(task, reference) {
      before.holds(task, reference) or before.would_take(task, reference)
    }
  }
}

spec fn Borrower.leaves_others_alone(self, before: Borrower, task: Text) -> Bool {
  every other: Text, reference: Reference {
    if other != task {
      @holds(other, reference) == before.holds(other, reference)
        and @would_take(other, reference) == before.would_take(other, reference)
    }
  }
}

spec fn Borrower.has_released(self, reference: Reference) -> Bool {
  @handles.get(reference) is some(handle) and handle.pending.has(:release)
}

pub spec fn Borrower.releases_what_went(self, before: Borrower) -> Bool {
  every task: Text, reference: Reference {
    if before.holds(task, reference) and not @holds(task, reference) { @has_released(reference) }
  }
}

spec fn Handle.step_at(self, position: Int) -> Step? {
  if 0 <= position - @confirmed < @pending.size { @pending[position - @confirmed] } else { none }
}

spec fn Handle.keeps_its_pin(self) -> Bool {
  position = @use_position else return true
  (position < @confirmed or @step_at(position) == :begin_use) and every offset, step in @pending {
    @confirmed + offset < position or step is not :end_use | :release
  }
}

// This is none if the task doesn't hold the result.
spec fn Borrower.wants_to_use(self, task: Text, name: Text) -> Bool? {
  handle = try @handles.get(try @first_held(task, name))
  handle.use_position is not none
}

pub spec fn Borrower.keeps_steps(self, before: Borrower) -> Bool {
  every reference, was in before.handles {
    @handles.get(reference) is some(now)
      and now.confirmed == was.confirmed
      and was.pending.is_prefix_of(now.pending)
      and (now.home == was.home or now.home.version > was.home.version)
  }
}

pub spec fn Borrower.address_of(self, reference: Reference) -> Address? {
  @handles.get(reference)?.home
}

spec fn Borrower.keeps_handles_but(self, before: Borrower, reference: Reference) -> Bool {
  every other: Reference {
    other == reference or @handles.get(other) == before.handles.get(other)
  }
}

spec fn Borrower.has_queued(self, before: Borrower, task: Text, name: Text, step: Step) -> Bool {
  before.first_held(task, name) is some(reference)
    and before.handles.get(reference) is some(was)
    and @handles.get(reference) is some(now)
    and now.pending == was.pending + [step]
    and @keeps_handles_but(before, reference)
}

// Just the steps before position `steps_taken` have gone.
spec fn Handle.confirms(self, was: Handle, steps_taken: Int) -> Bool {
  @confirmed == max(was.confirmed, steps_taken)
    and @home == was.home
    and @use_position == was.use_position
    and @confirmed - was.confirmed <= was.pending.size
    and @pending == was.pending[@confirmed - was.confirmed..]
}

pub spec fn Borrower.has_taken_confirmation(
  self,
  before: Borrower,
  reference: Reference,
  steps_taken: Int,
) -> Bool {
  @keeps_handles_but(before, reference)
    and if before.handles.get(reference) is some(was) {
      @handles.get(reference) is some(now) and now.confirms(was, steps_taken)
    }
}

// An answer from an earlier address counts for nothing.
pub spec fn Borrower.has_closed(
  self,
  before: Borrower,
  reference: Reference,
  asked: Address,
) -> Bool {
  @keeps_handles_but(before, reference)
    and if before.handles.get(reference) is some(was) {
      @handles.get(reference) == if asked == was.home { none } else { was }
    }
}

pub spec fn Borrower.forgets_just_pointless(
  self,
  before: Borrower,
  departed: Map<NodeName, Departure>,
) -> Bool {
  every reference, handle in before.handles {
    @handles.get(reference) == if handle.is_pointless(departed) { none } else { handle }
  }
}

// It has a release for a departed home, and no loan.
spec fn Handle.is_pointless(self, departed: Map<NodeName, Departure>) -> Bool {
  departed.has(@home.node)
    and @pending.last() == :release
    and every step in @pending { step is not :lend(_) }
}

// The reference has steps for a ledger on this very node.
spec fn Borrower.waits_here(self, reference: Reference) -> Bool {
  @handles.get(reference) is some(handle)
    and handle.home.node == @node
    and not handle.pending.is_empty()
}

spec fn Borrower.has_sent_all(self, reference: Reference, handle: Handle, out: Outbox) -> Bool {
  request = Request {
    reference,
    origin: @node,
    asked: handle.home,
    first: handle.confirmed,
    steps: handle.pending,
  }

  out.messages.has((handle.home.node, :request(request)))
}

spec fn Borrower.may_say(self, to: Text, message: Message) -> Bool {
  match message {
    :request(request) => not (request.steps.has(:release) and @is_held(request.reference))
      and @handles.get(request.reference) is some(handle)
      and to == handle.home.node
      and request.asked == handle.home
      and request.origin == @node
      and every offset, step in request.steps { handle.step_at(request.first + offset) == step }
    :declined(reference) => not @is_held(reference) and not @handles.has(reference)
    :accepted(reference, version) =>
      @handles.get(reference) is some(handle) and handle.home.version >= version
    else => false
  }
}

// A new reference goes to its task if that's owed it. A grant is declined only if it isn't, and the
// node has no record of the reference, which might have a loan waiting.
pub spec fn Borrower.has_answered_grant(
  self,
  before: Borrower,
  from: Text,
  reference: Reference,
  task: Text,
  home: Address,
  out: Outbox,
) -> Bool {
  is_known = before.handles.has(reference)
  if is_known or before.would_take(task, reference) {
    known = before.address_of(reference) else home
    (is_known or @holds(task, reference))
      and @address_of(reference) == (if home.version > known.version { home } else { known })
      and out.messages.last() == (from, :accepted(reference, home.version))
  } else {
    out.messages.last() == (from, :declined(reference))
  }
}
