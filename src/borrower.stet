// A node's rules for its own tasks, and for the references that they hold.
part borrower_rules

import ./ledger { Departure, NodeName, Step, Task }
import ./protocol { Address, Message, Outbox, Reference, Refusal, Request }

// The node's record of one reference. It outlasts the task's hold, until the release is confirmed.
pub data Handle {
  home: Address,
  confirmed: Int = 0,         // How many steps the ledger is known to have taken.
  pending: List<Step> = [],   // The steps after those.
  use_position: Int? = none,  // The position of a `begin_use` that the task hasn't ended.
}

pub fn Handle.is_released(self) -> Bool { @pending.last() is some(:release) }

// It's released, and no loan waits for an answer. So nobody is the worse if its steps are lost.
pub fn Handle.is_spent(self) -> Bool {
  @is_released() and not @pending.any(step => step is :lend(_))
}

// A task may touch the data only once the home has confirmed that it won't move it.
pub fn Handle.is_reading(self) -> Bool { @use_position is some(position) and position < @confirmed }

// The steps that a ledger lacks, if it has taken this many.
pub fn Handle.unrecorded(self, steps_taken: Int) -> [Step] { @pending[steps_taken - @confirmed..] }

// The borrower of each loan among those steps, in the order that the loans were made.
pub fn Handle.unrecorded_borrowers(self, steps_taken: Int) -> List<Task> {
  @unrecorded(steps_taken).filter_map(step => if step is :lend(task) { task } else { none })
}

pub data RunningTask {
  // The numbers of its references to each result. It acts through the first, and drops the last.
  held: Map<Text, List<Int>> = Map(),
  // Every reference that it has ever had, so that a late copy of a grant can't bring one back.
  taken: Set<Reference> = Set(),
}

pub type Borrower {
  node: NodeName,
  pub readonly tasks: Map<Text, RunningTask> = Map(),
  pub readonly handles: Map<Reference, Handle> = Map(),
  unconfirmed: Set<Reference> = Set(),  // The handles that have pending steps.
}
  // No reference is released while a task holds it.
  claim every task: Text, reference: Reference {
    if @holds(task, reference) { @is_open(reference) and not @would_take(task, reference) }
  }

  // A reference is held just once, so dropping it takes nothing from anyone else.
  claim every task: Text, other: Text, reference: Reference {
    if @holds(task, reference) and @holds(other, reference) { task == other }
  }

  claim every task: Text, reference: Reference { @times_held(task, reference) <= 1 }

  // A task that's using a result has asked for the pin, and has asked nothing since to end it.
  claim every _, handle in @handles { handle.keeps_its_pin() }

  // A retry misses no step.
  claim every reference, handle in @handles {
    handle.pending.is_empty() or @unconfirmed.has(reference)
  }

  // A step keeps its position until it's confirmed, so a release can't get ahead of a loan.
  claim every pub method except [on_confirmed, on_closed, forget_releases_to] {
    @keeps_steps(old self)
  }

  // Only a grant changes where a reference's requests go.
  claim every pub method except [on_grant] {
    every reference, was in old @handles { (@address_of(reference) else was.home) == was.home }
  }

  // Only a task itself ends its hold.
  claim every pub method except [drop, end_task] { @keeps_holds(old self) }

  // What a task has dropped never comes back to it, and an ended task gets nothing.
  claim every pub method except [start_task] { @brings_nothing_back(old self) }

pub fn Borrower.new(node: Str) -> Borrower { Borrower { node } }

// A name must never be used for a second task, since an ended task's grants are declined for good.
pub fn Borrower.start_task(edit self, task: Str) {
  require not @tasks.has(task)
  claim every reference: Reference { @would_take(task, reference) }
  claim @leaves_others_alone(old self, task)

  @tasks[task] = RunningTask {}
}

pub fn Borrower.end_task(edit self, task: Str, edit out: Outbox) {
  claim fails == not (old @tasks).has(task)
  claim not @tasks.has(task) and @leaves_others_alone(old self, task)
  claim every other: Text {
    other == task or @tasks.has(other) == (old @tasks).has(other)
  }

  claim every other: Text, reference: Reference {
    @holds(other, reference) == (other != task and (old self).holds(other, reference))
  }

  claim @releases_what_went(old self)

  ended = @tasks.swap_remove(task) else fail Refusal.not_running(task)
  for name, numbers in ended.held {
    invariant @keeps_steps(old self)
    invariant every reference: Reference {
      not (old self).holds(task, reference) or _rest.has(reference.to) or @has_released(reference)
    }

    spec before = self
    for at, number in numbers {
      invariant @keeps_steps(old self)
      invariant every reference: Reference {
        if before.has_released(reference)
            or (reference.to == name and numbers[..at].has(reference.number)) {
          @has_released(reference)
        }
      }

      @add_step(Reference { to: name, number }, :release, edit out)
    }
  }
}

// Gives a task a reference, unless it has ended or has had that one before.
pub fn Borrower.give(edit self, task: Str, reference: Reference, home: Address) -> Bool {
  require not @handles.has(reference)
  claim result == (old self).would_take(task, reference)
  claim result == @holds(task, reference)

  edit running = @tasks.get(task) else return false
  if not running.taken.add(reference) { return false }
  running.held.get_or_insert(reference.to, []).push(reference.number)
  @handles[reference] = Handle { home }
  true
}

fn Borrower.first_reference(self, task: Str, name: Str) -> Reference {
  running = @tasks.get(task) else fail Refusal.not_running(task)
  numbers = running.held.get(name) else fail Refusal.not_held(task, name)
  Reference { to: name, number: numbers[0] }
}

pub fn Borrower.lend(edit self, task: Str, name: Str, borrower: Task, edit out: Outbox) {
  claim fails == ((old self).first_held(task, name) is none)
  claim fails or @has_queued(old self, task, name, :lend(borrower))

  @add_step(@first_reference(task, name), :lend(borrower), edit out)
}

pub fn Borrower.begin_use(edit self, task: Str, name: Str, edit out: Outbox) {
  claim succeeds == ((old self).wants_to_use(task, name) == false)
  claim fails
    or (@has_queued(old self, task, name, :begin_use) and @wants_to_use(task, name) == true)

  reference = @first_reference(task, name)
  if @handles[reference].use_position is not none { fail Refusal.already_using(task, name) }
  @add_step(reference, :begin_use, edit out)
}

pub fn Borrower.end_use(edit self, task: Str, name: Str, edit out: Outbox) {
  claim succeeds == ((old self).wants_to_use(task, name) == true)
  claim fails
    or (@has_queued(old self, task, name, :end_use) and @wants_to_use(task, name) == false)

  reference = @first_reference(task, name)
  if @handles[reference].use_position is none { fail Refusal.not_using(task, name) }
  @add_step(reference, :end_use, edit out)
}

pub fn Borrower.drop(edit self, task: Str, name: Str, edit out: Outbox) {
  claim fails == ((old self).last_held(task, name) is none)
  claim every other: Text, reference: Reference {
    @would_take(other, reference) == (old self).would_take(other, reference)
  }

  claim every other: Text, reference: Reference {
    @holds(other, reference)
      == ((old self).holds(other, reference) and (old self).last_held(task, name) != reference)
  }

  claim @releases_what_went(old self)

  edit running = @tasks.get(task) else fail Refusal.not_running(task)
  edit numbers = running.held.get(name) else fail Refusal.not_held(task, name)
  number = numbers.pop() else panic("a task's list of references is never empty")
  if numbers.is_empty() { running.held.swap_remove(name) }
  @add_step(Reference { to: name, number }, :release, edit out)
}

fn Borrower.add_step(edit self, reference: Reference, take step: Step, edit out: Outbox) {
  proved require step is not :release or not @is_held(reference)

  edit handle = @handles[reference]
  match step {
    :begin_use => handle.use_position = handle.confirmed + handle.pending.size
    :end_use | :release => handle.use_position = none
    :lend(_) => {}
  }

  handle.pending.push(step)
  newest = handle.pending.size - 1
  @unconfirmed.add(reference)
  @send_steps(reference, newest, edit out)
}

fn Borrower.send_steps(self, reference: Reference, start: Int, edit out: Outbox) {
  handle = @handles[reference]
  request = Request {
    reference,
    origin: @node,
    asked: handle.home,
    first: handle.confirmed + start,
    steps: handle.pending[start..],
  }

  @send(handle.home.node, :request(request), edit out)
}

// Every message goes through here, so that each has to be proved true of this node.
fn Borrower.send(self, to: Str, take message: Message, edit out: Outbox) {
  proved require @may_say(to, message)

  out.send(to, message)
}

// A departed home will never confirm a release. If the result lives on elsewhere, its new home
// will send a grant, and declining that does as well. But a pending loan has to wait for that
// grant.
pub fn Borrower.forget_releases_to(edit self, departed: Map<NodeName, Departure>) {
  claim @forgets_just_pointless(old self, departed)

  references = @unconfirmed.keys()
  for at, reference in references {
    invariant every other, was in old @handles {
      @handles.get(other)
        == if was.is_pointless(departed) and references[..at].has(other) { none } else { was }
    }

    handle = @handles[reference]
    if departed.has(handle.home.node) and handle.is_spent() { @forget(reference) }
  }
}

fn Borrower.forget(edit self, reference: Reference) {
  proved require not @is_held(reference)

  @handles.swap_remove(reference)
  @unconfirmed.swap_remove(reference)
}

pub fn Borrower.retry(self, edit out: Outbox) {
  claim every reference, handle in @handles {
    handle.pending.is_empty() or @has_sent_all(reference, handle, out)
  }

  for reference in @unconfirmed {
    invariant every other, handle in @handles {
      handle.pending.is_empty() or _rest.has(other) or @has_sent_all(other, handle, out)
    }

    @send_steps(reference, 0, edit out)
  }
}

pub fn Borrower.on_grant(
  edit self,
  from: Str,
  reference: Reference,
  task: Str,
  home: Address,
  edit out: Outbox,
) {
  claim @has_answered_grant(old self, from, reference, task, home, out)
  claim out.messages.size == old out.messages.size + (if @waits_here(reference) { 2 } else { 1 })

  if edit @handles.get(reference) is some(handle) {
    if home.version > handle.home.version { handle.home = home }

    // These steps waited for a move. By the next retry, the result might be moving again.
    if handle.home.node == @node and not handle.pending.is_empty() {
      @send_steps(reference, 0, edit out)
    }
  } else if @give(task, reference, home) {
    out.log(:received(reference, task))
  } else {
    @send(from, :declined(reference), edit out)
    return
  }

  @send(from, :accepted(reference, home.version), edit out)
}

pub fn Borrower.on_confirmed(edit self, reference: Reference, steps_taken: Int) {
  claim @has_taken_confirmation(old self, reference, steps_taken)

  edit handle = @handles.get(reference) else return
  if steps_taken <= handle.confirmed { return }
  handle.pending.remove_range(0, steps_taken - handle.confirmed)
  handle.confirmed = steps_taken
  if handle.pending.is_empty() { @unconfirmed.swap_remove(reference) }
}

pub fn Borrower.on_closed(edit self, reference: Reference, asked: Address) {
  claim @has_closed(old self, reference, asked)

  handle = @handles.get(reference) else return

  // A former home that has cleared its forwarding entry says this of every reference.
  if asked != handle.home { return }
  if not handle.is_released() { panic("a reference was closed while its task held it") }
  @forget(reference)
}
