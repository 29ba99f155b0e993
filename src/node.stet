// One worker. It knows only its own state and the messages that reach it, and it has no clock, so
// no amount of silence can make it give up on a borrower.
import ./borrower { Borrower }
import ./ledger { Departure, Entry, Step, Task, first_number }
import ./protocol { Address, Megabytes, Message, Outbox, Reference, Refusal }
import ./store { Kept, Move, Store, new_steps }

pub data Node { store: Store, borrower: Borrower }

pub fn Node.new(name: Str, capacity: Megabytes) -> Node {
  Node { store: Store(name, capacity), borrower: Borrower(name) }
}

pub fn Node.create(edit self, task: Str, name: Str, size: Megabytes, edit out: Outbox) {
  claim if succeeds {
    @borrower.holds(task, Reference { to: name, number: first_number })
      and @store.lists(name, first_number, Task { name: task, node: @store.node })
  }

  reference = Reference { to: name, number: first_number }
  if not @borrower.give(task, reference, Address { node: @store.node }) {
    fail Refusal.not_running(task)
  }

  @store.create(name, size, task, edit out)
}

spec fn gives_up(message: Message, reference: Reference) -> Bool {
  match message {
    :request(request) => request.reference == reference and request.steps.has(:release)
    :declined(declined) => declined == reference
    else => false
  }
}

// The message brings this step for this reference, and not as a repeat of one that it has taken.
spec fn brings(message: Message, step: Step, reference: Reference, entry: Entry) -> Bool {
  message is :request(request)
    and request.reference == reference
    and new_steps(request, request.steps.size, entry).has(step)
}

spec fn announces(message: Message, node: Text) -> Bool {
  message is :departed(named, _) and named == node
}

spec fn hands_over(from: Str, message: Message, name: Text, kept: Kept) -> Bool {
  kept.stage is :leaving(move) and from == move.peer and message == :ready(name, move.number)
}

// The result stays here, since the other node has no room, has deleted its copy or is gone.
spec fn brings_to_rest(
  from: Str,
  message: Message,
  name: Text,
  kept: Kept,
  departed: Map<Text, Departure>,
) -> Bool {
  (peer, last_word) = match kept.stage {
    :at_rest => return false
    :leaving(move) => (move.peer, Message.no_room(name, move.number))
    :arriving(move) => (move.peer, Message.commit(name, move.number))
  }

  (from == peer and message == last_word) or (announces(message, peer) and not departed.has(peer))
}

pub fn Node.receive(edit self, from: Str, message: Message, edit out: Outbox) {
  spec is_heard = not (old @store.departed).has(from)

  // Whatever arrives, a result stays here with each of its references listed, unless that very
  // reference is given up, its holder's node has departed, or a new home is ready with a copy.
  claim every name, kept in old @store.results {
    every number, entry in kept.ledger.entries {
      @store.lists(name, number, entry.holder)
        or gives_up(message, Reference { to: name, number })
        or @store.departed.has(entry.holder.node)
        or hands_over(from, message, name, kept)
    }
  }

  // A pin stays, and so its result stays here, until its own holder ends it or has departed.
  claim every name, kept in old @store.results {
    every number, entry in kept.ledger.entries {
      not entry.is_using
        or @store.entry(name, number)?.is_using == true
        or brings(message, :end_use, Reference { to: name, number }, entry)
        or gives_up(message, Reference { to: name, number })
        or @store.departed.has(entry.holder.node)
    }
  }

  // A request takes effect: a loan is listed, a use pins, its end unpins and a release unlists.
  claim if is_heard and message is :request(request) {
    @store.has_served(old @store, request)
      and @store.lists_loans(old @store, request, request.steps.size)
  }

  // So does a decline, and the news of a departure.
  claim if is_heard and message is :declined(reference) {
    @store.has_taken_back(old @store, reference)
  }

  claim if is_heard and message is :departed(node, _) { @store.departed.has(node) }

  // Once a reference has gone, a late loan through it gives nobody a reference.
  claim if message is :request(request) {
    @store.ignores_if_unlisted(old @store, request.reference)
  }

  // A moving result is frozen, until the one message that ends its move.
  claim every name, kept in old @store.results {
    if is_heard and hands_over(from, message, name, kept) {
      @store.has_handed_over(name, kept, from)
    } else if is_heard and brings_to_rest(from, message, name, kept, old @store.departed) {
      @store.has_come_to_rest(name, kept)
    } else {
      kept.stage is :at_rest or @store.keeps_frozen(name, kept)
    }
  }

  claim if is_heard and message is :transfer(transfer) {
    @store.has_taken_in(old @store, from, transfer)
  }

  // A former home forwards a borrower's requests until that borrower has answered.
  claim @store.keeps_forwarding(
    old @store,
    if is_heard { (old @store).answered(message) } else { none },
  )
  claim if is_heard and message is :request(request) { (old @store).has_passed_on(request, out) }

  // No message takes a reference from a task, or brings back one that it has dropped.
  claim @borrower.keeps_holds(old @borrower) and @borrower.brings_nothing_back(old @borrower)

  // Only a home's answer to that very step ends the wait for it.
  claim match message {
    :confirmed(reference, steps_taken) if is_heard =>
      @borrower.has_taken_confirmation(old @borrower, reference, steps_taken)
    :closed(reference, asked) if is_heard => @borrower.has_closed(old @borrower, reference, asked)
    else => @borrower.keeps_steps(old @borrower)
  }

  // A loan reaches its task, and is never declined while that task holds it or is owed it.
  claim if is_heard and message is :grant(reference, task, home) {
    @borrower.has_answered_grant(old @borrower, from, reference, task, home, out)
  }

  claim before Outbox.send(_, _, said) {
    if said is :declined(declined) {
      message is :grant(reference, task, _)
        and reference == declined
        and not (old @borrower).holds(task, reference)
        and not (old @borrower).would_take(task, reference)
    }
  }

  // No message makes a node release anything. It only passes on a request as it came, or follows a
  // grant with the steps that were queued already.
  claim before Outbox.send(_, _, said) {
    if said is :request(request) and said != message {
      message is :grant(reference, _, _)
        and request.reference == reference
        and (old @borrower.handles).get(reference)?.pending == request.steps
    }
  }

  // A node counts as departed only once that has been announced.
  claim every node, how in @store.departed {
    (old @store.departed).get(node) == how or message == :departed(node, how)
  }

  claim @store.is_retiring == old @store.is_retiring

  // No message starts or ends a task.
  claim every task: Text { @borrower.tasks.has(task) == (old @borrower.tasks).has(task) }

  // No message overfills a node.
  claim @store.used <= max(old @store.used, old @store.capacity)

  if @store.departed.has(from) { return }
  match message {
    :request(request) => @store.on_request(request, edit out)
    :confirmed(reference, steps_taken) => @borrower.on_confirmed(reference, steps_taken)
    :closed(reference, asked) => @borrower.on_closed(reference, asked)
    :grant(reference, task, home) => @borrower.on_grant(from, reference, task, home, edit out)
    :accepted(reference, version) => @store.on_accepted(reference, version, edit out)
    :declined(reference) => @store.on_declined(reference, edit out)
    :transfer(transfer) => @store.on_transfer(from, transfer, edit out)
    :ready(name, number) => @store.on_ready(name, Move { peer: from, number }, edit out)
    :no_room(name, number) => @store.on_no_room(name, Move { peer: from, number }, edit out)
    :commit(name, number) => @store.on_commit(name, Move { peer: from, number }, edit out)
    :need_room => @store.on_need_room(from, edit out)
    :has_room(room) => @store.on_has_room(from, room, edit out)
    :departed(node, how) => @store.on_departed(node, how, edit out)
  }
}

// Sends everything that's still unanswered again.
pub fn Node.retry(edit self, edit out: Outbox) {
  // Waiting, however long, drops no claim and expels nobody.
  claim identical(@store.results, old @store.results)
    and identical(@store.forwardings, old @store.forwardings)
    and identical(@store.departed, old @store.departed)
  claim @store.is_retiring == old @store.is_retiring
  claim @borrower.keeps_holds(old @borrower)
  claim @borrower.forgets_just_pointless(old @borrower, @store.departed)

  @borrower.forget_releases_to(@store.departed)
  @borrower.retry(edit out)
  @store.retry(edit out)
  out.drop_messages_to(@store.departed)
}

// Whether the node has no task, result or forwarding entry left. A request that one of its tasks
// made may still be unanswered, and keep it from leaving.
pub fn Node.is_drained(self) -> Bool {
  @borrower.tasks.is_empty() and @store.results.is_empty() and @store.forwardings.is_empty()
}

// Only the tasks die in a crash. Their references stay listed until the node is back to say so.
pub fn Node.restart(edit self, edit out: Outbox) {
  claim identical(@store, old @store)
  claim @borrower.tasks.is_empty() and @borrower.releases_what_went(old @borrower)
  claim @borrower.keeps_steps(old @borrower)

  running = @borrower.tasks.keys()
  for at, task in running {
    invariant every other, _ in @borrower.tasks { running[at..].has(other) }
    invariant @borrower.releases_what_went(old @borrower)

    @borrower.end_task(task, edit out) catch _ { panic("a listed task is running") }
  }
}
