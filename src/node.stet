// One worker. It knows only its own state and the messages that reach it, and it has no clock, so
// no amount of silence can make it give up on a borrower.
import ./borrower { Borrower }
import ./ledger { first_number }
import ./protocol { Address, Megabytes, Message, Outbox, Reference, Refusal }
import ./store { Move, Store }

pub data Node { store: Store, borrower: Borrower }

pub fn Node.new(name: Str, capacity: Megabytes) -> Node {
  Node { store: Store(name, capacity), borrower: Borrower(name) }
}

pub fn Node.create(edit self, task: Str, name: Str, size: Megabytes, edit out: Outbox) {
  reference = Reference { to: name, number: first_number }
  if not @borrower.give(task, reference, Address { node: @store.node }) {
    fail Refusal.not_running(task)
  }

  @store.create(name, size, task, edit out)
}

pub fn Node.receive(edit self, from: Str, message: Message, edit out: Outbox) {
  if @store.expelled.has(from) { return }
  match message {
    :request(request) => @store.on_request(request, edit out)
    :confirmed(reference, steps_taken) => @borrower.on_confirmed(reference, steps_taken)
    :closed(reference, asked) => @borrower.on_closed(reference, asked)
    :grant(reference, task, home) => @borrower.on_grant(from, reference, task, home, edit out)
    :accepted(reference, version) => @store.on_accepted(reference, version, edit out)
    :declined(reference) => @store.on_declined(reference, edit out)
    :transfer(transfer) => @store.on_transfer(from, transfer, edit out)
    :ready(name, number) => @store.on_ready(name, Move { peer: from, number }, edit out)
    :no_room(name, number) => @store.on_no_room(name, Move { peer: from, number }, edit out)
    :commit(name, number) => @store.on_commit(name, Move { peer: from, number }, edit out)
    :need_room => @store.on_need_room(from, edit out)
    :has_room(room) => @store.on_has_room(from, room, edit out)
    :expelled(node) => @store.on_expelled(node, edit out)
  }
}

// Sends everything that's still unanswered again.
pub fn Node.retry(edit self, edit out: Outbox) {
  @borrower.forget_releases_to(@store.expelled)
  @borrower.retry(edit out)
  @store.retry(edit out)
  out.messages.retain(((to, _)) => not @store.expelled.has(to))
}

// Only the tasks die in a crash. Their references stay listed until the node is back to say so.
pub fn Node.restart(edit self, edit out: Outbox) {
  for task in @borrower.tasks.keys() {
    @borrower.end_task(task, edit out) catch _ { panic("a listed task is running") }
  }
}
