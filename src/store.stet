// A node's rules for the results that it's home to.
import ./ledger { Ledger, NodeName, Step, Task }
import ./protocol { Address, Outbox, Reference, Request, ResultName }

pub type Megabytes = u32

pub data Kept {
  size: Megabytes,
  ledger: Ledger,
  version: Int = 0,
  untold: Set<Int> = Set(),  // The references whose nodes haven't accepted this address yet.
}

pub type Store {
  pub readonly node: NodeName,
  pub readonly capacity: Megabytes,
  pub readonly used: Int = 0,
  pub readonly results: Map<ResultName, Kept> = Map(),
  waiting: Set<ResultName> = Set(),  // Every result that waits for an answer, so a retry is quick.
}

pub fn Store.new(node: Str, capacity: Megabytes) -> Store { Store { node, capacity } }

// A name must never be used for a second result.
pub fn Store.create(edit self, name: Str, size: Megabytes, creator: Str, edit out: Outbox) {
  require not @results.has(name)

  @results[name] = Kept { size, ledger: Ledger(Task { name: creator, node: @node }) }
  @used += size
  out.log(:created(name, size, creator))
}

pub fn Store.on_request(edit self, request: Request, edit out: Outbox) {
  reference = request.reference
  kept = @results.get(reference.to) else {
    out.send(request.origin, :closed(reference, request.asked))
    return
  }

  if not kept.ledger.entries.has(reference.number) and request.steps.has(:release) {
    out.log(:repeat_ignored(reference))
  }

  for offset, step in request.steps {
    @take_step(reference, request.first + offset, step, edit out)
  }

  out.send(request.origin, match @results[reference.to].ledger.entries.get(reference.number) {
    some(entry) => :confirmed(reference, entry.steps_taken)
    none => :closed(reference, request.asked)
  })

  @free_if_unheld(reference.to, edit out)
}

fn Store.take_step(edit self, reference: Reference, position: Int, step: Step, edit out: Outbox) {
  edit kept = @results[reference.to]
  entry = kept.ledger.entries.get(reference.number) else return
  holder = entry.holder.name
  if not kept.ledger.apply(reference.number, position, step) { return }
  out.log(:recorded(reference, holder, step))
  match step {
    :lend(_) => {
      loan = Reference { to: reference.to, number: kept.ledger.last_number }
      kept.untold.add(loan.number)
      @waiting.add(loan.to)
      @send_grant(loan, edit out)
    }
    :release => kept.untold.swap_remove(reference.number)
    :begin_use | :end_use => {}
  }
}

fn Store.send_grant(self, reference: Reference, edit out: Outbox) {
  kept = @results[reference.to]
  holder = kept.ledger.entries[reference.number].holder
  out.send(holder.node, :grant(reference, holder.name, Address {
    node: @node,
    version: kept.version,
  }))
}

pub fn Store.on_accepted(edit self, reference: Reference, version: Int) {
  if edit @results.get(reference.to) is some(kept) and version >= kept.version {
    kept.untold.swap_remove(reference.number)
  }
}

pub fn Store.on_declined(edit self, reference: Reference, edit out: Outbox) {
  edit kept = @results.get(reference.to) else return
  entry = kept.ledger.cancel(reference.number) else return
  kept.untold.swap_remove(reference.number)
  out.log(:taken_back(reference, entry.holder))
  @free_if_unheld(reference.to, edit out)
}

fn Store.free_if_unheld(edit self, name: Str, edit out: Outbox) {
  kept = @results[name]
  if not kept.ledger.entries.is_empty() { return }
  out.log(:freed(name, kept.size))
  @used -= kept.size
  @results.swap_remove(name)
}

pub fn Store.retry(edit self, edit out: Outbox) {
  for name in @waiting.keys() {
    sent_before = out.messages.size
    if @results.get(name) is some(kept) {
      for number in kept.untold { @send_grant(Reference { to: name, number }, edit out) }
    }

    if out.messages.size == sent_before { @waiting.swap_remove(name) }
  }
}
