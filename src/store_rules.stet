// The terms that the store's claims are written in. `before` is the store as a call found it.
part of store

pub spec fn Store.entry(self, name: Text, number: Int) -> Entry? {
  kept = try @results.get(name)
  kept.ledger.entries.get(number)
}

// The result is here, and its ledger has this reference.
pub spec fn Store.lists(self, name: Text, number: Int, holder: Task) -> Bool {
  @entry(name, number)?.holder == holder
}

// Every entry is as it was, with its pin and its count of steps.
pub spec fn Store.keeps_all(self, before: Store) -> Bool {
  every name, kept in before.results {
    every number, entry in kept.ledger.entries { @entry(name, number) == entry }
  }
}

spec fn Store.keeps_all_but(self, before: Store, reference: Reference) -> Bool {
  every name, kept in before.results {
    every number, entry in kept.ledger.entries {
      @entry(name, number) == entry or (name == reference.to and number == reference.number)
    }
  }
}

spec fn Store.keeps_all_but_departed(self, before: Store) -> Bool {
  every name, kept in before.results {
    every number, entry in kept.ledger.entries {
      @entry(name, number) == entry or @departed.has(entry.holder.node)
    }
  }
}

// The steps that an entry takes from a request's first `count`. It skips those that it has taken
// before, and takes none if an earlier one is missing.
pub spec fn new_steps(request: Request, count: Int, entry: Entry) -> [Step] {
  start = entry.steps_taken - request.first
  if 0 <= start <= count <= request.steps.size { request.steps[start..count] } else { [] }
}

spec fn has_taken(now: Entry?, was: Entry, steps: [Step]) -> Bool {
  entry = now else return steps.has(:release)
  not steps.has(:release)
    and entry.holder == was.holder
    and entry.steps_taken == was.steps_taken + steps.size
    and entry.is_using == is_using_after(was.is_using, steps)
}

// The reference has taken just the request's new steps, or none if its result is moving.
pub spec fn Store.has_served(self, before: Store, request: Request) -> Bool {
  name = request.reference.to
  was = before.entry(name, request.reference.number) else return true
  now = @entry(name, request.reference.number)
  if before.results[name].stage is not :at_rest { return now == was }
  has_taken(now, was, new_steps(request, request.steps.size, was))
}

spec fn Store.lists_new(self, before: Store, name: Text, holder: Task) -> Bool {
  @results.get(name) is some(kept)
    and before.results.get(name) is some(was)
    and any number, entry in kept.ledger.entries {
      number > was.ledger.last_number and entry.holder == holder
    }
}

// Each loan among those steps has given its borrower a new reference, unless it follows a release.
pub spec fn Store.lists_loans(self, before: Store, request: Request, count: Int) -> Bool {
  name = request.reference.to
  was = before.entry(name, request.reference.number) else return true
  steps = new_steps(request, count, was)
  every at, step in steps {
    if step is :lend(borrower) and before.is_home_of(name) and not steps[..at].has(:release) {
      @departed.has(borrower.node) or @lists_new(before, name, borrower)
    }
  }
}

// If this reference wasn't listed, no ledger has gained, lost or changed an entry.
pub spec fn Store.ignores_if_unlisted(self, before: Store, reference: Reference) -> Bool {
  before.entry(reference.to, reference.number) is not none
    or every name: Text, number: Int { @entry(name, number) == before.entry(name, number) }
}

pub spec fn Store.has_taken_back(self, before: Store, reference: Reference) -> Bool {
  not before.is_home_of(reference.to) or @entry(reference.to, reference.number) is none
}

pub spec fn Store.keeps_frozen(self, name: Text, was: Kept) -> Bool {
  @results.get(name) is some(kept) and identical(kept, Kept { ..was, untold: kept.untold })
}

// The move is over, and the result is here with every entry but those of departed nodes. It has
// been freed just if that leaves none.
pub spec fn Store.has_come_to_rest(self, name: Text, was: Kept) -> Bool {
  keeps_entries = every number, entry in was.ledger.entries {
    @entry(name, number) == if @departed.has(entry.holder.node) { none } else { entry }
  }

  kept = @results.get(name) else return keeps_entries
  keeps_entries
    and kept.stage is :at_rest
    and kept.size == was.size
    and kept.version == was.version
    and @needs_result(kept)
}

spec fn Store.leaves_alone(self, before: Store, name: Text) -> Bool {
  identical(@results.get(name), before.results.get(name))
}

spec fn Store.changes_just(self, before: Store, name: Text) -> Bool {
  every other: Text { other == name or @leaves_alone(before, other) }
}

// What any step of this reference leaves true.
spec fn Store.edits_just(self, before: Store, reference: Reference) -> Bool {
  @is_home_of(reference.to)
    and @changes_just(before, reference.to)
    and @keeps_all_but(before, reference)
    and @reuses_no_number(before)
    and @overlooks_no_more(before)
    and @adds_no_departed(before, reference.to)
}

proof fn edits_add_up(first: Store, second: Store, third: Store, reference: Reference) {
  require second.edits_just(first, reference), third.edits_just(second, reference)
  require identical(third.departed, second.departed)
  claim third.edits_just(first, reference)
}

spec fn Store.rests_just(self, before: Store, name: Text) -> Bool {
  @changes_just(before, name)
    and before.results.get(name) is some(was)
    and @has_come_to_rest(name, was)
    and @reuses_no_number(before)
}

// The named result has come to rest if it was at this stage, and no other has changed.
spec fn Store.rests_if_at(self, before: Store, name: Text, stage: Stage) -> Bool {
  every other, was in before.results {
    if other == name and was.stage == stage {
      @has_come_to_rest(other, was)
    } else {
      @keeps_frozen(other, was)
    }
  }
}

spec fn Store.adds_no_result(self, before: Store) -> Bool {
  every name, _ in @results { before.results.has(name) }
}

spec fn Store.reuses_no_number(self, before: Store) -> Bool {
  every name, kept in @results {
    if before.results.get(name) is some(was) {
      kept.ledger.last_number >= was.ledger.last_number and every number, _ in kept.ledger.entries {
        was.ledger.entries.has(number) or number > was.ledger.last_number
      }
    }
  }
}

spec fn Store.last_move_to(self, peer: Text) -> Int { @moves_sent.get(peer) else 0 }

spec fn Store.numbers_new_moves(self, before: Store) -> Bool {
  (every peer: Text { @last_move_to(peer) >= before.last_move_to(peer) })
    and every name, kept in @results {
      if kept.stage is :leaving(move) and before.results.get(name)?.stage != kept.stage {
        before.last_move_to(move.peer) < move.number <= @last_move_to(move.peer)
      }
    }
}

spec fn Store.has_decided(self, move: Move) -> Bool {
  seen = @moves_seen.get(move.peer) else return move.number < 1
  seen.has(move.number)
}

spec fn Store.remembers_moves(self, before: Store) -> Bool {
  every move: Move { @has_decided(move) or not before.has_decided(move) }
}

spec fn Store.keeps_versions(self, before: Store) -> Bool {
  every name, kept in @results {
    if before.results.get(name) is some(was) { kept.version == was.version }
  }
}

// A new transfer that fits is kept just as it was sent, unless the node is retiring. Any other adds
// and changes no result.
pub spec fn Store.has_taken_in(self, before: Store, from: Text, transfer: Transfer) -> Bool {
  move = Move { peer: from, number: transfer.number }
  if before.is_retiring
      or before.has_decided(move)
      or before.used + transfer.size > before.capacity {
    return identical(@results, before.results)
  }

  @results.get(transfer.name) is some(kept)
    and identical(kept.ledger, transfer.ledger)
    and kept.size == transfer.size
    and kept.version == transfer.version
    and kept.stage == :arriving(move)
    and @has_decided(move)
}

// Where this reference's requests are passed on to, for as long as its holder hasn't answered.
spec fn Store.forwards(self, name: Text, number: Int, holder: Task) -> Address? {
  forwarding = try @forwardings.get(name)
  if forwarding.untold.get(number) == holder { forwarding.to } else { none }
}

pub spec fn Store.has_handed_over(self, name: Text, was: Kept, peer: Text) -> Bool {
  not @results.has(name) and every number, entry in was.ledger.entries {
    @departed.has(entry.holder.node)
      or (@forwards(name, number, entry.holder) is some(to)
        and to.node == peer
        and to.version == was.version + 1)
  }
}

// The reference whose holder won't ask here again, if the message says that. Accepting an older
// address doesn't.
pub spec fn Store.answered(self, message: Message) -> Reference? {
  match message {
    :accepted(reference, version) => {
      forwarding = try @forwardings.get(reference.to)
      if version >= forwarding.to.version { reference } else { none }
    }
    :declined(reference) => reference
    else => none
  }
}

// Forwarding has ended for the reference that answered. It goes on for each other one, unless that
// one's node has departed or its result is back.
pub spec fn Store.keeps_forwarding(self, before: Store, answered: Reference?) -> Bool {
  every name, was in before.forwardings {
    every number, holder in was.untold {
      to = @forwards(name, number, holder)
      if answered == Reference { to: name, number } {
        to is none
      } else {
        to == was.to or @departed.has(holder.node) or @results.has(name)
      }
    }
  }
}

pub spec fn Store.has_passed_on(self, request: Request, out: Outbox) -> Bool {
  forwarding = @forwardings.get(request.reference.to) else return true
  out.messages.last() == (forwarding.to.node, :request(request))
}

pub spec fn Store.keeps_nothing_unneeded(self) -> Bool {
  (every _, kept in @results { @needs_result(kept) })
    and every _, forwarding in @forwardings { @needs_forwarding(forwarding) }
}

// It has a reference or is moving, and it waits for no other node that's known to have departed.
spec fn Store.needs_result(self, kept: Kept) -> Bool {
  match kept.stage {
    :at_rest => not kept.ledger.entries.is_empty() and every _, entry in kept.ledger.entries {
      entry.holder.node == @node or not @departed.has(entry.holder.node)
    }
    :leaving(move) | :arriving(move) => not @departed.has(move.peer)
  }
}

spec fn Store.adds_no_departed(self, before: Store, name: Text) -> Bool {
  kept = @results.get(name) else return true
  every number, entry in kept.ledger.entries {
    before.lists(name, number, entry.holder) or not @departed.has(entry.holder.node)
  }
}

spec fn Store.needs_forwarding(self, forwarding: Forwarding) -> Bool {
  not forwarding.untold.is_empty()
    and every _, holder in forwarding.untold { not @departed.has(holder.node) }
}

spec fn Store.is_unanswered(self, name: Text) -> Bool {
  if @forwardings.get(name) is some(forwarding) { return not forwarding.untold.is_empty() }
  @results.get(name) is some(kept) and not (kept.stage is :at_rest and kept.untold.is_empty())
}

spec fn Store.is_overlooked(self, name: Text) -> Bool {
  @is_unanswered(name) and not @waiting.has(name)
}

spec fn Store.overlooks_no_more(self, before: Store) -> Bool {
  every name: Text { before.is_overlooked(name) or not @is_overlooked(name) }
}

spec fn Store.is_home_of(self, name: Text) -> Bool { @results.get(name)?.stage == :at_rest }

spec fn Store.may_say(self, to: Text, message: Message) -> Bool {
  match message {
    :request(request) => @forwardings.get(request.reference.to)?.to.node == to
    :confirmed(reference, steps_taken) => @is_home_of(reference.to)
      and @entry(reference.to, reference.number)?.steps_taken == steps_taken
    :closed(reference, _) => if @is_home_of(reference.to) {
      @entry(reference.to, reference.number) is none
    } else {
      not @results.has(reference.to) and not @forwardings.has(reference.to)
    }
    :grant(reference, name, home) => @may_grant(reference, Task { name, node: to }, home)
    :transfer(transfer) => @results.get(transfer.name) is some(kept)
      and kept.stage == :leaving(Move { peer: to, number: transfer.number })
      and identical(transfer.ledger, kept.ledger)
      and transfer.size == kept.size
      and transfer.version == kept.version + 1
    :ready(name, number) => @results.get(name)?.stage == :arriving(Move { peer: to, number })
    :no_room(name, number) => @results.get(name)?.stage != :arriving(Move { peer: to, number })
      and @has_decided(Move { peer: to, number })
    :commit(name, number) => @results.get(name)?.stage != :leaving(Move { peer: to, number })
    :has_room(megabytes) => not @is_retiring and megabytes == @capacity - @used
    :need_room => @is_retiring or @used > @capacity
    :accepted(_, _) | :declined(_) | :departed(_, _) => false
  }
}

spec fn Store.may_grant(self, reference: Reference, holder: Task, home: Address) -> Bool {
  as_home = @results.get(reference.to) is some(kept)
    and kept.stage is :at_rest
    and @lists(reference.to, reference.number, holder)
    and home == Address { node: @node, version: kept.version }
  as_former_home = @forwardings.get(reference.to) is some(forwarding)
    and forwarding.untold.get(reference.number) == holder
    and home == forwarding.to
  as_home or as_former_home
}
