// The terms that the store's claims are written in. `before` is the store as a call found it.
part of store

pub spec fn Store.entry(self, name: Text, number: Int) -> Entry? {
  kept = try @results.get(name)
  kept.ledger.entries.get(number)
}

// The result is here, and its ledger has this reference.
pub spec fn Store.lists(self, name: Text, number: Int, holder: Task) -> Bool {
  @entry(name, number)?.holder == holder
}

// Every entry is as it was, with its pin and its count of steps.
pub spec fn Store.keeps_all(self, before: Store) -> Bool {
  every name, kept in before.results {
    every number, entry in kept.ledger.entries { @entry(name, number) == entry }
  }
}

spec fn Store.keeps_all_but(self, before: Store, reference: Reference) -> Bool {
  every name, kept in before.results {
    every number, entry in kept.ledger.entries {
      @entry(name, number) == entry or (name == reference.to and number == reference.number)
    }
  }
}

spec fn Store.keeps_all_but_expelled(self, before: Store) -> Bool {
  every name, kept in before.results {
    every number, entry in kept.ledger.entries {
      @entry(name, number) == entry or @expelled.has(entry.holder.node)
    }
  }
}

// The steps that an entry takes from a request's first `count`. It skips those that it has taken
// before, and takes none if an earlier one is missing.
pub spec fn new_steps(request: Request, count: Int, entry: Entry) -> [Step] {
  start = entry.steps_taken - request.first
  if 0 <= start <= count <= request.steps.size { request.steps[start..count] } else { [] }
}

spec fn has_taken(now: Entry?, was: Entry, steps: [Step]) -> Bool {
  entry = now else return steps.has(:release)
  not steps.has(:release)
    and entry.holder == was.holder
    and entry.steps_taken == was.steps_taken + steps.size
    and entry.is_using == is_using_after(was.is_using, steps)
}

// The reference has taken just the request's new steps, or none if its result is moving.
pub spec fn Store.has_served(self, before: Store, request: Request) -> Bool {
  name = request.reference.to
  was = before.entry(name, request.reference.number) else return true
  now = @entry(name, request.reference.number)
  if before.results[name].stage is not :settled { return now == was }
  has_taken(now, was, new_steps(request, request.steps.size, was))
}

pub spec fn Store.keeps_frozen(self, name: Text, was: Kept) -> Bool {
  @results.get(name) is some(kept) and identical(kept, Kept { ..was, untold: kept.untold })
}

// The move is over, and the result is here with every entry but those of expelled nodes. It may
// only have gone if that leaves none.
pub spec fn Store.has_settled(self, name: Text, was: Kept) -> Bool {
  keeps_entries = every number, entry in was.ledger.entries {
    @entry(name, number) == if @expelled.has(entry.holder.node) { none } else { entry }
  }

  kept = @results.get(name) else return keeps_entries
  keeps_entries and kept.stage is :settled and kept.size == was.size and kept.version == was.version
}

spec fn Store.settles_just(self, before: Store, name: Text) -> Bool {
  before.results.get(name) is some(was)
    and @settles_if_at(before, name, was.stage)
    and @reuses_no_number(before)
    and @adds_no_result(before)
}

// The named result has settled if it was at this stage, and no other has changed.
spec fn Store.settles_if_at(self, before: Store, name: Text, stage: Stage) -> Bool {
  every other, was in before.results {
    if other == name and was.stage == stage {
      @has_settled(other, was)
    } else {
      @keeps_frozen(other, was)
    }
  }
}

spec fn Store.adds_no_result(self, before: Store) -> Bool {
  every name, _ in @results { before.results.has(name) }
}

spec fn Store.reuses_no_number(self, before: Store) -> Bool {
  every name, kept in @results {
    if before.results.get(name) is some(was) {
      kept.ledger.last_number >= was.ledger.last_number and every number, _ in kept.ledger.entries {
        was.ledger.entries.has(number) or number > was.ledger.last_number
      }
    }
  }
}

spec fn Store.last_move_to(self, peer: Text) -> Int { @moves_sent.get(peer) else 0 }

spec fn Store.numbers_new_moves(self, before: Store) -> Bool {
  (every peer: Text { @last_move_to(peer) >= before.last_move_to(peer) })
    and every name, kept in @results {
      if kept.stage is :leaving(move) and before.results.get(name)?.stage != kept.stage {
        before.last_move_to(move.peer) < move.number <= @last_move_to(move.peer)
      }
    }
}

spec fn Store.has_decided(self, move: Move) -> Bool {
  seen = @moves_seen.get(move.peer) else return move.number < 1
  seen.has(move.number)
}

// A new transfer that fits is kept just as it was sent. Any other adds and changes no result.
pub spec fn Store.has_taken_in(self, before: Store, from: Text, transfer: Transfer) -> Bool {
  move = Move { peer: from, number: transfer.number }
  if before.has_decided(move) or before.used + transfer.size > before.capacity {
    return identical(@results, before.results)
  }

  @results.get(transfer.name) is some(kept)
    and identical(kept.ledger, transfer.ledger)
    and kept.size == transfer.size
    and kept.version == transfer.version
    and kept.stage == :arriving(move)
    and @has_decided(move)
}

// Where this reference's requests are passed on to, for as long as its holder hasn't answered.
spec fn Store.forwards(self, name: Text, number: Int, holder: Task) -> Address? {
  forwarding = try @forwardings.get(name)
  if forwarding.untold.get(number) == holder { forwarding.to } else { none }
}

pub spec fn Store.has_handed_over(self, name: Text, was: Kept, peer: Text) -> Bool {
  not @results.has(name) and every number, entry in was.ledger.entries {
    @expelled.has(entry.holder.node)
      or (@forwards(name, number, entry.holder) is some(to)
        and to.node == peer
        and to.version == was.version + 1)
  }
}

// The reference whose holder won't ask here again, if the message says that. Accepting an older
// address doesn't.
pub spec fn Store.answered(self, message: Message) -> Reference? {
  match message {
    :accepted(reference, version) => {
      forwarding = try @forwardings.get(reference.to)
      if version >= forwarding.to.version { reference } else { none }
    }
    :declined(reference) => reference
    else => none
  }
}

// Forwarding has ended for the reference that answered. It goes on for each other one, unless that
// one's node is expelled or its result is back.
pub spec fn Store.keeps_forwarding(self, before: Store, answered: Reference?) -> Bool {
  every name, was in before.forwardings {
    every number, holder in was.untold {
      to = @forwards(name, number, holder)
      if answered == Reference { to: name, number } {
        to is none
      } else {
        to == was.to or @expelled.has(holder.node) or @results.has(name)
      }
    }
  }
}

pub spec fn Store.has_passed_on(self, request: Request, out: Outbox) -> Bool {
  forwarding = @forwardings.get(request.reference.to) else return true
  out.messages.last() == (forwarding.to.node, :request(request))
}

spec fn Store.is_home_of(self, name: Text) -> Bool { @results.get(name)?.stage == :settled }

spec fn Store.may_say(self, to: Text, message: Message) -> Bool {
  match message {
    :request(request) => @forwardings.get(request.reference.to)?.to.node == to
    :confirmed(reference, steps_taken) => @is_home_of(reference.to)
      and @entry(reference.to, reference.number)?.steps_taken == steps_taken
    :closed(reference, _) => if @is_home_of(reference.to) {
      @entry(reference.to, reference.number) is none
    } else {
      not @results.has(reference.to) and not @forwardings.has(reference.to)
    }
    :grant(reference, name, home) => @may_grant(reference, Task { name, node: to }, home)
    :transfer(transfer) => @results.get(transfer.name) is some(kept)
      and kept.stage == :leaving(Move { peer: to, number: transfer.number })
      and identical(transfer.ledger, kept.ledger)
      and transfer.size == kept.size
      and transfer.version == kept.version + 1
    :ready(name, number) => @results.get(name)?.stage == :arriving(Move { peer: to, number })
    :no_room(name, number) => @results.get(name)?.stage != :arriving(Move { peer: to, number })
      and @has_decided(Move { peer: to, number })
    :commit(name, number) => @results.get(name)?.stage != :leaving(Move { peer: to, number })
    :has_room(megabytes) => megabytes == @capacity - @used
    :accepted(_, _) | :declined(_) | :need_room | :expelled(_) => false
  }
}

spec fn Store.may_grant(self, reference: Reference, holder: Task, home: Address) -> Bool {
  as_home = @results.get(reference.to) is some(kept)
    and kept.stage is :settled
    and @lists(reference.to, reference.number, holder)
    and home == Address { node: @node, version: kept.version }
  as_former_home = @forwardings.get(reference.to) is some(forwarding)
    and forwarding.untold.get(reference.number) == holder
    and home == forwarding.to
  as_home or as_former_home
}
