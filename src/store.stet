// A node's rules for the results that it's home to. store_room has how it finds room for them.
part store_room, store_rules

import fnv
import random
import ./candidates { Candidate, Candidates }
import ./ledger { Departure, Entry, Ledger, NodeName, Step, Task, is_using_after }
import ./protocol {
  Address, Event, Megabytes, Message, Outbox, Reference, Refusal, Request, ResultName, Transfer,
}
import ./seen { Seen }

pub data Move { peer: NodeName, number: Int }

// During a move there are two copies of the ledger, so neither may change. Messages about it are
// ignored until it's at rest again, and their senders retry.
pub type Stage = at_rest | leaving(Move) | arriving(Move)

pub data Kept {
  size: Megabytes,
  ledger: Ledger,
  version: Int = 0,
  stage: Stage = :at_rest,
  untold: Set<Int> = Set(),  // The references whose nodes haven't accepted this address yet.
}

// What a former home keeps, until everyone who might still ask here knows better.
pub data Forwarding { to: Address, untold: Map<Int, Task> }

fn Forwarding.awaits(self, node: Str) -> Bool { @untold.any((_, holder) => holder.node == node) }

pub type Store {
  pub readonly node: NodeName,
  pub readonly capacity: Megabytes,
  pub readonly used: Int = 0,
  pub readonly results: Map<ResultName, Kept> = Map(),
  pub readonly forwardings: Map<ResultName, Forwarding> = Map(),
  pub readonly departed: Map<NodeName, Departure> = Map(),  // As far as it has heard.
  pub readonly is_retiring: Bool = false,
  candidates: Candidates = Candidates(),
  fallbacks: Fallbacks = Fallbacks(),
  leaving: Int = 0,             // How much of `used` is on its way out.
  room_asked_for: Int? = none,  // A retiring node takes no smaller offer. See `heeds_offer`.
  moves_sent: Map<NodeName, Int> = Map(),
  moves_seen: Map<NodeName, Seen> = Map(),
  waiting: Set<ResultName> = Set(),  // Every result that waits for an answer, so a retry is quick.
}
  // A result that's pinned is never on its way out.
  claim every _, kept in @results {
    if kept.stage is :leaving(_) {
      every _, entry in kept.ledger.entries { not entry.is_using }
    }
  }

  claim @used == @results.values().sum(kept => kept.size)
  claim @leaving
    == @results.values().sum(kept => if kept.stage is :leaving(_) { kept.size } else { 0 })
  claim every name, _ in @forwardings { not @results.has(name) }

  // The candidates for a move are just the results that are neither in use nor moving.
  claim every candidate: Candidate {
    @candidates.has(candidate)
      == (@results.get(candidate.name) is some(kept)
        and kept.size == candidate.size
        and kept.can_move())
  }

  // Only a request, a decline, a hand-over or a departure changes a reference or its pin.
  claim every pub method except [on_request, on_declined, on_ready] {
    @keeps_all_but_departed(old self)
  }
  claim every pub method except [on_departed] { identical(@departed, old @departed) }

  // Only the script starts a retirement, or calls it off.
  claim every pub method except [retire, resume] { @is_retiring == old @is_retiring }

  // Only the end of a move touches a moving result.
  claim every pub method except [on_ready, on_no_room, on_commit, on_departed] {
    every name, kept in old @results { kept.stage is :at_rest or @keeps_frozen(name, kept) }
  }

  // An old message can't pass for a new one. The numbers of moves only go up, no decision on a
  // move is forgotten, and an address keeps its version.
  claim every pub method { @numbers_new_moves(old self) }
  claim every pub method { @remembers_moves(old self) }
  claim every pub method { @keeps_versions(old self) }

  // A reference that has gone doesn't come back, and nor does a result.
  claim every pub method { @reuses_no_number(old self) }
  claim every pub method except [create, on_transfer] { @adds_no_result(old self) }

  // Requests are forwarded until the borrower answers or departs, or the result comes back.
  claim every pub method except [on_accepted, on_declined] { @keeps_forwarding(old self, none) }

  // A result is freed as its last reference goes, and a forwarding entry as its last borrower does.
  claim every pub method {
    @keeps_nothing_unneeded() or not (old self).keeps_nothing_unneeded()
  }

  // Whatever waits for an answer is on the list that a retry goes through.
  claim every pub method { @overlooks_no_more(old self) }

pub fn Store.new(node: Str, capacity: Megabytes) -> Store {
  claim result.keeps_nothing_unneeded() and every name: Text { not result.is_overlooked(name) }

  Store { node, capacity }
}

// Every message goes through here, so that each has to be proved true of this node.
fn Store.send(self, to: Str, take message: Message, edit out: Outbox) {
  proved require @may_say(to, message)

  out.send(to, message)
}

// A name must never be used for a second result.
pub fn Store.create(edit self, name: Str, size: Megabytes, creator: Str, edit out: Outbox) {
  require not @results.has(name) and not @forwardings.has(name)
  claim @keeps_all(old self)

  @results[name] = Kept { size, ledger: Ledger(Task { name: creator, node: @node }) }
  @candidates.update(name, size, can_move: true)
  @used += size
  out.log(:created(name, size, creator))
  if @used - size <= @capacity < @used {
    out.log(:overfull(@used - @capacity))
    out.ask_for_room()
  }
}

pub fn Store.on_request(edit self, request: Request, edit out: Outbox) {
  claim @used <= old @used
  claim @keeps_all_but(old self, request.reference)
  claim @has_served(old self, request)
  claim @lists_loans(old self, request, request.steps.size)
  claim @ignores_if_unlisted(old self, request.reference)
  claim (old self).has_passed_on(request, out)

  reference = request.reference
  kept = @results.get(reference.to) else {
    match @forwardings.get(reference.to) {
      some(forwarding) => @send(forwarding.to.node, :request(request), edit out)
      none => @send(request.origin, :closed(reference, request.asked), edit out)
    }

    return
  }

  if kept.stage is not :at_rest { return }
  if not kept.ledger.entries.has(reference.number) and request.steps.has(:release) {
    out.log(:repeat_ignored(reference))
  }

  @take_steps(request, edit out)
  answer: Message = match @results[reference.to].ledger.entries.get(reference.number) {
    some(entry) => :confirmed(reference, entry.steps_taken)
    none => :closed(reference, request.asked)
  }

  @send(request.origin, answer, edit out)
  @free_if_unheld(reference.to, edit out)
}

fn Store.take_steps(edit self, request: Request, edit out: Outbox) {
  proved require @is_home_of(request.reference.to)
  claim @edits_just(old self, request.reference)
  claim @has_served(old self, request) and @lists_loans(old self, request, request.steps.size)
  claim @ignores_if_unlisted(old self, request.reference)
  claim before Outbox.send(_, _, said) { said is not :request(_) | :declined(_) }

  reference = request.reference
  for offset, step in request.steps {
    invariant @edits_just(old self, reference)
    invariant @lists_loans(old self, request, offset)
    invariant @ignores_if_unlisted(old self, reference)
    invariant if (old self).entry(reference.to, reference.number) is some(was) {
      has_taken(@entry(reference.to, reference.number), was, new_steps(request, offset, was))
    }

    spec before = self
    @take_step(reference, request.first + offset, step, edit out)
    proof edits_add_up(old self, before, self, reference)
    prove every borrower: Task {
      if before.lists_new(old self, reference.to, borrower)
          and (old self).entry(reference.to, reference.number) is not none {
        @lists_new(old self, reference.to, borrower)
      }
    }

    prove if (old self).entry(reference.to, reference.number) is some(was) {
      new_steps(request, offset + 1, was)
        == if 0 <= was.steps_taken - request.first <= offset {
          new_steps(request, offset, was) + [step]
        } else {
          []
        }
    }
  }
}

fn Store.take_step(edit self, reference: Reference, position: Int, step: Step, edit out: Outbox) {
  proved require @is_home_of(reference.to)
  claim @edits_just(old self, reference)
  claim @ignores_if_unlisted(old self, reference)
  claim if (old self).entry(reference.to, reference.number) is some(was)
      and was.steps_taken == position {
    has_taken(@entry(reference.to, reference.number), was, [step])
  } else {
    @entry(reference.to, reference.number) == (old self).entry(reference.to, reference.number)
  }

  claim if step is :lend(borrower)
      and (old self).entry(reference.to, reference.number)?.steps_taken == position {
    @departed.has(borrower.node) or @lists_new(old self, reference.to, borrower)
  }

  claim before Outbox.send(_, _, said) { said is not :request(_) | :declined(_) }

  edit kept = @results[reference.to]
  entry = kept.ledger.entries.get(reference.number) else return
  holder = entry.holder.name
  if not kept.ledger.apply(reference.number, position, step) { return }
  @candidates.update(reference.to, kept.size, kept.can_move())
  out.log(:recorded(reference, holder, step))
  match step {
    :lend(borrower) if @departed.has(borrower.node) => {
      loan = Reference { to: reference.to, number: kept.ledger.last_number }
      _ = kept.ledger.cancel(loan.number)
      out.log(removal(loan, Entry { holder: borrower }, @departed[borrower.node]))
    }
    :lend(_) => {
      loan = Reference { to: reference.to, number: kept.ledger.last_number }
      kept.untold.add(loan.number)
      @waiting.add(loan.to)
      @send_grant(loan, edit out)
    }
    :release => kept.untold.swap_remove(reference.number)
    :begin_use | :end_use => {}
  }
}

// Only a write-off has the simulator look for cancelled loans. An overdue node may leave with loans
// unrecorded too, but only if their borrowers have ended or been expelled, so nobody misses them.
fn removal(reference: Reference, entry: Entry, how: Departure) -> Event {
  match how {
    :expelled => :written_off(reference, entry.holder, entry.steps_taken)
    :retired => :taken_back(reference, entry.holder)
  }
}

fn Store.send_grant(self, reference: Reference, edit out: Outbox) {
  proved require @is_home_of(reference.to)

  kept = @results[reference.to]
  holder = kept.ledger.entries[reference.number].holder
  home = Address { node: @node, version: kept.version }
  @send(holder.node, :grant(reference, holder.name, home), edit out)
}

pub fn Store.on_accepted(edit self, reference: Reference, version: Int, edit out: Outbox) {
  claim @keeps_all(old self)
  claim @keeps_forwarding(old self, (old self).answered(:accepted(reference, version)))

  if edit @results.get(reference.to) is some(kept) {
    if version >= kept.version { kept.untold.swap_remove(reference.number) }
  } else if @forwardings.get(reference.to) is some(forwarding)
      and version >= forwarding.to.version {
    @stop_forwarding_for(reference, edit out)
  }
}

pub fn Store.on_declined(edit self, reference: Reference, edit out: Outbox) {
  claim @keeps_forwarding(old self, reference)
  claim @has_taken_back(old self, reference)
  claim @used <= old @used
  claim @keeps_all_but(old self, reference)

  @stop_forwarding_for(reference, edit out)
  edit kept = @results.get(reference.to) else return
  if kept.stage is not :at_rest { return }
  entry = kept.ledger.cancel(reference.number) else return
  kept.untold.swap_remove(reference.number)
  @candidates.update(reference.to, kept.size, kept.can_move())
  out.log(:taken_back(reference, entry.holder))
  @free_if_unheld(reference.to, edit out)
}

fn Store.stop_forwarding_for(edit self, reference: Reference, edit out: Outbox) {
  edit forwarding = @forwardings.get(reference.to) else return
  forwarding.untold.swap_remove(reference.number)
  @clear_if_unneeded(reference.to, edit out)
}

fn Store.stop_forwarding_for_departed(edit self, name: Str, edit out: Outbox) {
  @forwardings[name].untold.retain((_, holder) => not @departed.has(holder.node))
  @clear_if_unneeded(name, edit out)
}

fn Store.stop_forwarding_for_tasks_on(edit self, node: Str, edit out: Outbox) {
  claim identical(self, Store { ..old self, forwardings: @forwardings })
  claim @keeps_forwarding(old self, none) and @overlooks_no_more(old self)
  claim every name, forwarding in @forwardings {
    @needs_forwarding(forwarding)
      or (identical((old @forwardings).get(name), forwarding) and not forwarding.awaits(node))
  }

  names = @forwardings.filter_map((name, forwarding) => if forwarding.awaits(node) {
    copy name
  } else {
    none
  })

  for at, name in names {
    invariant @keeps_forwarding(old self, none) and @overlooks_no_more(old self)
    invariant every other, forwarding in @forwardings {
      names[at..].has(other)
        or @needs_forwarding(forwarding)
        or (identical((old @forwardings).get(other), forwarding) and not forwarding.awaits(node))
    }

    @stop_forwarding_for_departed(name, edit out)
  }
}

fn Store.clear_if_unneeded(edit self, name: Str, edit out: Outbox) {
  if not @forwardings[name].untold.is_empty() { return }
  @forwardings.swap_remove(name)
  out.log(:forwarding_cleared(name))
}

fn Store.free_if_unheld(edit self, name: Str, edit out: Outbox) {
  proved require @is_home_of(name)
  claim @changes_just(old self, name)
  claim if (old @results).get(name) is some(kept) {
    if kept.ledger.entries.is_empty() {
      not @results.has(name)
    } else {
      @leaves_alone(old self, name)
    }
  }

  claim @keeps_all(old self)

  kept = @results[name]
  if not kept.ledger.entries.is_empty() { return }
  out.log(:freed(name, kept.size))
  @candidates.update(name, kept.size, can_move: false)
  @used -= kept.size
  @results.swap_remove(name)
}

pub fn Store.move(edit self, name: Str, to: Str, edit out: Outbox) {
  require @results.has(name)
  claim @keeps_all(old self)

  @check_move(name, to)
  @begin_move(name, to, edit out)
}

pub fn Store.check_move(self, name: Str, to: Str) {
  if @results[name].stage is not :at_rest { fail Refusal.already_moving(name) }
  if @results[name].ledger.is_in_use() { fail Refusal.in_use(name) }
  if to == @node { fail Refusal.already_there(name, to) }
  if @departed.get(to) is some(how) { fail Refusal.departed(to, how) }
}

fn Kept.can_move(self) -> Bool { @stage is :at_rest and not @ledger.is_in_use() }

// The other node of its move, if it's moving.
pub fn Kept.peer(self) -> Str? {
  match @stage {
    :at_rest => none
    :leaving(move) | :arriving(move) => move.peer
  }
}

fn Kept.involves(self, node: Str) -> Bool {
  @peer() == node or @ledger.entries.any((_, entry) => entry.holder.node == node)
}

fn Store.begin_move(edit self, name: Str, to: Str, edit out: Outbox) {
  proved require @results.get(name) is some(kept) and kept.can_move()
  claim @leaving == old @leaving + (old @results)[name].size
  claim @keeps_all(old self)

  @moves_sent.get_or_insert(to, 0) += 1
  edit kept = @results[name]
  kept.stage = :leaving(Move { peer: to, number: @moves_sent[to] })
  @leaving += kept.size
  @candidates.update(name, kept.size, can_move: false)
  out.log(:move_begun(name, to))
  @start_waiting(name, edit out)
}

pub fn Store.on_transfer(edit self, from: Str, transfer: Transfer, edit out: Outbox) {
  proved require not @departed.has(from)
  claim @keeps_all(old self)
  claim @used <= max(old @used, @capacity)
  claim @has_taken_in(old self, from, transfer)

  name = transfer.name
  stage = Stage.arriving(Move { peer: from, number: transfer.number })

  // Each move is decided once. If a late copy of one that was turned down were let in, its ledger
  // would be out of date.
  is_new = @moves_seen.get_or_insert(from, Seen()).add(transfer.number)
  if is_new and @would_take(transfer.size) {
    if @results.has(name) { panic("a result was sent to a node that has it") }
    @results[name] = Kept {
      size: transfer.size,
      ledger: transfer.ledger,
      version: transfer.version,
      stage,
    }

    @used += transfer.size
    @waiting.add(name)
    if @forwardings.swap_remove(name) is not none { out.log(:forwarding_cleared(name)) }
  }

  // A copy that comes after the commit gets `no_room` too, and by then its sender isn't listening.
  is_ready = @results.get(name)?.stage == stage
  @send(
    from,
    if is_ready { :ready(name, transfer.number) } else { :no_room(name, transfer.number) },
    edit out,
  )
}

pub fn Store.on_ready(edit self, name: Str, move: Move, edit out: Outbox) {
  claim @used <= old @used
  claim every other, kept in old @results {
    @results.get(other) == kept or (other == name and kept.stage == :leaving(move))
  }

  claim if (old @results).get(name) is some(kept) and kept.stage == :leaving(move) {
    @has_handed_over(name, kept, move.peer)
  }

  // A live peer's move is never abandoned once it's ready, so if it's over, it was committed.
  if @results.get(name)?.stage != :leaving(move) {
    @send(move.peer, :commit(name, move.number), edit out)
    return
  }

  kept = @results[name]
  var untold = Map<Int, Task>()
  for number, entry in kept.ledger.entries {
    invariant every other, listed in kept.ledger.entries {
      _rest.has(other) or untold.get(other) == listed.holder
    }

    untold[number] = entry.holder
  }

  @forwardings[name] = Forwarding {
    to: Address { node: move.peer, version: kept.version + 1 },
    untold,
  }

  @used -= kept.size
  @leaving -= kept.size
  @results.swap_remove(name)
  @send(move.peer, :commit(name, move.number), edit out)
  out.log(:handed_over(name, move.peer))
  @stop_forwarding_for_departed(name, edit out)
  @start_waiting(name, edit out)
}

pub fn Store.on_no_room(edit self, name: Str, move: Move, edit out: Outbox) {
  claim @rests_if_at(old self, name, :leaving(move))
  claim @used <= old @used
  claim before Outbox.send(_, _, said) { said is not :request(_) | :declined(_) }

  if @results.get(name)?.stage != :leaving(move) { return }
  @abandon_move(name, move.peer, edit out)
  @ask_fallbacks(edit out)
}

pub fn Store.on_commit(edit self, name: Str, move: Move, edit out: Outbox) {
  claim @rests_if_at(old self, name, :arriving(move))
  claim @used <= old @used
  claim before Outbox.send(_, _, said) { said is not :request(_) | :declined(_) }

  if @results.get(name)?.stage == :arriving(move) { @take_over(name, move.peer, edit out) }
}

fn Store.abandon_move(edit self, name: Str, to: Str, edit out: Outbox) {
  claim @overlooks_no_more(old self)
  claim @rests_just(old self, name)
  claim @used <= old @used
  claim @keeps_all_but_departed(old self)

  // A grant has this node's own tasks repeat at once what they asked during the move.
  edit kept = @results[name]
  for number, entry in kept.ledger.entries {
    if entry.holder.node == @node { kept.untold.add(number) }
  }

  out.log(:move_abandoned(name, to, @departed.get(to)))
  @bring_to_rest(name, edit out)
}

fn Store.take_over(edit self, name: Str, from: Str, edit out: Outbox) {
  claim @overlooks_no_more(old self)
  claim @rests_just(old self, name)
  claim @used <= old @used
  claim @keeps_all_but_departed(old self)

  // The old home tells the borrowers too, but it may fall silent first.
  edit kept = @results[name]
  kept.untold = Set.of(kept.ledger.entries.keys())
  out.log(:took_over(name, from, kept.untold.size))
  @bring_to_rest(name, edit out)
}

// Ends a move, and catches up on the departures that the ledger had to ignore during it.
fn Store.bring_to_rest(edit self, name: Str, edit out: Outbox) {
  claim @overlooks_no_more(old self) and @waiting.has(name)
  claim @rests_just(old self, name)
  claim @used <= old @used
  claim @keeps_all_but_departed(old self)

  edit kept = @results[name]
  if kept.stage is :leaving(_) { @leaving -= kept.size }
  kept.stage = :at_rest
  @candidates.update(name, kept.size, kept.can_move())
  @write_off_departed(name, edit out)
  @start_waiting(name, edit out)
}

fn Store.write_off_departed(edit self, name: Str, edit out: Outbox) {
  proved require @is_home_of(name)
  claim @overlooks_no_more(old self)
  claim @rests_just(old self, name)
  claim @used <= old @used
  claim @keeps_all_but_departed(old self)

  edit kept = @results[name]
  for number, entry in kept.ledger.write_off(@departed) {
    kept.untold.swap_remove(number)
    out.log(removal(Reference { to: name, number }, entry, @departed[entry.holder.node]))
  }

  @candidates.update(name, kept.size, kept.can_move())
  prove @overlooks_no_more(old self)
    and @changes_just(old self, name)
    and @reuses_no_number(old self)
  @free_if_unheld(name, edit out)
}

pub fn Store.on_departed(edit self, node: Str, how: Departure, edit out: Outbox) {
  claim every name, kept in old @results {
    if kept.stage is :leaving(move) | :arriving(move) {
      if move.peer == node and not (old @departed).has(node) {
        @has_come_to_rest(name, kept)
      } else {
        @keeps_frozen(name, kept)
      }
    }
  }

  claim @used <= old @used
  claim before Outbox.send(_, _, said) { said is not :request(_) | :declined(_) }

  if @departed.has(node) { return }
  @departed[node] = how
  out.log(:heard_of_departure(node, how))
  @stop_forwarding_for_tasks_on(node, edit out)

  // Neither copy of a moving result has changed, so the one that's left is complete.
  names = @results.filter_map((name, kept) => if kept.involves(node) { copy name } else { none })
  for at, name in names {
    invariant @reuses_no_number(old self) and @adds_no_result(old self)
    invariant @overlooks_no_more(old self)
    invariant every other, was in old @results {
      if not names[..at].has(other)
          or (was.stage is :leaving(move) | :arriving(move) and move.peer != node) {
        @leaves_alone(old self, other)
      } else {
        @has_come_to_rest(other, was)
      }
    }

    match @results[name].stage {
      :at_rest => @write_off_departed(name, edit out)
      :leaving(move) => if move.peer == node { @abandon_move(name, node, edit out) }
      :arriving(move) => if move.peer == node { @take_over(name, node, edit out) }
    }
  }
}

fn Store.start_waiting(edit self, name: Str, edit out: Outbox) {
  @waiting.add(name)
  @send_unanswered(name, edit out)
}

fn Store.send_unanswered(self, name: Str, edit out: Outbox) {
  claim out.messages.size > old out.messages.size or not @is_unanswered(name)

  if @forwardings.get(name) is some(forwarding) {
    for number, holder in forwarding.untold {
      reference = Reference { to: name, number }
      @send(holder.node, :grant(reference, holder.name, forwarding.to), edit out)
    }
  }

  kept = @results.get(name) else return
  match kept.stage {
    :at_rest => for number in kept.untold { @send_grant(Reference { to: name, number }, edit out) }
    :leaving(move) => {
      transfer = Transfer {
        name,
        number: move.number,
        size: kept.size,
        version: kept.version + 1,
        ledger: kept.ledger,
      }

      @send(move.peer, :transfer(transfer), edit out)
    }
    :arriving(move) => @send(move.peer, :ready(name, move.number), edit out)
  }
}

pub fn Store.retry(edit self, edit out: Outbox) {
  claim identical(@results, old @results)

  @seek_room(edit out)
  for name in @waiting.keys() {
    sent_before = out.messages.size
    @send_unanswered(name, edit out)
    if out.messages.size == sent_before { @waiting.swap_remove(name) }
  }
}
