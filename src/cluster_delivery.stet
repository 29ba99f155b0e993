// Takes what a node did in its turn to the log and the network, and each arrival to its node.
part of cluster

// The sender of the news of a departure. No script can give a node this name, or cut it off.
const operator = "(operator)"

fn Cluster.dispatch(edit self, from: Str, out: Outbox) {
  claim @just_passes_messages(old self)

  for event in out.events {
    match event {
      :created(name, _, _) => @is_freed[name] = false
      :freed(name, _) => @is_freed[name] = true
      :move_begun(_, _) => @note_new_retries(from)  // It has a transfer to get through.
      :received(reference, task) =>
        @loans.note_received(reference.to, Task { name: task, node: from })
      :written_off(reference, holder, steps_taken) =>
        @note_write_off(reference, holder, steps_taken)
      else => {}
    }

    if event is not :repeat_ignored(_) { @changes += 1 }
    if @detail is not :reports { @write("{from} {event_text(event)}") }
  }

  for envelope in @envelopes(from, out) { @send(envelope) }
}

// The home never recorded the loans that it has just cancelled. But the expelled node's record of
// the reference still has them, since that node has stopped.
fn Cluster.note_write_off(edit self, reference: Reference, holder: Task, steps_taken: Int) {
  handle = @members[holder.node].node.borrower.handles.get(reference) else return
  for borrower in handle.unrecorded_borrowers(steps_taken) {
    @loans.note_cancelled(Loan { name: reference.to, lender: holder.name, borrower })
  }
}

fn Cluster.envelopes(self, from: Str, out: Outbox) -> List<Envelope> {
  var envelopes = List<Envelope>()
  for (to, message) in out.messages { envelopes.push(Envelope { from, to, message }) }
  if out.asks_for_room {
    for to in @peers(from) { envelopes.push(Envelope { from, to, message: :need_room }) }
  }

  envelopes
}

fn Cluster.peers(self, name: Str) -> List<NodeName> {
  departed = @members[name].node.store.departed
  @members.filter_map((peer, _) => if peer == name or departed.has(peer) { none } else { peer })
}

// What a node says to itself doesn't cross the network.
fn Cluster.send(edit self, envelope: Envelope) {
  claim @just_passes_messages(old self)

  if envelope.to == envelope.from {
    @hand_to_node(envelope)
  } else if not @network.send(@now, envelope) {
    @write_message(envelope, " (lost)")
  }
}

fn Cluster.send_all(edit self, envelopes: [Envelope]) {
  claim @just_passes_messages(old self)

  for envelope in envelopes { @send(envelope) }
}

fn Cluster.hand_to_node(edit self, envelope: Envelope) {
  claim @just_passes_messages(old self)

  var out = Outbox()
  @note_delivery(envelope)
  @members[envelope.to].node.receive(envelope.from, envelope.message, edit out)
  @dispatch(envelope.to, out)
}

// Takes the clock to this tick, and delivers all that arrives by then. Retries and deadlines are
// left to the caller.
fn Cluster.deliver_arrivals<E>(edit self, tick: Int, print: fn(Str) fails E) {
  claim @just_lets_nodes_leave(old self) and (fails or @now == tick)

  while @network.take_arrival(tick) is some(flight) {
    invariant @just_lets_nodes_leave(old self)

    @now = flight.arrival
    envelope = flight.envelope
    if @network.is_cut(envelope.from, envelope.to) {
      @write_message(envelope, " (the link is cut)")
    } else if @members.get(envelope.from)?.status == :expelled {
      // Otherwise a late `ready` could make the old home delete the only copy that's left.
      @write_message(envelope, " (its sender was expelled)")
    } else if @members[envelope.to].status is not :up {
      @write_message(envelope, " (nobody is there)")
    } else {
      @write_message(envelope, "")
      @hand_to_node(envelope)
    }

    if @network.next_arrival() != @now { @finish_retirements() }
    @print_log(print)
  }

  @now = tick
}

fn Cluster.write_message(edit self, envelope: Envelope, outcome: Str) {
  if @detail is :messages {
    @write("  {envelope.from} -> {envelope.to}: {message_text(envelope.message)}{outcome}")
  }
}

// All that would be sent again if it were time to retry.
fn Cluster.unanswered(edit self) -> List<Envelope> {
  claim @just_passes_messages(old self)

  var envelopes = List<Envelope>()
  for name in @members.keys() {
    if @members[name].status is not :up { continue }
    var out = Outbox()
    @members[name].node.retry(edit out)
    envelopes.append(@unheard_news(name))
    envelopes.append(@envelopes(name, out))
  }

  envelopes
}

fn Cluster.unheard_news(self, name: Str) -> List<Envelope> {
  heard = @members[name].node.store.departed

  // A node only hears of real departures, so if it knows of as many, it knows of them all.
  if heard.size == @departure_order.size { return [] }
  @departure_order.filter_map(other => {
    if heard.has(other) { return none }
    how = @members[other].status.departure() else panic("a departed node never comes back")
    news(other, how, name)
  })
}

fn news(departed: Str, how: Departure, to: Str) -> Envelope {
  Envelope { from: operator, to, message: :departed(departed, how) }
}
