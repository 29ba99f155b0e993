// Which retries `settle` can skip. Leaving one out must change nothing that a node does, nor when,
// nor which message an aimed fault strikes. So if in doubt, it's sent.
part of cluster

// Without faults, an offer comes this long after the `need_room`.
const ticks_to_offer = 2

// The retries to send at a tenth tick. Any more before `quiet_until` would change nothing.
data Round { envelopes: List<Envelope> = [], quiet_until: Int = 0 }

// How far a message would go as things stand, and which node would take it, if any.
data Route { hops: Int, end: NodeName? }

// A retry that would change nothing as things stand may yet meet the effects of another message, or
// of a deadline. So a round is only skipped if none of those is near.
fn Cluster.plan_round(edit self, tick: Int) -> Round {
  claim @just_passes_messages(old self)

  envelopes = @unanswered()
  span = max(ticks_to_offer, envelopes.map(envelope => @route(envelope).hops).max() else 0)
  deadline = @deadline_from(tick) else Int.max_value()
  is_busy = deadline <= tick + span
    or envelopes.any(envelope => @has_effect(envelope))
    or @network.in_flight()
      .any(flight => flight.arrival <= tick + span and @has_effect(flight.envelope))
  if is_busy { return Round { envelopes } }
  Round { quiet_until: min(deadline, @network.next_arrival() else deadline) - span }
}

fn Cluster.gets_through(self, from: Str, to: Str) -> Bool {
  @members[to].status is :up and not @network.is_cut(from, to)
}

fn Cluster.route(self, envelope: Envelope) -> Route {
  var from: Str = envelope.from, to: Str = envelope.to, hops = 1
  while @gets_through(from, to) {
    :request(request) = envelope.message else return Route { hops, end: to }
    forwarding = @members[to].node.store.forwardings.get(request.reference.to)
      else return Route { hops, end: to }
    from = to
    to = forwarding.to.node
    hops += 1
  }

  Route { hops, end: none }
}

// Whether a message or its answer would change a node or use up an aimed fault, as things stand. Of
// a retry, this must never say so wrongly, or `settle` would go on sending it.
fn Cluster.has_effect(self, envelope: Envelope) -> Bool {
  route = @route(envelope)
  crosses_network = envelope.from != envelope.to or route.hops > 1
  if crosses_network and @network.would_strike(envelope.message) { return true }
  end = route.end else return false
  store = @members[end].node.store
  if envelope.message is :need_room {
    least = if @network.is_aimed_at(:has_room) {
      some(1)
    } else {
      @members[envelope.from].node.store.smallest_useful_offer()
    }

    return not store.is_retiring and least is some(size) and size <= store.capacity - store.used
  }

  :request(request) = envelope.message else return true
  kept = store.results.get(request.reference.to)
  if kept?.stage is some(:leaving(_) | :arriving(_)) { return false }
  @gets_through(end, request.origin) or match kept?.ledger.entries.get(request.reference.number) {
    some(entry) =>
      entry.steps_taken < request.first + request.steps.size or @network.is_aimed_at(:confirmed)
    none => @network.is_aimed_at(:closed)
  }
}
