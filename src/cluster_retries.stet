// Which retries `settle` can skip. Leaving one out must change nothing that a node does, nor when,
// nor which message an aimed fault strikes. So if in doubt, it's sent.
part of cluster

// Without faults, an offer comes this long after the `need_room`.
const ticks_to_offer = 2

// The retries to send at a tenth tick. Any more before `quiet_until` would change nothing.
data Round { envelopes: List<Envelope> = [], quiet_until: Int = 0 }

// How far a message would go as things stand, and which node would take it, if any.
data Route { hops: Int, end: NodeName? }

// One node's retries, without those that are futile for the rest of this `settle`.
data Turn { node: NodeName, envelopes: List<Envelope>, asks_for_room: Bool }

// The most that a node might offer in this round.
data Offer { node: NodeName, room: Int }

// What a `settle` has learned. No node crashes or restarts during one, and no link is healed.
data Lookout {
  last_word: Int = 0,  // When the last message from a node that's down arrives.
  // The nodes whose retries are all futile, apart from `need_room`, and whom those are for.
  stuck: Map<NodeName, Set<NodeName>> = Map(),
}

fn Cluster.new_lookout(self) -> Lookout {
  var last_word = 0
  for flight in @network.in_flight() {
    if @members.get(flight.envelope.from)?.status == :down {
      last_word = max(last_word, flight.arrival)
    }
  }

  Lookout { last_word }
}

fn Cluster.current_lookout(self) -> edit Lookout {
  @lookout else panic("only `settle` skips retries")
}

// The node's retries may have changed, so a `settle` that's under way has to look at them again.
fn Cluster.note_new_retries(edit self, node: Str) {
  claim identical(self, Cluster { ..old self, lookout: @lookout })

  if edit @lookout is some(lookout) { lookout.stuck.swap_remove(node) }
}

// Call this before the message is delivered. Its node stays stuck only if the message can't add,
// change or end a retry. Most offers start no move, so `dispatch` notes the ones that do.
fn Cluster.note_delivery(edit self, envelope: Envelope) {
  claim identical(self, Cluster { ..old self, lookout: @lookout })

  awaited = @lookout?.stuck.get(envelope.to) else return
  node = @members[envelope.to].node
  stays_stuck = match envelope.message {
    :request(request) =>
      not awaited.has(request.origin) and not request.steps.any(step => step is :lend(_))
    :confirmed(reference, _) | :closed(reference, _) | :grant(reference, _, _) =>
      node.borrower.handles.get(reference)?.pending.is_empty() else true
    :accepted(_, _) | :declined(_) => not awaited.has(envelope.from)
    :transfer(_) => false
    :ready(name, _) | :no_room(name, _) | :commit(name, _) =>
      node.store.results.get(name)?.peer() is none
    :need_room | :has_room(_) => true
    :departed(other, _) => not awaited.has(other)
  }

  if not stays_stuck { @note_new_retries(envelope.to) }
}

// A retry that would change nothing as things stand may yet meet the effects of another message, or
// of a deadline. So a whole round is only skipped if none of those is near.
fn Cluster.plan_round(edit self, tick: Int) -> Round {
  claim @just_passes_messages(old self)

  turns = @take_turns()
  var span = ticks_to_offer, stirred = Set<NodeName>()
  for turn in turns {
    for envelope in turn.envelopes {
      span = max(span, @route(envelope).hops)
      @add_stirred(envelope, edit stirred)
    }
  }

  arrival = @network.next_arrival() else Int.max_value()
  if arrival <= tick + span {
    for flight in @network.in_flight() {
      if flight.arrival <= tick + span { @add_stirred(flight.envelope, edit stirred) }
    }
  }

  offers = @possible_offers(stirred)
  leavers = @possible_leavers(tick)
  deadline = @deadline_from(tick) else Int.max_value()
  var envelopes = List<Envelope>(), is_busy = deadline <= tick + span or not stirred.is_empty()
  for turn in take turns {
    envelopes.append(take turn.envelopes)
    if not turn.asks_for_room { continue }
    for to in @worth_asking(turn.node, offers, stirred, leavers) {
      envelopes.push(Envelope { from: turn.node, to, message: :need_room })
      is_busy = true
    }
  }

  if is_busy { return Round { envelopes } }
  Round { quiet_until: min(deadline, arrival) - span }
}

fn Cluster.take_turns(edit self) -> List<Turn> {
  claim @just_passes_messages(old self)

  var turns = List<Turn>()
  for node in @members.keys() {
    if @members[node].status is not :up { continue }
    var out = Outbox(), envelopes = @unheard_news(node)
    if @current_lookout().stuck.has(node) {
      @members[node].node.store.seek_room(edit out)
    } else {
      @members[node].node.retry(edit out)
      hopeful = out.messages.filter(((to, message)) => not @is_futile(node, to, message))
      if hopeful.is_empty() {
        @current_lookout().stuck[node] = Set.of(out.messages.map(sent => sent.0))
      }

      for (to, message) in take hopeful { envelopes.push(Envelope { from: node, to, message }) }
    }

    turns.push(Turn { node, envelopes, asks_for_room: out.asks_for_room })
  }

  turns
}

// Adds the nodes whose room or results this message or its answer may be about to change.
fn Cluster.add_stirred(self, envelope: Envelope, edit stirred: Set<NodeName>) {
  if not @has_effect(envelope) { return }
  stirred.add(envelope.from)
  stirred.add(envelope.to)
  if @route(envelope).end is some(end) { stirred.add(end) }
}

// What a deadline frees is too late for its own tick's round.
fn Cluster.possible_offers(self, stirred: Set<NodeName>) -> List<Offer> {
  @members.filter_map((node, member) => {
    store = member.node.store
    if member.status is not :up or store.is_retiring { return none }
    Offer { node, room: store.capacity - if stirred.has(node) { 0 } else { store.used } }
  })
}

// The nodes that meet a deadline at this tick, and those that might leave in their wake.
fn Cluster.possible_leavers(self, tick: Int) -> Set<NodeName> {
  if @deadline_from(tick) != tick { return Set() }
  Set.of(
    @retiring.keys().filter(node => @deadline(node) == tick or @members[node].node.is_drained())
  )
}

fn Cluster.worth_asking(
  self,
  asker: Str,
  offers: [Offer],
  stirred: Set<NodeName>,
  leavers: Set<NodeName>,
) -> List<NodeName> {
  if @network.is_aimed_at(:need_room) { return @peers(asker) }

  // Unlike a retiring node, a full one takes an offer for a result that has only just become idle.
  store = @members[asker].node.store
  wants_any = @network.is_aimed_at(:has_room)
    or stirred.has(asker)
    or (not store.is_retiring and not leavers.is_empty() and store.is_held_up_by(leavers))
  least = if wants_any { 1 } else { store.smallest_useful_offer() else return [] }
  offers
    .filter(
      offer => offer.room >= least and offer.node != asker and @gets_through(asker, offer.node)
    )
    .map(offer => offer.node)
}

// Whether a retry is sure to change nothing for the rest of this `settle`.
fn Cluster.is_futile(self, from: Str, to: Str, message: Message) -> Bool {
  if @network.would_strike(message) { return false }
  not @gets_through(from, to)
    or (message is :request(request) and @stays_frozen(to, request.reference.to))
}

fn Cluster.stays_frozen(self, home: Str, name: Str) -> Bool {
  kept = @members[home].node.store.results.get(name) else return false
  peer = kept.peer() else return false
  match @members[peer].status {
    :down => @current_lookout().last_word <= @now
    :up => @network.is_cut(home, peer) and not @retiring.has(peer)
    :expelled | :retired => false
  }
}

fn Cluster.gets_through(self, from: Str, to: Str) -> Bool {
  @members[to].status is :up and not @network.is_cut(from, to)
}

fn Cluster.route(self, envelope: Envelope) -> Route {
  var from: Str = envelope.from, to: Str = envelope.to, hops = 1
  while @gets_through(from, to) {
    :request(request) = envelope.message else return Route { hops, end: to }
    forwarding = @members[to].node.store.forwardings.get(request.reference.to)
      else return Route { hops, end: to }
    from = to
    to = forwarding.to.node
    hops += 1
  }

  Route { hops, end: none }
}

// Whether a message or its answer would change a node or use up an aimed fault, as things stand. Of
// a retry, this must never say so wrongly, or `settle` would go on sending it.
fn Cluster.has_effect(self, envelope: Envelope) -> Bool {
  route = @route(envelope)
  crosses_network = envelope.from != envelope.to or route.hops > 1
  if crosses_network and @network.would_strike(envelope.message) { return true }
  end = route.end else return false
  :request(request) = envelope.message else return true
  kept = @members[end].node.store.results.get(request.reference.to)
  if kept?.stage is some(:leaving(_) | :arriving(_)) { return false }
  @gets_through(end, request.origin) or match kept?.ledger.entries.get(request.reference.number) {
    some(entry) =>
      entry.steps_taken < request.first + request.steps.size or @network.is_aimed_at(:confirmed)
    none => @network.is_aimed_at(:closed)
  }
}
