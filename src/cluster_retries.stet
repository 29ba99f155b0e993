// Which retries `settle` can skip. Leaving one out must change nothing that a node does, nor when,
// nor which message an aimed fault strikes. This is why it doesn't:
//
// 1. Nodes have no clock, and during a `settle` no command runs. So no node crashes or restarts, no
//    link is cut or healed, and no fault is aimed. Only a message or a deadline changes anything.
// 2. A retry is *futile* if it can't matter for the rest of this `settle`, whatever else happens:
//    no fault is aimed at it, and it can't arrive, or is about a result that will stay frozen. It's
//    left out of every round. A node with only futile retries is *stuck*. The `Lookout` remembers
//    that, so that they aren't worked out again until something could have changed them.
// 3. Any other retry may have no *effect* as things stand, as when its answer is cut off. But
//    things could change while it's on its way, so those are never skipped one by one. The
//    `Forecast` looks at the ticks that a round would take. If no deadline falls in them, and no
//    retry or arrival has an effect, then nothing can be the first change. So the whole round is
//    skipped, and so is each later one until an arrival or a deadline is as near.
// 4. A `need_room` only matters if it leads to an offer that the asker could take, or to an aimed
//    fault. So it goes just to the peers that might make such an offer, taking the most hopeful
//    view of each node that the forecast says may change. If there's one, the round isn't skipped.
//
// So `is_futile` drops single retries for good, and `has_effect` judges whether what's left is
// worth sending now. None of this is proved. cluster.tests checks it, by comparing `settle` with
// `run`. With random faults the two do differ, since each message that's sent draws random numbers.
part of cluster

// Without faults, an offer comes this long after the `need_room`.
const ticks_to_offer = 2

// The retries to send at a tenth tick. Any more before `quiet_until` would change nothing.
data Round { envelopes: List<Envelope> = [], quiet_until: Int = 0 }

fn Cluster.plan_round(edit self, tick: Int) -> Round {
  claim @just_passes_messages(old self)

  turns = @take_turns()
  forecast = @forecast(turns, tick)
  envelopes = @round_envelopes(turns, forecast)
  may_find_room = envelopes.any(envelope => envelope.message is :need_room)
  if forecast.quiet_until is some(quiet_until) and not may_find_room {
    return Round { quiet_until }
  }

  Round { envelopes }
}

// They're in the order that `run` would send them, so that they arrive in the same order.
fn Cluster.round_envelopes(self, take turns: List<Turn>, forecast: Forecast) -> List<Envelope> {
  var envelopes = List<Envelope>()
  for turn in take turns {
    envelopes.append(take turn.envelopes)
    if not turn.asks_for_room { continue }
    for to in @worth_asking(turn.node, forecast) {
      envelopes.push(Envelope { from: turn.node, to, message: :need_room })
    }
  }

  envelopes
}

// Step 2: futile retries, and stuck nodes.

// One node's retries, without those that are futile.
data Turn { node: NodeName, envelopes: List<Envelope>, asks_for_room: Bool }

fn Cluster.take_turns(edit self) -> List<Turn> {
  claim @just_passes_messages(old self)

  var turns = List<Turn>()
  for node in @members.keys() {
    if @members[node].status is not :up { continue }
    var out = Outbox(), envelopes = @unheard_news(node)
    if @current_lookout().stuck.has(node) {
      @members[node].node.store.seek_room(edit out)
    } else {
      @members[node].node.retry(edit out)
      hopeful = out.messages.filter(((to, message)) => not @is_futile(node, to, message))
      if hopeful.is_empty() {
        @current_lookout().stuck[node] = Set.of(out.messages.map(sent => sent.0))
      }

      for (to, message) in take hopeful { envelopes.push(Envelope { from: node, to, message }) }
    }

    turns.push(Turn { node, envelopes, asks_for_room: out.asks_for_room })
  }

  turns
}

// Whether a retry is sure to change nothing for the rest of this `settle`. If in doubt, it says no.
fn Cluster.is_futile(self, from: Str, to: Str, message: Message) -> Bool {
  if @network.would_strike(message) { return false }
  not @gets_through(from, to)
    or (message is :request(request) and @stays_frozen(to, request.reference.to))
}

// The result is moving, and neither the peer's answer nor the news of its departure can end that.
fn Cluster.stays_frozen(self, home: Str, name: Str) -> Bool {
  kept = @members[home].node.store.results.get(name) else return false
  peer = kept.peer() else return false
  match @members[peer].status {
    :down => @current_lookout().last_word <= @now
    :up => @network.is_cut(home, peer) and not @is_retiring(peer)
    :expelled | :retired => false
  }
}

// What one `settle` has learned. The next command could make any of it untrue.
data Lookout {
  last_word: Int,  // When the last message from a node that's down arrives.
  // The nodes whose retries are all futile, apart from `need_room`, and whom those are for.
  stuck: Map<NodeName, Set<NodeName>> = Map(),
}

fn Cluster.new_lookout(self) -> Lookout {
  var last_word = 0
  for flight in @network.in_flight() {
    if @members.get(flight.envelope.from)?.status == :down {
      last_word = max(last_word, flight.arrival)
    }
  }

  Lookout { last_word }
}

fn Cluster.current_lookout(self) -> edit Lookout {
  @lookout else panic("only `settle` skips retries")
}

// The node's retries may have changed, so a `settle` that's under way has to look at them again.
fn Cluster.note_new_retries(edit self, node: Str) {
  claim identical(self, Cluster { ..old self, lookout: @lookout })

  if edit @lookout is some(lookout) { lookout.stuck.swap_remove(node) }
}

// Call this before the message is delivered. Its node stays stuck only if the message can't add,
// change or end a retry. Most offers start no move, so `dispatch` notes the ones that do.
fn Cluster.note_delivery(edit self, envelope: Envelope) {
  claim identical(self, Cluster { ..old self, lookout: @lookout })

  awaited = @lookout?.stuck.get(envelope.to) else return
  node = @members[envelope.to].node
  stays_stuck = match envelope.message {
    :request(request) =>
      not awaited.has(request.origin) and not request.steps.any(step => step is :lend(_))
    :confirmed(reference, _) | :closed(reference, _) | :grant(reference, _, _) =>
      node.borrower.handles.get(reference)?.pending.is_empty() else true
    :accepted(_, _) | :declined(_) => not awaited.has(envelope.from)
    :transfer(_) => false
    :ready(name, _) | :no_room(name, _) | :commit(name, _) =>
      node.store.results.get(name)?.peer() is none
    :need_room | :has_room(_) => true
    :departed(other, _) => not awaited.has(other)
  }

  if not stays_stuck { @note_new_retries(envelope.to) }
}

// Step 3: what may change while a round is on its way.

data Forecast {
  stirred: Set<NodeName>,  // The nodes that a message may change.
  leavers: Set<NodeName>,  // The nodes that may leave in the round's own tick.
  offers: List<Offer>,
  quiet_until: Int?,  // If nothing may change, the first tick whose round could meet a change.
}

fn Cluster.forecast(self, turns: [Turn], tick: Int) -> Forecast {
  duration = @round_duration(turns)
  stirred = @stirred_nodes(turns, tick + duration)
  arrival = @network.next_arrival() else Int.max_value()
  deadline = @deadline_from(tick) else Int.max_value()
  is_quiet = stirred.is_empty() and deadline > tick + duration
  Forecast {
    offers: @possible_offers(stirred),
    stirred,
    leavers: @possible_leavers(tick),
    quiet_until: if is_quiet { min(deadline, arrival) - duration } else { none },
  }
}

// How many ticks it takes until the last retry, or the last offer, has arrived.
fn Cluster.round_duration(self, turns: [Turn]) -> Int {
  var ticks = ticks_to_offer
  for turn in turns {
    for envelope in turn.envelopes { ticks = max(ticks, @route(envelope).hops) }
  }

  ticks
}

// The nodes that may be changed by these retries, or by a message that arrives by the tick `end`.
fn Cluster.stirred_nodes(self, turns: [Turn], end: Int) -> Set<NodeName> {
  var stirred = Set<NodeName>()
  for turn in turns {
    for envelope in turn.envelopes { @add_stirred(envelope, edit stirred) }
  }

  // Thousands of slow messages may be in flight, so it only goes through them if one is near.
  if @network.next_arrival() is some(arrival) and arrival <= end {
    for flight in @network.in_flight() {
      if flight.arrival <= end { @add_stirred(flight.envelope, edit stirred) }
    }
  }

  stirred
}

// Adds the nodes whose room or results this message or its answer may be about to change.
fn Cluster.add_stirred(self, envelope: Envelope, edit stirred: Set<NodeName>) {
  if not @has_effect(envelope) { return }
  stirred.add(envelope.from)
  stirred.add(envelope.to)
  if @route(envelope).end is some(end) { stirred.add(end) }
}

// Whether a message or its answer would change a node or use up an aimed fault, as things stand.
// Unlike `is_futile`, it has no safe answer for a retry. A wrong no skips a round that matters, and
// a wrong yes has `settle` send that retry again and again.
fn Cluster.has_effect(self, envelope: Envelope) -> Bool {
  route = @route(envelope)
  crosses_network = envelope.from != envelope.to or route.hops > 1
  if crosses_network and @network.would_strike(envelope.message) { return true }
  end = route.end else return false
  :request(request) = envelope.message else return true
  kept = @members[end].node.store.results.get(request.reference.to)
  if kept?.stage is some(:leaving(_) | :arriving(_)) { return false }
  @gets_through(end, request.origin) or match kept?.ledger.entries.get(request.reference.number) {
    some(entry) =>
      entry.steps_taken < request.first + request.steps.size or @network.is_aimed_at(:confirmed)
    none => @network.is_aimed_at(:closed)
  }
}

// How far a message would go as things stand, and which node would take it, if any.
data Route { hops: Int, end: NodeName? }

fn Cluster.gets_through(self, from: Str, to: Str) -> Bool {
  @members[to].status is :up and not @network.is_cut(from, to)
}

fn Cluster.route(self, envelope: Envelope) -> Route {
  var from: Str = envelope.from, to: Str = envelope.to, hops = 1
  while @gets_through(from, to) {
    :request(request) = envelope.message else return Route { hops, end: to }
    forwarding = @members[to].node.store.forwardings.get(request.reference.to)
      else return Route { hops, end: to }
    from = to
    to = forwarding.to.node
    hops += 1
  }

  Route { hops, end: none }
}

// Step 4: whom to ask for room.

// The most that a node might offer in this round.
data Offer { node: NodeName, room: Int }

// A stirred node might free all that it has. What a deadline frees is too late for its own tick's
// round.
fn Cluster.possible_offers(self, stirred: Set<NodeName>) -> List<Offer> {
  @members.filter_map((node, member) => {
    store = member.node.store
    if member.status is not :up or store.is_retiring { return none }
    Offer { node, room: store.capacity - if stirred.has(node) { 0 } else { store.used } }
  })
}

// The nodes that meet a deadline at this tick, and those that might leave in their wake.
fn Cluster.possible_leavers(self, tick: Int) -> Set<NodeName> {
  if @deadline_from(tick) != tick { return Set() }
  Set.of(
    @retirements.keys().filter(node => @deadline(node) == tick or @members[node].node.is_drained())
  )
}

fn Cluster.worth_asking(self, asker: Str, forecast: Forecast) -> List<NodeName> {
  if @network.is_aimed_at(:need_room) { return @peers(asker) }
  least = @least_offer_that_matters(asker, forecast) else return []
  forecast.offers
    .filter(
      offer => offer.room >= least and offer.node != asker and @gets_through(asker, offer.node)
    )
    .map(offer => offer.node)
}

// Any offer matters if a fault is aimed at it, or the asker's results may change before it comes.
fn Cluster.least_offer_that_matters(self, asker: Str, forecast: Forecast) -> Int? {
  if @network.is_aimed_at(:has_room) or forecast.stirred.has(asker) { return 1 }

  // Unlike a retiring node, a full one takes an offer for a result that has only just become idle.
  store = @members[asker].node.store
  leavers = forecast.leavers
  if not store.is_retiring and not leavers.is_empty() and store.is_held_up_by(leavers) { return 1 }
  store.smallest_useful_offer()
}
