// The simulator: nodes, a network between them and a clock. It sees everything, but it decides
// nothing about a result. That's all up to the nodes.
part cluster_leaving, cluster_retries, cluster_rules

import ./borrower { Handle }
import ./ledger { Departure, NodeName, Task }
import ./loans { Loan, Loans }
import ./network { Network, Ticks, Weather }
import ./node { Node }
import ./protocol { Envelope, Megabytes, Message, Outbox, Reference, Refusal, ResultName }
import ./script { Action }
import ./wording { event_text, message_text }

const retry_interval = 10

// The sender of the news of a departure. No script can give a node this name, or cut it off.
const operator = "(operator)"

pub type Status = up | down | expelled | retired

pub fn Status.has_departed(self) -> Bool { self is :expelled | :retired }

pub data Member { node: Node, status: Status = :up }
pub type Detail = reports | events | messages

pub fn Member.is_retiring(self) -> Bool { @node.store.is_retiring and not @status.has_departed() }

data Retirement {
  deadline: Int?,
  has_stopped_waiting: Bool = false,
  awaited: List<Reference> = [],  // The references whose requests were last seen to hold it up.
}

// Whether `settle` retries at every tenth tick, as `run` does, or only once nothing is in flight.
// Under a long random delay, timely retries would pile up by the million.
type Pace = timely | patient

pub type Cluster {
  pub network: Network,
  pub readonly now: Int = 0,
  pub readonly members: Map<NodeName, Member> = Map(),
  pub readonly is_freed: Map<ResultName, Bool> = Map(),  // Every result, in the order of creation.
  pub readonly loans: Loans = Loans(),
  departed: Map<NodeName, Departure> = Map(),
  retiring: Map<NodeName, Retirement> = Map(),
  lookout: Lookout = Lookout {},
  changes: Int = 0,  // How many events have changed a node's state.
  detail: Detail,
  log: List<Text> = [],
}

pub fn Cluster.new(seed: Int, detail: Detail) -> Cluster {
  claim result.is_punctual()

  Cluster { network: Network(seed), detail }
}

// `run` and `settle` call this before the clock moves on, since their logs can be of any length.
pub fn Cluster.print_log<E>(edit self, print: fn(Str) fails E) {
  claim identical(self, Cluster { ..old self, log: @log })

  for line in replace(edit @log, []) { print(line) }
}

pub fn Cluster.add_node(edit self, name: Str, capacity: Megabytes) {
  require not @members.has(name)
  claim @disturbs_no_task(old self)

  @members[name] = Member { node: Node(name, capacity) }
}

fn Cluster.check_present(self, name: Str) {
  if @departed.get(name) is some(how) { fail Refusal.departed(name, how) }
}

fn Cluster.check_up(self, name: Str) {
  @check_present(name)
  if @members[name].status is :down { fail Refusal.down(name) }
}

pub fn Cluster.is_live(self, task: Task) -> Bool {
  member = @members[task.node]
  member.status is :up and member.node.borrower.tasks.has(task.name)
}

pub fn Cluster.act(edit self, task: Task, action: Action) {
  claim @is_punctual() or not (old self).is_punctual()
  claim every node: Text, other: Text {
    if (old self).has_task(node, other) and not @has_task(node, other) {
      action is :finish and task.name == other and task.node == node
    }
  }

  @check_up(task.node)
  var out = Outbox()
  edit node = @members[task.node].node
  match action {
    :start if node.store.is_retiring => fail Refusal.retiring(task.node)
    :start => node.borrower.start_task(task.name)
    :create(name, size) => node.create(task.name, name, size, edit out)
    :lend(name, to) => {
      node.borrower.lend(task.name, name, to, edit out)
      @loans.note_made(name, to)
    }
    :use(name) => node.borrower.begin_use(task.name, name, edit out)
    :done(name) => node.borrower.end_use(task.name, name, edit out)
    :drop(name) => node.borrower.drop(task.name, name, edit out)
    :finish => node.borrower.end_task(task.name, edit out)
  }

  @dispatch(task.node, out)
  prove @is_punctual() or not (old self).is_punctual()
  if action is :finish { @finish_retirements() }
}

// During a move this is the old home, for as long as it has its copy.
pub fn Cluster.home_of(self, name: Str) -> NodeName? {
  claim match result {
    some(home) => @members.get(home) is some(member) and member.has_copy(name)
    none => every _, member in @members { not member.has_copy(name) }
  }

  var found: NodeName? = none
  for node_name, member in @members {
    kept = member.node.store.results.get(name) else continue
    if member.status is :expelled { continue }
    if found is none or kept.stage is :leaving(_) { found = node_name }
  }

  found
}

pub fn Cluster.move(edit self, name: Str, to: Str) {
  claim @disturbs_no_task(old self)

  home = @home_of(name) else fail Refusal.nowhere(name)
  @check_up(home)
  @members[home].node.store.check_move(name, to)
  if @members[to].is_retiring() { fail Refusal.retiring(to) }
  if @members[to].status is :retired { fail Refusal.departed(to, :retired) }
  var out = Outbox()
  @members[home].node.store.move(name, to, edit out)
  @dispatch(home, out)
}

pub fn Cluster.crash(edit self, name: Str) {
  claim @disturbs_no_task(old self)

  @check_up(name)
  @members[name].status = :down
}

pub fn Cluster.restart(edit self, name: Str) {
  claim @is_punctual() or not (old self).is_punctual()
  claim every node: Text, task: Text {
    if (old self).is_punctual() and node != name {
      @has_task(node, task) == (old self).has_task(node, task)
    }
  }

  @check_present(name)
  edit member = @members[name]
  var out = Outbox()
  member.status = :up
  member.node.restart(edit out)
  @dispatch(name, out)
  @meet_deadlines()
  @finish_retirements()
}

pub fn Cluster.expel(edit self, name: Str) {
  claim @disturbs_no_task(old self)

  @check_present(name)
  @remove(name, :expelled)
  @finish_retirements()
}

pub fn Cluster.retire(edit self, name: Str, ticks: Ticks?) {
  require ticks != 0
  claim if succeeds and @deadline(name) is some(tick) {
    ticks is some(count) and tick == old @now + count
  }

  claim @disturbs_no_task(old self)

  @check_up(name)
  var out = Outbox()
  @members[name].node.store.retire(edit out)
  @retiring[name] = Retirement { deadline: ticks.map(count => @now + count) }
  @dispatch(name, out)
  @finish_retirements()
}

pub fn Cluster.resume(edit self, name: Str) {
  claim @disturbs_no_task(old self)
  claim fails or @deadline(name) is none

  @check_up(name)
  @members[name].node.store.resume()
  @retiring.swap_remove(name)
}

fn news(departed: Str, how: Departure, to: Str) -> Envelope {
  Envelope { from: operator, to, message: :departed(departed, how) }
}

fn Cluster.dispatch(edit self, from: Str, out: Outbox) {
  claim @just_passes_messages(old self)

  for event in out.events {
    match event {
      :created(name, _, _) => @is_freed[name] = false
      :freed(name, _) => @is_freed[name] = true
      :move_begun(_, _) => @lookout.stuck.swap_remove(from)
      :received(reference, task) =>
        @loans.note_received(reference.to, Task { name: task, node: from })
      :written_off(reference, holder, steps_taken) =>
        @note_write_off(reference, holder, steps_taken)
      else => {}
    }

    if event is not :repeat_ignored(_) { @changes += 1 }
    if @detail is not :reports { @write("{from} {event_text(event)}") }
  }

  for envelope in @envelopes(from, out) { @send(envelope) }
}

// The home never recorded the loans that it has just cancelled. But the expelled node's record of
// the reference still has them, since that node has stopped.
fn Cluster.note_write_off(edit self, reference: Reference, holder: Task, steps_taken: Int) {
  handle = @members[holder.node].node.borrower.handles.get(reference) else return
  for borrower in handle.unrecorded_borrowers(steps_taken) {
    @loans.note_cancelled(Loan { name: reference.to, lender: holder.name, borrower })
  }
}

fn Cluster.envelopes(self, from: Str, out: Outbox) -> List<Envelope> {
  var envelopes = List<Envelope>()
  for (to, message) in out.messages { envelopes.push(Envelope { from, to, message }) }
  for message in out.broadcasts {
    for to in @peers(from) { envelopes.push(Envelope { from, to, message }) }
  }

  envelopes
}

fn Cluster.peers(self, name: Str) -> List<NodeName> {
  departed = @members[name].node.store.departed
  @members.filter_map((peer, _) => if peer == name or departed.has(peer) { none } else { peer })
}

// What a node says to itself doesn't cross the network.
fn Cluster.send(edit self, envelope: Envelope) {
  claim @just_passes_messages(old self)

  if envelope.to == envelope.from {
    @hand_to_node(envelope)
  } else if not @network.send(@now, envelope) {
    @write_message(envelope, " (lost)")
  }
}

fn Cluster.send_all(edit self, envelopes: [Envelope]) {
  claim @just_passes_messages(old self)

  for envelope in envelopes { @send(envelope) }
}

fn Cluster.hand_to_node(edit self, envelope: Envelope) {
  claim @just_passes_messages(old self)

  var out = Outbox()
  @note_delivery(envelope)
  @members[envelope.to].node.receive(envelope.from, envelope.message, edit out)
  @dispatch(envelope.to, out)
}

fn Cluster.deliver_until<E>(edit self, tick: Int, print: fn(Str) fails E) {
  claim @just_lets_nodes_leave(old self)

  while @network.take_arrival(tick) is some(flight) {
    invariant @just_lets_nodes_leave(old self)

    @now = flight.arrival
    envelope = flight.envelope
    if @network.is_cut(envelope.from, envelope.to) {
      @write_message(envelope, " (the link is cut)")
    } else if @members.get(envelope.from)?.status == :expelled {
      // Otherwise a late `ready` could make the old home delete the only copy that's left.
      @write_message(envelope, " (its sender was expelled)")
    } else if @members[envelope.to].status is not :up {
      @write_message(envelope, " (nobody is there)")
    } else {
      @write_message(envelope, "")
      @hand_to_node(envelope)
    }

    if @network.next_arrival() != @now { @finish_retirements() }
    @print_log(print)
  }
}

// All that would be sent again if it were time to retry.
fn Cluster.unanswered(edit self) -> List<Envelope> {
  claim @just_passes_messages(old self)

  var envelopes = List<Envelope>()
  for name in @members.keys() {
    if @members[name].status is not :up { continue }
    var out = Outbox()
    @members[name].node.retry(edit out)
    envelopes.append(@unheard_news(name))
    envelopes.append(@envelopes(name, out))
  }

  envelopes
}

fn Cluster.unheard_news(self, name: Str) -> List<Envelope> {
  heard = @members[name].node.store.departed

  // A node only hears of real departures, so if it knows of as many, it knows of them all.
  if heard.size == @departed.size { return [] }
  @departed.filter_map((other, how) => if heard.has(other) { none } else { news(other, how, name) })
}

fn Cluster.next_retry(self) -> Int { (@now + 1).round_up(retry_interval) }

pub fn Cluster.run<E>(edit self, ticks: Ticks, print: fn(Str) fails E) {
  claim @ends_just_tasks_due(old self, old @now + ticks)
  claim if succeeds and (old self).is_punctual() { @is_punctual() }

  end = @now + ticks
  while @next_deadline() is some(tick) and tick <= end {
    invariant @ends_just_tasks_due(old self, end)
    invariant @is_punctual() or not (old self).is_punctual()

    @run_until(tick, print)
    @meet_deadlines()
    @print_log(print)
  }

  @run_until(end, print)
}

fn Cluster.run_until<E>(edit self, end: Int, print: fn(Str) fails E) {
  claim @just_lets_nodes_leave(old self) and (fails or @now == end)

  while @next_retry() <= end {
    invariant @just_lets_nodes_leave(old self)

    retry_tick = @next_retry()
    @deliver_until(retry_tick, print)
    @now = retry_tick
    due = @unanswered()
    @send_all(due)
    @print_log(print)

    // With nothing to retry, nothing happens before the next arrival.
    if due.is_empty() { @now = min(end, (@network.next_arrival() else end + 1) - 1) }
  }

  @deliver_until(end, print)
  @now = end
}

// Runs until more time would change nothing.
pub fn Cluster.settle<E>(edit self, print: fn(Str) fails E) {
  claim @ends_just_tasks_due(old self, Int.max_value())
  claim if succeeds and (old self).is_punctual() { @is_punctual() }

  pace: Pace = if @retiring.is_empty() or @network.weather != Weather {} {
    :patient
  } else {
    :timely
  }

  @lookout = @new_lookout()
  prove @just_passes_messages(old self)
  @deliver_all(@now, pace, print)
  prove @ends_just_tasks_due(old self, Int.max_value())
  @retry_until_quiet(pace, print)
  while @next_deadline() is some(tick) {
    invariant @ends_just_tasks_due(old self, Int.max_value())
    invariant @is_punctual() or not (old self).is_punctual()

    @deliver_all(tick, pace, print)
    prove @ends_just_tasks_due(old self, Int.max_value())
    @retry_until_quiet(pace, print)
  }
}

// Goes on until `earliest_end` has come and nothing is in flight, and meets the deadlines on the
// way.
fn Cluster.deliver_all<E>(edit self, earliest_end: Int, pace: Pace, print: fn(Str) fails E) {
  claim @ends_just_tasks_due(old self, Int.max_value())
  claim if succeeds and (old self).is_punctual() { @is_punctual() }

  var quiet_until = @now
  while @now < earliest_end or @network.next_arrival() is not none {
    invariant @ends_just_tasks_due(old self, Int.max_value())
    invariant @is_punctual() or not (old self).is_punctual()

    arrival = @network.next_arrival() else earliest_end
    @go_toward(min(arrival, @next_deadline() else arrival), pace, edit quiet_until, print)
    @meet_deadlines()
    @print_log(print)
  }
}

// Takes the clock to this tick, or to a retry before it that can't be skipped.
fn Cluster.go_toward<E>(
  edit self,
  tick: Int,
  pace: Pace,
  edit quiet_until: Int,
  print: fn(Str) fails E,
) {
  claim @just_lets_nodes_leave(old self)

  retry_tick = max(@now + 1, quiet_until).round_up(retry_interval)
  is_retry = pace is :timely and retry_tick <= tick
  stop = if is_retry { retry_tick } else { tick }
  @deliver_until(stop, print)
  @now = stop
  if not is_retry { return }
  round = @plan_round(stop)
  @send_all(round.envelopes)
  quiet_until = round.quiet_until
}

// Retries until a round loses no message and still has no effect, or a deadline comes before the
// next round. Some messages may never be answered, so it can't just wait for silence.
fn Cluster.retry_until_quiet<E>(edit self, pace: Pace, print: fn(Str) fails E) {
  claim @ends_just_tasks_due(old self, Int.max_value())
  claim if succeeds and (old self).is_punctual() { @is_punctual() }

  loss = @network.weather.loss
  var due = @next_round()
  while not due.is_empty() {
    invariant @ends_just_tasks_due(old self, Int.max_value())
    invariant @is_punctual() or not (old self).is_punctual()

    changes_before = @changes
    lost_before = @network.lost
    @run_round(due, pace, print)

    still_due = @next_round()
    had_no_effect = @changes == changes_before and still_due == due
    if had_no_effect and @network.lost == lost_before { break }

    // A large round might never get through whole by chance, so the next one is spared.
    @network.weather.loss = if had_no_effect { 0 } else { loss }
    due = still_due
  }

  @network.weather.loss = loss
}

// With nothing in flight, the next retries are known already, unless a deadline comes first. Once
// the last deadline has passed, none is skipped.
fn Cluster.next_round(edit self) -> List<Envelope> {
  claim @just_passes_messages(old self)

  deadline = @next_deadline() else return @unanswered()
  if deadline < @next_retry() { [] } else { @plan_round(@next_retry()).envelopes }
}

fn Cluster.run_round<E>(edit self, due: [Envelope], pace: Pace, print: fn(Str) fails E) {
  claim @ends_just_tasks_due(old self, Int.max_value())
  claim if succeeds and (old self).is_punctual() { @is_punctual() }

  @now = @next_retry()
  @send_all(due)
  @meet_deadlines()
  @print_log(print)
  @deliver_all(@now, pace, print)
}

fn Cluster.write(edit self, text: Str) { @log.push("{"{@now}".pad_start(6)}  {text}") }

fn Cluster.write_message(edit self, envelope: Envelope, outcome: Str) {
  if @detail is :messages {
    @write("  {envelope.from} -> {envelope.to}: {message_text(envelope.message)}{outcome}")
  }
}
