// The simulator: nodes, a network between them and a clock. It sees everything, but it decides
// nothing about a result. That's all up to the nodes.
//
// This file has its state and the commands that act at once. The other parts are:
// - cluster_delivery: takes what a node sends to the node that it's for.
// - cluster_leaving: judges when a retiring node may leave, and meets deadlines.
// - cluster_run and cluster_settle: the two commands that let time pass.
// - cluster_retries: works out which retries `settle` can skip.
// - cluster_rules: the terms of the claims.
part cluster_delivery, cluster_leaving, cluster_retries, cluster_rules, cluster_run, cluster_settle

import ./borrower { Handle }
import ./ledger { Departure, NodeName, Task }
import ./loans { Loan, Loans }
import ./network { Network, Ticks, Weather }
import ./node { Node }
import ./protocol { Envelope, Megabytes, Message, Outbox, Reference, Refusal, ResultName }
import ./script { Action }
import ./wording { event_text, message_text }

pub type Status = up | down | expelled | retired

fn Status.departure(self) -> Departure? {
  match self {
    :up | :down => none
    :expelled => :expelled
    :retired => :retired
  }
}

pub fn Status.has_departed(self) -> Bool { @departure() is not none }

pub data Member { node: Node, status: Status = :up }
pub type Detail = reports | events | messages

// It lasts from a `retire` until the node resumes or departs.
data Retirement {
  deadline: Int?,
  has_stopped_waiting: Bool = false,
  awaited: List<Reference> = [],  // The references whose requests were last seen to hold it up.
}

pub type Cluster {
  pub network: Network,
  pub readonly now: Int = 0,
  pub readonly members: Map<NodeName, Member> = Map(),
  pub readonly is_freed: Map<ResultName, Bool> = Map(),  // Every result, in the order of creation.
  pub readonly loans: Loans = Loans(),
  // This is only for the order of the news. To learn if a node has departed, ask its status.
  departure_order: List<NodeName> = [],
  retirements: Map<NodeName, Retirement> = Map(),
  lookout: Lookout? = none,  // There's one only during a `settle`.
  changes: Int = 0,          // How many events have changed a node's state.
  detail: Detail,
  log: List<Text> = [],
}

pub fn Cluster.new(seed: Int, detail: Detail) -> Cluster {
  claim result.is_punctual()

  Cluster { network: Network(seed), detail }
}

fn Cluster.write(edit self, text: Str) { @log.push("{"{@now}".pad_start(6)}  {text}") }

// `run` and `settle` call this before the clock moves on, since their logs can be of any length.
pub fn Cluster.print_log<E>(edit self, print: fn(Str) fails E) {
  claim identical(self, Cluster { ..old self, log: @log })

  for line in replace(edit @log, []) { print(line) }
}

pub fn Cluster.add_node(edit self, name: Str, capacity: Megabytes) {
  require not @members.has(name)
  claim @disturbs_no_task(old self)

  @members[name] = Member { node: Node(name, capacity) }
}

// A node can't see the simulator, so it has its own `Store.is_retiring`, which stays set after it
// departs. Read that only to learn what a node that's up will do, and otherwise ask this.
pub fn Cluster.is_retiring(self, name: Str) -> Bool { @retirements.has(name) }

fn Cluster.check_present(self, name: Str) {
  if @members[name].status.departure() is some(how) { fail Refusal.departed(name, how) }
}

fn Cluster.check_up(self, name: Str) {
  @check_present(name)
  if @members[name].status is :down { fail Refusal.down(name) }
}

pub fn Cluster.is_live(self, task: Task) -> Bool {
  member = @members[task.node]
  member.status is :up and member.node.borrower.tasks.has(task.name)
}

pub fn Cluster.act(edit self, task: Task, action: Action) {
  claim @is_punctual() or not (old self).is_punctual()
  claim every node: Text, other: Text {
    if (old self).has_task(node, other) and not @has_task(node, other) {
      action is :finish and task.name == other and task.node == node
    }
  }

  @check_up(task.node)
  var out = Outbox()
  edit node = @members[task.node].node
  match action {
    :start if node.store.is_retiring => fail Refusal.retiring(task.node)
    :start => node.borrower.start_task(task.name)
    :create(name, size) => node.create(task.name, name, size, edit out)
    :lend(name, to) => {
      node.borrower.lend(task.name, name, to, edit out)
      @loans.note_made(name, to)
    }
    :use(name) => node.borrower.begin_use(task.name, name, edit out)
    :done(name) => node.borrower.end_use(task.name, name, edit out)
    :drop(name) => node.borrower.drop(task.name, name, edit out)
    :finish => node.borrower.end_task(task.name, edit out)
  }

  @dispatch(task.node, out)
  prove @is_punctual() or not (old self).is_punctual()
  if action is :finish { @finish_retirements() }
}

// During a move this is the old home, for as long as it has its copy.
pub fn Cluster.home_of(self, name: Str) -> NodeName? {
  claim match result {
    some(home) => @members.get(home) is some(member) and member.has_copy(name)
    none => every _, member in @members { not member.has_copy(name) }
  }

  var found: NodeName? = none
  for node_name, member in @members {
    kept = member.node.store.results.get(name) else continue
    if member.status is :expelled { continue }
    if found is none or kept.stage is :leaving(_) { found = node_name }
  }

  found
}

pub fn Cluster.move(edit self, name: Str, to: Str) {
  claim @disturbs_no_task(old self)

  home = @home_of(name) else fail Refusal.nowhere(name)
  @check_up(home)
  @members[home].node.store.check_move(name, to)
  if @is_retiring(to) { fail Refusal.retiring(to) }
  if @members[to].status is :retired { fail Refusal.departed(to, :retired) }
  var out = Outbox()
  @members[home].node.store.move(name, to, edit out)
  @dispatch(home, out)
}

pub fn Cluster.crash(edit self, name: Str) {
  claim @disturbs_no_task(old self)

  @check_up(name)
  @members[name].status = :down
}

pub fn Cluster.restart(edit self, name: Str) {
  claim @is_punctual() or not (old self).is_punctual()
  claim every node: Text, task: Text {
    if (old self).is_punctual() and node != name {
      @has_task(node, task) == (old self).has_task(node, task)
    }
  }

  @check_present(name)
  edit member = @members[name]
  var out = Outbox()
  member.status = :up
  member.node.restart(edit out)
  @dispatch(name, out)
  @meet_deadlines()
  @finish_retirements()
}

pub fn Cluster.expel(edit self, name: Str) {
  claim @disturbs_no_task(old self)

  @check_present(name)
  @remove(name, :expelled)
  @finish_retirements()
}

pub fn Cluster.retire(edit self, name: Str, ticks: Ticks?) {
  require ticks != 0
  claim if succeeds and @deadline(name) is some(tick) {
    ticks is some(count) and tick == old @now + count
  }

  claim @disturbs_no_task(old self)

  @check_up(name)
  var out = Outbox()
  @members[name].node.store.retire(edit out)
  @retirements[name] = Retirement { deadline: ticks.map(count => @now + count) }
  @dispatch(name, out)
  @finish_retirements()
}

pub fn Cluster.resume(edit self, name: Str) {
  claim @disturbs_no_task(old self)
  claim fails or @deadline(name) is none

  @check_up(name)
  @members[name].node.store.resume()
  @retirements.swap_remove(name)
}
