// Four nodes against an adversary, which may deliver any message that was ever sent, at any time,
// any number of times or never. The rules of NOTES.md are checked after every turn, against a
// model that knows only what the tasks did and were told.
import random
import ./ledger { Task }
import ./protocol { Envelope, Event }
import ./store { Kept }

const node_names: List<Text> = ["a", "b", "c", "d"]
const capacity = 10

// A task's hold on a result, or a loan to a task that hasn't reached it yet.
data Hold { task: Task, name: Text }

type World {
  rng: random.Rng,
  is_fenced: Bool,  // Whether an expelled node's messages stop at once, as in the simulator.
  nodes: Map<Text, Node> = Map(),  // Those that haven't departed.
  sent: List<Envelope> = [],
  undelivered: List<Int> = [],  // Positions in `sent`.
  tasks: List<Task> = [],
  // The model:
  live: List<Task> = [],
  created: List<Text> = [],
  freed: List<Text> = [],
  holds: List<Hold> = [],
  loans: List<Hold> = [],
  lender_nodes: List<(Hold, Text)> = [],
  expelled: List<Text> = [],
  retired: List<Text> = [],
  exposed: Set<Text> = Set(),  // The results that an expulsion is allowed to lose.
}

fn World.new(seed: Int) -> World {
  var world = World { rng: random.new(seed), is_fenced: seed % 2 == 0 }
  for name in node_names {
    world.nodes[name] = Node(name, capacity)
    world.start_task(name)
  }

  world
}

fn remove_one(edit holds: List<Hold>, hold: Hold) {
  holds.remove(holds.find(hold) else panic("the model has no {hold}"))
}

// Takes in what a node did in its turn.
fn World.observe(edit self, node: Str, out: Outbox) {
  var messages = copy out.messages
  if out.asks_for_room {
    for other in node_names {
      if other != node { messages.push((other, :need_room)) }
    }
  }

  for (to, message) in messages {
    @undelivered.push(@sent.size)
    @sent.push(Envelope { from: node, to, message })
  }

  for event in out.events { @note(node, event) }
  @check()
}

fn World.note(edit self, node: Str, event: Event) {
  if event is :received(reference, task) {
    // Rule 2: each loan gives just one reference.
    hold = Hold { task: Task { name: task, node }, name: reference.to }
    remove_one(edit @loans, hold)
    @holds.push(hold)
  } else if event is :freed(name, _) {
    expect not @freed.has(name)
    @freed.push(name)
  }
}

fn World.copies(self, name: Str) -> List<Kept> {
  @nodes.filter_map((_, node) => node.store.results.get(name).map(kept => copy kept))
}

// A loan has to arrive, unless its task has ended or its lender was expelled.
fn World.is_due(self, loan: Hold) -> Bool {
  @live.has(loan.task) and not @expelled.any(node => @lender_nodes.has((loan, node)))
}

fn World.is_needed(self, name: Str) -> Bool {
  @holds.any(hold => hold.name == name) or @loans.any(loan => loan.name == name and @is_due(loan))
}

fn World.is_lost(self, name: Str) -> Bool { @copies(name).is_empty() and not @freed.has(name) }

fn World.check(self) {
  for name in @created {
    // Rules 1, 2 and 3.
    if @is_needed(name) { expect not @freed.has(name) }

    // Rule 5.
    copies = @copies(name)
    if @freed.has(name) { expect copies.is_empty() }
    if @is_lost(name) { expect @exposed.has(name) }
    expect copies.size <= 1 or copies.all(kept => kept.stage is not :at_rest)
  }

  for _, node in @nodes {
    expect node.store.used == node.store.results.values().sum(kept => Int(kept.size))
    for reference, handle in node.borrower.handles {
      if handle.is_released() { continue }

      // Rules 6 and 10.
      expect not @retired.has(handle.home.node)
      if @nodes.get(handle.home.node) is some(asked) {
        expect asked.store.results.has(reference.to) or asked.store.forwardings.has(reference.to)
      }

      // Rule 4.
      if handle.is_reading() {
        for kept in @copies(reference.to) {
          expect kept.stage is :at_rest and kept.ledger.entries[reference.number].is_using
        }
      }
    }
  }
}

fn World.start_task(edit self, node: Str) {
  if @nodes[node].store.is_retiring { return }
  task = Task { name: "t{@tasks.size}", node }
  @nodes[node].borrower.start_task(task.name)
  @tasks.push(task)
  @live.push(task)
}

fn World.end_task(edit self, task: Task) {
  var out = Outbox()
  @nodes[task.node].borrower.end_task(task.name, edit out)
  @live.retain(other => other != task)
  @holds.retain(hold => hold.task != task)
  @observe(task.node, out)
}

fn World.forget_tasks_on(edit self, node: Str) {
  @live.retain(task => task.node != node)
  @holds.retain(hold => hold.task.node != node)
}

fn World.restart(edit self, node: Str) {
  var out = Outbox()
  @nodes[node].restart(edit out)
  @forget_tasks_on(node)
  @observe(node, out)
  @start_task(node)
}

fn World.expel(edit self, node: Str) {
  for name in @nodes[node].store.results.keys() {
    if not @is_fenced or @copies(name).size == 1 { @exposed.add(name) }
  }

  @nodes.swap_remove(node)
  @expelled.push(node)
  @forget_tasks_on(node)
}

fn World.retire_or_resume(edit self) {
  var out = Outbox()
  node = @rng.choice(@nodes.keys()) else return
  @nodes[node].store.retire(edit out) catch :retiring(_) { @nodes[node].store.resume() }
  @observe(node, out)
  if @rng.below(2) == 0 { @restart(node) }
}

// Each node leaves as if it were overdue, so it only waits for unrecorded loans to live tasks.
fn World.finish_retirements(edit self) {
  for name in @nodes.keys() {
    node = @nodes[name]
    if not node.store.is_retiring or not node.is_drained() { continue }
    is_lending = node.borrower.handles.any((reference, handle) => {
      @copies(reference.to).any(kept => {
        kept.ledger.entries.get(reference.number) is some(entry)
          and handle.unrecorded_borrowers(entry.steps_taken).any(task => @live.has(task))
      })
    })

    if is_lending { continue }
    @nodes.swap_remove(name)
    @retired.push(name)
  }
}

fn World.create(edit self, task: Task) {
  var out = Outbox()
  name = "r{@created.size}"
  @nodes[task.node].create(task.name, name, u32(@rng.between(1, 8)), edit out)
  @created.push(name)
  @holds.push(Hold { task, name })
  @observe(task.node, out)
}

// Has a task do something with a result that it holds.
fn World.act(edit self, hold: Hold) {
  var out = Outbox()
  edit borrower = @nodes[hold.task.node].borrower
  match @rng.below(7) {
    0..=2 => {
      to = @tasks[@rng.below(@tasks.size)]
      borrower.lend(hold.task.name, hold.name, to, edit out)
      loan = Hold { task: to, name: hold.name }
      @loans.push(loan)
      @lender_nodes.push((loan, hold.task.node))
    }
    3 => borrower.begin_use(hold.task.name, hold.name, edit out) catch :already_using(_, _) {
      borrower.end_use(hold.task.name, hold.name, edit out)
    }
    else => {
      borrower.drop(hold.task.name, hold.name, edit out)
      remove_one(edit @holds, hold)
    }
  }

  @observe(hold.task.node, out)
}

fn World.deliver(edit self, position: Int) {
  var out = Outbox()
  envelope = @sent[position]
  if @is_fenced and @expelled.has(envelope.from) { return }
  edit node = @nodes.get(envelope.to) else return
  used_before = node.store.used
  node.receive(envelope.from, envelope.message, edit out)
  expect node.store.used <= max(used_before, capacity)  // Rule 5.
  @observe(envelope.to, out)
}

fn World.move(edit self, node: Str) {
  var out = Outbox()
  name = @rng.choice(@nodes[node].store.results.keys()) else return
  to = node_names[@rng.below(node_names.size)]
  @nodes[node].store.move(name, to, edit out) catch _ { return }
  @observe(node, out)
}

fn World.retry(edit self, node: Str) {
  var out = Outbox()
  @nodes[node].retry(edit out)
  for other in @expelled {
    if not @nodes[node].store.departed.has(other) { out.send(node, :departed(other, :expelled)) }
  }

  for other in @retired {
    if not @nodes[node].store.departed.has(other) { out.send(node, :departed(other, :retired)) }
  }

  @observe(node, out)
}

fn World.random_turn(edit self) {
  node = node_names[@rng.below(node_names.size)]
  if not @nodes.has(node) { return }
  match @rng.below(100) {
    0 => @start_task(node)
    1 => if @live.size > 2 and @rng.choice(@live) is some(task) { @end_task(task) }
    2..=5 => if @nodes[node].store.results.size < 2 and @rng.choice(@live) is some(task) {
      @create(task)
    }
    6..=20 => if @rng.choice(@holds) is some(hold) { @act(hold) }
    21..=26 => @retry(node)
    27..=31 => @move(node)
    32 => if @rng.below(3) == 0 { @restart(node) }
    33 => if @rng.below(3) == 0 and @nodes.size > 2 { @expel(node) }
    34..=44 => if not @sent.is_empty() { @deliver(@rng.below(@sent.size)) }
    else => if not @undelivered.is_empty() {
      position = @undelivered.swap_remove(@rng.below(@undelivered.size))
      if @rng.below(8) > 0 { @deliver(position) }
    }
  }
}

// Loses all that's in flight, and then lets messages through until the nodes have no more to say.
fn World.calm_down(edit self) {
  @undelivered.clear()
  for _ in 0..20 {
    sent_before = @sent.size
    for node in @nodes.keys() { @retry(node) }
    while @undelivered.pop() is some(position) { @deliver(position) }

    // In a full cluster, the search for room never ends.
    if @sent[sent_before..].all(envelope => envelope.message is :need_room | :has_room(_)) {
      return
    }
  }

  panic("the nodes never fall quiet")
}

// Rule 7.
fn World.expect_nothing_unneeded(self) {
  expect @loans.all(loan => @is_lost(loan.name) or not @is_due(loan))
  for name in @created {
    expect @is_lost(name) or @freed.has(name) == not @is_needed(name)
  }

  for node_name, node in @nodes {
    // A node can't tell whether a loan that it sent to a departed home is still wanted.
    stranded = node.borrower.handles.count((_, handle) => {
      handle.is_released()
        and not @nodes.has(handle.home.node)
        and handle.pending.any(step => step is :lend(_))
    })

    expect node.borrower.handles.size - stranded
      == @holds.count(hold => hold.task.node == node_name)
    expect node.store.forwardings.is_empty()
    for name, kept in node.store.results {
      expect kept.stage is :at_rest
      if (node.store.is_retiring or node.store.used > capacity) and not kept.ledger.is_in_use() {
        expect @nodes.all(
          (_, other) => other.store.is_retiring or other.store.used + kept.size > capacity
        )
      }

      expect kept.ledger.entries.size == @holds.count(hold => hold.name == name)
    }
  }
}

fn play(seed: Int, has_retirements: Bool = false) {
  var world = World(seed)
  for _ in 0..600 {
    world.random_turn()
    if has_retirements and world.rng.below(150) == 0 { world.retire_or_resume() }
    world.finish_retirements()
  }

  world.calm_down()
  world.expect_nothing_unneeded()

  while world.live.last() is some(task) { world.end_task(task) }
  world.calm_down()
  world.expect_nothing_unneeded()

  // Old messages can't wake anything up again.
  for position in 0..world.sent.size { world.deliver(position) }
  world.calm_down()
  world.expect_nothing_unneeded()
}

test "the rules hold against the adversary" (seed: Int) { play(seed) }

test "the rules hold against the adversary while nodes retire" (seed: Int) {
  play(seed, has_retirements: true)
}
