import ./driver
import ./network { Fault, Kind, Weather }
import ./printing { parse_commands }
import ./rehearsal { Rehearsal, nodes }

const ann = Task { name: "ann", node: "a" }
const bo = Task { name: "bo", node: "b" }

// ann has created x on a, and lent it to bo on b.
fn lent(seed: Int) -> Cluster {
  var cluster = Cluster(seed, :events)
  for name in ["a", "b", "c"] { cluster.add_node(name, 10) }
  for task in [ann, bo] { cluster.act(task, :start) }
  cluster.act(ann, :create("x", 5))
  cluster.act(ann, :lend("x", bo))
  cluster.act(ann, :drop("x"))
  cluster.settle(_ => {})
  cluster
}

test "a lost release is sent again at the next tenth tick" {
  var cluster = lent(0), log = List<Text>()
  cluster.network.aim(:release, :lose)
  cluster.act(bo, :drop("x"))
  cluster.run(8, line => log.push(line))
  expect cluster.now == 10 and log.is_empty()
  cluster.run(4_000_000_000, line => log.push(line))
  expect log == ["    11  a records that bo has released x#2", "    11  a frees x (5 MB)"]
  expect cluster.now == 4_000_000_010
}

test "a silent borrower keeps its claim until it restarts or is expelled" {
  var cluster = lent(0)
  cluster.crash("b")
  cluster.run(1_000_000, _ => {})
  expect not cluster.is_freed["x"]
  if each(true, false) { cluster.restart("b") } else { cluster.expel("b") }
  cluster.settle(_ => {})
  expect cluster.is_freed["x"]
}

test "settling ends even if nearly everything is lost and a link is cut" (seed: Int) {
  var cluster = lent(seed)
  cluster.network.weather = Weather { loss: 99, repeats: 99, max_delay: 50 }
  cluster.network.cut("a", "b")
  cluster.move("x", "c")
  cluster.settle(_ => {})
  expect cluster.home_of("x") == "c" and cluster.members["a"].node.store.forwardings.has("x")
  expect cluster.network.weather.loss == 99
  cluster.network.heal_all()
  cluster.settle(_ => {})
  expect cluster.members["a"].node.store.forwardings.is_empty()
}

test "whenever a script settles, more time would change nothing" (seed: Int) {
  var script = Rehearsal(seed)
  for _ in 0..30 {
    for _ in 0..4 { script.advance() }
    var cluster = copy script.cluster
    cluster.settle(_ => {})
    expect cluster.network.in_flight().is_empty() and cluster.next_deadline() is none
    expect cluster.network.weather == script.cluster.network.weather

    settled = copy cluster.members
    cluster.network.weather = Weather {}
    cluster.run(50, _ => {})
    expect cluster.members == settled
  }
}

// A full node counts a result whose move is stuck as gone.
test "after `settle`, no full or retiring node keeps a result that could move" (seed: Int) {
  var script = Rehearsal(seed)
  for _ in 0..30 {
    for _ in 0..4 { script.advance() }
    var cluster = if script.rng.below(2) == 0 {
      script.cluster_with_just_aimed_faults()
    } else {
      copy script.cluster
    }

    cluster.settle(_ => {})
    stores = cluster.members.values()
      .filter(member => member.status is :up)
      .map(member => member.node.store)
    for store in stores {
      staying = store.results.values().filter(kept => kept.stage is not :leaving(_))
      if not store.is_retiring and staying.sum(kept => Int(kept.size)) <= store.capacity {
        continue
      }

      for kept in staying.filter(each => each.stage is :at_rest and not each.ledger.is_in_use()) {
        for other in stores {
          expect other.is_retiring
            or cluster.network.is_cut(store.node, other.node)
            or other.used + kept.size > other.capacity
        }
      }
    }
  }
}

// No network lies between a task and its own node, so only a move can make its requests wait.
test "a home has recorded all that its own tasks did, unless the result is moving" (seed: Int) {
  var script = Rehearsal(seed)
  for _ in 0..300 {
    script.advance()
    for home, member in script.cluster.members {
      for name, kept in member.node.store.results {
        if kept.stage is not :at_rest { continue }
        for number, entry in kept.ledger.entries {
          if entry.holder.node != home { continue }
          expect script.holds.get("{name}#{number}")?.steps.size == entry.steps_taken
        }
      }
    }
  }
}

test "a retiring node that could leave has left" (seed: Int) {
  var script = Rehearsal(seed)
  for _ in 0..300 {
    script.advance()
    for name in script.retiring {
      member = script.cluster.members[name]
      if member.status is :down or not member.node.is_drained() { continue }
      references = member.node.borrower.handles.keys()
      expect references.any(reference => script.cluster.answerer(name, reference) is not none)
    }
  }
}

// Both nodes are still full after the first round, so only its events show that it did something.
test "`settle` goes on after a full node loses a race for room" {
  var cluster = Cluster(0, :reports)
  for name in ["a", "b", "c", "d"] { cluster.add_node(name, 10) }
  for task in [ann, bo] {
    cluster.act(task, :start)
    cluster.act(task, :create("{task.name}.huge", 20))
  }

  cluster.settle(_ => {})
  for task in [ann, bo] { cluster.act(task, :create("{task.name}.small", 6)) }
  cluster.settle(_ => {})
  expect cluster.home_of("ann.small") == "c" and cluster.home_of("bo.small") == "d"
}

fn expect_run_like_single_ticks(start: Cluster) {
  var fast = copy start, slow = copy start
  var fast_log = List<Text>(), slow_log = List<Text>()
  fast.run(60, line => fast_log.push(line))
  for tick in start.now + 1..=start.now + 60 {
    slow.deliver_arrivals(tick, line => slow_log.push(line))
    slow.now = tick
    if tick % 10 == 0 {
      for envelope in slow.unanswered() { slow.send(envelope) }
    }

    slow.meet_deadlines()
  }

  slow.print_log(line => slow_log.push(line))
  expect fast_log == slow_log
  expect fast.members == slow.members and fast.now == slow.now
  expect fast.network.sent == slow.network.sent
}

test "`run` skips no tick at which something would happen" (seed: Int) {
  var script = Rehearsal(seed)
  for _ in 0..10 {
    for _ in 0..10 { script.advance() }
    expect_run_like_single_ticks(script.cluster)
  }
}

test "`run` skips no retry when a late message wakes a quiet cluster" {
  var cluster = lent(0)
  cluster.network.aim(:lend, :delay(u32(each(20..30))))
  cluster.act(bo, :lend("x", bo))
  cluster.crash("b")
  expect_run_like_single_ticks(cluster)
}

// A copy of a drawn script's cluster, with no random faults, but more retirements and aimed faults.
fn Rehearsal.cluster_with_just_aimed_faults(edit self) -> Cluster {
  var later = copy self
  later.execute(:weather(Weather {}))
  for _ in 0..@rng.below(12) {
    ticks = u32(@rng.between(1, 60))
    faults = [Fault.lose, :delay(ticks), :repeat(ticks)]
    later.execute(:aim(Kind.all[@rng.below(Kind.all.size)], faults[@rng.below(faults.size)]))
  }

  for _ in 0..2 {
    node = nodes[@rng.below(nodes.size)]
    later.execute(:retire(node, if @rng.below(3) > 0 { u32(@rng.between(1, 80)) } else { none }))
  }

  later.cluster
}

// The bystander leaves midway between two retries, so that none could meet the news of that.
test "whatever is stuck, a bystander's deadline costs no more messages than its leaving at once" (
  seed: Int,
) {
  idler = Task { name: "idler", node: "bystander" }
  keeper = Task { name: "keeper", node: "kept" }
  var script = Rehearsal(seed)
  for _ in 0..30 {
    for _ in 0..4 { script.advance() }
    var at_once = script.cluster_with_just_aimed_faults()
    for task in [idler, keeper] {
      at_once.add_node(task.node, 0)  // No result can move there.
      at_once.act(task, :start)
    }

    at_once.retire(keeper.node, none)  // This has both copies settle at the same pace.
    at_once.settle(_ => {})
    at_once.run(u32(305 - at_once.now % 10), _ => {})  // Stuck messages use up their aimed faults.

    var later = copy at_once
    later.retire(idler.node, 1000)
    later.settle(_ => {})
    at_once.act(idler, :finish)
    at_once.retire(idler.node, none)
    at_once.settle(_ => {})
    expect later.network.sent <= at_once.network.sent
  }
}

// `run` goes on logging a release that's repeated for ever.
fn changes_in(log: [Text]) -> List<Text> { log.filter(line => not line.contains(" ignores ")) }

fn expect_settle_like_run(start: Cluster) {
  var settled = copy start, ran = copy start
  var settle_log = List<Text>(), run_log = List<Text>()
  settled.settle(line => settle_log.push(line))
  ran.run(u32(settled.now - start.now + 30), line => run_log.push(line))
  expect changes_in(settle_log) == changes_in(run_log)
  expect settled.members == ran.members and settled.network.in_flight().is_empty()
}

test "if a node is retiring, all happens at the same tick under `settle` as under `run`" (
  seed: Int,
) {
  var script = Rehearsal(seed)
  for _ in 0..40 {
    for _ in 0..3 { script.advance() }
    cluster = script.cluster_with_just_aimed_faults()
    if not cluster.retirements.is_empty() { expect_settle_like_run(cluster) }
  }
}

// a is retiring, and x will only fit on b, once cy lets go of w.
const a_lacks_room = """
  create w 10 by bo; lend w from bo to cy; drop w by bo; create y 9 by cy; create z 9 by di
  create x 8 by ann; lend x from ann to bo; settle; retire a; run 5
  """

const a_is_full =
  "create x 8 by ann; lend x from ann to cy; settle; use x by cy; settle; create y 11 by ann"

const bo_holds_x = "create x 8 by ann; lend x from ann to bo; settle"

// In each of these, a retry that looks futile matters after all, for some number of TICKS.
fn close_calls() -> List<Text> {
  [
    // Room appears while the question is on its way.
    "{a_lacks_room}; delay release TICKS; drop w by cy; crash c",
    "{a_lacks_room}; retire c within TICKS",
    // A full node's result becomes idle while the offers are.
    "{a_is_full}; delay done TICKS; done x by cy; crash c",
    "{a_is_full}; retire c within TICKS",
    "{a_is_full}; cut a c; lend x from cy to di; retire c within 1; retire d within TICKS",
    "create x 8 by ann; cut a c; move x to c; create y 11 by ann; retire c within TICKS",
    """
      create x 8 by di; lend x from di to cy; settle; cut c d; cut a c; move x to a; settle; heal c d
      use x by cy; run 2; create y 11 by ann; delay done TICKS; done x by cy; crash c
      """,
    // A move that looks stuck ends while a request is.
    "{bo_holds_x}; create y 9 by cy; delay no_room TICKS; move x to c; run 1; crash c; drop x by bo",
    "{bo_holds_x}; cut a c; move x to c; drop x by bo; retire c within TICKS",
    // Futile messages use up faults that would otherwise strike later ones.
    "{a_lacks_room}; {"lose need_room; ".repeat(13)}retire c within TICKS",
    "{a_lacks_room}; {"lose has_room; ".repeat(3)}retire c within TICKS",
    "{bo_holds_x}; crash d; {"lose grant; ".repeat(4)}create y 1 by cy; lend y from cy to di; use x by ann; retire a within TICKS",
  ]
}

test "`settle` skips no retry that meets the effects of a slow message, a deadline or a fault" {
  cast = """
    node a 10; node b 10; node c 10; node d 10; node e 1
    task ann on a; task bo on b; task cy on c; task di on d; task ed on e; retire e
    """
  commands = close_calls()[each(0..close_calls().size)].replace("TICKS", "{each(35..45)}")
  var cluster = Cluster(0, :events)
  for line in parse_commands("{cast}; {commands}") {
    driver.execute(edit cluster, line.command, _ => {})
  }

  expect_settle_like_run(cluster)
}
