// A retirement with a deadline, from a script's text to what it prints. `printed` starts a script
// with ann on a, and bo on b.
import ./printing { headings, printed, printed_by, refusal }
import ./rehearsal { Rehearsal, nodes }

test "`within` is refused just as a plain `retire` is" {
  start = each("retire a", "retire a within 9", "crash a", "expel a", "finish ann; retire a")
  expect refusal("{start}; retire a") != "none"
  expect refusal("{start}; retire a within 5") == refusal("{start}; retire a")
}

test "a refused `retire` leaves the deadline alone, and `resume` ends it" {
  waiting: List<Text> = ["Node a: up and retiring, 0 of 100 MB", "  Still running: ann"]
  expect printed("""
    retire a within 10; retire a within 3; run 5; report a
    resume a; retire a; run 50; settle; report a
    """)
    == ["line 6 is refused: a is retiring"] + waiting + ["  Deadline: tick 10"] + waiting
}

test "a node that's down at its deadline is overdue until its restart" {
  expect printed("""
    create y 30 by bo; lend y from bo to ann; run 20; cut a b; retire a within 15; crash a
    run 14; report a; run 1; report a; run 40; restart a; report a
    """)
    == [
      "Node a: down and retiring, 0 of 100 MB",
      "  Still running: ann",
      "  Deadline: tick 35",
      "Node a: down and retiring, 0 of 100 MB",
      "  Still running: ann",
      "  Overdue since tick 35",
      "Node a: retired",
    ]
}

test "at its deadline, a node ends its tasks in order of name, and leaves" {
  text = """
    node a 100; task ann on a; task al on a; create x 40 by al
    retire a within 5; run 8; finish ann; report a
    """
  expect printed_by(text, :events)[5..] == [
    "> retire a within 5",
    "> run 8",
    "     5  a ends al at its deadline",
    "     5  a records that al has released x#1",
    "     5  a frees x (40 MB)",
    "     5  a ends ann at its deadline",
    "     5  a retires",
    "> finish ann",
    "line 7 is refused: a has retired",
    "> report a",
    "Node a: retired",
  ]
}

test "the deadline counts from the `retire`, and a task goes on until then" {
  expect printed("""
    task al on a; create x 40 by ann; use x by ann; run 7; retire a within 20
    run 19; report a; run 1; report a
    """)
    == [
      "Node a: up and retiring, 40 of 100 MB",
      "  x (40 MB) is held:",
      "    x#1: ann on a is using it",
      "  Still running: al, ann",
      "  In use: x",
      "  Deadline: tick 27",
      "Node a: retired",
    ]
}

// When deadlines end tasks, and when nodes leave.
fn timeline(commands: Str) -> Text {
  printed(commands, :events)
    .filter(line => line.ends_with(" at its deadline") or line.ends_with(" retires"))
    .map(line => line.trim_suffix(" at its deadline").words().list().join(" "))
    .join(", ")
}

test timeline {
  "retire a within 5; run 2; finish ann; run 9"            => "2 a retires"
  "retire a within 5; run 4; resume a; run 9"              => ""
  "retire a within 5; run 4; expel a; run 9"               => ""
  "retire a within 5; resume a; retire a within 7; run 9"  => "7 a ends ann, 7 a retires"
  "retire a within 5; crash a; resume a; run 9; restart a" => "9 a retires"
  "retire b within 9; retire a within 9; run 9"            => "9 a ends ann, 9 a retires, 9 b ends bo, 9 b retires"
  "retire a within 4294967295; run 4294967295"             => "4294967295 a ends ann, 4294967295 a retires"
}

test "a node can leave in the wake of another with the same deadline" {
  expect timeline("""
    create x 40 by ann; lend x from ann to bo; run 2; lose closed; finish bo
    retire a within 5; retire b within 5; run 5
    """)
    == "7 a ends ann, 7 a retires, 7 b retires"
}

test "a loan that arrives in the deadline's tick reaches its task first" {
  log = printed("create y 30 by bo; lend y from bo to ann; retire a within 1; run 1", :events)
  expect log[10..12] == ["     1  a hands y#2 to ann", "     1  a ends ann at its deadline"]
}

test "a result that's still wanted keeps an overdue node until it has moved" {
  start = """
    create x 40 by ann; lend x from ann to bo; run 2; use x by bo; run 2; retire a within 5; run 5
    """
  expect printed("{start}; report a") == [
    "Node a: up and retiring, 40 of 100 MB",
    "  x (40 MB) is held:",
    "    x#2: bo on b is using it",
    "  In use: x",
    "  Overdue since tick 9",
  ]
  expect headings("{start}; done x by bo; settle") == "a: retired | b: up, 40 of 100 MB"
  expect timeline("{start}; resume a; task al on a; retire a; run 50") == "9 a ends ann"
}

test "a forwarding entry keeps an overdue node until its borrower answers" {
  expect printed("""
    node c 10; task cy on c; create x 40 by ann; lend x from ann to cy; run 2
    cut a c; retire a within 20; run 20; report a; heal; settle; report a
    """)
    == [
      "Node a: up and retiring, 0 of 100 MB",
      "  x is forwarded to b, until a hears from c",
      "  Awaiting answers from: c",
      "  Overdue since tick 22",
      "Node a: retired",
    ]
}

test "`settle` goes through each deadline, at its very tick" {
  tick = each(1..=45)
  busy = each(
    "",
    "create y 30 by bo; delay grant 25; lend y from bo to ann",
    "create y 30 by bo; cut a b; lend y from bo to ann",
  )
  expect timeline(
    "node c 1; task cy on c; {busy}; retire c within 4294967295; retire a within {tick}; settle"
  ).starts_with("{tick} a ends ann, ")
  expect timeline("retire b within 4294967295; retire a within {tick}; settle")
    == "{tick} a ends ann, {tick} a retires, 4294967295 b ends bo, 4294967295 b retires"
}

// When a leaves under `settle`. It has x, which bo holds too, and c has y.
fn leaving_tick(commands: Str) -> Int? {
  log = printed(
    """
      node c 10; node d 10; task cy on c; task di on d; create y 5 by cy
      create x 40 by ann; lend x from ann to bo; {commands}; settle
      """,
    :events,
  )
  (try log.first_where(line => line.ends_with(" a retires"))).trim().cut(' ').0.to_int()
}

test leaving_tick {
  "delay transfer 1000; retire a within 100"                                      => 100
  "run 2; delay transfer 1000; move x to b; retire a within 100"                  => 102
  "run 2; delay grant 1000; lend y from cy to di; lose transfer; move x to b; retire a within 100" => 102
  "run 2; crash d; lend y from cy to di; finish ann; delay transfer 4294967295; move x to b; retire a" => 14
  "finish ann; run 9; lend y from cy to di; lose transfer; move x to b; retire a" => 14
}

// Each node of the chain keeps its entry for cy, and passes on bo's release, whose `closed` is cut
// off.
test "`settle` ends even if each retry is still in flight at the next" {
  var commands = """
    node c 1; task cy on c; create x 1 by ann; lend x from ann to bo; lend x from ann to cy; settle
    crash c; lose closed; drop x by bo; run 1; cut a b
    """
  for i in 0..25 { commands.add("; node n{i} 1; move x to n{i}; settle") }
  expect timeline("{commands}; cut b n24; heal a b; retire b within 4000000000; settle")
    .ends_with(" b retires")
}

fn settled_at(commands: Str) -> Text { printed("retire a within 500; {commands}; settle")[0] }

test settled_at {
  ""                 => "Report at tick 501"
  "crash a"          => "Report at tick 500"
  "crash a; run 600" => "Report at tick 600"
  "resume a"         => "Report at tick 0"
  "expel a"          => "Report at tick 1"
  "finish ann"       => "Report at tick 1"
}

test "a node that leaves before its deadline does just what it would without one" {
  start = "create x 40 by ann; lend x from ann to bo; finish ann"
  expect printed("{start}; retire a within 1000; run 100; report a; report b") == [
    "Node a: retired",
    "Node b: up, 40 of 100 MB",
    "  x (40 MB) is held:",
    "    x#2: bo on b holds it",
  ]
  expect printed("{start}; retire a within {each(6, 7, 10, 1000)}; settle")
    == printed("{start}; retire a; settle")
}

const ann_holds_y = "create y 30 by bo; lend y from bo to ann; run 10"

const bo_holds_y_on_b: List<Text> = [
  "Node b: up, 30 of 100 MB",
  "  y (30 MB) is held:",
  "    y#1: bo on b holds it",
]

test "a node leaves without answers to its releases, and the homes take back pins and all" {
  expect printed("""
    create y 30 by bo; create z 20 by bo; lend y from bo to ann; lend z from bo to ann
    drop z by bo; settle; use y by ann; settle
    cut a b; retire a within 30; run 30; report a; settle; report b
    """)
    == ["Node a: retired"] + bo_holds_y_on_b
}

test "a distant deadline ends the wait for an earlier release" {
  expect printed("""
    node c 100; task cy on c; {ann_holds_y}; cut a b; finish ann
    retire a within 4294967295; retire c within 500; report a; settle; report a; report c; report b
    """)
    == [
      "Node a: up and retiring, 0 of 100 MB",
      "  Awaiting answers from: b",
      "  Deadline: tick 4294967305",
      "Node a: retired",
      "Node c: retired",
    ] + bo_holds_y_on_b
}

// ann can't reach y's home from the end of these commands until after a's deadline.
fn cut_off(commands: Str) -> Text {
  "node c 100; task cy on c; {ann_holds_y}; {commands}; cut a b; retire a within 5; run 5"
}

fn leaves_on_time(commands: Str) -> Bool { headings(cut_off(commands)).starts_with("a: retired") }

test leaves_on_time {
  "use y by ann"                                        => true
  "lose closed; drop y by ann; run 3"                   => true
  "lend y from ann to cy"                               => false
  "lend y from ann to cy; run 1"                        => true
  "lend y from ann to cy; run 1; lend y from ann to bo" => false
  "lend y from ann to cy; finish ann"                   => false
  "lend y from ann to cy; finish cy"                    => true
  "lend y from ann to cy; crash c"                      => false
  "lend y from ann to cy; expel c"                      => true
  "lend y from ann to cy; expel b"                      => true
  "lend y from ann to ann"                              => true
  "cut a c; cut a b; move y to c; settle; lend y from ann to cy; expel b" => false
}

test "an unrecorded loan keeps an overdue node until it's recorded, or its borrower ends" {
  start = cut_off("drop y by bo; lend y from ann to cy")
  expect printed("{start}; settle; report a; heal; settle; report a; report b") == [
    "Node a: up and retiring, 0 of 100 MB",
    "  Awaiting answers from: b",
    "  Overdue since tick 15",
    "Node a: retired",
    "Node b: up, 30 of 100 MB",
    "  y (30 MB) is held:",
    "    y#3: cy on c holds it",
  ]
  expect timeline("{start}; run 2; {each("finish cy", "restart c", "expel c")}")
    == "15 a ends ann, 17 a retires"
}

// Whether the node's leaving would lose something. The loans are as the script and the log show
// them.
fn Rehearsal.needs(self, node: Str) -> Bool {
  lenders = @tasks.filter(task => task.node == node).map(task => task.name)
  not @cluster.members[node].node.store.results.is_empty()
    or @forwardings.any((from, _) => from.0 == node)
    or @loans.any(
      loan => loan.outcome is :unrecorded
        and lenders.has(loan.lender)
        and @unended.has(loan.borrower)
    )
}

test "from its deadline on, a node that's up stays just while leaving would lose something" (
  seed: Int,
) {
  var drawn = Rehearsal { ..Rehearsal(seed), may_expel: false }
  for _ in 0..30 {
    for _ in 0..4 { drawn.advance() }
    var later = copy drawn
    later.execute(:retire(nodes[drawn.rng.below(nodes.size)], u32(drawn.rng.between(1, 4))))
    for _ in 0..10 {
      later.advance()
      for node, status in later.statuses {
        is_overdue = later.deadlines.get(node) is some(tick) and tick <= later.cluster.now
        if status is :up and is_overdue { expect later.needs(node) }
        if status is :retired { expect not later.needs(node) }
      }
    }
  }
}
