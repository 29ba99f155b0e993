// Retiring a node, from a script's text to what it prints. `printed` starts a script with ann on a,
// and bo on b.
import ./ledger { Task }
import ./printing { headings, printed, refusal }
import ./rehearsal { Rehearsal, nodes }
import ./report

test refusal {
  "retire a; retire a"                            => "a is retiring"
  "resume a"                                      => "a isn't retiring"
  "crash a; resume a"                             => "a is down"
  "retire a; crash a; retire a"                   => "a is down"
  "retire a; expel a; resume a"                   => "a was expelled"
  "expel a; retire a"                             => "a was expelled"
  "retire a; task al on a"                        => "a is retiring"
  "retire a; crash a; task al on a"               => "a is down"
  "retire a; move x to a"                         => "a is retiring"
  "retire a; crash a; move x to a"                => "a is retiring"
  "retire a; use x by bo; move x to a"            => "x is in use"
  "move x to a; retire a; move x to a"            => "x is already moving"
  "retire b; move x to b"                         => "x is already on b"
  "retire b; move x to a"                         => "none"
  "retire a; expel a; move x to a"                => "none"
  "retire a; resume a; task al on a; move x to a" => "none"
}

test "a retiring node moves what isn't in use, and keeps trying as uses end and room appears" {
  start = "create x 10 by ann; use x by ann; retire a; create y 20 by ann; create z 101 by ann"
  expect headings("{start}; settle")
    == "a: up and retiring, 111 of 100 MB, which is over its limit | b: up, 20 of 100 MB"
  expect headings("{start}; settle; node c 101; settle; done x by ann; run 20")
    == "a: up and retiring, 0 of 100 MB | b: up, 30 of 100 MB | c: up, 101 of 101 MB"
}

test "an offer that was too small is taken once there's a smaller result" {
  expect headings(
    "create y 90 by bo; create x 40 by ann; retire a; settle; create z 10 by ann; settle"
  ) == "a: up and retiring, 40 of 100 MB | b: up, 100 of 100 MB"
}

test "a retiring node offers no room, and turns down a result that was on its way" {
  overfull = printed("retire a; create x 60 by bo; create y 60 by bo; settle", :messages)
  expect overfull.any(line => line.ends_with("b -> a: need_room"))
  expect not overfull.any(line => line.contains("has_room"))
  expect printed("create x 40 by bo; move x to a; retire a; settle", :events)
    .has("     2  b keeps x, since a has no room")
}

test "a result that arrived before the `retire` is taken over, and then moved on" {
  start = "create x 40 by bo; repeat transfer 1; move x to a; run 1; retire a"
  expect headings("{start}; run 5") == "a: up and retiring, 40 of 100 MB | b: up, 0 of 100 MB"
  expect headings("{start}; settle") == "a: up and retiring, 0 of 100 MB | b: up, 40 of 100 MB"
}

test "a node stays retiring through a crash and a restart" {
  start = "create x 40 by ann; lend x from ann to bo; retire a; crash a; settle"
  expect headings(start).starts_with("a: down and retiring, 40 of 100 MB")
  expect headings("{start}; restart a").starts_with("a: up and retiring, 40 of 100 MB")
}

test "after `resume`, only the moves that had begun go on" {
  expect headings("create x 40 by ann; retire a; run 1; resume a; settle")
    == "a: up, 40 of 100 MB | b: up, 0 of 100 MB"
  expect headings("create x 40 by ann; retire a; run 2; resume a; settle")
    == "a: up, 0 of 100 MB | b: up, 40 of 100 MB"
}

test "a node with nothing in its way leaves at once, and no cut or loss stops the news" {
  expect printed("finish ann; cut a b; lose retired; retire a; settle; report a", :events)[7..] == [
    "> retire a",
    "     0  a retires",
    "> settle",
    "    11  b hears that a has retired",
    "> report a",
    "Node a: retired",
  ]
}

test "what's refused while a node is retiring, and once it has retired" {
  expect printed("""
    create x 40 by bo; resume a; retire a; retire a; task al on a; move x to a; finish ann
    task amy on a; move x to a; resume a; restart a; expel a; crash b; retire b; report a
    """)
    == [
      "line 6 is refused: a isn't retiring",
      "line 8 is refused: a is retiring",
      "line 9 is refused: a is retiring",
      "line 10 is refused: a is retiring",
      "line 12 is refused: a has retired",
      "line 13 is refused: a has retired",
      "line 14 is refused: a has retired",
      "line 15 is refused: a has retired",
      "line 16 is refused: a has retired",
      "line 18 is refused: b is down",
      "Node a: retired",
    ]
}

const bo_holds_x_on_b: List<Text> = [
  "Node b: up, 40 of 100 MB",
  "  x (40 MB) is held:",
  "    x#2: bo on b holds it",
]

test "a node that crashed while retiring leaves after its restart" {
  expect printed("""
    faults lose 40 repeat 40 delay 8; retire a; create x 40 by ann; lend x from ann to bo
    crash a; run 200; report b; restart a; settle; report a; report b
    """)
    == ["Node b: up, 0 of 100 MB", "Node a: retired"] + bo_holds_x_on_b
}

const ann_lent_x_and_finished = "create x 40 by ann; lend x from ann to bo; finish ann; settle"

test "the news of a retirement stands in for a lost `commit`" {
  expect printed("{ann_lent_x_and_finished}; lose commit; retire a; run 7; report a; report b")
    == ["Node a: retired"] + bo_holds_x_on_b
}

test "a move to a node that retires meanwhile is called off" {
  start = "create x 40 by bo; move x to a; finish ann; retire a"
  expect printed(start).has("  x (40 MB) is held until its move to a ends (a has retired):")
  expect printed("{start}; settle", :events).has("     1  b keeps x, since a has retired")
}

test "a loan to a retired node's task is taken back, whether or not the home has heard" {
  start = "create x 40 by bo; finish ann; retire a"
  expect printed("{start}; lend x from bo to ann")
    .has("    x#2: ann on a has no use for it, but b hasn't recorded that (a has retired)")
  expect printed("{start}; {each("", "settle")}; lend x from bo to ann; settle", :events)
    .has("     1  b takes back x#2, which ann can't use")
}

test "a request for a lost result holds nothing up" {
  expect printed("""
    node c 100; task cy on c; create x 40 by ann; lend x from ann to bo; settle
    expel a; lend x from bo to cy; finish bo; retire b; settle; report a; report b
    """)
    == ["Node a: expelled", "Node b: retired"]

  waiting = "{ann_lent_x_and_finished}; cut a b; lend x from bo to ann; finish bo; retire b; settle"
  expect headings(waiting).ends_with("b: up and retiring, 0 of 100 MB")
  expect headings("{waiting}; expel a") == "a: expelled | b: retired"
}

test "a loan that was sent to an expelled home holds its node up, if the result lives on" {
  start = """
    node c 100; task cy on c; {ann_lent_x_and_finished}; cut a b; cut b c; move x to c; settle
    lend x from bo to cy; finish bo; expel a; retire b; settle
    """
  expect headings(start).contains("b: up and retiring")
  expect printed("{start}; heal; settle; report b; report c") == [
    "Node b: retired",
    "Node c: up, 40 of 100 MB",
    "  x (40 MB) is held:",
    "    x#3: cy on c holds it",
  ]
}

test "a node that waits for a lost `closed` leaves as soon as its sender has" {
  start = "{ann_lent_x_and_finished}; lose closed; finish bo; retire b; run 5"
  expect headings(start) == "a: up, 0 of 100 MB | b: up and retiring, 0 of 100 MB"
  expect headings("{start}; retire a") == "a: retired | b: retired"
}

// a keeps its entry for di, and so passes b's repeats on to c, which has gone.
test "a recorded release holds nothing up if it's forwarded to a retired node" {
  expect printed("""
    node c 40; node d 1; task di on d; {ann_lent_x_and_finished}; lend x from bo to di; settle
    cut a d; finish bo; run 1; cut a b; retire b; move x to c; settle
    node e 40; retire a; retire c; settle; heal a b; settle; report b; report c
    """)
    == ["Node b: retired", "Node c: retired"]
}

test "the report follows a retirement from start to end" {
  expect printed("""
    create x 40 by ann; lend x from ann to bo; settle; retire a; report a; settle; report a
    finish ann; report a; settle; report a; report b
    """)
    == [
      "Node a: up and retiring, 40 of 100 MB",
      "  x (40 MB) is held:",
      "    x#1: ann on a holds it",
      "    x#2: bo on b holds it",
      "  Still running: ann",
      "  Not moved yet: x",
      "Node a: up and retiring, 0 of 100 MB",
      "  Still running: ann",
      "Node a: up and retiring, 0 of 100 MB",
      "  Awaiting answers from: b",
      "Node a: retired",
    ] + bo_holds_x_on_b
}

test "a use and a lack of room are in the way until they end" {
  commands = """
    create x 30 by ann; create y 60 by ann; create z 10 by ann
    lend x from ann to bo; lend y from ann to bo; lend z from ann to bo; finish ann; settle
    use x by bo; settle; retire a; settle; report a
    done x by bo; settle; node c 60; settle; report a; report b; report c
    """
  expect printed(commands, b_size: 50) == [
    "Node a: up and retiring, 90 of 100 MB",
    "  x (30 MB) is held:",
    "    x#2: bo on b is using it",
    "  y (60 MB) is held:",
    "    y#2: bo on b holds it",
    "  In use: x",
    "  No room for: y",
    "Node a: retired",
    "Node b: up, 40 of 50 MB",
    "  x (30 MB) is held:",
    "    x#2: bo on b holds it",
    "  z (10 MB) is held:",
    "    z#2: bo on b holds it",
    "Node c: up, 60 of 60 MB",
    "  y (60 MB) is held:",
    "    y#2: bo on b holds it",
  ]
}

test "a forwarding entry is in the way until its borrower answers" {
  expect printed("""
    node c 10; task cy on c; create x 40 by ann; lend x from ann to cy; finish ann; settle
    cut a c; lose commit; retire a; settle; report a; heal; settle; report a
    use x by cy; settle; report b
    """)
    == [
      "Node a: up and retiring, 0 of 100 MB",
      "  x is forwarded to b, until a hears from c",
      "  Awaiting answers from: c",
      "Node a: retired",
      "Node b: up, 40 of 100 MB",
      "  x (40 MB) is held:",
      "    x#2: cy on c is using it",
    ]
}

test "an ended task's loan is in the way until it's recorded" {
  expect printed("""
    node c 100; task cy on c; create x 40 by ann; lend x from ann to bo; drop x by ann; settle
    cut a b; lend x from bo to cy; finish bo; retire b; settle; report b
    heal; settle; report b; lend x from cy to bo; settle; report a
    """)
    == [
      "Node b: up and retiring, 0 of 100 MB",
      "  Awaiting answers from: a",
      "Node b: retired",
      "Node a: up, 40 of 100 MB",
      "  x (40 MB) is held:",
      "    x#3: cy on c holds it",
    ]
}

test "another retiring node has no room until it resumes" {
  expect printed("""
    {ann_lent_x_and_finished}; retire a; retire b; settle; report a; report b
    resume b; settle; report a; report b
    """)
    == [
      "Node a: up and retiring, 40 of 100 MB",
      "  x (40 MB) is held:",
      "    x#2: bo on b holds it",
      "  No room for: x",
      "Node b: up and retiring, 0 of 100 MB",
      "  Still running: bo",
      "Node a: retired",
    ] + bo_holds_x_on_b
}

// The lines that end each retiring node's part.
fn in_the_way(commands: Str) -> Text {
  printed("{ann_lent_x_and_finished}; {commands}")
    .filter(line => line.starts_with("  ") and line[2] is 'A'..='Z')
    .map(line => "{line.trim()}")
    .join(" | ")
}

test in_the_way {
  "create y 60 by bo; retire a"                  => "Not moved yet: x"
  "create y 61 by bo; retire a"                  => "No room for: x"
  "cut a b; retire a"                            => "No room for: x"
  "crash b; retire a"                            => "No room for: x"
  "expel b; retire a"                            => "No room for: x"
  "retire a; run 2; crash b; settle"             => "Not moved yet: x | Awaiting answers from: b"
  "task z on a; task al on a; retire a; crash a" => "Still running: al, z | Not moved yet: x"
  "retire a; resume a"                           => ""
  "retire a; expel a"                            => ""
  "use x by bo; retire b"                        => "Still running: bo | Awaiting answers from: a"
  "use x by bo; retire b; expel a"               => "Still running: bo"
  "move x to b; run 1; retire b"                 => "Still running: bo | Not moved yet: x | Awaiting answers from: a"
}

test "a request awaits the home that lists it, or else a node that keeps its `closed` away" {
  expect in_the_way("node c 40; cut a b; cut b c; finish bo; move x to c; retire b; settle")
    == "Awaiting answers from: c"

  recorded = """
    node c 40; node d 1; task di on d; lend x from bo to di; settle
    cut a d; finish bo; run 1; cut a b; retire b; move x to c; settle
    """
  expect in_the_way(recorded) == "Awaiting answers from: a"
  expect in_the_way("{recorded}; heal a b; cut b c; settle") == "Awaiting answers from: c"
}

// The rest judges drawn scripts. Those seldom retire a node, so this does it to a copy of one.
fn Rehearsal.copy_soon_after_retire(edit self, has_deadline: Bool) -> Rehearsal {
  node = nodes[@rng.below(nodes.size)]
  var later = copy self
  later.execute(:retire(node, if has_deadline { u32(@rng.between(1, 12)) } else { none }))
  if not has_deadline and @rng.below(4) > 0 {
    for task in @unended.filter(task => task.node == node) { later.execute(:act(task, :finish)) }
  }

  for _ in 0..@rng.below(10) { later.advance() }
  later
}

fn Rehearsal.lines_with(self, words: Str) -> List<Text> {
  report.lines(@cluster).filter(line => line.contains(words))
}

fn Rehearsal.expect_nothing_lost(self) {
  for words in ["Lost", "Cancelled", "expelled)"] { expect @lines_with(words) == [] }
}

test "retiring loses nothing, and every holder can still lend, use and release" (seed: Int) {
  has_deadline = each(false, true)
  var drawn = Rehearsal { ..Rehearsal(seed), may_expel: false }
  for _ in 0..15 {
    for _ in 0..8 { drawn.advance() }
    var later = drawn.copy_soon_after_retire(has_deadline)
    later.expect_nothing_lost()

    newcomer = Task { name: "newcomer", node: "spare" }
    later.execute(:add_node("spare", 1000))
    later.execute(:act(newcomer, :start))
    later.let_messages_through()
    later.expect_nothing_lost()
    expect later.awaited_loans() == []

    held = later.holds.values().filter(hold => not hold.is_dropped())
    holders = Set.of(held.map(hold => (hold.task, hold.name)))
    for (task, name) in holders {
      later.execute(:act(task, :lend(name, newcomer)))
      later.execute(:act(task, :use(name)))
    }

    later.execute(:settle)
    expect later.lines_with("newcomer on spare holds it").size == holders.size
    expect later.lines_with("is using it").size == holders.size

    for task in copy later.unended { later.execute(:act(task, :finish)) }
    later.execute(:settle)
    expect later.results.all((_, known) => known.is_freed)
    expect later.retiring.is_empty()
  }
}

fn Rehearsal.named(self, node: Str, title: Str) -> List<Text> {
  for line in report.lines_of(@cluster, node) {
    names = line.strip_prefix("  {title}: ") else continue
    return names.split_text(", ").map(name => "{name}")
  }

  []
}

fn Rehearsal.is_blocked(self, a: Str, b: Str) -> Bool { @is_cut(a, b) or @statuses[b] is :down }

// The other node's answer can't get here, or the request can't get there, or waits for a stuck
// move.
fn Rehearsal.keeps_answer_away(self, node: Str, other: Str) -> Bool {
  asked = @cluster.members[node].node.borrower.handles.filter(
    (_, handle) => not handle.pending.is_empty()
  )
  @is_blocked(node, other) or asked.any((reference, _) => {
    known = @results[reference.to]
    is_stuck =
      known.moving_to is some(to) and (@is_blocked(other, to) or @is_blocked(other, known.home))
    is_stuck or @forwardings.any((from, to) => from.1 == reference.to and @is_cut(from.0, to))
  })
}

test "after `settle`, a retiring node has left, or its report names what's in the way" (seed: Int) {
  has_deadline = each(false, true)
  var drawn = Rehearsal(seed)
  for _ in 0..30 {
    for _ in 0..4 { drawn.advance() }
    var later = drawn.copy_soon_after_retire(has_deadline)
    if drawn.rng.below(4) == 0 { later.execute(:expel(nodes[drawn.rng.below(nodes.size)])) }
    later.execute(:settle)
    for node in later.retiring {
      if later.statuses[node] is :down { continue }
      titles = ["Still running", "In use", "No room for", "Awaiting answers from"]
      expect titles.any(title => not later.named(node, title).is_empty())

      awaited = later.named(node, "Awaiting answers from")
      for other in awaited {
        expect later.statuses[other] is :up | :down and later.keeps_answer_away(node, other)
      }

      // Only a move that's stuck can leave a result that has somewhere to go.
      for name in later.named(node, "Not moved yet") {
        to = later.results[name].moving_to else panic("a result could move, and doesn't")
        peer = if to == node { later.results[name].home } else { to }
        expect awaited.has(peer) and later.is_blocked(node, peer)
      }
    }
  }
}
