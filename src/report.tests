import ./ledger { Step, Task }
import ./printing { printed_by }
import ./rehearsal { Lending, Rehearsal, capacity, nodes }

// ann has created x on a, and bo on b holds the only reference to it.
const opening = """
  node a 10
  node b 10
  node c 10
  task ann on a
  task bo on b
  task cy on c
  create x 5 by ann
  lend x from ann to bo
  finish ann
  settle

  """

fn report_after(commands: Str) -> List<Text> { printed_by(opening + commands) }

// The lines about results, without those about the time, the nodes and the network.
fn why(commands: Str) -> Text {
  report_after(commands)
    .filter(
      line => not ["Report", "Node", "Messages", "  x (5 MB) is held:"].any(
        start => line.starts_with(start)
      )
    )
    .map(line => "{line.trim()}")
    .join(" | ")
}

test why {
  ""                                   => "x#2: bo on b holds it"
  "drop x by bo; settle"               => "Freed: x"
  "use x by bo"                        => "x#2: bo on b is waiting to use it"
  "use x by bo; settle"                => "x#2: bo on b is using it"
  "use x by bo; settle; done x by bo"  => "x#2: bo on b holds it and is done using it, but a hasn't unpinned it"
  "lend x from bo to cy; drop x by bo" => "x#2: bo on b has dropped it, but a hasn't recorded the release, and is lending it to cy"
  "cut a c; lend x from bo to cy; drop x by bo; settle" => "x#3: cy on c has been lent it, and the reference is in transit (c is cut off from a)"
  "lend x from bo to cy; drop x by bo; finish cy; run 1" => "x#3: cy on c has no use for it, but a hasn't recorded that"
  "lend x from bo to cy; drop x by bo; finish cy; settle" => "Freed: x"
  "crash a; drop x by bo; settle"      => "x#2: bo on b has dropped it, but a hasn't recorded the release (a is down)"
  "crash a; drop x by bo; settle; restart a; settle" => "Freed: x"
  "crash b; settle"                    => "x#2: bo on b is silent, and keeps its claim until b restarts or is expelled"
  "use x by bo; settle; crash b"       => "x#2: bo on b is silent, and keeps its claim and its pin until b restarts or is expelled"
  "expel b"                            => "x#2: bo on b is gone, since b was expelled, but a hasn't written it off yet"
  "expel b; settle"                    => "Freed: x"
  "expel a; settle"                    => "Lost with an expelled node: x, still wanted by bo"
}

test "a crashed node isn't said to keep what a message in flight may end" {
  silent = "x#2: bo on b is silent, and keeps its claim"
  until = "until b restarts or is expelled"
  expect why("drop x by bo; crash b")
    == "x#2: bo on b has dropped it, but a hasn't recorded the release (b is down)"
  expect why("drop x by bo; crash b; settle") == "Freed: x"
  expect why("lose release; drop x by bo; crash b") == "{silent} {until}"
  expect why("lend x from bo to cy; drop x by bo; finish cy; run 2; crash c")
    == "x#3: cy on c has no use for it, but a hasn't recorded that (c is down)"

  using = "use x by bo; settle"
  expect why("{using}; done x by bo; crash b") == "{silent} {until}, but its `done` is in flight"
  expect why("{using}; lose done; done x by bo; crash b") == "{silent} and its pin {until}"
  expect why("{using}; repeat done 50; done x by bo; use x by bo; run 5; crash b")
    == "{silent} and its pin {until}"
}

test "a crashed node keeps its pin if the `done` in flight can't end it" {
  pinned = "x#2: bo on b is silent, and keeps its claim and its pin until b restarts or is expelled"
  spent = "repeat done 50; done x by bo; use x by bo; run 5; lose done"
  early = "lose lend; lend x from bo to cy"
  expect why("use x by bo; settle; {spent}; done x by bo; crash b") == pinned
  expect why("use x by bo; settle; {early}; done x by bo; crash b")
    == "{pinned}; a hasn't recorded its loan to cy"
}

type Fate = arrives | lost | repeated
data Turn { is_loan: Bool, fate: Fate, then_waits: Bool }

test "a crashed node's `done` is reported just if it goes on to unpin" (turns: List<Turn>) {
  var commands: List<Text> = ["use x by bo", "settle"], is_using = true
  for turn in turns {
    kind = if turn.is_loan { "lend" } else if is_using { "done" } else { "use" }
    if turn.fate is :lost { commands.push("lose {kind}") }
    if turn.fate is :repeated { commands.push("repeat {kind} 50") }
    commands.push(if turn.is_loan { "lend x from bo to cy" } else { "{kind} x by bo" })
    if turn.then_waits { commands.push("run 3") }
    if not turn.is_loan { is_using = not is_using }
  }

  commands.append(["crash b", "report", "settle"])
  printed = printed_by(opening + commands.join("\n"), :events).join("\n")
  (so_far, some(later)) = printed.cut_text("Messages:") else panic("there's a report")
  expect so_far.contains("`done` is in flight") == later.contains("unpins x")
}

test "moves that are cut short" {
  holder = "x#2: bo on b holds it"
  expect why("crash c; move x to c; settle")
    == "x (5 MB) is held until its move to c ends (c is down): | {holder}"
  expect why("move x to c; run 1")
    == "x (5 MB) is held until its move to c ends: | {holder} | x (5 MB) is arriving from a"
  expect why("move x to c; run 1; crash a; settle; expel c; restart a; settle") == holder
  expect why("move x to c; run 1; expel a")
    == "x (5 MB) is arriving from a (a was expelled) | {holder}"
  expect why("move x to c; run 1; expel a; settle") == holder
  expect why("move x to c; run 1; drop x by bo; expel a; cut b c; settle")
    == "x#2: bo on b has no use for it, but c hasn't recorded that (b is cut off from c)"
  expect why("move x to c; expel a; settle") == "Lost with an expelled node: x, still wanted by bo"
}

test "the old home keeps a result if the new one is expelled with its `ready` in flight" {
  expect why("move x to c; run 1; expel c; settle") == "x#2: bo on b holds it"
}

test "a result that comes back replaces its forwarding entry" {
  expect why("crash b; move x to c; settle; move x to a; settle; restart b; settle") == "Freed: x"
}

test "a whole report" {
  expect report_after(
    "cut a b; move x to c; settle; create y 9 by cy; create z 1 by bo; drop z by bo; node d 1; expel d"
  )
    == [
      "Report at tick 11",
      "Node a: up, 0 of 10 MB",
      "  x is forwarded to c, until a hears from b",
      "Node b: up, 0 of 10 MB",
      "Node c: up, 14 of 10 MB, which is over its limit",
      "  x (5 MB) is held:",
      "    x#2: bo on b holds it",
      "  y (9 MB) is held:",
      "    y#1: cy on c holds it",
      "Node d: expelled",
      "Freed: z",
      "Messages: 14 sent, 0 lost, 0 repeated, 5 in flight",
    ]
}

test "`report NODE` prints one node's part, and stands in for the closing report" {
  expect report_after("report a")
    == ["Node a: up, 5 of 10 MB", "  x (5 MB) is held:", "    x#2: bo on b holds it"]
  expect report_after("expel a; crash b; report a; report b")
    == ["Node a: expelled", "Node b: down, 0 of 10 MB"]
  expect report_after("report c; heal")[..2] == ["Node c: up, 0 of 10 MB", "Report at tick 2"]
}

// All that's printed by a script that starts with ann on a, bo on b and cy on c.
fn reports_of(commands: Str) -> List<Text> {
  cast = "node a 100; node b 100; node c 100; task ann on a; task bo on b; task cy on c"
  printed_by("{cast}; {commands}")
}

const only_bo_holds_x = "create x 40 by ann; lend x from ann to bo; drop x by ann; settle"

test "a silent lender's line names the loans that an expulsion would cancel" {
  expect why("cut a b; lend x from bo to cy; settle; crash b")
    == "x#2: bo on b is silent, and keeps its claim until b restarts or is expelled; a hasn't recorded its loan to cy"
  expect why("use x by bo; settle; lend x from bo to cy; done x by bo; crash b")
    .ends_with("is expelled, but its `done` is in flight; a hasn't recorded its loan to cy")
  expect reports_of("""
    task di on c; {only_bo_holds_x}; use x by bo; settle
    cut a b; lend x from bo to di; lend x from bo to cy; settle; crash b; heal; report
    restart b; settle
    """)
    == [
      "Report at tick 11",
      "Node a: up, 40 of 100 MB",
      "  x (40 MB) is held:",
      "    x#2: bo on b is silent, and keeps its claim and its pin until b restarts or is expelled; a hasn't recorded its loans to di, cy",
      "Node b: down, 0 of 100 MB",
      "Node c: up, 0 of 100 MB",
      "Messages: 7 sent, 0 lost, 0 repeated, 0 in flight",
      "Report at tick 23",
      "Node a: up, 40 of 100 MB",
      "  x (40 MB) is held:",
      "    x#3: di on c holds it",
      "    x#4: cy on c holds it",
      "Node b: up, 0 of 100 MB",
      "Node c: up, 0 of 100 MB",
      "Messages: 15 sent, 0 lost, 0 repeated, 0 in flight",
    ]
}

test "an expelled lender's line names its loans, and the node that it's listed under" {
  expect why("lend x from bo to cy; expel b")
    == "x#2: bo on b is gone, since b was expelled, but a hasn't written it off yet; a hasn't recorded its loan to cy"
  expect why("cut a b; cut b c; move x to c; settle; lend x from bo to cy; expel b")
    .ends_with("but c hasn't written it off yet; c hasn't recorded its loan to cy")
}

test "a recorded loan outlives its lender, who needn't have heard so" {
  expect reports_of("""
    {only_bo_holds_x}; lose confirmed; lend x from bo to cy; run 1; crash b; report
    expel b; settle
    """)
    == [
      "Report at tick 3",
      "Node a: up, 40 of 100 MB",
      "  x (40 MB) is held:",
      "    x#2: bo on b is silent, and keeps its claim until b restarts or is expelled",
      "    x#3: cy on c has been lent it, and the reference is in transit",
      "Node b: down, 0 of 100 MB",
      "Node c: up, 0 of 100 MB",
      "Messages: 5 sent, 1 lost, 0 repeated, 1 in flight",
      "Report at tick 5",
      "Node a: up, 40 of 100 MB",
      "  x (40 MB) is held:",
      "    x#3: cy on c holds it",
      "Node b: expelled",
      "Node c: up, 0 of 100 MB",
      "Messages: 8 sent, 1 lost, 0 repeated, 0 in flight",
    ]
}

test "a cancelled loan is reported" {
  expect reports_of("{only_bo_holds_x}; lend x from bo to cy; expel b; settle") == [
    "Report at tick 3",
    "Node a: up, 0 of 100 MB",
    "Node b: expelled",
    "Node c: up, 0 of 100 MB",
    "Freed: x",
    "Cancelled by an expulsion: bo's loan of x to cy",
    "Messages: 5 sent, 0 lost, 0 repeated, 0 in flight",
  ]
}

test "a cancelled loan is reported for just as long as its borrower is live" {
  cancelled = "Cancelled by an expulsion: bo's loan of x to cy"
  start = "task al on a; lend x from bo to al; settle; lend x from bo to cy; expel b; settle"
  expect why("{start}; lend x from al to cy; drop x by al; settle")
    == "x#4: cy on c holds it | {cancelled}"
  expect why("{start}; {each("finish cy", "crash c", "restart c", "expel c")}")
    == "x#3: al on a holds it"
}

test "cancelled loans are sorted by result, then lender, then borrower" {
  loans = "lend x from bo to cy; lend x from al to di; lend x from al to cy; lend w from bo to di"
  expect why("""
    task al on b; task di on c; task ed on a; create w 1 by ed
    lend w from ed to bo; finish ed; lend x from bo to al; settle; {loans}; expel b; settle
    """)
      .split_text(" | Cancelled by an expulsion: ")
      .list()
    == [
      "Freed: x, w",
      "bo's loan of w to di",
      "al's loan of x to cy",
      "al's loan of x to di",
      "bo's loan of x to cy",
    ]
}

test "a forwarded loan is cancelled only if the news of the expulsion overtakes it" {
  moved = "node d 100; {only_bo_holds_x}; cut b d; cut a b; move x to d; settle; heal a b"
  expect reports_of("{moved}; lend x from bo to cy; delay lend 50; run 1; expel b; settle") == [
    "Report at tick 64",
    "Node a: up, 0 of 100 MB",
    "Node b: expelled",
    "Node c: up, 0 of 100 MB",
    "Node d: up, 0 of 100 MB",
    "Freed: x",
    "Cancelled by an expulsion: bo's loan of x to cy",
    "Messages: 15 sent, 0 lost, 0 repeated, 0 in flight",
  ]
  expect reports_of("{moved}; lend x from bo to cy; run 1; expel b; settle") == [
    "Report at tick 15",
    "Node a: up, 0 of 100 MB",
    "Node b: expelled",
    "Node c: up, 0 of 100 MB",
    "Node d: up, 40 of 100 MB",
    "  x (40 MB) is held:",
    "    x#3: cy on c holds it",
    "Messages: 17 sent, 0 lost, 0 repeated, 0 in flight",
  ]
}

test "a lost result is still wanted by a task that never received its loan" {
  expect reports_of("create x 40 by ann; lend x from ann to bo; expel a; settle") == [
    "Report at tick 1",
    "Node a: expelled",
    "Node b: up, 0 of 100 MB",
    "Node c: up, 0 of 100 MB",
    "Lost with an expelled node: x, still wanted by bo",
    "Messages: 3 sent, 0 lost, 0 repeated, 0 in flight",
  ]
}

test "a lost result names each live holder or borrower once, even if it was lent after the loss" {
  expect reports_of("""
    task al on b; task di on b; task ed on b; create x 40 by ann
    lend x from ann to bo; lend x from ann to di; settle; drop x by di
    lend x from ann to bo; lend x from ann to cy; lend x from ann to ed; expel a; settle
    lend x from bo to al; finish ed; crash c; settle
    """)
    == [
      "Report at tick 4",
      "Node a: expelled",
      "Node b: up, 0 of 100 MB",
      "Node c: down, 0 of 100 MB",
      "Lost with an expelled node: x, still wanted by al, bo",
      "Messages: 11 sent, 0 lost, 0 repeated, 0 in flight",
    ]
}

test "a lost result is still wanted for a second loan, but not for a refused one" {
  lost = "Lost with an expelled node: x, still wanted by"
  second = "lend x from bo to cy; run 1; lose grant; lend x from bo to cy; run 2; drop x by cy"
  expect why("{second}; expel a") == "{lost} bo, cy"
  expect why("expel a; lend x from cy to cy").ends_with("{lost} bo")
}

test "cancelled loans are warned of, then reported, and still count once their result is lost" {
  expect reports_of("""
    task di on c; create y 10 by ann; create x 40 by ann
    lend y from ann to bo; lend x from ann to bo; settle
    lend y from bo to cy; lend x from bo to di; lend x from bo to cy; lend x from bo to di
    expel b; report; settle; report; finish di; expel a; settle
    """)
    == [
      "Report at tick 2",
      "Node a: up, 50 of 100 MB",
      "  x (40 MB) is held:",
      "    x#1: ann on a holds it",
      "    x#2: bo on b is gone, since b was expelled, but a hasn't written it off yet; a hasn't recorded its loans to di, cy, di",
      "  y (10 MB) is held:",
      "    y#1: ann on a holds it",
      "    y#2: bo on b is gone, since b was expelled, but a hasn't written it off yet; a hasn't recorded its loan to cy",
      "Node b: expelled",
      "Node c: up, 0 of 100 MB",
      "Messages: 10 sent, 0 lost, 0 repeated, 6 in flight",
      "Report at tick 3",
      "Node a: up, 50 of 100 MB",
      "  x (40 MB) is held:",
      "    x#1: ann on a holds it",
      "  y (10 MB) is held:",
      "    y#1: ann on a holds it",
      "Node b: expelled",
      "Node c: up, 0 of 100 MB",
      "Cancelled by an expulsion: bo's loan of x to cy",
      "Cancelled by an expulsion: bo's loan of x to di",
      "Cancelled by an expulsion: bo's loan of x to di",
      "Cancelled by an expulsion: bo's loan of y to cy",
      "Messages: 10 sent, 0 lost, 0 repeated, 0 in flight",
      "Report at tick 4",
      "Node a: expelled",
      "Node b: expelled",
      "Node c: up, 0 of 100 MB",
      "Lost with an expelled node: y, still wanted by cy",
      "Lost with an expelled node: x, still wanted by cy",
      "Cancelled by an expulsion: bo's loan of x to cy",
      "Cancelled by an expulsion: bo's loan of y to cy",
      "Messages: 11 sent, 0 lost, 0 repeated, 0 in flight",
    ]
}

// The rest judges the reports of drawn scripts.

// A reference's line, with the node and the result's line that it stands under.
data Reason { home: Text, heading: Text, text: Text }

fn reasons(cluster: Cluster) -> Map<Reference, Reason> {
  var found = Map<Reference, Reason>(), home = "", heading = ""
  for line in lines(cluster) {
    if line.strip_prefix("Node ") is some(rest) {
      home = rest.cut(':').0
    } else if line.starts_with("    ") {
      (name, some(rest)) = line.trim().cut('#') else panic("a reason has a label")
      (digits, some(text)) = rest.cut_text(": ") else panic("a reason follows its label")
      reference = Reference { to: name, number: digits.to_int() else panic("a label has a number") }
      expect heading.starts_with("  {name} (") and not found.has(reference)
      found[reference] = Reason { home, heading, text }
    } else {
      heading = line
    }
  }

  found
}

fn Rehearsal.obstacle(self, home: Str, other: Str) -> Text {
  causes = [
    (@statuses[other] is :expelled, " ({other} was expelled)"),
    (@statuses[other] is :retired, " ({other} has retired)"),
    (@statuses[other] is :down, " ({other} is down)"),
    (@is_cut(home, other), " ({other} is cut off from {home})"),
    (@statuses[home] is :down, " ({home} is down)"),
  ]

  causes.first_where(cause => cause.0)?.1 else ""
}

// What's true of a reference, going by the script and by how many steps its home has recorded. That
// doesn't show whether a task has heard of its pin, so then there are two answers.
fn Rehearsal.true_reasons(self, home: Str, reference: Reference) -> List<Text> {
  entry = @cluster.members[home].node.store.results[reference.to].ledger.entries[reference.number]
  hold = @holds.get(label(reference))
  task = hold?.task else entry.holder
  who = "{task.name} on {task.node}"
  steps: List<Step> = hold?.steps else []
  last_use = steps.find_last_where(step => step is :begin_use | :end_use)
  is_pinned =
    steps[..entry.steps_taken].last_where(step => step is :begin_use | :end_use) == :begin_use

  // Whatever has become of the holder, its line names each loan that the home doesn't know of.
  loans =
    steps[entry.steps_taken..].filter_map(step => if step is :lend(to) { to.name } else { none })
  warning = match loans {
    [] => ""
    [only] => "; {home} hasn't recorded its loan to {only}"
    else => "; {home} hasn't recorded its loans to {loans.join(", ")}"
  }

  if @statuses[task.node] is :expelled {
    gone = "{who} is gone, since {task.node} was expelled"
    return ["{gone}, but {home} hasn't written it off yet{warning}"]
  }

  // What a crashed node has in flight may end its claim or its pin. Another test looks at whether
  // it does.
  is_down = @statuses[task.node] is :down
  is_quiet = @cluster.network.in_flight().is_empty()
  has_let_go = steps.has(:release) or not @live.has(task)
  until = "until {task.node} restarts or is expelled"
  pin = if is_pinned { " and its pin" } else { "" }
  var silences = List<Text>()
  if is_down {
    silences.push("{who} is silent, and keeps its claim{pin} {until}{warning}")
    if not is_quiet and steps[entry.steps_taken..].has(:end_use) {
      done = "but its `done` is in flight"
      silences.push("{who} is silent, and keeps its claim {until}, {done}{warning}")
    }

    if is_quiet or not has_let_go { return silences }
  }

  // A node forgets a release that it sent to a home that's been expelled.
  is_forgotten = steps.has(:release)
    and @statuses.any((_, status) => status is :expelled)
    and not @cluster.members[task.node].node.borrower.handles.has(reference)
  states: List<Text> = if hold is none and @live.has(task) {
    ["has been lent it, and the reference is in transit"]
  } else if hold is none or is_forgotten {
    ["has no use for it, but {home} hasn't recorded that"]
  } else if steps.has(:release) {
    ["has dropped it, but {home} hasn't recorded the release"]
  } else if last_use is some(at) and steps[at] is :begin_use {
    if at < entry.steps_taken {
      ["is waiting to use it", "is using it"]
    } else {
      ["is waiting to use it"]
    }
  } else if is_pinned {
    ["holds it and is done using it, but {home} hasn't unpinned it"]
  } else {
    ["holds it"]
  }

  lending = if loans.is_empty() { "" } else { ", and is lending it to {loans.join(", ")}" }
  silences + states.map(state => "{who} {state}{lending}{@obstacle(home, task.node)}")
}

test "each reason agrees with the script, and every holder has one" (seed: Int) {
  var drawn = Rehearsal(seed)
  for _ in 0..150 {
    drawn.advance()
    given = reasons(drawn.cluster)
    for reference, why in given { expect drawn.true_reasons(why.home, reference).has(why.text) }

    listed = given.map((reference, _) => label(reference))
    for held, hold in drawn.holds {
      if hold.is_dropped() or drawn.statuses[hold.task.node] is :expelled { continue }
      expect listed.has(held) or drawn.is_lost(hold.name)
    }
  }
}

fn Rehearsal.has_copy(self, node: Str, name: Str) -> Bool {
  @cluster.members[node].node.store.results.has(name)
}

fn Rehearsal.is_lost(self, name: Str) -> Bool {
  keepers = nodes.filter(node => @has_copy(node, name))
  not @results[name].is_freed
    and not keepers.is_empty()
    and keepers.all(node => @statuses[node] is :expelled)
}

// A node's lines, without the reasons.
fn Rehearsal.outline(self, node: Str) -> List<Text> {
  if @statuses[node] is :expelled { return ["Node {node}: expelled"] }
  if @statuses[node] is :retired { return ["Node {node}: retired"] }
  var outline = List<Text>(), used = 0
  names = @results.keys().sorted()
  for name in names.filter(name => @has_copy(node, name)) {
    known = @results[name]
    stage = if known.home != node {
      "is arriving from {known.home}{@obstacle(node, known.home)}"
    } else if known.moving_to is some(to) {
      "is held until its move to {to} ends{@obstacle(node, to)}:"
    } else {
      "is held:"
    }

    used += known.size
    outline.push("  {name} ({known.size} MB) {stage}")
  }

  for name in names {
    to = @forwardings.get((node, name)) else continue
    untold = @cluster.members[node].node.store.forwardings[name].untold
    awaited = nodes.filter(other => untold.any((_, task) => task.node == other))
    outline.push("  {name} is forwarded to {to}, until {node} hears from {awaited.join(", ")}")
  }

  excess = if used > capacity { ", which is over its limit" } else { "" }
  state = @statuses[node].name + if @retiring.has(node) { " and retiring" } else { "" }
  outline.insert(0, "Node {node}: {state}, {used} of {capacity} MB{excess}")
  if @retiring.has(node) { outline.append(@in_the_way(node)) }
  if @deadlines.get(node) is some(tick) {
    has_come = tick <= @cluster.now
    outline.push(if has_come { "  Overdue since tick {tick}" } else { "  Deadline: tick {tick}" })
  }

  outline
}

fn Rehearsal.fits(self, name: Str, from: Str, to: Str) -> Bool {
  used = @results.filter((other, _) => @has_copy(to, other)).values().sum(known => known.size)
  @statuses[to] is :up
    and not @retiring.has(to)
    and not @is_cut(from, to)
    and used + @results[name].size <= capacity
}

// A retiring node's last lines. The log doesn't show answers, so retirement.tests judges that one.
fn Rehearsal.in_the_way(self, node: Str) -> List<Text> {
  var named = Map<Text, List<Text>>()
  named["Still running"] = @live.filter(task => task.node == node).map(task => task.name)
  for title in ["In use", "No room for", "Not moved yet"] { named[title] = [] }
  for name, kept in @cluster.members[node].node.store.results {
    has_room = nodes.any(other => @fits(name, node, other))
    title = if kept.ledger.entries.any((_, entry) => entry.is_using) {
      "In use"
    } else if has_room or @results[name].moving_to is not none {
      "Not moved yet"
    } else {
      "No room for"
    }

    named[title].push(name)
  }

  named
    .filter((_, names) => not names.is_empty())
    .map((title, names) => "  {title}: {names.sorted().join(", ")}")
}

fn Rehearsal.wants(self, task: Task, name: Str) -> Bool {
  is_owed =
    @loans.any(loan => loan.name == name and loan.borrower == task and not @has_arrived(loan))
  @is_up_and_running(task) and (is_owed or not @held_by(task, name).is_empty())
}

fn Lending.cancelled_line(self) -> Text {
  "Cancelled by an expulsion: {@lender}'s loan of {@name} to {@borrower.name}"
}

test "each result is reported where the log left it, or as freed or lost" (seed: Int) {
  var drawn = Rehearsal(seed)
  for _ in 0..150 {
    drawn.advance()
    var expected = nodes.flat_map(node => drawn.outline(node))
    freed = drawn.results.filter((_, known) => known.is_freed).keys()
    if not freed.is_empty() { expected.push("Freed: {freed.join(", ")}") }
    for name in drawn.results.keys().filter(name => drawn.is_lost(name)) {
      tasks = drawn.tasks.filter(task => drawn.wants(task, name)).map(task => task.name)
      wanted = if tasks.is_empty() { "" } else { ", still wanted by {tasks.sorted().join(", ")}" }
      expected.push("Lost with an expelled node: {name}{wanted}")
    }

    cancelled = drawn.awaited_loans().filter(loan => loan.outcome is :cancelled)
    for loan in cancelled.sorted_by(loan => (loan.name, loan.lender, loan.borrower.name)) {
      expected.push(loan.cancelled_line())
    }

    printed = lines(drawn.cluster)
      .filter(line => not line.starts_with("    ") and not line.starts_with("  Awaiting"))
    expect printed[1..printed.size - 1] == expected
  }
}

// The result and the borrower of each loan that a report names, in any of its wordings.
fn named_loans(cluster: Cluster) -> List<(Text, Text)> {
  var named = List<(Text, Text)>()
  for reference, why in reasons(cluster) {
    text = why.text.cut_text(" (").0
    if text.ends_with("in transit") { named.push((reference.to, text.cut(' ').0)) }
    for words in ["is lending it to ", "its loan to ", "its loans to "] {
      borrowers = text.cut_text(words).1 else continue
      for borrower in borrowers.split_text(", ") { named.push((reference.to, borrower)) }
    }
  }

  for line in lines(cluster) {
    if line.words().list() is ["Cancelled", .., name, "to", borrower] {
      named.push((name, borrower))
    }
  }

  named
}

test "each loan that a live task has yet to receive is named exactly once" (seed: Int) {
  var drawn = Rehearsal(seed)
  for _ in 0..150 {
    drawn.advance()
    live = drawn.tasks.filter(task => drawn.is_up_and_running(task)).map(task => task.name)
    awaited = drawn.awaited_loans().filter(loan => not drawn.is_lost(loan.name))
    expect named_loans(drawn.cluster).filter(((_, borrower)) => live.has(borrower)).sorted()
      == awaited.map(loan => (loan.name, loan.borrower.name)).sorted()
  }
}

// Drawn scripts seldom expel a node, so this tries it at many moments.
test "once all else gets through, just the loans reported as cancelled haven't arrived" (
  seed: Int,
) {
  var drawn = Rehearsal(seed)
  for _ in 0..30 {
    for _ in 0..4 { drawn.advance() }
    var later = copy drawn
    later.execute(:expel(nodes[drawn.rng.below(nodes.size)]))
    later.execute(:run(u32(drawn.rng.between(1, 12))))
    early = lines(later.cluster).filter(line => line.starts_with("Cancelled"))

    running = later.live.filter(task => later.statuses[task.node] is not :down)
    later.let_messages_through()
    ended = running.filter(task => not later.live.has(task))
    last = lines(later.cluster).filter(line => line.starts_with("Cancelled"))
    missing = later.awaited_loans()
    for line in early + last {
      // A loan's line goes with its borrower, if a deadline has ended that since.
      if ended.any(task => line.ends_with(" to {task.name}")) {
        expect not last.has(line)
        continue
      }

      expect early.count(other => other == line)
        <= last.count(other => other == line)
        <= missing.count(loan => loan.cancelled_line() == line)
    }

    for loan in missing {
      expect last.has(loan.cancelled_line()) or later.is_lost(loan.name)
    }
  }
}

fn names_obstacle(line: Str) -> Bool { line.trim_suffix(":").ends_with(")") }

fn is_waiting(text: Str) -> Bool {
  ["hasn't", "in transit", "is waiting", "is lending", "in flight"].any(
    words => text.contains(words)
  )
}

test "a holder that's said to keep a result still does after more time" (seed: Int) {
  var drawn = Rehearsal(seed)
  for _ in 0..100 {
    drawn.advance()
    var later = copy drawn
    later.execute(:settle)
    afterward = reasons(later.cluster)
    for reference, why in reasons(drawn.cluster) {
      // Only a deadline ends a task during `settle`, and the rehearsal checks that it was due.
      if drawn.holds.get(label(reference)) is some(hold)
          and drawn.live.has(hold.task)
          and not later.live.has(hold.task) {
        continue
      }

      for promise in ["holds it", "is using it", "keeps its claim", "and its pin"] {
        if why.text.contains(promise) {
          expect afterward.get(reference)?.text.contains(promise) == true
        }
      }
    }
  }
}

test "after `settle`, whatever still waits has something in its way" (seed: Int) {
  var drawn = Rehearsal(seed)
  for _ in 0..30 {
    for _ in 0..5 { drawn.advance() }
    var later = copy drawn
    later.execute(:settle)
    for _, why in reasons(later.cluster) {
      // The loans after a semicolon wait for a node that the line has called silent or gone.
      if not is_waiting(why.text.cut(';').0) or later.statuses[why.home] is :down { continue }
      expect names_obstacle(why.text) or names_obstacle(why.heading)
    }

    for line in lines(later.cluster) {
      if line.contains("its move to") or line.contains("is arriving") {
        expect names_obstacle(line)
      }

      (start, some(awaited)) = line.cut_text(" hears from ") else continue
      node = start.words().last() else panic("a forwarding line names its node")
      for other in awaited.split_text(", ") { expect later.obstacle(node, other) != "" }
    }
  }
}
