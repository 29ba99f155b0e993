// Judges the reports of drawn scripts against a model of the report. The model has wording of its
// own, so that a slip in report.stet can't change both.
import ./cluster { Cluster }
import ./ledger { Step, Task }
import ./protocol { Reference }
import ./rehearsal { Lending, Rehearsal, capacity, nodes }
import ./report
import ./wording { label }

// A reference's line, with the node and the result's line that it stands under.
data Reason { home: Text, heading: Text, text: Text }

fn reasons(cluster: Cluster) -> Map<Reference, Reason> {
  var found = Map<Reference, Reason>(), home = "", heading = ""
  for line in report.lines(cluster) {
    if line.strip_prefix("Node ") is some(rest) {
      home = rest.cut(':').0
    } else if line.starts_with("    ") {
      (name, some(rest)) = line.trim().cut('#') else panic("a reason has a label")
      (digits, some(text)) = rest.cut_text(": ") else panic("a reason follows its label")
      reference = Reference { to: name, number: digits.to_int() else panic("a label has a number") }
      expect heading.starts_with("  {name} (") and not found.has(reference)
      found[reference] = Reason { home, heading, text }
    } else {
      heading = line
    }
  }

  found
}

fn Rehearsal.obstacle(self, home: Str, other: Str) -> Text {
  causes = [
    (@statuses[other] is :expelled, " ({other} was expelled)"),
    (@statuses[other] is :retired, " ({other} has retired)"),
    (@statuses[other] is :down, " ({other} is down)"),
    (@is_cut(home, other), " ({other} is cut off from {home})"),
    (@statuses[home] is :down, " ({home} is down)"),
  ]

  causes.first_where(cause => cause.0)?.1 else ""
}

// What's true of a reference, going by the script and by how many steps its home has recorded. That
// doesn't show whether a task has heard of its pin, so then there are two answers.
fn Rehearsal.true_reasons(self, home: Str, reference: Reference) -> List<Text> {
  entry = @cluster.members[home].node.store.results[reference.to].ledger.entries[reference.number]
  hold = @holds.get(label(reference))
  task = hold?.task else entry.holder
  who = "{task.name} on {task.node}"
  steps: List<Step> = hold?.steps else []
  last_use = steps.find_last_where(step => step is :begin_use | :end_use)
  is_pinned =
    steps[..entry.steps_taken].last_where(step => step is :begin_use | :end_use) == :begin_use

  // Whatever has become of the holder, its line names each loan that the home doesn't know of.
  loans =
    steps[entry.steps_taken..].filter_map(step => if step is :lend(to) { to.name } else { none })
  warning = match loans {
    [] => ""
    [only] => "; {home} hasn't recorded its loan to {only}"
    else => "; {home} hasn't recorded its loans to {loans.join(", ")}"
  }

  if @statuses[task.node] is :expelled {
    gone = "{who} is gone, since {task.node} was expelled"
    return ["{gone}, but {home} hasn't written it off yet{warning}"]
  }

  // What a crashed node has in flight may end its claim or its pin. Another test looks at whether
  // it does.
  is_down = @statuses[task.node] is :down
  is_quiet = @cluster.network.in_flight().is_empty()
  has_let_go = steps.has(:release) or not @unended.has(task)
  until = "until {task.node} restarts or is expelled"
  pin = if is_pinned { " and its pin" } else { "" }
  var silences = List<Text>()
  if is_down {
    silences.push("{who} is silent, and keeps its claim{pin} {until}{warning}")
    if not is_quiet and steps[entry.steps_taken..].has(:end_use) {
      done = "but its `done` is in flight"
      silences.push("{who} is silent, and keeps its claim {until}, {done}{warning}")
    }

    if is_quiet or not has_let_go { return silences }
  }

  // A node forgets a release that it sent to a home that's been expelled.
  is_forgotten = steps.has(:release)
    and @statuses.any((_, status) => status is :expelled)
    and not @cluster.members[task.node].node.borrower.handles.has(reference)
  states: List<Text> = if hold is none and @unended.has(task) {
    ["has been lent it, and the reference is in transit"]
  } else if hold is none or is_forgotten {
    ["has no use for it, but {home} hasn't recorded that"]
  } else if steps.has(:release) {
    ["has dropped it, but {home} hasn't recorded the release"]
  } else if last_use is some(at) and steps[at] is :begin_use {
    if at < entry.steps_taken {
      ["is waiting to use it", "is using it"]
    } else {
      ["is waiting to use it"]
    }
  } else if is_pinned {
    ["holds it and is done using it, but {home} hasn't unpinned it"]
  } else {
    ["holds it"]
  }

  lending = if loans.is_empty() { "" } else { ", and is lending it to {loans.join(", ")}" }
  silences + states.map(state => "{who} {state}{lending}{@obstacle(home, task.node)}")
}

test "each reason agrees with the script, and every holder has one" (seed: Int) {
  var drawn = Rehearsal(seed)
  for _ in 0..150 {
    drawn.advance()
    given = reasons(drawn.cluster)
    for reference, why in given { expect drawn.true_reasons(why.home, reference).has(why.text) }

    listed = given.map((reference, _) => label(reference))
    for held, hold in drawn.holds {
      if hold.is_dropped() or drawn.statuses[hold.task.node] is :expelled { continue }
      expect listed.has(held) or drawn.is_lost(hold.name)
    }
  }
}

fn Rehearsal.has_copy(self, node: Str, name: Str) -> Bool {
  @cluster.members[node].node.store.results.has(name)
}

fn Rehearsal.is_lost(self, name: Str) -> Bool {
  keepers = nodes.filter(node => @has_copy(node, name))
  not @results[name].is_freed
    and not keepers.is_empty()
    and keepers.all(node => @statuses[node] is :expelled)
}

// A node's lines, without the reasons.
fn Rehearsal.outline(self, node: Str) -> List<Text> {
  if @statuses[node] is :expelled { return ["Node {node}: expelled"] }
  if @statuses[node] is :retired { return ["Node {node}: retired"] }
  var outline = List<Text>(), used = 0
  names = @results.keys().sorted()
  for name in names.filter(name => @has_copy(node, name)) {
    known = @results[name]
    stage = if known.home != node {
      "is arriving from {known.home}{@obstacle(node, known.home)}"
    } else if known.moving_to is some(to) {
      "is held until its move to {to} ends{@obstacle(node, to)}:"
    } else {
      "is held:"
    }

    used += known.size
    outline.push("  {name} ({known.size} MB) {stage}")
  }

  for name in names {
    to = @forwardings.get((node, name)) else continue
    untold = @cluster.members[node].node.store.forwardings[name].untold
    awaited = nodes.filter(other => untold.any((_, task) => task.node == other))
    outline.push("  {name} is forwarded to {to}, until {node} hears from {awaited.join(", ")}")
  }

  excess = if used > capacity { ", which is over its limit" } else { "" }
  state = @statuses[node].name + if @retiring.has(node) { " and retiring" } else { "" }
  outline.insert(0, "Node {node}: {state}, {used} of {capacity} MB{excess}")
  if @retiring.has(node) { outline.append(@in_the_way(node)) }
  if @deadlines.get(node) is some(tick) {
    has_come = tick <= @cluster.now
    outline.push(if has_come { "  Overdue since tick {tick}" } else { "  Deadline: tick {tick}" })
  }

  outline
}

fn Rehearsal.fits(self, name: Str, from: Str, to: Str) -> Bool {
  used = @results.filter((other, _) => @has_copy(to, other)).values().sum(known => known.size)
  @statuses[to] is :up
    and not @retiring.has(to)
    and not @is_cut(from, to)
    and used + @results[name].size <= capacity
}

// A retiring node's last lines. The log doesn't show answers, so retirement.tests judges that one.
fn Rehearsal.in_the_way(self, node: Str) -> List<Text> {
  var named = Map<Text, List<Text>>()
  named["Still running"] = @unended.filter(task => task.node == node).map(task => task.name)
  for title in ["In use", "No room for", "Not moved yet"] { named[title] = [] }
  for name, kept in @cluster.members[node].node.store.results {
    has_room = nodes.any(other => @fits(name, node, other))
    title = if kept.ledger.entries.any((_, entry) => entry.is_using) {
      "In use"
    } else if has_room or @results[name].moving_to is not none {
      "Not moved yet"
    } else {
      "No room for"
    }

    named[title].push(name)
  }

  named
    .filter((_, names) => not names.is_empty())
    .map((title, names) => "  {title}: {names.sorted().join(", ")}")
}

fn Rehearsal.wants(self, task: Task, name: Str) -> Bool {
  is_owed =
    @loans.any(loan => loan.name == name and loan.borrower == task and not @has_arrived(loan))
  @is_live(task) and (is_owed or not @held_by(task, name).is_empty())
}

fn Lending.cancelled_line(self) -> Text {
  "Cancelled by an expulsion: {@lender}'s loan of {@name} to {@borrower.name}"
}

test "each result is reported where the log left it, or as freed or lost" (seed: Int) {
  var drawn = Rehearsal(seed)
  for _ in 0..150 {
    drawn.advance()
    var expected = nodes.flat_map(node => drawn.outline(node))
    freed = drawn.results.filter((_, known) => known.is_freed).keys()
    if not freed.is_empty() { expected.push("Freed: {freed.join(", ")}") }
    for name in drawn.results.keys().filter(name => drawn.is_lost(name)) {
      tasks = drawn.tasks.filter(task => drawn.wants(task, name)).map(task => task.name)
      wanted = if tasks.is_empty() { "" } else { ", still wanted by {tasks.sorted().join(", ")}" }
      expected.push("Lost with an expelled node: {name}{wanted}")
    }

    cancelled = drawn.awaited_loans().filter(loan => loan.outcome is :cancelled)
    for loan in cancelled.sorted_by(loan => (loan.name, loan.lender, loan.borrower.name)) {
      expected.push(loan.cancelled_line())
    }

    printed = report.lines(drawn.cluster)
      .filter(line => not line.starts_with("    ") and not line.starts_with("  Awaiting"))
    expect printed[1..printed.size - 1] == expected
  }
}

// The result and the borrower of each loan that a report names, in any of its wordings.
fn named_loans(cluster: Cluster) -> List<(Text, Text)> {
  var named = List<(Text, Text)>()
  for reference, why in reasons(cluster) {
    text = why.text.cut_text(" (").0
    if text.ends_with("in transit") { named.push((reference.to, text.cut(' ').0)) }
    for words in ["is lending it to ", "its loan to ", "its loans to "] {
      borrowers = text.cut_text(words).1 else continue
      for borrower in borrowers.split_text(", ") { named.push((reference.to, borrower)) }
    }
  }

  for line in report.lines(cluster) {
    if line.words().list() is ["Cancelled", .., name, "to", borrower] {
      named.push((name, borrower))
    }
  }

  named
}

test "each loan that a live task has yet to receive is named exactly once" (seed: Int) {
  var drawn = Rehearsal(seed)
  for _ in 0..150 {
    drawn.advance()
    live = drawn.tasks.filter(task => drawn.is_live(task)).map(task => task.name)
    awaited = drawn.awaited_loans().filter(loan => not drawn.is_lost(loan.name))
    expect named_loans(drawn.cluster).filter(((_, borrower)) => live.has(borrower)).sorted()
      == awaited.map(loan => (loan.name, loan.borrower.name)).sorted()
  }
}

// Drawn scripts seldom expel a node, so this tries it at many moments.
test "once all else gets through, just the loans reported as cancelled haven't arrived" (
  seed: Int,
) {
  var drawn = Rehearsal(seed)
  for _ in 0..30 {
    for _ in 0..4 { drawn.advance() }
    var later = copy drawn
    later.execute(:expel(nodes[drawn.rng.below(nodes.size)]))
    later.execute(:run(u32(drawn.rng.between(1, 12))))
    early = report.lines(later.cluster).filter(line => line.starts_with("Cancelled"))

    running = later.unended.filter(task => later.statuses[task.node] is not :down)
    later.let_messages_through()
    ended = running.filter(task => not later.unended.has(task))
    last = report.lines(later.cluster).filter(line => line.starts_with("Cancelled"))
    missing = later.awaited_loans()
    for line in early + last {
      // A loan's line goes with its borrower, if a deadline has ended that since.
      if ended.any(task => line.ends_with(" to {task.name}")) {
        expect not last.has(line)
        continue
      }

      expect early.count(other => other == line)
        <= last.count(other => other == line)
        <= missing.count(loan => loan.cancelled_line() == line)
    }

    for loan in missing {
      expect last.has(loan.cancelled_line()) or later.is_lost(loan.name)
    }
  }
}

fn names_obstacle(line: Str) -> Bool { line.trim_suffix(":").ends_with(")") }

fn is_waiting(text: Str) -> Bool {
  ["hasn't", "in transit", "is waiting", "is lending", "in flight"].any(
    words => text.contains(words)
  )
}

test "a holder that's said to keep a result still does after more time" (seed: Int) {
  var drawn = Rehearsal(seed)
  for _ in 0..100 {
    drawn.advance()
    var later = copy drawn
    later.execute(:settle)
    afterward = reasons(later.cluster)
    for reference, why in reasons(drawn.cluster) {
      // Only a deadline ends a task during `settle`, and the rehearsal checks that it was due.
      if drawn.holds.get(label(reference)) is some(hold)
          and drawn.unended.has(hold.task)
          and not later.unended.has(hold.task) {
        continue
      }

      for promise in ["holds it", "is using it", "keeps its claim", "and its pin"] {
        if why.text.contains(promise) {
          expect afterward.get(reference)?.text.contains(promise) == true
        }
      }
    }
  }
}

test "after `settle`, whatever still waits has something in its way" (seed: Int) {
  var drawn = Rehearsal(seed)
  for _ in 0..30 {
    for _ in 0..5 { drawn.advance() }
    var later = copy drawn
    later.execute(:settle)
    for _, why in reasons(later.cluster) {
      // The loans after a semicolon wait for a node that the line has called silent or gone.
      if not is_waiting(why.text.cut(';').0) or later.statuses[why.home] is :down { continue }
      expect names_obstacle(why.text) or names_obstacle(why.heading)
    }

    for line in report.lines(later.cluster) {
      if line.contains("its move to") or line.contains("is arriving") {
        expect names_obstacle(line)
      }

      (start, some(awaited)) = line.cut_text(" hears from ") else continue
      node = start.words().last() else panic("a forwarding line names its node")
      for other in awaited.split_text(", ") { expect later.obstacle(node, other) != "" }
    }
  }
}
