// Explains why each remaining result is still held. It looks at both ends of each reference, the
// ledger's entry and the borrower's record, which no single node could do.
import ./borrower { Handle }
import ./cluster { Cluster }
import ./ledger { Entry }
import ./node { Node }
import ./protocol { Reference }
import ./store { Kept, Store }
import ./wording { label }

// What nodes said of their references before they crashed, and that may still arrive.
data LastWords { given_up: Set<Reference> = Set(), positions: Set<(Reference, Int)> = Set() }

fn find_last_words(cluster: Cluster) -> LastWords {
  var words = LastWords {}
  for flight in cluster.network.in_flight() {
    match flight.envelope.message {
      :request(request) if cluster.members[request.origin].status is :down => {
        for offset, step in request.steps {
          words.positions.add((request.reference, request.first + offset))
          if step is :release { words.given_up.add(request.reference) }
        }
      }
      :declined(reference) if cluster.members[flight.envelope.from].status is :down =>
        words.given_up.add(reference)
      else => {}
    }
  }

  words
}

// A ledger takes steps in order, so a `done` only counts if none before it has been lost.
fn LastWords.has_done(self, reference: Reference, handle: Handle, entry: Entry) -> Bool {
  for offset, step in handle.unrecorded(entry.steps_taken) {
    if not @positions.has((reference, entry.steps_taken + offset)) { break }
    if step is :end_use { return true }
  }

  false
}

pub fn lines(cluster: Cluster) -> List<Text> {
  last_words = find_last_words(cluster)
  var report: List<Text> = ["Report at tick {cluster.now}"], present = Set<Text>()
  for node, member in cluster.members {
    report.append(node_lines(cluster, last_words, node))
    if member.status is not :expelled { present.extend(member.node.store.results.keys()) }
  }

  freed = cluster.is_freed.filter((_, is_freed) => is_freed).keys()
  if not freed.is_empty() { report.push("Freed: {freed.join(", ")}") }
  report.append(lost_lines(cluster, present))
  report.append(cancelled_lines(cluster))

  network = cluster.network
  faults = "{network.lost} lost, {network.repeated} repeated"
  report.push("Messages: {network.sent} sent, {faults}, {network.in_flight().size} in flight")
  report
}

// Just one node's part of the report.
pub fn lines_of(cluster: Cluster, node: Str) -> List<Text> {
  node_lines(cluster, find_last_words(cluster), node)
}

fn node_lines(cluster: Cluster, last_words: LastWords, node: Str) -> List<Text> {
  member = cluster.members[node]
  if member.status.has_departed() { return ["Node {node}: {member.status.name}"] }

  store = member.node.store
  excess = if store.used > store.capacity { ", which is over its limit" } else { "" }
  state = member.status.name + if cluster.is_retiring(node) { " and retiring" } else { "" }
  var report: List<Text> = ["Node {node}: {state}, {store.used} of {store.capacity} MB{excess}"]
  for name in store.results.keys().sorted() {
    report.append(result_lines(cluster, last_words, store, name))
  }

  for name in store.forwardings.keys().sorted() {
    forwarding = store.forwardings[name]
    untold = name_list(forwarding.untold.map((_, task) => task.node))
    report.push("  {name} is forwarded to {forwarding.to.node}, until {node} hears from {untold}")
  }

  if cluster.is_retiring(node) { report.append(retiring_lines(cluster, member.node)) }
  if cluster.deadline(node) is some(tick) {
    title = if cluster.now < tick { "Deadline:" } else { "Overdue since" }
    report.push("  {title} tick {tick}")
  }

  report
}

fn name_list(names: [Text]) -> Text { Set.of(names).keys().sorted().join(", ") }

// What's in the way of a node's leaving.
fn retiring_lines(cluster: Cluster, node: Node) -> List<Text> {
  room = most_room(cluster, node.store.node)
  var in_use = List<Text>(), too_large = List<Text>(), not_moved = List<Text>()
  for name, kept in node.store.results {
    if kept.ledger.is_in_use() {
      in_use.push(name)
    } else if kept.stage is :at_rest and kept.size > room {
      too_large.push(name)
    } else {
      not_moved.push(name)
    }
  }

  groups = [
    ("Still running", node.borrower.tasks.keys()),
    ("In use", in_use),
    ("No room for", too_large),
    ("Not moved yet", not_moved),
    ("Awaiting answers from", awaited_nodes(cluster, node)),
  ]

  groups
    .filter(((_, names)) => not names.is_empty())
    .map(((title, names)) => "  {title}: {name_list(names)}")
}

// The most that any one node could offer to this retiring one.
fn most_room(cluster: Cluster, asker: Str) -> Int {
  var most = 0
  for name, member in cluster.members {
    if member.status is :up
        and not member.node.store.is_retiring
        and not cluster.network.is_cut(asker, name) {
      most = max(most, member.node.store.capacity - member.node.store.used)
    }
  }

  most
}

fn awaited_nodes(cluster: Cluster, node: Node) -> List<Text> {
  store = node.store
  var awaited =
    node.borrower.handles.filter_map((reference, _) => cluster.answerer(store.node, reference))
  for _, kept in store.results {
    if kept.peer() is some(peer) { awaited.push(peer) }
  }

  for _, forwarding in store.forwardings {
    for _, holder in forwarding.untold { awaited.push(holder.node) }
  }

  awaited.filter(other => other != store.node)
}

fn result_lines(cluster: Cluster, last_words: LastWords, store: Store, name: Str) -> List<Text> {
  kept = store.results[name]
  var report: List<Text> = ["  {name} ({kept.size} MB) {stage_text(cluster, store.node, kept)}"]

  // While both nodes of a move have the ledger, it's listed just once.
  if kept.stage is :arriving(_) and cluster.home_of(name) != store.node { return report }
  for number in kept.ledger.entries.keys().sorted() {
    reference = Reference { to: name, number }
    text = reason(cluster, last_words, store.node, reference, kept.ledger.entries[number])
    report.push("    {label(reference)}: {text}")
  }

  report
}

fn stage_text(cluster: Cluster, home: Str, kept: Kept) -> Text {
  match kept.stage {
    :at_rest => "is held:"
    :leaving(move) =>
      "is held until its move to {move.peer} ends{obstacle(cluster, home, move.peer)}:"
    :arriving(move) => "is arriving from {move.peer}{obstacle(cluster, home, move.peer)}"
  }
}

// What keeps a node from hearing from another, in parentheses, if anything does.
fn obstacle(cluster: Cluster, home: Str, other: Str) -> Text {
  match cluster.members[other].status {
    :expelled => " ({other} was expelled)"
    :retired => " ({other} has retired)"
    :down => " ({other} is down)"
    :up if cluster.network.is_cut(home, other) => " ({other} is cut off from {home})"
    :up if cluster.members[home].status is :down => " ({home} is down)"
    :up => ""
  }
}

fn reason(
  cluster: Cluster,
  last_words: LastWords,
  home: Str,
  reference: Reference,
  entry: Entry,
) -> Text {
  node = entry.holder.node
  who = "{entry.holder.name} on {node}"
  member = cluster.members[node]
  borrower = member.node.borrower
  handle = borrower.handles.get(reference)
  match member.status {
    :expelled => "{who} is gone, since {node} was expelled, but {home} hasn't written it off yet"
      + loan_warning(handle, entry, home)
    :down if not last_words.given_up.has(reference) => {
      is_done = handle is some(known) and last_words.has_done(reference, known, entry)
      pin = if entry.is_using and not is_done { " and its pin" } else { "" }
      done = if is_done { ", but its `done` is in flight" } else { "" }
      "{who} is silent, and keeps its claim{pin} until {node} restarts or is expelled{done}"
        + loan_warning(handle, entry, home)
    }
    :up | :down | :retired => {
      state = if handle is some(known) {
        holder_state(known, entry, home)
      } else if borrower.tasks.get(entry.holder.name) is some(task)
          and not task.taken.has(reference) {
        "has been lent it, and the reference is in transit"
      } else {
        "has no use for it, but {home} hasn't recorded that"
      }

      "{who} {state}{obstacle(cluster, home, node)}"
    }
  }
}

// Names the loans that writing this reference off would cancel, if there are any.
fn loan_warning(handle: read Handle?, entry: Entry, home: Str) -> Text {
  known = handle else return ""
  borrowers = known.unrecorded_borrowers(entry.steps_taken).map(task => task.name)
  if borrowers.is_empty() { return "" }
  noun = if borrowers.size == 1 { "loan" } else { "loans" }
  "; {home} hasn't recorded its {noun} to {borrowers.join(", ")}"
}

fn holder_state(handle: Handle, entry: Entry, home: Str) -> Text {
  state = if handle.is_released() {
    "has dropped it, but {home} hasn't recorded the release"
  } else if handle.is_reading() {
    "is using it"
  } else if handle.use_position is not none {
    "is waiting to use it"
  } else if entry.is_using {
    "holds it and is done using it, but {home} hasn't unpinned it"
  } else {
    "holds it"
  }

  borrowers = handle.unrecorded_borrowers(entry.steps_taken).map(task => task.name)
  if borrowers.is_empty() { state } else { "{state}, and is lending it to {borrowers.join(", ")}" }
}

fn lost_lines(cluster: Cluster, present: Set<Text>) -> List<Text> {
  var wanted_by = Map<Text, List<Text>>()
  for name, is_freed in cluster.is_freed {
    if is_freed or present.has(name) { continue }
    waiting = cluster.loans.tasks_owed(name).filter(task => cluster.is_live(task))
    wanted_by[name] = waiting.map(task => task.name)
  }

  for _, member in cluster.members {
    if member.status is not :up { continue }
    for task_name, task in member.node.borrower.tasks {
      for name, _ in task.held {
        if edit wanted_by.get(name) is some(names) { names.push(task_name) }
      }
    }
  }

  wanted_by.map((name, tasks) => {
    var line = "Lost with an expelled node: {name}"
    if not tasks.is_empty() { line.add(", still wanted by {name_list(tasks)}") }

    line
  })
}

fn cancelled_lines(cluster: Cluster) -> List<Text> {
  cluster.loans.cancelled
    .filter(loan => cluster.is_live(loan.borrower))
    .sorted_by(loan => (loan.name[..], loan.lender[..], loan.borrower.name[..]))
    .map(
      loan => "Cancelled by an expulsion: {loan.lender}'s loan of {loan.name} to {loan.borrower.name}"
    )
}
