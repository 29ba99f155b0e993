// When a retiring node may leave, and what its deadline does. The simulator has to judge this,
// since no node can tell that a result is lost, or that a task elsewhere has ended.
part of cluster

// One node's leaving can end another's wait, so this goes on until no more can leave.
fn Cluster.finish_retirements(edit self) {
  claim @disturbs_no_task(old self)
  claim @just_lets_nodes_leave(old self) and @now == old @now

  while @next_to_leave() is some(name) {
    invariant @just_lets_nodes_leave(old self) and @now == old @now

    @changes += 1
    if @detail is not :reports { @write("{name} retires") }
    @remove(name, :retired)
  }
}

fn Cluster.next_to_leave(edit self) -> NodeName? {
  claim @just_lets_nodes_leave(old self) and @now == old @now
  claim if result is some(name) { @is_dispensable(name) }

  for name in @retirements.keys() {
    invariant @just_lets_nodes_leave(old self)

    if @may_leave(name) { return name }
  }

  none
}

fn Cluster.may_leave(edit self, name: Str) -> Bool {
  claim if result { @is_dispensable(name) }
  claim @just_lets_nodes_leave(old self)

  if @members[name].status is not :up or not @members[name].node.is_drained() { return false }

  // This runs at every tick, so it only goes through all the requests once the known ones are over.
  while @retirements[name].awaited.last() is some(reference) {
    if @answerer(name, reference) is not none { return false }
    _ = @retirements[name].awaited.pop()
  }

  references = @members[name].node.borrower.handles.keys()
  awaited = references.filter(reference => @answerer(name, reference) is not none)
  prove if awaited.is_empty() { @is_dispensable(name) }
  @retirements[name].awaited = awaited
  @retirements[name].awaited.is_empty()
}

fn Cluster.remove(edit self, name: Str, how: Departure) {
  proved require how is :expelled or @is_dispensable(name)
  claim @just_lets_nodes_leave(old self) and @now == old @now

  @members[name].status = if how is :expelled { :expelled } else { :retired }
  @departure_order.push(name)
  @retirements.swap_remove(name)
  for other in @members.keys() {
    if @members[other].status is :up { @send(news(name, how, other)) }
  }
}

// Who has yet to answer a retiring node's request about one of its references. It's none if there's
// no request, or if nobody will ever answer it, which the node itself can't tell. Once a node has
// met its deadline, the only requests that count are loans that its leaving would cancel.
pub fn Cluster.answerer(self, origin: Str, reference: Reference) -> NodeName? {
  handle = try @members[origin].node.borrower.handles.get(reference)
  if handle.pending.is_empty() { return none }
  if @members[handle.home.node].status.has_departed() and handle.is_spent() { return none }
  if @retirements[origin].has_stopped_waiting and not @is_lending(reference, handle) { return none }

  // Wherever the request went, a home that lists the reference will send its address, and answer.
  if @home_of(reference.to) is some(home) {
    ledger = @members[home].node.store.results[reference.to].ledger
    if ledger.entries.has(reference.number) { return home }
  } else if not @is_freed[reference.to] {
    return none
  }

  @closer(origin, handle.home.node, reference.to)
}

// The reference has a loan to a running task, which the result's home has yet to record.
fn Cluster.is_lending(self, reference: Reference, handle: Handle) -> Bool {
  home = @home_of(reference.to) else return false
  ledger = @members[home].node.store.results[reference.to].ledger
  entry = ledger.entries.get(reference.number) else return false

  // The newest loan's borrower is the likeliest to be running.
  steps = handle.unrecorded(entry.steps_taken)
  steps.find_last_where(step => step is :lend(task) and @is_running(task)) is not none
}

// A crashed node's tasks count until its restart.
fn Cluster.is_running(self, task: Task) -> Bool {
  member = @members[task.node]
  not member.status.has_departed() and member.node.borrower.tasks.has(task.name)
}

// A request that's all recorded lacks only a `closed`, from the node where its forwarding ends. But
// if the origin can't reach a node on the way there, that's the one that it waits for.
fn Cluster.closer(self, origin: Str, asked: Str, name: Str) -> NodeName? {
  var last: NodeName = asked, blocked: NodeName? = none
  while not @members[last].status.has_departed() {
    member = @members[last]
    if blocked is none and (member.status is :down or @network.is_cut(origin, last)) {
      blocked = last
    }

    forwarding = member.node.store.forwardings.get(name) else return (blocked else last)
    last = forwarding.to.node
  }

  none
}

pub fn Cluster.deadline(self, name: Str) -> Int? { @retirements.get(name)?.deadline }

fn Cluster.next_deadline(self) -> Int? { @deadline_from(@now + 1) }

fn Cluster.deadline_from(self, start: Int) -> Int? {
  claim every _, retirement in @retirements {
    if retirement.deadline is some(tick) and tick >= start { result is some(next) and next <= tick }
  }

  @retirements
    .filter_map((_, retirement) => retirement.deadline)
    .filter(tick => tick >= start)
    .min()
}

// This ends a deadline's tick, or the restart of a node that was down then.
fn Cluster.meet_deadlines(edit self) {
  claim @now == old @now and @ends_just_tasks_due(old self, @now)
  claim @is_punctual() or not (old self).has_sound_retirements()

  due = @retirements.filter((name, retirement) => {
    retirement.deadline is some(tick)
      and tick <= @now
      and not retirement.has_stopped_waiting
      and @members[name].status is :up
  })

  names = due.keys().sorted()
  for at, name in names {
    invariant @now == old @now and @ends_just_tasks_due(old self, @now)
    invariant if (old self).has_sound_retirements() {
      @has_sound_retirements() and every node: Text {
        not @is_due(node, @now) or @has_no_task(node) or names[at..].has(node)
      }
    }

    @stop_waiting(name)
    @finish_retirements()
  }
}

fn Cluster.stop_waiting(edit self, name: Str) {
  claim @now == old @now and @has_stopped_just(old self, name)

  edit retirement = @retirements.get(name) else return  // It has just left, in another node's wake.
  retirement.has_stopped_waiting = true
  @changes += 1
  @note_new_retries(name)  // Its tasks are about to release all that they hold.
  tasks = @members[name].node.borrower.tasks.keys().sorted()
  spec before = self
  for at, task in tasks {
    invariant @keeps_retirements(before)
    invariant every node: Text, other: Text {
      @has_task(node, other)
        == (before.has_task(node, other) and not (node == name and tasks[..at].has(other)))
    }

    if @detail is not :reports { @write("{name} ends {task} at its deadline") }
    var out = Outbox()
    @members[name].node.borrower.end_task(task, edit out) catch _ {
      panic("a listed task is running")
    }

    @dispatch(name, out)
  }
}
