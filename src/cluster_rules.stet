// The terms that the simulator's claims are written in. `before` is the cluster as a call found it.
part of cluster

// The node has nothing that anyone could miss. In particular, no loan waits on a reference that a
// home still lists, unless the node has met its deadline and no running task needs it to wait.
spec fn Cluster.is_dispensable(self, name: Text) -> Bool {
  node = @members.get(name)?.node else return false
  node.borrower.tasks.is_empty()
    and node.store.results.is_empty()
    and node.store.forwardings.is_empty()
    and every reference, handle in node.borrower.handles {
      not @is_listed(reference)
        or (every step in handle.pending { step is not :lend(_) })
        or (@retirements.get(name)?.has_stopped_waiting == true
          and @has_recorded_loans(reference, handle))
    }
}

// A ledger has taken each queued loan, except those to tasks that have ended for good.
spec fn Cluster.has_recorded_loans(self, reference: Reference, handle: Handle) -> Bool {
  any _, member in @members {
    member.has_copy(reference.to)
      and member.node.store.entry(reference.to, reference.number) is some(entry)
      and every offset, step in handle.pending {
        if step is :lend(task) and handle.confirmed + offset >= entry.steps_taken {
          not @has_task(task.node, task.name) or @status_of(task.node) is some(:expelled | :retired)
        }
      }
  }
}

spec fn Cluster.status_of(self, name: Text) -> Status? { @members.get(name)?.status }

pub spec fn Cluster.has_task(self, node: Text, task: Text) -> Bool {
  @members.get(node) is some(member) and member.node.borrower.tasks.has(task)
}

// The result has a copy, or two during a move, and each has the reference in its ledger.
spec fn Cluster.is_listed(self, reference: Reference) -> Bool {
  (any _, member in @members { member.has_copy(reference.to) }) and every _, member in @members {
    not member.has_copy(reference.to)
      or member.node.store.entry(reference.to, reference.number) is not none
  }
}

spec fn Member.has_copy(self, name: Text) -> Bool {
  @status is not :expelled and @node.store.results.has(name)
}

spec fn Cluster.has_no_task(self, node: Text) -> Bool {
  every task: Text { not @has_task(node, task) }
}

spec fn Cluster.refuses_tasks(self, node: Text) -> Bool {
  @members.get(node) is some(member) and member.node.store.is_retiring
}

// The node is up, and has a deadline at this tick or before.
pub spec fn Cluster.is_due(self, node: Text, tick: Int) -> Bool {
  @retirements.get(node)?.deadline is some(deadline)
    and deadline <= tick
    and @status_of(node) == :up
}

// A retiring node gets no new task, and has none left once it has stopped waiting.
spec fn Cluster.has_sound_retirements(self) -> Bool {
  every node, retirement in @retirements {
    @refuses_tasks(node) and (not retirement.has_stopped_waiting or @has_no_task(node))
  }
}

pub spec fn Cluster.is_punctual(self) -> Bool {
  @has_sound_retirements() and every node: Text { not @is_due(node, @now) or @has_no_task(node) }
}

spec fn Cluster.keeps_tasks(self, before: Cluster) -> Bool {
  every node: Text, task: Text { @has_task(node, task) == before.has_task(node, task) }
}

// Each retirement that's left has the deadline that it had, and its node is as it was.
spec fn Cluster.adds_no_deadline(self, before: Cluster) -> Bool {
  every node, retirement in @retirements {
    before.retirements.get(node) is some(was)
      and retirement.deadline == was.deadline
      and @status_of(node) == before.status_of(node)
      and @refuses_tasks(node) == before.refuses_tasks(node)
  }
}

// No task has started, and one has ended only if its own node's deadline came by this tick.
spec fn Cluster.ends_just_tasks_due(self, before: Cluster, tick: Int) -> Bool {
  @adds_no_deadline(before) and every node: Text, task: Text {
    @has_task(node, task) == before.has_task(node, task)
      or (before.has_task(node, task) and before.is_due(node, tick))
  }
}

spec fn Cluster.just_lets_nodes_leave(self, before: Cluster) -> Bool {
  @keeps_tasks(before) and @adds_no_deadline(before) and every node, retirement in @retirements {
    before.retirements.get(node)?.has_stopped_waiting == retirement.has_stopped_waiting
  }
}

spec fn Cluster.just_passes_messages(self, before: Cluster) -> Bool {
  @keeps_tasks(before) and @keeps_retirements(before)
}

spec fn Cluster.keeps_retirements(self, before: Cluster) -> Bool {
  @now == before.now and identical(@retirements, before.retirements) and every node: Text {
    @status_of(node) == before.status_of(node)
      and @refuses_tasks(node) == before.refuses_tasks(node)
  }
}

spec fn Cluster.disturbs_no_task(self, before: Cluster) -> Bool {
  @keeps_tasks(before) and (@is_punctual() or not before.is_punctual())
}

// If this node was retiring, its tasks have ended. No other node has stopped waiting.
spec fn Cluster.has_stopped_just(self, before: Cluster, name: Text) -> Bool {
  @adds_no_deadline(before)
    and (every node: Text, task: Text {
      @has_task(node, task)
        == (before.has_task(node, task) and not (node == name and before.retirements.has(name)))
    })
    and every node, retirement in @retirements {
      node == name or before.retirements.get(node) == retirement
    }
}
