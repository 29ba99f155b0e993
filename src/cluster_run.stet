// `run` lets time pass in the plain way, and sends every retry. `settle` is tested against it, so
// the two mustn't share their choice of what to retry, or when.
part of cluster

const retry_interval = 10

fn Cluster.next_retry(self) -> Int { (@now + 1).round_up(retry_interval) }

pub fn Cluster.run<E>(edit self, ticks: Ticks, print: fn(Str) fails E) {
  claim @ends_just_tasks_due(old self, old @now + ticks)
  claim if succeeds and (old self).is_punctual() { @is_punctual() }

  end = @now + ticks
  while @next_deadline() is some(tick) and tick <= end {
    invariant @ends_just_tasks_due(old self, end)
    invariant @is_punctual() or not (old self).is_punctual()

    @run_until(tick, print)
    @meet_deadlines()
    @print_log(print)
  }

  @run_until(end, print)
}

fn Cluster.run_until<E>(edit self, end: Int, print: fn(Str) fails E) {
  claim @just_lets_nodes_leave(old self) and (fails or @now == end)

  while @next_retry() <= end {
    invariant @just_lets_nodes_leave(old self)

    retry_tick = @next_retry()
    @deliver_arrivals(retry_tick, print)
    due = @unanswered()
    @send_all(due)
    @print_log(print)

    // With nothing to retry, nothing happens before the next arrival.
    if due.is_empty() { @now = min(end, (@network.next_arrival() else end + 1) - 1) }
  }

  @deliver_arrivals(end, print)
}
