// `settle` lets time pass until more of it would change nothing.
part of cluster

// Runs until more time would change nothing.
pub fn Cluster.settle<E>(edit self, print: fn(Str) fails E) {
  claim @ends_just_tasks_due(old self, Int.max_value())
  claim if succeeds and (old self).is_punctual() { @is_punctual() }

  pace: Pace = if @retiring.is_empty() or @network.weather != Weather {} {
    :patient
  } else {
    :timely
  }

  @lookout = @new_lookout()
  prove @just_passes_messages(old self)
  @deliver_all(@now, pace, print)
  prove @ends_just_tasks_due(old self, Int.max_value())
  @retry_until_quiet(pace, print)
  while @next_deadline() is some(tick) {
    invariant @ends_just_tasks_due(old self, Int.max_value())
    invariant @is_punctual() or not (old self).is_punctual()

    @deliver_all(tick, pace, print)
    prove @ends_just_tasks_due(old self, Int.max_value())
    @retry_until_quiet(pace, print)
  }
}

// Goes on until `earliest_end` has come and nothing is in flight, and meets the deadlines on the
// way.
fn Cluster.deliver_all<E>(edit self, earliest_end: Int, pace: Pace, print: fn(Str) fails E) {
  claim @ends_just_tasks_due(old self, Int.max_value())
  claim if succeeds and (old self).is_punctual() { @is_punctual() }

  var quiet_until = @now
  while @now < earliest_end or @network.next_arrival() is not none {
    invariant @ends_just_tasks_due(old self, Int.max_value())
    invariant @is_punctual() or not (old self).is_punctual()

    arrival = @network.next_arrival() else earliest_end
    @go_toward(min(arrival, @next_deadline() else arrival), pace, edit quiet_until, print)
    @meet_deadlines()
    @print_log(print)
  }
}

// Takes the clock to this tick, or to a retry before it that can't be skipped.
fn Cluster.go_toward<E>(
  edit self,
  tick: Int,
  pace: Pace,
  edit quiet_until: Int,
  print: fn(Str) fails E,
) {
  claim @just_lets_nodes_leave(old self)

  retry_tick = max(@now + 1, quiet_until).round_up(retry_interval)
  is_retry = pace is :timely and retry_tick <= tick
  stop = if is_retry { retry_tick } else { tick }
  @deliver_until(stop, print)
  @now = stop
  if not is_retry { return }
  round = @plan_round(stop)
  @send_all(round.envelopes)
  quiet_until = round.quiet_until
}

// Retries until a round loses no message and still has no effect, or a deadline comes before the
// next round. Some messages may never be answered, so it can't just wait for silence.
fn Cluster.retry_until_quiet<E>(edit self, pace: Pace, print: fn(Str) fails E) {
  claim @ends_just_tasks_due(old self, Int.max_value())
  claim if succeeds and (old self).is_punctual() { @is_punctual() }

  loss = @network.weather.loss
  var due = @next_round()
  while not due.is_empty() {
    invariant @ends_just_tasks_due(old self, Int.max_value())
    invariant @is_punctual() or not (old self).is_punctual()

    changes_before = @changes
    lost_before = @network.lost
    @run_round(due, pace, print)

    still_due = @next_round()
    had_no_effect = @changes == changes_before and still_due == due
    if had_no_effect and @network.lost == lost_before { break }

    // A large round might never get through whole by chance, so the next one is spared.
    @network.weather.loss = if had_no_effect { 0 } else { loss }
    due = still_due
  }

  @network.weather.loss = loss
}

// With nothing in flight, the next retries are known already, unless a deadline comes first. Once
// the last deadline has passed, none is skipped.
fn Cluster.next_round(edit self) -> List<Envelope> {
  claim @just_passes_messages(old self)

  deadline = @next_deadline() else return @unanswered()
  if deadline < @next_retry() { [] } else { @plan_round(@next_retry()).envelopes }
}

fn Cluster.run_round<E>(edit self, due: [Envelope], pace: Pace, print: fn(Str) fails E) {
  claim @ends_just_tasks_due(old self, Int.max_value())
  claim if succeeds and (old self).is_punctual() { @is_punctual() }

  @now = @next_retry()
  @send_all(due)
  @meet_deadlines()
  @print_log(print)
  @deliver_all(@now, pace, print)
}
