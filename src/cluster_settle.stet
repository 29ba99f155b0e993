// `settle` lets time pass until more of it would change nothing.
//
// A *round* is all the nodes' retries at one tenth tick, and a *lull* is a time when nothing is in
// flight. `settle` takes turns at two things, and each has its own reason to send a round:
// - `wait_for_lull` goes from one arrival or deadline to the next. It sends rounds only at the
//   timely pace, so that a slow message holds back no retry.
// - `probe_until_stable` starts in a lull. At either pace it sends a round, the *probe*, and waits
//   for the next lull to see whether that changed anything.
part of cluster

// Whether `settle` retries at every tenth tick, as `run` does, or only in a lull.
type Pace = timely | patient

// Retries have to be timely for a node to leave when it would under `run`. But under a long random
// delay, they would pile up by the million.
fn Cluster.choose_pace(self) -> Pace {
  if @retirements.is_empty() or @network.weather != Weather {} { :patient } else { :timely }
}

pub fn Cluster.settle<E>(edit self, print: fn(Str) fails E) {
  claim @ends_just_tasks_due(old self, Int.max_value())
  claim if succeeds and (old self).is_punctual() { @is_punctual() }

  pace = @choose_pace()
  @lookout = @new_lookout()
  prove @just_passes_messages(old self)
  @wait_for_lull(@now, pace, print)
  prove @ends_just_tasks_due(old self, Int.max_value())
  @probe_until_stable(pace, print)
  while @next_deadline() is some(tick) {
    invariant @ends_just_tasks_due(old self, Int.max_value())
    invariant @is_punctual() or not (old self).is_punctual()

    @wait_for_lull(tick, pace, print)
    prove @ends_just_tasks_due(old self, Int.max_value())
    @probe_until_stable(pace, print)
  }

  @lookout = none
}

// Takes the clock to the first lull from the tick `earliest` on, and meets deadlines on the way.
fn Cluster.wait_for_lull<E>(edit self, earliest: Int, pace: Pace, print: fn(Str) fails E) {
  claim @ends_just_tasks_due(old self, Int.max_value())
  claim if succeeds and (old self).is_punctual() { @is_punctual() }

  var quiet_until = @now  // A round before this tick would change nothing.
  while @now < earliest or @network.next_arrival() is not none {
    invariant @ends_just_tasks_due(old self, Int.max_value())
    invariant @is_punctual() or not (old self).is_punctual()

    arrival = @network.next_arrival() else earliest
    event_tick = min(arrival, @next_deadline() else arrival)
    round_tick = max(@now + 1, quiet_until).round_up(retry_interval)
    if pace is :timely and round_tick <= event_tick {
      quiet_until = @send_timely_round(round_tick, print)
    } else {
      @deliver_arrivals(event_tick, print)
    }

    @meet_deadlines()
    @print_log(print)
  }
}

// A round follows its own tick's arrivals. Returns the tick before which no other round is needed.
fn Cluster.send_timely_round<E>(edit self, tick: Int, print: fn(Str) fails E) -> Int {
  claim @just_lets_nodes_leave(old self)

  @deliver_arrivals(tick, print)
  round = @plan_round(tick)
  @send_all(round.envelopes)
  round.quiet_until
}

// Goes on until a probe loses no message and still has no effect, or a deadline comes before the
// next one. Some messages may never be answered, so it can't wait until there's nothing to retry.
fn Cluster.probe_until_stable<E>(edit self, pace: Pace, print: fn(Str) fails E) {
  claim @ends_just_tasks_due(old self, Int.max_value())
  claim if succeeds and (old self).is_punctual() { @is_punctual() }

  loss = @network.weather.loss
  var probe = @plan_probe()
  while not probe.is_empty() {
    invariant @ends_just_tasks_due(old self, Int.max_value())
    invariant @is_punctual() or not (old self).is_punctual()

    changes_before = @changes
    lost_before = @network.lost
    @send_probe(probe, print)
    @wait_for_lull(@now, pace, print)

    next_probe = @plan_probe()
    had_no_effect = @changes == changes_before and next_probe == probe
    if had_no_effect and @network.lost == lost_before { break }

    // A large probe might never get through whole by chance, so the next one is spared.
    @network.weather.loss = if had_no_effect { 0 } else { loss }
    probe = next_probe
  }

  @network.weather.loss = loss
}

// In a lull, the next round's retries are known already, unless a deadline comes first. Once the
// last deadline has passed, none is skipped.
fn Cluster.plan_probe(edit self) -> List<Envelope> {
  claim @just_passes_messages(old self)

  deadline = @next_deadline() else return @unanswered()
  if deadline < @next_retry() { [] } else { @plan_round(@next_retry()).envelopes }
}

fn Cluster.send_probe<E>(edit self, probe: [Envelope], print: fn(Str) fails E) {
  claim @ends_just_tasks_due(old self, Int.max_value())
  claim if succeeds and (old self).is_punctual() { @is_punctual() }

  @now = @next_retry()
  @send_all(probe)
  @meet_deadlines()
  @print_log(print)
}
