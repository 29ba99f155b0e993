// Runs a script's lines on a cluster, and prints what happens. It always ends with a report.
import ./cluster { Cluster, Detail }
import ./protocol { Refusal }
import ./report
import ./script { Command, Line }
import ./wording { refusal_text }

pub fn run<E>(lines: [Line], seed: Int, detail: Detail, print: fn(Str) fails E) {
  var cluster = Cluster(seed, detail)
  for line in lines {
    if detail is not :reports { print("> {line.text}") }
    execute(edit cluster, line.command, print) catch Refusal(refusal) {
      print("line {line.number} is refused: {refusal_text(refusal)}")
    }

    if line.command is :report { print_all(report.lines(cluster), print) }
    if line.command is :report_node(node) { print_all(report.lines_of(cluster, node), print) }
  }

  if lines.last()?.command is not some(:report | :report_node(_)) {
    print_all(report.lines(cluster), print)
  }
}

fn print_all<E>(lines: [Text], print: fn(Str) fails E) {
  for line in lines { print(line) }
}

pub fn execute<E>(edit cluster: Cluster, command: Command, print: fn(Str) fails E) {
  // Once its deadline has come, a retiring node that's up has no running task.
  claim if (old cluster).is_punctual() and (succeeds or command is not :run(_) | :settle) {
    cluster.is_punctual()
  }

  // A task only ends by its `finish`, by its node's restart, or at its own node's deadline.
  claim every node: Text, task: Text {
    if (old cluster).is_punctual()
        and (old cluster).has_task(node, task)
        and not cluster.has_task(node, task) {
      match command {
        :act(finished, :finish) => finished.name == task and finished.node == node
        :restart(restarted) => restarted == node
        :run(ticks) => (old cluster).is_due(node, old cluster.now + ticks)
        :settle => (old cluster).is_due(node, Int.max_value())
        else => false
      }
    }
  }

  match command {
    :add_node(name, capacity) => cluster.add_node(name, capacity)
    :act(task, action) => cluster.act(task, action)
    :move(name, to) => cluster.move(name, to)
    :crash(node) => cluster.crash(node)
    :restart(node) => cluster.restart(node)
    :expel(node) => cluster.expel(node)
    :retire(node, ticks) => cluster.retire(node, ticks)
    :resume(node) => cluster.resume(node)
    :cut(a, b) => cluster.network.cut(a, b)
    :heal(a, b) => cluster.network.heal(a, b)
    :heal_all => cluster.network.heal_all()
    :weather(weather) => cluster.network.weather = weather
    :aim(kind, fault) => cluster.network.aim(kind, fault)
    :run(ticks) => cluster.run(ticks, print)
    :settle => cluster.settle(print)
    :report | :report_node(_) => {}  // They change nothing.
  }

  cluster.print_log(print)
}
