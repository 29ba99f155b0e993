// Random scripts, from their text to their reports, on a network with every kind of fault.
import random
import ./network { Kind }
import ./rehearsal { Rehearsal }
import ./script

const nodes: List<Text> = ["a", "b", "c", "d"]

type Author { rng: random.Rng, lines: List<Text> = [], task_count: Int = 0, result_count: Int = 0 }

fn Author.node(edit self) -> Text { nodes[@rng.below(nodes.size)] }

// One of the newest, which are the likeliest to be alive.
fn Author.recent(edit self, count: Int) -> Int { count - 1 - @rng.below(min(count, 3)) }

fn Author.start_task(edit self) {
  node = @node()
  @lines.push("task t{@task_count} on {node}")
  @task_count += 1
}

fn Author.create(edit self) {
  size = @rng.between(1, 8)
  task = @recent(@task_count)
  @lines.push("create r{@result_count} {size} by t{task}")
  @result_count += 1
}

fn Author.add_line(edit self) {
  name = "r{@recent(@result_count)}"
  task = "t{@recent(@task_count)}"
  other_task = "t{@recent(@task_count)}"
  node = @node()
  other_node = @node()
  kind = Kind.all[@rng.below(Kind.all.size)].name
  line = match @rng.below(63) {
    0 => return @start_task()
    1..=3 => return @create()
    4..=20 => "lend {name} from {task} to {other_task}"
    21..=24 => "use {name} by {task}"
    25..=27 => "done {name} by {task}"
    28..=33 => "drop {name} by {task}"
    34..=38 => "move {name} to {node}"
    39 => "crash {node}"
    40 => "restart {node}"
    41 if node != "a" => "expel {node}"
    42 | 43 if node != other_node => "cut {node} {other_node}"
    44 => "heal"
    45 => "lose {kind}"
    46 => "delay {kind} 40"
    47 => "repeat {kind} 40"
    48..=50 => "settle"
    60 if node != "a" => "retire {node}"
    61 => "resume {node}"
    62 if node != "a" => "retire {node} within {@rng.between(1, 40)}"
    else => "run {@rng.between(1, 12)}"
  }

  @lines.push(line)
}

test "every moment can be reported, and nothing outlasts the tasks" (seed: Int) {
  var author = Author { rng: random.new(seed) }
  for node in nodes { author.lines.push("node {node} 10") }
  author.lines.push("faults lose 25 repeat 25 delay 6")
  for _ in 0..3 { author.start_task() }
  author.create()
  for _ in 0..120 {
    author.add_line()
    author.lines.push("report")
  }

  for node in nodes { author.lines.push("restart {node}") }
  author.lines.append(["heal", "settle"])

  var last_report = List<Text>(), retired = List<Text>()
  run(script.parse(author.lines.join("\n")), seed, :messages, line => {
    if line.starts_with("Report") { last_report.clear() }
    if line.words().list() is [_, node, "retires"] { retired.push("Node {node}: retired") }
    last_report.push(line)
  })

  expect last_report.all(line => not line.starts_with(" "))
  expect last_report.count(
    line => line.ends_with(": up, 0 of 10 MB") or line.ends_with(": expelled") or retired.has(line)
  ) == 4
}

data Stopped { tick: Int? }

// Stopping a command at one of its lines shows what the time was when that was printed.
test "each line of the log is printed before the clock moves on" (seed: Int) {
  var drawn = Rehearsal(seed, :messages)
  for _ in 0..60 {
    drawn.advance()
    for command in [Command.run(60), :settle] {
      var cluster = copy drawn.cluster, lines_left = drawn.rng.below(20)
      execute(edit cluster, command, line => {
        if lines_left == 0 { fail Stopped { tick: line.trim().cut(' ').0.to_int() } }
        lines_left -= 1
      }) catch Stopped(stopped) {
        expect stopped.tick == cluster.now
      }
    }
  }
}
