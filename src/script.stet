// Reads a script. Every mistake that doesn't depend on how the run goes is found here, up front.
import ./ledger { NodeName, Task }
import ./network { Fault, Kind, Percent, Ticks, Weather }
import ./protocol { Megabytes, ResultName }

// What a task does. Its node has to be up.
pub type Action =
  | start
  | create(ResultName, Megabytes)
  | lend(ResultName, to: Task)
  | use(ResultName)
  | done(ResultName)
  | drop(ResultName)
  | finish

pub type Command =
  | add_node(NodeName, Megabytes)
  | act(Task, Action)
  | move(ResultName, to: NodeName)
  | crash(NodeName)
  | restart(NodeName)
  | expel(NodeName)
  | retire(NodeName, ticks: Ticks?)
  | resume(NodeName)
  | cut(NodeName, NodeName)
  | heal(NodeName, NodeName)
  | heal_all
  | weather(Weather)
  | aim(Kind, Fault)
  | run(Ticks)
  | settle
  | report
  | report_node(NodeName)

pub data Line { number: Int, text: Text, command: Command }
pub data Mistake { line_number: Int, message: Text }

table Form | usage: Str {
  node     | "node NODE MEGABYTES"
  task     | "task TASK on NODE"
  create   | "create RESULT MEGABYTES by TASK"
  lend     | "lend RESULT from TASK to TASK"
  use      | "use RESULT by TASK"
  done     | "done RESULT by TASK"
  drop     | "drop RESULT by TASK"
  finish   | "finish TASK"
  move     | "move RESULT to NODE"
  crash    | "crash NODE"
  restart  | "restart NODE"
  expel    | "expel NODE"
  retire   | "retire NODE [within TICKS]"
  resume   | "resume NODE"
  cut      | "cut NODE NODE"
  heal     | "heal [NODE NODE]"
  faults   | "faults [lose PERCENT] [repeat PERCENT] [delay TICKS]"
  lose     | "lose KIND"
  delay    | "delay KIND TICKS"
  repeat   | "repeat KIND TICKS"
  run      | "run TICKS"
  settle   | "settle"
  report   | "report [NODE]"
}

data Problem { message: Text }

// The names that earlier lines have introduced.
data Names { nodes: Set<Text> = Set(), tasks: Map<Text, Task> = Map(), results: Set<Text> = Set() }

pub fn parse(script: Str) -> List<Line> {
  var names = Names {}, lines = List<Line>()
  for index, line in script.trim_prefix("\u{feff}").lines() {
    words = line.cut('#').0.words().list()
    if words.is_empty() { continue }
    command = names.read_command(words) catch problem {
      fail Mistake { line_number: index + 1, message: problem.message }
    }

    lines.push(Line { number: index + 1, text: words.join(" "), command })
  }

  lines
}

fn Names.read_command(edit self, words: [Str]) -> Command {
  match words {
    ["node", name, size] => {
      check_new("node", name, @nodes.add(name))
      :add_node(name, positive(size))
    }
    ["task", name, "on", node] => {
      task = Task { name, node: @node(node) }
      check_new("task", name, @tasks.put(name, task) is none)
      :act(task, :start)
    }
    ["create", name, size, "by", task] => {
      check_new("result", name, @results.add(name))
      :act(@task(task), :create(name, positive(size)))
    }
    ["lend", name, "from", task, "to", to] =>
      :act(@task(task), :lend(@known_result(name), @task(to)))
    ["use", name, "by", task] => :act(@task(task), :use(@known_result(name)))
    ["done", name, "by", task] => :act(@task(task), :done(@known_result(name)))
    ["drop", name, "by", task] => :act(@task(task), :drop(@known_result(name)))
    ["finish", task] => :act(@task(task), :finish)
    ["move", name, "to", node] => :move(@known_result(name), @node(node))
    ["crash", node] => :crash(@node(node))
    ["restart", node] => :restart(@node(node))
    ["expel", node] => :expel(@node(node))
    ["retire", node] => :retire(@node(node), none)
    ["retire", node, "within", ticks] => :retire(@node(node), positive(ticks))
    ["resume", node] => :resume(@node(node))
    ["cut", a, b] if a == b => fail Problem { message: "a node can't be cut off from itself" }
    ["cut", a, b] => :cut(@node(a), @node(b))
    ["heal", a, b] => :heal(@node(a), @node(b))
    ["heal"] => :heal_all
    ["faults", ..] => :weather(read_weather(words[1..]))
    ["lose", name] => :aim(kind(name), :lose)
    ["delay", name, ticks] => :aim(kind(name), :delay(positive(ticks)))
    ["repeat", name, ticks] => :aim(kind(name), :repeat(positive(ticks)))
    ["run", ticks] => :run(positive(ticks))
    ["settle"] => :settle
    ["report"] => :report
    ["report", node] => :report_node(@node(node))
    else => fail misuse(words[0])
  }
}

fn misuse(word: Str) -> Problem {
  Problem {
    message: match Form.from_name(word) {
      some(form) => "expected: {form.usage}"
      none => "'{word}' isn't a command. Try {Form.all.map(form => form.name).join(", ")}"
    },
  }
}

fn read_weather(words: [Str]) -> Weather {
  var weather = Weather {}
  for setting in words.chunks(2) {
    match setting {
      ["lose", word] => weather.loss = percent(word)
      ["repeat", word] => weather.repeats = percent(word)
      ["delay", word] => weather.max_delay = positive(word)
      else => fail misuse("faults")
    }
  }

  weather
}

const name_bytes = ascii_set_where(c => c is 'a'..='z' | 'A'..='Z' | '0'..='9' | '_' | '-' | '.')

fn check_new(what: Str, name: Str, is_new: Bool) {
  if not name.bytes.all(byte => name_bytes.has(byte)) {
    fail Problem { message: "a name may only have ASCII letters, digits, '_', '-' and '.'" }
  }

  if not is_new {
    fail Problem { message: "there's already a {what} named '{name}'" }
  }
}

fn unknown(what: Str, name: Str) -> Problem {
  Problem { message: "no earlier line introduces a {what} named '{name}'" }
}

fn Names.node(self, name: Str) -> Text {
  if @nodes.has(name) { name } else { fail unknown("node", name) }
}

fn Names.task(self, name: Str) -> Task { @tasks.get(name) else fail unknown("task", name) }

fn Names.known_result(self, name: Str) -> Text {
  if @results.has(name) { name } else { fail unknown("result", name) }
}

fn positive(word: Str) -> u32 {
  if word.to_int() is some(number) and 1 <= number <= u32.max_value() { return u32(number) }
  fail Problem { message: "expected a whole number from 1 to {u32.max_value()}, not '{word}'" }
}

fn percent(word: Str) -> Percent {
  if word.trim_suffix("%").to_int() is some(number) and Percent.of(number) is some(chance) {
    return chance
  }

  fail Problem { message: "expected a percentage from 0 to 99, not '{word}'" }
}

fn kind(word: Str) -> Kind {
  Kind.from_name(word) else fail Problem {
    message: "'{word}' isn't a kind of message. Try {Kind.all.map(each => each.name).join(", ")}",
  }
}
