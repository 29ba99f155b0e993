// Draws a script a command at a time, and runs it on the simulator. It keeps a model of what a user
// knows from the script and the log, so that most commands make sense and tests can judge a report.
import random
import ./cluster { Cluster, Detail, Status }
import ./driver
import ./ledger { Step, Task }
import ./network { Kind, Weather }
import ./script { Action, Command }

pub const nodes: List<Text> = ["a", "b", "c", "d"]
pub const capacity = 10

const weathers: List<Weather> = [
  Weather {},
  Weather { loss: 25, repeats: 25, max_delay: 6 },
  Weather { loss: 80, max_delay: 2 },
  Weather { repeats: 50, max_delay: 25 },
]

// A reference that has reached its task, and all that the script has done with it since.
pub data Hold { task: Task, name: Text, steps: List<Step> = [] }

pub fn Hold.is_dropped(self) -> Bool { @steps.has(:release) }

// A `lend` that wasn't refused, and what the log says that the result's home did with it.
pub data Lending { name: Text, lender: Text, borrower: Task, outcome: Outcome = :unrecorded }
pub type Outcome = unrecorded | recorded(label: Text) | cancelled

pub data Result { size: Int, home: Text, moving_to: Text? = none, is_freed: Bool = false }

pub data Rehearsal {
  cluster: Cluster,
  rng: random.Rng,
  may_expel: Bool = true,
  // The model:
  statuses: Map<Text, Status> = Map(),
  retiring: Set<Text> = Set(),
  deadlines: Map<Text, Int> = Map(),
  cuts: List<(Text, Text)> = [],
  tasks: List<Task> = [],
  // A crashed node's tasks stay here until it restarts, and an expelled node's stay for good.
  unended: List<Task> = [],
  holds: Map<Text, Hold> = Map(),  // By label, such as x#2, in the order of arrival.
  loans: List<Lending> = [],
  results: Map<Text, Result> = Map(),
  forwardings: Map<(Text, Text), Text> = Map(),  // From a node and a result to the next home.
}

pub fn Rehearsal.new(seed: Int, detail: Detail = :events) -> Rehearsal {
  var rehearsal = Rehearsal { cluster: Cluster(seed, detail), rng: random.new(seed) }
  for node in nodes {
    rehearsal.execute(:add_node(node, capacity))
    rehearsal.execute(rehearsal.new_task(node))
  }

  weather = weathers[rehearsal.rng.below(weathers.size)]
  rehearsal.execute(:weather(weather))
  rehearsal
}

pub fn Rehearsal.is_cut(self, a: Str, b: Str) -> Bool { @cuts.has((a, b)) or @cuts.has((b, a)) }

// As NOTES.md has it: the task is running on a node that's up.
pub fn Rehearsal.is_live(self, task: Task) -> Bool {
  @unended.has(task) and @statuses[task.node] is :up
}

pub fn Rehearsal.has_arrived(self, loan: Lending) -> Bool {
  loan.outcome is :recorded(label) and @holds.has(label)
}

// The loans that live tasks have yet to receive.
pub fn Rehearsal.awaited_loans(self) -> List<Lending> {
  @loans.filter(loan => @is_live(loan.borrower) and not @has_arrived(loan))
}

pub fn Rehearsal.advance(edit self) {
  command = @draw()
  @execute(command)
}

pub fn Rehearsal.let_messages_through(edit self) {
  @execute(:heal_all)
  for node in nodes {
    if @statuses[node] is :down { @execute(:restart(node)) }
  }

  @execute(:settle)
}

fn Rehearsal.new_task(self, node: Str) -> Command {
  :act(Task { name: "t{@tasks.size}", node }, :start)
}

fn Rehearsal.draw(edit self) -> Command {
  node = nodes[@rng.below(nodes.size)]
  other = nodes[@rng.below(nodes.size)]
  kind = Kind.all[@rng.below(Kind.all.size)]
  task = @rng.choice(@unended) else return @new_task(node)
  create = Command.act(task, :create("r{@results.size}", u32(@rng.between(1, 8))))
  held = @holds.values().filter(hold => not hold.is_dropped())
  hold = @rng.choice(held) else return create
  match @rng.below(105) {
    0..=3 => @new_task(node)
    4..=8 => create
    9..=24 => :act(hold.task, :lend(hold.name, task))
    25..=26 => :act(hold.task, :lend(hold.name, @tasks[@rng.below(@tasks.size)]))
    27..=33 => :act(hold.task, :use(hold.name))
    34..=43 => :act(hold.task, :done(hold.name))
    44..=51 => :act(hold.task, :drop(hold.name))
    52 => :act(task, :finish)
    53..=59 => :move(hold.name, node)
    60..=62 => :crash(node)
    63 => :restart(node)
    64..=72 if @statuses[node] is :down => :restart(node)
    73 if node != "a" and @may_expel => :expel(node)
    74..=76 if node != other => :cut(node, other)
    77..=78 => :heal(node, other)
    79 => :heal_all
    80 => :aim(kind, :lose)
    81 => :aim(kind, :delay(40))
    82 => :aim(kind, :repeat(40))
    83..=87 => :settle
    100 if node != "a" => :retire(node, none)
    101 => :resume(node)
    102..=103 if @retiring.has(node) => :restart(node)
    104 if node != "a" => :retire(node, u32(@rng.between(1, 40)))
    else => :run(u32(@rng.between(1, 6)))
  }
}

// A command that's refused changes nothing in the model.
pub fn Rehearsal.execute(edit self, command: Command) {
  var log = List<Text>()
  driver.execute(edit @cluster, command, line => log.push(line)) catch _ { return }
  match command {
    :add_node(node, _) => @statuses[node] = :up
    :act(task, action) => @note_action(task, action)
    :crash(node) => @statuses[node] = :down
    :expel(node) => @note_departure(node, :expelled)
    :retire(node, ticks) => {
      @retiring.add(node)
      if ticks is some(count) { @deadlines[node] = @cluster.now + count }
    }
    :resume(node) => @end_retirement(node)
    :restart(node) => {
      @statuses[node] = :up
      for task in @unended.filter(task => task.node == node) { @note_action(task, :finish) }
    }
    :cut(a, b) => @cuts.push((a, b))
    :heal(a, b) => @cuts.retain(cut => cut != (a, b) and cut != (b, a))
    :heal_all => @cuts.clear()
    else => {}
  }

  for line in log {
    words = line.words().list()
    @read_log(words[0].to_int() else panic("a line starts with its tick"), words[1..])
  }

  // Rule 13.
  for node, tick in @deadlines {
    if tick <= @cluster.now and @statuses[node] is :up {
      expect @unended.all(task => task.node != node)
    }
  }
}

fn Rehearsal.note_departure(edit self, node: Str, status: Status) {
  @statuses[node] = status
  @end_retirement(node)
}

fn Rehearsal.end_retirement(edit self, node: Str) {
  @retiring.swap_remove(node)
  @deadlines.swap_remove(node)
}

pub fn Rehearsal.held_by(self, task: Task, name: Str) -> List<Text> {
  @holds
    .filter((_, hold) => hold.task == task and hold.name == name and not hold.is_dropped())
    .keys()
}

// A task acts through its oldest reference, and drops its newest.
fn Rehearsal.note_action(edit self, task: Task, action: Action) {
  (name, step) = match action {
    :lend(name, to) => {
      @loans.push(Lending { name, lender: task.name, borrower: to })
      (name, Step.lend(to))
    }
    :use(name) => (name, Step.begin_use)
    :done(name) => (name, Step.end_use)
    :drop(name) => (name, Step.release)
    :start => {
      @tasks.push(task)
      @unended.push(task)
      return
    }
    :create(name, size) => {
      @results[name] = Result { size, home: task.node }
      @holds["{name}#1"] = Hold { task, name }
      return
    }
    :finish => {
      @unended.retain(other => other != task)
      for _, edit hold in @holds {
        if hold.task == task { hold.steps.push_unique(:release) }
      }

      return
    }
  }

  labels = @held_by(task, name)
  @holds[labels[if step is :release { labels.size - 1 } else { 0 }]].steps.push(step)
}

fn Rehearsal.read_log(edit self, tick: Int, words: [Str]) {
  if words is [.., node, "was", "expelled"] { expect @statuses[node] is :expelled }
  match words {
    [node, "hands", label, "to", task] => {
      expect not @holds.has(label)
      @holds[label] = Hold { task: Task { name: task, node }, name: label.cut('#').0 }
    }
    [_, "records", "that", lender, "lends", name, "to", borrower] => {
      // The creator's reference is the first, and each recorded loan gets the next.
      number = 2 + @loans.count(loan => loan.name == name and loan.outcome is :recorded(_))
      at = @loans.find_where(
        loan => loan.name == name
          and loan.lender == lender
          and loan.borrower.name == borrower
          and loan.outcome is :unrecorded
      ) else panic("a home only records a loan that was made, and hasn't been cancelled")
      @loans[at].outcome = :recorded("{name}#{number}")
    }
    [_, "writes", "off", owner, label, ..] => for edit loan in @loans {
      // A home writes off all of a task's references to a result at once.
      is_affected = "{loan.lender}'s" == owner and loan.name == label.cut('#').0
      if is_affected and loan.outcome is :unrecorded { loan.outcome = :cancelled }
    }
    [node, "ends", name, "at", "its", "deadline"] => {
      // Rule 12.
      expect @deadlines.get(node) == tick and @statuses[node] is :up
      expect @unended.filter(task => task.node == node).map(task => task.name).min() == name
      @note_action(Task { name, node }, :finish)
    }
    [node, "retires"] => {
      expect @retiring.has(node) and @statuses[node] is :up
      expect @unended.all(task => task.node != node)
      expect @forwardings.all((from, _) => from.0 != node)
      @note_departure(node, :retired)
    }
    [_, "frees", name, ..] => @results[name].is_freed = true
    [_, "starts", "moving", name, "to", to] => @results[name].moving_to = to
    [_, "keeps", name, ..] => @results[name.trim_suffix(",")].moving_to = none
    [node, "hands", name, "over", "to", to, ..] => {
      @forwardings[(node, name)] = to.trim_suffix(",")
    }
    [node, "takes", "over", name, ..] => {
      @results[name].home = node
      @results[name].moving_to = none
    }
    [node, "clears", "its", "forwarding", "entry", "for", name] => {
      @forwardings.swap_remove((node, name))
    }
    else => {}
  }
}
