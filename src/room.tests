// Nodes that need room, from a script's text to what it prints. `printed` starts a script with ann
// on a, and bo on b.
import random
import ./printing { printed }

// Each reported node, and the names of its results.
fn placement(commands: Str, b_size: Int = 100) -> Text {
  var words = List<Text>()
  for line in printed(commands, b_size: b_size) {
    if line.words().list() is ["Node", name, ..] | [name, _, "MB)", ..] { words.push(name) }
  }

  words.join(" ")
}

test "a node that fills up bit by bit spills the smallest idle result that's enough" {
  commands = """
    create p 30 by ann; settle; create q 20 by ann; settle; create r 5 by ann; settle
    create s 55 by ann; settle; create u 10 by ann; settle
    drop r by ann; create v 25 by ann; use v by ann; settle
    """
  expect placement(commands, b_size: 1000) == "a: s u v b: p q"
}

test "a result that can move at last does so by the next retry" {
  stuck = "create x 40 by ann; use x by ann; create y 70 by ann; create z 80 by ann"
  commands = """
    {stuck}; run {each(1000..1010)}; report b; done x by ann; run 15; report b
    node c 75; run 15; report a; report c
    """
  expect placement(commands, b_size: 50) == "b: b: x a: z c: y"
}

test "a deadline that frees room lets an overdue node have it" {
  expect placement("""
    node c 10; node h 50; task cy on c; task k on h
    create w 50 by k; lend w from k to cy; drop w by k
    create x 40 by ann; lend x from ann to k; create y 60 by bo; lend y from bo to k
    retire a within 1000; retire b within 2000; retire c within {each(3000..3010)}; settle
    """)
    == "a: b: y c: h: x"
}

test "50 nodes that retire together have all left by their deadline" {
  var commands = "crash b"
  for i in 0..50 {
    commands.add("; node new{i} 100; task k{i} on new{i}; node old{i} 100; task t{i} on old{i}")
    commands.add("; create r{i} 60 by t{i}; lend r{i} from t{i} to k{i}; finish t{i}")
  }

  for i in 0..50 { commands.add("; retire old{i} within 100") }
  lines = printed("create filler 100 by ann; {commands}; run 100")
  expect lines.count(line => line.ends_with(": retired")) == 50
  expect lines.count(line => line.ends_with(": up, 60 of 100 MB")) == 50
}

test "30 nodes that fill up together are all within their limits by tick 100" {
  var commands = "crash a; crash b"
  for i in 0..30 {
    commands.add("; node new{i} 100; node old{i} 100; task t{i} on old{i}")
  }

  for i in 0..30 {
    commands.add("; create r{i} 60 by t{i}; create s{i} 70 by t{i}")
  }

  lines = printed("{commands}; run 100")
  expect lines.count(line => line.ends_with(": up, 70 of 100 MB")) == 30
}

// The results that have to move are all 10 MB, so they fit whatever the order of the moves.
test "however many nodes need room at once, all get it within 100 ticks if there's enough" (
  seed: Int,
) {
  var rng = random.new(seed), nodes = List<Text>(), work = List<Text>()
  var result_count = 0, retiring_count = 0
  most_results = rng.between(1, 4)
  needy_count = rng.between(1, 40)
  for i in 0..needy_count {
    name = "old{i}.{rng.below(1000)}"
    nodes.push("node {name} 5; task t{i} on {name}")
    var commands = "create pinned{i} 5 by t{i}; use pinned{i} by t{i}"
    for _ in 0..rng.between(1, most_results) {
      commands.add("; create r{result_count} 10 by t{i}; lend r{result_count} from t{i} to ann")
      result_count += 1
    }

    if rng.below(2) == 0 {
      commands.add("; finish t{i}; retire {name}")
      retiring_count += 1
    }

    work.push(commands)
  }

  // There's just enough room, and some offers are too small for anything.
  most_places = rng.between(1, 6)
  var unplaced = result_count
  while unplaced > 0 {
    places = min(unplaced, rng.between(0, most_places))
    nodes.push("node new{nodes.size} {10 * places + rng.between(1, 9)}")
    unplaced -= places
  }

  if rng.below(2) == 0 { rng.shuffle(edit nodes) }
  start = "create filler 100 by ann; crash b; {nodes.join("; ")}; run {rng.between(1, 10)}"
  lines = printed("{start}; {work.join("; ")}; run 100")
  expect lines.count(line => line.ends_with(": retired")) == retiring_count
  expect not lines.any(line => line.ends_with("over its limit"))
  expect lines.count(line => line.ends_with("#2: ann on a holds it")) == result_count
  expect lines.count(line => line.ends_with(": up, 5 of 5 MB")) == needy_count - retiring_count
}
