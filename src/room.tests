// Nodes that need room, from a script's text to what it prints. `printed` starts a script with ann
// on a, and bo on b.
import ./retirement { printed }

// Each reported node, and the names of its results.
fn placement(commands: Str, b_size: Int = 100) -> Text {
  var words = List<Text>()
  for line in printed(commands, b_size: b_size) {
    if line.words().list() is ["Node", name, ..] | [name, _, "MB)", ..] { words.push(name) }
  }

  words.join(" ")
}

test "a node that fills up bit by bit spills the smallest idle result that's enough" {
  commands = """
    create p 30 by ann; settle; create q 20 by ann; settle; create r 5 by ann; settle
    create s 55 by ann; settle; create u 10 by ann; settle
    drop r by ann; create v 25 by ann; use v by ann; settle
    """
  expect placement(commands, b_size: 1000) == "a: s u v b: p q"
}

test "a result that can move at last does so by the next retry" {
  stuck = "create x 40 by ann; use x by ann; create y 70 by ann; create z 80 by ann"
  commands = """
    {stuck}; run {each(1000..1010)}; report b; done x by ann; run 15; report b
    node c 75; run 15; report a; report c
    """
  expect placement(commands, b_size: 50) == "b: b: x a: z c: y"
}

test "50 nodes that retire together have all left by their deadline" {
  var commands = "crash b"
  for i in 0..50 {
    commands.add("; node new{i} 100; task k{i} on new{i}; node old{i} 100; task t{i} on old{i}")
    commands.add("; create r{i} 60 by t{i}; lend r{i} from t{i} to k{i}; finish t{i}")
  }

  for i in 0..50 { commands.add("; retire old{i} within 100") }
  lines = printed("create filler 100 by ann; {commands}; run 100")
  expect lines.count(line => line.ends_with(": retired")) == 50
  expect lines.count(line => line.ends_with(": up, 60 of 100 MB")) == 50
}

test "30 nodes that fill up together are all within their limits by tick 100" {
  var commands = "crash a; crash b"
  for i in 0..30 {
    commands.add("; node new{i} 100; node old{i} 100; task t{i} on old{i}")
  }

  for i in 0..30 {
    commands.add("; create r{i} 60 by t{i}; create s{i} 70 by t{i}")
  }

  lines = printed("{commands}; run 100")
  expect lines.count(line => line.ends_with(": up, 70 of 100 MB")) == 30
}
