import ./driver
import ./script

// ann has created x on a, and bo on b holds the only reference to it.
const opening = """
  node a 10
  node b 10
  node c 10
  task ann on a
  task bo on b
  task cy on c
  create x 5 by ann
  lend x from ann to bo
  finish ann
  settle

  """

fn report_after(commands: Str) -> List<Text> {
  var printed = List<Text>()
  driver.run(
    script.parse(opening + commands.replace("; ", "\n")),
    0,
    :reports,
    line => printed.push(line),
  )
  printed
}

// The lines about results, without those about the time, the nodes and the network.
fn why(commands: Str) -> Text {
  report_after(commands)
    .filter(
      line => not ["Report", "Node", "Messages", "  x (5 MB) is held:"].any(
        start => line.starts_with(start)
      )
    )
    .map(line => "{line.trim()}")
    .join(" | ")
}

test why {
  ""                                   => "x#2: bo on b holds it"
  "drop x by bo; settle"               => "Freed: x"
  "use x by bo"                        => "x#2: bo on b is waiting to use it"
  "use x by bo; settle"                => "x#2: bo on b is using it"
  "use x by bo; settle; done x by bo"  => "x#2: bo on b holds it and is done using it, but a hasn't unpinned it"
  "lend x from bo to cy; drop x by bo" => "x#2: bo on b has dropped it, but a hasn't recorded the release, and is lending it to cy"
  "cut a c; lend x from bo to cy; drop x by bo; settle" => "x#3: cy on c has been lent it, and the reference is in transit (c is cut off from a)"
  "lend x from bo to cy; drop x by bo; finish cy; run 1" => "x#3: cy on c has no use for it, but a hasn't recorded that"
  "lend x from bo to cy; drop x by bo; finish cy; settle" => "Freed: x"
  "crash a; drop x by bo; settle"      => "x#2: bo on b has dropped it, but a hasn't recorded the release (a is down)"
  "crash a; drop x by bo; settle; restart a; settle" => "Freed: x"
  "crash b; settle"                    => "x#2: bo on b is silent, and keeps its claim until b restarts or is expelled"
  "use x by bo; settle; crash b"       => "x#2: bo on b is silent, and keeps its claim and its pin until b restarts or is expelled"
  "expel b"                            => "x#2: bo on b is gone, since b was expelled, but a hasn't written it off yet"
  "expel b; settle"                    => "Freed: x"
  "expel a; settle"                    => "Lost with an expelled node: x, still wanted by bo"
}

test "moves that are cut short" {
  holder = "x#2: bo on b holds it"
  expect why("crash c; move x to c; settle")
    == "x (5 MB) is held until its move to c ends (c is down): | {holder}"
  expect why("move x to c; run 1")
    == "x (5 MB) is held until its move to c ends: | {holder} | x (5 MB) is arriving from a"
  expect why("move x to c; run 1; crash a; settle; expel c; restart a; settle") == holder
  expect why("move x to c; run 1; expel a")
    == "x (5 MB) is arriving from a (a was expelled) | {holder}"
  expect why("move x to c; run 1; expel a; settle") == holder
  expect why("move x to c; expel a; settle") == "Lost with an expelled node: x, still wanted by bo"
}

test "the old home keeps a result if the new one is expelled with its `ready` in flight" {
  expect why("move x to c; run 1; expel c; settle") == "x#2: bo on b holds it"
}

test "a result that comes back replaces its forwarding entry" {
  expect why("crash b; move x to c; settle; move x to a; settle; restart b; settle") == "Freed: x"
}

test "a whole report" {
  expect report_after(
    "cut a b; move x to c; settle; create y 9 by cy; create z 1 by bo; drop z by bo; node d 1; expel d"
  )
    == [
      "Report at tick 11",
      "Node a: up, 0 of 10 MB",
      "  x is forwarded to c, until a hears from b",
      "Node b: up, 0 of 10 MB",
      "Node c: up, 14 of 10 MB, which is over its limit",
      "  x (5 MB) is held:",
      "    x#2: bo on b holds it",
      "  y (9 MB) is held:",
      "    y#1: cy on c holds it",
      "Node d: expelled",
      "Freed: z",
      "Messages: 14 sent, 0 lost, 0 repeated, 5 in flight",
    ]
}
