// Retiring a node, from a script's text to what it prints.
import ./cluster { Detail }
import ./driver
import ./script

// All that's printed by a script that starts with ann on a, and bo on b.
fn printed(commands: Str, detail: Detail = :reports, b_size: Int = 100) -> List<Text> {
  text = "node a 100; node b {b_size}; task ann on a; task bo on b; {commands}"
  var lines = List<Text>()
  driver.run(script.parse(text.replace("; ", "\n")), 0, detail, line => lines.push(line))
  lines
}

fn headings(commands: Str) -> Text {
  printed(commands).filter_map(line => line.strip_prefix("Node ").map(rest => "{rest}")).join(" | ")
}

fn refusal(commands: Str) -> Text {
  printed("create x 40 by bo; {commands}")[0].cut_text(" is refused: ").1 else "none"
}

test refusal {
  "retire a; retire a"                            => "a is retiring"
  "resume a"                                      => "a isn't retiring"
  "crash a; resume a"                             => "a is down"
  "retire a; crash a; retire a"                   => "a is down"
  "retire a; expel a; resume a"                   => "a was expelled"
  "expel a; retire a"                             => "a was expelled"
  "retire a; task al on a"                        => "a is retiring"
  "retire a; crash a; task al on a"               => "a is down"
  "retire a; move x to a"                         => "a is retiring"
  "retire a; crash a; move x to a"                => "a is retiring"
  "retire a; use x by bo; move x to a"            => "x is in use"
  "move x to a; retire a; move x to a"            => "x is already moving"
  "retire b; move x to b"                         => "x is already on b"
  "retire b; move x to a"                         => "none"
  "retire a; expel a; move x to a"                => "none"
  "retire a; resume a; task al on a; move x to a" => "none"
}

test "a retiring node moves what isn't in use, and keeps trying as uses end and room appears" {
  start = "create x 10 by ann; use x by ann; retire a; create y 20 by ann; create z 101 by ann"
  expect headings("{start}; settle")
    == "a: up and retiring, 111 of 100 MB, which is over its limit | b: up, 20 of 100 MB"
  expect headings("{start}; settle; node c 101; settle; done x by ann; run 20")
    == "a: up and retiring, 0 of 100 MB | b: up, 30 of 100 MB | c: up, 101 of 101 MB"
}

test "a retiring node offers no room, and turns down a result that was on its way" {
  overfull = printed("retire a; create x 60 by bo; create y 60 by bo; settle", :messages)
  expect overfull.any(line => line.ends_with("b -> a: need_room"))
  expect not overfull.any(line => line.contains("has_room"))
  expect printed("create x 40 by bo; move x to a; retire a; settle", :events)
    .has("     2  b keeps x, since a has no room")
}

test "a result that arrived before the `retire` is taken over, and then moved on" {
  start = "create x 40 by bo; repeat transfer 1; move x to a; run 1; retire a"
  expect headings("{start}; run 5") == "a: up and retiring, 40 of 100 MB | b: up, 0 of 100 MB"
  expect headings("{start}; settle") == "a: up and retiring, 0 of 100 MB | b: up, 40 of 100 MB"
}

test "a node stays retiring through a crash and a restart" {
  start = "create x 40 by ann; lend x from ann to bo; retire a; crash a; settle"
  expect headings(start).starts_with("a: down and retiring, 40 of 100 MB")
  expect headings("{start}; restart a").starts_with("a: up and retiring, 40 of 100 MB")
}

test "after `resume`, only the moves that had begun go on" {
  expect headings("create x 40 by ann; retire a; run 1; resume a; settle")
    == "a: up, 40 of 100 MB | b: up, 0 of 100 MB"
  expect headings("create x 40 by ann; retire a; run 2; resume a; settle")
    == "a: up, 0 of 100 MB | b: up, 40 of 100 MB"
}
