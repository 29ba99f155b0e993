// Worked examples of the report. report_model.tests judges the reports of drawn scripts.
import ./printing { printed_by }

// ann has created x on a, and bo on b holds the only reference to it.
const opening = """
  node a 10
  node b 10
  node c 10
  task ann on a
  task bo on b
  task cy on c
  create x 5 by ann
  lend x from ann to bo
  finish ann
  settle

  """

fn report_after(commands: Str) -> List<Text> { printed_by(opening + commands) }

// The lines about results, without those about the time, the nodes and the network.
fn why(commands: Str) -> Text {
  report_after(commands)
    .filter(
      line => not ["Report", "Node", "Messages", "  x (5 MB) is held:"].any(
        start => line.starts_with(start)
      )
    )
    .map(line => "{line.trim()}")
    .join(" | ")
}

test why {
  ""                                   => "x#2: bo on b holds it"
  "drop x by bo; settle"               => "Freed: x"
  "use x by bo"                        => "x#2: bo on b is waiting to use it"
  "use x by bo; settle"                => "x#2: bo on b is using it"
  "use x by bo; settle; done x by bo"  => "x#2: bo on b holds it and is done using it, but a hasn't unpinned it"
  "lend x from bo to cy; drop x by bo" => "x#2: bo on b has dropped it, but a hasn't recorded the release, and is lending it to cy"
  "cut a c; lend x from bo to cy; drop x by bo; settle" => "x#3: cy on c has been lent it, and the reference is in transit (c is cut off from a)"
  "lend x from bo to cy; drop x by bo; finish cy; run 1" => "x#3: cy on c has no use for it, but a hasn't recorded that"
  "lend x from bo to cy; drop x by bo; finish cy; settle" => "Freed: x"
  "crash a; drop x by bo; settle"      => "x#2: bo on b has dropped it, but a hasn't recorded the release (a is down)"
  "crash a; drop x by bo; settle; restart a; settle" => "Freed: x"
  "crash b; settle"                    => "x#2: bo on b is silent, and keeps its claim until b restarts or is expelled"
  "use x by bo; settle; crash b"       => "x#2: bo on b is silent, and keeps its claim and its pin until b restarts or is expelled"
  "expel b"                            => "x#2: bo on b is gone, since b was expelled, but a hasn't written it off yet"
  "expel b; settle"                    => "Freed: x"
  "expel a; settle"                    => "Lost with an expelled node: x, still wanted by bo"
}

test "a crashed node isn't said to keep what a message in flight may end" {
  silent = "x#2: bo on b is silent, and keeps its claim"
  until = "until b restarts or is expelled"
  expect why("drop x by bo; crash b")
    == "x#2: bo on b has dropped it, but a hasn't recorded the release (b is down)"
  expect why("drop x by bo; crash b; settle") == "Freed: x"
  expect why("lose release; drop x by bo; crash b") == "{silent} {until}"
  expect why("lend x from bo to cy; drop x by bo; finish cy; run 2; crash c")
    == "x#3: cy on c has no use for it, but a hasn't recorded that (c is down)"

  using = "use x by bo; settle"
  expect why("{using}; done x by bo; crash b") == "{silent} {until}, but its `done` is in flight"
  expect why("{using}; lose done; done x by bo; crash b") == "{silent} and its pin {until}"
  expect why("{using}; repeat done 50; done x by bo; use x by bo; run 5; crash b")
    == "{silent} and its pin {until}"
}

test "a crashed node keeps its pin if the `done` in flight can't end it" {
  pinned = "x#2: bo on b is silent, and keeps its claim and its pin until b restarts or is expelled"
  spent = "repeat done 50; done x by bo; use x by bo; run 5; lose done"
  early = "lose lend; lend x from bo to cy"
  expect why("use x by bo; settle; {spent}; done x by bo; crash b") == pinned
  expect why("use x by bo; settle; {early}; done x by bo; crash b")
    == "{pinned}; a hasn't recorded its loan to cy"
}

type Fate = arrives | lost | repeated
data Turn { is_loan: Bool, fate: Fate, then_waits: Bool }

test "a crashed node's `done` is reported just if it goes on to unpin" (turns: List<Turn>) {
  var commands: List<Text> = ["use x by bo", "settle"], is_using = true
  for turn in turns {
    kind = if turn.is_loan { "lend" } else if is_using { "done" } else { "use" }
    if turn.fate is :lost { commands.push("lose {kind}") }
    if turn.fate is :repeated { commands.push("repeat {kind} 50") }
    commands.push(if turn.is_loan { "lend x from bo to cy" } else { "{kind} x by bo" })
    if turn.then_waits { commands.push("run 3") }
    if not turn.is_loan { is_using = not is_using }
  }

  commands.append(["crash b", "report", "settle"])
  printed = printed_by(opening + commands.join("\n"), :events).join("\n")
  (so_far, some(later)) = printed.cut_text("Messages:") else panic("there's a report")
  expect so_far.contains("`done` is in flight") == later.contains("unpins x")
}

test "moves that are cut short" {
  holder = "x#2: bo on b holds it"
  expect why("crash c; move x to c; settle")
    == "x (5 MB) is held until its move to c ends (c is down): | {holder}"
  expect why("move x to c; run 1")
    == "x (5 MB) is held until its move to c ends: | {holder} | x (5 MB) is arriving from a"
  expect why("move x to c; run 1; crash a; settle; expel c; restart a; settle") == holder
  expect why("move x to c; run 1; expel a")
    == "x (5 MB) is arriving from a (a was expelled) | {holder}"
  expect why("move x to c; run 1; expel a; settle") == holder
  expect why("move x to c; run 1; drop x by bo; expel a; cut b c; settle")
    == "x#2: bo on b has no use for it, but c hasn't recorded that (b is cut off from c)"
  expect why("move x to c; expel a; settle") == "Lost with an expelled node: x, still wanted by bo"
}

test "the old home keeps a result if the new one is expelled with its `ready` in flight" {
  expect why("move x to c; run 1; expel c; settle") == "x#2: bo on b holds it"
}

test "a result that comes back replaces its forwarding entry" {
  expect why("crash b; move x to c; settle; move x to a; settle; restart b; settle") == "Freed: x"
}

test "a whole report" {
  expect report_after(
    "cut a b; move x to c; settle; create y 9 by cy; create z 1 by bo; drop z by bo; node d 1; expel d"
  )
    == [
      "Report at tick 11",
      "Node a: up, 0 of 10 MB",
      "  x is forwarded to c, until a hears from b",
      "Node b: up, 0 of 10 MB",
      "Node c: up, 14 of 10 MB, which is over its limit",
      "  x (5 MB) is held:",
      "    x#2: bo on b holds it",
      "  y (9 MB) is held:",
      "    y#1: cy on c holds it",
      "Node d: expelled",
      "Freed: z",
      "Messages: 14 sent, 0 lost, 0 repeated, 5 in flight",
    ]
}

test "`report NODE` prints one node's part, and stands in for the closing report" {
  expect report_after("report a")
    == ["Node a: up, 5 of 10 MB", "  x (5 MB) is held:", "    x#2: bo on b holds it"]
  expect report_after("expel a; crash b; report a; report b")
    == ["Node a: expelled", "Node b: down, 0 of 10 MB"]
  expect report_after("report c; heal")[..2] == ["Node c: up, 0 of 10 MB", "Report at tick 2"]
}

// All that's printed by a script that starts with ann on a, bo on b and cy on c.
fn reports_of(commands: Str) -> List<Text> {
  cast = "node a 100; node b 100; node c 100; task ann on a; task bo on b; task cy on c"
  printed_by("{cast}; {commands}")
}

const ann_lent_and_dropped_x = "create x 40 by ann; lend x from ann to bo; drop x by ann; settle"

test "a silent lender's line names the loans that an expulsion would cancel" {
  expect why("cut a b; lend x from bo to cy; settle; crash b")
    == "x#2: bo on b is silent, and keeps its claim until b restarts or is expelled; a hasn't recorded its loan to cy"
  expect why("use x by bo; settle; lend x from bo to cy; done x by bo; crash b")
    .ends_with("is expelled, but its `done` is in flight; a hasn't recorded its loan to cy")
  expect reports_of("""
    task di on c; {ann_lent_and_dropped_x}; use x by bo; settle
    cut a b; lend x from bo to di; lend x from bo to cy; settle; crash b; heal; report
    restart b; settle
    """)
    == [
      "Report at tick 11",
      "Node a: up, 40 of 100 MB",
      "  x (40 MB) is held:",
      "    x#2: bo on b is silent, and keeps its claim and its pin until b restarts or is expelled; a hasn't recorded its loans to di, cy",
      "Node b: down, 0 of 100 MB",
      "Node c: up, 0 of 100 MB",
      "Messages: 7 sent, 0 lost, 0 repeated, 0 in flight",
      "Report at tick 23",
      "Node a: up, 40 of 100 MB",
      "  x (40 MB) is held:",
      "    x#3: di on c holds it",
      "    x#4: cy on c holds it",
      "Node b: up, 0 of 100 MB",
      "Node c: up, 0 of 100 MB",
      "Messages: 15 sent, 0 lost, 0 repeated, 0 in flight",
    ]
}

test "an expelled lender's line names its loans, and the node that it's listed under" {
  expect why("lend x from bo to cy; expel b")
    == "x#2: bo on b is gone, since b was expelled, but a hasn't written it off yet; a hasn't recorded its loan to cy"
  expect why("cut a b; cut b c; move x to c; settle; lend x from bo to cy; expel b")
    .ends_with("but c hasn't written it off yet; c hasn't recorded its loan to cy")
}

test "a recorded loan outlives its lender, who needn't have heard so" {
  expect reports_of("""
    {ann_lent_and_dropped_x}; lose confirmed; lend x from bo to cy; run 1; crash b; report
    expel b; settle
    """)
    == [
      "Report at tick 3",
      "Node a: up, 40 of 100 MB",
      "  x (40 MB) is held:",
      "    x#2: bo on b is silent, and keeps its claim until b restarts or is expelled",
      "    x#3: cy on c has been lent it, and the reference is in transit",
      "Node b: down, 0 of 100 MB",
      "Node c: up, 0 of 100 MB",
      "Messages: 5 sent, 1 lost, 0 repeated, 1 in flight",
      "Report at tick 5",
      "Node a: up, 40 of 100 MB",
      "  x (40 MB) is held:",
      "    x#3: cy on c holds it",
      "Node b: expelled",
      "Node c: up, 0 of 100 MB",
      "Messages: 8 sent, 1 lost, 0 repeated, 0 in flight",
    ]
}

test "a cancelled loan is reported" {
  expect reports_of("{ann_lent_and_dropped_x}; lend x from bo to cy; expel b; settle") == [
    "Report at tick 3",
    "Node a: up, 0 of 100 MB",
    "Node b: expelled",
    "Node c: up, 0 of 100 MB",
    "Freed: x",
    "Cancelled by an expulsion: bo's loan of x to cy",
    "Messages: 5 sent, 0 lost, 0 repeated, 0 in flight",
  ]
}

test "a cancelled loan is reported for just as long as its borrower is live" {
  cancelled = "Cancelled by an expulsion: bo's loan of x to cy"
  start = "task al on a; lend x from bo to al; settle; lend x from bo to cy; expel b; settle"
  expect why("{start}; lend x from al to cy; drop x by al; settle")
    == "x#4: cy on c holds it | {cancelled}"
  expect why("{start}; {each("finish cy", "crash c", "restart c", "expel c")}")
    == "x#3: al on a holds it"
}

test "cancelled loans are sorted by result, then lender, then borrower" {
  loans = "lend x from bo to cy; lend x from al to di; lend x from al to cy; lend w from bo to di"
  expect why("""
    task al on b; task di on c; task ed on a; create w 1 by ed
    lend w from ed to bo; finish ed; lend x from bo to al; settle; {loans}; expel b; settle
    """)
      .split_text(" | Cancelled by an expulsion: ")
      .list()
    == [
      "Freed: x, w",
      "bo's loan of w to di",
      "al's loan of x to cy",
      "al's loan of x to di",
      "bo's loan of x to cy",
    ]
}

test "a forwarded loan is cancelled only if the news of the expulsion overtakes it" {
  moved = "node d 100; {ann_lent_and_dropped_x}; cut b d; cut a b; move x to d; settle; heal a b"
  expect reports_of("{moved}; lend x from bo to cy; delay lend 50; run 1; expel b; settle") == [
    "Report at tick 64",
    "Node a: up, 0 of 100 MB",
    "Node b: expelled",
    "Node c: up, 0 of 100 MB",
    "Node d: up, 0 of 100 MB",
    "Freed: x",
    "Cancelled by an expulsion: bo's loan of x to cy",
    "Messages: 15 sent, 0 lost, 0 repeated, 0 in flight",
  ]
  expect reports_of("{moved}; lend x from bo to cy; run 1; expel b; settle") == [
    "Report at tick 15",
    "Node a: up, 0 of 100 MB",
    "Node b: expelled",
    "Node c: up, 0 of 100 MB",
    "Node d: up, 40 of 100 MB",
    "  x (40 MB) is held:",
    "    x#3: cy on c holds it",
    "Messages: 17 sent, 0 lost, 0 repeated, 0 in flight",
  ]
}

test "a lost result is still wanted by a task that never received its loan" {
  expect reports_of("create x 40 by ann; lend x from ann to bo; expel a; settle") == [
    "Report at tick 1",
    "Node a: expelled",
    "Node b: up, 0 of 100 MB",
    "Node c: up, 0 of 100 MB",
    "Lost with an expelled node: x, still wanted by bo",
    "Messages: 3 sent, 0 lost, 0 repeated, 0 in flight",
  ]
}

test "a lost result names each live holder or borrower once, even if it was lent after the loss" {
  expect reports_of("""
    task al on b; task di on b; task ed on b; create x 40 by ann
    lend x from ann to bo; lend x from ann to di; settle; drop x by di
    lend x from ann to bo; lend x from ann to cy; lend x from ann to ed; expel a; settle
    lend x from bo to al; finish ed; crash c; settle
    """)
    == [
      "Report at tick 4",
      "Node a: expelled",
      "Node b: up, 0 of 100 MB",
      "Node c: down, 0 of 100 MB",
      "Lost with an expelled node: x, still wanted by al, bo",
      "Messages: 11 sent, 0 lost, 0 repeated, 0 in flight",
    ]
}

test "a lost result is still wanted for a second loan, but not for a refused one" {
  lost = "Lost with an expelled node: x, still wanted by"
  second = "lend x from bo to cy; run 1; lose grant; lend x from bo to cy; run 2; drop x by cy"
  expect why("{second}; expel a") == "{lost} bo, cy"
  expect why("expel a; lend x from cy to cy").ends_with("{lost} bo")
}

test "cancelled loans are warned of, then reported, and still count once their result is lost" {
  expect reports_of("""
    task di on c; create y 10 by ann; create x 40 by ann
    lend y from ann to bo; lend x from ann to bo; settle
    lend y from bo to cy; lend x from bo to di; lend x from bo to cy; lend x from bo to di
    expel b; report; settle; report; finish di; expel a; settle
    """)
    == [
      "Report at tick 2",
      "Node a: up, 50 of 100 MB",
      "  x (40 MB) is held:",
      "    x#1: ann on a holds it",
      "    x#2: bo on b is gone, since b was expelled, but a hasn't written it off yet; a hasn't recorded its loans to di, cy, di",
      "  y (10 MB) is held:",
      "    y#1: ann on a holds it",
      "    y#2: bo on b is gone, since b was expelled, but a hasn't written it off yet; a hasn't recorded its loan to cy",
      "Node b: expelled",
      "Node c: up, 0 of 100 MB",
      "Messages: 10 sent, 0 lost, 0 repeated, 6 in flight",
      "Report at tick 3",
      "Node a: up, 50 of 100 MB",
      "  x (40 MB) is held:",
      "    x#1: ann on a holds it",
      "  y (10 MB) is held:",
      "    y#1: ann on a holds it",
      "Node b: expelled",
      "Node c: up, 0 of 100 MB",
      "Cancelled by an expulsion: bo's loan of x to cy",
      "Cancelled by an expulsion: bo's loan of x to di",
      "Cancelled by an expulsion: bo's loan of x to di",
      "Cancelled by an expulsion: bo's loan of y to cy",
      "Messages: 10 sent, 0 lost, 0 repeated, 0 in flight",
      "Report at tick 4",
      "Node a: expelled",
      "Node b: expelled",
      "Node c: up, 0 of 100 MB",
      "Lost with an expelled node: y, still wanted by cy",
      "Lost with an expelled node: x, still wanted by cy",
      "Cancelled by an expulsion: bo's loan of x to cy",
      "Cancelled by an expulsion: bo's loan of y to cy",
      "Messages: 11 sent, 0 lost, 0 repeated, 0 in flight",
    ]
}
