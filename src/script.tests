const opening = "node a 10\nnode b 10\ntask ann on a\ntask bo on b\ncreate x 5 by ann\n"
const ann = Task { name: "ann", node: "a" }

fn command(line: Str) -> Command { parse(opening + line)[5].command }

fn mistake(line: Str) -> Text {
  _ = parse(opening + line) catch e { return "{e.line_number}: {e.message}" }
  "no mistake"
}

test "comments, blank lines and extra spaces are skipped" {
  expect parse("\u{feff}# hello\r\n\r\n  run\t 3 # wait\r\n")
    == [Line { number: 3, text: "run 3", command: :run(3) }]
}

test "commands" {
  expect command("lend x from ann to bo") == :act(ann, :lend("x", Task { name: "bo", node: "b" }))
  expect command("drop x by ann") == :act(ann, :drop("x"))
  expect command("move x to b") == :move("x", "b")
  expect command("retire a") == :retire("a", none)
  expect command("retire a within 4294967295") == :retire("a", 4294967295)
  expect command("heal a b") == :heal("a", "b")
  expect command("repeat release 4") == :aim(:release, :repeat(4))
  expect command("faults delay 5 lose 20%") == :weather(Weather { loss: 20, max_delay: 5 })
  expect command("faults") == :weather(Weather {})
  expect command("node c 4294967295") == :add_node("c", 4294967295)
}

test mistake {
  "lend x to bo"              => "6: expected: lend RESULT from TASK to TASK"
  "faults lose"               => "6: expected: faults [lose PERCENT] [repeat PERCENT] [delay TICKS]"
  "faults lose 100"           => "6: expected a percentage from 0 to 99, not '100'"
  "run 0"                     => "6: expected a whole number from 1 to 4294967295, not '0'"
  "node c 4294967296"         => "6: expected a whole number from 1 to 4294967295, not '4294967296'"
  "node a 1"                  => "6: there's already a node named 'a'"
  "finish ann\ntask ann on b" => "7: there's already a task named 'ann'"
  "create x 1 by bo"          => "6: there's already a result named 'x'"
  "node (c) 1"                => "6: a name may only have ASCII letters, digits, '_', '-' and '.'"
  "crash c"                   => "6: no earlier line introduces a node named 'c'"
  "retire c"                  => "6: no earlier line introduces a node named 'c'"
  "retire a within"           => "6: expected: retire NODE [within TICKS]"
  "retire a within 0"         => "6: expected a whole number from 1 to 4294967295, not '0'"
  "resume c"                  => "6: no earlier line introduces a node named 'c'"
  "report c"                  => "6: no earlier line introduces a node named 'c'"
  "report a b"                => "6: expected: report [NODE]"
  "finish cy"                 => "6: no earlier line introduces a task named 'cy'"
  "use y by ann"              => "6: no earlier line introduces a result named 'y'"
  "cut a a"                   => "6: a node can't be cut off from itself"
}

test "an unknown word gets the choices" {
  expect mistake("free x").starts_with("6: 'free' isn't a command. Try node, task, create,")
  expect mistake("lose x").starts_with("6: 'x' isn't a kind of message. Try lend, use,")
}
