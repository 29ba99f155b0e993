// These tests run the real main on a simulated machine.
import server/scenarios { CommandResult, run_command }

const opening = """
  node a 10
  node b 10
  node c 10
  task ann on a
  task bo on b
  create x 5 by ann

  """

fn with_tool(scene: fn()) {
  scenarios.run(main, autostart: false, files: [("in", opening)], scene)
}

// What's printed before the report, when these lines follow the opening.
fn printed(options: Str, lines: Str) -> Text {
  outcome = run_command(options, input: opening + lines)
  expect outcome.exit_code == 0 and outcome.stderr == ""
  outcome.stdout.cut_text("\nReport at tick").0
}

// The log, from the first of these lines on.
fn log(lines: Str, options: Str = "") -> Text {
  printed(options, lines).cut_text("for ann\n").1 else panic("the opening wasn't logged")
}

test "a repeated release leaves a later loan alone" with scenarios {
  with_tool(() => {
    expect log("""
      lend x from ann to bo
      settle
      repeat release 5
      drop x by bo
      lend x from ann to bo
      drop x by ann
      settle
      """)
      == """
        > lend x from ann to bo
             0  a records that ann lends x to bo
        > settle
             1  b hands x#2 to bo
        > repeat release 5
        > drop x by bo
        > lend x from ann to bo
             2  a records that ann lends x to bo
        > drop x by ann
             2  a records that ann has released x#1
        > settle
             3  a records that bo has released x#2
             3  b hands x#3 to bo
             8  a ignores a repeated release of x#2
        """
  })
}

// The first `closed` answers for the old address, so b asks once more at the new one.
test "a late release is forwarded, and then the entry is cleared" with scenarios {
  with_tool(() => {
    expect log(
      """
        lend x from ann to bo
        drop x by ann
        settle
        delay release 2
        drop x by bo
        move x to c
        settle
        """,
      "--show messages",
    ).cut_text("> move x to c\n").1 == """
           2  a starts moving x to c
      > settle
           3    a -> c: transfer x
           4    c -> a: ready x
           4  a hands x over to c, and leaves a forwarding entry
           5    b -> a: release x#2
           5    a -> c: commit x
           5  c takes over x from a, with 1 reference
           5    a -> b: grant x#2 for bo, at c
           6    a -> c: release x#2
           6  c records that bo has released x#2
           6  c frees x (5 MB)
           6    c -> b: grant x#2 for bo, at c
           6    b -> a: accepted x#2
           6  a clears its forwarding entry for x
           7    c -> b: closed x#2
           7    b -> c: accepted x#2
          11    b -> c: release x#2
          12    c -> b: closed x#2
      """
  })
}

test "a full node moves an idle result, and not one that's in use" with scenarios {
  with_tool(() => {
    expect log("use x by ann\ncreate y 7 by ann\nsettle") == """
      > use x by ann
           0  a pins x for ann
      > create y 7 by ann
           0  a stores y (7 MB) for ann
           0  a is 2 MB over its limit, and asks who has room
      > settle
           2  a starts moving y to b
           4  a hands y over to b, and leaves a forwarding entry
           4  a clears its forwarding entry for y
           5  b takes over y from a, with 1 reference
      """
  })
}

test "a use that waited for a move pins its result as the move ends" with scenarios {
  with_tool(() => {
    turned_down = "node tiny 1\nmove x to tiny\nuse x by ann\nrun 2"
    expect log("{turned_down}\ncreate y 6 by ann\nrun 2").ends_with("4  a starts moving y to b")

    // This `use` comes after the move, but it's queued behind a loan that didn't.
    arrived = "lend x from ann to bo\nsettle\nmove x to b\nlend x from bo to ann\nrun 3"
    expect log("{arrived}\nuse x by bo\nmove x to c").ends_with("is refused: x is in use")
  })
}

table Refused    | lines: Str                           | reason: Str {
  in_use         | "use x by ann\nmove x to b"          | "x is in use"
  moving         | "move x to b\nmove x to c"           | "x is already moving"
  there          | "move x to a"                        | "x is already on a"
  freed          | "drop x by ann\nmove x to b"         | "no node has x"
  in_transit     | "lend x from ann to bo\nuse x by bo" | "bo doesn't hold x (a loan only arrives by `run` or `settle`)"
  using          | "use x by ann\nuse x by ann"         | "ann is already using x"
  not_using      | "done x by ann"                      | "ann isn't using x"
  finished       | "finish bo\ncreate y 1 by bo"        | "bo isn't running"
  restarted      | "restart a\nlend x from ann to bo"   | "ann isn't running"
  down           | "crash a\ndrop x by ann"             | "a is down"
  home_down      | "crash a\nmove x to b"               | "a is down"
  expelled       | "expel b\nrestart b"                 | "b was expelled"
  expelled_twice | "expel b\nexpel b"                   | "b was expelled"
  to_expelled    | "expel b\nsettle\nmove x to b"       | "b was expelled"
}

test "a refusal gives its reason, however little is shown" with scenarios {
  with_tool(() => {
    for refused in Refused.all {
      expect printed("--show reports", refused.lines).lines()[0]
        == "line {6 + refused.lines.lines().size} is refused: {refused.reason}"
    }
  })
}

test "each exit code" with scenarios {
  with_tool(() => {
    expect run_command("in").exit_code == 0
    expect run_command("", input: "node a 1\nrun")
      == CommandResult { exit_code: 1, stderr: "borrowsim: line 2: expected: run TICKS\n" }
    expect run_command("x")
      == CommandResult { exit_code: 2, stderr: "borrowsim: \"x\": no such file or folder\n" }
    expect run_command("--show nothing in").exit_code == 2
  })
}
