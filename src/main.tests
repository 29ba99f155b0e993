// These tests run the real main on a simulated machine.
import server/scenarios { CommandResult, run_command, write_file }

const opening = """
  node a 10
  node b 10
  node c 10
  task ann on a
  task bo on b
  create x 5 by ann

  """

fn with_tool(scene: fn()) {
  scenarios.run(main, autostart: false, files: [("in", opening)], scene)
}

// What's printed before the report, when these lines follow the opening.
fn before_report(options: Str, lines: Str) -> Text {
  outcome = run_command(options, input: opening + lines)
  expect outcome.exit_code == 0 and outcome.stderr == ""
  outcome.stdout.cut_text("\nReport at tick").0
}

// The log, from the first of these lines on.
fn log(lines: Str, options: Str = "") -> Text {
  before_report(options, lines).cut_text("for ann\n").1 else panic("the opening wasn't logged")
}

test "a repeated release leaves a later loan alone" with scenarios {
  with_tool(() => {
    expect log("""
      lend x from ann to bo
      settle
      repeat release 5
      drop x by bo
      lend x from ann to bo
      drop x by ann
      settle
      """)
      == """
        > lend x from ann to bo
             0  a records that ann lends x to bo
        > settle
             1  b hands x#2 to bo
        > repeat release 5
        > drop x by bo
        > lend x from ann to bo
             2  a records that ann lends x to bo
        > drop x by ann
             2  a records that ann has released x#1
        > settle
             3  a records that bo has released x#2
             3  b hands x#3 to bo
             8  a ignores a repeated release of x#2
        """
  })
}

// The first `closed` answers for the old address, so b asks once more at the new one.
test "a late release is forwarded, and then the entry is cleared" with scenarios {
  with_tool(() => {
    expect log(
      """
        lend x from ann to bo
        drop x by ann
        settle
        delay release 2
        drop x by bo
        move x to c
        settle
        """,
      "--show messages",
    ).cut_text("> move x to c\n").1 == """
           2  a starts moving x to c
      > settle
           3    a -> c: transfer x
           4    c -> a: ready x
           4  a hands x over to c, and leaves a forwarding entry
           5    b -> a: release x#2
           5    a -> c: commit x
           5  c takes over x from a, with 1 reference
           5    a -> b: grant x#2 for bo, at c
           6    a -> c: release x#2
           6  c records that bo has released x#2
           6  c frees x (5 MB)
           6    c -> b: grant x#2 for bo, at c
           6    b -> a: accepted x#2
           6  a clears its forwarding entry for x
           7    c -> b: closed x#2
           7    b -> c: accepted x#2
          11    b -> c: release x#2
          12    c -> b: closed x#2
      """
  })
}

test "a full node moves an idle result, and not one that's in use" with scenarios {
  with_tool(() => {
    expect log("use x by ann\ncreate y 7 by ann\nsettle") == """
      > use x by ann
           0  a pins x for ann
      > create y 7 by ann
           0  a stores y (7 MB) for ann
           0  a is 2 MB over its limit, and asks who has room
      > settle
           2  a starts moving y to b
           4  a hands y over to b, and leaves a forwarding entry
           4  a clears its forwarding entry for y
           5  b takes over y from a, with 1 reference
      """
  })
}

test "a use that waited for a move pins its result as the move ends" with scenarios {
  with_tool(() => {
    turned_down = "node tiny 1\nmove x to tiny\nuse x by ann\nrun 2"
    expect log("{turned_down}\ncreate y 6 by ann\nrun 2").ends_with("4  a starts moving y to b")

    // This `use` comes after the move, but it's queued behind a loan that didn't.
    arrived = "lend x from ann to bo\nsettle\nmove x to b\nlend x from bo to ann\nrun 3"
    expect log("{arrived}\nuse x by bo\nmove x to c").ends_with("is refused: x is in use")
  })
}

table Refused    | lines: Str                           | reason: Str {
  in_use         | "use x by ann\nmove x to b"          | "x is in use"
  moving         | "move x to b\nmove x to c"           | "x is already moving"
  there          | "move x to a"                        | "x is already on a"
  freed          | "drop x by ann\nmove x to b"         | "no node has x"
  in_transit     | "lend x from ann to bo\nuse x by bo" | "bo doesn't hold x (a loan only arrives by `run` or `settle`)"
  using          | "use x by ann\nuse x by ann"         | "ann is already using x"
  not_using      | "done x by ann"                      | "ann isn't using x"
  finished       | "finish bo\ncreate y 1 by bo"        | "bo isn't running"
  restarted      | "restart a\nlend x from ann to bo"   | "ann isn't running"
  down           | "crash a\ndrop x by ann"             | "a is down"
  home_down      | "crash a\nmove x to b"               | "a is down"
  expelled       | "expel b\nrestart b"                 | "b was expelled"
  expelled_twice | "expel b\nexpel b"                   | "b was expelled"
  to_expelled    | "expel b\nsettle\nmove x to b"       | "b was expelled"
}

test "a refusal gives its reason, however little is shown" with scenarios {
  with_tool(() => {
    for refused in Refused.all {
      expect before_report("--show reports", refused.lines).lines()[0]
        == "line {6 + refused.lines.lines().size} is refused: {refused.reason}"
    }
  })
}

test "each exit code" with scenarios {
  with_tool(() => {
    expect run_command("in").exit_code == 0
    expect run_command("", input: "node a 1\nrun")
      == CommandResult { exit_code: 1, stderr: "borrowsim: line 2: expected: run TICKS\n" }
    expect run_command("missing.txt") == CommandResult {
      exit_code: 2,
      stderr: "borrowsim: \"missing.txt\": no such file or folder\n",
    }

    expect run_command("--show nothing in").exit_code == 2
  })
}

// Runs a script that doesn't begin with the opening, and compares all that's printed.
fn expect_output(options: Str, commands: Str, output: Str) {
  expect run_command(options, input: commands.replace("; ", "\n"))
    == CommandResult { exit_code: 0, stdout: "{output}\n" }
}

test "a release that's repeated late is ignored, and the newer reference stays" with scenarios {
  with_tool(() => {
    expect_output(
      "",
      """
        node a 100; node b 100; task ann on a; task bo on b; create x 40 by ann
        lend x from ann to bo; settle; repeat release 20; drop x by bo; run 5
        lend x from ann to bo; drop x by ann; settle; report a
        """,
      """
        > node a 100
        > node b 100
        > task ann on a
        > task bo on b
        > create x 40 by ann
             0  a stores x (40 MB) for ann
        > lend x from ann to bo
             0  a records that ann lends x to bo
        > settle
             1  b hands x#2 to bo
        > repeat release 20
        > drop x by bo
        > run 5
             3  a records that bo has released x#2
        > lend x from ann to bo
             7  a records that ann lends x to bo
        > drop x by ann
             7  a records that ann has released x#1
        > settle
             8  b hands x#3 to bo
            23  a ignores a repeated release of x#2
        > report a
        Node a: up, 40 of 100 MB
          x (40 MB) is held:
            x#3: bo on b holds it
        """,
    )
  })
}

test "a use that's sent to a former home pins the result at its new one" with scenarios {
  with_tool(() => {
    expect_output(
      "--show messages",
      """
        node a 100; node b 100; task ann on a; task bo on b; create x 40 by ann
        lend x from ann to bo; settle; finish ann; node c 100; move x to c; run 2; use x by bo
        report a; settle; report c
        """,
      """
        > node a 100
        > node b 100
        > task ann on a
        > task bo on b
        > create x 40 by ann
             0  a stores x (40 MB) for ann
        > lend x from ann to bo
             0  a records that ann lends x to bo
        > settle
             1    a -> b: grant x#2 for bo, at a
             1  b hands x#2 to bo
             2    b -> a: accepted x#2
        > finish ann
             2  a records that ann has released x#1
        > node c 100
        > move x to c
             2  a starts moving x to c
        > run 2
             3    a -> c: transfer x
             4    c -> a: ready x
             4  a hands x over to c, and leaves a forwarding entry
        > use x by bo
        > report a
        Node a: up, 0 of 100 MB
          x is forwarded to c, until a hears from b
        > settle
             5    a -> c: commit x
             5  c takes over x from a, with 1 reference
             5    a -> b: grant x#2 for bo, at c
             5    b -> a: use x#2
             6    c -> b: grant x#2 for bo, at c
             6    b -> a: accepted x#2
             6  a clears its forwarding entry for x
             6    a -> c: use x#2
             6  c pins x for bo
             7    b -> c: accepted x#2
             7    c -> b: confirmed x#2
        > report c
        Node c: up, 40 of 100 MB
          x (40 MB) is held:
            x#2: bo on b is using it
        """,
    )
  })
}

test "a delayed release frees its result when it arrives" with scenarios {
  with_tool(() => {
    expect_output(
      "",
      """
        node a 100; node b 100; task ann on a; task bo on b; create x 40 by ann
        lend x from ann to bo; settle; drop x by ann; delay release 50; drop x by bo; settle
        report a
        """,
      """
        > node a 100
        > node b 100
        > task ann on a
        > task bo on b
        > create x 40 by ann
             0  a stores x (40 MB) for ann
        > lend x from ann to bo
             0  a records that ann lends x to bo
        > settle
             1  b hands x#2 to bo
        > drop x by ann
             2  a records that ann has released x#1
        > delay release 50
        > drop x by bo
        > settle
            53  a records that bo has released x#2
            53  a frees x (40 MB)
        > report a
        Node a: up, 0 of 100 MB
        """,
    )
  })
}

test "each refusal names its line, and the script goes on" with scenarios {
  with_tool(() => {
    expect_output(
      "--show reports",
      """
        node a 100; node b 100; task ann on a; task bo on b; create x 40 by ann; done x by ann
        use x by ann; use x by ann; move x to b; done x by ann; move x to a
        lend x from ann to bo; use x by bo; move x to b; move x to b; finish ann; finish ann
        finish bo; settle; move x to a; report b
        """,
      """
        line 6 is refused: ann isn't using x
        line 8 is refused: ann is already using x
        line 9 is refused: x is in use
        line 11 is refused: x is already on a
        line 13 is refused: bo doesn't hold x (a loan only arrives by `run` or `settle`)
        line 15 is refused: x is already moving
        line 17 is refused: ann isn't running
        line 20 is refused: no node has x
        Node b: up, 0 of 100 MB
        """,
    )
  })
}

test "a task with two references uses the older, and drops the newer first" with scenarios {
  with_tool(() => {
    expect_output(
      "--show reports",
      """
        node a 100; node b 100; task ann on a; task bo on b; create x 40 by ann
        lend x from ann to bo; lend x from ann to bo; finish ann; settle; use x by bo; settle
        report a; drop x by bo; settle; report a; drop x by bo; report a; settle; report a
        """,
      """
        Node a: up, 40 of 100 MB
          x (40 MB) is held:
            x#2: bo on b is using it
            x#3: bo on b holds it
        Node a: up, 40 of 100 MB
          x (40 MB) is held:
            x#2: bo on b is using it
        Node a: up, 40 of 100 MB
          x (40 MB) is held:
            x#2: bo on b has dropped it, but a hasn't recorded the release
        Node a: up, 0 of 100 MB
        """,
    )
  })
}

test "a move is called off if the other node is too small, or is expelled" with scenarios {
  with_tool(() => {
    expect_output(
      "--show reports",
      """
        node a 100; node b 100; task ann on a; task bo on b; create x 40 by ann; node c 39
        move x to c; settle; report a; crash b; move x to b; drop x by ann; run 1000; report a
        expel b; settle; report a
        """,
      """
        Node a: up, 40 of 100 MB
          x (40 MB) is held:
            x#1: ann on a holds it
        Node a: up, 40 of 100 MB
          x (40 MB) is held until its move to b ends (b is down):
            x#1: ann on a has dropped it, but a hasn't recorded the release
        Node a: up, 0 of 100 MB
        """,
    )
  })
}

test "a script with comments is read from a file" with scenarios {
  with_tool(() => {
    write_file(
      "overdue.txt",
      """
        # An unrecorded loan keeps an overdue node.

        node a 100
        node b 100
        task ann on a
        task bo on b
        create x 40 by ann
        node c 100
        task cy on c
        lend x from ann to bo
        finish ann
        run 10
        cut a b  # bo can't reach x's home
        lend x from bo to cy
        retire b within 5
        run 100
        report b
        heal
        settle
        report b
        report a

        """,
    )
    expect_output(
      "--show reports overdue.txt",
      "",
      """
        Node b: up and retiring, 0 of 100 MB
          Awaiting answers from: a
          Overdue since tick 15
        Node b: retired
        Node a: up, 40 of 100 MB
          x (40 MB) is held:
            x#3: cy on c holds it
        """,
    )
  })
}
