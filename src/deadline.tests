// A retirement with a deadline, from a script's text to what it prints. Each script starts with
// ann on a, and bo on b.
import ./retirement { printed, refusal }

test "`within` is refused just as a plain `retire` is" {
  start = each("retire a", "retire a within 9", "crash a", "expel a", "finish ann; retire a")
  expect refusal("{start}; retire a") != "none"
  expect refusal("{start}; retire a within 5") == refusal("{start}; retire a")
}

test "a refused `retire` leaves the deadline alone, and `resume` ends it" {
  waiting: List<Text> = ["Node a: up and retiring, 0 of 100 MB", "  Still running: ann"]
  expect printed("""
    retire a within 10; retire a within 3; run 5; report a
    resume a; retire a; run 50; settle; report a
    """)
    == ["line 6 is refused: a is retiring"] + waiting + ["  Deadline: tick 10"] + waiting
}

test "a node that's down at its deadline is overdue until its restart" {
  expect printed("""
    create y 30 by bo; lend y from bo to ann; run 20; cut a b; retire a within 15; crash a
    run 14; report a; run 1; report a
    """)
    == [
      "Node a: down and retiring, 0 of 100 MB",
      "  Still running: ann",
      "  Deadline: tick 35",
      "Node a: down and retiring, 0 of 100 MB",
      "  Still running: ann",
      "  Overdue since tick 35",
    ]
}
