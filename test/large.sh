#!/bin/sh
# Runs large scripts on a bad network through the built program, $PROGRAM.
set -eu
. "$(dirname "$0")/helpers.sh"

# 40,000 results overflow one node of 11. Each is lent once, and one borrower's node goes silent.
awk 'BEGIN {
  print "faults lose 20 repeat 20 delay 9"
  for (i = 0; i <= 10; i++) print "node n" i, 10000 "\ntask t" i, "on n" i
  for (i = 0; i < 40000; i++) {
    print "create r" i, "1 by t0\nlend r" i, "from t0 to t" (1 + i % 10) "\ndrop r" i, "by t0"
  }
  print "settle\ncrash n10"
  for (i = 1; i < 10; i++) print "finish t" i
  print "settle"
}' > spill
"$PROGRAM" --show reports spill > out
expect_count 4000 't10 on n10 is silent'
expect_count 0 'over its limit\|is forwarded\|is refused'

printf 'restart n10\nsettle\n' | cat spill - | "$PROGRAM" --show reports > out
expect_count 11 'up, 0 of 10000 MB'

# One result has 20,000 borrowers, and moves while their loans are in transit.
awk 'BEGIN {
  print "node a 1\nnode b 1\nnode c 1\ntask owner on a\ntask lender on b\ncreate x 1 by owner"
  print "lend x from owner to lender\nfinish owner\nsettle\nfaults lose 20 repeat 20 delay 9"
  for (i = 0; i < 20000; i++) print "task t" i, "on c\nlend x from lender to t" i
  print "finish lender\nmove x to b\nsettle"
}' | "$PROGRAM" --show reports > out
expect_count 20000 'on c holds it'
expect_count 1 'Node b: up, 1 of 1 MB'

# A lender crashes with 40,000 loans unrecorded. Then it's expelled, and so is the result's home.
awk 'BEGIN {
  print "node a 1\nnode b 1\nnode c 1\ntask owner on a\ntask lender on b\ncreate x 1 by owner"
  print "lend x from owner to lender\nsettle\ncut a b"
  for (i = 0; i < 40000; i++) print "task t" i, "on c\nlend x from lender to t" i
  print "crash b\nreport\nexpel b\nsettle\nexpel a"
}' | "$PROGRAM" --show reports > out
expect_count 1 "a hasn't recorded its loans to t0, t1, t2, .*, t39999$"
expect_count 1 'still wanted by t0, t1, t10, .*, t9999$'
expect_count 40000 '^Cancelled by an expulsion'

# Prints a script in which n0 has 40,000 results, each held by a task on one of 50 other nodes.
shuffle() {
  awk -v room="$1" 'BEGIN {
    for (i = 0; i <= 50; i++) print "node n" i, (i ? room : 80000) "\ntask t" i, "on n" i
    for (i = 0; i < 40000; i++) print "create r" i, "2 by t0\nlend r" i, "from t0 to t" (1 + i % 50)
    print "finish t0\nsettle\nfaults lose 20 repeat 20 delay 9"
  }'
}

# n0 retires, and the others have just enough room.
{ shuffle 1600; printf 'retire n0\nsettle\n'; } | "$PROGRAM" --show reports > out
expect_count 1 'Node n0: retired'
expect_count 50 'up, 1600 of 1600 MB'
expect_count 40000 'holds it'

# For 1,000 rounds, every offer is too small. Then a node with room is added.
{ shuffle 1; printf 'retire n0\nrun 10000\nreport n0\nnode spare 80000\nsettle\n'; } |
  "$PROGRAM" --show reports > out
expect_count 1 '^  No room for: r0, r1, r10, .*, r9999$'
expect_count 1 'Node n0: retired'
expect_count 1 'Node spare: up, 80000 of 80000 MB'

# n0's deadline comes long before its results have moved. It stays until they have.
{ shuffle 1600; printf 'retire n0 within 1\nrun 1\nreport n0\nsettle\n'; } |
  "$PROGRAM" --show reports > out
expect_count 1 '^  Overdue since'
expect_count 1 'Node n0: retired'
expect_count 50 'up, 1600 of 1600 MB'

# 200 nodes are cut off from a result's home, with 40,000 of its holders. Each has a distant
# deadline of its own, and a release that it repeats until then.
awk 'BEGIN {
  print "node home 1\ntask owner on home\ncreate x 1 by owner"
  for (i = 0; i < 200; i++) print "node n" i, 1
  for (i = 0; i < 40000; i++) print "task t" i, "on n" (i % 200) "\nlend x from owner to t" i
  print "finish owner\nsettle\nfaults lose 20 repeat 20 delay 9"
  for (i = 0; i < 200; i++) {
    printf "cut home n%d\nfinish t%d\nretire n%d within 4294%03d000\n", i, i, i, i
  }
  print "settle"
}' | "$PROGRAM" > out
expect_count 39800 'at its deadline$'
expect_count 200 '^4294...002  n[0-9]* retires$'  # Each `retire` came at tick 2.
expect_count 1 '^Freed: x'
