#!/bin/sh
# `settle` takes seconds in the built program, $PROGRAM, however many deadlines it goes through.
set -eu
. "$(dirname "$0")/helpers.sh"
time_limit=30

nodes='for (i = 0; i < 1000; i++) print "node n" i, "10\ntask t" i, "on n" i'
deadlines='for (i = 0; i < 1000; i++) print "retire n" i, "within", 1000 + 1000 * i; print "settle"'
results='for (i = 0; i < 1000; i++) print "create r" i, "10 by t" i "\nlend r" i, "from t" i, "to k"'

# Each node has a result that fits nowhere.
simulate 'print "node h 1\ntask k on h"'"; $nodes; $results; $deadlines"
expect_count 1000 '^  No room for'
expect_count 1000 '^  Overdue since'

# The nodes leave beside 40,000 loans to a crashed one.
loans='
  print "node h 50000\ntask k on h\nnode dead 1\ntask d on dead\ncrash dead"
  for (i = 0; i < 40000; i++) print "create x" i, "1 by k\nlend x" i, "from k to d"'
simulate "$loans; $nodes; $deadlines"
expect_count 1000 'retired$'
expect_count 40000 'd on dead is silent'

# Each deadline releases a reference at the home of those loans, on a good network or a bad one.
for faults in 'faults' 'faults lose 20 repeat 20 delay 9'; do
  simulate "$loans; $nodes"'
    for (i = 0; i < 1000; i++) print "lend x" i, "from k to t" i
    print "'"$faults"'"'"; $deadlines"
  expect_count 1000 'retired$'
done

# 40,000 releases wait for moves to a crashed node.
simulate '
  print "node h 40000\ntask k on h\nnode b 1\ntask bo on b\nnode dead 1\ncrash dead"
  for (i = 0; i < 40000; i++) print "create x" i, "1 by k\nlend x" i, "from k to bo"
  print "run 10"
  for (i = 0; i < 40000; i++) print "move x" i, "to dead"
  print "finish bo"'"; $nodes; $deadlines"
expect_count 1000 'retired$'
expect_count 40000 'has dropped it'

# 300 full nodes can take none of 300 offers, since their results are in use.
simulate '
  for (i = 0; i < 300; i++) print "node e" i, "10\nnode f" i, "1\ntask u" i, "on f" i
  for (i = 0; i < 300; i++) print "create x" i, "2 by u" i "\nuse x" i, "by u" i'"; $nodes; $deadlines"
expect_count 1000 'retired$'
expect_count 300 'over its limit'

# Each deadline frees room for just one of the results.
simulate 'print "node h 10000\ntask k on h"'"; $nodes; $results"'
  for (i = 0; i < 1000; i++) print "create w" i, "10 by k\nlend w" i, "from k to t" i "\ndrop w" i, "by k"
  '"$deadlines"
expect_count 1000 'retired$'
expect_count 1000 '    r[0-9]*#2: k on h holds it'

# Each node waits until its deadline for the answer to a release.
simulate 'print "node h 1\ntask k on h\ncreate x 1 by k"'"; $nodes"'
  for (i = 0; i < 1000; i++) print "lend x from k to t" i
  print "settle\ncrash h"
  for (i = 0; i < 1000; i++) print "finish t" i'"; $deadlines"
expect_count 1000 'retired$'

# Nor do many slow messages hold `settle` up, beside those loans and the most distant deadline.
simulate "$loans"'
  print "node a 1\ntask t on a\nfaults delay 4294967295"
  for (i = 0; i < 40000; i++) print "lend x" i, "from k to t"
  print "faults\nretire a within 4294967295\nsettle"'
expect_count 1 'retired$'
