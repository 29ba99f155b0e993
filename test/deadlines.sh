#!/bin/sh
# `settle` takes seconds in the built program, $PROGRAM, however many deadlines it goes through.
set -eu

# Runs the script that an awk program prints.
simulate() {
  awk "BEGIN { $1 }" | timeout 30 "$PROGRAM" --show reports > out ||
    { echo "too slow, or failed: $1"; exit 1; }
}

expect_count() {
  count=$(grep -c -- "$2" out || true)
  [ "$count" = "$1" ] || { echo "expected $1 lines with '$2', but got $count"; exit 1; }
}

nodes='for (i = 0; i < 1000; i++) print "node n" i, "10\ntask t" i, "on n" i'
deadlines='for (i = 0; i < 1000; i++) print "retire n" i, "within", 1000 + 1000 * i; print "settle"'
results='for (i = 0; i < 1000; i++) print "create r" i, "10 by t" i "\nlend r" i, "from t" i, "to k"'

# Each node has a result that fits nowhere.
simulate 'print "node h 1\ntask k on h"'"; $nodes; $results; $deadlines"
expect_count 1000 '^  No room for'
expect_count 1000 '^  Overdue since'

# The nodes leave beside 40,000 loans to a crashed one.
loans='
  print "node h 50000\ntask k on h\nnode dead 1\ntask d on dead\ncrash dead"
  for (i = 0; i < 40000; i++) print "create x" i, "1 by k\nlend x" i, "from k to d"'
simulate "$loans; $nodes; $deadlines"
expect_count 1000 'retired$'
expect_count 40000 'in transit (dead is down)'
