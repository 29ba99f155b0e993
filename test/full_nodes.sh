#!/bin/sh
# Finding room takes seconds in the built program, $PROGRAM, however many results or nodes need it.
set -eu
. "$(dirname "$0")/helpers.sh"
time_limit=40

# a fills up bit by bit, and every spill succeeds.
for pause in 'settle' 'run 10'; do
  simulate '
    print "node a 20000\ntask t on a"
    for (i = 0; i < 50; i++) print "node n" i, 20000
    for (i = 0; i < 40000; i++) print "create r" i, "1 by t\n'"$pause"'"'
  expect_count 2 'up, 20000 of 20000 MB$'
  expect_count 40000 'holds it'
done

# All of a's results are in use for 10,000 rounds. Then one isn't, and it moves at the next retry.
simulate '
  print "node a 100\ntask t on a"
  for (i = 0; i < 50; i++) print "node n" i, 1000
  for (i = 0; i < 40000; i++) print "create r" i, "2 by t\nuse r" i, "by t"
  print "run 100005\ndone r7 by t\nrun 10"'
expect_count 39999 'is using it'
expect_count 1 'Node n0: up, 2 of 1000 MB'

# A full or retiring node moves a new result in each of 5,000 rounds, whatever keeps its 40,000
# others there: its own task's use, a borrower's use, or their size.
for start in 'settle' 'retire a'; do
  for others in '2 t' '2 u' '5001'; do
    simulate '
      split("'"$others"'", given); size = given[1]; user = given[2]
      print "node a 100\ntask t on a"
      for (i = 0; i < 50; i++) print "node n" i, 5000
      print "task u on n49"
      for (i = 0; i < 40000; i++) print "create r" i, size, "by t\nuse r" i, "by t\nlend r" i, "from t to u"
      print "settle"
      if (user == "u") for (i = 0; i < 40000; i++) print "use r" i, "by u"
      print "settle"
      if (user != "t") for (i = 0; i < 40000; i++) print "done r" i, "by t"
      print "'"$start"'"
      for (i = 0; i < 5000; i++) print "create s" i, "1 by t\n" (i % 2 ? "settle" : "run 10")'
    expect_count 1 'Node n0: up, 5000 of 5000 MB'
    expect_count 49 'up, 0 of 5000 MB'
  done
done

# Nor does it matter how many borrowers a result has, or how often they pin it.
simulate '
  print "node a 1\ntask t on a\ncreate x 2 by t"
  for (i = 0; i < 50; i++) print "node n" i, 1000
  for (i = 0; i < 80000; i++) print "task t" i, "on a\nlend x from t to t" i "\nuse x by t" i "\ndone x by t" i
  print "use x by t79999\nrun 200000"'
expect_count 1 'is using it'

# 500 nodes need room at once, and have it by tick 100, though a further node is down.
for pause in 'settle' 'run 100'; do
  simulate '
    print "node dead 100\ncrash dead"
    for (i = 0; i < 500; i++) {
      print "node new" i, "100\ntask k" i, "on new" i "\nnode old" i, "100\ntask t" i, "on old" i
      print "create r" i, "60 by t" i "\nlend r" i, "from t" i, "to k" i "\nfinish t" i
    }
    for (i = 0; i < 500; i++) print "retire old" i, "within 100"
    print "'"$pause"'"'
  expect_count 500 'retired$'
  expect_count 1 '^Report at tick \(..\|100\)$'

  simulate '
    print "node dead 100\ncrash dead"
    for (i = 0; i < 500; i++) print "node new" i, "100\nnode old" i, "100\ntask t" i, "on old" i
    for (i = 0; i < 500; i++) print "create r" i, "60 by t" i "\ncreate s" i, "60 by t" i
    print "'"$pause"'"'
  expect_count 1000 'up, 60 of 100 MB$'
  expect_count 1 '^Report at tick \(..\|100\)$'
done
