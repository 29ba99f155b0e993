# Reviews

## 2027-01-07, at ac9e43a
### What I tried
- 240,000 random scripts on 2 or more nodes, with every command and fault, each checked against a separate model kept from the script and the log. No result was freed early, lost without an expulsion or left over. No report misnamed a holder or a loan, no deadline ended a wrong task, and nothing panicked.
- Odd input: an empty script, CRLF, tabs, invalid UTF-8, keywords as names, numbers at and past their limits, a link, a folder, a full disk, and the program piped into itself. Nothing was wrong.
- Deadlines beside delays, cuts, crashes, pins and stuck moves, under both `run` and `settle`.
- About 30 large scripts, with up to 40,000 results, 1,000 nodes or 4,294,967,295 ticks. Times are for `--show reports` on four cores, with up to four scripts running at once.

### Bugs, worst first
**1. Under `settle`, one slow message makes a node miss its deadline.**

    node a 100
    node b 100
    task ann on a
    task bo on b
    create x 40 by ann
    lend x from ann to bo
    delay transfer 1000
    retire a within 100
    settle

- Right: `100  a retires`, which is what `run 2000` prints in place of `settle`, since the retry at tick 10 moves x. The ticket has the node leave in its deadline's tick. NOTES.md says that a deadline is met after its tick's retries, and that `settle` skips the retries on the way "that would change nothing".
- Seen: no retry is sent in 1,000 ticks. ann is ended at tick 100, x moves at 1004, and the log says `1006  a retires`. So the user is told that the machine overstays by 906 ticks, when it wouldn't.
- The slow message needn't concern the retiring node. With `lose transfer` in place of the delay, and a grant between two other nodes delayed by 1000, a retires at 1014 under `settle` and at 100 under `run`.

**2. `settle` takes minutes when many nodes that lack room have different deadlines.**

    awk 'BEGIN { print "node h 1\ntask k on h"
      for (i = 0; i < 600; i++) print "node n" i, "10\ntask t" i, "on n" i "\ncreate r" i, "10 by t" i "\nlend r" i, "from t" i, "to k"
      for (i = 0; i < 600; i++) print "retire n" i, "within", 1000 + 1000 * i
      print "settle" }' | tmp/main --show reports

- Right: seconds. The same script with one deadline for all takes 2 s. No deadline here lets anything move, and NOTES.md says that retries that would change nothing are skipped and not counted.
- Seen: 201 s, and 217,082,400 messages sent. With 1,000 nodes I stopped it after 570 s, where one deadline for all takes 4 s.
- It's the same with other stuck work. 1,000 different deadlines, beside 40,000 unrelated loans to a crashed node, take 44 s.

**3. `run` takes minutes while a node with many results is over its limit and can't move any.**

    awk 'BEGIN { print "node a 100\ntask t on a"
      for (i = 0; i < 50; i++) print "node n" i, 1000
      for (i = 0; i < 40000; i++) print "create r" i, "2 by t\nuse r" i, "by t"
      print "run 100000" }' | tmp/main --show reports

- Right: seconds. With `retire a` before the `run`, the same million messages take 4 s.
- Seen: 183 s. It's about as slow per tick if the results are idle, and too large for every offer.

### For the owner to decide
I tried each of these, and each could hurt a user. The first five are described in README.md or NOTES.md.
- **A node can overstay its deadline for ever,** though the ticket says that it leaves in that tick. One task elsewhere that keeps using its result is enough, and so is one crashed borrower, even after the result has moved. Its own tasks have been ended by then.
- **A result can be freed while a live task is owed it,** if the lender's node is expelled before the home records the loan. SPEC.md has no such exception. You've settled this, and the report names the loan.
- **`use` and `lend` of a lost result aren't refused,** and then do nothing. Only the report shows it.
- **A `move` to a crashed node freezes the result** until that node restarts or is expelled. Its holders can't use or free it, and its retiring home can't leave, though a third node has room.
- **"No room for" can come from the order of the moves.** With results of 60, 40 and 30 MB, and nodes with 70 and 60 MB free, the 30 is left behind though all three would fit.
- **The longest `run` takes minutes if anything is unanswered.** `run 4294967295` took 156 s with one loan over a cut link. I stopped it after 240 s with one retiring node that lacks room. `settle` is the quick way to a distant deadline.
- **Two rarer scripts are slow.** 100,000 pairs of `use` and `done` on one borrowed reference, before a `settle`, take 40 s. An overdue node with 40,000 unrecorded loans, whose borrowers finish newest first, takes 22 s.

## 2027-01-08, at 96d8bd3
The code is the same as in the review above, so its three bugs are still open.

### What I tried
- About 150,000 random scripts of up to 200 commands, with up to 99% loss and repeats, each compared with variants of itself. The three `--show` levels agree, and the message counts match the log. Refused commands, extra reports and running a tick at a time change nothing. Once all links are healed and all nodes restarted, nothing is left.
- On 50,000 of those, that after `settle` no retiring or full node keeps a result that it should have moved, apart from the stuck moves that NOTES.md allows.
- By hand, with the two earlier tickets beside me: moves that race with a `use`, a retirement or an expulsion, a crashed node's last messages, several faults aimed at one kind, and odd options and seeds.
- About 20 large scripts of other shapes: many nodes that spill or retire at once, a node that fills up bit by bit, a reference relayed through 40,000 tasks, a chain of 999 forwarding entries, 1,000 expulsions, and a retirement onto 5,000 nodes. Times are measured as above.

I found no early free, lost data or panic.

### Bugs, worst first
**1. Nodes that need room at the same time can get it one per ten ticks. They miss their deadlines with no fault, and a large cluster takes minutes.** This replaces each of `n` machines with an empty one:

    awk -v n=50 'BEGIN { for (i = 0; i < n; i++) {
        print "node new" i, "100\ntask k" i, "on new" i "\nnode old" i, "100\ntask t" i, "on old" i
        print "create r" i, "60 by t" i "\nlend r" i, "from t" i, "to k" i "\nfinish t" i }
      for (i = 0; i < n; i++) print "retire old" i, "within 100"
      print "settle" }' | tmp/main

- Right: all have left by tick 100, and it takes seconds. Nothing is lost, cut or in use, and every result has an empty node that offers room. With a `move rI to newI` line for each result, all leave at tick 4, and `n=500` takes about a second. `retire` was asked for so that such lines wouldn't be needed.
- Seen: 40 of the 50 overstay, and the last line on leaving is `496  old49 retires`. The log has 1,225 moves turned down for lack of room. With `run 100` in place of `settle`, the report has 40 overdue nodes beside 40 empty ones. README.md does allow a node to overstay while it has a result, but nothing here keeps those results from moving.
- With `n=500` and `--show reports`: 118 s, 4,997 ticks and 167,544,250 messages, to move 500 results.
- It's the same without `retire`. 500 nodes of 100 MB with two 60 MB results each, and 500 empty ones, take 125 s to `settle`.

**2. A node that fills up as time passes takes minutes, though every spill succeeds at once.**

    awk 'BEGIN { print "node a 20000\ntask t on a"
      for (i = 0; i < 50; i++) print "node n" i, 20000
      for (i = 0; i < 25000; i++) print "create r" i, "1 by t\nsettle" }' | tmp/main --show reports

- Right: seconds, for 5,000 moves and 525,000 messages. With just one `settle`, at the end, as many results move in about a second.
- Seen: 162 s, and 161 s with `run 10` for each `settle`. With 40,000 results I stopped it after 400 s.
- Unlike bug 3 of the review above, nothing is pinned or stuck, and the node is never more than 1 MB over its limit.

### For the owner to decide
- **The log can say that an empty node "has no room".** With x on a, `move x to b`, `retire b` and `settle` log `a keeps x, since b has no room`, if a task keeps b from leaving. The report has b at 0 of 100 MB. The real reason is that b is retiring.
- **A crashed borrower's line drops "keeps its claim" while its release is in flight, even if that release can't count.** bo on b holds x, which is on a. After `cut a b`, `drop x by bo` and `crash b`, the line only says that a "hasn't recorded the release (b is down)". It's the same if a lost `lend` came before the release. In both cases x is held until b restarts or is expelled, which the report says only after more time. NOTES.md describes this, though it makes an exception for a `done` that the home can't take.
