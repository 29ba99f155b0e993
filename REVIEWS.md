# Reviews

## 2027-01-07, at ac9e43a
### What I tried
- 240,000 random scripts on 2 or more nodes, with every command and fault, each checked against a separate model kept from the script and the log. No result was freed early, lost without an expulsion or left over. No report misnamed a holder or a loan, no deadline ended a wrong task, and nothing panicked.
- Odd input: an empty script, CRLF, tabs, invalid UTF-8, keywords as names, numbers at and past their limits, a link, a folder, a full disk, and the program piped into itself. Nothing was wrong.
- Deadlines beside delays, cuts, crashes, pins and stuck moves, under both `run` and `settle`.
- About 30 large scripts, with up to 40,000 results, 1,000 nodes or 4,294,967,295 ticks. Times are for `--show reports` on four cores, with up to four scripts running at once.

### Bugs, worst first
**1. Under `settle`, one slow message makes a node miss its deadline.**

    node a 100
    node b 100
    task ann on a
    task bo on b
    create x 40 by ann
    lend x from ann to bo
    delay transfer 1000
    retire a within 100
    settle

- Right: `100  a retires`, which is what `run 2000` prints in place of `settle`, since the retry at tick 10 moves x. The ticket has the node leave in its deadline's tick. NOTES.md says that a deadline is met after its tick's retries, and that `settle` skips the retries on the way "that would change nothing".
- Seen: no retry is sent in 1,000 ticks. ann is ended at tick 100, x moves at 1004, and the log says `1006  a retires`. So the user is told that the machine overstays by 906 ticks, when it wouldn't.
- The slow message needn't concern the retiring node. With `lose transfer` in place of the delay, and a grant between two other nodes delayed by 1000, a retires at 1014 under `settle` and at 100 under `run`.

**2. `settle` takes minutes when many nodes that lack room have different deadlines.**

    awk 'BEGIN { print "node h 1\ntask k on h"
      for (i = 0; i < 600; i++) print "node n" i, "10\ntask t" i, "on n" i "\ncreate r" i, "10 by t" i "\nlend r" i, "from t" i, "to k"
      for (i = 0; i < 600; i++) print "retire n" i, "within", 1000 + 1000 * i
      print "settle" }' | tmp/main --show reports

- Right: seconds. The same script with one deadline for all takes 2 s. No deadline here lets anything move, and NOTES.md says that retries that would change nothing are skipped and not counted.
- Seen: 201 s, and 217,082,400 messages sent. With 1,000 nodes I stopped it after 570 s, where one deadline for all takes 4 s.
- It's the same with other stuck work. 1,000 different deadlines, beside 40,000 unrelated loans to a crashed node, take 44 s.

**3. `run` takes minutes while a node with many results is over its limit and can't move any.**

    awk 'BEGIN { print "node a 100\ntask t on a"
      for (i = 0; i < 50; i++) print "node n" i, 1000
      for (i = 0; i < 40000; i++) print "create r" i, "2 by t\nuse r" i, "by t"
      print "run 100000" }' | tmp/main --show reports

- Right: seconds. With `retire a` before the `run`, the same million messages take 4 s.
- Seen: 183 s. It's about as slow per tick if the results are idle, and too large for every offer.

### For the owner to decide
I tried each of these, and each could hurt a user. The first five are described in README.md or NOTES.md.
- **A node can overstay its deadline for ever,** though the ticket says that it leaves in that tick. One task elsewhere that keeps using its result is enough, and so is one crashed borrower, even after the result has moved. Its own tasks have been ended by then.
- **A result can be freed while a live task is owed it,** if the lender's node is expelled before the home records the loan. SPEC.md has no such exception. You've settled this, and the report names the loan.
- **`use` and `lend` of a lost result aren't refused,** and then do nothing. Only the report shows it.
- **A `move` to a crashed node freezes the result** until that node restarts or is expelled. Its holders can't use or free it, and its retiring home can't leave, though a third node has room.
- **"No room for" can come from the order of the moves.** With results of 60, 40 and 30 MB, and nodes with 70 and 60 MB free, the 30 is left behind though all three would fit.
- **The longest `run` takes minutes if anything is unanswered.** `run 4294967295` took 156 s with one loan over a cut link. I stopped it after 240 s with one retiring node that lacks room. `settle` is the quick way to a distant deadline.
- **Two rarer scripts are slow.** 100,000 pairs of `use` and `done` on one borrowed reference, before a `settle`, take 40 s. An overdue node with 40,000 unrecorded loans, whose borrowers finish newest first, takes 22 s.
