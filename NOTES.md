# Notes
README.md explains the words that are used here. A task is *live* if it's running on a node that's up.

## Rules that must always hold
### Borrowing, moving and freeing
1. A result is never freed while a live task or an undelivered message can still use it.
2. A repeated message never cancels someone else's reference, and never brings a dropped one back.
3. A silent borrower keeps its claim until it's expelled, however long that takes.
4. A result that's in use doesn't move, however many nodes want room at once.
5. A move loses no borrower, never leaves a result with two homes, and never overfills the node that takes it, however many nodes want that room.
6. A forwarding entry stays for as long as a borrower may still ask there.
7. Once messages get through, nothing unneeded is left: no result without a holder, and no forwarding entry.

### Loans in the report
8. In every report, each loan that a live task has yet to receive, of a result that isn't lost, is named exactly once: as in transit, on its lender's line, or as cancelled. If the result is lost, the task is among those that still want it.
9. A loan that's reported as cancelled never arrives.

### Retiring and deadlines
10. Retiring loses nothing. Whatever the faults, crashes and restarts, in a script with no `expel`, no result is lost, no loan is cancelled, and once messages get through, every live holder can still lend, use and release what it holds.
11. After `settle`, a retiring node that's up has left, or its report names what's in the way: a running task, a result in use, a lack of room, or an answer that a cut link or a down node keeps from coming.
12. A deadline ends no task before its tick, none on another node, and none after `resume` has called it off.
13. Once its deadline has come, a retiring node that's up has no running task.

### Settling
14. After `settle`, no retiring or full node that's up keeps a result that the rules would have it move.
15. With no random faults, `settle` has each node leave at the tick that a long enough `run` would.

## Other rules
### Scripts
- A name is never reused for another node, task or result. Names have ASCII letters, digits, `_`, `-` and `.`.
- Sizes and tick counts run from 1 to 4,294,967,295, and percentages from 0 to 99.
- The hint for an unknown command or kind of message lists them all.
- A `task` or a `retire` on a node that's down and retiring is refused with `a is down`.

### Loans and uses
- A task that's lent a result twice has two references, and has to drop both. Dropping the last one ends its use.
- A loan to a task that has ended is taken back.
- A result is in use from when its home grants a task's `use` until the home hears that the task has stopped. So a `use` that the home hasn't heard yet doesn't keep the result from moving.
- A loan that the home hasn't recorded survives its lender's crash, but may not survive its expulsion. It's cancelled if the home writes off the lender's reference first, even while a former home is still passing the loan on. The result may then be freed though the borrowing task is live.

### Crashes, expulsions and the network
- A restart loses only the node's tasks. Its results and its bookkeeping count as saved before any message leaves. `restart` also works on a node that's up.
- Only the script expels a node, which then stops for good at once. Its messages in flight are dropped. What a node sent before it crashed or retired still arrives, though a node that has heard of the retirement ignores it.
- A cut link or a dead node stops a message when it arrives. The news of an expulsion or a retirement meets the same faults as other messages, except that no cut stops it.
- There are no spare copies of an expelled node's results, except that one in mid-move survives if the other node has it too. A lost result's holders aren't told. They can still `lend` and `use` it without a refusal, though no such loan arrives and nothing is pinned.
- A node keeps a small record of a reference whose loan was last sent to a home that has departed, since the result may turn up elsewhere. That record holds no result, and isn't reported.

### Moving and finding room
- A moving result can't be lent, pinned or freed until the move ends, and those requests wait. Its home takes those of its own tasks as the move ends, and the others at their next retry. A `move` to a silent node holds it up until that node answers or is expelled.
- A full or retiring node only sends results to a node that has just offered room. It picks the largest that fit, and a full node finishes with the smallest that's enough. That order can leave a result with no room, where another would have placed them all.
- A node that needs room takes offers as they come, which without faults is in the order that the nodes were added. If a move is turned down, it asks again at once, but only the nodes whose offers it passed over, and in an order that's shuffled by its own name. `--seed` doesn't affect that.
- A full node counts a leaving result as gone. So if the other node falls silent, it stays over its limit, even when a third has room.
- A retiring node that has an idle result asks for room at the `retire`, and then at each retry. So a result that's created or unpinned later may wait for the next tenth tick.
- A retiring node still takes over a result that reached it before the `retire`, and then moves it on. If it turns a result down, it "has no room" in the log, even if it's empty.

### Leaving
- A retiring node leaves at the end of the command or the tick that clears its way.
- A move stops holding up the old home once that has handed the result over, even if its `commit` was lost. If it then leaves, the new home takes over when it hears the news.
- A request holds nothing up if its result is lost, if it was all recorded and its repeats end at a departed node, or if it's a release with no loan before it, to a departed node.
- An unrecorded loan holds its node up, even if it was sent to an expelled home, so long as the result lives on elsewhere. It stops holding up an overdue node once the borrowing task has ended, or that task's node has been expelled. A crashed node's task hasn't ended until the restart.

### Deadlines
- A deadline is met after its tick's messages have arrived and its retries have been sent. Nodes with the same deadline go in order of name, and each leaves, if it can, before the next ends its tasks.
- `resume` still calls off an overdue node's retirement, but brings no task back.
- A restart after the deadline doesn't log `a ends ann at its deadline`, since the restart itself ends the tasks.

### `settle`
- A `settle` that begins with a retiring node and no random faults retries at every tenth tick, as `run` does, even while messages are in flight. Any other `settle` waits for all that's in flight before it retries.
- It may skip retries that would change nothing, and those aren't counted as sent. On the way to a deadline, it may do that even with random faults.
- It takes the clock to a down node's deadline too, but not to a deadline that has ended.
- After a round of retries that loses messages and changes nothing, it sends one with no random loss, so that it always ends.

### The report
- A holder's "is silent" or "is gone" line ends with all of that reference's unrecorded loans, in flight or not, in the order they were made. That includes loans to tasks that aren't live. The node that it names is the one that the line is listed under.
- A crashed borrower isn't said to keep its claim or its pin while its release or decline is in flight, even if that release can't count. Nor is it said to keep its pin while a `done` that its home can still take is in flight.
- Until a home hears of a retirement, a loan to that node's task, or a move to or from it, has `(a has retired)` on its line.
- "Still running" includes a crashed node's tasks until its restart, and "Not moved yet" includes a result that's still arriving.
- "Awaiting answers from" names the node that has a request's result now, if that has moved since the request was sent. It names a departed node for as long as a move or a forwarding entry waits for the news of that. A node that owes an overdue one only the answer to a release is named just while the overdue node is down.
- A lost result is "still wanted by" a live task for a cancelled loan too, and for one made after the loss, but not for a `lend` that was refused. The names are sorted, once each.
- A cancelled loan has a line in each report while its borrower is live, whether the result is freed, lost or held. The same loan made twice has two lines. They come just before `Messages:`, sorted by result, then lender, then borrower.
- The count of lost messages has only those lost to `lose` and `faults`, and not those that a cut link or a dead node stopped.
