# Notes

## Open questions
Each has the answer that the program gives today.

- Should `settle` retry on time even if no node is retiring, or under random faults? No, it waits for what's in flight first, since the ticket only calls for other ticks where a node leaves with no random faults. So under `faults`, a slow message can make a node leave later than `run` would.

## Rules that must always hold
A task is *live* if it's running on a node that's up.

1. A result is never freed while a live task or an undelivered message can still use it.
2. A repeated message never cancels someone else's reference, and never brings a dropped one back.
3. A silent borrower keeps its claim until it's expelled, however long that takes.
4. A result that's in use doesn't move.
5. A move loses no borrower, never leaves a result with two homes, and never overfills the node that takes it.
6. A forwarding entry stays for as long as a borrower may still ask there.
7. Once messages get through, nothing unneeded is left: no result without a holder, and no forwarding entry.
8. In every report, each loan that a live task has yet to receive, of a result that isn't lost, is named exactly once: as in transit, on its lender's line, or as cancelled. If the result is lost, the task is among those that still want it.
9. A loan that's reported as cancelled never arrives.
10. Retiring loses nothing. Whatever the faults, crashes and restarts, in a script with no `expel`, no result is lost, no loan is cancelled, and once messages get through, every live holder can still lend, use and release what it holds.
11. After `settle`, a retiring node that's up has left, or its report names what's in the way: a running task, a result in use, a lack of room, or an answer that a cut link or a down node keeps from coming.
12. A deadline ends no task before its tick, none on another node, and none after `resume` has called it off.
13. Once its deadline has come, a retiring node that's up has no running task.
14. However many nodes want room at once, no move overfills a node, takes a result that's in use, or loses a borrower.
15. After `settle`, no retiring or full node that's up keeps a result that the rules would have it move.
16. With no random faults, `settle` has each node leave at the tick that a long enough `run` would.

## Other rules
### Decided by the owner
- A restart loses only the node's tasks. Its results and its bookkeeping count as saved before any message leaves.
- The results on an expelled node are lost, and the report says so, though their holders aren't told. There are no spare copies, except that a result in mid-move survives if the other node has it too.
- Only the script expels a node. The node stops for good at once, its messages in flight are dropped, and the others hear of it over the faulty network.
- A loan needn't outlive its lender's expulsion until the home has recorded it. Before that it goes with the lender's reference, so the result may be freed though the borrowing task is alive, and even while a former home is still passing the loan on.
- A full node needn't spill more while a move is stuck. It counts a leaving result as gone, so if the other node falls silent, it stays over its limit, even when a third has room.
- A result is "in use" from when its home grants a task's `use` until the home hears that the task has stopped. Just holding a reference doesn't keep a result from moving, and nor does a `use` that the home hasn't heard yet.
- A full node keeps a new result, goes over its limit, and moves idle results to nodes with room.
- A move isn't "unanswered" once the old home has handed the result over, even if its `commit` was lost. A retiring node may leave then, and the new home takes over when it hears that.
- A crashed node's task is "Still running" until the restart ends it.
- A `task` on a node that's down and retiring is refused with `a is down`, as `retire` is.
- If a request's result has moved since it was sent, it awaits the node that has the result now.
- The hints for a mistake list every command and kind of message, even in a script that has none of the newer ones.
- A node doesn't leave at its deadline if that would lose something. Its tasks end on time, but it stays, overdue and perhaps for ever, while it has a result (even one in mid-move), a forwarding entry, or a loan that the home hasn't recorded. `expel` removes it at once, at the price of those.
- An unrecorded loan doesn't keep an overdue node if the borrowing task has ended, or its node was expelled. A loan to a crashed node's task does, until the restart.
- A restart after the deadline doesn't log `a ends ann at its deadline`, since the restart itself ends the tasks.
- "Awaiting answers from" names a node that owes an overdue one only the answer to a release just while the overdue node is down.
- "No room for" can come from the order of the moves, where another order would have placed every result.
- A retiring node that turns a result down "has no room" in the log, even if it's empty.
- A crashed borrower's line drops "keeps its claim" while its release is in flight, even if that release can't count.
- `run` sends every retry, so the longest one takes minutes if anything is unanswered. Two rarer scripts may be slow too: 100,000 steps queued on one reference, and an overdue node with 40,000 unrecorded loans whose borrowers finish newest first.

### The rest
- A name is never reused for another node, task or result. Names have ASCII letters, digits, `_`, `-` and `.`.
- Sizes and tick counts run from 1 to 4,294,967,295, and percentages from 0 to 99.
- A task that's lent a result twice has two references, and has to drop both. Dropping the last one ends its use.
- A loan to a task that has ended is taken back. A loan that its home hasn't recorded yet survives the lender's crash, but may not survive its expulsion.
- A loan is cancelled when the home writes off the lender's reference without having recorded that loan. From then on, each report has a line for it while its borrower is live, whether the result is freed, lost or held, and even if the borrower gets it by another loan. The same loan made twice has two lines. They come just before `Messages:`, sorted by result, then lender, then borrower.
- A holder's "is silent" or "is gone" line ends with all of that reference's loans that the home hasn't recorded, in flight or not, in the order they were made. That includes loans to tasks that aren't live. The node that it names is the one that the line is listed under.
- A moving result can't be lent, pinned or freed until the move ends, and those requests wait. Its home takes those of its own tasks as the move ends, and the others at their next retry. A `move` to a silent node holds it up until that node answers or is expelled.
- A full node only moves results to a node that has just offered room. It picks the largest that fit, and finishes with the smallest that's enough.
- A node that needs room takes offers as they come, which without faults is in the order that the nodes were added. If a move is turned down, it asks again at once, but only the nodes whose offers it passed over, and in an order that's shuffled by its own name. `--seed` doesn't affect that.
- A node keeps a small record of a reference whose loan was last sent to a home that's been expelled, since the result may turn up elsewhere. It does the same if that home has retired. It holds no result, and isn't reported.
- A lost result is "still wanted by" each live task that holds it, or has a loan of it that it never received. That includes a cancelled loan and one made after the loss, but not a `lend` that was refused. The names are sorted, once each. Its holders can still `lend` and `use` it without a refusal, though no such loan arrives and nothing is pinned.
- `restart` also works on a node that's up, and ends its tasks.
- A cut link or a dead node stops a message when it arrives. The report's count of lost messages leaves those out, and counts only `lose` and `faults`. No cut stops the news of an expulsion or a retirement.
- What a node sent before it crashed still arrives. So the report doesn't say that it keeps a claim or a pin while its release, decline or `done` is in flight. A `done` only counts if its home can still take it.
- A `settle` that begins with a retiring node and no random faults retries at every tenth tick, as `run` does, even while messages are in flight. It may skip retries that would change nothing, and those aren't counted as sent. Any other `settle` waits for all that's in flight before it retries.
- After a round of retries that loses messages and changes nothing, `settle` runs one with no random loss, so that it always ends.

### Retiring
- A retiring node that has an idle result asks for room at the `retire`, and then at each retry. So a result that's created or unpinned later may wait for the next tenth tick. Each offer gets the largest results that fit.
- It still takes over a result that reached it before the `retire`, and then moves it on. Until then that's "Not moved yet".
- It leaves at the end of the command or the tick that clears its way. What it sent before still arrives, and is ignored by a node that has heard the news.
- A request holds nothing up if its result is lost, if it was all recorded and its repeats end at a node that has gone, or if it's a release with no loan before it, to a node that has gone. But a loan that was sent to an expelled home holds its node up while the result lives on elsewhere.
- "Awaiting answers from" names a node that has gone for as long as a move or a forwarding entry waits for the news of that.
- Until a home hears of a retirement, a loan to that node's task, or a move to or from it, has `(a has retired)` on its line.

### Deadlines
- A deadline is met after its tick's messages have arrived and its retries have been sent. Nodes with the same deadline go in order of name, and each leaves, if it can, before the next ends its tasks.
- An overdue node goes on retiring, and leaves as soon as nothing would be lost. `resume` still calls that off, but brings no task back.
- `settle` takes the clock to a down node's deadline too, but not to one that has ended. On the way to a deadline, it may skip retries that would change nothing, even with random faults.
