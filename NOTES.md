# Notes

## Open questions
SPEC.md is a short brief. These are the answers that the program gives, and the owner may want others.

- **What does a restart lose?** Only the node's tasks. Its results and its bookkeeping count as saved before any message leaves.
- **What happens to the results on an expelled node?** They're lost, and the report says so. There are no spare copies.
- **Who expels a node?** Only the script. The node stops for good at once, and the others hear of it over the faulty network.
- **When is a result "in use"?** From when its home grants a task's `use` until the home hears that the task has stopped. Just holding a reference doesn't keep a result from moving.
- **What does a full node do with a new result?** It keeps it, goes over its limit, and moves idle results to nodes with room.

## Rules that must always hold
1. A result is never freed while a live task or an undelivered message can still use it.
2. A repeated message never cancels someone else's reference, and never brings a dropped one back.
3. A silent borrower keeps its claim until it's expelled, however long that takes.
4. A result that's in use doesn't move.
5. A move loses no borrower, never leaves a result with two homes, and never overfills the node that takes it.
6. A forwarding entry stays for as long as a borrower may still ask there.
7. Once messages get through, nothing unneeded is left: no result without a holder, and no forwarding entry.
