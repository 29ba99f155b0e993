# borrowsim

Simulates workers that lend each other references to large results, move those results when a machine fills up, and free one only when nobody can still ask for it. You script the tasks and the faults, and a report explains why each remaining result is still held.

    stet build                 # writes tmp/main
    tmp/main demos/tour.txt    # a guided tour
    tmp/main --show reports <<'END'
    node a 100
    node b 100
    task ann on a
    task bo on b
    create x 40 by ann
    cut a b
    lend x from ann to bo
    drop x by ann
    settle
    END

The last command prints:

    Report at tick 11
    Node a: up, 40 of 100 MB
      x (40 MB) is held:
        x#2: bo on b has been lent it, and the reference is in transit (b is cut off from a)
    Node b: up, 0 of 100 MB
    Messages: 2 sent, 0 lost, 0 repeated, 0 in flight

`--show events` (the default) also logs what each node does, and `--show messages` adds each message. `--seed N` picks the random faults. The exit code is 1 for a mistake in the script, in which case nothing runs, 2 for a wrong option or a script that can't be read, and 3 if output was lost.

## Scripts
There's one command on each line, and `#` starts a comment. A command acts on its own node at once, but **messages between nodes only travel during `run` and `settle`**. So a task on another node can't use a loan until one of those. A command that can't be done at that moment is refused with a reason, and the script goes on.

| Command | What it does |
|-|-|
| `node NODE MEGABYTES` | Adds a node with that much memory |
| `task TASK on NODE`, `finish TASK` | Starts a task, or ends it and drops all that it holds |
| `create RESULT MEGABYTES by TASK` | Stores a result on the task's node. If that overfills it, idle results move to nodes with room |
| `lend RESULT from TASK to TASK` | Gives the second task a reference of its own |
| `drop RESULT by TASK` | Releases one of the task's references |
| `use RESULT by TASK`, `done RESULT by TASK` | Pins a result where it is, and unpins it |
| `move RESULT to NODE` | Moves a result that isn't in use, if the node has room |
| `crash NODE`, `restart NODE` | Stops a node, and starts it again without its tasks |
| `expel NODE` | Removes a node for good, which ends its claims |
| `cut NODE NODE`, `heal [NODE NODE]` | Breaks a link, and mends it or all of them |
| `faults [lose PERCENT] [repeat PERCENT] [delay TICKS]` | Sets the random faults, and turns off those that it leaves out. A message takes from 1 to TICKS ticks |
| `lose KIND`, `delay KIND TICKS`, `repeat KIND TICKS` | Aims a fault at the next message of that kind between two nodes. A repeat arrives TICKS later |
| `run TICKS` | Lets time pass. At every tenth tick, nodes send again what's unanswered |
| `settle` | Delivers all that's in flight and has the nodes retry, until nothing more changes |
| `report` | Prints a report. There's always one at the end |

The kinds of message are `lend`, `use`, `done` and `release`, with the answers `confirmed` and `closed`; `grant`, with `accepted` and `declined`; `transfer`, `ready`, `no_room` and `commit` for a move; `need_room` and `has_room`; and `expelled`.

## How the nodes do it
- **Borrowing.** A result's home keeps a ledger of numbered references (src/ledger.stet). A loan goes through the home, which lists the new reference and then grants it. The ledger takes a reference's steps once each and in order, so the lender's reference covers a loan until it's listed.
- **Moving.** The ledger is frozen and sent with the data. The old home deletes its copy once the new one is ready, and the new one takes over when it hears that (src/store.stet).
- **Forwarding.** The old home passes requests on until each borrower has accepted the new address, let go or been expelled.
- **Silence.** Nodes have no clock and no timeouts (src/node.stet). They only retry.

src/cluster.stet and src/network.stet are the simulator. NOTES.md has the rules, and the choices that SPEC.md left open.

## What's proved, and what's tested
These are proved of one node, for any message that it may get:
- A result stays on the node with each of its references listed, unless a release or a decline names that very reference, its holder's node has been announced as expelled, or the result is handed to a new home that says it's ready. So a release never cancels someone else's reference.
- Retrying and restarting remove no reference from a ledger, and expel nobody.
- A result that its ledger shows in use is never on its way to another node.
- No message takes a node over its memory limit, or further over it.
- A ledger takes each step once and in order, lists a borrower as it takes the loan, and never reuses a reference's number.

That the nodes together keep the rules in NOTES.md is only tested. That includes that a node only releases or declines what its tasks can't use, that a ledger survives a move, that forwarding lasts long enough, and that everything unneeded goes in the end. src/node.tests checks them after every turn against an adversary that loses, reorders and replays messages, and restarts and expels nodes. The simulator, the scripts and the report are tested by examples and by random scripts.

A node checks at run time that a reference isn't closed while its task holds it, and that it isn't sent a result that it already has.
