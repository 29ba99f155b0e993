# borrowsim

Simulates workers that lend each other references to large results, move those results when a machine fills up, and free one only when nobody can still ask for it. You script the tasks and the faults, and a report explains why each remaining result is still held.

    stet build                 # writes tmp/main
    tmp/main demos/tour.txt    # a guided tour
    tmp/main --show reports <<'END'
    node a 100
    node b 100
    task ann on a
    task bo on b
    create x 40 by ann
    cut a b
    lend x from ann to bo
    drop x by ann
    settle
    END

The last command prints:

    Report at tick 11
    Node a: up, 40 of 100 MB
      x (40 MB) is held:
        x#2: bo on b has been lent it, and the reference is in transit (b is cut off from a)
    Node b: up, 0 of 100 MB
    Messages: 2 sent, 0 lost, 0 repeated, 0 in flight

`--show events` (the default) also logs what each node does, and `--show messages` adds each message. `--seed N` picks the random faults. The exit code is 1 for a mistake in the script, in which case nothing runs, 2 for a wrong option or a script that can't be read, and 3 if output was lost. A closed pipe, as after `| head`, ends it quietly with 141.

## Scripts
There's one command on each line, and `#` starts a comment. A command acts on its own node at once, but **messages between nodes only travel during `run` and `settle`**. So a task on another node can't use a loan until one of those. A command that can't be done at that moment is refused with a reason, and the script goes on.

| Command | What it does |
|-|-|
| `node NODE MEGABYTES` | Adds a node with that much memory |
| `task TASK on NODE`, `finish TASK` | Starts a task, or ends it and drops all that it holds |
| `create RESULT MEGABYTES by TASK` | Stores a result on the task's node. If that overfills it, idle results move to nodes with room |
| `lend RESULT from TASK to TASK` | Gives the second task a reference of its own |
| `drop RESULT by TASK` | Releases one of the task's references |
| `use RESULT by TASK`, `done RESULT by TASK` | Pins a result where it is, and unpins it |
| `move RESULT to NODE` | Moves a result that isn't in use, if the node has room |
| `crash NODE`, `restart NODE` | Stops a node, and starts it again without its tasks |
| `expel NODE` | Removes a node for good, which ends its claims |
| `retire NODE [within TICKS]`, `resume NODE` | Has a node move its results away and then leave, or calls that off. `within` gives its tasks a deadline |
| `cut NODE NODE`, `heal [NODE NODE]` | Breaks a link, and mends it or all of them |
| `faults [lose PERCENT] [repeat PERCENT] [delay TICKS]` | Sets the random faults, and turns off those that it leaves out. A message takes from 1 to TICKS ticks |
| `lose KIND`, `delay KIND TICKS`, `repeat KIND TICKS` | Aims a fault at the next message of that kind between two nodes. A repeat arrives TICKS later |
| `run TICKS` | Lets time pass. At every tenth tick, nodes send again what's unanswered |
| `settle` | Delivers all that's in flight and has the nodes retry, until nothing more changes. It goes on through every deadline. With no random faults, each node leaves at the tick that it would under a long `run` |
| `report [NODE]` | Prints a report, or just one node's part. A script that ends with neither gets a whole report |

The kinds of message are `lend`, `use`, `done` and `release`, with the answers `confirmed` and `closed`; `grant`, with `accepted` and `declined`; `transfer`, `ready`, `no_room` and `commit` for a move; `need_room` and `has_room`; and the news `expelled` and `retired`.

## Retiring a node
`expel` loses a node's results, and `retire` doesn't. A retiring node's tasks go on as usual, but it takes no new task and no result from another node. It moves each result that isn't in use to a node that offers room, and keeps trying, even after a crash and a restart. After `resume`, the moves that have begun go on, and nothing is fetched back.

It leaves by itself once it's up and has no running task, no result, no forwarding entry and no unanswered request. A request that nobody will ever answer, as for a lost result, doesn't count. The log then says `a retires`, the report says `Node a: retired`, and loans to its former tasks are taken back. Until then, its part of the report ends with what's in the way:

    Node a: up and retiring, 95 of 100 MB
      ...
      Still running: al, ann
      In use: x
      No room for: y
      Not moved yet: z
      Awaiting answers from: b, c

"No room for" has the results, neither in use nor moving, that fit on no other node that's up, not retiring and not cut off from it. The last line has the nodes that it must hear from about a move, a forwarding entry or a task's request.

### With a deadline
`retire a within 20` sets a deadline 20 ticks from now. It ends if the node leaves sooner, or on `resume` or `expel`, but not on a crash or a restart. The node's part of the report ends with `Deadline: tick 27`, or once that has come, `Overdue since tick 27`.

At the end of that tick, the node stops waiting. It ends its tasks as `finish` would, in order of name, each after a line such as `a ends ann at its deadline`. Then it leaves without the answers to their releases, and the homes take those references back when they hear that it has retired. A node that's down then stops waiting at its restart.

**A deadline loses nothing, so a node can overstay it.** Its tasks end on time, but it stays while it has a result, a forwarding entry, or a loan to a running task that the result's home hasn't recorded. Its report names what's in the way, and it leaves as soon as that's cleared. To remove it regardless, use `expel`.

## Loans and expulsions in the report
Expelling a lender's node can cancel the loans that the result's home hasn't recorded. So the lender's line names them, as "is lending it to cy", or like this once its node is silent or gone:

    x#2: bo on b is silent, and keeps its claim until b restarts or is expelled; a hasn't recorded its loan to cy

After an expulsion, these lines say who's left without an input. They name only tasks that are running on a node that's up.

    Lost with an expelled node: y, still wanted by cy, di
    Cancelled by an expulsion: bo's loan of x to cy

A lost result is wanted by the tasks that hold it, and by those whose loan of it never arrived. A cancelled loan keeps its line even if the borrower gets the result by another loan.

## Limits
**Under `faults`, use `run` to learn when a node leaves.** With random faults on, `settle` waits for every message in flight before the nodes retry. So one slow message can make a node leave later than it would under `run`.

Most scripts with 40,000 results or 1,000 nodes take seconds. These are known to cost more:
- `run` sends every retry, so the longest one, `run 4294967295`, takes minutes if anything stays unanswered. `settle` is the quick way to a distant deadline.
- It's slow to queue 100,000 steps, such as `use` and `done`, on one borrowed reference before any time passes.
- It's slow for an overdue node to wait on 40,000 unrecorded loans, if their borrowers finish newest first.
- `settle` takes about 20 seconds if each of 1,000 deadlines moves a result onto a node that has 40,000 stuck loans, such as loans to a crashed node.
- `settle` needs about 600 MB of memory for 1,000 nodes that lack room, since in its last round each of them asks all the others.

## How the nodes do it
- **Borrowing.** A result's home keeps a ledger of numbered references (src/ledger.stet). A loan goes through the home, which lists the new reference and then grants it. The ledger takes a reference's steps once each and in order, so the lender's reference covers a loan until it's listed.
- **Moving.** The ledger is frozen and sent with the data. The old home deletes its copy once the new one is ready, and the new one takes over when it hears that (src/store.stet).
- **Finding room.** A full or retiring node asks everyone, and takes the offers as they come. If another node gets there first, it asks the other offerers again, in an order of its own, so that many nodes can find room at once (src/store_room.stet).
- **Forwarding.** The old home passes requests on until each borrower has accepted the new address, let go or departed.
- **Departing.** A node departs by being expelled or by retiring. The news of either ends the moves, forwarding entries and references that waited for it. It's the simulator that judges when a retiring node may leave, since no node can tell that a result is lost.
- **Silence.** Nodes have no clock and no timeouts (src/node.stet). They only retry.

src/cluster.stet and src/network.stet are the simulator, and src/cluster_retries.stet works out which retries `settle` can skip. NOTES.md has the rules, and the choices that SPEC.md left open.

## What's proved, and what's tested
The numbers are those of the rules in NOTES.md. The claims are on `Node.receive`, and on `Store`, `Borrower` and their methods. src/store_rules.stet and src/borrower_rules.stet define their terms. Those on leaving and on deadlines are in src/cluster.stet and on `execute` in src/driver.stet, with their terms in src/cluster_rules.stet.

### Proved of one node, whatever messages it gets
**A borrower's node (1, 2)**
- A task loses a reference only by dropping it or ending, and then the release is queued. The node never queues the release of a reference that one of its tasks holds.
- It never declines a grant whose task holds that reference, or is running and has never had it. No grant gives a task back what it has dropped, or gives anything to one that has ended.
- Each `lend`, `use` and `done` is queued in order, and is only ever sent with its own position. A step stays queued until it's answered. The exception is a dropped reference with no loan waiting, whose home has departed.
- It sends a reference's steps to the newest address that it has been granted, and only a grant changes that address.

**A result's home (1, 2, 3, 9)**
- A result stays on the node with each of its references listed, unless a release or a decline names that very reference, its holder's node has been announced as departed, or the result is handed to a new home that says it's ready.
- It takes a reference's steps once each and in order. It lists a borrower as it takes the loan, unless that borrower's node has departed, and never reuses a reference's number.
- A request for a reference that isn't listed changes no ledger's entries. So a loan that comes after its lender was written off lists nobody.
- Retrying and restarting change no ledger or forwarding entry, and expel nobody.

**Pins (4)**
- Taking a `use` sets the pin, and taking a `done` clears it. A pin stays until a new `done`, a release or a decline of that very reference, or the departure of its holder's node.
- A pinned result is never on its way to another node.
- While a task is using a result, nothing is queued after its `use` that would end the pin.

**Moves (5)**
- A moving result's ledger is frozen at both ends, until the other node answers that very move or departs.
- A transfer carries the whole ledger. The new home stores it just as it was sent if it's new and fits and the node isn't retiring, and says `ready` only while it has it. When the move ends, every entry is kept but those of departed nodes.
- The old home says `commit` only once it has no copy waiting on that move.
- A new move's number is above all that the node gave that peer in earlier turns. A node never forgets that it has decided on a move, so a late copy of a transfer stores nothing.
- No message takes a node over its memory limit, or further over it.

**Offers of room (4, 5)**
- A node's list of candidates for a move has just its results that are neither pinned nor moving. It picks from that list, and sends no more on one offer than was offered.

**Forwarding (6)**
- A hand-over leaves a forwarding entry for every borrower whose node hasn't departed, and requests are passed on unchanged.
- A borrower stays in that entry until it accepts that address or a newer one, declines or departs, or the result comes back.

**Freeing (7)**
- A release that's taken, a decline or a departure removes its reference, and the result is freed in the same turn as its last reference goes. A moving result puts off departures until the move ends, and ignores releases and declines.
- A forwarding entry goes in the same turn as its last borrower.

**Retiring (10)**
- A retiring node offers no room, and stores no result that's sent to it. No message, retry or restart changes whether it's retiring.

### Proved of the simulator (10, 12, 13)
- A retiring node never leaves while it has a running task, a result or a forwarding entry.
- Nor does it leave while a task still needs it to get a loan recorded. That's any loan to a task that hasn't ended or been expelled, made through a reference that the result's home still lists.
- Unless its node crashes or is expelled, a task stops only by its own `finish`, by its node's restart, or in a `run` or `settle` that begins while its own node is up and has a deadline. For `run`, that deadline is no later than the run's last tick.
- If `retire` gives its node a deadline, it's the current tick plus TICKS. Right after `resume`, the node has none.
- After each command, a retiring node that's up and whose deadline has come has no running task.

### Where the proofs stop
- **That the nodes together keep rules 1 to 7, 10, 11 and 14 is only tested.** A message is proved true of its sender as it's sent, and the proofs don't say that it's still true when it arrives. Nor do they say that a task starts reading only once its home has the pin, or that retries get everything through in the end.
- They take it that no name is used for a second task or result. The script reader refuses that, which is only tested.
- They cover all that a node sends, except for when it broadcasts `need_room`. They don't cover its log, the report or the rest of the simulator, so what rules 8 and 9 say of the report is only tested. So is that a retiring node does move its results, and does leave. Nothing is proved about how soon it leaves or finds room, so it's only tested that `settle` has it leave when `run` would (15).
- **That a deadline ends no task early (12) is only partly proved.** The proofs look at the start and end of a command, so they'd allow a task to end too soon within a `settle`, or within a `run` that reaches its deadline. The exact tick is only tested.
- It's also only tested that `within` does set a deadline, that no other command adds or shifts one, even after `resume`, and that `settle` reaches it.
- It's the simulator that drops an expelled node's messages in flight. Without that, a late `ready` could make an old home delete the last copy.

### Tested
- src/node.tests checks rules 1 to 6 after every turn, and rule 7 once messages get through, against an adversary that loses, reorders and replays messages, and restarts, expels and retires nodes.
- src/rehearsal.tests draws scripts with every kind of fault, and runs them on the simulator. After each command, src/report.tests compares the report with what the script, the log and the nodes' records show, and checks that a holder who's said to keep a result still does after more time. After `settle`, whatever still waits has to have something in its way.
- src/report.tests also follows each of those scripts' loans through the log. It checks that each awaited loan is named exactly once (8), and that one reported as cancelled still hasn't arrived once all messages get through (9).
- src/retirement.tests retires a node at many moments of such scripts, with and without a deadline. With no expulsion, it checks that nothing is lost, and that every holder can still lend, use and release (10). Even with one, it checks that after `settle` the report names something that's really in the way (11).
- Those scripts have deadlines too. src/rehearsal.tests checks rules 12 and 13 against the log after each command, and src/deadline.tests that an overdue node stays just while its leaving would lose something.
- On those scripts, src/cluster.tests checks that more time after `settle` changes no node, that `run` matches going a tick at a time, and that only a move makes a task wait for its own node. src/driver.tests checks that the log is printed as the run goes.
- With a retiring node and no random faults, src/cluster.tests checks that `settle` logs each change at the same tick as `run` (15), on drawn scripts and on cases where a retry only just matters. It also checks that a bystander's deadline adds no messages.
- src/room.tests draws clusters in which up to 40 nodes need room at once, and there's just enough. Within 100 ticks, all have left or are within their limits, with every pin and borrower kept (4, 5). That none keeps a result that could move (14) is checked in src/node.tests once messages get through, and in src/cluster.tests after `settle`.
- Reading scripts, the network and the choice of results to spill have tests of their own. test/ runs the built program, with up to 40,000 results, 500 nodes that need room at once, or 1,000 deadlines.

### Checked at run time
A node stops the program if a reference is closed while its task holds it, if a home confirms steps that were never queued, if it would store a result that it already has, or if a running task is started again.
