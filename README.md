# borrowsim

In a compute cluster, tasks pass around references to large results, and those results move when a machine fills up. A result's memory may only be freed when nobody can still ask for it, which is hard to know when messages get lost and machines crash.

borrowsim simulates machines that solve this problem. You write a script of what the tasks do and what goes wrong. The program logs what each machine does, and reports why each remaining result is still held.

## The words it uses
- A **node** is a machine, with a limit on its memory. **Tasks** run on nodes, and create **results**.
- A result's **home** is the node that stores it. The home keeps a **ledger** of all the references to the result, and frees the result when the last one is released.
- A label such as **`x#2`** names the second reference to the result x. The task that creates x gets `x#1`, and each loan gives its borrower the next number. A loan is **recorded** once the home has put it in the ledger.
- A task that wants to read a result asks the home to **pin** it. A pinned result is **in use**, and can't move. Just holding a reference doesn't pin it.
- When a result moves, its ledger goes with it. The old home keeps a **forwarding entry**, and passes requests on until the borrowers know the new home.
- Time passes in **ticks**. Without faults, a message between nodes takes one tick.

## Running it
Build the program with `stet build`, which writes tmp/main. It reads a script from a file or from standard input. In this one, ann lends a result to bo, the result moves to bo's node, and it's freed when bo drops it:

    tmp/main <<'END'
    node a 100
    node b 100
    task ann on a
    task bo on b
    create x 40 by ann
    lend x from ann to bo
    drop x by ann
    settle
    move x to b
    settle
    report b
    drop x by bo
    END

The program prints each command after a `>`, and each thing that a node does after its tick:

    > node a 100
    > node b 100
    > task ann on a
    > task bo on b
    > create x 40 by ann
         0  a stores x (40 MB) for ann
    > lend x from ann to bo
         0  a records that ann lends x to bo
    > drop x by ann
         0  a records that ann has released x#1
    > settle
         1  b hands x#2 to bo
    > move x to b
         2  a starts moving x to b
    > settle
         4  a hands x over to b, and leaves a forwarding entry
         5  b takes over x from a, with 1 reference
         6  a clears its forwarding entry for x
    > report b
    Node b: up, 40 of 100 MB
      x (40 MB) is held:
        x#2: bo on b holds it
    > drop x by bo
         6  b records that bo has released x#2
         6  b frees x (40 MB)
    Report at tick 6
    Node a: up, 0 of 100 MB
    Node b: up, 0 of 100 MB
    Freed: x
    Messages: 7 sent, 0 lost, 0 repeated, 0 in flight

ann lets go of x before the loan has reached bo, but x isn't freed then, because its home has already recorded `x#2`. For a longer example with faults, run `tmp/main demos/tour.txt`.

`--show reports` prints only the reports and refusals, `--show events` is the default, and `--show messages` adds each message. `--seed N` picks the random faults. The exit code is 1 for a mistake in the script, in which case nothing runs, 2 for a wrong option or a script that can't be read, and 3 if output was lost. A closed pipe, as after `| head`, ends the program quietly with 141.

## What's proved, and what's only tested
**Each node on its own is proved to follow its rules, whatever messages it gets.** A home keeps a result until every reference in its ledger is given up or its holder's node is announced as gone, or until it hands the result to a new home. A release removes only the reference that it names, however often it's repeated, and silence removes none. A pinned result never starts to move, a move carries the whole ledger, and no message overfills a node.

**The simulator is proved not to let a retiring node leave too soon.** The node stays while it has a running task, a result, a forwarding entry, or a loan that a running task still needs it to get recorded.

**That the nodes are right together is only tested.** That includes the main promise, that no result is freed while a live task or an undelivered message can still use it. It's also only tested that unneeded results are freed in the end, that nodes find room and leave on time, and that the log and the report tell the truth. The tests run random scripts with every kind of fault, and compare the outcome with separate models.

[The last section](#the-proofs-and-tests-in-more-detail) has the details.

## Limits
**Under `faults`, use `run` to learn when a node leaves.** With random faults on, `settle` waits for every message in flight before the nodes retry. So one slow message can make a node leave later than it would under `run`.

Most scripts with 40,000 results or 1,000 nodes take seconds. These are known to cost more:
- `run` sends every retry, so the longest one, `run 4294967295`, takes minutes if anything stays unanswered. `settle` is the quick way to a distant deadline.
- It's slow to queue 100,000 steps, such as `use` and `done`, on one borrowed reference before any time passes.
- It's slow for an overdue node to wait on 40,000 unrecorded loans, if their borrowers finish newest first.
- `settle` takes about 20 seconds if each of 1,000 deadlines moves a result onto a node that has 40,000 stuck loans, such as loans to a crashed node.
- `settle` needs about 600 MB of memory for 1,000 nodes that lack room, since in its last round each of them asks all the others.

## Scripts
There's one command on each line, and `#` starts a comment. A command acts on its own node at once, but **messages between nodes only travel during `run` and `settle`**. So a task on another node can't use a loan until one of those. A command that can't be done at that moment is refused with a reason, and the script goes on.

| Command | What it does |
|-|-|
| `node NODE MEGABYTES` | Adds a node with that much memory |
| `task TASK on NODE`, `finish TASK` | Starts a task, or ends it and drops all that it holds |
| `create RESULT MEGABYTES by TASK` | Stores a result on the task's node. If that overfills the node, it goes over its limit and moves idle results to nodes with room |
| `lend RESULT from TASK to TASK` | Gives the second task a reference of its own |
| `drop RESULT by TASK` | Releases one of the task's references |
| `use RESULT by TASK`, `done RESULT by TASK` | Pins a result where it is, and unpins it |
| `move RESULT to NODE` | Moves a result that isn't in use, if the node has room |
| `crash NODE`, `restart NODE` | Stops a node, and starts it again without its tasks |
| `expel NODE` | Removes a node for good, which ends its claims |
| `retire NODE [within TICKS]`, `resume NODE` | Has a node move its results away and then leave, or calls that off. `within` gives its tasks a deadline |
| `cut NODE NODE`, `heal [NODE NODE]` | Breaks a link, and mends it or all of them |
| `faults [lose PERCENT] [repeat PERCENT] [delay TICKS]` | Sets the random faults, and turns off those that it leaves out. A message takes from 1 to TICKS ticks |
| `lose KIND`, `delay KIND TICKS`, `repeat KIND TICKS` | Aims a fault at the next message of that kind between two nodes. A repeat arrives TICKS later |
| `run TICKS` | Lets time pass. At every tenth tick, nodes send again what's unanswered |
| `settle` | Delivers all that's in flight and has the nodes retry, until nothing more changes. It goes on through every deadline. With no random faults, each node leaves at the tick that it would under a long `run` |
| `report [NODE]` | Prints a report, or just one node's part. A script that ends with neither gets a whole report |

A result is idle if it's neither in use nor moving. A node has departed once it's been expelled or has retired. The kinds of message are `lend`, `use`, `done` and `release`, with the answers `confirmed` and `closed`; `grant`, with `accepted` and `declined`; `transfer`, `ready`, `no_room` and `commit` for a move; `need_room` and `has_room`; and the news `expelled` and `retired`.

## Retiring a node
`expel` loses a node's results, and `retire` doesn't. A retiring node's tasks go on as usual, but it takes no new task and no result from another node. It moves each result that isn't in use to a node that offers room, and keeps trying, even after a crash and a restart. After `resume`, the moves that have begun go on, and nothing is fetched back.

It leaves by itself once it's up and has no running task, no result, no forwarding entry and no unanswered request. A request that nobody will ever answer, as for a lost result, doesn't count. The log then says `a retires`, the report says `Node a: retired`, and loans to its former tasks are taken back. Until then, its part of the report ends with what's in the way:

    Node a: up and retiring, 95 of 100 MB
      ...
      Still running: al, ann
      In use: x
      No room for: y
      Not moved yet: z
      Awaiting answers from: b, c

"No room for" has the results, neither in use nor moving, that fit on no other node that's up, not retiring and not cut off from it. The last line has the nodes that it must hear from about a move, a forwarding entry or a task's request.

### With a deadline
`retire a within 20` sets a deadline 20 ticks from now. It ends if the node leaves sooner, or on `resume` or `expel`, but not on a crash or a restart. The node's part of the report ends with `Deadline: tick 27`, or once that has come, `Overdue since tick 27`.

At the end of that tick, the node stops waiting. It ends its tasks as `finish` would, in order of name, each after a line such as `a ends ann at its deadline`. Then it leaves without the answers to their releases, and the homes take those references back when they hear that it has retired. A node that's down then stops waiting at its restart.

**A deadline loses nothing, so a node can overstay it, even for ever.** Its tasks end on time, but it stays while it has a result (even one in mid-move), a forwarding entry, or a loan to a running task that the result's home hasn't recorded. Its report names what's in the way, and it leaves as soon as that's cleared. To remove it at once, at the price of those, use `expel`.

## Loans and expulsions in the report
Expelling a lender's node can cancel the loans that the result's home hasn't recorded, and the result may then be freed before their borrowers get it. So the lender's line names those loans, as "is lending it to cy", or like this once its node is silent or gone:

    x#2: bo on b is silent, and keeps its claim until b restarts or is expelled; a hasn't recorded its loan to cy

After an expulsion, these lines say who's left without an input. They name only tasks that are running on a node that's up.

    Lost with an expelled node: y, still wanted by cy, di
    Cancelled by an expulsion: bo's loan of x to cy

A lost result is wanted by the tasks that hold it, and by those whose loan of it never arrived. A cancelled loan keeps its line even if the borrower gets the result by another loan.

## How the nodes do it
- **Borrowing.** A result's home keeps a ledger of numbered references (src/ledger.stet). A loan goes through the home, which lists the new reference and then grants it. Each `lend`, `use`, `done` or release is a *step* of its reference. The ledger takes a reference's steps once each and in order, so the lender's reference covers a loan until it's listed.
- **Moving.** The ledger is frozen and sent with the data. The old home deletes its copy once the new one is ready, and the new one takes over when it hears that (src/store.stet).
- **Finding room.** A full or retiring node asks everyone, and takes the offers as they come. If another node gets there first, it asks the other offerers again, in an order of its own, so that many nodes can find room at once (src/store_room.stet).
- **Forwarding.** The old home passes requests on until each borrower has accepted the new address, let go or departed.
- **Departing.** The news that a node has departed ends the moves, forwarding entries and references that waited for it. It's the simulator that judges when a retiring node may leave, since no node can tell that a result is lost.
- **Silence.** Nodes have no clock and no timeouts (src/node.stet). They only retry.

The simulator is src/network.stet and src/cluster.stet, whose first lines list its other parts. NOTES.md has the rules that must always hold, and the choices that SPEC.md left open.

## The proofs and tests in more detail
`stet prove --thorough` checks the proofs, and `stet test --thorough --scripts` runs the tests. The claims stand beside the code, and the files named src/*_rules.stet define their terms.

### Proved of one node
- **Holding.** A task loses a reference only by dropping it or ending, and only then is the release queued. No grant brings back what a task has dropped. Each step stays queued in order until it's answered, unless its reference was dropped with no loan waiting and its home has departed.
- **Recording.** A home takes each reference's steps once and in order, and never reuses a number. It lists a borrower as it takes the loan, unless that borrower's node has departed. A loan through a reference that's no longer listed lists nobody.
- **Pinning.** A pin stays until its own holder ends the use, gives up that reference or departs.
- **Moving.** The ledger is frozen at both ends until the other node answers that very move or departs, and then it loses only the entries of departed nodes. A late copy of a transfer stores nothing. A node sends no more on an offer than was offered, and a retiring node offers no room and stores nothing that's sent to it.
- **Forwarding.** The old home passes a borrower's requests on until that borrower accepts the new address, declines it or departs, or the result comes back.
- **Freeing.** A result is freed as its last reference leaves the ledger, and a forwarding entry goes with its last borrower.

### Proved of deadlines
- After each command, a retiring node that's up and whose deadline has come has no running task.
- Unless its node crashes or is expelled, a task stops only by its own `finish`, by its node's restart, or in a `run` or `settle` that begins while its own node is up and has a deadline. For `run`, that deadline is no later than the run's last tick.

### Where the proofs stop
- A message is proved true of its sender as it's sent, but not that it's still true when it arrives, nor that retries get it through. When a node asks everyone for room isn't covered.
- The exact tick at which a deadline ends a task is only tested. So is that `within` does set a deadline, and that no other command shifts it.
- It's only tested that `settle` skips no retry that matters. src/cluster_retries.stet gives the argument.
- The proofs assume that no name is used for a second task or result. The script reader refuses that, which is only tested.
- The nodes rely on the simulator to drop an expelled node's messages in flight. Without that, a late `ready` could make an old home delete the last copy.

### Tested
- src/node.tests runs four nodes against an adversary that loses, reorders and replays messages. After every turn, it checks that nothing needed has been freed.
- src/rehearsal.tests draws random scripts for the other tests. They compare each report with a model (src/report_model.tests), compare `settle` with `run` tick for tick when a node is retiring and there are no random faults (src/cluster.tests), and check that retiring loses nothing (src/retirement.tests).
- The scripts in test/ run the built program with up to 40,000 results, 500 nodes that need room at once, or 1,000 deadlines. One runs this page's example.

### Checked at run time
A node stops the program if a reference is closed while its task holds it, if a home confirms steps that were never queued, if it would store a result that it already has, or if a running task is started again.
