// What nodes say to each other, and what they put in the log.
//
// Any message may be lost, repeated or overtaken, and may arrive any time later. So a node works
// out from its state what's still unanswered and sends that again, and a repeat has to be harmless.
import ./ledger { Departure, Ledger, NodeName, Step, Task }

pub type ResultName = Text
pub type Megabytes = u32
pub data Reference { to: ResultName, number: Int }

// Where a result lives. The version goes up with each move, so the newer of two addresses is known.
pub data Address { node: NodeName, version: Int = 0 }

// A reference's steps from position `first` on, for the ledger.
pub data Request {
  reference: Reference,
  origin: NodeName,
  asked: Address,
  first: Int,
  steps: List<Step>,
}

// A result on its way to another node, with its ledger. A node numbers its moves to each peer.
pub data Transfer { name: ResultName, number: Int, size: Megabytes, version: Int, ledger: Ledger }

pub type Message =
  // From a borrower's node to a result's home, and the two answers.
  | request(Request)
  | confirmed(Reference, steps_taken: Int)
  | closed(Reference, asked: Address)  // The reference isn't listed any more.
  // Gives a task a reference, or a new address for one that it has. Then the two answers.
  | grant(Reference, task: Text, home: Address)
  | accepted(Reference, version: Int)
  | declined(Reference)  // No task here has the reference, and none ever will.
  // A move: the old home sends a copy, and the new one answers. After `ready`, the old home deletes
  // its own copy and says `commit`. Only then does the new home change the ledger.
  | transfer(Transfer)
  | ready(ResultName, number: Int)
  | no_room(ResultName, number: Int)
  | commit(ResultName, number: Int)
  // A full or retiring node asks everyone, and asks some again if a move is turned down. An answer
  // is only a hint, but it shows that its sender is there.
  | need_room
  | has_room(megabytes: Int)
  // From outside the cluster. By the time that anyone hears this, the node has stopped for good.
  | departed(NodeName, Departure)

pub data Envelope { from: NodeName, to: NodeName, message: Message }

pub type Event =
  | created(ResultName, size: Int, creator: Text)
  | recorded(Reference, holder: Text, Step)
  | repeat_ignored(Reference)
  | received(Reference, task: Text)
  | taken_back(Reference, Task)
  | freed(ResultName, size: Int)
  | overfull(excess: Int)
  | move_begun(ResultName, to: NodeName)
  | move_abandoned(ResultName, to: NodeName, Departure?)
  | handed_over(ResultName, to: NodeName)
  | took_over(ResultName, from: NodeName, references: Int)
  | forwarding_cleared(ResultName)
  | heard_of_departure(NodeName, Departure)
  | written_off(Reference, Task, steps_taken: Int)

// Why a node won't do what the script asks.
pub type Refusal =
  | not_running(task: Text)
  | not_held(task: Text, ResultName)
  | already_using(task: Text, ResultName)
  | not_using(task: Text, ResultName)
  | down(NodeName)
  | departed(NodeName, Departure)
  | retiring(NodeName)
  | not_retiring(NodeName)
  | nowhere(ResultName)
  | in_use(ResultName)
  | already_moving(ResultName)
  | already_there(ResultName, NodeName)

// All that a node did in one turn. The rules do no input or output of their own.
pub type Outbox {
  pub readonly messages: List<(NodeName, Message)> = [],
  pub readonly asks_for_room: Bool = false,  // If so, every peer gets a `need_room` after those.
  pub readonly events: List<Event> = [],
}
  // The claims on what a node says are about `send`, so there mustn't be a way around it.
  claim every pub method except [send] {
    every sent in @messages { (old @messages).has(sent) }
  }

pub fn Outbox.new() -> Outbox { Outbox {} }

pub fn Outbox.send(edit self, to: Str, take message: Message) { @messages.push((to, message)) }

pub fn Outbox.ask_for_room(edit self) { @asks_for_room = true }

pub fn Outbox.drop_messages_to(edit self, nodes: Map<NodeName, Departure>) {
  @messages.retain(((to, _)) => not nodes.has(to))
}

pub fn Outbox.log(edit self, take event: Event) { @events.push(event) }
