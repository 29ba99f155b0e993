// A simulated network that loses, repeats, delays and reorders messages. A seed fixes every choice.
import random
import ./ledger { NodeName }
import ./protocol { Envelope, Message }

pub type Ticks = u32
pub type Percent = Int where 0 <= it <= 99

// The faults that strike at random.
pub data Weather { loss: Percent = 0, repeats: Percent = 0, max_delay: Ticks = 1 }
  where max_delay >= 1

// The names by which a script picks out a message. The first four are requests with such a step.
pub type Kind =
  | lend
  | use
  | done
  | release
  | confirmed
  | closed
  | grant
  | accepted
  | declined
  | transfer
  | ready
  | no_room
  | commit
  | need_room
  | has_room
  | expelled
  | retired

pub fn kinds(message: Message) -> List<Kind> {
  kind: Kind = match message {
    :request(request) => return request.steps.map(step => match step {
      :lend(_) => Kind.lend
      :begin_use => Kind.use
      :end_use => Kind.done
      :release => Kind.release
    })
    :confirmed(_, _) => :confirmed
    :closed(_, _) => :closed
    :grant(_, _, _) => :grant
    :accepted(_, _) => :accepted
    :declined(_) => :declined
    :transfer(_) => :transfer
    :ready(_, _) => :ready
    :no_room(_, _) => :no_room
    :commit(_, _) => :commit
    :need_room => :need_room
    :has_room(_) => :has_room
    :departed(_, :expelled) => :expelled
    :departed(_, :retired) => :retired
  }

  [kind]
}

// A fault that a script aims at the next message of some kind.
pub type Fault = lose | delay(Ticks) | repeat(after: Ticks)

pub data Flight { arrival: Int, order: Int, envelope: Envelope }

fn is_earlier(a: Flight, b: Flight) -> Bool { (a.arrival, a.order) < (b.arrival, b.order) }

pub type Network {
  pub weather: Weather = Weather {},
  rng: random.Rng,
  flights: Heap<Flight> = Heap(),
  aimed: List<(Kind, Fault)> = [],
  cuts: Set<(NodeName, NodeName)> = Set(),
  pub readonly sent: Int = 0,
  pub readonly lost: Int = 0,
  pub readonly repeated: Int = 0,
}

pub fn Network.new(seed: Int) -> Network { Network { rng: random.new(seed) } }

pub fn Network.aim(edit self, kind: Kind, fault: Fault) { @aimed.push((kind, fault)) }

pub fn Network.is_aimed_at(self, kind: Kind) -> Bool { @aimed.any(((target, _)) => target == kind) }

pub fn Network.would_strike(self, message: Message) -> Bool { @find_aimed(message) is not none }

fn Network.find_aimed(self, message: Message) -> Int? {
  if @aimed.is_empty() { return none }
  wanted = kinds(message)
  @aimed.find_where(((kind, _)) => wanted.has(kind))
}

pub fn Network.cut(edit self, a: Str, b: Str) {
  @cuts.add((a, b))
  @cuts.add((b, a))
}

pub fn Network.heal(edit self, a: Str, b: Str) {
  @cuts.swap_remove((a, b))
  @cuts.swap_remove((b, a))
}

pub fn Network.heal_all(edit self) { @cuts.clear() }

pub fn Network.is_cut(self, a: Str, b: Str) -> Bool { @cuts.has((a, b)) }

// Returns false if the message was lost.
pub fn Network.send(edit self, now: Int, envelope: Envelope) -> Bool {
  @sent += 1
  match @next_fault(envelope.message) {
    none => @launch(now + @random_delay(), envelope)
    some(:delay(ticks)) => @launch(now + @random_delay() + ticks, envelope)
    some(:repeat(ticks)) => {
      arrival = now + @random_delay()
      @launch(arrival, envelope)
      @repeated += 1
      @launch(arrival + ticks, envelope)
    }
    some(:lose) => {
      @lost += 1
      return false
    }
  }

  true
}

fn Network.next_fault(edit self, message: Message) -> Fault? {
  if @find_aimed(message) is some(at) { return @aimed.remove(at).1 }
  if @rng.below(100) < @weather.loss { return :lose }
  if @rng.below(100) < @weather.repeats { return :repeat(@random_delay()) }
  none
}

fn Network.random_delay(edit self) -> Ticks { Ticks(1 + @rng.below(@weather.max_delay)) }

fn Network.launch(edit self, arrival: Int, envelope: Envelope) {
  @flights.push(Flight { arrival, order: @sent, envelope }, is_earlier)
}

pub fn Network.in_flight(self) -> [Flight] { @flights.unordered() }

pub fn Network.next_arrival(self) -> Int? { @flights.peek()?.arrival }

// Removes the first message that arrives by this time. It may still meet a cut link or a dead node.
pub fn Network.take_arrival(edit self, by: Int) -> Flight? {
  if (try @next_arrival()) > by { return none }
  @flights.pop(is_earlier)
}
