// How events, messages and refusals are worded for the user.
import ./ledger { Departure }
import ./network { kinds }
import ./protocol { Event, Message, Reference, Refusal }

pub fn label(reference: Reference) -> Text { "{reference.to}#{reference.number}" }

fn departure_text(node: Str, how: Departure) -> Text {
  match how {
    :expelled => "{node} was expelled"
    :retired => "{node} has retired"
  }
}

// The node that logged the event is the subject.
pub fn event_text(event: Event) -> Text {
  match event {
    :created(name, size, creator) => "stores {name} ({size} MB) for {creator}"
    :recorded(reference, holder, step) => match step {
      :lend(borrower) => "records that {holder} lends {reference.to} to {borrower.name}"
      :begin_use => "pins {reference.to} for {holder}"
      :end_use => "unpins {reference.to} for {holder}"
      :release => "records that {holder} has released {label(reference)}"
    }
    :repeat_ignored(reference) => "ignores a repeated release of {label(reference)}"
    :received(reference, task) => "hands {label(reference)} to {task}"
    :taken_back(reference, task) => "takes back {label(reference)}, which {task.name} can't use"
    :freed(name, size) => "frees {name} ({size} MB)"
    :overfull(excess) => "is {excess} MB over its limit, and asks who has room"
    :move_begun(name, to) => "starts moving {name} to {to}"
    :move_abandoned(name, to, some(how)) => "keeps {name}, since {departure_text(to, how)}"
    :move_abandoned(name, to, none) => "keeps {name}, since {to} has no room"
    :handed_over(name, to) => "hands {name} over to {to}, and leaves a forwarding entry"
    :took_over(name, from, count) =>
      "takes over {name} from {from}, with {count.with_noun("reference", "references")}"
    :forwarding_cleared(name) => "clears its forwarding entry for {name}"
    :heard_of_departure(node, how) => "hears that {departure_text(node, how)}"
    :written_off(reference, task, _) =>
      "writes off {task.name}'s {label(reference)}, since {task.node} was expelled"
  }
}

pub fn message_text(message: Message) -> Text {
  subject = match message {
    :request(request) => " {label(request.reference)}"
    :confirmed(reference, _)
      | :closed(reference, _)
      | :accepted(reference, _)
      | :declined(reference) => " {label(reference)}"
    :grant(reference, task, home) => " {label(reference)} for {task}, at {home.node}"
    :transfer(transfer) => " {transfer.name}"
    :ready(name, _) | :no_room(name, _) | :commit(name, _) | :departed(name, _) => " {name}"
    :need_room => ""
    :has_room(megabytes) => " {megabytes} MB"
  }

  kinds(message).map(kind => kind.name).join("+") + subject
}

pub fn refusal_text(refusal: Refusal) -> Text {
  match refusal {
    :not_running(task) => "{task} isn't running"
    :not_held(task, name) => "{task} doesn't hold {name} (a loan only arrives by `run` or `settle`)"
    :already_using(task, name) => "{task} is already using {name}"
    :not_using(task, name) => "{task} isn't using {name}"
    :down(node) => "{node} is down"
    :departed(node, how) => departure_text(node, how)
    :retiring(node) => "{node} is retiring"
    :not_retiring(node) => "{node} isn't retiring"
    :nowhere(name) => "no node has {name}"
    :in_use(name) => "{name} is in use"
    :already_moving(name) => "{name} is already moving"
    :already_there(name, node) => "{name} is already on {node}"
  }
}
