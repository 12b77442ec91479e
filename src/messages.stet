// What travels between the nodes, and what they tell whoever is watching.
import ./client { Answer }
import ./evidence { Flaw, NewView, ViewChange }
import ./protocol { Ballot, Entry, ReplicaId, Reply, Request, View, Vote }

// A view change or a new view is as long as the log, and may be resent without end, so it's shared.
pub type Message =
  | request(Request)
  | vote(Vote)
  | view_change(Frozen<ViewChange>)
  | new_view(Frozen<NewView>)
  | reply(Reply)
  | status(Status)

// How far a replica has got, so that the one it tells can resend what it lacks.
pub data Status {
  executed: Size,
  lowest_open_view: View,  // It can't enter any view before this.
  your_departure: View,    // The view of the latest view change that it has from the other.
}

pub type Address = replica(ReplicaId) | client(Text)

// The network fills in `from`. A signed message may be passed on, so its signer can be another.
pub data Envelope { from: Address, to: Address, message: Message }

// A `V` stands for the new view that a replica checked. The replica reports all of it, and the
// timeline keeps only its version.
pub type Event<V> =
  | caught(first: Ballot, second: Entry)  // The primary proposed both for one position.
  | left_for(View, Cause)
  | entered(V)
  | rejected(V, Flaw)
  | restarted
  | accepted(Answer)

pub table Cause | reason: Str {
  timeout       | "progress has stopped"
  starved       | "a request is being passed over"
  two_stories   | "the primary told two stories"
  bad_new_view  | "the new primary can't be trusted"
  others_left   | "others have left"
}

// Collects what one node sends and reports in one step.
pub data Outbox {
  owner: Address,
  envelopes: List<Envelope> = [],
  events: List<Event<NewView>> = [],
}

pub fn Outbox.send(edit self, take to: Address, take message: Message) {
  @envelopes.push(Envelope { from: @owner, to, message })
}

// A replica gets its own broadcasts too, and counts its votes as it does the others'.
pub fn Outbox.broadcast(edit self, message: Message) {
  for id in ReplicaId.all { @send(:replica(id), message) }
}
