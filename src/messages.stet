// What travels between the nodes.
import ./protocol { ReplicaId, Reply, Request, Vote }

pub type Message = request(Request) | vote(Vote) | reply(Reply)

pub type Address = replica(ReplicaId) | client(Text)

// The network fills in `from`. A signed message may be passed on, so its signer can be another.
pub data Envelope { from: Address, to: Address, message: Message }

// Collects what one node sends in one step.
pub data Outbox { owner: Address, envelopes: List<Envelope> = [] }

pub fn Outbox.send(edit self, take to: Address, take message: Message) {
  @envelopes.push(Envelope { from: @owner, to, message })
}

// A replica gets its own broadcasts too, and counts its votes as it does the others'.
pub fn Outbox.broadcast(edit self, message: Message) {
  for id in ReplicaId.all { @send(:replica(id), message) }
}
