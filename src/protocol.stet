// The words of the protocol: who takes part, what they vote on, and how many make a quorum.
import ./tracker { Operation, Outcome }

pub type ReplicaId = r0 | r1 | r2 | r3

// A view is one primary's term of office, and a position is a place in the order of requests. Both
// count from 0.
pub type View = Size
pub type Position = Size

// A client numbers its requests, so that asking for the same thing twice makes two requests.
pub data Request { client: Text, number: Size, operation: Operation }

pub data Reply { sender: ReplicaId, request: Request, outcome: Outcome }

// What a position holds. A new primary fills the gaps in its plan with `no_op`.
pub type Entry = request(Request) | no_op

// What replicas vote on. It holds the whole entry where a real system would send a digest.
pub data Ballot { view: View, position: Position, entry: Entry }

pub type Phase = pre_prepare | prepare | commit

pub data Vote { sender: ReplicaId, phase: Phase, ballot: Ballot }

pub fn primary_of(view: View) -> ReplicaId { ReplicaId.all[view % 4] }

// A replica's first-round vote for a ballot. The primary's is its proposal.
pub fn backing(sender: ReplicaId, ballot: Ballot) -> Vote {
  phase: Phase = if sender == primary_of(ballot.view) { :pre_prepare } else { :prepare }
  Vote { sender, phase, ballot }
}

// A replica's second-round vote for a ballot.
pub fn commitment(sender: ReplicaId, ballot: Ballot) -> Vote {
  Vote { sender, phase: :commit, ballot }
}

pub spec fn holds_for_three(test: fn(ReplicaId) -> Bool) -> Bool {
  (test(:r0) and test(:r1) and (test(:r2) or test(:r3)))
    or (test(:r2) and test(:r3) and (test(:r0) or test(:r1)))
}

// Three of the four replicas make a quorum. Naming one twice doesn't help.
pub fn is_quorum(members: [ReplicaId]) -> Bool {
  claim result == holds_for_three(id => members.has(id))

  ReplicaId.all.count(id => members.has(id)) >= 3
}

// Any two quorums have an honest replica in common.
pub proof fn quorums_overlap(first: [ReplicaId], second: [ReplicaId], liar: ReplicaId) {
  require is_quorum(first), is_quorum(second)
  claim any id: ReplicaId { id != liar and first.has(id) and second.has(id) }
}

test primary_of {
  0 => :r0
  3 => :r3
  5 => :r1
}

test "a quorum is three distinct replicas" {
  expect is_quorum([:r3, :r0, :r2]) and is_quorum(ReplicaId.all)
  expect not is_quorum([]) and not is_quorum([:r0, :r1]) and not is_quorum([:r0, :r1, :r1, :r0])
}
