import ./protocol { Ballot, ReplicaId, commitment }

fn commit_from(from: ReplicaId, to: ReplicaId) -> Envelope {
  vote = commitment(from, Ballot { view: 0, position: 0, entry: :no_op })
  Envelope { from: :replica(from), to: :replica(to), message: :vote(vote) }
}

test "a message arrives once, within its delay" (seed: u64) {
  var network = Network(seed)
  network.delay = Delay { least: 2, most: 5 }
  expect network.send(10, commit_from(:r0, :r1)) is none
  expect network.next_due(11) is none
  expect network.next_due(15) == commit_from(:r0, :r1)
  expect network.next_due(99) is none
}

test "a filter drops only what matches all its parts" {
  var network = Network(1)
  network.filters = [
    Filter { kind: :commit, from: [:replica(:r0)], to: [:replica(:r1)] },
    Filter { kind: :reply },
  ]
  expect network.send(0, commit_from(:r0, :r1)) == commit_from(:r0, :r1)
  expect network.send(0, commit_from(:r0, :r2)) is none
    and network.send(0, commit_from(:r2, :r1)) is none
  expect network.sent == 3 and network.lost == 1
}

test "a node always hears itself" {
  var network = Network(1)
  if each(true, false) { network.loss = 100 } else { network.filters = [Filter {}] }
  expect network.send(0, commit_from(:r0, :r1)) == commit_from(:r0, :r1)
  expect network.send(0, commit_from(:r0, :r0)) is none and network.next_due(0) is not none
}

test "what's on its way is what was sent to another node and hasn't arrived, in that order" (
  seed: u64,
  routes: List<(ReplicaId, ReplicaId)>,
) {
  var network = Network(seed), expected = List<Envelope>()
  network.delay = Delay { least: 1, most: 9 }
  network.loss = 20
  for now, (from, to) in routes {
    while network.next_due(now) is some(arrived) { expected.retain(each => each != arrived) }
    vote = commitment(from, Ballot { view: 0, position: now, entry: :no_op })
    envelope = Envelope { ..commit_from(from, to), message: :vote(vote) }
    if network.send(now, envelope) is none and from != to { expected.push(envelope) }
    expect network.on_their_way() == expected
  }
}
