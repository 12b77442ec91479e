import ./protocol { backing, commitment }

fn opening(number: Size) -> Request {
  Request { client: "ann", number, operation: :open("Slow search") }
}

fn ballot_for(number: Size, position: Position, view: View = 0) -> Ballot {
  Ballot { view, position, entry: :request(opening(number)) }
}

// Hands the replica these messages and its own broadcasts, and returns what r3 and the clients get.
fn Replica.feed(edit self, messages: [Message]) -> List<Message> {
  var inbox = messages.reversed(), sent = List<Message>()
  while inbox.pop() is some(message) {
    var out = Outbox { owner: :replica(@voter.id) }
    @receive(message, edit out)
    for envelope in out.envelopes {
      if envelope.to == out.owner { inbox.push(envelope.message) }
      if envelope.to is :replica(:r3) | :client(_) { sent.push(envelope.message) }
    }
  }

  sent
}

fn commitments(ballot: Ballot) -> List<Message> {
  [ReplicaId.r0, :r2, :r3].map(id => Message.vote(commitment(id, ballot)))
}

fn opened(number: Size, ticket: Int) -> Message {
  :reply(Reply { sender: :r1, request: opening(number), outcome: :opened(ticket) })
}

test "the primary proposes each request once, and a backup proposes nothing" {
  requests: List<Message> = [:request(opening(0)), :request(opening(0)), :request(opening(1))]
  var primary = Replica(:r0), backup = Replica(:r1)
  expect primary.feed(requests)
    == [:vote(backing(:r0, ballot_for(0, 0))), :vote(backing(:r0, ballot_for(1, 1)))]
  expect backup.feed(requests) == []
}

test "a backup prepares, commits, executes and replies" {
  ballot = ballot_for(0, 0)
  var backup = Replica(:r1)
  expect backup.feed([:vote(backing(:r0, ballot))]) == [:vote(backing(:r1, ballot))]
  expect backup.feed([:vote(backing(:r2, ballot))]) == [:vote(commitment(:r1, ballot))]
  expect backup.feed([:vote(commitment(:r0, ballot))]) == []
  expect backup.feed([:vote(commitment(:r2, ballot))]) == [opened(0, 1)]
  expect backup.feed([:request(opening(0))]) == [opened(0, 1)]
}

test "a decided entry waits for the positions before it" {
  var backup = Replica(:r1)
  expect backup.feed(commitments(ballot_for(0, 1))) == []
  expect backup.feed(commitments(ballot_for(1, 0))) == [opened(1, 1), opened(0, 2)]
}

test "a proposal from a backup, or for a distant position, is ignored" {
  var backup = Replica(:r1)
  expect backup.feed([:vote(Vote { sender: :r2, phase: :pre_prepare, ballot: ballot_for(0, 0) })])
    == []
  expect backup.feed([:vote(backing(:r0, ballot_for(0, each(window, 1 << 56))))]) == []
  expect backup.feed([:vote(backing(:r0, ballot_for(0, window - 1)))]).size == 1
}

test "the primary holds requests back until there's room in its window" {
  var primary = Replica(:r0)
  expect primary.feed(List.filled_by(window, n => Message.request(opening(n)))).size == window / 2
  expect primary.feed(commitments(ballot_for(0, 0))).last()
    == :vote(backing(:r0, ballot_for(window / 2, window / 2)))
}
