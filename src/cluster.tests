import ./evidence { NewView }
import ./protocol { Ballot, commitment }

const request = Request { client: "ann", number: 0, operation: :open("Slow search") }
const ballot = Ballot { view: 0, position: 0, entry: :request(request) }

// Delivers these envelopes, and all that follow from them, oldest first.
fn Cluster.flood(edit self, take envelopes: List<Envelope>) {
  while not envelopes.is_empty() { envelopes.append(@deliver(envelopes.remove(0)).envelopes) }
}

fn from_liar(message: Message) -> Envelope {
  Envelope { from: :replica(:r3), to: :replica(:r1), message }
}

test "two clients are served in one order" {
  var cluster = Cluster([])
  var sent = cluster.ask("ann", :open("Slow search")).envelopes
  expect cluster.ask("ann", :close(2)).envelopes.is_empty()
  sent.append(cluster.ask("bo", :open("Login fails")).envelopes)
  cluster.flood(sent)

  expect cluster.answers.map(answer => answer.outcome) == [:opened(1), :opened(2), :closed(2)]
  for each in cluster.replicas { expect each.service.log == cluster.replicas[0].service.log }
}

test "a liar can't sign for anyone else, even inside evidence" {
  var cluster = Cluster([:r3])
  _ = cluster.ask("ann", request.operation)
  invented = Request { ..request, operation: :close(1) }
  unsigned = ViewChange { sender: :r2, view: 3, prepared: [] }
  padded = ViewChange {
    sender: :r3,
    view: 3,
    prepared: [Certificate { ballot, voters: [:r0, :r2, :r3] }],
  }

  forgeries: List<Message> = [
    :request(invented),
    :vote(backing(:r3, Ballot { ..ballot, entry: :request(invented) })),
    :vote(backing(:r0, ballot)),
    :vote(commitment(:r2, ballot)),
    :view_change(unsigned),
    :view_change(padded),
    :new_view(NewView { view: 3, evidence: [unsigned], plan: [] }),
    :new_view(NewView { view: 3, evidence: [padded], plan: [] }),
    :reply(Reply { sender: :r2, request, outcome: :opened(1) }),
  ]
  for forgery in forgeries { expect cluster.deliver(from_liar(forgery)) fails Forgery {} }
}

test "a liar can sign anything in its own name, and pass on what others signed" {
  var cluster = Cluster([:r3])
  cluster.flood(cluster.ask("ann", request.operation).envelopes)
  lies: List<Message> = [
    :vote(commitment(:r3, Ballot { ..ballot, entry: :no_op })),
    :vote(backing(:r0, ballot)),
    :view_change(ViewChange {
      sender: :r3,
      view: 9,
      prepared: [Certificate { ballot, voters: [:r0, :r2] }],
    }),
    :reply(Reply { sender: :r3, request, outcome: :opened(7) }),
  ]
  for lie in lies { expect cluster.deliver(from_liar(lie)) succeeds }
}
