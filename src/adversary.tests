// A lie that quietly told the truth would leave the tests that rely on it with nothing to try.
import ./messages { Status }

const request = Request { client: "ann", number: 0, operation: :close(1) }
const ballot = Ballot { view: 0, position: 0, entry: :request(request) }

fn leaving(sender: ReplicaId, prepared: [Ballot] = []) -> ViewChange {
  certificates = prepared.map(each => Certificate { ballot: each, voters: [:r0, :r1, :r2] })
  ViewChange { sender, view: 1, prepared: certificates }
}

fn announcing(evidence: [ViewChange], plan: [Entry]) -> Message {
  :new_view(Frozen.of(NewView { view: 1, evidence, plan }))
}

// Returns what r1 sends in place of the truth.
fn told(lies: [Lie], truth: Message) -> List<Message> {
  adversary = Adversary { tactics: lies.map(lie => Tactic { liar: :r1, lie }) }
  var out = Outbox { owner: :replica(:r1) }
  out.send(:replica(:r2), truth)
  adversary.intercept(out).envelopes.map(envelope => envelope.message)
}

test "hide-evidence drops the liar's own certificates, and plans on the rest" {
  (own, blank) = (leaving(:r1, [ballot]), leaving(:r1))
  expect told([:hide_evidence], :view_change(Frozen.of(own))) == [:view_change(Frozen.of(blank))]
  expect told([:hide_evidence], announcing([own, leaving(:r2)], [ballot.entry]))
    == [announcing([blank, leaving(:r2)], [])]

  witness = leaving(:r2, [ballot])
  expect told([:hide_evidence], announcing([own, witness], [ballot.entry]))
    == [announcing([blank, witness], [ballot.entry])]
}

test "bad-plan blanks the last request, or pads a plan that has none" {
  expect told([:bad_plan], announcing([], [ballot.entry, ballot.entry, :no_op]))
    == [announcing([], [ballot.entry, :no_op, :no_op])]
  expect told([:bad_plan], announcing([], [])) == [announcing([], [:no_op])]
}

test "hiding evidence doesn't mend a bad plan" {
  evidence = [leaving(:r2, [ballot])]
  expect told([:bad_plan, :hide_evidence], announcing(evidence, [ballot.entry]))
    == [announcing(evidence, [:no_op])]
}

test "lies add up: each shows in what's sent, whatever the others and their order" (
  drawn: List<Lie>,
) {
  lies = drawn.filter(lie => lie != :silent)
  proposal = Vote { sender: :r1, phase: :pre_prepare, ballot }
  expect told(drawn, :vote(proposal)).is_empty() == drawn.has(:silent)

  votes = told(lies, :vote(proposal))
  story = Ballot {
    view: 0,
    position: if lies.has(:skip) { 1 } else { 0 },
    entry: if lies.has(:equivocate) { :no_op } else { ballot.entry },
  }

  forged = Vote { ..proposal, sender: :r0, ballot: Ballot { ..ballot, entry: :no_op } }
  expect votes.has(:vote(Vote { ..proposal, ballot: story }))
  expect votes.has(:vote(forged)) == lies.has(:forge)

  reply = Message.reply(Reply { sender: :r1, request, outcome: :closed(1) })
  expect told(lies, reply).has(reply) == not lies.has(:false_reply)

  status = Status { executed: 0, lowest_open_view: 1, your_departure: 0 }
  expect told(lies, :status(status)).has(:view_change(Frozen.of(leaving(:r1))))
    == lies.has(:false_alarm)

  own = leaving(:r1, [ballot])
  shown = if lies.has(:hide_evidence) { leaving(:r1) } else { own }
  changes = told(lies, :view_change(Frozen.of(own)))
  expect changes.has(:view_change(Frozen.of(shown)))
  expect changes.any(message => message != :view_change(Frozen.of(shown))) == lies.has(:forge)

  witness = leaving(:r0, [ballot])
  evidence: List<ViewChange> = if lies.has(:thin_evidence) {
    [witness, witness, witness]
  } else {
    [witness, shown]
  }

  planned: Entry = if lies.has(:bad_plan) { :no_op } else { ballot.entry }
  expect told(lies, announcing([witness, own], [ballot.entry])) == [announcing(evidence, [planned])]
}

test "no lie keeps a replica from hearing itself" (lies: List<Lie>, audience: List<ReplicaId>) {
  adversary = Adversary {
    tactics: lies.map(lie => Tactic {
      liar: :r1,
      lie,
      audience: audience.map(id => Address.replica(id)),
    }),
  }

  var out = Outbox { owner: :replica(:r1) }
  out.send(out.owner, :vote(Vote { sender: :r1, phase: :pre_prepare, ballot }))
  out.send(out.owner, :view_change(Frozen.of(leaving(:r1, [ballot]))))
  out.send(out.owner, announcing([leaving(:r1, [ballot])], [ballot.entry]))
  expect adversary.intercept(out).envelopes == out.envelopes
  expect not out.envelopes.any(envelope => adversary.is_ignoring(envelope))
}
