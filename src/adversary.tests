// A lie that quietly told the truth would leave the tests that rely on it with nothing to try.
import ./message_helpers { announcing, leaving, view_change }
import ./messages { Status }

const request = Request { client: "ann", number: 0, operation: :close(1) }
const ballot = Ballot { view: 0, position: 0, entry: :request(request) }

// Returns what r1 sends in place of the truth.
fn told(lies: [Lie], truth: Message) -> List<Message> {
  adversary = Adversary { tactics: lies.map(lie => Tactic { liar: :r1, lie }) }
  var out = Outbox { owner: :replica(:r1) }
  out.send(:replica(:r2), truth)
  adversary.intercept(out).envelopes.map(envelope => envelope.message)
}

test "hide-evidence drops the liar's own certificates, and plans on the rest" {
  (own, blank) = (leaving(:r1, 1, [ballot]), leaving(:r1, 1))
  expect told([:hide_evidence], view_change(own)) == [view_change(blank)]
  expect told([:hide_evidence], announcing(1, [own, leaving(:r2, 1)], [ballot.entry]))
    == [announcing(1, [blank, leaving(:r2, 1)], [])]

  witness = leaving(:r2, 1, [ballot])
  expect told([:hide_evidence], announcing(1, [own, witness], [ballot.entry]))
    == [announcing(1, [blank, witness], [ballot.entry])]
}

test "bad-plan blanks the last request, or pads a plan that has none" {
  expect told([:bad_plan], announcing(1, [], [ballot.entry, ballot.entry, :no_op]))
    == [announcing(1, [], [ballot.entry, :no_op, :no_op])]
  expect told([:bad_plan], announcing(1, [], [])) == [announcing(1, [], [:no_op])]
}

test "hiding evidence doesn't mend a bad plan" {
  evidence = [leaving(:r2, 1, [ballot])]
  expect told([:bad_plan, :hide_evidence], announcing(1, evidence, [ballot.entry]))
    == [announcing(1, evidence, [:no_op])]
}

test "lies add up: each shows in what's sent, whatever the others and their order" (
  drawn: List<Lie>,
) {
  lies = drawn.filter(lie => lie != :silent)
  proposal = Vote { sender: :r1, phase: :pre_prepare, ballot }
  expect told(drawn, :vote(proposal)).is_empty() == drawn.has(:silent)

  votes = told(lies, :vote(proposal))
  story = Ballot {
    view: 0,
    position: if lies.has(:skip) { 1 } else { 0 },
    entry: if lies.has(:equivocate) { :no_op } else { ballot.entry },
  }

  forged = Vote { ..proposal, sender: :r0, ballot: Ballot { ..ballot, entry: :no_op } }
  expect votes.has(:vote(Vote { ..proposal, ballot: story }))
  expect votes.has(:vote(forged)) == lies.has(:forge)

  reply = Message.reply(Reply { sender: :r1, request, outcome: :closed(1) })
  expect told(lies, reply).has(reply) == not lies.has(:false_reply)

  status = Status { executed: 0, lowest_open_view: 1, your_departure: 0 }
  expect told(lies, :status(status)).has(view_change(leaving(:r1, 1))) == lies.has(:false_alarm)

  own = leaving(:r1, 1, [ballot])
  shown = if lies.has(:hide_evidence) { leaving(:r1, 1) } else { own }
  changes = told(lies, view_change(own))
  expect changes.has(view_change(shown))
  expect changes.any(message => message != view_change(shown)) == lies.has(:forge)

  witness = leaving(:r0, 1, [ballot])
  evidence: List<ViewChange> = if lies.has(:thin_evidence) {
    [witness, witness, witness]
  } else {
    [witness, shown]
  }

  planned: Entry = if lies.has(:bad_plan) { :no_op } else { ballot.entry }
  expect told(lies, announcing(1, [witness, own], [ballot.entry]))
    == [announcing(1, evidence, [planned])]
}

test "no lie keeps a replica from hearing itself" (lies: List<Lie>, audience: List<ReplicaId>) {
  adversary = Adversary {
    tactics: lies.map(lie => Tactic {
      liar: :r1,
      lie,
      audience: audience.map(id => Address.replica(id)),
    }),
  }

  var out = Outbox { owner: :replica(:r1) }
  out.send(out.owner, :vote(Vote { sender: :r1, phase: :pre_prepare, ballot }))
  out.send(out.owner, view_change(leaving(:r1, 1, [ballot])))
  out.send(out.owner, announcing(1, [leaving(:r1, 1, [ballot])], [ballot.entry]))
  expect adversary.intercept(out).envelopes == out.envelopes
  expect not out.envelopes.any(envelope => adversary.is_ignoring(envelope))
}
