// A lie that quietly told the truth would leave the tests that rely on it with nothing to try.
const request = Request { client: "ann", number: 0, operation: :close(1) }
const ballot = Ballot { view: 0, position: 0, entry: :request(request) }

fn leaving(sender: ReplicaId, prepared: [Ballot] = []) -> ViewChange {
  certificates = prepared.map(each => Certificate { ballot: each, voters: [:r0, :r1, :r2] })
  ViewChange { sender, view: 1, prepared: certificates }
}

fn announcing(evidence: [ViewChange], plan: [Entry]) -> Message {
  :new_view(NewView { view: 1, evidence, plan })
}

// Returns what r1 sends in place of the truth.
fn told(lies: [Lie], truth: Message) -> List<Message> {
  var adversary = Adversary { tactics: lies.map(lie => Tactic { liar: :r1, lie }) }
  var out = Outbox { owner: :replica(:r1) }
  out.send(:replica(:r2), truth)
  adversary.intercept(out).envelopes.map(envelope => envelope.message)
}

test "hide-evidence drops the liar's own certificates, and plans on the rest" {
  (own, blank) = (leaving(:r1, [ballot]), leaving(:r1))
  expect told([:hide_evidence], :view_change(own)) == [:view_change(blank)]
  expect told([:hide_evidence], announcing([own, leaving(:r2)], [ballot.entry]))
    == [announcing([blank, leaving(:r2)], [])]

  witness = leaving(:r2, [ballot])
  expect told([:hide_evidence], announcing([own, witness], [ballot.entry]))
    == [announcing([blank, witness], [ballot.entry])]
}

test "bad-plan blanks the last request, or pads a plan that has none" {
  expect told([:bad_plan], announcing([], [ballot.entry, ballot.entry, :no_op]))
    == [announcing([], [ballot.entry, :no_op, :no_op])]
  expect told([:bad_plan], announcing([], [])) == [announcing([], [:no_op])]
}

test "hiding evidence doesn't mend a bad plan" {
  evidence = [leaving(:r2, [ballot])]
  expect told([:bad_plan, :hide_evidence], announcing(evidence, [ballot.entry]))
    == [announcing(evidence, [:no_op])]
}
