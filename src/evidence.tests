import ./protocol { Request }

fn closing(ticket: Int) -> Entry {
  :request(Request { client: "ann", number: 0, operation: :close(ticket) })
}

fn certified(view: View, position: Position, entry: Entry) -> Certificate {
  Certificate { ballot: Ballot { view, position, entry }, voters: [:r0, :r1, :r2] }
}

// Position 0 was prepared in two views, position 1 never, and position 2 by one replica alone.
fn sample() -> NewView {
  evidence: List<ViewChange> = [
    ViewChange {
      sender: :r0,
      view: 2,
      prepared: [certified(0, 2, closing(3)), certified(0, 0, closing(1))],
    },
    ViewChange { sender: :r2, view: 2, prepared: [certified(1, 0, closing(2))] },
    ViewChange { sender: :r3, view: 2, prepared: [] },
  ]
  NewView { view: 2, evidence, plan: [closing(2), :no_op, closing(3)] }
}

test "the latest certificate wins, and gaps are filled, in whatever order the evidence comes" {
  var new_view = sample()
  new_view.evidence.swap(0, each(0..3))
  expect new_view.verify().plan == [closing(2), :no_op, closing(3)]
}

test "if nothing was prepared, the plan is empty" {
  var new_view = NewView { ..sample(), plan: [] }
  for edit change in new_view.evidence { change.prepared.clear() }
  expect new_view.verify() succeeds
}

test "any other plan is rejected" {
  plans: List<List<Entry>> = [
    [],
    [closing(1), :no_op, closing(3)],
    [closing(2), :no_op],
    [closing(2), :no_op, :no_op],
    [closing(2), closing(1), closing(3)],
    [closing(2), :no_op, closing(3), :no_op],
  ]
  for plan in plans {
    expect NewView { ..sample(), plan }.verify() fails :wrong_plan
  }
}

test "evidence from two replicas is too little, even if one is counted twice" {
  var new_view = sample()
  new_view.evidence[2].sender = :r2
  expect new_view.verify() fails :too_few_replicas
}

test "evidence for another view, or with a bad certificate, is rejected" {
  var new_view = sample()
  match each(0..3) {
    0 => new_view.evidence[2].view = 1
    1 => new_view.evidence[1].prepared[0].ballot.view = 2
    else => new_view.evidence[1].prepared[0].voters = [:r0, :r1, :r1]
  }

  expect new_view.verify() fails :bad_evidence
}
