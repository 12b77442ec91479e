import ./evidence { NewView }
import ./protocol { Request }

fn closing(ticket: Int, view: View = 0, position: Position = 0) -> Ballot {
  request = Request { client: "ann", number: 0, operation: :close(ticket) }
  Ballot { view, position, entry: :request(request) }
}

// Returns r1, which has backed the ballot and heard these replicas back it.
fn backed_by(voters: [ReplicaId], ballot: Ballot) -> Voter {
  var voter = Voter(:r1)
  _ = voter.back(ballot)
  for id in voters { voter.hear(backing(id, ballot)) }
  voter
}

test "it backs one entry at a position, and only in its own view" {
  var voter = Voter(:r1)
  expect voter.back(closing(1, view: 1)) is none
  expect voter.back(closing(1)) == Vote { sender: :r1, phase: :prepare, ballot: closing(1) }
  expect voter.back(closing(2)) is none
  expect voter.has_signed(backing(:r1, closing(1)))
  expect not voter.has_signed(backing(:r1, closing(2)))
  expect not voter.has_signed(commitment(:r1, closing(1)))
}

test "it commits once three replicas back the same ballot" {
  var voter = backed_by([:r0, :r1], closing(1))
  voter.hear(backing(:r2, closing(2)))
  expect voter.commit(closing(1)) is none
  voter.hear(backing(:r3, closing(1)))
  expect voter.commit(closing(1)) == commitment(:r1, closing(1))
  expect voter.commit(closing(1)) is none
}

test "three commitments in one view decide a ballot" {
  var voter = Voter(:r1)
  for id in [ReplicaId.r0, :r2] { voter.hear(commitment(id, closing(1))) }
  voter.hear(commitment(:r3, closing(1, view: 1)))
  expect not voter.is_decided(closing(1))
  voter.hear(commitment(:r3, closing(1)))
  expect voter.is_decided(closing(1))
}

test "after leaving a view it signs nothing more there, or in the next until it enters" {
  var voter = backed_by(ReplicaId.all, closing(1))
  expect voter.leave_for(1) == ViewChange { sender: :r1, view: 1, prepared: [] }
  expect voter.commit(closing(1)) is none
  expect voter.back(closing(2, view: each(0, 1), position: 1)) is none
  expect voter.leave_for(1) is none
}

test "its certificate binds it in the next view" {
  var voter = backed_by([:r0, :r1, :r3], closing(1))
  _ = voter.commit(closing(1))
  own = voter.leave_for(1) else panic("it was in view 0")
  expect own.prepared == [Certificate { ballot: closing(1), voters: [:r0, :r1, :r3] }]

  others = [ReplicaId.r2, :r3].map(sender => ViewChange { sender, view: 1, prepared: [] })
  voter.enter(NewView { view: 1, evidence: others + [own], plan: [closing(1).entry] }.verify())
  expect not voter.may_enter(1)
  expect voter.back(closing(2, view: 1)) is none
  expect voter.back(closing(1, view: 1))?.phase == :pre_prepare
  expect voter.back(closing(2, view: 1, position: 1)) is not none
}

test "it forgets the others' votes from a position on, and counts them when they come again" {
  (before, after) = (closing(1), closing(2, position: 1))
  var voter = backed_by([:r0, :r1, :r2], after)
  voter.hear(backing(:r0, before))
  voter.forget_from(1)
  expect voter.heard == Set.of([backing(:r0, before), backing(:r1, after)])
  expect voter.has_ever_heard(backing(:r2, after)) and not voter.has_ever_heard(backing(:r3, after))

  voter.hear(backing(:r0, after))
  expect voter.commit(after) is none
  voter.hear(backing(:r2, after))
  expect voter.commit(after) == commitment(:r1, after)
}

test "forgetting frees it from no vote, and loses no certificate" {
  var voter = backed_by([:r0, :r1, :r3], closing(1))
  _ = voter.commit(closing(1))
  voter.forget_from(0)
  expect voter.back(closing(2)) is none
  expect voter.has_signed(backing(:r1, closing(1)))
    and voter.has_signed(commitment(:r1, closing(1)))
  expect voter.leave_for(1)?.prepared
    == [Certificate { ballot: closing(1), voters: [:r0, :r1, :r3] }]
}
