// Why four replicas agree, as long as no signature is forged. Nothing here is compiled.
import ./evidence { Mandate, NewView, ViewChange, ballots_in, has_no_ties, is_enough }
import ./messages { Message }
import ./protocol {
  Ballot, Position, ReplicaId, Reply, Request, View, Vote, backing, commitment, holds_for_three,
  quorums_overlap,
}
import ./replica { Replica, keeps_its_word, learns_only }
import ./service { longer_log_keeps_outcomes }
import ./voter { covers }

pub type Replicas = [Replica; 4]

// Either the vote's sender is a liar, or it really cast that vote.
pub spec fn is_cast(liars: [ReplicaId], replicas: Replicas, vote: Vote) -> Bool {
  liars.has(vote.sender) or replicas[Int(vote.sender)].voter.has_signed(vote)
}

// The same for a view change, and for each vote in its certificates.
pub spec fn is_sworn(liars: [ReplicaId], replicas: Replicas, change: ViewChange) -> Bool {
  (liars.has(change.sender)
      or replicas[Int(change.sender)].voter.view_changes.get(change.view) == change)
    and every certificate in change.prepared {
      every id in certificate.voters { is_cast(liars, replicas, backing(id, certificate.ballot)) }
    }
}

// The same for a reply.
pub spec fn is_given(liars: [ReplicaId], replicas: Replicas, reply: Reply) -> Bool {
  liars.has(reply.sender)
    or replicas[Int(reply.sender)].service.state.outcomes.get(reply.request) == reply.outcome
}

// The same for every replica's signature in a message.
pub spec fn is_unforged(liars: [ReplicaId], replicas: Replicas, message: Message) -> Bool {
  match message {
    :vote(vote) => is_cast(liars, replicas, vote)
    :view_change(change) => is_sworn(liars, replicas, change)
    :new_view(new_view) => every change in new_view.evidence { is_sworn(liars, replicas, change) }
    :reply(reply) => is_given(liars, replicas, reply)
    :request(_) | :status(_) => true
  }
}

// No replica has taken in a forgery.
pub spec fn is_authentic(liars: [ReplicaId], replicas: Replicas) -> Bool {
  every id: ReplicaId {
    replicas[Int(id)].voter.id == id
      and (every vote in replicas[Int(id)].voter.heard { is_cast(liars, replicas, vote) })
      and (every vote in replicas[Int(id)].voter.forgotten { is_cast(liars, replicas, vote) })
      and every _, mandate in replicas[Int(id)].voter.mandates {
        every change in mandate.evidence { is_sworn(liars, replicas, change) }
      }
  }
}

// That stays so when one replica takes a step, on a tick or on a message that isn't forged.
pub proof fn step_stays_authentic(
  liars: [ReplicaId],
  was: Replicas,
  now: Replicas,
  id: ReplicaId,
  message: Message?,
) {
  require is_authentic(liars, was)
  require every other: ReplicaId { other == id or identical(now[Int(other)], was[Int(other)]) }
  require keeps_its_word(was[Int(id)], now[Int(id)])
  require learns_only(was[Int(id)].voter, now[Int(id)].voter, message)
  require if message is some(received) { is_unforged(liars, was, received) }

  claim is_authentic(liars, now)
  claim every reply: Reply {
    if is_given(liars, was, reply) { is_given(liars, now, reply) }
  }

  prove every vote: Vote {
    if is_cast(liars, was, vote) { is_cast(liars, now, vote) }
  }

  prove every change: ViewChange {
    if is_sworn(liars, was, change) { is_sworn(liars, now, change) }
  }
}

// Every replica but `suspect` is honest, and nothing has been forged.
pub spec fn is_sound(liars: [ReplicaId], replicas: Replicas, suspect: ReplicaId) -> Bool {
  is_authentic(liars, replicas) and every liar in liars { liar == suspect }
}

spec fn is_prepared(liars: [ReplicaId], replicas: Replicas, ballot: Ballot) -> Bool {
  holds_for_three(id => is_cast(liars, replicas, backing(id, ballot)))
}

spec fn backers(liars: [ReplicaId], replicas: Replicas, ballot: Ballot) -> [ReplicaId] {
  ReplicaId.all.filter(id => is_cast(liars, replicas, backing(id, ballot)))
}

spec fn is_chosen(liars: [ReplicaId], replicas: Replicas, ballot: Ballot) -> Bool {
  holds_for_three(id => is_cast(liars, replicas, commitment(id, ballot)))
}

// Within a view: two quorums share an honest replica, which backs one entry at a position.
proof fn one_story_per_view(
  liars: [ReplicaId],
  replicas: Replicas,
  suspect: ReplicaId,
  a: Ballot,
  b: Ballot,
) {
  require is_sound(liars, replicas, suspect)
  require is_prepared(liars, replicas, a), is_prepared(liars, replicas, b)
  require a.view == b.view, a.position == b.position
  claim a.entry == b.entry

  // This is why a quorum is three.
  quorums_overlap(backers(liars, replicas, a), backers(liars, replicas, b), suspect)
}

proof fn chosen_is_prepared(
  liars: [ReplicaId],
  replicas: Replicas,
  suspect: ReplicaId,
  chosen: Ballot,
) {
  require is_sound(liars, replicas, suspect), is_chosen(liars, replicas, chosen)
  claim is_prepared(liars, replicas, chosen)
}

// A later view's evidence comes from an honest replica that committed, so it has a certificate.
proof fn evidence_covers(
  liars: [ReplicaId],
  replicas: Replicas,
  suspect: ReplicaId,
  chosen: Ballot,
  mandate: Mandate,
) {
  require is_sound(liars, replicas, suspect), is_chosen(liars, replicas, chosen)
  require chosen.view < mandate.view
  require every change in mandate.evidence { is_sworn(liars, replicas, change) }
  claim any ballot in ballots_in(mandate.evidence) {
    ballot.position == chosen.position and ballot.view >= chosen.view
  }

  prove any change in mandate.evidence {
    change.sender != suspect and replicas[Int(change.sender)].voter.committed.has(chosen)
  }

  prove any change in mandate.evidence {
    any certificate in change.prepared { covers(certificate, chosen) }
  }
}

proof fn evidence_is_prepared(
  liars: [ReplicaId],
  replicas: Replicas,
  view: View,
  evidence: [ViewChange],
  ballot: Ballot,
) {
  require is_enough(view, evidence), every change in evidence { is_sworn(liars, replicas, change) }
  require ballots_in(evidence).has(ballot)
  claim ballot.view < view and is_prepared(liars, replicas, ballot)
}

// So one liar can't put a tie in the evidence.
pub proof fn evidence_has_no_ties(liars: [ReplicaId], replicas: Replicas, new_view: NewView) {
  require is_authentic(liars, replicas), is_unforged(liars, replicas, :new_view(new_view))
  claim if liars.size <= 1 and new_view.is_valid() { has_no_ties(ballots_in(new_view.evidence)) }

  if liars.size <= 1 and new_view.is_valid() {
    prepared = ballots_in(new_view.evidence)
    prove every a in prepared {
      every b in prepared {
        if a.view == b.view and a.position == b.position { a.entry == b.entry }
      }
    } by {
      // Each has a quorum behind it.
      evidence_is_prepared(liars, replicas, new_view.view, new_view.evidence, a)
      evidence_is_prepared(liars, replicas, new_view.view, new_view.evidence, b)

      // No two quorums back different entries in one view.
      one_story_per_view(liars, replicas, liars.first() else :r0, a, b)
    }
  }
}

// Across views, by induction: once an entry is chosen, nothing else is ever prepared there.
proof fn chosen_stays(
  liars: [ReplicaId],
  replicas: Replicas,
  suspect: ReplicaId,
  chosen: Ballot,
  later: Ballot,
) {
  require is_sound(liars, replicas, suspect)
  require is_chosen(liars, replicas, chosen), is_prepared(liars, replicas, later)
  require later.position == chosen.position, later.view >= chosen.view
  decreases later.view
  claim later.entry == chosen.entry

  if later.view == chosen.view {
    chosen_is_prepared(liars, replicas, suspect, chosen)
    one_story_per_view(liars, replicas, suspect, chosen, later)
  } else {
    prove every id: ReplicaId {
      if id != suspect and replicas[Int(id)].voter.has_backed(later) { later.entry == chosen.entry }
    } by {
      if replicas[Int(id)].voter.mandates.get(later.view) is some(mandate) {
        evidence_covers(liars, replicas, suspect, chosen, mandate)
        prove every ballot in ballots_in(mandate.evidence) {
          if ballot.position == chosen.position and ballot.view >= chosen.view {
            ballot.entry == chosen.entry
          }
        } by {
          evidence_is_prepared(liars, replicas, mandate.view, mandate.evidence, ballot)
          chosen_stays(liars, replicas, suspect, chosen, ballot)
        }
      }
    }
  }
}

pub proof fn logs_agree(
  liars: [ReplicaId],
  replicas: Replicas,
  suspect: ReplicaId,
  a: ReplicaId,
  b: ReplicaId,
  position: Position,
) {
  require is_sound(liars, replicas, suspect)
  require position < replicas[Int(a)].service.log.size, position < replicas[Int(b)].service.log.size
  claim replicas[Int(a)].service.log[position].entry == replicas[Int(b)].service.log[position].entry

  first = replicas[Int(a)].service.log[position]
  second = replicas[Int(b)].service.log[position]
  prove is_chosen(liars, replicas, first), is_chosen(liars, replicas, second)
  chosen_is_prepared(liars, replicas, suspect, first)
  chosen_is_prepared(liars, replicas, suspect, second)
  if first.view <= second.view {
    chosen_stays(liars, replicas, suspect, first, second)
  } else {
    chosen_stays(liars, replicas, suspect, second, first)
  }
}

pub spec fn outcomes_match(a: Replica, b: Replica, request: Request) -> Bool {
  if a.service.state.outcomes.get(request) is some(first)
      and b.service.state.outcomes.get(request) is some(second) {
    first == second
  } else {
    true
  }
}

// One log is a prefix of the other, so the two trackers went through the same states.
pub proof fn outcomes_agree(
  liars: [ReplicaId],
  replicas: Replicas,
  suspect: ReplicaId,
  a: ReplicaId,
  b: ReplicaId,
  request: Request,
) {
  require is_sound(liars, replicas, suspect)
  claim outcomes_match(replicas[Int(a)], replicas[Int(b)], request)

  first = replicas[Int(a)].service.log
  second = replicas[Int(b)].service.log
  prove every at in 0..min(first.size, second.size) { first[at].entry == second[at].entry } by {
    logs_agree(liars, replicas, suspect, a, b, at)
  }

  if first.size <= second.size {
    longer_log_keeps_outcomes(first, second)
  } else {
    longer_log_keeps_outcomes(second, first)
  }
}
