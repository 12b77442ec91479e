// What replicas carry into a new view, and the one plan that follows from it.
import ./protocol { Ballot, Entry, Position, ReplicaId, View, holds_for_three, is_quorum }

// Stands for the signed first-round votes of `voters` for one ballot.
pub data Certificate { ballot: Ballot, voters: List<ReplicaId> }

// A replica's signed word that it has left every view before `view`. For each position that it has
// prepared, it brings the latest certificate.
pub data ViewChange { sender: ReplicaId, view: View, prepared: List<Certificate> }

// What a new primary announces. Nothing in it has been checked yet.
pub data NewView { view: View, evidence: List<ViewChange>, plan: List<Entry> }

// A new view whose plan follows from its evidence. A replica can enter a view with nothing else.
pub type Mandate {
  pub readonly view: View,
  pub readonly evidence: List<ViewChange>,
  pub readonly plan: List<Entry>,
}
  claim is_enough(@view, @evidence)
  claim follows(@plan, ballots_in(@evidence))

pub spec fn Mandate.is_from(self, new_view: NewView) -> Bool {
  @view == new_view.view and @evidence == new_view.evidence and @plan == new_view.plan
}

pub table Flaw     | reason: Str {
  too_few_replicas | "its evidence doesn't come from three replicas"
  bad_evidence     | "its evidence isn't valid for this view"
  wrong_plan       | "its plan doesn't follow from its evidence"
}

pub spec fn NewView.is_valid(self) -> Bool {
  is_enough(@view, @evidence) and follows(@plan, ballots_in(@evidence))
}

// Three replicas have left for this view, and all that they brought is well formed.
pub spec fn is_enough(view: View, evidence: [ViewChange]) -> Bool {
  holds_for_three(id => any change in evidence { change.sender == id })
    and every change in evidence {
      change.view == view and every certificate in change.prepared {
        certificate.ballot.view < view and is_quorum(certificate.voters)
      }
    }
}

pub spec fn ballots_in(evidence: [ViewChange]) -> [Ballot] {
  evidence.flat_map(change => change.prepared.map(certificate => certificate.ballot))
}

// The plan ends at the last position that was prepared. Each position has what was prepared there
// in the latest view, or a no-op if nothing was.
pub spec fn follows(plan: [Entry], prepared: [Ballot]) -> Bool {
  (every ballot in prepared { ballot.position < plan.size })
    and (plan.is_empty() or any ballot in prepared { ballot.position == plan.size - 1 })
    and every position, entry in plan {
      if any ballot in prepared { ballot.position == position } {
        any ballot in prepared {
          is_latest(ballot, position, prepared) and ballot.entry == entry
        }
      } else {
        entry == :no_op
      }
    }
}

pub spec fn is_latest(ballot: Ballot, position: Position, prepared: [Ballot]) -> Bool {
  ballot.position == position
    and every other in prepared { other.position != position or other.view <= ballot.view }
}

// A tie is two entries that were prepared at one position in one view. It takes two liars, and then
// more than one plan may follow.
pub spec fn has_no_ties(prepared: [Ballot]) -> Bool {
  every a in prepared {
    every b in prepared {
      a.view != b.view or a.position != b.position or a.entry == b.entry
    }
  }
}

pub fn ViewChange.is_well_formed(self) -> Bool {
  @prepared.all(certificate => certificate.ballot.view < @view and is_quorum(certificate.voters))
}

// Returns the latest ballot that was prepared at each position, or none where there's a gap.
pub fn latest_ballots(evidence: [ViewChange]) -> List<Ballot?> {
  spec all = ballots_in(evidence)
  claim are_latest(result, all)

  prepared = evidence.flat_map(change => change.prepared.map(certificate => certificate.ballot))
  var latest = List<Ballot?>()
  for at, ballot in prepared {
    invariant are_latest(latest, prepared[..at])

    latest.grow_to(ballot.position + 1, none)
    if latest[ballot.position] is some(held) and held.view >= ballot.view { continue }
    latest[ballot.position] = ballot
  }

  latest
}

spec fn are_latest(latest: [Ballot?], prepared: [Ballot]) -> Bool {
  (every ballot in prepared {
    ballot.position < latest.size
      and latest[ballot.position] is some(held)
      and held.view >= ballot.view
  })
    and (latest.is_empty() or latest[latest.size - 1] is not none)
    and every position, found in latest {
      if found is some(held) { held.position == position and prepared.has(held) }
    }
}

pub fn plan_from(evidence: [ViewChange]) -> List<Entry> {
  claim follows(result, ballots_in(evidence))

  latest_ballots(evidence).map(latest => latest?.entry else :no_op)
}

// Each replica works the plan out again for itself, and takes nothing on the primary's word.
pub fn NewView.verify(self) -> Mandate {
  claim succeeds == (is_enough(@view, @evidence) and @plan == plan_from(@evidence))
  claim if succeeds { result.is_from(self) }
  claim if @is_valid() and has_no_ties(ballots_in(@evidence)) { succeeds }

  // The flaw that it names is really there.
  spec has_three = holds_for_three(id => any change in @evidence { change.sender == id })
  claim if not has_three { fails Flaw.too_few_replicas }
  claim if has_three and not is_enough(@view, @evidence) { fails Flaw.bad_evidence }
  claim if is_enough(@view, @evidence) { succeeds or fails Flaw.wrong_plan }

  if not is_quorum(@evidence.map(change => change.sender)) { fail Flaw.too_few_replicas }
  if not @evidence.all(change => change.view == @view and change.is_well_formed()) {
    fail Flaw.bad_evidence
  }

  if @plan != plan_from(@evidence) { fail Flaw.wrong_plan }
  Mandate { view: @view, evidence: @evidence, plan: @plan }
}
