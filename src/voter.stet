// The part of a replica that signs votes and view changes. It refuses to sign anything that the
// protocol forbids, so safety doesn't depend on the timers and queues around it.
import ./evidence { Certificate, Mandate, NewView, ViewChange }
import ./protocol {
  Ballot, Entry, Position, ReplicaId, View, Vote, backing, commitment, holds_for_three, is_quorum,
  primary_of,
}
import ./sweeper { Sweeper }

pub type Voter {
  pub readonly id: ReplicaId,
  pub readonly view: View,  // The view that it's in, or is waiting to enter.
  pub readonly heard: Set<Vote>,
  // Votes that a restart took out of `heard`. They're only kept to tell what has ever reached it.
  pub readonly forgotten: Set<Vote>,
  pub readonly mandates: Map<View, Mandate>,  // The views that it has entered, after the first.
  // What it has signed: first-round votes, second-round votes and view changes.
  pub readonly backed: Map<(View, Position), Entry>,
  pub readonly committed: Set<Ballot>,
  pub readonly view_changes: Map<View, ViewChange>,
  prepared: Map<Position, Certificate>,
  // What it has backed as primary of this view, counting the plan.
  own_proposals: Set<Entry> = Set(),
  vote_sweeper: Sweeper = Sweeper(),  // For `heard`.
}
  // It backs a ballot only in a view that it has entered, and never against that view's plan.
  claim every view, mandate in @mandates { mandate.view == view and view <= @view }
  claim every slot, entry in @backed {
    slot.0 == 0 or (@mandates.get(slot.0) is some(mandate) and allows(mandate.plan, slot.1, entry))
  }
  // `own_proposals` has just those entries that it has given a position in this view.
  claim every slot, entry in @backed {
    if slot.0 == @view and primary_of(@view) == @id { @own_proposals.has(entry) }
  }
  claim every entry in @own_proposals {
    any slot, held in @backed { slot.0 == @view and held == entry }
  }
  // It commits only to what a quorum has backed, and keeps a certificate that's at least as late.
  claim every ballot in @committed { was_backed(@heard, @forgotten, ballot) }
  claim every ballot in @committed {
    @prepared.get(ballot.position) is some(certificate) and covers(certificate, ballot)
  }
  claim every _, certificate in @prepared {
    certificate.ballot.view <= @view and is_quorum(certificate.voters)
  }
  // A view change accounts for every commitment in an earlier view, and none is made afterward.
  claim every view, _ in @view_changes { view <= @view }
  claim every view, change in @view_changes {
    every ballot in @committed {
      if ballot.view < view {
        any certificate in change.prepared { covers(certificate, ballot) }
      }
    }
  }
  claim every method { grows(old self, self) }
  claim every method except [forget_from] { forgets_nothing(old self, self) }

pub spec fn allows(plan: [Entry], position: Position, entry: Entry) -> Bool {
  position >= plan.size or plan[position] == entry
}

pub spec fn covers(certificate: Certificate, ballot: Ballot) -> Bool {
  certificate.ballot.position == ballot.position and certificate.ballot.view >= ballot.view
}

pub spec fn was_backed(heard: Set<Vote>, forgotten: Set<Vote>, ballot: Ballot) -> Bool {
  holds_for_three(id => heard.has(backing(id, ballot)) or forgotten.has(backing(id, ballot)))
}

pub spec fn was_committed(heard: Set<Vote>, ballot: Ballot) -> Bool {
  holds_for_three(id => heard.has(commitment(id, ballot)))
}

// A voter never takes back what it has signed, or loses track of what has reached it.
pub spec fn grows(was: Voter, now: Voter) -> Bool {
  now.id == was.id
    and (every vote in was.heard { now.has_ever_heard(vote) })
    and (every vote in was.forgotten { now.forgotten.has(vote) })
    and (every slot, entry in was.backed { now.backed.get(slot) == entry })
    and (every ballot in was.committed { now.committed.has(ballot) })
    and every view, change in was.view_changes { now.view_changes.get(view) == change }
}

pub spec fn forgets_nothing(was: Voter, now: Voter) -> Bool {
  every vote in was.heard { now.heard.has(vote) }
}

// It has left for this view and is waiting to enter it, or hasn't got that far yet.
pub spec fn Voter.is_open_to(self, view: View) -> Bool {
  view > @view or (view == @view and view > 0 and not @mandates.has(view))
}

// It's in this view, on just this evidence and plan.
pub spec fn Voter.is_in(self, new_view: NewView) -> Bool {
  @view == new_view.view and @mandates.get(@view) is some(mandate) and mandate.is_from(new_view)
}

pub spec fn Voter.backs_plan(self, view: View, plan: [Entry]) -> Bool {
  every position, entry in plan { @backed.get((view, position)) == entry }
}

pub fn Voter.new(id: ReplicaId) -> Voter {
  Voter {
    id,
    view: 0,
    heard: Set(),
    forgotten: Set(),
    mandates: Map(),
    backed: Map(),
    committed: Set(),
    view_changes: Map(),
    prepared: Map(),
  }
}

// This is false between leaving one view and entering the next.
pub fn Voter.is_active(self) -> Bool { @view == 0 or @mandates.has(@view) }

// The number of positions that the current view's plan fills.
pub fn Voter.planned(self) -> Size { @mandates.get(@view)?.plan.size else 0 }

pub fn Voter.hear(edit self, vote: Vote) { @heard.add(vote) }

pub fn Voter.has_ever_heard(self, vote: Vote) -> Bool { @heard.has(vote) or @forgotten.has(vote) }

// Forgets the others' votes from this position on. It keeps what it has signed and its
// certificates, since the others may have acted on those, and going back on them would be as bad as
// lying. The position must never be lower than it was last time.
pub fn Voter.forget_from(edit self, position: Position) {
  claim identical(self, Voter {
    ..old self,
    heard: @heard,
    forgotten: @forgotten,
    vote_sweeper: @vote_sweeper,
  })

  claim every vote in old @heard {
    if vote.sender == @id or vote.ballot.position < position { @heard.has(vote) }
  }

  claim every vote in @heard { (old @heard).has(vote) }
  claim every vote in @forgotten { (old self).has_ever_heard(vote) }

  @vote_sweeper.retain(edit @heard, (vote: Vote) => {
    if vote.sender == @id or vote.ballot.position < position { return true }
    @forgotten.add(vote)
    false
  })
}

// The first round: backs at most one entry for each position of the current view.
pub fn Voter.back(edit self, ballot: Ballot) -> Vote? {
  slot = (ballot.view, ballot.position)
  if ballot.view != @view or not @is_active() or @backed.has(slot) { return none }
  if @mandates.get(@view) is some(mandate) and mandate.plan.get(ballot.position) is some(planned) {
    if planned != ballot.entry { return none }
  }

  @backed[slot] = ballot.entry
  if primary_of(@view) == @id { @own_proposals.add(ballot.entry) }
  backing(@id, ballot)
}

// The second round: commits once to a ballot that it and a quorum have backed in the current view.
pub fn Voter.commit(edit self, ballot: Ballot) -> Vote? {
  if ballot.view != @view or not @has_backed(ballot) or @committed.has(ballot) { return none }
  voters = ReplicaId.all.filter(id => @heard.has(backing(id, ballot)))
  if not is_quorum(voters) { return none }

  @prepared[ballot.position] = Certificate { ballot, voters }
  @committed.add(ballot)
  commitment(@id, ballot)
}

// A ballot is decided once a quorum has committed to it, in whichever view that was.
pub fn Voter.is_decided(self, ballot: Ballot) -> Bool {
  claim result == was_committed(@heard, ballot)

  is_quorum(ReplicaId.all.filter(id => @heard.has(commitment(id, ballot))))
}

// Stops voting in every view before this one.
pub fn Voter.leave_for(edit self, view: View) -> ViewChange? {
  // The others would ignore a view change that wasn't well formed.
  claim (result is not none) == (view > old @view)
  claim if result is some(change) {
    change.sender == @id and change.view == view and change.is_well_formed()
  }

  if view <= @view { return none }

  change = ViewChange { sender: @id, view, prepared: @prepared.values() }
  @view = view
  @own_proposals.clear()
  @view_changes[view] = change
  change
}

pub fn Voter.lowest_open_view(self) -> View {
  if @is_active() { @view + 1 } else { @view }
}

pub fn Voter.may_enter(self, view: View) -> Bool { view >= @lowest_open_view() }

pub fn Voter.enter(edit self, take mandate: Mandate) {
  require @may_enter(mandate.view)

  @view = mandate.view
  @own_proposals.clear()
  @mandates[mandate.view] = mandate
}

pub fn Voter.has_backed(self, ballot: Ballot) -> Bool {
  @backed.get((ballot.view, ballot.position)) == ballot.entry
}

pub fn Voter.has_proposed(self, entry: Entry) -> Bool { @own_proposals.has(entry) }

// This stands in for checking a signature.
pub fn Voter.has_signed(self, vote: Vote) -> Bool {
  (vote == backing(@id, vote.ballot) and @has_backed(vote.ballot))
    or (vote == commitment(@id, vote.ballot) and @committed.has(vote.ballot))
}
