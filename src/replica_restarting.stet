// A restart: the replica loses its work in progress, and keeps its word.
part of replica

// It's in or waiting for the same view, with the same log, tickets and answers.
pub spec fn stands_as_before(was: Replica, now: Replica) -> Bool {
  now.voter.view == was.voter.view
    and identical(now.voter.mandates, was.voter.mandates)
    and identical(now.service, was.service)
}

// It has no request to wait for and nothing decided, and its timeouts count from zero.
pub spec fn has_no_work(replica: Replica) -> Bool {
  replica.backlog.requests.is_empty()
    and replica.backlog.arrivals.is_empty()
    and replica.unproposed.is_empty()
    and replica.decided.is_empty()
    and replica.timers.stalled == 0
    and replica.timers.oldest_request == 0
}

pub fn Replica.restart(edit self, edit out: Outbox) {
  claim stands_as_before(old self, self) and has_no_work(self) and @age == old @age
  claim out.envelopes == old out.envelopes
  claim every vote in old @voter.heard {
    if vote.ballot.position < @service.log.size { @voter.heard.has(vote) }
  }

  // The log only grows, so what one restart keeps, the next would keep too.
  executed = @service.log.size
  @decided.clear()
  @voter.forget_from(executed)
  @proposal_sweeper.retain(edit @proposals_heard, (slot: (View, Position)) => slot.1 < executed)
  @backlog.clear()
  @unproposed.clear()
  @timers = Timers {}
  out.events.push(:restarted)
}
