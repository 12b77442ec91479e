// Recovery from lost messages: replicas say how far they've got, and resend what the others lack.
part of replica

const status_interval = 10

fn Replica.send_status(self, edit out: Outbox) {
  for peer in ReplicaId.all {
    if peer == @voter.id { continue }
    status = Status {
      executed: @service.log.size,
      lowest_open_view: @voter.lowest_open_view(),
      your_departure: @departures.get(peer)?.view else 0,
    }

    out.send(:replica(peer), :status(status))
  }
}

fn Replica.resend(self, peer: Address, status: Status, edit out: Outbox) {
  if @departures.get(@voter.id) is some(change) and change.view > status.your_departure {
    out.send(peer, :view_change(change))
  }

  if @is_primary() and @announced is some(new_view) and new_view.view >= status.lowest_open_view {
    out.send(peer, :new_view(new_view))
  }

  for offset in 0..window {
    position = Position.of(status.executed + offset) else return
    for vote in @votes_to_resend(position) { out.send(peer, :vote(vote)) }
  }
}

// For an executed position, these are the commits that decided it, which the peer can check
// whatever view it's in. For an open one, they're the proposal and this replica's own votes.
fn Replica.votes_to_resend(self, position: Position) -> List<Vote> {
  if @service.log.get(position) is some(ballot) {
    return ReplicaId.all.map(id => commitment(id, ballot)).filter(vote => @voter.heard.has(vote))
  }

  entry = @voter.backed.get((@voter.view, position)) else return []
  ballot = Ballot { view: @voter.view, position, entry }
  var votes: List<Vote> = [backing(primary_of(ballot.view), ballot)]
  votes.push_unique(backing(@voter.id, ballot))
  votes.push(commitment(@voter.id, ballot))
  votes.filter(vote => @voter.heard.has(vote))
}
