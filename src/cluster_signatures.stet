// Simulated signatures. There are two things to ask of one: was it ever made, and has it reached
// the replica that passes it on? `deliver` asks only the first, so that its proofs cover liars that
// share all that they have. A scripted liar shares nothing, so the simulator asks both.
part of cluster

// Checks every signature in a message, by asking the node that's named whether it signed that.
fn Cluster.is_genuine(self, message: Message) -> Bool {
  match message {
    :request(request) => @is_signed_request(request)
    :vote(vote) => @is_signed_vote(vote) and @is_signed_entry(vote.ballot.entry)
    :view_change(change) => @is_signed_change(change)
    :new_view(new_view) => {
      new_view.evidence.all(change => @is_signed_change(change))
        and new_view.plan.all(entry => @is_signed_entry(entry))
    }
    :reply(reply) => @is_signed_reply(reply)
    :status(_) => true
  }
}

fn Cluster.is_signed_request(self, request: Request) -> Bool {
  @clients.get(request.client) is some(signer) and signer.requests.get(request.number) == request
}

fn Cluster.is_signed_entry(self, entry: Entry) -> Bool {
  match entry {
    :request(request) => @is_signed_request(request)
    :no_op => true
  }
}

fn Cluster.is_signed_vote(self, vote: Vote) -> Bool {
  @liars.has(vote.sender) or @replicas[Int(vote.sender)].voter.has_signed(vote)
}

fn Cluster.is_signed_change(self, change: ViewChange) -> Bool {
  (@liars.has(change.sender)
      or @replicas[Int(change.sender)].voter.view_changes.get(change.view) == change)
    and change.prepared.all(certificate => @is_signed_certificate(certificate))
}

fn Cluster.is_signed_certificate(self, certificate: Certificate) -> Bool {
  certificate.voters.all(id => @is_signed_vote(backing(id, certificate.ballot)))
    and @is_signed_entry(certificate.ballot.entry)
}

fn Cluster.is_signed_reply(self, reply: Reply) -> Bool {
  @liars.has(reply.sender)
    or @replicas[Int(reply.sender)].service.state.outcomes.get(reply.request) == reply.outcome
}

// Checks that each replica's signature in a message is the sender's own, or has reached the sender.
fn Cluster.is_held_by_sender(self, envelope: Envelope) -> Bool {
  :replica(id) = envelope.from else return true
  sender = @replicas[Int(id)].voter
  match envelope.message {
    :vote(vote) => holds(sender, vote)
    :view_change(change) => change.sender == id and change.prepared.all(certificate => {
      certificate.voters.all(signer => holds(sender, backing(signer, certificate.ballot)))
    })
    :reply(reply) => reply.sender == id
    :new_view(_) => true  // Its evidence passed this check on the way to the primary.
    :request(_) | :status(_) => true
  }
}

fn holds(voter: Voter, vote: Vote) -> Bool { vote.sender == voter.id or voter.has_ever_heard(vote) }
