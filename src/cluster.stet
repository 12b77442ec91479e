// The four replicas and their clients. Anyone may deliver any message here, in any order and as
// often as they like. The one thing that's refused is a forged signature.
part cluster_signatures

import ./agreement {
  Replicas, evidence_has_no_ties, is_authentic, is_given, is_unforged, logs_agree, outcomes_agree,
  outcomes_match, step_stays_authentic,
}
import ./authorship { Clients, invents_nothing, is_made, is_real }
import ./client { Answer, Client }
import ./evidence { Certificate, ViewChange }
import ./messages { Address, Envelope, Message, Outbox }
import ./protocol { Entry, Position, ReplicaId, Reply, Request, Vote, backing, primary_of }
import ./replica { Replica }
import ./tracker { Operation }
import ./voter { Voter }

pub type Cluster {
  pub readonly liars: List<ReplicaId>,  // Anything at all counts as signed by these.
  pub readonly replicas: Replicas,
  pub readonly clients: Clients,
  pub readonly answers: List<Answer>,
}
  claim is_authentic(@liars, @replicas)
  claim every _, client in @clients {
    every reply in client.replies { is_given(@liars, @replicas, reply) }
  }
  claim every answer in @answers {
    is_given(@liars, @replicas, answer.reply_from(answer.first))
      and is_given(@liars, @replicas, answer.reply_from(answer.second))
  }
  // No replica counts a vote for an invented request, or enters a view whose plan has one.
  claim every id: ReplicaId {
    every vote in @replicas[Int(id)].voter.heard { is_real(@clients, vote.ballot.entry) }
  }
  claim every id: ReplicaId {
    every _, mandate in @replicas[Int(id)].voter.mandates {
      every entry in mandate.plan { is_real(@clients, entry) }
    }
  }
  claim every name, client in @clients { client.name == name }
  // The answers are to just those requests that their clients count as answered.
  claim every answer in @answers {
    is_made(@clients, answer.request)
      and answer.request.number < @clients[answer.request.client].answered
  }
  claim every _, client in @clients {
    every number in 0..client.answered { is_answered(@answers, client.requests[number]) }
  }
  // Only `ask` makes a request, and nothing makes a liar.
  claim every method except [ask] {
    every request: Request { is_made(@clients, request) == is_made(old @clients, request) }
  }
  claim every method { @liars == old @liars }

pub spec fn is_answered(answers: [Answer], request: Request) -> Bool {
  any answer in answers { answer.request == request }
}

// However many replicas lie, a request that's in a log or has taken effect was made by its client.
pub proof fn no_request_is_invented(cluster: Cluster, id: ReplicaId, request: Request) {
  spec service = cluster.replicas[Int(id)].service

  require service.state.outcomes.has(request)
    or any ballot in service.log { ballot.entry == :request(request) }

  claim is_made(cluster.clients, request)
}

// With at most one liar, honest replicas never execute different requests at the same position.
pub proof fn replicas_agree(
  cluster: Cluster,
  suspect: ReplicaId,
  a: ReplicaId,
  b: ReplicaId,
  position: Position,
) {
  spec first = cluster.replicas[Int(a)].service.log
  spec second = cluster.replicas[Int(b)].service.log

  require every liar in cluster.liars { liar == suspect }
  require position < first.size, position < second.size

  claim first[position].entry == second[position].entry

  logs_agree(cluster.liars, cluster.replicas, suspect, a, b, position)
}

// With at most one liar, an accepted answer comes from an honest replica, and no honest replica has
// another outcome for that request.
pub proof fn answers_are_true(cluster: Cluster, suspect: ReplicaId, answer: Answer) {
  require every liar in cluster.liars { liar == suspect }
  require cluster.answers.has(answer)
  claim any id: ReplicaId {
    id != suspect
      and cluster.replicas[Int(id)].service.state.outcomes.get(answer.request) == answer.outcome
  }

  claim every id: ReplicaId {
    if cluster.replicas[Int(id)].service.state.outcomes.get(answer.request) is some(outcome) {
      outcome == answer.outcome
    }
  }

  witness = if answer.first == suspect { answer.second } else { answer.first }
  prove every id: ReplicaId {
    outcomes_match(cluster.replicas[Int(id)], cluster.replicas[Int(witness)], answer.request)
  } by {
    outcomes_agree(cluster.liars, cluster.replicas, suspect, id, witness, answer.request)
  }
}

pub type Forgery {}

pub fn Cluster.new(take liars: List<ReplicaId>) -> Cluster {
  claim result.liars == old liars and result.clients.is_empty()

  replicas = [Replica(:r0), Replica(:r1), Replica(:r2), Replica(:r3)]
  Cluster { liars, replicas, clients: Map(), answers: [] }
}

// Has a client make a request. It goes out now, unless that client is waiting on an earlier one.
pub fn Cluster.ask(edit self, name: Str, take operation: Operation) -> Outbox {
  spec number = old @clients.get(name)?.requests.size else 0
  claim every request: Request {
    is_made(@clients, request)
      == (is_made(old @clients, request)
        or (request.client == name
          and request.number == number
          and request.operation == old operation))
  }

  edit asker = @clients.get_or_insert(name, Client(name))
  was_idle = asker.waiting_on() is none
  asker.ask(operation)
  if was_idle { sending(asker) } else { Outbox { owner: :client(name) } }
}

// Sends the request that a client is waiting on to every replica, since any may be the primary.
pub fn sending(sender: Client) -> Outbox {
  var out = Outbox { owner: :client(sender.name) }
  if sender.waiting_on() is some(request) { out.broadcast(:request(request)) }
  out
}

pub fn Cluster.tick(edit self, id: ReplicaId) -> Outbox {
  var out = Outbox { owner: :replica(id) }
  @replicas[Int(id)].tick(edit out)
  proof step_stays_authentic(@liars, old @replicas, @replicas, id, none)
  out
}

pub fn Cluster.restart(edit self, id: ReplicaId) -> Outbox {
  var out = Outbox { owner: :replica(id) }
  @replicas[Int(id)].restart(edit out)
  proof step_stays_authentic(@liars, old @replicas, @replicas, id, none)
  out
}

pub fn Cluster.deliver(edit self, envelope: Envelope) -> Outbox {
  // A message is refused just when a signature in it is forged, and then it changes nothing.
  claim succeeds
    == (is_unforged(old @liars, old @replicas, envelope.message)
      and invents_nothing(old @clients, envelope.message))
  claim if fails { identical(self, old self) }

  // With at most one liar, a replica enters a valid new view from its primary, and backs its plan.
  claim if succeeds
      and @liars.size <= 1
      and envelope is Envelope { from, to: :replica(id), message: :new_view(new_view) }
      and from == :replica(primary_of(new_view.view))
      and new_view.is_valid()
      and (old @replicas)[Int(id)].voter.is_open_to(new_view.view) {
    @replicas[Int(id)].voter.is_in(new_view)
      and @replicas[Int(id)].voter.backs_plan(new_view.view, new_view.plan)
  }

  if not @is_genuine(envelope.message) { fail Forgery {} }
  proof {
    if envelope.message is :new_view(new_view) { evidence_has_no_ties(@liars, @replicas, new_view) }
  }

  var out = Outbox { owner: envelope.to }
  match envelope.to {
    :replica(id) => {
      @replicas[Int(id)].receive(envelope.from, envelope.message, edit out)
      proof step_stays_authentic(@liars, old @replicas, @replicas, id, envelope.message)
    }
    :client(name) => if envelope.message is :reply(reply) {
      edit receiver = @clients.get(name) else return out
      answer = receiver.receive(reply) else return out
      out = sending(receiver)
      out.events.push(:accepted(answer))
      @answers.push(answer)
    }
  }

  out
}

// Delivers as above, but also refuses a true signature that never reached the replica that sent it.
pub fn Cluster.deliver_strictly(edit self, envelope: Envelope) -> Outbox {
  if not @is_held_by_sender(envelope) { fail Forgery {} }
  @deliver(envelope)
}

pub fn Cluster.liar_at(self, address: Address) -> ReplicaId? {
  if address is :replica(id) and @liars.has(id) { id } else { none }
}
