// What has to hold of a whole run: clients get the right answers, and no signature comes from
// nowhere.
import ./adversary { Lie, Tactic }
import ./audit { Audit }
import ./evidence { ViewChange }
import ./message_helpers { view_change }
import ./messages { Address, Envelope, Message }
import ./network { Filter }
import ./protocol { Entry, ReplicaId, Reply, Request, backing, primary_of }
import ./random_scripts { script_of_many_liars, script_of_one_liar, with_restarts }
import ./script { parse }
import ./simulation { Settings, Step, play }
import ./tracker { Outcome }

// What a single tracker would answer, if it took these requests in turn and skipped repeats.
fn model_outcomes(requests: [Request]) -> Map<Request, Outcome> {
  var outcomes = Map<Request, Outcome>(), opened = 0, closed = Set<Int>()
  for request in requests {
    if outcomes.has(request) { continue }
    if request.operation is :open(_) { opened += 1 }
    outcomes[request] = match request.operation {
      :open(_) => :opened(opened)
      :assign(ticket, _) | :close(ticket) if ticket < 1 or ticket > opened =>
        :no_such_ticket(ticket)
      :assign(ticket, _) | :close(ticket) if closed.has(ticket) => :already_closed(ticket)
      :assign(ticket, person) => :assigned(ticket, person)
      :close(ticket) => {
        closed.add(ticket)
        :closed(ticket)
      }
    }
  }

  outcomes
}

fn check_script(steps: [Step], seed: u64) {
  run = play(steps + [:heal], Settings { seed })
  expect Audit.of(run)
    == Audit { divergence: none, false_answers: [], unconfirmed: [], unanswered: [] }
  expect run.timeline.records.all(record => record.happening is not :gave_up)

  asked = steps.count(step => step is :ask(_, _))
  expect run.cluster.answers.size == asked
  for id in run.honest_ids() {
    model = model_outcomes(run.replica(id).service.log.filter_map(ballot => {
      if ballot.entry is :request(request) { request } else { none }
    }))

    expect model.size == asked
    expect run.cluster.answers.all(answer => model.get(answer.request) == answer.outcome)
  }
}

test "under any one liar, clients get a single tracker's answers once the network heals" (
  seed: u64,
  liar: ReplicaId,
) {
  set_time_limit(120s)
  check_script(script_of_one_liar(seed, liar), seed)
}

// r0 and r2 leave for view 1, and r1 shows that view only to r3, which hasn't heard them leave. r3
// still has to tell them that it has left view 0, or their timers would never start.
test "a liar that shows its new view to one replica doesn't strand the other two" (seed: u64) {
  script = """
    lie r1 silent to r0 r2
    drop commit to r0 r2
    drop view-change to r3
    ann: open Login fails
    wait 50
    """
  check_script(parse(script), seed)
}

test "clients get those answers however the replicas restart" (seed: u64, liar: ReplicaId) {
  set_time_limit(120s)
  check_script(with_restarts(script_of_one_liar(seed, liar), seed), seed)
}

test "a vote, a view change or a reply counts only if the replica that it names once sent it" (
  seed: u64,
  forger: ReplicaId,
) {
  set_time_limit(120s)
  plain = [Step.lie(Tactic { liar: forger, lie: :forge })] + script_of_many_liars(seed)
  steps = each(plain, with_restarts(plain, seed))
  run = play(steps, Settings { seed, patience: 200, is_traced: true })
  var sent = Set<(ReplicaId, Message)>()
  for record in run.timeline.records {
    if record.happening is :message(Envelope { from: :replica(id), message, .. }, :arrived) {
      sent.add((id, message))
    }
  }

  for answer in run.cluster.answers {
    for sender in [answer.first, answer.second] {
      reply = Reply { sender, request: answer.request, outcome: answer.outcome }
      expect sent.has((sender, :reply(reply)))
    }
  }

  for id in ReplicaId.all {
    voter = run.replica(id).voter
    for vote in voter.heard.union(voter.forgotten) {
      expect vote.sender == id or sent.has((vote.sender, :vote(vote)))
    }

    for change in voter.mandates.values().flat_map(mandate => mandate.evidence) {
      expect change.sender == primary_of(change.view)
        or sent.has((change.sender, view_change(change)))
      for certificate in change.prepared {
        for signer in certificate.voters {
          vote = backing(signer, certificate.ballot)
          expect signer == change.sender or sent.has((signer, :vote(vote)))
        }
      }
    }
  }
}

fn entries_in(message: Message) -> List<Entry> {
  match message {
    :request(request) | :reply(Reply { request, .. }) => [:request(request)]
    :vote(vote) => [vote.ballot.entry]
    :view_change(change) => prepared_in(change)
    :new_view(new_view) => new_view.plan + new_view.evidence.flat_map(prepared_in)
    :status(_) => []
  }
}

fn prepared_in(change: ViewChange) -> List<Entry> {
  change.prepared.map(certificate => certificate.ballot.entry)
}

test "no replica passes on a request that never reached it, in any kind of message" (
  seed: u64,
  liar: ReplicaId,
) {
  set_time_limit(120s)
  plain = [
    Step.lie(Tactic { liar, lie: each(Lie.equivocate, Lie.forge) }),
    :drop(Filter { from: [:client("bo")], to: [:replica(liar)] }),
  ] + script_of_many_liars(seed)
  run = play(with_restarts(plain, seed), Settings { seed, patience: 200, is_traced: true })
  var reached = Set<(Address, Entry)>()
  for record in run.timeline.records {
    :message(envelope, fate) = record.happening else continue
    for entry in entries_in(envelope.message) {
      expect envelope.from is :client(_) or entry == :no_op or reached.has((envelope.from, entry))
      if fate == :arrived { reached.add((envelope.to, entry)) }
    }
  }
}
