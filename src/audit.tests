import random
import ./adversary { Lie, Tactic }
import ./evidence { ViewChange }
import ./messages { Address, Envelope, Message }
import ./network { Delay, Filter, Kind }
import ./protocol { Entry, Reply, backing, primary_of }
import ./script { parse }
import ./simulation { Settings, Step, play }
import ./tracker { Operation, Outcome }

const names: List<Text> = ["ann", "bo", "cy"]
const clean = Audit { divergence: none, false_answers: [], unconfirmed: [], unanswered: [] }

fn some_nodes(edit rng: random.Rng) -> List<Address> {
  if rng.chance(0.3) { return [] }
  nodes = ReplicaId.all.map(id => Address.replica(id)) + [Address.client("ann")]
  rng.sample(nodes, rng.between(1, 3))
}

// Few tickets and clients, so that requests often collide.
fn random_step(edit rng: random.Rng, liar: ReplicaId) -> Step {
  name = names[rng.below(names.size)]
  match rng.below(16) {
    0 | 1 => :ask(name, :open("trouble"))
    2 | 3 => :ask(name, :assign(rng.below(4), name))
    4 => :ask(name, :close(rng.below(4)))
    5 | 6 =>
      :lie(Tactic { liar, lie: Lie.all[rng.below(Lie.all.size)], audience: some_nodes(edit rng) })
    7 => :behave(liar)
    8 | 9 => {
      kind = Kind.all.get(rng.below(Kind.all.size + 2))
      :drop(Filter { kind, from: some_nodes(edit rng), to: some_nodes(edit rng) })
    }
    10 => :loss(rng.below(60))
    11 => :delay(Delay { least: 1, most: u32(rng.between(1, 25)) })
    12 => :heal
    else => :wait(u32(rng.below(if rng.chance(0.5) { 8 } else { 120 })))
  }
}

// What a single tracker would answer, if it took these requests in turn and skipped repeats.
fn model_outcomes(requests: [Request]) -> Map<Request, Outcome> {
  var outcomes = Map<Request, Outcome>(), opened = 0, closed = Set<Int>()
  for request in requests {
    if outcomes.has(request) { continue }
    if request.operation is :open(_) { opened += 1 }
    outcomes[request] = match request.operation {
      :open(_) => :opened(opened)
      :assign(ticket, _) | :close(ticket) if ticket < 1 or ticket > opened =>
        :no_such_ticket(ticket)
      :assign(ticket, _) | :close(ticket) if closed.has(ticket) => :already_closed(ticket)
      :assign(ticket, person) => :assigned(ticket, person)
      :close(ticket) => {
        closed.add(ticket)
        :closed(ticket)
      }
    }
  }

  outcomes
}

fn check_script(steps: [Step], seed: u64) {
  run = play(steps + [:heal], Settings { seed })
  expect Audit.of(run) == clean
  expect run.timeline.records.all(record => record.happening is not :gave_up)

  asked = steps.count(step => step is :ask(_, _))
  expect run.cluster.answers.size == asked
  for id in run.honest_ids() {
    model = model_outcomes(run.replica(id).service.log.filter_map(ballot => {
      if ballot.entry is :request(request) { request } else { none }
    }))

    expect model.size == asked
    expect run.cluster.answers.all(answer => model.get(answer.request) == answer.outcome)
  }
}

test "under any one liar, clients get a single tracker's answers once the network heals" (
  seed: u64,
  liar: ReplicaId,
) {
  set_time_limit(120s)
  var rng = random.new(seed)
  check_script(List.filled_by(40, _ => random_step(edit rng, liar)), seed)
}

// r0 and r2 leave for view 1, and r1 shows that view only to r3, which hasn't heard them leave. r3
// still has to tell them that it has left view 0, or their timers would never start.
test "a liar that shows its new view to one replica doesn't strand the other two" (seed: u64) {
  script = """
    lie r1 silent to r0 r2
    drop commit to r0 r2
    drop view-change to r3
    ann: open Login fails
    wait 50
    """
  check_script(parse(script), seed)
}

// Has up to four replicas restart after each step, and a few ticks into each wait.
fn with_restarts(steps: [Step], seed: u64) -> List<Step> {
  var rng = random.new(~seed), restarted = List<Step>()
  for step in steps {
    if step is :wait(ticks) {
      early = min(ticks, u32(rng.below(10)))
      restarted.extend([:wait(early), :restart(ReplicaId.all[rng.below(4)]), :wait(ticks - early)])
    } else {
      restarted.push(step)
    }

    if rng.chance(0.3) {
      restarted.extend(rng.sample(ReplicaId.all, rng.between(1, 4)).map(id => Step.restart(id)))
    }
  }

  restarted
}

test "clients get those answers however the replicas restart" (seed: u64, liar: ReplicaId) {
  set_time_limit(120s)
  var rng = random.new(seed)
  check_script(with_restarts(List.filled_by(40, _ => random_step(edit rng, liar)), seed), seed)
}

fn script_of_many_liars(seed: u64) -> List<Step> {
  var rng = random.new(seed)
  List.filled_by(40, _ => {
    liar = ReplicaId.all[rng.below(4)]
    random_step(edit rng, liar)
  })
}

test "however many replicas lie, the run ends, and each request is accounted for" (seed: u64) {
  set_time_limit(120s)
  plain = script_of_many_liars(seed)
  steps = each(plain, with_restarts(plain, seed))
  run = play(steps, Settings { seed, patience: 200 })
  expect run.cluster.answers.size + Audit.of(run).unanswered.size
    == steps.count(step => step is :ask(_, _))
}

test "a vote, a view change or a reply counts only if the replica that it names once sent it" (
  seed: u64,
  forger: ReplicaId,
) {
  set_time_limit(120s)
  plain = [Step.lie(Tactic { liar: forger, lie: :forge })] + script_of_many_liars(seed)
  steps = each(plain, with_restarts(plain, seed))
  run = play(steps, Settings { seed, patience: 200, is_traced: true })
  var sent = Set<(ReplicaId, Message)>()
  for record in run.timeline.records {
    if record.happening is :message(Envelope { from: :replica(id), message, .. }, :arrived) {
      sent.add((id, message))
    }
  }

  for answer in run.cluster.answers {
    for sender in [answer.first, answer.second] {
      reply = Reply { sender, request: answer.request, outcome: answer.outcome }
      expect sent.has((sender, :reply(reply)))
    }
  }

  for id in ReplicaId.all {
    voter = run.replica(id).voter
    for vote in voter.heard.union(voter.forgotten) {
      expect vote.sender == id or sent.has((vote.sender, :vote(vote)))
    }

    for change in voter.mandates.values().flat_map(mandate => mandate.evidence) {
      expect change.sender == primary_of(change.view)
        or sent.has((change.sender, :view_change(Frozen.of(change))))
      for certificate in change.prepared {
        for signer in certificate.voters {
          vote = backing(signer, certificate.ballot)
          expect signer == change.sender or sent.has((signer, :vote(vote)))
        }
      }
    }
  }
}

fn entries_in(message: Message) -> List<Entry> {
  match message {
    :request(request) | :reply(Reply { request, .. }) => [:request(request)]
    :vote(vote) => [vote.ballot.entry]
    :view_change(change) => prepared_in(change)
    :new_view(new_view) => new_view.plan + new_view.evidence.flat_map(prepared_in)
    :status(_) => []
  }
}

fn prepared_in(change: ViewChange) -> List<Entry> {
  change.prepared.map(certificate => certificate.ballot.entry)
}

test "no replica passes on a request that never reached it, in any kind of message" (
  seed: u64,
  liar: ReplicaId,
) {
  set_time_limit(120s)
  plain = [
    Step.lie(Tactic { liar, lie: each(Lie.equivocate, Lie.forge) }),
    :drop(Filter { from: [:client("bo")], to: [:replica(liar)] }),
  ] + script_of_many_liars(seed)
  run = play(with_restarts(plain, seed), Settings { seed, patience: 200, is_traced: true })
  var reached = Set<(Address, Entry)>()
  for record in run.timeline.records {
    :message(envelope, fate) = record.happening else continue
    for entry in entries_in(envelope.message) {
      expect envelope.from is :client(_) or entry == :no_op or reached.has((envelope.from, entry))
      if fate == :arrived { reached.add((envelope.to, entry)) }
    }
  }
}

// These replicas count as liars, but only the network does anything wrong.
fn script_with_no_lie(seed: u64, liars: [ReplicaId]) -> List<Step> {
  var steps = List<Step>()
  for liar in liars {
    steps.extend([:lie(Tactic { liar, lie: :silent }), :behave(liar)])
  }

  steps + script_of_many_liars(seed).filter(step => step is not :lie(_))
}

test "liars that told no lie are never found to have done harm, wherever the run stops" (
  seed: u64,
) {
  set_time_limit(120s)
  var rng = random.new(seed)
  steps = script_with_no_lie(seed, rng.sample(ReplicaId.all, each(1..=4)))
  expect Audit.of(play(steps, Settings { seed, patience: u32(rng.below(30)) })).is_safe()
}

test "once a run has settled, the answers of liars that told no lie are found to be true" (
  seed: u64,
) {
  set_time_limit(120s)
  var rng = random.new(seed)
  liars = rng.sample(ReplicaId.all, rng.between(1, 3))
  var steps = script_with_no_lie(seed, liars)

  // The liars get a head start on the last request.
  honest = ReplicaId.all.filter(id => not liars.has(id)).map(id => Address.replica(id))
  steps.extend([:heal, :settle, :drop(Filter { kind: :commit, to: honest })])
  steps.extend([:ask("ann", :close(1)), :wait(u32(rng.below(40))), :heal])
  expect Audit.of(play(steps, Settings { seed })) == clean
}

fn both_lie(lie: Lie, audience: [Address]) -> List<Step> {
  [ReplicaId.r0, :r1].map(liar => Step.lie(Tactic { liar, lie, audience }))
}

test "two liars can split the honest replicas, and the audit sees it" {
  honest: List<Address> = [:replica(:r2), :replica(:r3)]
  rest: List<Step> = [:drop(Filter { from: honest, to: honest }), :ask("ann", :open("trouble"))]
  audit = Audit.of(play(both_lie(:equivocate, [:replica(:r3)]) + rest, Settings { patience: 100 }))
  expect audit.divergence == Divergence { position: 0, first: :r2, second: :r3 }
  expect not audit.is_safe()
}

test "two liars can fool a client, and the audit sees it" {
  rest: List<Step> = [
    :drop(Filter { kind: :reply, from: [:replica(:r2), :replica(:r3)] }),
    :ask("ann", :open("trouble")),
  ]
  audit = Audit.of(play(both_lie(:false_reply, []) + rest))
  expect audit.false_answers.map(answer => answer.outcome) == [:opened(101)]
  expect not audit.is_safe()
}

test "requests that were never answered are listed" {
  steps: List<Step> = [:loss(100), :ask("ann", :close(1)), :ask("ann", :close(2))]
  audit = Audit.of(play(steps, Settings { patience: 100 }))
  expect audit.is_safe() and audit.unanswered.map(request => request.number) == [0, 1]
}

test "a true answer isn't called false because the liars gave it first" {
  rest: List<Step> = [:delay(Delay { least: 1, most: 9 }), :ask("ann", :open("trouble"))]
  run = play(both_lie(:bad_plan, []) + rest, Settings { seed: 528 })
  expect run.cluster.answers is [Answer { outcome: :opened(1), first: :r0, second: :r1, .. }]
  expect Audit.of(run) == clean
}
