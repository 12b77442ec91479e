import random
import ./adversary { Lie, Tactic }
import ./messages { Address }
import ./network { Delay, Filter }
import ./random_scripts { script_of_many_liars, with_restarts }
import ./simulation { Settings, Step, play }

const clean = Audit { divergence: none, false_answers: [], unconfirmed: [], unanswered: [] }

test "however many replicas lie, the run ends, and each request is accounted for" (seed: u64) {
  set_time_limit(120s)
  plain = script_of_many_liars(seed)
  steps = each(plain, with_restarts(plain, seed))
  run = play(steps, Settings { seed, patience: 200 })
  expect run.cluster.answers.size + Audit.of(run).unanswered.size
    == steps.count(step => step is :ask(_, _))
}

// These replicas count as liars, but only the network does anything wrong.
fn script_with_no_lie(seed: u64, liars: [ReplicaId]) -> List<Step> {
  var steps = List<Step>()
  for liar in liars {
    steps.extend([:lie(Tactic { liar, lie: :silent }), :behave(liar)])
  }

  steps + script_of_many_liars(seed).filter(step => step is not :lie(_))
}

test "liars that told no lie are never found to have done harm, wherever the run stops" (
  seed: u64,
) {
  set_time_limit(120s)
  var rng = random.new(seed)
  steps = script_with_no_lie(seed, rng.sample(ReplicaId.all, each(1..=4)))
  expect Audit.of(play(steps, Settings { seed, patience: u32(rng.below(30)) })).is_safe()
}

test "once a run has settled, the answers of liars that told no lie are found to be true" (
  seed: u64,
) {
  set_time_limit(120s)
  var rng = random.new(seed)
  liars = rng.sample(ReplicaId.all, rng.between(1, 3))
  var steps = script_with_no_lie(seed, liars)

  // The liars get a head start on the last request.
  honest = ReplicaId.all.filter(id => not liars.has(id)).map(id => Address.replica(id))
  steps.extend([:heal, :settle, :drop(Filter { kind: :commit, to: honest })])
  steps.extend([:ask("ann", :close(1)), :wait(u32(rng.below(40))), :heal])
  expect Audit.of(play(steps, Settings { seed })) == clean
}

fn both_lie(lie: Lie, audience: [Address]) -> List<Step> {
  [ReplicaId.r0, :r1].map(liar => Step.lie(Tactic { liar, lie, audience }))
}

test "two liars can split the honest replicas, and the audit sees it" {
  honest: List<Address> = [:replica(:r2), :replica(:r3)]
  rest: List<Step> = [:drop(Filter { from: honest, to: honest }), :ask("ann", :open("trouble"))]
  audit = Audit.of(play(both_lie(:equivocate, [:replica(:r3)]) + rest, Settings { patience: 100 }))
  expect audit.divergence == Divergence { position: 0, first: :r2, second: :r3 }
  expect not audit.is_safe()
}

test "two liars can fool a client, and the audit sees it" {
  rest: List<Step> = [
    :drop(Filter { kind: :reply, from: [:replica(:r2), :replica(:r3)] }),
    :ask("ann", :open("trouble")),
  ]
  audit = Audit.of(play(both_lie(:false_reply, []) + rest))
  expect audit.false_answers.map(answer => answer.outcome) == [:opened(101)]
  expect not audit.is_safe()
}

test "requests that were never answered are listed" {
  steps: List<Step> = [:loss(100), :ask("ann", :close(1)), :ask("ann", :close(2))]
  audit = Audit.of(play(steps, Settings { patience: 100 }))
  expect audit.is_safe() and audit.unanswered.map(request => request.number) == [0, 1]
}

test "a true answer isn't called false because the liars gave it first" {
  rest: List<Step> = [:delay(Delay { least: 1, most: 9 }), :ask("ann", :open("trouble"))]
  run = play(both_lie(:bad_plan, []) + rest, Settings { seed: 528 })
  expect run.cluster.answers is [Answer { outcome: :opened(1), first: :r0, second: :r1, .. }]
  expect Audit.of(run) == clean
}
