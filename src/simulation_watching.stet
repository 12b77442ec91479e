// What it means that expectations only watch. Only proofs use this.
part of simulation

// Two scripts that differ only in their expectations give the same run, apart from what's unmet.
pub proof fn expectations_only_watch(a: [Step], b: [Step], settings: Settings) {
  require unwatched(a) == unwatched(b)
  claim if play(a, settings) returns first and play(b, settings) returns second {
    identical(first, Simulation { ..second, unmet: first.unmet })
  }
}

spec fn unwatched(steps: [Step]) -> [Step] { steps.filter(step => step is not :check(_)) }

// What a script with no expectations leads to.
spec fn played(steps: [Step], settings: Settings) -> Simulation? {
  start = try started(ReplicaId.all.filter(id => is_liar_in(steps, id)), settings)
  finished(try after_steps(start, steps), has_just_settled: steps.last() == :settle)
}

spec fn after_steps(start: Simulation, steps: [Step]) -> Simulation? {
  last = steps.last() else return start
  performed(try after_steps(start, steps[..steps.size - 1]), last)
}

spec fn is_liar_in(steps: [Step], id: ReplicaId) -> Bool {
  any step in steps { step is :lie(tactic) and tactic.liar == id }
}

// The spec functions above reach the real code through these three. None of them ever returns none,
// but a spec function needs a value even for a call that panics, runs out of memory or never ends.
// The prover takes an optional result to be none in just those cases (`stet doc PROVE-MORE.grows`).

fn started(liars: [ReplicaId], settings: Settings) -> Simulation? { Simulation(liars, settings) }

fn performed(run: Simulation, step: Step) -> Simulation? {
  var next = copy run
  next.perform(step)
  next
}

fn finished(run: Simulation, has_just_settled: Bool) -> Simulation? {
  var next = copy run
  next.finish(has_just_settled)
  next
}
