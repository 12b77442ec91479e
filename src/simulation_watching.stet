// What it means that expectations only watch. Only proofs use this.
part of simulation

// Two scripts that differ only in their expectations give the same run, apart from what's unmet.
pub proof fn expectations_only_watch(a: [Step], b: [Step], settings: Settings) {
  require unwatched(a) == unwatched(b)
  claim if play(a, settings) returns first and play(b, settings) returns second {
    identical(first, Simulation { ..second, unmet: first.unmet })
  }
}

spec fn unwatched(steps: [Step]) -> [Step] { steps.filter(step => step is not :check(_)) }

// What a script with no expectations leads to. To a proof, it's none if the run never ends.
spec fn played(steps: [Step], settings: Settings) -> Simulation? {
  start = try started(ReplicaId.all.filter(id => is_liar_in(steps, id)), settings)
  run = try after_steps(start, steps)
  if steps.last() == :settle { run } else { settled(run) }
}

spec fn after_steps(start: Simulation, steps: [Step]) -> Simulation? {
  last = steps.last() else return start
  performed(try after_steps(start, steps[..steps.size - 1]), last)
}

fn performed(run: Simulation, step: Step) -> Simulation? {
  var next = copy run
  next.perform(step)
  next
}

fn settled(run: Simulation) -> Simulation? {
  var next = copy run
  next.settle()
  next
}

spec fn is_liar_in(steps: [Step], id: ReplicaId) -> Bool {
  any step in steps { step is :lie(tactic) and tactic.liar == id }
}

fn started(liars: [ReplicaId], settings: Settings) -> Simulation? { Simulation(liars, settings) }
