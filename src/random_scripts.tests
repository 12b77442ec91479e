// Random scripts of requests, lies, network faults and restarts, for the tests of whole runs.
import random
import ./adversary { Lie, Tactic }
import ./messages { Address }
import ./network { Delay, Filter, Kind }
import ./protocol { ReplicaId }
import ./simulation { Step }

const names: List<Text> = ["ann", "bo", "cy"]

fn some_nodes(edit rng: random.Rng) -> List<Address> {
  if rng.chance(0.3) { return [] }
  nodes = ReplicaId.all.map(id => Address.replica(id)) + [Address.client("ann")]
  rng.sample(nodes, rng.between(1, 3))
}

// Few tickets and clients, so that requests often collide.
fn random_step(edit rng: random.Rng, liar: ReplicaId) -> Step {
  name = names[rng.below(names.size)]
  match rng.below(16) {
    0 | 1 => :ask(name, :open("trouble"))
    2 | 3 => :ask(name, :assign(rng.below(4), name))
    4 => :ask(name, :close(rng.below(4)))
    5 | 6 =>
      :lie(Tactic { liar, lie: Lie.all[rng.below(Lie.all.size)], audience: some_nodes(edit rng) })
    7 => :behave(liar)
    8 | 9 => {
      kind = Kind.all.get(rng.below(Kind.all.size + 2))
      :drop(Filter { kind, from: some_nodes(edit rng), to: some_nodes(edit rng) })
    }
    10 => :loss(rng.below(60))
    11 => :delay(Delay { least: 1, most: u32(rng.between(1, 25)) })
    12 => :heal
    else => :wait(u32(rng.below(if rng.chance(0.5) { 8 } else { 120 })))
  }
}

pub fn script_of_one_liar(seed: u64, liar: ReplicaId) -> List<Step> {
  var rng = random.new(seed)
  List.filled_by(40, _ => random_step(edit rng, liar))
}

pub fn script_of_many_liars(seed: u64) -> List<Step> {
  var rng = random.new(seed)
  List.filled_by(40, _ => {
    liar = ReplicaId.all[rng.below(4)]
    random_step(edit rng, liar)
  })
}

// Has up to four replicas restart after each step, and a few ticks into each wait.
pub fn with_restarts(steps: [Step], seed: u64) -> List<Step> {
  var rng = random.new(~seed), restarted = List<Step>()
  for step in steps {
    if step is :wait(ticks) {
      early = min(ticks, u32(rng.below(10)))
      restarted.extend([:wait(early), :restart(ReplicaId.all[rng.below(4)]), :wait(ticks - early)])
    } else {
      restarted.push(step)
    }

    if rng.chance(0.3) {
      restarted.extend(rng.sample(ReplicaId.all, rng.between(1, 4)).map(id => Step.restart(id)))
    }
  }

  restarted
}
