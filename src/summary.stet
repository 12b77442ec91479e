// Plays one script on many seeds, and counts what the runs show. No run is kept once it's counted.
import ./audit { Audit, Finding }
import ./network { Tick }
import ./simulation { Settings, Simulation, Step, play }

pub type Runs = Int where 1 <= it <= 1_000_000

// How many runs have a finding, and the lowest seed among them.
pub data Tally { runs: Size, first_seed: u64 }

pub type Summary {
  pub readonly first_seed: u64,
  pub readonly ticks: List<Tick> = [],  // How long each run took, in order of seed.
  pub readonly has_many_liars: Bool = false,
  pub readonly tallies: Map<Finding, Tally> = Map(),
  pub readonly passed: Size = 0,
}

pub fn has_room_for(runs: Runs, first_seed: u64) -> Bool {
  u64(runs - 1) <= u64.max_value() - first_seed
}

// Starts from the seed in the settings.
pub fn Summary.of(steps: [Step], settings: Settings, runs: Runs) -> Summary {
  require has_room_for(runs, settings.seed)

  var summary = Summary { first_seed: settings.seed }
  for index in 0..runs {
    summary.add(play(steps, Settings { ..settings, seed: settings.seed + u64(index) }))
  }

  summary
}

fn Summary.add(edit self, run: Simulation) {
  findings = Audit.of(run).findings(run.unmet)
  for finding in findings {
    @tallies.get_or_insert(finding, Tally { runs: 0, first_seed: run.settings.seed }).runs += 1
  }

  if findings.is_empty() { @passed += 1 }
  @ticks.push(run.now)
  @has_many_liars = run.cluster.liars.size > 1
}
