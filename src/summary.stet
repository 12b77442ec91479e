// Plays one script on many seeds, and counts what the runs show. No run is kept once it's counted.
import ./audit { Audit, Finding, has_finding, has_passed }
import ./network { Tick }
import ./simulation { Settings, Simulation, Step, play }

pub type Runs = Int where 1 <= it <= 1_000_000

// How many runs have a finding, and the lowest seed among them.
pub data Tally { runs: Size, first_seed: u64 }

pub type Summary {
  pub readonly first_seed: u64,
  pub readonly ticks: List<Tick> = [],  // How long each run took, in order of seed.
  pub readonly has_many_liars: Bool = false,
  pub readonly tallies: Map<Finding, Tally> = Map(),
  pub readonly passed: Size = 0,
}

spec fn Summary.runs_with(self, finding: Finding) -> Int { @tallies.get(finding)?.runs else 0 }

spec fn is_found_with(finding: Finding, seed: u64) -> Bool {
  any play(_, given) returned run { given.seed == seed and has_finding(run, finding) }
}

spec fn is_absent_below(finding: Finding, seed: u64) -> Bool {
  every play(_, given) returned run { given.seed >= seed or not has_finding(run, finding) }
}

pub fn has_room_for(runs: Runs, first_seed: u64) -> Bool {
  u64(runs - 1) <= u64.max_value() - first_seed
}

// Starts from the seed in the settings.
pub fn Summary.of(steps: [Step], settings: Settings, runs: Runs) -> Summary {
  require has_room_for(runs, settings.seed)

  // Each seed is played once, in order, with the same script and patience.
  claim play.calls.size == runs and play returned _
  claim before play(played, given) {
    played == steps
      and given.seed == settings.seed + play.calls.size
      and given.patience == settings.patience
  }

  // It counts just what those runs show.
  claim result.first_seed == settings.seed
  claim result.ticks.size == runs
  claim every play(_, given) returned run {
    result.ticks.get(Int(given.seed - settings.seed)) == run.now
  }

  claim result.passed == play.calls.count(call => call.result is some(run) and has_passed(run))
  claim every finding: Finding {
    result.runs_with(finding)
      == play.calls.count(call => call.result is some(run) and has_finding(run, finding))
  }

  claim every finding: Finding {
    result.tallies.has(finding) == any play returned run { has_finding(run, finding) }
  }

  // The seed that's given for a finding is the lowest that has it.
  claim every finding, tally in result.tallies { is_found_with(finding, tally.first_seed) }
  claim every finding, tally in result.tallies { is_absent_below(finding, tally.first_seed) }

  var summary = Summary { first_seed: settings.seed }
  for index in 0..runs {
    invariant every _, tally in summary.tallies { tally.first_seed < settings.seed + index }
    invariant every finding, tally in summary.tallies { is_found_with(finding, tally.first_seed) }
    invariant every finding, tally in summary.tallies { is_absent_below(finding, tally.first_seed) }
    invariant every finding: Finding {
      summary.tallies.has(finding) == any play returned run { has_finding(run, finding) }
    }

    summary.add(play(steps, Settings { ..settings, seed: settings.seed + u64(index) }))
  }

  summary
}

fn Summary.add(edit self, run: Simulation) {
  claim @first_seed == old @first_seed and @ticks == old @ticks + [run.now]
  claim @passed == old @passed + if has_passed(run) { 1 } else { 0 }
  claim every finding: Finding {
    if has_finding(run, finding) {
      @tallies.get(finding) is some(tally)
        and tally.runs == (old self).runs_with(finding) + 1
        and tally.first_seed == ((old @tallies).get(finding)?.first_seed else run.settings.seed)
    } else {
      @tallies.get(finding) == (old @tallies).get(finding)
    }
  }

  findings = Audit.of(run).findings(run)
  for finding in findings {
    invariant every each: Finding {
      if findings.has(each) and not _rest.has(each) {
        @tallies.get(each) is some(tally)
          and tally.runs == (old self).runs_with(each) + 1
          and tally.first_seed == ((old @tallies).get(each)?.first_seed else run.settings.seed)
      } else {
        @tallies.get(each) == (old @tallies).get(each)
      }
    }

    @tallies.get_or_insert(finding, Tally { runs: 0, first_seed: run.settings.seed }).runs += 1
  }

  if findings.is_empty() { @passed += 1 }
  @ticks.push(run.now)
  @has_many_liars = run.cluster.liars.size > 1
}
