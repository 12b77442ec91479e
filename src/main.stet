// The command: reads a script, plays it, and prints the report.
import cli
import io
import system
import ./audit { Audit, Finding, has_finding, has_passed, has_unconfirmed, is_unharmed }
import ./authorship { is_made }
import ./cluster { Cluster, is_answered }
import ./report
import ./script
import ./simulation { Settings, Simulation, Step }
import ./summary { Runs, Summary, has_room_for }
import ./protocol { ReplicaId, Request }

// Plays a script of requests, lies and network faults on four PBFT replicas of a ticket tracker.
data Options {
  script: cli.FileOrDash?,  // the script, or else standard input
  seed: u64 = 1,            // decides the network's delays and losses
  patience: u32 = 10_000,   // give up after this many ticks without progress
  trace: Bool,              // also print every message
  runs: Runs?,              // play this many seeds in turn, and print only a summary
}
  where runs is none or not trace, "--runs can't be used with --trace",
    has_room_for(runs else 1, seed), "the last seed would be past 2^64 - 1"

Options is cli.Cli { script as "SCRIPT" }

table Exit    | code: u8 {
  served      | 0
  unfinished  | 1
  bad_input   | 2
  lost_output | 3
  harm_done   | 4
  unmet       | 5
}

// The codes are written out, so that a slip in the table above can't change them here too.
spec fn code_owed(run: Simulation) -> u8 {
  claim result is 0 | 1 | 4 | 5
  claim (result == 4) == (has_finding(run, :diverged) or has_finding(run, :fooled))
  claim (result == 0) == has_passed(run)
  claim result != 0 or has_only_true_answers(run.cluster)

  cluster = run.cluster
  if not is_unharmed(cluster) { return 4 }
  if not run.unmet.is_empty() { return 5 }
  is_served = every request: Request {
    if is_made(cluster.clients, request) { is_answered(cluster.answers, request) }
  }

  if is_served and not has_unconfirmed(cluster) { 0 } else { 1 }
}

// Some run that was played is owed this code, and none is owed a graver one.
spec fn is_owed(code: u8) -> Bool {
  (any simulation.play returned run { code_owed(run) == code })
    and every simulation.play returned run { gravity(code_owed(run)) <= gravity(code) }
}

spec fn gravity(code: u8) -> Int {
  match code {
    4 => 3
    5 => 2
    1 => 1
    else => 0
  }
}

// An honest replica has each accepted reply, and none has another. This is kept apart from the
// audit's terms, so that a slip in those can't make it true.
spec fn has_only_true_answers(cluster: Cluster) -> Bool {
  every answer in cluster.answers {
    (any id: ReplicaId {
      not cluster.liars.has(id)
        and cluster.replicas[Int(id)].service.state.outcomes.get(answer.request) == answer.outcome
    })
      and every id: ReplicaId {
        if cluster.replicas[Int(id)].service.state.outcomes.get(answer.request) is some(outcome) {
          cluster.liars.has(id) or outcome == answer.outcome
        }
      }
  }
}

fn main() -> u8 {
  // A script that can be read is parsed whole, and one with no mistake is played and reported.
  claim cli.read called
  claim after cli.read(_) returned _ { io.reader_or_stdin called }
  claim after io.reader_or_stdin(_) returned _ { io.Reader.read_all called }
  claim after io.Reader.read_all returned input { input.utf8() is none or script.parse called }
  claim before script.parse(parsed) {
    last io.Reader.read_all returned input and parsed.bytes == input
  }

  claim before simulation.play(played, _) { last script.parse returned parsed and played == parsed }
  claim after script.parse(_) returned _ {
    simulation.play called and (report.render called or report.render_summary called)
  }

  // The options say which seeds are played, with what patience, and whether that's summed up.
  claim before simulation.play(_, settings) {
    last cli.read<Options> returned options
      and settings.seed == options.seed + simulation.play.calls.size
      and settings.patience == options.patience
  }

  claim every cli.read<Options> returned options {
    result == 2 or simulation.play.calls.size == (options.runs else 1)
  }

  claim before report.render(_, _) {
    last cli.read<Options> returned options and options.runs is none
  }

  claim before report.render_summary(shown) {
    last cli.read<Options> returned options
      and options.runs is not none
      and last Summary.of returned summary
      and identical(summary, shown)
  }

  // Unless the report was lost, the exit code says how the runs really ended.
  claim result == 2 or result == 3 or is_owed(result)
  claim every simulation.play returned run { result != 0 or run.unmet.is_empty() }
  claim every simulation.play returned run { result != 0 or has_only_true_answers(run.cluster) }
  claim (result == 2) == (simulation.play never called)
  claim (result == 3) == (io.with_stdout failed _)

  // The report's verdict comes from a true audit, and all of the report is printed.
  claim before report.render(run, audit) {
    last simulation.play returned played
      and identical(played, run)
      and audit.is_safe() == is_unharmed(run.cluster)
      and audit.unconfirmed.is_empty() == not has_unconfirmed(run.cluster)
  }

  claim every report.render returned rendered { result == 3 or io.printed() == rendered.bytes }
  claim every report.render_summary returned rendered {
    result == 3 or io.printed() == rendered.bytes
  }

  options = cli.read<Options>("pbft") catch e { return cli.report(e) }
  bytes = io.reader_or_stdin(options.script?.path()).read_all() catch e {
    return stop(:bad_input, "{e}")
  }

  text = bytes.utf8() else return stop(:bad_input, "the script isn't UTF-8")
  steps = script.parse(text) catch e {
    return stop(:bad_input, "line {e.line_number}: {e.message}")
  }

  settings = Settings { seed: options.seed, patience: options.patience, is_traced: options.trace }
  if options.runs is some(runs) { return summarize(steps, settings, runs) }

  // A run that main holds to the end needn't be freed, which saves about a twentieth of the time.
  run = simulation.play(steps, settings)
  report_on(run)
}

fn report_on(run: Simulation) -> u8 {
  claim result == 3 or result == code_owed(run)

  audit = Audit.of(run)
  findings = audit.findings(run).keys()
  prove if run.unmet.first() is some(miss) { findings.has(:unmet(miss.expectation.line_number)) }
  prove every finding: Finding { findings.has(finding) == has_finding(run, finding) }
  prove findings.is_empty() == has_passed(run)
  prove findings.any(finding => finding is :unmet(_)) == not run.unmet.is_empty()
  prove exit_for(findings).code == code_owed(run)
  finish(report.render(run, audit), findings)
}

fn summarize(steps: [Step], settings: Settings, runs: Runs) -> u8 {
  claim result != 2 and simulation.play.calls.size == runs
  claim result == 3 or is_owed(result)

  summary = Summary.of(steps, settings, runs)
  findings = summary.tallies.keys()
  spec code = exit_for(findings).code
  prove every simulation.play returned run {
    every finding: Finding { not has_finding(run, finding) or findings.has(finding) }
  }

  prove every simulation.play returned run {
    if run.unmet.first() is some(miss) { has_finding(run, :unmet(miss.expectation.line_number)) }
  }

  prove every simulation.play returned run { gravity(code) >= gravity(code_owed(run)) }
  prove every finding in findings {
    any simulation.play returned run { has_finding(run, finding) }
  }

  // Whichever code it is, some run is owed it. With no finding, any run will do.
  prove if code == 0 {
    any simulation.play returned run { code == code_owed(run) }
  }

  prove if code == 4 {
    any simulation.play returned run { code == code_owed(run) }
  }

  prove if code == 5 {
    any simulation.play returned run { not run.unmet.is_empty() }
  }

  // That run did no harm, or the code would be 4.
  prove if code == 5 {
    any simulation.play returned run { code == code_owed(run) }
  }

  prove if findings.first() is some(finding) {
    any simulation.play returned run { has_finding(run, finding) and not has_passed(run) }
  }

  // That run has nothing graver, since none has.
  prove if code == 1 {
    any simulation.play returned run { code == code_owed(run) }
  }

  finish(report.render_summary(summary), findings)
}

fn finish(output: Str, findings: [Finding]) -> u8 {
  claim (result == 3) == (io.with_stdout failed _)
  claim result == 3 or (io.printed() == output.bytes and result == exit_for(findings).code)

  io.with_stdout(print => print(output)) catch e {
    return stop(:lost_output, "the report is incomplete: {e}")
  }

  exit_for(findings).code
}

fn exit_for(findings: [Finding]) -> Exit {
  if findings.has(:diverged) or findings.has(:fooled) { return :harm_done }
  if findings.any(finding => finding is :unmet(_)) { return :unmet }
  if findings.is_empty() { :served } else { :unfinished }
}

fn stop(exit: Exit, message: Str) -> u8 {
  io.report(exit.code, "pbft: {system.unquoted_line(message)}")
}
