// These tests run the real main on a simulated machine.
import random
import server/scenarios { CommandResult, run_command }

const samples = embed "../scenarios/"

fn sample(name: Str) -> Text {
  (_, bytes) = samples.first_where(((file, _)) => file == name) else panic("there's no {name}")
  bytes.utf8_lossy()
}

fn with_tool(scene: fn()) {
  scenarios.run(main, autostart: false, files: [("in", "ann: close 1\n")], scene)
}

// A sample gives its options and its exit code in comments, as in "# Exit code: 4".
fn stated_in(script: Str, label: Str) -> Str? {
  script.lines().filter_map(line => line.strip_prefix("# {label}: ")).first()
}

test "each sample prints the report beside it" with scenarios {
  name = each(samples.filter_map(((file, _)) => file.strip_suffix(".txt")))
  script = sample("{name}.txt")
  exit_code = (stated_in(script, "Exit code") else "0").to_int() else panic("it's a number")
  with_tool(() => {
    expect run_command(stated_in(script, "Options") else "", input: script)
      == CommandResult { exit_code: u8(exit_code), stdout: sample("{name}.out") }
  })
}

test "each report has a script beside it, which begins by saying what it shows" {
  (file, _) = each(samples)
  heading = sample("{file.trim_suffix(".out").trim_suffix(".txt")}.txt").lines()[0]
  expect heading.starts_with("# ") and heading.ends_with(".")
}

const readme: Str = embed "../README.md"

test "README.md shows its samples whole" {
  file = each("first.txt", "first.out", "two-liars-many-seeds.out")
  indented = sample(file).lines().map(line => if line.is_empty() { "" } else { "    {line}" })
  expect readme.contains("\n\n{indented.join("\n")}\n\n")
}

test "a seed repeats its run, and another seed gives another" with scenarios {
  with_tool(() => {
    first = run_command("in --seed 5")
    expect first.stdout.contains("ann accepts \"there's no ticket 1\"")
    expect run_command("in --seed 5") == first and run_command("in --seed 6") != first
  })
}

test "a trace shows each phase, and what was lost" with scenarios {
  with_tool(() => {
    stdout = run_command("--trace", input: "delay 1 1\ndrop reply from r3\nann: close 1\n").stdout
    expect stdout.contains("    1    ann -> r0 request ann#1 close 1\n")
    expect stdout.contains(
      "    2    r0 -> r1 pre-prepare by r0, view 0, position 0: ann#1 close 1\n"
    )
    expect stdout.contains("    3    r1 -> r2 prepare by r1, view 0, position 0: ann#1 close 1\n")
    expect stdout.contains("    4    r2 -> r3 commit by r2, view 0, position 0: ann#1 close 1\n")
    expect stdout.contains("    4    r3 -> ann reply by r3: there's no ticket 1 (lost)\n")
  })
}

test "a run that gives up lists what's unanswered, and exits with 1" with scenarios {
  with_tool(() => {
    result = run_command("--patience 30", input: "cut ann\nann: close 1\n")
    expect result.exit_code == 1
    expect result.stdout.contains("   30  the simulator gives up waiting for progress\n")
    expect result.stdout.contains("UNANSWERED: ann#1 close 1\n")
  })
}

test "an empty script, or one with no honest replica, still gets a report" with scenarios {
  script = each("", "lie r0 skip\nlie r1 skip\nlie r2 skip\nlie r3 skip\n")
  with_tool(() => {
    result = run_command("-", input: script)
    expect result.exit_code == 0 and result.stdout.starts_with("Replicas\n")
  })
}

test "bad input exits with 2, and nothing is played" with scenarios {
  with_tool(() => {
    expect run_command("x")
      == CommandResult { exit_code: 2, stderr: "pbft: \"x\": no such file or folder\n" }
    expect run_command("", input: "ann: close 1\ncut\n") == CommandResult {
      exit_code: 2,
      stderr: "pbft: line 2: expected cut NODE, but found \"cut\"\n",
    }

    expect run_command("in --seed -1").exit_code == 2
  })
}

test "a script whose comment would hide a step is refused" with scenarios {
  (script, line_number, named) = each(
    ("# a note\rann: open A\r", 1, ""),
    ("ann: open A\n# now r0 goes quiet\u{2028}lie r0 silent\nbo: open B\n", 2, ", such as U+2028"),
    ("ann: open Login\u{a0}fails\u{202e}\n", 1, ", such as U+202E"),
  )
  with_tool(() => {
    expect run_command("", input: script) == CommandResult {
      exit_code: 2,
      stderr: "pbft: line {line_number}: a line can't hold control characters{named}\n",
    }
  })
}

test "a line with an invisible character is refused, and the character is named" with scenarios {
  (script, line_number, code) = each(
    ("ann: open Login fails\nsettle\n\u{feff}#bo: close 1\n", 3, "FEFF"),
    ("ann: open Login fails\nsettle\n\u{a0}\u{a0}#bo: close 1\n", 3, "00A0"),
    ("ann: open Login fails\n\u{feff}ann: close 1\n", 2, "FEFF"),
    ("ann: open Login fails\nann: assign 1 bo\u{200b}\n", 2, "200B"),
    ("cut bo\n\u{feff}bo: close 1\n", 2, "FEFF"),
    ("\u{feff}\u{feff}#bo: close 1\n", 1, "FEFF"),
  )
  with_tool(() => {
    expect run_command("", input: script) == CommandResult {
      exit_code: 2,
      stderr: "pbft: line {line_number}: a line can't hold invisible characters, such as U+{code}\n",
    }
  })
}

test "a title or a comment may hold invisible characters" with scenarios {
  title = "10\u{a0}kB from \u{1f469}\u{200d}\u{1f4bb}"
  script = "\u{feff}# a\u{a0}note\u{200b}: close 1\nZoë: open {title}\n"
  with_tool(() => {
    plain = run_command("", input: "ann: open TITLE\n").stdout
    expect run_command("", input: script)
      == CommandResult { exit_code: 0, stdout: plain.replace("ann", "Zoë").replace("TITLE", title) }
  })
}

test "an unmet expectation gets a line, the script goes on, and it exits with 5" with scenarios {
  script =
    "expect r1 executed 1\nann: open A\nsettle\nexpect r1 executed 1\nexpect r2 in view 1000\n"
  with_tool(() => {
    result = run_command("", input: "delay 2 2\n{script}")
    expect result.exit_code == 5
    expect result.stdout.lines().last_items(3) == [
      "UNMET: line 2, tick 0: r1 executed 1 (found: executed 0)",
      "UNMET: line 6, tick 10: r2 in view 1000 (found: in view 0)",
      "The honest replicas agree, and every accepted reply is true.",
    ]
  })
}

test "an expectation of a replica that lies later is refused" with scenarios {
  with_tool(() => {
    expect run_command("", input: "ann: open A\nexpect r1 in view 0\nlie r1 silent\n")
      == CommandResult {
        exit_code: 2,
        stderr: "pbft: line 2: r1 is a liar, so nothing can be expected of it\n",
      }
  })
}

test "a restart of anything but one replica is refused" with scenarios {
  (script, complaint) = each(
    ("ann: open Login fails\nrestart ann\n", `line 2: expected r0, r1, r2 or r3, but found "ann"`),
    ("restart r1 r2\n", `line 1: expected restart REPLICA, but found "restart r1 r2"`),
  )
  with_tool(() => {
    expect run_command("", input: script)
      == CommandResult { exit_code: 2, stderr: "pbft: {complaint}\n" }
  })
}

fn pick(edit rng: random.Rng, choices: [Str]) -> Text { choices[rng.below(choices.size)] }

// r0 and r1 may lie, so only r2 and r3 are asked about.
fn random_line(edit rng: random.Rng) -> Text {
  client = pick(edit rng, ["ann", "bo"])
  id = pick(edit rng, ["r2", "r3"])
  number = rng.below(3)
  match rng.below(13) {
    0 => "{client}: {pick(edit rng, ["open A", "close 1", "assign 1 ops:cy"])}"
    1 => "lie r{number % 2} {pick(edit rng, ["equivocate to r3", "bad-plan to r3", "false-reply"])}"
    2 => pick(edit rng, ["drop commit", "drop new-view to r2", "cut r0", "heal", "heal"])
    3..=6 => "wait {rng.below(35)}"
    7 => "expect {client}#1 {pick(edit rng, ["opened ticket 1", "opened ticket 2", "opened ticket 101"])}"
    8 => "expect {id} {pick(edit rng, ["in view", "waiting for view"])} {number}"
    9 => "expect {id} executed {number}"
    10 => "expect {id} caught r{number % 2}"
    11 => "restart r{rng.below(4)}"
    else => "expect {id} rejected view {number}"
  }
}

fn random_script(seed: u64) -> List<Text> {
  var rng = random.new(seed)
  lies = rng.sample(["lie r0 equivocate to r3", "lie r1 bad-plan"], rng.below(3))
  lies.map(lie => Text(lie))
    + ["ann: open A", "bo: open B"]
    + List.filled_by(24, _ => random_line(edit rng))
}

fn without(lines: [Text], prefix: Str) -> Text {
  lines.filter(line => not line.starts_with(prefix)).join("\n")
}

// Returns what's between two phrases, on the first line that has both.
fn between(lines: [Str], before: Str, after: Str) -> Text? {
  line = try lines.first_where(each => each.contains(before) and each.contains(after))
  (try line.cut_text(before).1).cut_text(after).0
}

// Reads what an expectation finds off the report of a run that stops where it stands. If it's met,
// that's its own words.
fn shown_in(printed: Str, subject: Str, wanted: Str) -> Text {
  lines = printed.lines()
  if subject.contains("#") {
    answers = lines.filter(line => line.contains(", for {subject} "))
    return between(answers, "accepts \"", "\" from") else "no answer"
  }

  state = between(lines, "  {subject}  ", " position") else panic("every replica is listed")
  (standing, some(executed)) = state.cut_text(", ") else panic("its line has both parts")
  phrases: List<Text> = match wanted.words().list() {
    ["caught", culprit] => ["catches {culprit} "]
    ["rejected", _, view] => ["rejects view {view}:", "rejects view {view} ("]
    ["executed", _] => return executed
    else => return standing
  }

  if phrases.any(phrase => printed.contains("{subject} {phrase}")) { wanted } else { "not yet" }
}

test "an expectation is unmet just when a run that stopped there would report something else" (
  seed: u64,
) with scenarios {
  set_time_limit(120s)
  lines = random_script(seed)
  options = "--seed {seed} --patience 0"
  with_tool(() => {
    var unmet = List<Text>()
    for index, line in lines {
      words = line.strip_prefix("expect ") else continue
      (subject, some(wanted)) = words.cut(' ') else panic("it has several words")
      printed = run_command(options, input: without(lines[..index], "expect")).stdout
      found = shown_in(printed, subject, wanted)
      tick = lines[..index].sum(each => each.trim_prefix("wait ").to_int() else 0)
      if found != wanted {
        unmet.push("UNMET: line {index + 1}, tick {tick}: {words} (found: {found})")
      }
    }

    stdout = run_command(options, input: lines.join("\n")).stdout
    expect stdout.lines().filter(line => line.starts_with("UNMET")).join("\n") == unmet.join("\n")
  })
}

test "expectations only watch" (seed: u64, ends_by_settling: Bool) with scenarios {
  set_time_limit(120s)
  ending: List<Text> = if ends_by_settling { ["settle", "expect r2 in view 1"] } else { [] }
  lines = random_script(seed) + ending
  options = "--seed {seed} --patience 20 --trace"
  with_tool(() => {
    plain = run_command(options, input: without(lines, "expect"))
    watched = run_command(options, input: lines.join("\n"))
    expect without(watched.stdout.lines().map(line => Text(line)), "UNMET") + "\n" == plain.stdout
    is_unmet = watched.stdout.contains("UNMET") and plain.exit_code != 4
    expect watched.exit_code == if is_unmet { 5 } else { plain.exit_code }
  })
}

test "a trace has a line for each message that's counted, and changes nothing else" (seed: u64)
    with scenarios {
  set_time_limit(120s)
  network =
    each("delay 1 3", "delay 1 40\nloss 20", "delay 900 900", "lie r1 forge\nlie r1 deaf to bo")
  input = "{network}\n{random_script(seed).join("\n")}"
  options = "--seed {seed} --patience {seed % 20}"
  with_tool(() => {
    (plain, traced) =
      (run_command(options, input: input), run_command("{options} --trace", input: input))
    lines = traced.stdout.lines()
    messages = lines.filter(line => line.contains(" -> "))
    lost = messages.count(line => line.ends_with(" (lost)"))
    expect plain.stdout.contains(
      ", {messages.size.with_commas()} messages ({lost.with_commas()} lost, "
    )

    // With no events, only the trace has a timeline.
    rest = lines.filter(line => not line.contains(" -> ")).join("\n") + "\n"
    expect rest.trim_prefix(" tick\n\n") == plain.stdout and traced.exit_code == plain.exit_code
  })
}

test "one run gets a summary too, with no commas, even on the last seed" with scenarios {
  seed = u64.max_value()
  with_tool(() => {
    expect run_command("--seed {seed} --runs 1", input: "wait 1234\n") == CommandResult {
      exit_code: 0,
      stdout: "Seeds {seed} to {seed}\nTicks: least 1234, median 1234, most 1234 (seed {seed})\n"
        + "Passed: 1 of 1\n",
    }
  })
}

test "a bad number of runs, a seed past the last, or runs with a trace is refused" with scenarios {
  options = each(
    "--runs 0",
    "--runs -1",
    "--runs 1000001",
    "--runs many",
    "--runs 1 --trace",
    "--seed 18446744073709551615 --runs 2",
    "--seed 18446744073708551617 --runs 1000000",
  )
  with_tool(() => {
    result = run_command(options, input: "ann: open A\n")
    expect result.exit_code == 2 and result.stdout == "" and result.stderr != ""
  })
}

// Works out a summary from the reports of its seeds, each played alone.
fn summary_from(first: Int, alone: [CommandResult]) -> CommandResult {
  runs = alone.size
  ticks = alone.map(run => {
    counts =
      run.stdout.lines().first_where(line => line.ends_with(" forged)")) else panic("it's counted")
    counts.cut(' ').0.replace(",", "").to_int() else panic("ticks come first")
  })

  median = ticks.filter(each => 2 * ticks.count(other => other <= each) >= runs).min() else -1
  (least, most) = (ticks.min() else -1, ticks.max() else -1)
  var stdout = "Seeds {first} to {first + runs - 1}\n"
    + "Ticks: least {least}, median {median}, most {most} (seed {first + (ticks.find(most) else -1)})\n"
  warning = "There's more than one liar, so nothing is promised.\n"
  if alone[0].stdout.contains(warning) { stdout += warning }

  harms = ["DIVERGED", "FOOLED", "UNCONFIRMED", "UNANSWERED"].map(word => (Text(word), Text(word)))
  for (label, sign) in harms + List.filled_by(40, n => ("UNMET line {n}", "UNMET: line {n},")) {
    at = alone.find_where(run => run.stdout.contains(sign)) else continue
    count = alone.count(run => run.stdout.contains(sign))
    stdout += "{label}: {count} of {runs}, first with seed {first + at}\n"
  }

  stdout += "Passed: {alone.count(run => run.exit_code == 0)} of {runs}\n"
  codes: List<u8> = [4, 5, 1, 0]
  exit_code = codes.first_where(code => alone.any(run => run.exit_code == code)) else 2
  CommandResult { exit_code, stdout }
}

fn check_summary(input: Str, patience: Int, first: Int, runs: Int) {
  alone = List.filled_by(
    runs,
    at => run_command("--seed {first + at} --patience {patience}", input: input),
  )
  expect run_command("--seed {first} --patience {patience} --runs {runs}", input: input)
    == summary_from(first, alone)
}

test "a summary counts just what each of its seeds gives alone" (seed: u32) with scenarios {
  set_time_limit(120s)
  lines = random_script(seed)
  input = if seed % 2 == 0 { lines.join("\n") } else { without(lines, "expect") }
  with_tool(() => check_summary(input, seed % 25, seed, 1 + seed % 7))
}

// In some of these windows, the runs end with different codes.
test "a summary exits with the first of 4, 5, 1 and 0 that any run has" with scenarios {
  (input, patience) = each(
    (sample("two-liars-many-seeds.txt"), 200),
    ("delay 1 9\nann: open A\nbo: open B\nwait 15\nexpect r0 executed 0\n", 0),
    ("delay 1 5\nann: open A\n", 11),
  )
  with_tool(() => {
    for first in 60..70 { check_summary(input, patience, first, 3) }

    // With two liars, seed 21 has an unconfirmed reply, and seed 99 a false one.
    for first in [20, 98] { check_summary(input, patience, first, 3) }
  })
}
