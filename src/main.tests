// These tests run the real main on a simulated machine.
import server/scenarios { CommandResult, run_command }

const samples = embed "../scenarios/"

fn sample(name: Str) -> Text {
  (_, bytes) = samples.first_where(((file, _)) => file == name) else panic("there's no {name}")
  bytes.utf8_lossy()
}

fn with_tool(scene: fn()) {
  scenarios.run(main, autostart: false, files: [("in", "ann: close 1\n")], scene)
}

test "each scenario prints its report" with scenarios {
  name =
    each("two-stories", "bad-plan", "gap", "forger", "two-liars", "slow-network", "one-behaves")
  exit_code: u8 = if name == "two-liars" { 4 } else { 0 }
  with_tool(() => {
    expect run_command("", input: sample("{name}.txt"))
      == CommandResult { exit_code, stdout: sample("{name}.out") }
  })
}

test "each version of a view is shown once, and named by those who check it" with scenarios {
  name = each(
    "late-good-plan",
    "late-announcement",
    "late-bad-plan",
    "late-thin-evidence",
    "back-to-bad-plan",
    "two-plans",
    "lost-announcement",
  )
  with_tool(() => {
    expect run_command("", input: sample("{name}.txt"))
      == CommandResult { exit_code: 0, stdout: sample("{name}.out") }
  })
}

test "a reply that no honest replica has executed is unconfirmed, and not false" with scenarios {
  (name, options, exit_code) = each(
    ("unconfirmed", "--patience 30", u8(1)),
    ("four-liars", "", u8(1)),
    ("mixed-verdict", "--patience 15", u8(4)),
  )
  with_tool(() => {
    expect run_command(options, input: sample("{name}.txt"))
      == CommandResult { exit_code, stdout: sample("{name}.out") }
  })
}

test "a seed repeats its run, and another seed gives another" with scenarios {
  with_tool(() => {
    first = run_command("in --seed 5")
    expect first.stdout.contains("ann accepts \"there's no ticket 1\"")
    expect run_command("in --seed 5") == first and run_command("in --seed 6") != first
  })
}

test "a trace shows each phase, and what was lost" with scenarios {
  with_tool(() => {
    stdout = run_command("--trace", input: "delay 1 1\ndrop reply from r3\nann: close 1\n").stdout
    expect stdout.contains("    1    ann -> r0 request ann#1 close 1\n")
    expect stdout.contains(
      "    2    r0 -> r1 pre-prepare by r0, view 0, position 0: ann#1 close 1\n"
    )
    expect stdout.contains("    3    r1 -> r2 prepare by r1, view 0, position 0: ann#1 close 1\n")
    expect stdout.contains("    4    r2 -> r3 commit by r2, view 0, position 0: ann#1 close 1\n")
    expect stdout.contains("    4    r3 -> ann reply by r3: there's no ticket 1 (lost)\n")
  })
}

test "a run that gives up lists what's unanswered, and exits with 1" with scenarios {
  with_tool(() => {
    result = run_command("--patience 30", input: "cut ann\nann: close 1\n")
    expect result.exit_code == 1
    expect result.stdout.contains("   30  the simulator gives up waiting for progress\n")
    expect result.stdout.contains("UNANSWERED: ann#1 close 1\n")
  })
}

test "executing a request buys time for its answer" with scenarios {
  with_tool(() => {
    expect run_command("--patience 35", input: sample("patience.txt"))
      == CommandResult { exit_code: 0, stdout: sample("patience.out") }
  })
}

test "an empty script, or one with no honest replica, still gets a report" with scenarios {
  script = each("", "lie r0 skip\nlie r1 skip\nlie r2 skip\nlie r3 skip\n")
  with_tool(() => {
    result = run_command("-", input: script)
    expect result.exit_code == 0 and result.stdout.starts_with("Replicas\n")
  })
}

test "bad input exits with 2, and nothing is played" with scenarios {
  with_tool(() => {
    expect run_command("x")
      == CommandResult { exit_code: 2, stderr: "pbft: \"x\": no such file or folder\n" }
    expect run_command("", input: "ann: close 1\ncut\n") == CommandResult {
      exit_code: 2,
      stderr: "pbft: line 2: expected cut NODE, but found \"cut\"\n",
    }

    expect run_command("in --seed -1").exit_code == 2
  })
}

test "a script whose comment would hide a step is refused" with scenarios {
  (script, line_number) = each(
    ("# a note\rann: open A\r", 1),
    ("ann: open A\n# now r0 goes quiet\u{2028}lie r0 silent\nbo: open B\n", 2),
  )
  with_tool(() => {
    expect run_command("", input: script) == CommandResult {
      exit_code: 2,
      stderr: "pbft: line {line_number}: a line can't hold control characters\n",
    }
  })
}

test "an unmet expectation gets a line, the script goes on, and it exits with 5" with scenarios {
  script =
    "expect r1 executed 1\nann: open A\nsettle\nexpect r1 executed 1\nexpect r2 in view 1000\n"
  with_tool(() => {
    result = run_command("", input: "delay 2 2\n{script}")
    expect result.exit_code == 5
    expect result.stdout.lines().last_items(3) == [
      "UNMET: line 2, tick 0: r1 executed 1 (found: executed 0)",
      "UNMET: line 6, tick 10: r2 in view 1000 (found: in view 0)",
      "The honest replicas agree, and every accepted reply is true.",
    ]
  })
}

test "an expectation of a replica that lies later is refused" with scenarios {
  with_tool(() => {
    expect run_command("", input: "ann: open A\nexpect r1 in view 0\nlie r1 silent\n")
      == CommandResult {
        exit_code: 2,
        stderr: "pbft: line 2: r1 is a liar, so nothing can be expected of it\n",
      }
  })
}

test "expectations add their UNMET lines to the report, and excuse no false reply" with scenarios {
  (name, options, exit_code) = each(
    ("expected-catch", "", u8(0)),
    ("unmet", "", u8(5)),
    ("client-called-expect", "--patience 1200", u8(5)),
    ("expected-false-reply", "", u8(4)),
  )
  with_tool(() => {
    expect run_command(options, input: sample("{name}.txt"))
      == CommandResult { exit_code, stdout: sample("{name}.out") }
  })
}
