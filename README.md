# Four Replicas, One Liar

This is a ticket tracker that four servers replicate by the PBFT protocol, and a simulator that tries
to break it. It's for engineers who want to see how the tracker stays correct when one server lies.
You script the requests, the lies, the restarts and the network's faults. The command prints the
replies that clients accepted, and how a primary that failed was replaced.

## Running a script

This is scenarios/first.txt:

    # The primary, r0, tells r3 another story than it tells r1 and r2.
    lie r0 equivocate to r3
    ann: open Login fails

Build the program, and play the script:

    stet build
    tmp/main scenarios/first.txt

It prints this report:

     tick
        7  r1 catches r0 telling two stories about position 0
             ann#1 open Login fails
             no-op
        7  r1 leaves for view 1: the primary told two stories
        7  r2 catches r0 telling two stories about position 0
             ann#1 open Login fails
             no-op
        7  r2 leaves for view 1: the primary told two stories
        9  r3 leaves for view 1: others have left
       10  r1 announces view 1, on evidence from r0, r1, r2
             position 0: ann#1 open Login fails
               prepared in view 0, as shown by r0, r1, r2
       10  r1 checks the plan and enters view 1
       11  ann accepts "opened ticket 1" from r2 and r1, for ann#1 open Login fails
       11  r3 checks the plan and enters view 1
       12  r2 checks the plan and enters view 1

    Replicas
      r0  liar
      r1  in view 1, executed 1 position
      r2  in view 1, executed 1 position
      r3  in view 1, executed 1 position

    Log at r1
      0  ann#1 open Login fails

    Tickets at r1
      1  Login fails (open, unassigned)

    13 ticks, 121 messages (0 lost, 0 forged)
    The honest replicas agree, and every accepted reply is true.

The primary proposes which request goes at each position of the log. Here r1 and r2 catch it proposing
two things for one position, so the replicas move to view 1, where r1 is the primary. They bring their
votes as evidence, and each checks that r1's plan for the log follows from it. The client, ann,
accepts an answer once two replicas give the same one.

Each script in scenarios/ has its report beside it, and comments that say what it shows. If it needs
options or doesn't exit with 0, its `# Options:` and `# Exit code:` lines say so. The scripts in
scenarios/regressions/ only pin old bugs and corner cases.

## What's proved

The proofs hold for any messages, delivered in any order, and not just for the scripted lies. They're
about steps that finish, so they don't rule out a panic or a stall. `stet prove` checks them.

**With at most one liar,** through any number of view changes and restarts:
- Honest replicas never execute different requests at the same position (`replicas_agree`). The
  argument is in src/agreement.stet, and starts from the fact that any two quorums of three share an
  honest replica (`quorums_overlap`).
- Every accepted reply is true: an honest replica has that outcome, and none has another
  (`answers_are_true`).
- A replica that's handed a valid new view by its primary enters it and backs all of its plan, unless
  it has entered or passed that view already (`Cluster.deliver`).

**However many replicas lie:**
- A client accepts a reply only when two distinct replicas match on it (`Client.receive`).
- A message is refused, and changes nothing, if it forges an honest replica's signature or carries an
  invented request, even in evidence or a plan (`Cluster.deliver`). A liar's reply may name an invented
  request, but no client accepts that. Clients ask only for what the script says (`play`), and no other
  request is executed (`no_request_is_invented`). No scripted lie changes who a message is from.
- A new view is rejected unless its plan follows from well-formed evidence of three replicas
  (`NewView.verify`), and no honest replica votes against the plan. An invalid new view makes a replica
  move on if it was waiting for that view, and never makes it leave one that it has entered. A replica
  says that it entered or rejected a new view only if it did (`Replica.on_new_view`).
- Any new view that an honest replica sends on receiving a message is valid (`Replica.receive`). When a
  primary proposes its backlog, it gives no new position to a request that has one in that view,
  counting the plan (`Replica.propose`).
- While a replica's timers run, each tick counts, and makes it leave its view just when one of them
  runs out (`Replica.tick`).
- No replica takes back a vote or anything that it has executed. A restart takes no time, sends nothing,
  and changes no view, log, ticket or answer. It leaves the replica with no request to wait for, and
  with its timers at zero (`Simulation.perform`).
- A request takes effect only the first time that a replica executes it. An open adds one ticket. An
  assign or a close changes only its own ticket, and is refused just when that's missing or closed. No
  ticket is lost, and a closed one never changes (src/tracker.stet, src/service.stet).

**Of the simulator and its verdict:**
- The steps that the parser returns are played in order, and a lie stays in force until its own replica
  behaves.
- The audit finds the earliest divergence, and just the replies that are false or unconfirmed and the
  requests that are unanswered (`Audit.of`). Unless output is lost, the whole report is printed, and the
  exit code of a script that's played is as the table below says (`main`).
- The report ends with "The honest replicas agree, and every accepted reply is true." just when there's
  no divergence, and no reply is false or unconfirmed.
- A version number always means the same evidence and plan (src/versions.stet), and a plan that passes
  the check has no position that counts as against the evidence (`entered_plans_are_unmarked`).
- Expectations change nothing in a run but its list of unmet ones (`expectations_only_watch`). Each is
  judged where it stands. It's judged met only if the replica's state or the timeline shows it, and
  unmet only if they don't, or the client accepted another outcome (`judge`).
- `--runs` plays each of its seeds afresh. It counts just the passes and findings that those runs have,
  and finds the lowest seed for each finding (`Summary.of`).

## What's only tested

`stet test --scripts` runs the tests, many of which play random scripts against a plain model.

- The tests check that things get done. With at most one liar, each request is made once and is
  answered when the network heals, and a replica that lags or restarts catches up. That covers which
  messages are sent, when the timers run, what a restart forgets, and when a run settles or gives up.
- They check that a primary that tells two stories is caught, when the network drops nothing. If the
  votes that would expose it are lost, it may go uncaught.
- They check that a liar that makes up its own messages can't crash a replica, and that no liar can pass
  on a request or a signature that never reached it.
- They check how scripts are read, what the network and each lie do to messages, and which events reach
  the timeline. They also check the rest of what reports, traces and summaries print, and that every
  script in scenarios/ gives the report beside it.
- They check that resending and restarting stay cheap after a long log, even for a replica that lags.

Two more rules are checked on every run. The program panics if an honest node's message is refused as
forged, or if an honest replica checks a new view that hasn't been announced.

## Limits

- Nothing is promised of a script with two or more liars, and its report says so. A replica that any
  `lie` line names is a liar for the whole run, so two that take turns are two liars.
- Signatures are simulated, by asking the node that's named whether it signed.
- Everything is kept in memory, so 100,000 requests take about 6 seconds and 1.2 GB. Time grows with the
  square of the number of clients, and 8,000 take about 3 seconds.
- There are no checkpoints, so a plan starts from the first position. Each view change takes time in
  proportion to the log, and so does each new view that a liar resends.
- A stall after a long log fills the memory. After 10,000 requests and `settle`, `drop commit` and one
  more request take 2 GB.
- From view 250 on, a timeout outlasts the default patience, so a healed run can end UNANSWERED. A larger
  `--patience` answers it. A very slow network needs one too.
- A long queue may unseat an honest primary, as 100 clients can under `delay 5 20`. So "a request is
  being passed over" is a suspicion, and no proof of a lie.
- `--runs` takes up to 1,000,000 seeds, and the last can't be past 2^64 − 1. It keeps one run in memory
  at a time, and a million runs of one request take about 30 seconds.

## Reference

### Options

The command is `tmp/main [OPTIONS] [SCRIPT]`. With no SCRIPT, or with `-`, it reads standard input.

| Option | What it does |
|-|-|
| `--seed N` | It picks the network's delays and losses, and the same seed gives the same run. The default is 1. |
| `--patience N` | Settling gives up after this many ticks without progress. The default is 10,000. Progress is a client accepting a reply, or an honest replica executing a request that's new to it. |
| `--trace` | Each message between two nodes gets a line when it arrives or is `(lost)`. Any that are `(on its way)` when the run ends come last, in the order sent, with the last tick. |
| `--runs N` | It plays N consecutive seeds, starting from `--seed`, and prints only a summary. It can't be used with `--trace`. |

### Exit codes

| Exit code | Meaning |
|-|-|
| 0 | Every request was answered, the honest replicas agree, every accepted reply is true, and every expectation was met. |
| 1 | A request is UNANSWERED or a reply is UNCONFIRMED, and nothing is DIVERGED, FOOLED or UNMET. |
| 2 | The input is bad. |
| 3 | Output was lost, whatever happened in the run. |
| 4 | Honest replicas DIVERGED, or a client was FOOLED. |
| 5 | An expectation is UNMET, and nothing is DIVERGED or FOOLED. |

Under `--runs`, the code is the first of 4, 5, 1 and 0 that any run has, unless output is lost.

An accepted reply is FOOLED if, when the run ends, an honest replica has another outcome for that
request. It's UNCONFIRMED if no honest replica has executed the request, so it may be right or wrong.
The report lists any divergence, then the FOOLED and the UNCONFIRMED replies, each in the order accepted,
then the UNANSWERED requests and the UNMET expectations. The line that says that the replicas agree can
follow those last two, so go by the exit code to tell whether a run passed.

### Scripts

A script has one step on each line, and a line that starts with `#` is a comment. The replicas are
`r0` to `r3`, and they take turns as primary, from `r0` in view 0. A NODE is a replica or a client.
Time only passes in `wait` and `settle`, and every script ends by settling.

| Step | What it does |
|-|-|
| `ann: open TITLE`, `ann: assign 1 bo`, `ann: close 1` | A client makes a request, once its earlier ones are answered. |
| `lie REPLICA LIE [to NODE...]` | The replica starts this lie, to those nodes or to everyone. Lies add up, in any order. |
| `behave REPLICA` | It stops lying. Any other liar goes on. |
| `restart REPLICA` | It stops and starts again at once, and loses its work in progress. |
| `drop KIND [from NODE...] [to NODE...]` | The network drops these messages. KIND is `all`, `request`, `pre-prepare`, `prepare`, `commit`, `view-change`, `new-view`, `reply` or `status`. |
| `cut NODE` | It drops all that goes to or from the node. |
| `loss PERCENT` | It loses messages at random. |
| `heal` | It stops dropping and losing messages. |
| `delay LEAST MOST` | Messages take this many ticks, which is 1 to 3 at first. |
| `wait TICKS` | Time passes. |
| `settle` | Time passes until every request is answered, an honest replica has executed them all, the honest replicas are level, and no view change is under way. |
| `expect ...` | It checks an expectation. |

A fault drops only what's sent while it's in force, so a message that's already on its way arrives.

| Lie | What the liar does |
|-|-|
| `equivocate` | Votes for its other story. It needs `to`, to say who hears that story. |
| `silent` | Sends nothing. |
| `deaf` | Ignores what it's sent. As primary, `deaf to ann` censors ann. |
| `skip` | As primary, proposes each request one position too far on. |
| `false-reply` | Tells clients the wrong outcome, twice. |
| `false-alarm` | Keeps calling for a new view. |
| `hide-evidence` | Says in a view change that it has prepared nothing. |
| `thin-evidence` | As new primary, counts one replica's evidence three times. |
| `bad-plan` | As new primary, blanks the plan's last request, or pads a plan that has none. |
| `forge` | Signs votes, replies and certificates in the others' names. The simulator refuses them. |

For each vote, the other story in `equivocate` and `forge` is the newest request that the liar has
itself received from a client, other than the true one, or else a no-op. A repeat isn't new, and a
request that it ignores as `deaf` doesn't count. One from before its `lie` line or a restart does.

Lines end at LF or CR LF, and may have tabs, and blank space around them. One byte order mark at the
script's start is skipped. Inside a step or a comment, any other control character is refused, and so are
Unicode's line and paragraph separators and its direction marks. Outside a title or a comment's text,
invisible characters are refused too, which means white space and default-ignorable characters beyond
ASCII. Names that merely look alike stay different.

### Timeouts and restarts

A replica leaves view v if it has a request to wait for and has executed nothing for 40 × (v + 1) ticks.
It also leaves if its oldest request has waited that long, plus a tick for each request in its backlog.

A replica that restarts forgets its backlog, and the others' proposals and votes for positions that it
hasn't executed. It picks these up again as they're resent. Its timeouts count from zero, but its status
still goes out on every tenth tick. It keeps everything else, including its own votes and certificates,
since it could otherwise contradict itself. Messages on their way still arrive, and faults and lies stay
in force. Any replica may restart, any number of times, and that doesn't make it a liar.

### Expectations

| Step | It's met if, at that moment |
|-|-|
| `expect ann#2 OUTCOME` | ann has accepted that outcome for her second request. |
| `expect r2 in view 1`, `expect r2 waiting for view 1` | The report's list of replicas would say so. |
| `expect r2 executed 3` | r2 has executed exactly three positions, no-ops included. |
| `expect r2 caught r0` | r2 has ever caught r0 telling two stories. |
| `expect r2 rejected view 1` | r2 has ever rejected any version of view 1. |

OUTCOME is worded as in the report, without quotes: `opened ticket 1`, `assigned ticket 1 to bo`,
`closed ticket 1`, `there's no ticket 1` or `ticket 1 is already closed`. An earlier line has to make
the request. Expecting a false reply doesn't excuse it.

An expectation is judged where it stands, and takes no time, so put a `settle` before one that's about
how things end. An expectation of a liar is refused. Met or not, the script goes on, and each unmet one
gets a line, in script order:

    UNMET: line 5, tick 11: r2 in view 1 (found: in view 0)

### Versions of a view

A liar may announce one view with different evidence or plans, as in scenarios/two-plans.txt. The report
prints each version once, when it's first sent to another replica, even if the network loses it. Versions
count from 1 in the order sent, and a broadcast goes from r0 to r3. A later one is written as in
`view 1 (version 2)`, and a line with no number always means version 1.

### Summaries

`tmp/main scenarios/two-liars-many-seeds.txt --patience 200 --runs 100` prints this:

    Seeds 1 to 100
    Ticks: least 12, median 20, most 228 (seed 21)
    There's more than one liar, so nothing is promised.
    DIVERGED: 32 of 100, first with seed 1
    FOOLED: 1 of 100, first with seed 99
    UNCONFIRMED: 1 of 100, first with seed 21
    UNMET line 10: 74 of 100, first with seed 2
    UNMET line 11: 36 of 100, first with seed 3
    Passed: 9 of 100

The median of an even count is the lower middle, and the seed on that line is the lowest that took the
most ticks. The findings that any run has come in the report's order, and a run may count under several.
A run has passed if it would exit with 0 alone. To see its report, pass its seed to `--seed`,
without `--runs`.
