# Four Replicas, One Liar

A ticket tracker that four servers replicate by PBFT, and a simulator that tries to break it. You
script the requests, the lies, the restarts and the network's faults. The command prints the replies
that clients accepted, and how each new view was rebuilt from its evidence.

    stet build
    tmp/main scenarios/two-stories.txt
    printf 'lie r0 skip\nann: open Login fails\n' | tmp/main --seed 7 --trace

Here's part of what `tmp/main scenarios/bad-plan.txt` prints:

    43  r1 announces view 1, on evidence from r0, r1, r2
          position 0: no-op  <- against the evidence
            ann#1 open Backups are failing was prepared in view 0, as shown by r0, r1, r2
    44  r0 rejects view 1: its plan doesn't follow from its evidence
    ...
    47  r2 announces view 2, on evidence from r0, r2, r3
          position 0: ann#1 open Backups are failing
            prepared in view 0, as shown by r0, r2, r3
    ...
    55  ann accepts "opened ticket 1" from r2 and r0, for ann#1 open Backups are failing

Each script in scenarios/ has its report beside it, and its comments give any options and exit code.
Those in scenarios/regressions/ only pin an old bug or a corner case. `--seed` picks the network's delays and losses,
and the same seed gives the same run. `--patience` says how many ticks to wait for progress, which is
10,000 by default. Raise it for a very slow network. Progress is a client accepting a reply, or any
honest replica executing a request that's new to it, and each starts the count afresh. A no-op, a
repeat, a view change and whatever a liar executes don't count.

`--trace` gives each message that the report counts one line, when it arrives or is `(lost)`. Those
that are still on their way when the run ends come last, in the order sent, each with the run's last
tick and `(on its way)`. What a replica sends to itself isn't counted or printed.

An accepted reply is FOOLED if, when the run ends, an honest replica has another outcome for that
request. It's UNCONFIRMED if no honest replica has executed the request, or there are none. An
unconfirmed reply may be right or wrong. Either takes at least two liars. The report ends with any
divergence, then the FOOLED replies, then the UNCONFIRMED ones, each in the order accepted, then the
UNANSWERED requests, and then the UNMET expectations.

| Exit code | Meaning |
|-|-|
| 0 | Every request was answered, the honest replicas agree, every accepted reply is true, and every expectation was met. |
| 1 | A request is UNANSWERED or a reply is UNCONFIRMED, and nothing is DIVERGED, FOOLED or UNMET. |
| 2 | The input is bad. |
| 3 | Output was lost, whatever happened in the run. |
| 4 | Honest replicas DIVERGED, or a client was FOOLED. |
| 5 | An expectation is UNMET, and nothing is DIVERGED or FOOLED. |

Everything is kept in memory: 100,000 requests take about 6 seconds and 1.2 GB. Time grows with the
square of the number of clients, and 8,000 take about 3 seconds. Each view change takes time in
proportion to the log, and so does each new view that a liar resends.

There are no checkpoints, so replicas keep their votes, and a new view's plan starts from the first
position. A stall after a long log therefore fills the memory: after 10,000 requests and `settle`,
`drop commit` and one more request take 2 GB.

From view 250 on, a timeout outlasts the default patience, so a healed run can end UNANSWERED. A larger
`--patience` answers it.

A long queue may unseat an honest primary, as 100 clients can under `delay 5 20`. So when a replica
leaves because "a request is being passed over", that's a suspicion, and no proof of a lie.

## Versions of a view

A primary resends its new view to replicas that lack it, and a liar may send different ones. Two
announcements of a view are different versions if their evidence or their plans differ. The report
prints each version once, with its plan, at the tick when its primary first sends it to another
replica, even if the network loses it. Sending it again prints nothing.

Each view's versions count from 1 in the order sent, and a broadcast goes from r0 to r3. Version 1 is
written with no number. A later one has its number in the announcement, and wherever a replica enters
or rejects it. So a line with no number always means version 1, even after a later one was announced.
This is from `tmp/main scenarios/two-plans.txt`:

    43  r1 announces view 1, on evidence from r0, r1, r2
          position 0: ann#1 open Backups are failing
            prepared in view 0, as shown by r0, r1, r2
    43  r1 announces view 1 (version 2), on evidence from r0, r1, r2
          position 0: no-op  <- against the evidence
            ann#1 open Backups are failing was prepared in view 0, as shown by r0, r1, r2
    44  r0 checks the plan and enters view 1
    44  r2 checks the plan and enters view 1
    44  r3 rejects view 1 (version 2): its plan doesn't follow from its evidence

## Scripts

A script has one step on each line, and a line that starts with `#` is a comment. The replicas are
`r0` to `r3`, and they take turns as primary, from `r0` in view 0. A NODE is a replica or a client.
Time only passes in `wait` and `settle`, and every script ends by settling.

Lines end at LF or CR LF, and may have tabs, and blank space around them. Inside a step or a comment,
any other control character is refused, such as a lone CR. So are Unicode's line and paragraph
separators, and its marks that change the direction of text.

Outside a title and the text after a comment's `#`, an invisible character is refused too, and named
as in `U+00A0`. That means Unicode's white space and default-ignorable characters, outside ASCII. One
byte order mark at the script's very start is skipped. Names that merely look alike stay different,
such as `ann` with a Latin `a` and with a Cyrillic one, or `Zoë` with its `ë` as one character or two.

| Step | What it does |
|-|-|
| `ann: open TITLE`, `ann: assign 1 bo`, `ann: close 1` | A client makes a request, once its earlier ones are answered. |
| `lie REPLICA LIE [to NODE...]` | The replica starts this lie, to those nodes or to everyone. Lies add up, in any order. |
| `behave REPLICA` | It stops lying. Any other liar goes on. |
| `restart REPLICA` | It stops and starts again at once, and loses its work in progress, as "Restarts" below says. |
| `drop KIND [from NODE...] [to NODE...]` | The network drops these messages. KIND is `all`, `request`, `pre-prepare`, `prepare`, `commit`, `view-change`, `new-view`, `reply` or `status`. |
| `cut NODE` | It drops all that goes to or from the node. |
| `loss PERCENT` | It loses messages at random. |
| `heal` | It stops dropping and losing messages. |
| `delay LEAST MOST` | Messages take this many ticks, which is 1 to 3 at first. |
| `wait TICKS` | Time passes. |
| `settle` | Time passes until every request is answered, an honest replica has executed them all, the honest replicas are level, and no view change is under way. |
| `expect ...` | Checks something, as "Expectations" below says. |

A fault drops only what's sent while it's in force, so a message that's already on its way arrives.

| Lie | What the liar does |
|-|-|
| `equivocate` | Votes for its other story. It needs `to`, to say who hears that story. |
| `silent` | Sends nothing. |
| `deaf` | Ignores what it's sent. As primary, `deaf to ann` censors ann. |
| `skip` | As primary, proposes each request one position too far on. |
| `false-reply` | Tells clients the wrong outcome, twice. |
| `false-alarm` | Keeps calling for a new view. |
| `hide-evidence` | Says in a view change that it has prepared nothing. |
| `thin-evidence` | As new primary, counts one replica's evidence three times. |
| `bad-plan` | As new primary, blanks the plan's last request, or pads a plan that has none. |
| `forge` | Signs votes, replies and certificates in the others' names. The simulator refuses them. |

For each vote, the other story in `equivocate` and `forge` is the newest request that the liar has
itself received from a client, other than the true one, or else a no-op. A repeat isn't new, and a
request that it ignores as `deaf` doesn't count. One from before its `lie` line or a restart does.

## Restarts

`restart r2` takes no time and sends nothing. It gets a line in the timeline, unless r2 is a liar:

    30  r2 restarts

- The replica forgets the requests that it's waiting to execute, and the others' proposals and votes
  for positions that it hasn't executed. It picks these up afresh, as clients repeat their requests and
  the others resend what it lacks.
- Its timeouts count from zero again. Its status still goes out on every tenth tick of the run.
- It keeps everything else, such as its log, tickets and answers, and the view that it's in or waiting
  for. That includes its own proposals and votes, and the certificate behind each of its commits.
  Without those it could contradict itself, and honest replicas could diverge.
- Messages on their way to or from it still arrive, and the network's faults and any lies stay in force.

A restart doesn't make a replica a liar, and isn't progress. Any replica may restart, any number of
times, and all four may on one tick. What it caught or rejected before still meets an expectation.

## Expectations

| Step | It's met if, at that moment |
|-|-|
| `expect ann#2 OUTCOME` | ann has accepted that outcome for her second request. |
| `expect r2 in view 1`, `expect r2 waiting for view 1` | The report's list of replicas would say so. |
| `expect r2 executed 3` | r2 has executed exactly three positions, no-ops included. |
| `expect r2 caught r0` | r2 has ever caught r0 telling two stories. |
| `expect r2 rejected view 1` | r2 has ever rejected any version of view 1. |

OUTCOME is worded as in the report, without quotes: `opened ticket 1`, `assigned ticket 1 to bo`,
`closed ticket 1`, `there's no ticket 1` or `ticket 1 is already closed`. An earlier line has to make
the request. Expecting a false reply doesn't excuse it.

An expectation is judged where it stands, and takes no time, so put a `settle` before one that's about
how things end. Met or not, the script goes on. Each unmet one gets a line, in script order:

    UNMET: line 5, tick 11: r2 in view 1 (found: in view 0)

That makes the exit code 5, unless it's 4, and changes nothing else in the report. An expectation of a
liar is refused, even if its `lie` comes later. The one who's caught may be any replica.

## Many seeds

One seed can mislead. `--runs N` plays the script afresh on N consecutive seeds, starting from `--seed`,
each with the same patience, and prints only a summary. This is from
`tmp/main scenarios/two-liars-many-seeds.txt --patience 200 --runs 100`:

    Seeds 1 to 100
    Ticks: least 12, median 20, most 228 (seed 21)
    There's more than one liar, so nothing is promised.
    DIVERGED: 32 of 100, first with seed 1
    FOOLED: 1 of 100, first with seed 99
    UNCONFIRMED: 1 of 100, first with seed 21
    UNMET line 10: 74 of 100, first with seed 2
    UNMET line 11: 36 of 100, first with seed 3
    Passed: 9 of 100

- The median of an even count is the lower middle. The seed is the lowest that took the most ticks.
- Findings come in the order DIVERGED, FOOLED, UNCONFIRMED, UNANSWERED, and then each UNMET by line.
  Each counts the runs that have it, so a run may count under several. Those that no run has are left
  out. To see a run's report, pass its seed to `--seed`, without `--runs`.
- A run has passed if it would exit with 0 alone. The exit code is the first of 4, 5, 1 and 0 that any
  run has, unless output is lost.

N is from 1 to 1,000,000, and the last seed can't be past 2^64 − 1. `--runs` can't be used with
`--trace`. Only one run is in memory at a time: with 20,000 requests, one run takes about 230 MB, and a
hundred take about 280 MB. A million runs of one request take about 30 seconds.

## What's proved

These hold for any messages that are delivered, in any order, and not just for the lies above. They're
about steps that finish, so they don't rule out a panic or a stall. A replica that any `lie` line names
is a liar for the whole run, so two that take turns to lie are two liars.

**Agreement**
- With at most one liar, honest replicas never execute different requests at the same position, over
  any number of view changes and restarts (`replicas_agree` in src/cluster.stet, argued in
  src/agreement.stet). That relies on a restarted replica's keeping its own votes.
- No replica takes back what it has executed.
- A client accepts a reply only when two distinct replicas match on it (src/client.stet). That it
  always does accept then is only tested.
- With at most one liar, every accepted reply is true: an honest replica has that outcome for the
  request, and none has another (`answers_are_true`).

**Signatures,** which are simulated by asking the node that's named. These hold however many lie.
- A message is refused if it forges an honest replica's signature or invents a request, even inside a
  certificate or a plan, and then it changes nothing (`Cluster.deliver`). A liar's reply may name an
  invented request, but no client accepts that.
- A liar also can't pass on a request or a signature that never reached it, even a fellow liar's, but
  that's only tested. That an honest node's message is never refused is checked on every run.
- A new view and a status have no signature of their own, so a replica goes by who sent them. No
  scripted lie changes that (`Adversary.intercept`). That the network doesn't is only tested.
- No replica counts a vote or enters a view on evidence, and no client counts a reply, that was forged
  in an honest replica's name.
- A request that's executed was made by its client (`no_request_is_invented`), and a client asks only
  for what the script has it ask (`play`). That it asks once for each line is only tested.

**New views**
- A new primary's plan is rejected unless it follows from well-formed evidence of three replicas, and
  no honest replica votes against the plan (src/evidence.stet, src/voter.stet).
- With at most one liar, a replica that's handed a valid new view by its primary enters it and backs
  all of its plan, unless it has entered or passed that view already (`Cluster.deliver`). Sending those
  votes is only tested.
- An invalid new view never makes a replica leave a view that it has entered. Any new view that an
  honest replica sends on receiving a message is valid (`Replica.receive`). That it sends one when it
  should is only tested.
- A replica that checks an invalid new view says that it rejects it, and leaves for the next view if
  it was waiting for that one (`Replica.on_new_view`). With at most one liar, the check finds a flaw
  that's really there (`NewView.verify`).
- A replica says that it entered or rejected a new view only if it did, and names the very one that it
  checked (src/replica_views.stet).
- A version number always means the same evidence and plan (src/versions.stet).
- No plan that passes the check has a position that counts as against the evidence (src/report.stet).
- That the report prints the right flaw, version and marks is only tested.

**Timeouts** (`Replica.tick`)
- A replica has one timer for how long it has executed nothing, and one for its oldest request. While
  they run, they count each tick. A tick makes it leave view v just when the first reaches
  40 × (v + 1), or the second reaches that plus the number of pending requests, however large v is.
  When the timers run, and when they start afresh, is only tested.

**Scripted lies** (`Simulation.perform`)
- A lie stays in force from its `lie` step until a `behave` for that same replica, and no other step
  ends it. What a lie that's in force does to messages is only tested.

**Restarts** (`Simulation.perform`, src/replica_restarting.stet)
- The step changes no replica's view, log, tickets or answers, and nothing in any other replica. It
  takes no time, and leaves the network as it was, with its faults and the messages on their way.
- The replica keeps all that it has signed, and the votes for what it has executed. It's left with no
  request to wait for, and with both timers at zero. That it forgets the others' proposals and votes,
  and picks its work up again, is only tested.

**Proposals** (`Replica.propose`)
- When a primary proposes the requests that are waiting, it gives no new position to one that already
  has one in that view, counting the plan, whether or not it has restarted. That it does propose the
  others, and gives out positions past the plan in no other way, is only tested. A log can still have a
  request twice, from different views or from a liar, and it then takes effect once.

**The tracker** (src/tracker.stet, src/service.stet)
- An open adds one unassigned ticket, with the next number. An assign or a close is refused just when
  its ticket is missing or closed, and otherwise changes only that field of that ticket. The answer
  says what was done, and a refusal changes nothing.
- A request takes effect the first time that a replica executes it, and keeps the answer that the
  tracker gave then. A repeat or a no-op changes no ticket and no answer.
- No step of a replica loses or renames a ticket, or changes a closed one.

**The verdict** (src/audit.stet, src/main.stet)
- The audit finds a divergence just when two honest replicas differ, and names the earliest. It lists
  every false answer, every unconfirmed one and every unanswered request, and no others. That a run
  waits for the honest replicas to catch up is only tested.
- All of a UTF-8 script goes to the parser, and if that accepts it, just its steps go to the
  simulator. That the parser reads the script rightly is only tested.
- Unless output is lost, the exit code is 4 if there was a divergence or a false answer, or else 5 if
  an expectation is unmet, or else 1 if an answer is unconfirmed or a request wasn't answered, and
  otherwise 0. Under `--runs`, it's the first of those that any run has.
- The exit code is 0 only if, in every run, no expectation is unmet and every accepted reply is true.
- With at most one liar, there's no divergence, and no answer is false or unconfirmed
  (`harm_takes_two_liars`).
- Unless output is lost, the whole report or summary is printed. The DIVERGED, FOOLED, UNCONFIRMED,
  UNANSWERED and UNMET lines, and their order, are only tested.
- A report ends with "The honest replicas agree, and every accepted reply is true." just when there's
  no divergence, and no answer is false or unconfirmed. That line can follow UNANSWERED or UNMET lines,
  so go by the exit code to tell whether a run passed.

**Expectations** (src/simulation.stet)
- Two lists of steps that differ only in their expectations give the same run, apart from its list of
  unmet ones (`expectations_only_watch`). That the printed report then differs only in its UNMET lines
  is only tested.
- Each expectation is judged after the steps above it and before those below, and the run lists just
  those that were judged unmet (`play`).
- One that's judged met is true at that moment, by the replica's state or the timeline. One that's
  judged unmet is false, or the client accepted another outcome for that request (`judge`).
  That the timeline has every acceptance, catch and rejection is only tested. So is what an UNMET line
  says was found, unless that's an accepted outcome.

**Many seeds** (src/summary.stet, src/main.stet)
- `--runs N` plays the same steps afresh on just the N seeds from `--seed`, with the patience given.
- The summary has each run's ticks, the number of runs that passed, and for each finding that any run
  has, the number that have it and the lowest such seed. Picking the least, median and most ticks, the
  line about liars, and printing it all are only tested.

## What's only tested

- That anything gets done: requests are answered once the network heals, and a replica that lags
  catches up. Random scripts with one liar try this, with and without restarts, and compare the answers
  with a plain model. It relies on a replica's always hearing itself, which no lie, restart or network
  fault can change.
- That a primary that tells two stories is caught, when the network drops nothing. If the votes that
  would expose it are lost, it may go uncaught.
- Which request a liar takes for its other story, against a plain list of what it has received.
- That a liar can't crash a replica. Besides the scripted lies, one test has a liar make up its own
  messages, with extreme numbers, while the rest arrive in a random order.
- What counts as progress, and the tick at which a run gives up, against a plain model.
- The window, and that resending and restarting stay cheap after a long log, even for a primary that
  lags behind it (test/resending.sh, test/restarts.sh, test/lagging.sh).
- That each script in scenarios/ gives the report beside it.
- That the report shows each version once, when it's first sent, and that a line which enters or
  rejects a view names the version that the replica checked. Random view changes with one or two liars
  compare the printed lines with the traced messages.
- Reading scripts, and that no comment hides a step, whatever the lines end in. That includes which
  expectations and invisible characters are refused.
- The printed UNMET lines, against the report of a run that stops at each expectation, and the printed
  summary, against the reports of its seeds played alone. Both use random scripts.
- That `--trace` has a line for each message that's counted, and changes nothing else, on random scripts.
- The simulated network, the lies and the rest of the report.

## What's checked on every run

The program panics if an honest node's message is refused as forged, or if an honest replica checks a
new view that hasn't been announced.
