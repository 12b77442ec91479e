# Reviews

## 2027-01-07, at 47470da

Three bugs, all at the edges. None breaks agreement or fools a client.

### What I tried
- About 52,000 random scripts with up to three liars, all ten lies, restarts, network faults and up to
  90 clients, each healed at the end. None panicked. In the 45,000 with at most one liar, no `settle`
  gave up, no honest primary was caught, and every accepted reply matched a separate model of the
  tracker that was run on the printed log.
- 2,000 more with expectations. They only watched, each honest restart got one line, only `forge`
  forged, and the exit code and passes of `--runs` matched its seeds played alone.
- All the cases in examples.jsonl and ticket.jsonl, which pass.
- Bad `restart` lines, clients named like steps, CRs, emoji, bytes that aren't UTF-8, the largest numbers
  and seeds, a 5 MB title, joined scripts, a full or closed output, and a report piped back in.
- 100,000 requests and 8,000 clients, which cost about what README.md says, and long logs with lies,
  stalls and restarts.

### Bugs
**1. After an invisible character, a commented-out request is played, and a client becomes two.**
Joining two scripts does this if the second was saved with a byte order mark, which a script alone may
have.

    printf 'ann: open Login fails\nsettle\n' > a.txt
    printf '\xef\xbb\xbf#bo: close 1\n' > b.txt
    cat a.txt b.txt | tmp/main

- Right: ticket 1 stays open, or line 3 is refused. It reads as a comment, and b.txt alone treats it as
  one. Rule 11 says that a script is played as it reads, or refused.
- Seen: `#bo accepts "closed ticket 1"`, the ticket is closed, and the exit code is 0. Indenting the
  comment with no-break spaces (`\xc2\xa0`), as text copied from a web page may be, does the same.

The same mark before a request:

    printf 'ann: open Login fails\n\xef\xbb\xbfann: close 1\n' | tmp/main --seed 3

- Right: ann's close waits for her open and closes the ticket, or line 2 is refused.
- Seen: two clients that both print as `ann`, each with an `ann#1`. The close runs first and gets
  "there's no ticket 1", the ticket stays open, and the exit code is 0.

**2. A primary that restarts just before its view begins proposes one request twice in that view.**

    delay 1 1
    drop commit
    ann: open Login fails
    wait 41
    restart r1
    wait 20
    heal
    settle
    expect r2 executed 1

- Right: one position, and exit code 0, as without the restart or with it a tick later. NOTES.md says
  that a restarted primary "doesn't propose again a request that it had already proposed in that view".
- Seen: `--trace` has r1's pre-prepares for ann#1 in view 1 at position 0 and then at position 1. The log
  has ann#1 twice, the expectation is UNMET (`found: executed 2`), and the exit code is 5.
- The request still takes effect once. Under heavy loss or delay, a log can also get a request twice
  with no restart and no liar, which no rule forbids.

**3. Restarting a primary that lags behind a long log takes minutes.**

    awk 'BEGIN {
      print "drop commit to r1"
      for (i = 0; i < 40000; i++) print "c" i % 50 ": open T " i
      print "settle\nlie r0 silent\na: open x\nwait 60"
      for (i = 0; i < 20000; i++) print "wait 1\nrestart r1"
      print "heal"
    }' | tmp/main > /dev/null

- Right: about 7 s, which it takes with `restart r2` in place of `restart r1`, for the same ticks and
  nearly the same messages. README.md says that restarting stays cheap after a long log.
- Seen: 128 s. With half the requests and half the restarts, it's 24 s against 3 s. The report is right,
  and it takes thousands of restarts to notice.

### For the owner to decide
- **A restart keeps the replica's own votes,** though the ticket has it forget them (the open question
  in NOTES.md). With `drop commit`, a request that's prepared and then meets a restart of all four is
  still "prepared in view 0" in the next plan. That's the safe choice, but no script can show what a
  server that really lost its votes would do.
- **With no checkpoints, a stall after a long log can fill the memory.** Play 20,000 requests, and then
  `settle`, `drop commit` and one more request. The 21 view changes before it gives up take 41 s and
  3.9 GB, where the requests alone take about 230 MB. With 10,000 it's 2 GB, so README.md's 100,000
  would need about 20 GB, which I didn't run. README.md warns of a view change's time, not its memory.
- **A timeout can outgrow the default patience,** from view 250 on. Play `drop commit`, `ann: open x`,
  `wait 1400000`, `lie r3 silent`, `bo: open y` and `heal`. With one liar and a healed network, bo#1 is
  UNANSWERED and the exit code is 1, which looks like a breach of rule 7. `--patience 20000` answers it.

## 2027-01-07, at 5e083e6

Two more bugs. The first breaks rule 4 with one liar, and the second is small. Neither breaks agreement
or fools a client. The code hasn't changed since the review above, so its three bugs are still open.

### What I tried
That review healed every script and judged how the runs ended, so I looked at the messages, and at
faults that last.
- 20,000 random scripts with up to three liars, half with restarts and half never healed, each checked
  against its own `--trace`. No honest replica signed two votes of a kind for one view and position, or
  went back a view. Each accepted reply had arrived from both replicas named, each request was accepted
  once or UNANSWERED, and `--trace` changed no other line. Two scripts hit bug 1.
- The 10,000 of those with no restart, on a build from before there were restarts (2ba861a). The traced
  reports and exit codes are the same.
- 8,000 more in which the primary of view 1 tells two stories. No replica that got both before it left
  for that view then stayed in it.
- 2,000 clients against the seven lies that need no view change, one client with 50,000 requests, up to
  90% loss, delays up to the largest, 1,000 clients cut off for good, and a wait of 10,000,000 ticks.
  None took over 16 s.
- A script from a link, a named pipe and a slow pipe, a folder or nothing in its place, and bad options.

### Bugs
**1. A liar proposes a request that never reached it, and the honest replicas execute it.**

    ann: open Login fails
    settle
    cut bo
    bo: close 1
    lie r0 equivocate to r1 r2 r3
    ann: assign 1 cy

- Right: bo is cut off before he asks, so no replica ever has his signed request, and ticket 1 stays
  open. r0's other story is a request that did reach it, or a no-op. Rule 4 says that a replica "can pass
  on only the signatures that have reached it", and README.md says the same under "Signatures".
- Seen: `--trace` has all 2,016 of bo's messages as `(lost)`, and yet at tick 14 it has
  `r0 -> r3 pre-prepare by r0, view 0, position 1: bo#1 close 1`. The honest replicas execute that, the
  ticket is closed, and ann accepts "ticket 1 is already closed". The report says `0 forged`.
- The ticket is closed on each of seeds 1 to 100, and also with `drop request from bo` for `cut bo`.
  Without the `lie` line, it stays open and is assigned to cy.

**2. `--trace` leaves out the messages that are on their way when the run ends, without saying so.**

    printf 'ann: open x\n' | tmp/main --trace

- Right: a line for each message that the report counts, or a word on how many never arrived. README.md
  and `--help` both say that it prints every message.
- Seen: 32 lines, and `44 messages (0 lost, 0 forged)`. With `delay 20000 20000` as the first line, it
  counts 14,004 messages with none lost and prints none, so the trace reads as if ann never sent anything.

### For the owner to decide
- **A primary that tells two stories may never be caught,** though README.md lists that it is among the
  things that are tested. Play `lie r0 equivocate to r3`, `drop prepare to r3`, `drop prepare from r3`,
  `ann: open x`, `wait 30`, `heal` and `wait 1000`, with `--seed 5`. r3 is told a no-op and the others
  ann's request, but nobody catches r0, and it's still the primary 1,000 ticks after the network healed.
  Nobody catches it on 54 of seeds 1 to 100. The answer is right.
- **`cut` doesn't stop the messages that are already on their way,** and a request leaves on its own
  line, before any time passes. So with `ann: open x` and then `cut ann`, the ticket is opened. README.md
  says that `cut` "drops all that goes to or from the node", and no page says when that's decided.
