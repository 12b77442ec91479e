# Reviews

## 2027-01-07, at 47470da

Three bugs, all at the edges. None breaks agreement or fools a client.

### What I tried
- About 52,000 random scripts with up to three liars, all ten lies, restarts, network faults and up to
  90 clients, each healed at the end. None panicked. In the 45,000 with at most one liar, no `settle`
  gave up, no honest primary was caught, and every accepted reply matched a separate model of the
  tracker that was run on the printed log.
- 2,000 more with expectations. They only watched, each honest restart got one line, only `forge`
  forged, and the exit code and passes of `--runs` matched its seeds played alone.
- All the cases in examples.jsonl and ticket.jsonl, which pass.
- Bad `restart` lines, clients named like steps, CRs, emoji, bytes that aren't UTF-8, the largest numbers
  and seeds, a 5 MB title, joined scripts, a full or closed output, and a report piped back in.
- 100,000 requests and 8,000 clients, which cost about what README.md says, and long logs with lies,
  stalls and restarts.

### Bugs
**1. After an invisible character, a commented-out request is played, and a client becomes two.**
Joining two scripts does this if the second was saved with a byte order mark, which a script alone may
have.

    printf 'ann: open Login fails\nsettle\n' > a.txt
    printf '\xef\xbb\xbf#bo: close 1\n' > b.txt
    cat a.txt b.txt | tmp/main

- Right: ticket 1 stays open, or line 3 is refused. It reads as a comment, and b.txt alone treats it as
  one. Rule 11 says that a script is played as it reads, or refused.
- Seen: `#bo accepts "closed ticket 1"`, the ticket is closed, and the exit code is 0. Indenting the
  comment with no-break spaces (`\xc2\xa0`), as text copied from a web page may be, does the same.

The same mark before a request:

    printf 'ann: open Login fails\n\xef\xbb\xbfann: close 1\n' | tmp/main --seed 3

- Right: ann's close waits for her open and closes the ticket, or line 2 is refused.
- Seen: two clients that both print as `ann`, each with an `ann#1`. The close runs first and gets
  "there's no ticket 1", the ticket stays open, and the exit code is 0.

**2. A primary that restarts just before its view begins proposes one request twice in that view.**

    delay 1 1
    drop commit
    ann: open Login fails
    wait 41
    restart r1
    wait 20
    heal
    settle
    expect r2 executed 1

- Right: one position, and exit code 0, as without the restart or with it a tick later. NOTES.md says
  that a restarted primary "doesn't propose again a request that it had already proposed in that view".
- Seen: `--trace` has r1's pre-prepares for ann#1 in view 1 at position 0 and then at position 1. The log
  has ann#1 twice, the expectation is UNMET (`found: executed 2`), and the exit code is 5.
- The request still takes effect once. Under heavy loss or delay, a log can also get a request twice
  with no restart and no liar, which no rule forbids.

**3. Restarting a primary that lags behind a long log takes minutes.**

    awk 'BEGIN {
      print "drop commit to r1"
      for (i = 0; i < 40000; i++) print "c" i % 50 ": open T " i
      print "settle\nlie r0 silent\na: open x\nwait 60"
      for (i = 0; i < 20000; i++) print "wait 1\nrestart r1"
      print "heal"
    }' | tmp/main > /dev/null

- Right: about 7 s, which it takes with `restart r2` in place of `restart r1`, for the same ticks and
  nearly the same messages. README.md says that restarting stays cheap after a long log.
- Seen: 128 s. With half the requests and half the restarts, it's 24 s against 3 s. The report is right,
  and it takes thousands of restarts to notice.

### For the owner to decide
- **A restart keeps the replica's own votes,** though the ticket has it forget them (the open question
  in NOTES.md). With `drop commit`, a request that's prepared and then meets a restart of all four is
  still "prepared in view 0" in the next plan. That's the safe choice, but no script can show what a
  server that really lost its votes would do.
- **With no checkpoints, a stall after a long log can fill the memory.** Play 20,000 requests, and then
  `settle`, `drop commit` and one more request. The 21 view changes before it gives up take 41 s and
  3.9 GB, where the requests alone take about 230 MB. With 10,000 it's 2 GB, so README.md's 100,000
  would need about 20 GB, which I didn't run. README.md warns of a view change's time, not its memory.
- **A timeout can outgrow the default patience,** from view 250 on. Play `drop commit`, `ann: open x`,
  `wait 1400000`, `lie r3 silent`, `bo: open y` and `heal`. With one liar and a healed network, bo#1 is
  UNANSWERED and the exit code is 1, which looks like a breach of rule 7. `--patience 20000` answers it.
