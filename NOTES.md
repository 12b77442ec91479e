# Notes

## Open questions about the spec
None.

## Rules that must always hold
1. With at most one liar, honest replicas never execute different requests at the same position.
2. A client accepts only a reply that two distinct replicas match, so with at most one liar, no reply
   is ever FOOLED or UNCONFIRMED.
3. A new primary's plan is rejected unless it follows from the evidence, so no version that's shown as
   against the evidence is ever entered. With at most one liar, a replica enters a valid new view that
   it's waiting for.
4. Nobody can speak in the name of another replica or a client, even inside evidence or a plan. A
   replica can pass on only the signatures and requests that have reached it, even a fellow liar's.
5. A request takes effect once, however often it's sent or ordered. A primary gives no new position to
   a request that already has one in that view, counting the plan.
6. No ticket is lost, and a closed ticket never changes. An assign or a close touches only its own
   ticket, and a refusal changes nothing.
7. With at most one liar, every request is answered once the network delivers messages again.
8. A replica always hears itself, at once, whatever the script says.
9. A restart itself changes no replica's view, log, tickets or answers, takes no time and sends nothing.
   The replica never contradicts what it signed before, so it isn't a liar, and all these rules hold
   however often the replicas restart.
10. A script is played as it reads, or refused. No step is lost in a comment, and no invisible character
    makes a step of a comment, or two clients of one.
11. Whenever a replica enters or rejects a view, the report has already shown the very evidence and
    plan that it checked, under the version that the line names.
12. Unless output is lost, the exit code and the report's last line miss no divergence and no false
    reply, even an expected one, and make none up. The code is 0 only if, in every run, each
    expectation was met, and each accepted reply is one that an honest replica has and none contradicts.
13. Expectations only watch: take them out, and the report is the same, apart from its UNMET lines.
14. A summary counts just what each of its seeds gives when played alone.
15. With `--trace`, every message that the report counts has exactly one line.

## Other rules that a user would notice
**Clients and tickets**
- Clients are honest. Each sends its request to all four replicas, and repeats it every 20 ticks.
- Views and positions count from 0. Tickets and each client's requests count from 1.
- A ticket can be reassigned while it's open. A refusal, such as for a missing ticket, is an answer
  like any other, and takes a position.

**Replicas**
- The primary's pre-prepare counts as its first-round vote, and any three such votes prepare an entry.
- A replica executes an entry on three commits from one view, even a view that it isn't in.
- A backup ignores a proposal that's 64 or more positions past both its log and the view's plan. A
  primary stays within 32.
- Every 10 ticks, replicas send each other a `status`, and get back the messages that they lack.
- Besides timing out, a replica leaves its view at once if it holds two proposals that the primary
  signed for one position, if the new view that it's waiting for is invalid, or if two others have left.
- A replica that leaves alone stops voting until the others change view, but goes on executing.

**Restarts**
- A restarted replica still counts and resends its own votes. It won't back a second story at a
  position, but it catches the primary only once it's shown the first story again.
- A restarted primary goes on from its next free position.
- A signature that reached a replica before a restart has still reached it, so passing it on isn't a
  forgery.

**Scripts and reports**
- The report leaves out a liar's state and its events, apart from the views that it announces and its
  first forgery of each kind. So a new view that a silent primary sends only to itself isn't shown, and
  gets no version.
- A `settle` that runs out of patience is noted in the timeline, and the script goes on.
- A script with a mistake isn't played at all. If it has several, the earliest line is named. An
  expectation of a liar is a mistake on its own line, wherever the `lie` line is.
- A refusal names the line's first invisible character that isn't allowed where it stands. Those that
  are control characters too, such as U+2028, are named even in a title or a comment.
- An expectation at the end of a script is judged before the settling that ends every script. A
  script whose last other step is `settle` doesn't settle again.
- A number in an expectation is read as in any other step, so `01` is 1. An UNMET line repeats it as
  it was written.
- A client's name may hold `#`, so a request's number is what follows the last one.
