# Notes

## Open questions about the spec
None.

## Rules that must always hold
1. With at most one liar, honest replicas never execute different requests at the same position.
2. A client accepts only a reply that two distinct replicas match, so one liar can't fool it.
3. A new primary's plan is rejected unless it follows from the evidence. With at most one liar, a
   replica enters a valid new view that it's waiting for.
4. Nobody can speak in the name of another replica or a client, even inside evidence or a plan. A
   replica can pass on only the signatures that have reached it, even a fellow liar's, and no replica
   passes on a client's request that never reached it.
5. A request takes effect once, however often it's sent or ordered.
6. No ticket is lost, and a closed ticket never changes. An assign or a close touches only its own
   ticket, and a refusal changes nothing.
7. With at most one liar, every request is answered once the network delivers messages again.
8. Whenever a replica enters or rejects a view, the report has already shown the very evidence and
   plan that it checked, under the version that the line names.
9. No version that's shown as against the evidence is ever entered.
10. Unless output is lost, the exit code and the report's last line miss no divergence and no false
    answer, and make none up. Expecting a false reply doesn't excuse it.
11. A script is played as it reads, or refused. No step is lost in a comment, and no invisible character
    makes a step of a comment, or two clients of one.
12. Unless output is lost, a run exits with 0 only if every accepted reply is one that an honest
    replica has and none contradicts.
13. With at most one liar, no reply is ever FOOLED or UNCONFIRMED.
14. A replica always hears itself, and no script can change that.
15. Expectations only watch: take them out, and the report is the same, apart from its UNMET lines.
16. Exit code 0 means that every expectation was met in every run.
17. A summary counts just what each of its seeds gives when played alone.
18. A restart itself changes no replica's view, log, tickets or answers, takes no time and sends nothing.
19. A restart doesn't make a replica a liar: it never contradicts what it signed before, and the rules
    above hold however often the replicas restart.
20. A primary gives no new position to a request that already has one in that view, counting the plan,
    whether or not it has restarted.
21. With `--trace`, every message that the report counts has exactly one line.

## Other rules that a user would notice
- A script may have two or more liars. Nothing is promised then, and the report says so.
- Clients are honest.
- What a replica sends to itself arrives at once.
- There are no checkpoints. Replicas keep all their votes, apart from those that a restart forgets,
  and a new view's plan starts from the first position.
- A replica that any `lie` line names is a liar for the whole run. The report leaves out its state
  and its events, apart from the views that it announces and its first forgery of each kind. So a
  new view that a silent primary sends only to itself isn't shown, and gets no version.
- Views and positions count from 0. Tickets and each client's requests count from 1.
- A ticket can be reassigned while it's open. A refusal, such as for a missing ticket, is an answer
  like any other, and takes a position.
- A client sends its request to all four replicas, and repeats it every 20 ticks.
- The primary's pre-prepare counts as its first-round vote, and any three such votes prepare an entry.
- A replica executes an entry on three commits from one view, even a view that it isn't in.
- A replica leaves view v if a request is waiting and it has executed nothing for 40 × (v + 1) ticks.
  It also leaves if its oldest request has waited that long, plus a tick for each pending request.
- It leaves at once if it holds two proposals that the primary signed for one position, if the new
  view that it's waiting for is invalid, or if two others have left.
- A replica that leaves alone stops voting until the others change view, but goes on executing.
- Every 10 ticks, replicas send each other a `status`, and get back the messages that they lack.
- A backup ignores a proposal that's 64 or more positions past both its log and the view's plan. A
  primary stays within 32.
- A restarted replica still counts and resends its own votes. It won't back a second story at a
  position, but it catches the primary only once it's shown the first story again.
- A restarted primary goes on from its next free position.
- A restart costs about the same for any replica, however long the log and however far it lags.
- A restarted replica keeps the view changes that it has received.
- A signature that reached a replica before a restart has still reached it, so passing it on isn't a
  forgery.
- Patience doesn't grow with the timeouts, so from view 250 on, the default is shorter than a timeout.
- A `settle` that runs out of patience is noted in the timeline, and the script goes on.
- A script with a mistake isn't played at all. If it has several, the earliest line is named. An
  expectation of a liar is a mistake on its own line, wherever the `lie` line is.
- A refusal names the line's first invisible character that isn't allowed where it stands. Those that
  are control characters too, such as U+2028, are named even in a title or a comment.
- An expectation at the end of a script is judged before the settling that ends every script. A
  script whose last other step is `settle` doesn't settle again.
- A number in an expectation is read as in any other step, so `01` is 1. An UNMET line repeats it as
  it was written.
- A client's name may hold `#`, so a request's number is what follows the last one.
