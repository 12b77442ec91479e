import ./message_helpers { announcing, departures, leaving, view_change }
import ./protocol { Phase, commitment }

fn opening(number: Size) -> Request {
  Request { client: "ann", number, operation: :open("Slow search") }
}

fn ballot_for(number: Size, position: Position, view: View = 0) -> Ballot {
  Ballot { view, position, entry: :request(opening(number)) }
}

// Hands the replica these messages and its own broadcasts, and returns what r3 and the clients get.
fn Replica.feed(edit self, messages: [Message], from: ReplicaId = :r2) -> List<Message> {
  var inbox = messages.reversed(), sent = List<Message>()
  while inbox.pop() is some(message) {
    var out = Outbox { owner: :replica(@voter.id) }
    @receive(:replica(from), message, edit out)
    for envelope in out.envelopes {
      if envelope.to == out.owner { inbox.push(envelope.message) }
      if envelope.to is :replica(:r3) | :client(_) { sent.push(envelope.message) }
    }
  }

  sent
}

fn commitments(ballot: Ballot) -> List<Message> {
  [ReplicaId.r0, :r2, :r3].map(id => Message.vote(commitment(id, ballot)))
}

fn opened(number: Size, ticket: Int) -> Message {
  :reply(Reply { sender: :r1, request: opening(number), outcome: :opened(ticket) })
}

test "the primary proposes each request once, and a backup proposes nothing" {
  requests: List<Message> = [:request(opening(0)), :request(opening(0)), :request(opening(1))]
  var primary = Replica(:r0), backup = Replica(:r1)
  expect primary.feed(requests)
    == [:vote(backing(:r0, ballot_for(0, 0))), :vote(backing(:r0, ballot_for(1, 1)))]
  expect backup.feed(requests) == []
}

test "a backup prepares, commits, executes and replies" {
  ballot = ballot_for(0, 0)
  var backup = Replica(:r1)
  expect backup.feed([:vote(backing(:r0, ballot))]) == [:vote(backing(:r1, ballot))]
  expect backup.feed([:vote(backing(:r2, ballot))]) == [:vote(commitment(:r1, ballot))]
  expect backup.feed([:vote(commitment(:r0, ballot))]) == []
  expect backup.feed([:vote(commitment(:r2, ballot))]) == [opened(0, 1)]
  expect backup.feed([:request(opening(0))]) == [opened(0, 1)]
}

test "a decided entry waits for the positions before it" {
  var backup = Replica(:r1)
  expect backup.feed(commitments(ballot_for(0, 1))) == []
  expect backup.feed(commitments(ballot_for(1, 0))) == [opened(1, 1), opened(0, 2)]
}

test "a proposal from a backup, or for a distant position, is ignored" {
  var backup = Replica(:r1)
  expect backup.feed([:vote(Vote { sender: :r2, phase: :pre_prepare, ballot: ballot_for(0, 0) })])
    == []
  expect backup.feed([:vote(backing(:r0, ballot_for(0, each(window, 1 << 56))))]) == []
  expect backup.feed([:vote(backing(:r0, ballot_for(0, window - 1)))]).size == 1
}

test "the primary holds requests back until there's room in its window" {
  var primary = Replica(:r0)
  expect primary.feed(List.filled_by(window, n => Message.request(opening(n)))).size == window / 2
  expect primary.feed(commitments(ballot_for(0, 0))).last()
    == :vote(backing(:r0, ballot_for(window / 2, window / 2)))
}

fn Replica.view_after(edit self, ticks: Size) -> View {
  var out = Outbox { owner: :replica(@voter.id) }
  for _ in 0..ticks { @tick(edit out) }
  _ = @feed(out.envelopes.map(envelope => envelope.message))
  @voter.view
}

test "a replica leaves when a request waits too long, and goes no further until a quorum has left" {
  var backup = Replica(:r2)
  expect backup.view_after(1000) == 0
  _ = backup.feed([:request(opening(0))])
  expect backup.view_after(base_timeout - 1) == 0 and backup.view_after(1) == 1
  expect backup.view_after(1000) == 1
  _ = backup.feed([view_change(leaving(:r0, 1)), view_change(leaving(:r3, 5))])
  expect backup.view_after(2 * base_timeout - 1) == 1 and backup.view_after(1) == 2
}

test "serving a later request only buys the primary a tick for each that's pending" {
  var backup = Replica(:r2)
  _ = backup.feed([:request(opening(0)), :request(opening(1))])
  expect backup.view_after(base_timeout - 1) == 0
  _ = backup.feed(commitments(ballot_for(1, 0)))
  expect backup.service.log.size == 1 and backup.view_after(1) == 0 and backup.view_after(1) == 1
}

test "a replica follows two others, but not one, and not a malformed view change" {
  var backup = Replica(:r1)
  expect backup.feed([view_change(leaving(:r0, 7)), view_change(leaving(:r0, 8))]) == []
  expect backup.feed([view_change(leaving(:r2, 2, [ballot_for(0, 0, view: 2)]))]) == []
  expect backup.feed([view_change(leaving(:r2, 2))]) == [view_change(leaving(:r1, 2))]
}

test "a backup shows its proposal to one that disagrees, and leaves on seeing two" {
  (first, second) = (backing(:r0, ballot_for(0, 0)), backing(:r0, ballot_for(1, 0)))
  var backup = Replica(:r1)
  _ = backup.feed([:vote(first)])
  expect backup.feed([:vote(backing(:r3, second.ballot))]) == [:vote(first)]
  expect backup.feed([:vote(second)]) == [:vote(first), :vote(second), view_change(leaving(:r1, 1))]
}

test "a new primary proposes the plan again, and then the requests that aren't in it" {
  var primary = Replica(:r1)
  _ = primary.feed([:request(opening(0)), :request(opening(1))])
  evidence: List<ViewChange> = [
    leaving(:r1, 1),
    leaving(:r2, 1, [ballot_for(1, 1)]),
    leaving(:r3, 1),
  ]
  expect primary.feed(evidence[1..].map(view_change), from: :r1) == [
    view_change(evidence[0]),
    announcing(1, evidence, [:no_op, :request(opening(1))]),
    :vote(backing(:r1, Ballot { view: 1, position: 0, entry: :no_op })),
    :vote(backing(:r1, ballot_for(1, 1, view: 1))),
    :vote(backing(:r1, ballot_for(0, 2, view: 1))),
  ]
}

fn second_view(plan: [Entry]) -> Message {
  evidence = [ReplicaId.r0, :r2, :r3].map(id => leaving(id, 2))
  announcing(2, evidence, plan)
}

test "a backup enters a new view from its primary alone, and backs a proposal that came early" {
  early = ballot_for(0, 0, view: 2)
  var backup = Replica(:r1)
  expect backup.feed([:vote(backing(:r2, early)), second_view([])], from: :r3) == []
  expect backup.feed([second_view([])])
    == [view_change(leaving(:r1, 2)), :vote(backing(:r1, early))]
}

test "a bad plan unseats its own primary, and no other" {
  var backup = Replica(:r1)
  expect backup.feed([second_view([:no_op])]) == [] and backup.voter.view == 0
  _ = backup.feed(departures([:r0, :r3], 2))
  expect backup.feed([second_view([:no_op])]) == [view_change(leaving(:r1, 3))]
}

test "two stories about a later view don't unseat a working primary" {
  var backup = Replica(:r1)
  stories = List.filled_by(2, number => Message.vote(backing(:r2, ballot_for(number, 0, view: 2))))
  expect backup.feed(stories) == [] and backup.voter.view == 0
}

test "a new primary gets a whole timeout, however long its view took to arrive" {
  var backup = Replica(:r1)
  _ = backup.feed([Message.request(opening(0))] + departures([:r0, :r3], 2))
  expect backup.view_after(3 * base_timeout - 1) == 2
  _ = backup.feed([second_view([])])
  expect backup.view_after(3 * base_timeout - 1) == 2 and backup.view_after(1) == 3
}

test "view v gets 40 × (v + 1) ticks to arrive, and as many to make progress" (round: u8) {
  view = 4 * Int(round) + each(2, 3, 4)
  evidence = [ReplicaId.r0, :r2, :r3].map(id => leaving(id, view))
  var backup = Replica(:r1)
  _ = backup.feed([:request(opening(0))])
  _ = backup.feed(evidence.map(view_change))
  if each(false, true) {
    _ = backup.feed([announcing(view, evidence, [])], primary_of(view))
    expect backup.voter.is_active()
  }

  expect backup.view_after(40 * (view + 1) - 1) == view and backup.view_after(1) == view + 1
}

test "the window starts where the plan ends, for a proposal that's early or on time" {
  prepared = ballot_for(0, 99)
  evidence = [ReplicaId.r0, :r2, :r3].map(id => leaving(id, 2, [prepared]))
  plan = List.filled(99, Entry.no_op) + [prepared.entry]
  (inside, outside) = (ballot_for(1, 163, view: 2), ballot_for(2, 164, view: 2))
  var messages: List<Message> = [:vote(backing(:r2, inside)), :vote(backing(:r2, outside))]
  messages.insert(each(0, 2), announcing(2, evidence, plan))

  var backup = Replica(:r1)
  _ = backup.feed(messages)
  expect backup.voter.has_backed(inside) and not backup.voter.has_backed(outside)
}

fn status_at(executed: Size) -> Message {
  :status(Status { executed, lowest_open_view: 1, your_departure: 0 })
}

test "a peer that lags gets the commits that it lacks, and the votes on what's open" {
  (done, open) = (ballot_for(0, 0), ballot_for(1, 1))
  var backup = Replica(:r1)
  _ = backup.feed(commitments(done) + [:vote(backing(:r0, open))])
  open_votes: List<Message> = [:vote(backing(:r0, open)), :vote(backing(:r1, open))]
  expect backup.feed([status_at(0)], from: :r3) == commitments(done) + open_votes
  expect backup.feed([status_at(1)], from: :r3) == open_votes
  expect backup.feed([status_at(each(2, 1 << 56))], from: :r3) == []
}

test "a proposal that was outside the window is backed when it's resent" {
  proposal = Message.vote(backing(:r0, ballot_for(1, window)))
  var backup = Replica(:r1)
  _ = backup.feed([proposal] + commitments(ballot_for(0, 0)))
  expect backup.feed([proposal]) == [:vote(backing(:r1, ballot_for(1, window)))]
}

fn Replica.reboot(edit self) {
  var out = Outbox { owner: :replica(@voter.id) }
  @restart(edit out)
  expect out.envelopes.is_empty() and out.events == [:restarted]
}

test "a restart forgets a request until it's repeated, and then both timers count from zero" {
  var backup = Replica(:r2)
  _ = backup.feed([:request(opening(0))])
  expect backup.view_after(base_timeout - 1) == 0
  backup.reboot()
  expect backup.view_after(each(0, 1000)) == 0
  _ = backup.feed([:request(opening(0))])
  expect backup.view_after(base_timeout - 1) == 0 and backup.view_after(1) == 1
}

test "a restart forgets the requests that a primary held back" {
  var primary = Replica(:r0)
  _ = primary.feed(List.filled_by(window, n => Message.request(opening(n))))
  primary.reboot()
  expect primary.feed(commitments(ballot_for(0, 0))) is [:reply(_)]
  expect primary.feed([:request(opening(window - 1))])
    == [:vote(backing(:r0, ballot_for(window - 1, window / 2)))]
}

test "a restart forgets what's decided but not executed, until all its commits come again" {
  later = commitments(ballot_for(1, 1))
  var backup = Replica(:r1)
  _ = backup.feed(later)
  backup.reboot()
  expect backup.feed(commitments(ballot_for(0, 0))) == [opened(0, 1)]
  expect backup.feed(later[..2]) == [] and backup.feed(later[2..]) == [opened(1, 2)]
}

test "a restart forgets a proposal that came before its view" {
  var backup = Replica(:r1)
  _ = backup.feed([:vote(backing(:r2, ballot_for(0, 0, view: 2)))])
  backup.reboot()
  expect backup.feed([second_view([])]) == [view_change(leaving(:r1, 2))]
}

test "after a restart it resends the commits for what it executed, and its own open votes" {
  (done, open) = (ballot_for(0, 0), ballot_for(1, 1))
  var backup = Replica(:r1)
  _ = backup.feed(commitments(done) + [:vote(backing(:r0, open))])
  backup.reboot()
  expect backup.feed([status_at(0)], from: :r3) == commitments(done) + [:vote(backing(:r1, open))]
  expect backup.feed([:request(opening(0))]) == [opened(0, 1)]
}

test "after a restart it backs no second story, and catches the primary once it has seen both" {
  (first, second) = (backing(:r0, ballot_for(0, 0)), backing(:r0, ballot_for(1, 0)))
  var backup = Replica(:r1)
  _ = backup.feed([:vote(first)])
  backup.reboot()
  expect backup.feed([:vote(second)]) == []
  expect backup.feed([:vote(first)]).last() == view_change(leaving(:r1, 1))
}

test "a restart keeps the proposal for a position that's executed" {
  (first, second) = (ballot_for(0, 0), ballot_for(1, 0))
  var backup = Replica(:r1)
  _ = backup.feed([Message.vote(backing(:r0, first))] + commitments(first))
  backup.reboot()
  _ = backup.feed([:vote(backing(:r0, second))])
  expect backup.voter.view == 1
}

test "a restart keeps the view that it's waiting for, and gives that a whole timeout" {
  var backup = Replica(:r1)
  _ = backup.feed(departures([:r0, :r3], 2))
  expect backup.view_after(3 * base_timeout - 1) == 2
  backup.reboot()
  expect not backup.voter.is_active()
  expect backup.view_after(3 * base_timeout - 1) == 2 and backup.view_after(1) == 3
}

test "a restart doesn't move the tick at which its status goes out" {
  var backup = Replica(:r1), out = Outbox { owner: :replica(:r1) }
  _ = backup.view_after(9)
  backup.reboot()
  backup.tick(edit out)
  expect out.envelopes.map(envelope => envelope.message) == List.filled(3, status_at(0))
}

test "a restarted primary resends its proposal, and gives no position or request out twice" {
  proposal = Message.vote(backing(:r0, ballot_for(0, 0)))
  var primary = Replica(:r0)
  _ = primary.feed([:request(opening(0))])
  for _ in 0..each(1, 2) { primary.reboot() }
  expect primary.feed([:request(opening(1)), :request(opening(0))])
    == [:vote(backing(:r0, ballot_for(1, 1)))]
  expect primary.feed([status_at(0)], from: :r3).first() == proposal
}

test "what a primary proposed before a restart doesn't hold it back in a later view" {
  var primary = Replica(:r0)
  _ = primary.feed([:request(opening(0))])
  primary.reboot()
  _ = primary.feed(departures([:r1, :r2], 4), from: :r0)
  expect primary.feed([:request(opening(0))]) == [:vote(backing(:r0, ballot_for(0, 0, view: 4)))]
}

test "each restart forgets just the others' votes and the proposals that are past the log" (
  rounds: List<List<(ReplicaId, Phase, u8)>>,
) {
  var backup = Replica(:r1)
  for round in rounds {
    for (sender, phase, number) in round {
      ballot = ballot_for(number % 6, number % 6)
      _ = backup.feed(
        if number % 5 == 0 { commitments(ballot) } else { [:vote(Vote { sender, phase, ballot })] }
      )
    }

    executed = backup.service.log.size
    votes = backup.voter.heard.filter(vote => vote.sender == :r1 or vote.ballot.position < executed)
    proposals = backup.proposals_heard.filter((slot, _) => slot.1 < executed)
    backup.reboot()
    expect backup.voter.heard == votes and backup.proposals_heard == proposals
  }
}

// What may befall r1, the primary of every fourth view, with three requests about.
type Number = Int where 0 <= it <= 2
type Turn = hear(Number) | restart | execute | take_over(plan: List<Number>)

test "a primary gives each request that it hears one position in its view, counting the plan" (
  first_plan: List<Number>,
  turns: List<Turn>,
) {
  set_time_limit(120s)
  var primary = Replica(:r1), positions = List<Entry>(), requests = List<Entry>()
  for turn in [Turn.take_over(first_plan)] + turns {
    match turn {
      :hear(number) => {
        _ = primary.feed([:request(opening(number))])
        requests.push_unique(:request(opening(number)))
      }
      :restart => {
        primary.reboot()
        requests.clear()
      }
      :execute => if positions.get(primary.service.log.size) is some(entry) {
        ballot = Ballot { view: primary.voter.view, position: primary.service.log.size, entry }
        _ = primary.feed(commitments(ballot))
      }
      :take_over(plan) => {
        view = if primary.voter.view == 0 { 1 } else { primary.voter.view + 4 }
        var prepared = copy primary.service.log
        for number in plan.first_items(3) { prepared.push(ballot_for(number, prepared.size)) }
        changes = [leaving(:r2, view, prepared), leaving(:r3, view)]
        _ = primary.feed(changes.map(view_change), from: :r1)
        positions = prepared.map(ballot => ballot.entry)
      }
    }

    for entry in requests { positions.push_unique(entry) }
    view = primary.voter.view
    expect primary.voter.backed.filter((slot, _) => slot.0 == view).values() == positions
  }
}
