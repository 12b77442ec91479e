// Puts a run into words: what happened when, where it ended, and whether any harm was done.
import ./audit { Audit, Finding }
import ./client { Answer }
import ./evidence { NewView, latest_ballots }
import ./expectation { Found, Unmet }
import ./messages { Address, Envelope, Event, Message }
import ./network { Tick, kind_of }
import ./protocol { Ballot, Entry, Position, ReplicaId, Request, Vote, primary_of }
import ./simulation { Simulation }
import ./summary { Summary }
import ./timeline { Happening }
import ./tracker { Operation, Outcome }
import ./versions { Version, Versions }

const all_clear = "The honest replicas agree, and every accepted reply is true."
const no_promise = "There's more than one liar, so nothing is promised."

pub fn render(run: Simulation, audit: Audit) -> Text {
  claim result.ends_with(verdict(run, audit).join("\n") + "\n")

  sections = [timeline_lines(run), replicas(run), state(run), verdict(run, audit)]
  sections.filter(lines => not lines.is_empty()).map(lines => lines.join("\n") + "\n").join("\n")
}

pub fn render_summary(summary: Summary) -> Text {
  runs = summary.ticks.size
  ticks = summary.ticks.sorted()
  (least, median, most) = (ticks[0], ticks[(runs - 1) / 2], ticks[runs - 1])
  slowest = summary.ticks.find(most) else panic("some run took the most ticks")
  var lines: List<Text> = [
    "Seeds {summary.first_seed} to {summary.first_seed + u64(runs - 1)}",
    "Ticks: least {least}, median {median}, most {most} (seed {summary.first_seed + u64(slowest)})",
  ]
  if summary.has_many_liars { lines.push(no_promise) }
  for finding in summary.tallies.keys().sorted_by(place_of) {
    tally = summary.tallies[finding]
    lines.push(
      "{finding_text(finding)}: {tally.runs} of {runs}, first with seed {tally.first_seed}"
    )
  }

  lines.push("Passed: {summary.passed} of {runs}")
  lines.join("\n") + "\n"
}

table place_of(finding: Finding) -> (Int, Int) {
  :diverged           => (0, 0)
  :fooled             => (1, 0)
  :unconfirmed        => (2, 0)
  :unanswered         => (3, 0)
  :unmet(line_number) => (4, line_number)
}

table finding_text(finding: Finding) -> Text {
  :diverged           => "DIVERGED"
  :fooled             => "FOOLED"
  :unconfirmed        => "UNCONFIRMED"
  :unanswered         => "UNANSWERED"
  :unmet(line_number) => "UNMET line {line_number}"
}

fn timeline_lines(run: Simulation) -> List<Text> {
  var lines: List<Text> = [" tick"]
  for record in run.timeline.records {
    for index, line in happening_lines(record.happening, run.timeline.versions) {
      lines.push(if index == 0 { at_tick(record.tick, line) } else { "         {line}" })
    }
  }

  if lines.size == 1 { [] } else { lines }
}

fn at_tick(tick: Tick, line: Str) -> Text { "{"{tick}".pad_start(5)}  {line}" }

// Returns a headline, and then any details.
fn happening_lines(happening: Happening, versions: Versions) -> List<Text> {
  match happening {
    :event(by, event) => event_lines(name_of(by), event)
    :announced(by, version) => {
      new_view = versions.get(version) else panic("every version that's announced is kept")
      senders = listed(new_view.evidence.map(change => change.sender))
      headline = "{name_of(by)} announces {version_text(version)}, on evidence from {senders}"
      [headline] + rebuilding(new_view)
    }
    :forgery(by, kind) => ["{by} forges a {kind.word}, and the simulator refuses it"]
    :message(envelope, :arrived) => ["  {envelope_text(envelope)}"]
    :message(envelope, :lost) => ["  {envelope_text(envelope)} (lost)"]
    :message(envelope, :on_its_way) => ["  {envelope_text(envelope)} (on its way)"]
    :gave_up => ["the simulator gives up waiting for progress"]
  }
}

fn event_lines(who: Str, event: Event<Version>) -> List<Text> {
  match event {
    :caught(first, second) => [
      "{who} catches {primary_of(first.view)} telling two stories about position {first.position}",
      entry_text(first.entry),
      entry_text(second),
    ]
    :left_for(view, cause) => ["{who} leaves for view {view}: {cause.reason}"]
    :entered(version) => ["{who} checks the plan and enters {version_text(version)}"]
    :rejected(version, flaw) => ["{who} rejects {version_text(version)}: {flaw.reason}"]
    :restarted => ["{who} restarts"]
    :accepted(answer) => [
      "{who} accepts \"{outcome_text(answer.outcome)}\" from {answer.first} and {answer.second}"
        + ", for {request_text(answer.request)}",
    ]
  }
}

// Sets each position of the plan beside the evidence for it.
fn rebuilding(new_view: NewView) -> List<Text> {
  var brought = Map<Position, Map<Ballot, List<ReplicaId>>>()
  for change in new_view.evidence {
    for certificate in change.prepared {
      edit ballots = brought.get_or_insert(certificate.ballot.position, Map())
      ballots.get_or_insert(certificate.ballot, []).push_unique(change.sender)
    }
  }

  latest = latest_ballots(new_view.evidence)
  var lines = List<Text>()
  for position, entry in new_view.plan {
    mark = if is_supported(latest, position, entry) { "" } else { "  <- against the evidence" }
    lines.push("position {position}: {entry_text(entry)}{mark}")
    ballots = brought.get(position) else {
      lines.push("  nothing was prepared here")
      continue
    }

    for ballot in ballots.keys().sorted_by(each => -each.view) {
      what = if ballot.entry == entry { "" } else { "{entry_text(ballot.entry)} was " }
      lines.push("  {what}prepared in view {ballot.view}, as shown by {listed(ballots[ballot])}")
    }
  }

  if lines.is_empty() { ["nothing was prepared, so the plan is empty"] } else { lines }
}

fn is_supported(latest: [Ballot?], position: Position, entry: Entry) -> Bool {
  position < latest.size and entry == (latest[position]?.entry else :no_op)
}

// No position is marked as against the evidence in a plan that passes a replica's check.
pub proof fn entered_plans_are_unmarked(new_view: NewView) {
  claim if new_view.verify() succeeds {
    every position, entry in new_view.plan {
      is_supported(latest_ballots(new_view.evidence), position, entry)
    }
  }
}

fn replicas(run: Simulation) -> List<Text> {
  var lines: List<Text> = ["Replicas"]
  for id in ReplicaId.all {
    replica = run.replica(id)
    standing = if replica.voter.is_active() { "in" } else { "waiting for" }
    executed = replica.service.log.size.with_noun("position", "positions")
    lines.push(
      if run.cluster.liars.has(id) {
        "  {id}  liar"
      } else {
        "  {id}  {standing} view {replica.voter.view}, executed {executed}"
      }
    )
  }

  lines
}

fn state(run: Simulation) -> List<Text> {
  id = run.honest_ids().max_by(each => run.replica(each).service.log.size) else return []
  service = run.replica(id).service
  var lines = List<Text>()
  if not service.log.is_empty() { lines.push("Log at {id}") }
  for ballot in service.log {
    lines.push("  {ballot.position}  {entry_text(ballot.entry)}")
  }

  tickets = service.state.tracker.tickets
  if not tickets.is_empty() { lines.extend(["", "Tickets at {id}"]) }
  for index, ticket in tickets {
    status = if ticket.is_closed { "closed" } else { "open" }
    assignee = if ticket.assignee is some(person) { "assigned to {person}" } else { "unassigned" }
    lines.push("  {index + 1}  {ticket.title} ({status}, {assignee})")
  }

  lines
}

fn verdict(run: Simulation, audit: Audit) -> List<Text> {
  claim (result.last() == all_clear) == (audit.is_safe() and audit.unconfirmed.is_empty())

  forged = run.timeline.forgeries.values().sum()
  var lines: List<Text> = [
    "{run.now.with_noun("tick", "ticks")}, {run.network.sent.with_noun("message", "messages")}"
      + " ({run.network.lost.with_commas()} lost, {forged.with_commas()} forged)",
  ]
  if run.cluster.liars.size > 1 { lines.push(no_promise) }

  if audit.divergence is some(split) {
    lines.push("DIVERGED at position {split.position}:")
    for id in [split.first, split.second] {
      lines.push("  {id} executed {entry_text(run.replica(id).service.log[split.position].entry)}")
    }
  }

  lines += audit.false_answers.map(answer => "FOOLED: {acceptance_text(answer)}")
  lines += audit.unconfirmed.map(answer => "UNCONFIRMED: {acceptance_text(answer)}")
  lines += audit.unanswered.map(request => "UNANSWERED: {request_text(request)}")
  lines += run.unmet.map(unmet => "UNMET: {unmet_text(unmet)}")
  if audit.is_safe() and audit.unconfirmed.is_empty() { lines.push(all_clear) }

  lines
}

fn acceptance_text(answer: Answer) -> Text {
  "\"{outcome_text(answer.outcome)}\" was accepted for {request_text(answer.request)}"
}

fn unmet_text(unmet: Unmet) -> Text {
  "line {unmet.expectation.line_number}, tick {unmet.tick}: {unmet.expectation.words}"
    + " (found: {found_text(unmet.found)})"
}

fn found_text(found: Found) -> Text {
  match found {
    :accepted(outcome) => outcome_text(outcome)
    :no_answer => "no answer"
    :in_view(view) => "in view {view}"
    :waiting_for(view) => "waiting for view {view}"
    :executed(positions) => "executed {positions}"
    :not_yet => "not yet"
  }
}

fn envelope_text(envelope: Envelope) -> Text {
  route = "{name_of(envelope.from)} -> {name_of(envelope.to)}"
  "{route} {kind_of(envelope.message).word} {message_text(envelope.message)}"
}

fn message_text(message: Message) -> Text {
  match message {
    :request(request) => request_text(request)
    :vote(Vote { sender, ballot, .. }) => {
      "by {sender}, view {ballot.view}, position {ballot.position}: {entry_text(ballot.entry)}"
    }
    :view_change(change) => "for view {change.view}, with {change.prepared.size} prepared"
    :new_view(new_view) => "for view {new_view.view}, with {new_view.plan.size} planned"
    :reply(reply) => "by {reply.sender}: {outcome_text(reply.outcome)}"
    :status(status) => "with {status.executed} executed"
  }
}

fn name_of(address: Address) -> Text {
  match address {
    :replica(id) => id.name
    :client(name) => name
  }
}

fn version_text(version: Version) -> Text {
  "view {version.view}" + if version.number == 1 { "" } else { " (version {version.number})" }
}

fn listed(ids: [ReplicaId]) -> Text { ids.map(id => id.name).join(", ") }

fn entry_text(entry: Entry) -> Text {
  match entry {
    :request(request) => request_text(request)
    :no_op => "no-op"
  }
}

fn request_text(request: Request) -> Text {
  "{request.client}#{request.number + 1} {operation_text(request.operation)}"
}

fn operation_text(operation: Operation) -> Text {
  match operation {
    :open(title) => "open {title}"
    :assign(ticket, person) => "assign {ticket} {person}"
    :close(ticket) => "close {ticket}"
  }
}

fn outcome_text(outcome: Outcome) -> Text {
  match outcome {
    :opened(ticket) => "opened ticket {ticket}"
    :assigned(ticket, person) => "assigned ticket {ticket} to {person}"
    :closed(ticket) => "closed ticket {ticket}"
    :no_such_ticket(ticket) => "there's no ticket {ticket}"
    :already_closed(ticket) => "ticket {ticket} is already closed"
  }
}
