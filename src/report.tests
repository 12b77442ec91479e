// These tests read the printed timeline back, and hold it against the messages that really went.
import random
import ./adversary { Lie, Tactic }
import ./evidence { Certificate, ViewChange }
import ./network { Delay, Filter }
import ./simulation { Settings, Step, play }

// Up to two liars take over as primary, and change their lies while their new views are resent.
fn troubled_handovers(seed: u64, delay: Delay) -> Simulation {
  var rng = random.new(seed)
  liars = rng.sample([ReplicaId.r1, :r2], rng.between(1, 2))
  start: List<Step> = [
    :delay(delay),
    :drop(Filter { kind: :commit }),
    :ask("ann", :open("trouble")),
    :wait(35),
  ]
  steps = start + List.filled_by(30, _ => handover_step(edit rng, liars)) + [:heal]
  play(steps, Settings { seed, patience: 100, is_traced: true })
}

fn handover_step(edit rng: random.Rng, liars: [ReplicaId]) -> Step {
  any_lie = Lie.all[rng.below(Lie.all.size)]
  lies: List<Lie> = [:bad_plan, :thin_evidence, :hide_evidence, :silent, any_lie]
  liar = liars[rng.below(liars.size)]
  nodes = rng.sample(ReplicaId.all, rng.below(4)).map(id => Address.replica(id))
  match rng.below(12) {
    0..=2 => :lie(Tactic { liar, lie: lies[rng.below(lies.size)], audience: nodes })
    3 | 4 => :behave(liar)
    5 | 6 => :drop(Filter { kind: :new_view, to: nodes })
    7 => :heal
    8 => :drop(Filter { kind: :commit })
    else => :wait(u32(rng.below(25)))
  }
}

data Paragraph { tick: Int, headline: Text, details: List<Text> = [] }

// There's one for each record of the timeline.
fn paragraphs(run: Simulation) -> List<Paragraph> {
  var found = List<Paragraph>()
  for line in timeline_lines(run)[1..] {
    if line[..5].trim().to_int() is some(tick) {
      found.push(Paragraph { tick, headline: line[7..] })
    } else {
      found[found.size - 1].details.push(line[9..])
    }
  }

  expect found.size == run.timeline.records.size
  found
}

// Returns the view and version that follow these words, as in "1" or "1 (version 2)".
fn Paragraph.name_after(self, words: Str) -> Text? {
  rest = try @headline.cut_text("{words} view ").1
  rest.cut(',').0.cut(':').0
}

fn announcement(tick: Int, name: Str, new_view: NewView) -> Paragraph {
  senders = listed(new_view.evidence.map(change => change.sender))
  headline = "{primary_of(new_view.view)} announces view {name}, on evidence from {senders}"
  Paragraph { tick, headline, details: rebuilding(new_view) }
}

test "a replica enters or rejects only what was shown under that name, and never a marked plan" (
  seed: u64,
) {
  set_time_limit(120s)
  run = troubled_handovers(seed, Delay { least: 1, most: each(u32(3), 15) })
  var shown = Map<Text, Paragraph>(), received = Map<Address, NewView>()
  for index, paragraph in paragraphs(run) {
    happening = run.timeline.records[index].happening
    if happening is :message(Envelope { to, message: :new_view(new_view), .. }, :arrived) {
      received[to] = new_view
    }

    if paragraph.name_after("announces") is some(name) {
      expect not shown.has(name)
      shown[name] = paragraph
    }

    entered = paragraph.name_after("enters")
    name = entered else paragraph.name_after("rejects") else continue
    id = ReplicaId.from_name(paragraph.headline[..2]) else panic("only replicas check plans")
    view = name.cut(' ').0.to_int() else panic("a name begins with its view")

    // A trace leaves out what a primary sends to itself, so ask the primary what that was.
    checked = if id == primary_of(view) {
      mandate = run.replica(id).voter.mandates[view]
      NewView { view, evidence: mandate.evidence, plan: mandate.plan }
    } else {
      received[:replica(id)]
    }

    expect shown.has(name)
    expect shown[name] == announcement(shown[name].tick, name, checked)
    if entered is not none {
      expect shown[name].details.all(line => not line.contains("against the evidence"))
    }
  }
}

// Returns each new view that went to another replica, with its tick, in the order sent. Every
// message has to take one tick.
fn sendings(run: Simulation) -> List<(Int, NewView)> {
  var sent = List<(Int, Int, NewView)>()
  for record in run.timeline.records {
    (tick, envelope) = match record.happening {
      :message(arrival, :arrived) => (record.tick - 1, arrival)
      :message(loss, :lost) => (Int(record.tick), loss)
      else => continue
    }

    if envelope.message is :new_view(new_view) and envelope.to is :replica(id) {
      sent.push((tick, Int(id), new_view))
    }
  }

  sent.sorted_by(((tick, to, _)) => (tick, to)).map(((tick, _, new_view)) => (tick, new_view))
}

test "each version is shown once, when it's first sent, and numbered in that order" (seed: u64) {
  set_time_limit(120s)
  run = troubled_handovers(seed, Delay { least: 1, most: 1 })
  var seen = List<NewView>(), expected = List<Paragraph>()
  for (tick, new_view) in sendings(run) {
    if seen.has(new_view) { continue }
    seen.push(new_view)
    number = seen.count(each => each.view == new_view.view)
    name = if number == 1 { "{new_view.view}" } else { "{new_view.view} (version {number})" }
    expected.push(announcement(tick, name, new_view))
  }

  // What was sent in the last tick may not have arrived yet.
  shown = paragraphs(run).filter(each => each.name_after("announces") is not none)
  for id in ReplicaId.all {
    expect by_primary(shown, id, run.now) == by_primary(expected, id, run.now)
  }
}

fn by_primary(announcements: [Paragraph], id: ReplicaId, before: Int) -> List<Paragraph> {
  announcements.filter(each => each.headline.starts_with(id.name) and each.tick < before)
}

// The tests above take a plan's lines from `rebuilding`, so this one writes them out.
test "each position is shown beside its evidence, latest first, and marked if it doesn't follow" {
  entry = Entry.request(Request { client: "ann", number: 0, operation: :close(1) })
  voters: List<ReplicaId> = [:r0, :r1, :r3]
  early = Certificate { ballot: Ballot { view: 0, position: 1, entry: :no_op }, voters }
  late = Certificate { ballot: Ballot { view: 1, position: 1, entry }, voters }
  evidence: List<ViewChange> = [
    ViewChange { sender: :r0, view: 2, prepared: [early] },
    ViewChange { sender: :r1, view: 2, prepared: [late] },
    ViewChange { sender: :r3, view: 2, prepared: [late] },
  ]
  expect rebuilding(NewView { view: 2, evidence, plan: [entry, :no_op, :no_op] }) == [
    "position 0: ann#1 close 1  <- against the evidence",
    "  nothing was prepared here",
    "position 1: no-op  <- against the evidence",
    "  ann#1 close 1 was prepared in view 1, as shown by r1, r3",
    "  prepared in view 0, as shown by r0",
    "position 2: no-op  <- against the evidence",
    "  nothing was prepared here",
  ]
}

test "the log and tickets that are shown are those of the honest replica that got furthest" {
  steps: List<Step> = [
    :lie(Tactic { liar: :r0, lie: :false_reply }),
    :drop(Filter { to: [:replica(:r1)] }),
    :ask("ann", :open("trouble")),
  ]
  expect state(play(steps, Settings { patience: 30 })) == [
    "Log at r2",
    "  0  ann#1 open trouble",
    "",
    "Tickets at r2",
    "  1  trouble (open, unassigned)",
  ]
}

// r0 and r1 may give false replies or split the others, which then stop hearing commits in turn.
fn run_with_two_liars(seed: u64) -> Simulation {
  var rng = random.new(seed)
  honest: List<Address> = [:replica(:r2), :replica(:r3)]
  lie = [Lie.false_reply, :equivocate, :bad_plan][rng.below(3)]
  audience = if lie == :equivocate { rng.sample(honest, 1) } else { [] }
  var steps = [ReplicaId.r0, :r1].map(liar => Step.lie(Tactic { liar, lie, audience }))
  steps.push(:drop(Filter { from: honest, to: honest }))
  for _ in 0..12 {
    steps.push(match rng.below(8) {
      0..=3 => :ask(["ann", "bo", "cy"][rng.below(3)], :open("trouble"))
      4 => :drop(Filter { kind: :commit, to: rng.sample(honest, rng.between(1, 2)) })
      else => :wait(u32(rng.below(15)))
    })
  }

  play(steps, Settings { seed, patience: u32(rng.below(15)) })
}

test "the verdict lists the contradicted replies, the unconfirmed ones, and then what's unanswered" (
  seed: u64,
) {
  set_time_limit(120s)
  run = run_with_two_liars(seed)
  var fooled = List<Text>(), unconfirmed = List<Text>()
  for record in run.timeline.records {
    :event(_, :accepted(answer)) = record.happening else continue
    outcomes = [ReplicaId.r2, :r3].filter_map(
      id => run.replica(id).service.state.outcomes.get(answer.request)
    )
    what = "\"{outcome_text(answer.outcome)}\" was accepted for {request_text(answer.request)}"
    if outcomes.any(outcome => outcome != answer.outcome) { fooled.push("FOOLED: {what}") }
    if outcomes.is_empty() { unconfirmed.push("UNCONFIRMED: {what}") }
  }

  audit = Audit.of(run)
  var expected = fooled + unconfirmed
  is_all_clear = expected.is_empty() and audit.divergence is none
  for request in audit.unanswered { expected.push("UNANSWERED: {request_text(request)}") }
  if is_all_clear { expected.push(all_clear) }

  // The counts and the warning take two lines, and a divergence three more.
  expect verdict(run, audit)[if audit.divergence is none { 2 } else { 5 }..] == expected
}
