import random
import ./adversary { Lie }
import ./evidence { Flaw }
import ./expectation { Condition, Found }
import ./messages { Address, Event }
import ./protocol { Ballot, Entry, Request, commitment }
import ./timeline { Record }
import ./tracker { Outcome }
import ./versions { Version }

fn opens(client: Str) -> Step { :ask(client, :open("{client}'s ticket")) }

fn Simulation.outcomes(self) -> List<Outcome> { @cluster.answers.map(answer => answer.outcome) }

fn Simulation.views(self) -> List<Size> { @honest_ids().map(id => @replica(id).voter.view) }

fn Simulation.log_sizes(self) -> List<Size> {
  @honest_ids().map(id => @replica(id).service.log.size)
}

fn Simulation.has_given_up(self) -> Bool {
  @timeline.records.any(record => record.happening is :gave_up)
}

fn cut_off(id: ReplicaId) -> List<Step> {
  [:drop(Filter { from: [:replica(id)] }), :drop(Filter { to: [:replica(id)] })]
}

test "with no faults, requests are answered in the first view" (seed: u64) {
  run = play([opens("ann"), :ask("ann", :assign(1, "bo")), :ask("ann", :close(1))], Settings {
    seed,
  })

  expect run.outcomes() == [:opened(1), :assigned(1, "bo"), :closed(1)]
  expect run.views() == [0, 0, 0, 0] and run.log_sizes() == [3, 3, 3, 3]
}

test "an honest primary keeps its place under a long queue" {
  run = play(List.filled_by(600, n => opens("client{n}")))
  expect run.outcomes().size == 600 and run.views() == [0, 0, 0, 0]
}

test "a request takes five hops" {
  expect play([:delay(Delay { least: 2, most: 2 }), opens("ann")]).now == 10
}

test "a primary that can't be heard is replaced" (seed: u64) {
  run = play([:drop(Filter { from: [:replica(:r0)] }), opens("ann")], Settings { seed })
  expect run.outcomes() == [:opened(1)] and run.views() == [1, 1, 1, 1]
}

test "what was prepared but not committed is carried into the next view" (seed: u64) {
  steps: List<Step> = [:drop(Filter { kind: :commit }), opens("ann"), :wait(45), :heal]
  run = play(steps, Settings { seed })
  expect run.outcomes() == [:opened(1)]
  expect run.replica(:r2).voter.planned() == 1
}

test "two replicas alone execute nothing, and the run gives up" {
  run = play(cut_off(:r2) + cut_off(:r3) + [opens("ann")], Settings { patience: 500 })
  expect run.log_sizes() == [0, 0, 0, 0] and run.has_given_up() and run.now == 500
}

test "patience starts again with each bit of progress" {
  steps = [Step.delay(Delay { least: 2, most: 2 })] + List.filled(5, opens("ann"))
  run = play(steps, Settings { patience: 10 })
  expect run.outcomes().size == 5 and run.now == 50 and not run.has_given_up()
}

test "a settle finishes what was asked before the next step, or gives up and goes on" {
  settled = play([opens("ann"), :settle, :loss(100), opens("ann")], Settings { patience: 30 })
  expect settled.outcomes() == [:opened(1)] and settled.has_given_up()

  resumed = play([:loss(100), opens("ann"), :settle, :heal], Settings { patience: 30 })
  expect resumed.timeline.records[0] == Record { tick: 30, happening: :gave_up }
  expect resumed.outcomes() == [:opened(1)]
}

test "timeouts grow until they suit a slow network" {
  run = play([:delay(Delay { least: 30, most: 60 }), opens("ann"), opens("ann")])
  expect run.outcomes() == [:opened(1), :opened(2)]
}

test "every request is answered though a third of the messages are lost" (seed: u64) {
  run = play([:loss(33), opens("ann"), opens("bo"), opens("ann"), opens("cy")], Settings { seed })
  expect run.outcomes().size == 4 and not run.has_given_up()
}

test "a replica that was cut off catches up on more than a window, and joins the new view" {
  steps = cut_off(:r0) + List.filled(150, opens("ann")) + [:wait(2000), :heal]
  run = play(steps)
  expect run.log_sizes() == [150, 150, 150, 150] and run.views() == [1, 1, 1, 1]
  expect run.replica(:r0).voter.is_active()
}

test "a split down the middle stops the tracker only until it heals" (seed: u64) {
  (left, right) = ([Address.replica(:r0), :replica(:r1)], [Address.replica(:r2), :replica(:r3)])
  split: List<Step> = [
    :drop(Filter { from: left, to: right }),
    :drop(Filter { from: right, to: left }),
  ]
  run = play(split + [opens("ann"), :wait(200), :heal], Settings { seed })
  expect run.outcomes() == [:opened(1)]
  expect run.timeline.records.all(
    record => record.tick > 200 or record.happening is not :event(_, :accepted(_))
  )
}

fn lies(liar: ReplicaId, lie: Lie, audience: [ReplicaId] = []) -> Step {
  :lie(Tactic { liar, lie, audience: audience.map(id => Address.replica(id)) })
}

fn Simulation.events(self) -> List<Event<Version>> {
  @timeline.records.filter_map(record => if record.happening is :event(_, event) {
    event
  } else {
    none
  })
}

fn Simulation.entries(self, id: ReplicaId) -> List<Entry> {
  @replica(id).service.log.map(ballot => ballot.entry)
}

test "a primary that tells two stories is caught and replaced, with no timeout" (seed: u64) {
  run = play([lies(:r0, :equivocate, [:r3]), opens("ann"), opens("bo")], Settings { seed })
  expect run.events().any(event => event is :caught(_, _))
  expect run.events().all(event => event is not :left_for(_, :timeout))
  expect run.views() == [1, 1, 1] and run.outcomes().size == 2
}

test "a position that the primary skipped is filled with a no-op" (seed: u64) {
  run = play([lies(:r0, :skip), opens("ann")], Settings { seed })
  expect run.outcomes() == [:opened(1)] and run.entries(:r1) is [:no_op, :request(_)]
}

test "a primary that serves all but one client is replaced" {
  deaf = Step.lie(Tactic { liar: :r0, lie: :deaf, audience: [:client("bo")] })
  run = play([deaf, opens("bo")] + List.filled(30, opens("ann")))
  expect run.views() == [1, 1, 1] and run.cluster.answers.last()?.request.client == "ann"
  expect run.outcomes().size == 31
}

test "a lying backup can't fool a client or unseat the primary" (seed: u64, lie: Lie) {
  run = play([lies(:r2, lie), opens("ann"), :wait(50), :ask("ann", :close(1))], Settings { seed })
  expect run.outcomes() == [:opened(1), :closed(1)] and run.views() == [0, 0, 0]
  expect run.timeline.forgeries.is_empty() == (lie != :forge)
}

// Leaves one request prepared but not committed, so that r1 has to carry it into view 1.
fn handover_with(lie: Lie, seed: u64) -> Simulation {
  steps: List<Step> = [
    lies(:r1, lie),
    :drop(Filter { kind: :commit }),
    opens("ann"),
    :wait(45),
    :heal,
  ]
  play(steps, Settings { seed })
}

test "a new primary's false plan is rejected, and the next keeps the request" (seed: u64) {
  (lie, flaw) = each((Lie.bad_plan, Flaw.wrong_plan), (Lie.thin_evidence, Flaw.too_few_replicas))
  run = handover_with(lie, seed)
  expect run.events().has(:rejected(Version { view: 1, number: 1 }, flaw))
  expect run.events().all(event => event is not :entered(Version { view: 1, .. }))
  expect run.views() == [2, 2, 2] and run.replica(:r2).voter.planned() == 1
  expect run.outcomes() == [:opened(1)]
}

test "hiding or forging evidence doesn't erase what was prepared" (seed: u64) {
  run = handover_with(each(Lie.hide_evidence, Lie.forge), seed)
  expect run.views() == [1, 1, 1] and run.entries(:r2) is [:request(_)]
  expect run.replica(:r2).voter.planned() == 1
}

test "a lie that two lines ask for is told once" {
  once = play([lies(:r3, :forge), opens("ann")])
  twice = play([lies(:r3, :forge), lies(:r3, :forge, [:r0, :r1]), opens("ann")])
  expect twice.timeline.forgeries == once.timeline.forgeries
}

test "a client that hears only from a forger accepts nothing" {
  others = [ReplicaId.r0, :r1, :r2].map(id => Address.replica(id))
  steps: List<Step> = [
    lies(:r3, :forge),
    :drop(Filter { kind: :reply, from: others }),
    :ask("ann", :close(1)),
  ]

  // The forger names two fellow liars, or else hits on the reply that the honest replicas gave.
  fellows = [lies(:r1, :bad_plan), lies(:r2, :bad_plan)] + steps
  alone = [lies(:r3, :false_reply)] + steps
  expect play(each(fellows, alone), Settings { patience: 100 }).outcomes() == []
}

test "behave takes back all of that replica's lies, and nobody else's" (
  told: List<(ReplicaId, Lie, List<ReplicaId>)>,
  reformed: ReplicaId,
) {
  all = told.map(((liar, lie, audience)) => lies(liar, lie, audience))
  others = all.filter(step => step is :lie(tactic) and tactic.liar != reformed)
  expect play(all + [:behave(reformed)]).adversary.tactics == play(others).adversary.tactics
}

// Takes the steps, and doesn't settle.
fn start(steps: [Step], liars: [ReplicaId], settings: Settings) -> Simulation {
  var run = Simulation(liars, settings)
  for step in steps { run.perform(step) }
  run
}

// Returns the ticks at which a client accepts a reply, or an honest replica executes a request
// that's new to it. This reads the timeline and the logs, and shares nothing with `progress`.
fn ticks_of_progress(take run: Simulation, until: Tick) -> List<Int> {
  var executed = Set<(ReplicaId, Request)>(), ticks = List<Int>()
  while run.now < until {
    run.advance()
    for id in ReplicaId.all {
      if run.cluster.liars.has(id) { continue }
      for entry in run.entries(id) {
        if entry is :request(request) and executed.add((id, request)) { ticks.push_unique(run.now) }
      }
    }
  }

  for record in run.timeline.records {
    if record.happening is :event(_, :accepted(_)) { ticks.push_unique(record.tick) }
  }

  ticks.sorted()
}

// Tries a patience that just bridges each pause in progress, and one that's a tick too short.
fn check_patience(script: [Step], liars: [ReplicaId], seed: u64) {
  // Nobody hears zoe, so the run can only end by giving up.
  steps = [Step.drop(Filter { from: [:client("zoe")] }), opens("zoe")] + script
  ticks = [0] + ticks_of_progress(start(steps, liars, Settings { seed }), until: 600)
  var patiences = Set.of([0, 100])
  for at in 1..ticks.size {
    pause = ticks[at] - ticks[at - 1]
    patiences.extend([pause - 1, pause])
  }

  for patience in patiences {
    var deadline = patience
    for tick in ticks {
      if tick <= deadline { deadline = tick + patience }
    }

    var run = start(steps, liars, Settings { seed, patience: u32(patience) })
    run.settle()
    expect run.has_given_up() and run.now == deadline
  }
}

test "patience starts afresh just when a reply is accepted or an honest replica executes a request" (
  seed: u64,
  liars: Set<ReplicaId>,
) {
  set_time_limit(120s)
  steps = [Step.delay(Delay { least: 1, most: 9 }), opens("ann"), :ask("ann", :close(9))]
  check_patience(steps + [opens("bo")], liars.keys(), seed)
}

test "a view change isn't progress" {
  dropped = each(Filter { from: [:replica(:r0)] }, Filter { kind: :commit })
  check_patience([:drop(dropped), opens("ann")], [], 1)
}

test "a replica that catches up late makes progress, unless it's a liar" {
  late = each(ReplicaId.all)
  steps: List<Step> = [
    :delay(Delay { least: 1, most: 1 }),
    :drop(Filter { kind: :commit, to: [:replica(late)] }),
    opens("ann"),
    :wait(8),
    :heal,
    :drop(Filter { kind: :request }),
    opens("bo"),
  ]

  // It asks for the commits at tick 10, and has them at 12.
  expect play(steps, Settings { patience: 20 }).now == 12 + 20
  expect play([lies(late, :bad_plan)] + steps, Settings { patience: 20 }).now == 8 + 20
}

test "a no-op or a repeat isn't progress" {
  request = Request { client: "ann", number: 0, operation: :close(1) }
  entry = each(Entry.no_op, Entry.request(request))
  liars = [ReplicaId.r0, :r1, :r2]
  steps: List<Step> = [:ask("ann", :close(1)), :wait(50), :drop(Filter { kind: :request })]
  var run = start(steps + [opens("bo")], liars, Settings { patience: 20 })
  for liar in liars {
    var out = Outbox { owner: :replica(liar) }
    out.send(:replica(:r3), :vote(commitment(liar, Ballot { view: 0, position: 1, entry })))
    run.dispatch(out)
  }

  run.settle()
  expect run.entries(:r3) == [:request(request), entry] and run.now == 50 + 20
}

fn expects(condition: Condition) -> Step {
  :check(Expectation { line_number: 1, words: "", condition })
}

fn Simulation.found(self) -> List<Found> { @unmet.map(unmet => unmet.found) }

test "an expectation is judged where it stands, even before the last settling" {
  run = play([opens("ann"), expects(:executed(:r0, 1))])
  expect run.found() == [:executed(0)] and run.unmet[0].tick == 0 and run.log_sizes()[0] == 1
}

test "an expectation after the last settle doesn't make the script settle again" {
  steps: List<Step> = [:loss(100), opens("ann"), :settle, expects(:in_view(:r0, 0))]
  expect play(steps, Settings { patience: 30 }).now == 30
}

test "a no-op counts as an executed position" {
  steps = [lies(:r0, :skip), opens("ann"), :settle]
  expect play(steps + [1, 2, 3].map(n => expects(:executed(:r1, n)))).found()
    == [:executed(2), :executed(2)]
}

test "waiting for a view isn't being in it, or in the one before" {
  steps: List<Step> = [
    :drop(Filter { kind: :commit }),
    :drop(Filter { kind: :new_view }),
    opens("ann"),
    :wait(50),
  ]
  conditions: List<Condition> = [
    :waiting_for(:r2, 1),
    :in_view(:r2, 0),
    :in_view(:r2, 1),
    :waiting_for(:r1, 1),
  ]
  expect play(steps + conditions.map(expects) + [:heal]).found()
    == [:waiting_for(1), :waiting_for(1), :in_view(1)]
}

test "a replica has caught a primary only if it did so itself, and from then on" (seed: u64) {
  id = each(ReplicaId.r1, :r2, :r3)
  caught = expects(:caught(id, :r0))
  steps = [lies(:r0, :equivocate, [:r3]), opens("ann"), caught, :wait(100), caught]
  run = play(steps + [expects(:caught(id, :r1))], Settings { seed })

  // A replica may follow the others out before it sees both stories.
  has_caught = run.timeline.records.any(
    record => record.happening is :event(by, :caught(_, _)) and by == :replica(id)
  )
  expect run.unmet.map(unmet => Int(unmet.tick))
    == if has_caught { [0, 100] } else { [0, 100, 100] }
  expect run.unmet.last()?.expectation.condition == :caught(id, :r1)
  expect run.found().all(found => found == :not_yet)
}

test "only the replica that rejected some version of a view has rejected that view" {
  steps = [
    lies(:r1, :bad_plan, [:r3]),
    :drop(Filter { kind: :commit }),
    opens("ann"),
    :wait(45),
    :heal,
  ]
  (id, view) = (each(ReplicaId.r0, :r2, :r3), each(0..3))
  expect play(steps + [:settle, expects(:rejected(id, view))]).found()
    == if id == :r3 and view == 1 { [] } else { [Found.not_yet] }
}

fn restarts(ids: [ReplicaId]) -> List<Step> { ids.map(id => Step.restart(id)) }

fn steady() -> Step { :delay(Delay { least: 1, most: 1 }) }

test "restarts at any point of a request cost neither a view nor a position" (
  seed: u64,
  ids: List<ReplicaId>,
) {
  steps = [opens("ann"), :wait(u32(each(0..13)))] + restarts(ids)
  run = play(steps, Settings { seed })
  expect run.outcomes() == [:opened(1)]
  expect run.views() == [0, 0, 0, 0] and run.log_sizes() == [1, 1, 1, 1]
}

test "a request that one replica executed keeps its position, though the others restart" {
  others = [ReplicaId.r0, :r1, :r2]
  unaware = Step.drop(Filter { kind: :commit, to: others.map(id => Address.replica(id)) })
  first = [unaware, opens("ann"), :wait(15)] + cut_off(:r3) + restarts(others)

  // Only bo is heard, and with no commits arriving, the others change view without r3.
  second = [Step.drop(Filter { from: [:client("ann")] }), opens("bo"), :wait(60), :heal]
  run = play(first + second)
  expect run.outcomes().size == 2 and run.replica(:r2).voter.planned() == 2
  expect ReplicaId.all.all(id => run.entries(id)[..2] == run.entries(:r3)[..2])
}

test "a replica that restarts can't be talked into the primary's other story" {
  (r1, r2, r3) = (Address.replica(:r1), Address.replica(:r2), Address.replica(:r3))

  // r1 executes ann's request on r2's vote, and then r2 hears only the story that r3 was told.
  steps: List<Step> = [
    steady(),
    lies(:r0, :equivocate, [:r3]),
    :drop(Filter { from: [r3] }),
    :drop(Filter { from: [r1, r2], to: [r3] }),
    :drop(Filter { kind: :commit, to: [r2, :replica(:r0)] }),
    opens("ann"),
    :wait(6),
    :restart(:r2),
    lies(:r0, :equivocate, [:r2]),
    :heal,
    :drop(Filter { from: [r1] }),
    :drop(Filter { kind: :commit, to: [:replica(:r0)] }),
    :drop(Filter { from: [r2], to: [r3], kind: :pre_prepare }),
    :wait(30),
    :heal,
  ]
  run = play(steps)
  expect run.outcomes() == [:opened(1)]
  expect run.honest_ids().all(id => run.entries(id)[0] is :request(_))
}

test "a vote that a replica passed on still arrives after it has restarted and forgotten it" {
  liars = each(List<ReplicaId>(), [ReplicaId.r1])
  steps: List<Step> = [
    steady(),
    :drop(Filter { kind: :commit }),
    :drop(Filter { kind: :pre_prepare, from: [:replica(:r0), :replica(:r2)], to: [:replica(:r3)] }),
    opens("ann"),
    :wait(11),
  ]
  var run = start(steps + [:restart(:r1)], liars, Settings {})
  expect run.replica(:r3).voter.backed.is_empty()
  run.advance()
  expect run.replica(:r3).voter.backed.size == 1 and run.timeline.forgeries.is_empty()
}

test "a liar forgets as any replica does, and goes on lying" {
  steps: List<Step> = [lies(:r3, :forge), :drop(Filter { kind: :commit }), opens("ann"), :wait(15)]
  var run = start(steps + [:restart(:r3)], [:r3], Settings {})
  expect run.replica(:r3).voter.heard.all(vote => vote.sender == :r3)
  expect not run.events().has(:restarted)

  forged = run.timeline.forgeries.values().sum()
  run.perform(:wait(15))
  expect run.timeline.forgeries.values().sum() > forged
}

test "a restart doesn't undo a rejection, or the network's faults" {
  steps = [lies(:r1, :bad_plan), :drop(Filter { kind: :commit }), opens("ann"), :wait(60)]
  run = play(steps + restarts(ReplicaId.all) + [expects(:rejected(:r2, 1))], Settings {
    patience: 50,
  })

  expect run.found() == [] and run.outcomes() == [] and run.now == 60 + 50
}

// Returns what a liar would now send in place of its commit to this entry, or beside it.
fn Simulation.stories(self, liar: ReplicaId, lie: Lie, entry: Entry) -> List<Entry> {
  var adversary = copy @adversary, out = Outbox { owner: :replica(liar) }
  adversary.tactics = [Tactic { liar, lie }]
  out.send(:replica(:r3), :vote(commitment(liar, Ballot { view: 0, position: 0, entry })))
  adversary.intercept(out).envelopes.map(envelope => {
    if envelope.message is :vote(vote) { vote.ballot.entry } else { panic("it sent a vote") }
  })
}

// Requests are lost, ignored, repeated and overtaken on their way to the liars.
fn step_among(edit rng: random.Rng, liars: [ReplicaId]) -> Step {
  liar = liars[rng.below(liars.size)]
  name = ["ann", "bo", "cy", "di"][rng.below(4)]
  match rng.below(12) {
    0..=2 => opens(name)
    3 => :lie(Tactic { liar, lie: :deaf, audience: [:client(name)] })
    4 => :behave(liar)
    5 => :drop(Filter { from: [:client(name)], to: [:replica(liar)] })
    6 => :drop(Filter { kind: :reply })
    7 => :heal
    8 => :restart(liar)
    else => :wait(u32(rng.below(25)))
  }
}

test "a liar's other story is the newest other request that it has received, or a no-op" (
  seed: u64,
) {
  set_time_limit(120s)
  liars = [ReplicaId.r0, :r1]
  var rng = random.new(seed)
  var run = start([:delay(Delay { least: 1, most: 9 })], liars, Settings { seed, is_traced: true })
  var received = List.filled(2, List<Entry>())
  for _ in 0..40 {
    seen = run.timeline.records.size
    run.perform(step_among(edit rng, liars))
    for liar in liars {
      for record in run.timeline.records[seen..] {
        :message(Envelope { from, to, message: :request(request) }, :arrived) =
          record.happening else continue
        is_deaf = run.adversary.tactics.has(Tactic { liar, lie: :deaf, audience: [from] })
        if to == :replica(liar) and not is_deaf {
          received[Int(liar)].push_unique(:request(request))
        }
      }

      for truth in received[Int(liar)] + [:no_op] {
        other = received[Int(liar)].filter(entry => entry != truth).last() else :no_op
        expect run.stories(liar, :equivocate, truth) == [other]
        expect run.stories(liar, :forge, truth) == [other, other, other, truth]
      }
    }
  }
}
