// Plays a script on the cluster, over the simulated network.
part simulation_watching

import ./adversary { Adversary, Tactic }
import ./cluster { Cluster, sending }
import ./expectation { Expectation, Unmet, judge }
import ./messages { Envelope, Outbox }
import ./network { Delay, Filter, Network, Percent, Tick }
import ./protocol { ReplicaId }
import ./replica { Replica, has_no_work, stands_as_before }
import ./timeline { Timeline }
import ./tracker { Operation }

// A client repeats its request this often.
const retry_interval = 20

// Only `wait` and `settle` let time pass.
pub type Step =
  | ask(client: Text, Operation)
  | lie(Tactic)
  | behave(ReplicaId)  // Ends its lies. It still counts as a liar.
  | restart(ReplicaId)
  | delay(Delay)
  | loss(Percent)
  | drop(Filter)
  | heal  // Ends all loss and dropping.
  | wait(ticks: u32)
  | settle
  | check(Expectation)

pub data Settings {
  seed: u64 = 1,
  patience: u32 = 10_000,   // Settling gives up after this many ticks without progress.
  is_traced: Bool = false,  // Whether the timeline has every message.
}

pub type Simulation {
  pub readonly settings: Settings,
  pub readonly cluster: Cluster,
  pub readonly network: Network,
  pub readonly now: Tick = 0,
  pub readonly timeline: Timeline,
  pub readonly unmet: List<Unmet> = [],  // In script order.
  adversary: Adversary = Adversary(),
}
  claim every method {
    @cluster.liars == old @cluster.liars and @settings == old @settings
  }

// Takes each step, and then lets the cluster settle.
pub fn play(steps: [Step], settings: Settings = Settings {}) -> Simulation {
  // The script alone says what clients ask for, and who lies.
  claim before Cluster.ask(_, client, operation) {
    any step in steps {
      step is :ask(name, asked) and name == client and asked == operation
    }
  }

  claim every id: ReplicaId {
    result.cluster.liars.has(id) == any step in steps { step is :lie(tactic) and tactic.liar == id }
  }

  claim result.settings == settings

  // The steps are taken in order, and each expectation is judged where it stands.
  claim Simulation.perform.calls.size == steps.size
  claim before Simulation.perform(_, step) { steps.get(Simulation.perform.calls.size) == step }
  claim before judge(_, expectation) {
    steps.get(Simulation.perform.calls.size) is some(:check(next)) and next == expectation
  }

  claim every step in steps {
    if step is :check(expectation) {
      any judge(_, judged) returned _ { judged == expectation }
    }
  }

  // Those that weren't met are all listed, and no others.
  claim every judge returned verdict {
    if verdict is some(miss) { result.unmet.has(miss) }
  }

  claim every miss in result.unmet {
    any judge returned verdict { verdict == miss }
  }

  // Apart from that list, the run is what the other steps make it.
  claim played(unwatched(steps), settings) is some(plain)
    and identical(result, Simulation { ..plain, unmet: result.unmet })

  liars = ReplicaId.all.filter(id => steps.any(step => step is :lie(tactic) and tactic.liar == id))
  var simulation = Simulation(liars, settings)
  spec start = simulation
  prove every id: ReplicaId { is_liar_in(unwatched(steps), id) == is_liar_in(steps, id) }
  prove liars == ReplicaId.all.filter(id => is_liar_in(unwatched(steps), id))
  prove started(liars, settings) is some(fresh) and identical(fresh, start)

  // These are kept out of the simulation until it's over, so that they can't affect it.
  var unmet = List<Unmet>()
  for at, step in steps {
    invariant after_steps(start, unwatched(steps[..at])) is some(plain)
      and identical(plain, simulation)

    prove unwatched(steps[..at + 1]) == unwatched(steps[..at]) + unwatched([step])
    if step is :check(expectation) and judge(simulation, expectation) is some(miss) {
      unmet.push(miss)
    }

    simulation.perform(step)
  }

  prove steps[..steps.size] == steps
  prove after_steps(start, unwatched(steps)) is some(plain) and identical(plain, simulation)
  prove steps.last_where(step => step is not :check(_)) == unwatched(steps).last()
  simulation.finish(has_just_settled: steps.last_where(step => step is not :check(_)) == :settle)
  prove played(unwatched(steps), settings) is some(plain) and identical(plain, simulation)
  simulation.unmet = unmet
  simulation
}

fn Simulation.new(liars: [ReplicaId], settings: Settings) -> Simulation {
  Simulation {
    settings,
    cluster: Cluster(liars),
    network: Network(settings.seed),
    timeline: Timeline(settings.is_traced),
  }
}

pub fn Simulation.honest_ids(self) -> List<ReplicaId> {
  claim every id: ReplicaId { result.has(id) == not @cluster.liars.has(id) }

  ReplicaId.all.filter(id => not @cluster.liars.has(id))
}

pub fn Simulation.replica(self, id: ReplicaId) -> read Replica { @cluster.replicas[Int(id)] }

fn Simulation.perform(edit self, step: Step) {
  // A lie lasts from its `lie` step until its own replica behaves.
  claim every tactic: Tactic {
    @adversary.tactics.has(tactic)
      == (step == :lie(tactic)
        or ((old @adversary.tactics).has(tactic) and step != :behave(tactic.liar)))
  }

  // Neither step changes anything else, such as the network's faults.
  claim if step is :lie(_) | :behave(_) {
    identical(self, Simulation { ..old self, adversary: @adversary })
  }

  claim if step is :check(_) { identical(self, old self) }

  // A restart takes no time, sends nothing, and changes no replica's view, log, tickets or answers.
  claim if step is :restart(restarted) {
    @now == old @now
      and identical(@network, old @network)
      and @cluster.answers == old @cluster.answers
      and every id: ReplicaId {
        stands_as_before(old @cluster.replicas[Int(id)], @cluster.replicas[Int(id)])
          and (id == restarted
            or identical(@cluster.replicas[Int(id)], old @cluster.replicas[Int(id)]))
      }
  }

  claim if step is :restart(id) { has_no_work(@cluster.replicas[Int(id)]) }

  match step {
    :ask(client, operation) => @dispatch(@cluster.ask(client, operation))
    :lie(tactic) => @adversary.tactics.push_unique(tactic)
    :behave(id) => @adversary.tactics.retain(tactic => tactic.liar != id)
    :restart(id) => @dispatch(@cluster.restart(id))
    :delay(delay) => @network.delay = delay
    :loss(percent) => @network.loss = percent
    :drop(filter) => @network.filters.push(filter)
    :heal => {
      @network.loss = 0
      @network.filters.clear()
    }
    :wait(ticks) => for _ in 0..ticks { @advance() }
    :settle => @settle()
    :check(_) => {}
  }
}

// Every script ends by settling, and a trace ends with the messages that are still on their way.
fn Simulation.finish(edit self, has_just_settled: Bool) {
  if not has_just_settled { @settle() }
  if @settings.is_traced {
    for envelope in @network.on_their_way() { @timeline.trace(@now, envelope, :on_its_way) }
  }
}

fn Simulation.settle(edit self) {
  var idle_ticks = 0
  while not @is_settled() {
    if idle_ticks == @settings.patience { return @timeline.note_giving_up(@now) }
    before = @progress()
    @advance()
    idle_ticks = if @progress() == before { idle_ticks + 1 } else { 0 }
  }
}

// No-ops don't count, so this can't rise forever.
fn Simulation.progress(self) -> Int {
  @cluster.answers.size + @honest_ids().sum(id => @replica(id).service.state.outcomes.size)
}

// Every request is answered, and an honest replica has executed them all, since two liars can
// answer first. The honest replicas are level, and no view change is under way. A replica that has
// left alone may wait forever for the others, so that doesn't count as one.
fn Simulation.is_settled(self) -> Bool {
  honest = @honest_ids()
  @cluster.clients.all((_, client) => client.waiting_on() is none)
    and (honest.is_empty()
      or honest.any(id => @replica(id).service.state.outcomes.size == @cluster.answers.size))
    and honest.all(id => @replica(id).service.log.size == @replica(honest[0]).service.log.size)
    and honest.all(
      id => @replica(id).voter.is_active()
        or honest.count(other => @replica(other).voter.view >= @replica(id).voter.view) == 1
    )
}

fn Simulation.advance(edit self) {
  @now += 1
  for id in ReplicaId.all { @dispatch(@cluster.tick(id)) }
  if @now % retry_interval == 0 {
    for out in take @cluster.clients.map((_, client) => sending(client)) { @dispatch(out) }
  }

  while @network.next_due(@now) is some(envelope) { @deliver(envelope) }
}

fn Simulation.deliver(edit self, envelope: Envelope) {
  @timeline.trace(@now, envelope, :arrived)
  if @adversary.is_ignoring(envelope) { return }
  out = @cluster.deliver_strictly(envelope) catch _ {
    forger = @cluster.liar_at(envelope.from) else panic("an honest node never forges")
    return @timeline.note_forgery(@now, forger, envelope.message)
  }

  if @cluster.liar_at(envelope.to) is some(liar) { @adversary.overhear(liar, envelope.message) }
  @dispatch(out)
}

fn Simulation.dispatch(edit self, take intended: Outbox) {
  out = @adversary.intercept(intended)
  @timeline.note_outbox(@now, out, is_honest: @cluster.liar_at(out.owner) is none)
  for envelope in take out.envelopes {
    if @network.send(@now, envelope) is some(lost) { @timeline.trace(@now, lost, :lost) }
  }
}
