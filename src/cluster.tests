import random
import ./evidence { plan_from }
import ./message_helpers { announcing, view_change }
import ./messages { Status }
import ./protocol { Ballot, Phase, commitment }

const request = Request { client: "ann", number: 0, operation: :open("Slow search") }
const ballot = Ballot { view: 0, position: 0, entry: :request(request) }

// Delivers these envelopes, and all that follow from them, oldest first.
fn Cluster.flood(edit self, take envelopes: List<Envelope>) {
  while not envelopes.is_empty() { envelopes.append(@deliver(envelopes.remove(0)).envelopes) }
}

fn from_liar(message: Message) -> Envelope {
  Envelope { from: :replica(:r3), to: :replica(:r1), message }
}

test "two clients are served in one order" {
  var cluster = Cluster([])
  var sent = cluster.ask("ann", :open("Slow search")).envelopes
  expect cluster.ask("ann", :close(2)).envelopes.is_empty()
  sent.append(cluster.ask("bo", :open("Login fails")).envelopes)
  cluster.flood(sent)

  expect cluster.answers.map(answer => answer.outcome) == [:opened(1), :opened(2), :closed(2)]
  for each in cluster.replicas { expect each.service.log == cluster.replicas[0].service.log }
}

test "a liar can't sign for anyone else, even inside evidence" {
  var cluster = Cluster([:r3])
  _ = cluster.ask("ann", request.operation)
  invented = Request { ..request, operation: :close(1) }
  unsigned = ViewChange { sender: :r2, view: 3, prepared: [] }
  padded = ViewChange {
    sender: :r3,
    view: 3,
    prepared: [Certificate { ballot, voters: [:r0, :r2, :r3] }],
  }

  forgeries: List<Message> = [
    :request(invented),
    :vote(backing(:r3, Ballot { ..ballot, entry: :request(invented) })),
    :vote(backing(:r0, ballot)),
    :vote(commitment(:r2, ballot)),
    view_change(unsigned),
    view_change(padded),
    announcing(3, [unsigned], []),
    announcing(3, [padded], []),
    :reply(Reply { sender: :r2, request, outcome: :opened(1) }),
  ]
  for forgery in forgeries { expect cluster.deliver(from_liar(forgery)) fails Forgery {} }
}

// Every way that r3 can carry an entry, with no replica's signature but its own.
fn carrying(entry: Entry) -> List<Message> {
  own = Ballot { ..ballot, entry }
  change = ViewChange {
    sender: :r3,
    view: 3,
    prepared: [Certificate { ballot: own, voters: [:r3] }],
  }

  [
    :vote(backing(:r3, own)),
    :vote(commitment(:r3, own)),
    view_change(change),
    announcing(3, [change], []),
    announcing(3, [], [:no_op, entry]),
  ]
}

test "a request needs its client's signature in a vote, a certificate or a plan" {
  var cluster = Cluster([:r3])
  _ = cluster.ask("ann", request.operation)
  _ = cluster.ask("bo", :close(1))
  invented = each(
    Request { ..request, operation: :close(1) },
    Request { ..request, number: 1 },
    Request { ..request, client: "bo" },
    Request { ..request, client: "nobody" },
  )
  for message in carrying(:request(invented)) {
    expect cluster.deliver(from_liar(message)) fails Forgery {}
  }

  for message in carrying(:request(request)) + carrying(:no_op) {
    expect cluster.deliver(from_liar(message)) succeeds
  }
}

test "even three liars can't make a replica back an invented request through a plan" {
  liars: List<ReplicaId> = [:r0, :r2, :r3]
  var cluster = Cluster(liars)
  certificate = Certificate { ballot, voters: liars }
  evidence = liars.map(sender => ViewChange { sender, view: 3, prepared: [certificate] })
  new_view = from_liar(announcing(3, evidence, [ballot.entry]))
  expect cluster.deliver(new_view) fails Forgery {}

  _ = cluster.ask("ann", request.operation)
  _ = cluster.deliver(new_view)
  expect cluster.replicas[1].voter.has_backed(Ballot { ..ballot, view: 3 })
}

test "a liar can sign anything in its own name, and pass on what others signed" {
  var cluster = Cluster([:r3])
  cluster.flood(cluster.ask("ann", request.operation).envelopes)
  lies: List<Message> = [
    :vote(commitment(:r3, Ballot { ..ballot, entry: :no_op })),
    :vote(backing(:r0, ballot)),
    view_change(ViewChange {
      sender: :r3,
      view: 9,
      prepared: [Certificate { ballot, voters: [:r0, :r2] }],
    }),
    :reply(Reply { sender: :r3, request, outcome: :opened(7) }),
  ]
  for lie in lies { expect cluster.deliver(from_liar(lie)) succeeds }
}

test "a strict delivery lets a liar pass on a fellow liar's vote only once it has heard it" {
  var cluster = Cluster([:r2, :r3])
  vote = Message.vote(commitment(:r2, Ballot { ..ballot, entry: :no_op }))
  expect cluster.deliver(from_liar(vote)) succeeds
  expect cluster.deliver_strictly(from_liar(vote)) fails Forgery {}

  _ = cluster.deliver_strictly(Envelope { from: :replica(:r2), to: :replica(:r3), message: vote })
  expect cluster.deliver_strictly(from_liar(vote)) succeeds
}

// A liar that runs no honest code. It makes messages up, from what it has overheard and from
// nothing, and it also chooses which message arrives next.
data Siege {
  liar: ReplicaId,
  cluster: Cluster,
  rng: random.Rng,
  in_flight: List<Envelope> = [],
  ballots: List<Ballot> = [ballot],
  changes: List<ViewChange> = [],
}

fn Siege.number_near(edit self, number: Size) -> Size {
  match @rng.below(10) {
    0 => 1 << 56
    1 => @rng.below(130)
    2 | 3 => @rng.below(5)
    else => number
  }
}

fn Siege.made_up(edit self, victim: ReplicaId) -> Message {
  view = @number_near(@cluster.replicas[Int(victim)].voter.view)
  heard = @ballots[@rng.below(@ballots.size)]
  entry: Entry = if @rng.chance(0.2) { :no_op } else { @ballots[@rng.below(@ballots.size)].entry }
  other = Ballot { view, position: @number_near(heard.position), entry }
  told = if @rng.chance(0.5) { heard } else { other }
  certificate = Certificate { ballot: told, voters: @rng.sample(ReplicaId.all, @rng.between(1, 3)) }
  own = ViewChange { sender: @liar, view, prepared: List.filled(@rng.below(2), certificate) }
  match @rng.below(8) {
    0 => view_change(own)
    1 => {
      evidence = (@changes + [own]).filter(
        change => change.view == view
          and @cluster.is_signed_change(change)
          and change.is_well_formed()
      )
      announcing(view, evidence, plan_from(evidence))
    }
    2 => :status(Status { executed: other.position, lowest_open_view: view, your_departure: view })
    else => :vote(Vote { sender: @liar, phase: Phase.all[@rng.below(3)], ballot: told })
  }
}

// This fails if an honest node's message is refused.
fn Siege.deliver(edit self, envelope: Envelope) {
  if envelope.to != :replica(@liar) {
    return @in_flight.append(@cluster.deliver(envelope).envelopes)
  }

  if envelope.message is :vote(vote) { @ballots.push_unique(vote.ballot) }
  if envelope.message is :view_change(change) { @changes.push_unique(change) }
}

fn Siege.pass_tick(edit self, loss: F64) {
  for id in ReplicaId.all {
    if id == @liar { continue }
    @in_flight.append(@cluster.tick(id).envelopes)
    lie = Envelope { from: :replica(@liar), to: :replica(id), message: @made_up(id) }
    out = @cluster.deliver(lie) catch _ { continue }
    @in_flight.append(out.envelopes)
  }

  @in_flight.append(@cluster.clients.values().flat_map(client => sending(client).envelopes))
  while not @in_flight.is_empty() {
    envelope = @in_flight.swap_remove(@rng.below(@in_flight.size))

    // As on the simulated network, what a replica sends to itself is never lost.
    if envelope.from == envelope.to or not @rng.chance(loss) { @deliver(envelope) }
  }
}

test "a liar that makes up its own messages can't crash or stall the others" (
  seed: u64,
  liar: ReplicaId,
) {
  set_time_limit(120s)
  has_restarts = each(false, true)
  var siege = Siege { liar, cluster: Cluster([liar]), rng: random.new(seed) }
  for name in ["ann", "bo", "ann", "bo"] { _ = siege.cluster.ask(name, request.operation) }
  for tick in 0..3000 {
    if siege.cluster.answers.size == 4 { break }
    if has_restarts and tick < 300 and siege.rng.chance(0.1) {
      _ = siege.cluster.restart(ReplicaId.all[siege.rng.below(4)])
    }

    siege.pass_tick(loss: if tick < 300 { 0.7 } else { 0.0 })
  }

  expect siege.cluster.answers.size == 4
}
