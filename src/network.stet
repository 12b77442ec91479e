// A simulated network that delays, reorders and loses messages. The seed decides how.
import random
import ./messages { Address, Envelope, Message }

pub type Tick = Size
pub type Percent = Int where 0 <= it <= 100

// How many ticks a message may take.
pub data Delay { least: u32, most: u32 } where 1 <= least <= most

pub table Kind | word: Str {
  request      | "request"
  pre_prepare  | "pre-prepare"
  prepare      | "prepare"
  commit       | "commit"
  view_change  | "view-change"
  new_view     | "new-view"
  reply        | "reply"
  status       | "status"
}

// Picks out the messages to drop. A part that's left out matches everything.
pub data Filter { kind: Kind? = none, from: List<Address> = [], to: List<Address> = [] }

type Parcel { due: Tick, serial: Size, envelope: Envelope }

pub type Network {
  pub delay: Delay = Delay { least: 1, most: 3 },
  pub loss: Percent = 0,
  pub filters: List<Filter> = [],
  pub readonly sent: Size = 0,
  pub readonly lost: Size = 0,
  rng: random.Rng,
  in_flight: Heap<Parcel> = Heap(),
}

pub fn Network.new(seed: u64) -> Network { Network { rng: random.new(seed) } }

// Gives the message back if it's lost. One that a node sends to itself always arrives at once.
pub fn Network.send(edit self, now: Tick, take envelope: Envelope) -> Envelope? {
  var due = now
  if envelope.from != envelope.to {
    @sent += 1
    if @filters.any(filter => filter.matches(envelope)) or @rng.below(100) < @loss {
      @lost += 1
      return envelope
    }

    due += @rng.between(@delay.least, @delay.most)
  }

  @in_flight.push(Parcel { due, serial: @sent, envelope }, arrives_before)
  none
}

pub fn Network.next_due(edit self, now: Tick) -> Envelope? {
  if (try @in_flight.peek()).due > now { return none }
  parcel = try @in_flight.pop(arrives_before)
  parcel.envelope
}

// Returns the messages between nodes that haven't arrived yet, in the order sent.
pub fn Network.on_their_way(self) -> List<Envelope> {
  parcels = @in_flight.unordered().filter(parcel => parcel.envelope.from != parcel.envelope.to)
  parcels.sorted_by(parcel => parcel.serial).map(parcel => parcel.envelope)
}

fn arrives_before(a: Parcel, b: Parcel) -> Bool { (a.due, a.serial) < (b.due, b.serial) }

fn Filter.matches(self, envelope: Envelope) -> Bool {
  (@kind is none or @kind == kind_of(envelope.message))
    and (@from.is_empty() or @from.has(envelope.from))
    and (@to.is_empty() or @to.has(envelope.to))
}

pub fn kind_of(message: Message) -> Kind {
  match message {
    :request(_) => :request
    :vote(vote) => match vote.phase {
      :pre_prepare => :pre_prepare
      :prepare => :prepare
      :commit => :commit
    }
    :view_change(_) => :view_change
    :new_view(_) => :new_view
    :reply(_) => :reply
    :status(_) => :status
  }
}
