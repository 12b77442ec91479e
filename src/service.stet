// Runs decided entries on the tracker. A lying primary can order a request twice, so this remembers
// what it has done.
import ./protocol { Ballot, Entry, Request }
import ./tracker { Outcome, Tracker, is_done_as_told, is_right_answer, keeps_tickets }

pub type Service {
  pub readonly log: List<Ballot>,  // What it has executed at each position.
  pub readonly state: State,
}
  claim replay(@log) is some(replayed) and identical(replayed, @state)
  claim every request, _ in @state.outcomes {
    any ballot in @log { ballot.entry == :request(request) }
  }

pub data State { tracker: Tracker, outcomes: Map<Request, Outcome> }

pub fn Service.new() -> Service { Service { log: [], state: State.new() } }

pub fn Service.execute(edit self, take ballot: Ballot) {
  claim @log == old @log + [old ballot]
  claim keeps_outcomes(old @state, @state)
  claim keeps_tickets(old @state.tracker.tickets, @state.tracker.tickets)
  claim is_executed(old ballot.entry, old @state, @state)

  @state.apply(ballot.entry)
  @log.push(ballot)
}

fn State.new() -> State { State { tracker: Tracker(), outcomes: Map() } }

fn State.apply(edit self, entry: Entry) {
  // A request takes effect once, and its outcome never changes.
  claim if entry is :request(request) {
    @outcomes.has(request) and (not (old @outcomes).has(request) or @tracker == old @tracker)
  }

  claim keeps_outcomes(old self, self)

  if entry is :request(request) and not @outcomes.has(request) {
    @outcomes[request] = @tracker.apply(request.operation)
  }
}

// A new request is carried out, and gets the tracker's answer. A repeat or a no-op changes nothing.
pub spec fn is_executed(entry: Entry, was: State, now: State) -> Bool {
  if entry is :request(request) and not was.outcomes.has(request) {
    now.outcomes.get(request) is some(outcome)
      and is_right_answer(was.tracker.tickets, request.operation, outcome)
      and is_done_as_told(was.tracker.tickets, now.tracker.tickets, request.operation, outcome)
      and every other, _ in now.outcomes { other == request or was.outcomes.has(other) }
  } else {
    identical(now, was)
  }
}

pub spec fn keeps_outcomes(was: State, now: State) -> Bool {
  every request, outcome in was.outcomes { now.outcomes.get(request) == outcome }
}

// The state that a log's entries lead to. To a proof, it's none if memory would run out first.
pub spec fn replay(log: [Ballot]) -> State? {
  last = log.last() else return State.new()
  if replay(log[..log.size - 1]) is some(before) { applied(before, last.entry) } else { none }
}

fn applied(state: State, entry: Entry) -> State? {
  var next = copy state
  next.apply(entry)
  next
}

// A log that starts with another's entries gives the same outcomes for those.
pub proof fn longer_log_keeps_outcomes(short: [Ballot], long: [Ballot]) {
  require short.size <= long.size, every at, ballot in short { long[at].entry == ballot.entry }
  decreases long.size
  claim if replay(short) is some(was) and replay(long) is some(now) { keeps_outcomes(was, now) }

  if short.size == long.size {
    // Two replicas may have executed an entry in different views, but a replay ignores views.
    same_entries_replay_alike(short, long)
  } else {
    longer_log_keeps_outcomes(short, long[..long.size - 1])
  }
}

proof fn same_entries_replay_alike(a: [Ballot], b: [Ballot]) {
  require a.size == b.size, every at, ballot in a { b[at].entry == ballot.entry }
  claim identical(replay(a), replay(b))

  if a.size > 0 { same_entries_replay_alike(a[..a.size - 1], b[..b.size - 1]) }
}

test "a request that's ordered twice takes effect once, and a no-op does nothing" {
  first = Request { client: "ann", number: 0, operation: :open("Slow search") }
  second = Request { ..first, number: 1 }
  entries: List<Entry> = [:request(first), :no_op, :request(first), :request(second)]
  var service = Service()
  for position, entry in entries { service.execute(Ballot { view: 0, position, entry }) }
  expect service.log.size == 4 and service.state.tracker.tickets.size == 2
  expect service.state.outcomes.get(first) == :opened(1)
    and service.state.outcomes.get(second) == :opened(2)
}
