// Runs decided entries on the tracker. A lying primary can order a request twice, so this remembers
// what it has done.
import ./protocol { Ballot, Entry, Request }
import ./tracker { Outcome, Tracker }

pub type Service {
  pub readonly log: List<Ballot>,  // What it has executed at each position.
  pub readonly tracker: Tracker,
  pub readonly outcomes: Map<Request, Outcome>,
}

pub fn Service.new() -> Service { Service { log: [], tracker: Tracker(), outcomes: Map() } }

pub fn Service.execute(edit self, take ballot: Ballot) {
  claim @log == old @log + [old ballot]

  // A request takes effect once, and its outcome never changes.
  claim if (old ballot).entry is :request(request) {
    @outcomes.has(request) and (not (old @outcomes).has(request) or @tracker == old @tracker)
  }

  claim every request, outcome in old @outcomes { @outcomes.get(request) == outcome }

  if ballot.entry is :request(request) and not @outcomes.has(request) {
    @outcomes[request] = @tracker.apply(request.operation)
  }

  @log.push(ballot)
}

test "a request that's ordered twice takes effect once, and a no-op does nothing" {
  first = Request { client: "ann", number: 0, operation: :open("Slow search") }
  second = Request { ..first, number: 1 }
  entries: List<Entry> = [:request(first), :no_op, :request(first), :request(second)]
  var service = Service()
  for position, entry in entries { service.execute(Ballot { view: 0, position, entry }) }
  expect service.log.size == 4 and service.tracker.tickets.size == 2
  expect service.outcomes.get(first) == :opened(1) and service.outcomes.get(second) == :opened(2)
}
