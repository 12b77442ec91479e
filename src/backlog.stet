// The requests that a replica has heard from their clients and hasn't executed, oldest first.
import ./protocol { Request }

pub type Backlog {
  pub readonly requests: Set<Request> = Set(),
  // Taking a request from the middle would be slow, so one that's executed out of turn stays here
  // until it reaches the front. The first is always in `requests`.
  pub readonly arrivals: Deque<Request> = Deque(),
}

pub fn Backlog.new() -> Backlog { Backlog {} }

pub fn Backlog.size(self) -> Size { @requests.size }

pub fn Backlog.is_empty(self) -> Bool { @arrivals.is_empty() }

// Returns false if it has the request already.
pub fn Backlog.add(edit self, request: Request) -> Bool {
  if not @requests.add(request) { return false }
  @arrivals.push_back(request)
  true
}

// Returns true if that was the oldest request.
pub fn Backlog.remove(edit self, request: Request) -> Bool {
  @requests.swap_remove(request)
  before = @arrivals.size
  while @arrivals.first() is some(oldest) and not @requests.has(oldest) {
    _ = @arrivals.pop_front()
  }

  @arrivals.size < before
}

pub fn Backlog.clear(edit self) {
  @requests.clear()
  @arrivals.clear()
}

test "a backlog counts each request once, and knows its oldest whatever order they leave in" {
  requests = List.filled_by(3, number => Request { client: "ann", number, operation: :close(1) })
  var backlog = Backlog()
  for request in requests { expect backlog.add(request) and not backlog.add(request) }
  expect not backlog.remove(requests[1]) and backlog.size() == 2
  expect backlog.remove(requests[0]) and not backlog.remove(requests[0]) and not backlog.is_empty()
  expect backlog.remove(requests[2]) and backlog.is_empty() and backlog.size() == 0
}
