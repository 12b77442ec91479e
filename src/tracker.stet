// The state machine that every replica runs. It knows nothing about replication.

// Tickets are numbered from 1, in the order that they were opened.
pub type Operation = open(title: Text) | assign(ticket: Int, person: Text) | close(ticket: Int)

pub type Outcome =
  | opened(ticket: Int)
  | assigned(ticket: Int, person: Text)
  | closed(ticket: Int)
  | no_such_ticket(ticket: Int)
  | already_closed(ticket: Int)

pub data Ticket { title: Text, assignee: Text? = none, is_closed: Bool = false }

pub type Tracker { pub readonly tickets: List<Ticket> }
  claim every method { keeps_tickets(old @tickets, @tickets) }

// No ticket is lost or renamed, and a closed one never changes.
pub spec fn keeps_tickets(was: [Ticket], now: [Ticket]) -> Bool {
  now.size >= was.size and every at, ticket in was {
    now[at].title == ticket.title and (not ticket.is_closed or now[at] == ticket)
  }
}

// This is the answer that the operation is owed, given the tickets before it.
pub spec fn is_right_answer(tickets: [Ticket], operation: Operation, outcome: Outcome) -> Bool {
  match operation {
    :open(_) => outcome is :opened(ticket) and ticket == tickets.size + 1
    :assign(ticket, _) | :close(ticket) if ticket < 1 or ticket > tickets.size =>
      outcome == :no_such_ticket(ticket)
    :assign(ticket, _) | :close(ticket) if tickets[ticket - 1].is_closed =>
      outcome == :already_closed(ticket)
    :assign(ticket, person) => outcome == :assigned(ticket, person)
    :close(ticket) => outcome == :closed(ticket)
  }
}

// What the answer says was done, and nothing else. So a refusal changes nothing.
pub spec fn is_done_as_told(
  was: [Ticket],
  now: [Ticket],
  operation: Operation,
  outcome: Outcome,
) -> Bool {
  match outcome {
    :opened(_) => operation is :open(title)
      and now == was + [Ticket { title, assignee: none, is_closed: false }]
    :assigned(ticket, person) => touches_only(ticket, was, now)
      and now[ticket - 1] == Ticket { ..was[ticket - 1], assignee: person }
    :closed(ticket) => touches_only(ticket, was, now)
      and now[ticket - 1] == Ticket { ..was[ticket - 1], is_closed: true }
    :no_such_ticket(_) | :already_closed(_) => now == was
  }
}

spec fn touches_only(ticket: Int, was: [Ticket], now: [Ticket]) -> Bool {
  1 <= ticket <= was.size
    and now.size == was.size
    and every at, other in was { at == ticket - 1 or now[at] == other }
}

pub fn Tracker.new() -> Tracker {
  claim result.tickets.is_empty()

  Tracker { tickets: [] }
}

pub fn Tracker.apply(edit self, operation: Operation) -> Outcome {
  claim is_right_answer(old @tickets, operation, result)
  claim is_done_as_told(old @tickets, @tickets, operation, result)
  claim never panics

  match operation {
    :open(title) => {
      @tickets.push(Ticket { title })
      :opened(@tickets.size)
    }
    :assign(ticket, person) => {
      if @refusal(ticket) is some(refusal) { return refusal }
      @tickets[ticket - 1].assignee = person
      :assigned(ticket, person)
    }
    :close(ticket) => {
      if @refusal(ticket) is some(refusal) { return refusal }
      @tickets[ticket - 1].is_closed = true
      :closed(ticket)
    }
  }
}

// Returns the reason why this ticket can't be changed, if there is one.
fn Tracker.refusal(self, ticket: Int) -> Outcome? {
  if not (1 <= ticket <= @tickets.size) { return :no_such_ticket(ticket) }
  if @tickets[ticket - 1].is_closed { :already_closed(ticket) } else { none }
}
