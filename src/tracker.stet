// The state machine that every replica runs. It knows nothing about replication.

// Tickets are numbered from 1, in the order that they were opened.
pub type Operation = open(title: Text) | assign(ticket: Int, person: Text) | close(ticket: Int)

pub type Outcome =
  | opened(ticket: Int)
  | assigned(ticket: Int, person: Text)
  | closed(ticket: Int)
  | no_such_ticket(ticket: Int)
  | already_closed(ticket: Int)

pub data Ticket { title: Text, assignee: Text? = none, is_closed: Bool = false }

pub type Tracker { pub readonly tickets: List<Ticket> }

pub fn Tracker.new() -> Tracker { Tracker { tickets: [] } }

pub fn Tracker.apply(edit self, operation: Operation) -> Outcome {
  // No ticket is lost or renamed, and a closed one never changes.
  claim @tickets.size >= old @tickets.size
  claim every at, was in old @tickets {
    @tickets[at].title == was.title and (not was.is_closed or @tickets[at] == was)
  }

  match operation {
    :open(title) => {
      @tickets.push(Ticket { title })
      :opened(@tickets.size)
    }
    :assign(ticket, person) => {
      if @refusal(ticket) is some(refusal) { return refusal }
      @tickets[ticket - 1].assignee = person
      :assigned(ticket, person)
    }
    :close(ticket) => {
      if @refusal(ticket) is some(refusal) { return refusal }
      @tickets[ticket - 1].is_closed = true
      :closed(ticket)
    }
  }
}

// Returns the reason why this ticket can't be changed, if there is one.
fn Tracker.refusal(self, ticket: Int) -> Outcome? {
  if not (1 <= ticket <= @tickets.size) { return :no_such_ticket(ticket) }
  if @tickets[ticket - 1].is_closed { :already_closed(ticket) } else { none }
}
