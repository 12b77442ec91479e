// What it means that a request really came from its client. Nothing here is compiled.
import ./client { Client }
import ./evidence { ViewChange }
import ./messages { Message }
import ./protocol { Entry, Request }

pub type Clients = Map<Text, Client>

// The client that's named asked for just this, under this number.
pub spec fn is_made(clients: Clients, request: Request) -> Bool {
  clients.get(request.client) is some(maker)
    and request.number < maker.requests.size
    and maker.requests[request.number] == request
}

pub spec fn is_real(clients: Clients, entry: Entry) -> Bool {
  if entry is :request(request) { is_made(clients, request) } else { true }
}

// A reply is left out. It speaks for a replica, and a client ignores one that it isn't waiting on.
pub spec fn invents_nothing(clients: Clients, message: Message) -> Bool {
  match message {
    :request(request) => is_made(clients, request)
    :vote(vote) => is_real(clients, vote.ballot.entry)
    :view_change(change) => has_real_entries(clients, change)
    :new_view(new_view) => {
      (every change in new_view.evidence { has_real_entries(clients, change) })
        and every entry in new_view.plan { is_real(clients, entry) }
    }
    :reply(_) | :status(_) => true
  }
}

spec fn has_real_entries(clients: Clients, change: ViewChange) -> Bool {
  every certificate in change.prepared { is_real(clients, certificate.ballot.entry) }
}
