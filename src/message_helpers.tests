// Short ways for tests to write the messages of a view change.
import ./evidence { Certificate, NewView, ViewChange }
import ./messages { Message }
import ./protocol { Ballot, Entry, ReplicaId, View }

// Each ballot gets a certificate from a quorum.
pub fn leaving(sender: ReplicaId, view: View, prepared: [Ballot] = []) -> ViewChange {
  certificates = prepared.map(ballot => Certificate { ballot, voters: [:r0, :r2, :r3] })
  ViewChange { sender, view, prepared: certificates }
}

pub fn view_change(change: ViewChange) -> Message { :view_change(Frozen.of(change)) }

pub fn announcing(view: View, evidence: [ViewChange], plan: [Entry]) -> Message {
  :new_view(Frozen.of(NewView { view, evidence, plan }))
}

// Each of these replicas leaves for the view, with nothing prepared.
pub fn departures(senders: [ReplicaId], view: View) -> List<Message> {
  senders.map(sender => view_change(leaving(sender, view)))
}
