// Indexes the events that an expectation can ask about, so that judging one needn't search the
// timeline.
import ./messages { Address, Event }
import ./protocol { ReplicaId, primary_of }
import ./tracker { Outcome }
import ./versions { Version }

pub type Milestones {
  pub readonly accepted: Map<(Text, Int), Outcome> = Map(),  // By client and request number.
  pub readonly caught: Set<(ReplicaId, ReplicaId)> = Set(),  // The first caught the second.
  pub readonly rejected: Set<(ReplicaId, Int)> = Set(),      // It rejected a version of that view.
}

pub fn Milestones.new() -> Milestones { Milestones {} }

pub fn Milestones.note(edit self, by: Address, event: Event<Version>) {
  match event {
    :accepted(answer) => @accepted[(answer.request.client, answer.request.number)] = answer.outcome
    :caught(first, _) => if by is :replica(id) { @caught.add((id, primary_of(first.view))) }
    :rejected(version, _) => if by is :replica(id) { @rejected.add((id, version.view)) }
    :left_for(_, _) | :entered(_) | :restarted => {}
  }
}
