// What a script may expect of a run, and whether that's so at one moment.
import ./cluster { Cluster }
import ./network { Tick }
import ./protocol { ReplicaId, View }
import ./timeline { Timeline }
import ./tracker { Outcome }

pub type Condition =
  | accepted(client: Text, number: Int, Outcome)  // The number counts from 0, as a request's does.
  | in_view(ReplicaId, view: Int)
  | waiting_for(ReplicaId, view: Int)
  | executed(ReplicaId, positions: Int)
  | caught(ReplicaId, culprit: ReplicaId)
  | rejected(ReplicaId, view: Int)

// Its words are those that follow `expect` in the script, single-spaced.
pub data Expectation { line_number: Int, words: Text, condition: Condition }

// What was there, in place of what was expected.
pub type Found =
  | accepted(Outcome)
  | no_answer
  | in_view(View)
  | waiting_for(View)
  | executed(positions: Size)
  | not_yet

pub data Unmet { expectation: Expectation, tick: Tick, found: Found }

// Returns none if the condition is met.
pub fn found_instead(condition: Condition, cluster: Cluster, timeline: Timeline) -> Found? {
  match condition {
    :accepted(client, number, outcome) => {
      accepted = timeline.acceptances.get((client, number)) else return :no_answer
      if accepted == outcome { none } else { :accepted(accepted) }
    }
    :in_view(id, view) | :waiting_for(id, view) => {
      voter = cluster.replicas[Int(id)].voter
      if voter.view == view and voter.is_active() == (condition is :in_view(_, _)) { return none }
      if voter.is_active() { :in_view(voter.view) } else { :waiting_for(voter.view) }
    }
    :executed(id, positions) => {
      executed = cluster.replicas[Int(id)].service.log.size
      if executed == positions { none } else { :executed(executed) }
    }
    :caught(id, culprit) => if timeline.catches.has((id, culprit)) { none } else { :not_yet }
    :rejected(id, view) => if timeline.rejections.has((id, view)) { none } else { :not_yet }
  }
}
