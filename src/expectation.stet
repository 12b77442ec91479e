// What a script may expect of a run, and whether that's so at one moment. `simulation.play` has
// each expectation judged where it stands.
import ./network { Tick }
import ./protocol { ReplicaId, View }
import ./simulation { Simulation }
import ./timeline { shows_acceptance, shows_catch, shows_rejection }
import ./tracker { Outcome }

pub type Condition =
  | accepted(client: Text, number: Int, Outcome)  // The number counts from 0, as a request's does.
  | in_view(ReplicaId, view: Int)
  | waiting_for(ReplicaId, view: Int)
  | executed(ReplicaId, positions: Int)
  | caught(ReplicaId, culprit: ReplicaId)
  | rejected(ReplicaId, view: Int)

// Its words are those that follow `expect` in the script, single-spaced.
pub data Expectation { line_number: Int, words: Text, condition: Condition }

// What was there, in place of what was expected.
pub type Found =
  | accepted(Outcome)
  | no_answer
  | in_view(View)
  | waiting_for(View)
  | executed(positions: Size)
  | not_yet

pub data Unmet { expectation: Expectation, tick: Tick, found: Found }

// This goes by the timeline's records and the replicas, and shares nothing with the code below.
spec fn meets(run: Simulation, condition: Condition) -> Bool {
  replicas = run.cluster.replicas
  records = run.timeline.records
  match condition {
    :accepted(client, number, outcome) => shows_acceptance(records, client, number, outcome)
    :in_view(id, view) => replicas[Int(id)].voter.view == view and not is_waiting(run, id)
    :waiting_for(id, view) => replicas[Int(id)].voter.view == view and is_waiting(run, id)
    :executed(id, positions) => replicas[Int(id)].service.log.size == positions
    :caught(id, culprit) => shows_catch(records, id, culprit)
    :rejected(id, view) => shows_rejection(records, id, view)
  }
}

spec fn is_waiting(run: Simulation, id: ReplicaId) -> Bool {
  voter = run.cluster.replicas[Int(id)].voter
  voter.view > 0 and not voter.mandates.has(voter.view)
}

// Returns none if the expectation is met just now.
pub fn judge(run: Simulation, expectation: Expectation) -> Unmet? {
  claim result is not none or meets(run, expectation.condition)
  claim if result is some(miss) {
    miss.expectation == expectation
      and miss.tick == run.now
      and if expectation.condition is :accepted(client, number, wanted)
          and miss.found is :accepted(other) {
            other != wanted and shows_acceptance(run.timeline.records, client, number, other)
          } else {
            not meets(run, expectation.condition)
          }
  }

  found = try found_instead(run, expectation.condition)
  Unmet { expectation, tick: run.now, found }
}

// Returns none if the condition is met.
fn found_instead(run: Simulation, condition: Condition) -> Found? {
  timeline = run.timeline
  match condition {
    :accepted(client, number, outcome) => {
      accepted = timeline.acceptances.get((client, number)) else return :no_answer
      if accepted == outcome { none } else { :accepted(accepted) }
    }
    :in_view(id, view) | :waiting_for(id, view) => {
      voter = run.replica(id).voter
      if voter.view == view and voter.is_active() == (condition is :in_view(_, _)) { return none }
      if voter.is_active() { :in_view(voter.view) } else { :waiting_for(voter.view) }
    }
    :executed(id, positions) => {
      executed = run.replica(id).service.log.size
      if executed == positions { none } else { :executed(executed) }
    }
    :caught(id, culprit) => if timeline.catches.has((id, culprit)) { none } else { :not_yet }
    :rejected(id, view) => if timeline.rejections.has((id, view)) { none } else { :not_yet }
  }
}
