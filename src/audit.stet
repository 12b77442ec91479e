// Looks over a finished run for harm, which shows what more than one liar can do.
import ./client { Answer }
import ./protocol { Position, ReplicaId, Request }
import ./simulation { Simulation }

pub data Divergence { position: Position, first: ReplicaId, second: ReplicaId }

pub data Audit { divergence: Divergence?, false_answers: List<Answer>, unanswered: List<Request> }

pub fn Audit.of(run: Simulation) -> Audit {
  Audit {
    divergence: earliest_divergence(run),
    false_answers: run.cluster.answers.filter(answer => not is_true(run, answer)),
    unanswered: run.cluster.clients.values()
      .flat_map(client => copy client.requests[client.answered..]),
  }
}

pub fn Audit.is_safe(self) -> Bool { @divergence is none and @false_answers.is_empty() }

fn earliest_divergence(run: Simulation) -> Divergence? {
  honest = run.honest_ids()
  longest = try honest.max_by(id => run.replica(id).service.log.size)
  for position, ballot in run.replica(longest).service.log {
    for id in honest {
      if run.replica(id).service.log.get(position) is some(other) and other.entry != ballot.entry {
        return Divergence { position, first: longest, second: id }
      }
    }
  }

  none
}

// Some honest replica has this outcome for the request, and none has another.
fn is_true(run: Simulation, answer: Answer) -> Bool {
  outcomes =
    run.honest_ids().filter_map(id => run.replica(id).service.state.outcomes.get(answer.request))
  not outcomes.is_empty() and outcomes.all(outcome => outcome == answer.outcome)
}
