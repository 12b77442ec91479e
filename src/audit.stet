// Looks over a finished run for harm, which shows what more than one liar can do.
import ./authorship { is_made }
import ./client { Answer }
import ./cluster { Cluster, answers_are_true, is_answered, replicas_agree }
import ./protocol { Position, ReplicaId, Request }
import ./simulation { Simulation }
import ./tracker { Outcome }

pub data Divergence { position: Position, first: ReplicaId, second: ReplicaId }

pub data Audit {
  divergence: Divergence?,
  false_answers: List<Answer>,
  unconfirmed: List<Answer>,
  unanswered: List<Request>,
}

// A reason why a run hasn't passed.
pub type Finding = diverged | fooled | unconfirmed | unanswered | unmet(line_number: Int)

// Both replicas are honest, and they executed different entries at this position.
pub spec fn differ(cluster: Cluster, a: ReplicaId, b: ReplicaId, position: Position) -> Bool {
  first = cluster.replicas[Int(a)].service.log
  second = cluster.replicas[Int(b)].service.log
  not cluster.liars.has(a)
    and not cluster.liars.has(b)
    and position < first.size
    and position < second.size
    and first[position].entry != second[position].entry
}

// An honest replica has another outcome for the request.
pub spec fn is_false(cluster: Cluster, answer: Answer) -> Bool {
  any id: ReplicaId {
    honest_outcome(cluster, id, answer.request) is some(other) and other != answer.outcome
  }
}

// No honest replica has executed the request, so the answer may be right or wrong.
pub spec fn is_unconfirmed(cluster: Cluster, answer: Answer) -> Bool {
  every id: ReplicaId { honest_outcome(cluster, id, answer.request) is none }
}

spec fn honest_outcome(cluster: Cluster, id: ReplicaId, request: Request) -> Outcome? {
  if cluster.liars.has(id) { return none }
  cluster.replicas[Int(id)].service.state.outcomes.get(request)
}

pub spec fn is_unharmed(cluster: Cluster) -> Bool {
  (every a: ReplicaId, b: ReplicaId, position: Position { not differ(cluster, a, b, position) })
    and every answer in cluster.answers { not is_false(cluster, answer) }
}

pub spec fn has_unconfirmed(cluster: Cluster) -> Bool {
  any answer in cluster.answers { is_unconfirmed(cluster, answer) }
}

pub spec fn has_finding(run: Simulation, finding: Finding) -> Bool {
  cluster = run.cluster
  match finding {
    :diverged => any a: ReplicaId, b: ReplicaId, position: Position {
      differ(cluster, a, b, position)
    }
    :fooled => any answer in cluster.answers { is_false(cluster, answer) }
    :unconfirmed => has_unconfirmed(cluster)
    :unanswered => any request: Request {
      is_made(cluster.clients, request) and not is_answered(cluster.answers, request)
    }
    :unmet(line_number) => any miss in run.unmet { miss.expectation.line_number == line_number }
  }
}

pub spec fn has_passed(run: Simulation) -> Bool {
  not has_finding(run, :diverged)
    and not has_finding(run, :fooled)
    and not has_finding(run, :unconfirmed)
    and not has_finding(run, :unanswered)
    and run.unmet.is_empty()
}

pub spec fn Audit.is_true_of(self, run: Simulation) -> Bool {
  (@divergence is not none) == has_finding(run, :diverged)
    and @false_answers.is_empty() != has_finding(run, :fooled)
    and @unconfirmed.is_empty() != has_finding(run, :unconfirmed)
    and @unanswered.is_empty() != has_finding(run, :unanswered)
}

pub proof fn harm_takes_two_liars(cluster: Cluster) {
  require cluster.liars.size <= 1
  claim is_unharmed(cluster)
  claim not has_unconfirmed(cluster)

  suspect = cluster.liars.first() else ReplicaId.r0
  prove every a: ReplicaId, b: ReplicaId, position: Position {
    not differ(cluster, a, b, position)
  } by {
    if differ(cluster, a, b, position) { replicas_agree(cluster, suspect, a, b, position) }
  }

  prove every answer in cluster.answers {
    not is_false(cluster, answer) and not is_unconfirmed(cluster, answer)
  } by {
    answers_are_true(cluster, suspect, answer)
  }
}

pub fn Audit.of(run: Simulation) -> Audit {
  claim result.is_safe() == is_unharmed(run.cluster)
  claim result.unconfirmed.is_empty() == not has_unconfirmed(run.cluster)

  // The divergence that it names is real, and there's none before it.
  claim if result.divergence is some(found) {
    differ(run.cluster, found.first, found.second, found.position)
  }

  claim every a: ReplicaId, b: ReplicaId, position: Position {
    if differ(run.cluster, a, b, position) {
      result.divergence is some(found) and found.position <= position
    }
  }

  // It lists every false answer, every unconfirmed one and every unanswered request, and no others.
  claim every answer in run.cluster.answers {
    if is_false(run.cluster, answer) { result.false_answers.has(answer) }
  }

  claim every answer in result.false_answers {
    run.cluster.answers.has(answer) and is_false(run.cluster, answer)
  }

  claim every answer in run.cluster.answers {
    if is_unconfirmed(run.cluster, answer) { result.unconfirmed.has(answer) }
  }

  claim every answer in result.unconfirmed {
    run.cluster.answers.has(answer) and is_unconfirmed(run.cluster, answer)
  }

  claim every request: Request {
    result.unanswered.has(request)
      == (is_made(run.cluster.clients, request) and not is_answered(run.cluster.answers, request))
  }

  claim result.is_true_of(run)

  audit = Audit {
    divergence: earliest_divergence(run),
    false_answers: run.cluster.answers.filter(answer => is_contradicted(run, answer)),
    unconfirmed: run.cluster.answers.filter(answer => not can_be_checked(run, answer)),
    unanswered: unanswered_requests(run.cluster),
  }

  prove if audit.unanswered.first() is some(request) {
    audit.unanswered.has(request)
      and is_made(run.cluster.clients, request)
      and not is_answered(run.cluster.answers, request)
  }

  prove audit.false_answers.is_empty() != has_finding(run, :fooled)
  audit
}

pub fn Audit.is_safe(self) -> Bool { @divergence is none and @false_answers.is_empty() }

pub fn Audit.findings(self, run: Simulation) -> Set<Finding> {
  proved require @is_true_of(run)
  claim every finding: Finding { result.has(finding) == has_finding(run, finding) }
  claim result.is_empty() == has_passed(run)

  var findings = Set.of(run.unmet.map(miss => Finding.unmet(miss.expectation.line_number)))
  if @divergence is not none { findings.add(:diverged) }
  if not @false_answers.is_empty() { findings.add(:fooled) }
  if not @unconfirmed.is_empty() { findings.add(:unconfirmed) }
  if not @unanswered.is_empty() { findings.add(:unanswered) }
  findings
}

fn earliest_divergence(run: Simulation) -> Divergence? {
  claim if result is some(found) {
    differ(run.cluster, found.first, found.second, found.position)
  }

  claim every a: ReplicaId, b: ReplicaId, position: Position {
    if differ(run.cluster, a, b, position) { result is some(found) and found.position <= position }
  }

  honest = run.honest_ids()
  longest = try honest.max_by(id => run.replica(id).service.log.size)
  for position, ballot in run.replica(longest).service.log {
    for id in honest {
      if run.replica(id).service.log.get(position) is some(other) and other.entry != ballot.entry {
        return Divergence { position, first: longest, second: id }
      }
    }
  }

  none
}

fn unanswered_requests(cluster: Cluster) -> List<Request> {
  claim every request: Request {
    result.has(request)
      == (is_made(cluster.clients, request) and not is_answered(cluster.answers, request))
  }

  cluster.clients.values().flat_map(client => copy client.requests[client.answered..])
}

fn is_contradicted(run: Simulation, answer: Answer) -> Bool {
  claim result == is_false(run.cluster, answer)

  run.honest_ids().any(id => {
    run.replica(id).service.state.outcomes.get(answer.request) is some(outcome)
      and outcome != answer.outcome
  })
}

fn can_be_checked(run: Simulation, answer: Answer) -> Bool {
  claim result == not is_unconfirmed(run.cluster, answer)

  run.honest_ids().any(id => run.replica(id).service.state.outcomes.has(answer.request))
}
