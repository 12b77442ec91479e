// The scripted lies. A liar runs the honest code, and the adversary rewrites what that sends. The
// proof of agreement assumes nothing about this module.
import ./evidence { Certificate, NewView, ViewChange, plan_from }
import ./messages { Address, Envelope, Message, Outbox }
import ./protocol { Ballot, Entry, ReplicaId, Reply, Request, Vote }
import ./tracker { Outcome }

// A message goes through the lies in this order, so that none undoes another. A plan is spoiled
// only once it's been rebuilt, and a vote is forged from the true one.
pub table Lie   | word: Str {
  silent        | "silent"
  deaf          | "deaf"
  false_reply   | "false-reply"
  hide_evidence | "hide-evidence"
  thin_evidence | "thin-evidence"
  bad_plan      | "bad-plan"
  forge         | "forge"
  equivocate    | "equivocate"
  skip          | "skip"
  false_alarm   | "false-alarm"
}

// An empty audience is everyone.
pub data Tactic { liar: ReplicaId, lie: Lie, audience: List<Address> = [] }

pub type Adversary {
  pub tactics: List<Tactic> = [],
  // What each liar has had from the clients, in the order that it first arrived.
  received: Map<ReplicaId, Set<Request>> = Map(),
}

pub fn Adversary.new() -> Adversary { Adversary {} }

// A liar also ignores its own votes when others pass them back, or it would believe its own lies.
pub fn Adversary.is_ignoring(self, envelope: Envelope) -> Bool {
  @tactics.any(tactic => {
    is_echo = envelope.message is :vote(vote) and vote.sender == tactic.liar
    (tactic.lie == :deaf or is_echo) and tactic.covers(envelope.to, envelope.from)
  })
}

// Sees each message that a liar takes in, and keeps the requests to tell other stories with.
pub fn Adversary.overhear(edit self, liar: ReplicaId, message: Message) {
  if message is :request(request) { @received.get_or_insert(liar, Set()).add(request) }
}

// Sees all that any node sends, and returns what goes out in its place.
pub fn Adversary.intercept(self, take out: Outbox) -> Outbox {
  // No lie changes who a message is from or to. A new view has no other signature than that.
  claim every sent in result.envelopes {
    any meant in old out.envelopes { sent.from == meant.from and sent.to == meant.to }
  }

  if out.owner is :replica(id) and @tactics.any(tactic => tactic.liar == id) {
    out.envelopes = out.envelopes.flat_map(envelope => @distort(id, envelope))
  }

  out
}

// A liar never lies to itself, so it keeps its place in the protocol.
fn Tactic.covers(self, liar: Address, other: Address) -> Bool {
  liar == :replica(@liar) and other != liar and (@audience.is_empty() or @audience.has(other))
}

// Lies add up, and each is told once, however many tactics ask for it.
fn Adversary.distort(self, liar: ReplicaId, envelope: Envelope) -> List<Envelope> {
  tactics = @tactics.filter(tactic => tactic.covers(envelope.from, envelope.to))
  var messages: List<Message> = [envelope.message]
  for lie in Lie.all {
    if not tactics.any(tactic => tactic.lie == lie) { continue }
    messages = messages.flat_map(message => @lies_for(liar, lie, message))
  }

  messages.map(message => Envelope { ..envelope, message })
}

fn Adversary.lies_for(self, liar: ReplicaId, lie: Lie, truth: Message) -> List<Message> {
  match (lie, truth) {
    (:silent, _) => []
    (:equivocate, :vote(vote)) if vote.sender == liar => {
      [:vote(Vote { ..vote, ballot: @other_story(liar, vote.ballot) })]
    }
    (:skip, :vote(vote)) if vote.sender == liar and vote.phase == :pre_prepare => {
      [:vote(Vote { ..vote, ballot: Ballot { ..vote.ballot, position: vote.ballot.position + 1 } })]
    }
    (:false_reply, :reply(reply)) => {
      List.filled(2, Message.reply(Reply { ..reply, outcome: falsified(reply.outcome) }))
    }
    (:false_alarm, :status(status)) => {
      [
        truth,
        :view_change(Frozen.of(ViewChange {
          sender: liar,
          view: status.lowest_open_view,
          prepared: [],
        })),
      ]
    }
    (:hide_evidence, :view_change(change)) => [:view_change(Frozen.of(hidden(liar, change)))]
    (:hide_evidence, :new_view(new_view)) => {
      [rebuilt(new_view, new_view.evidence.map(change => hidden(liar, change)))]
    }
    (:thin_evidence, :new_view(new_view)) => [
      rebuilt(new_view, List.filled(3, new_view.evidence[0])),
    ]
    (:bad_plan, :new_view(new_view)) => [
      :new_view(Frozen.of(NewView { ..new_view, plan: spoiled(new_view.plan) })),
    ]
    (:forge, _) => @forgeries(liar, truth) + [truth]
    else => [truth]
  }
}

// The same position with the newest other request that the liar has received, or else a no-op.
fn Adversary.other_story(self, liar: ReplicaId, ballot: Ballot) -> Ballot {
  if @received.get(liar) is some(requests) {
    for at in reverse 0..requests.size {
      entry = Entry.request(requests.key_at(at))
      if entry != ballot.entry { return Ballot { ..ballot, entry } }
    }
  }

  Ballot { ..ballot, entry: :no_op }
}

// Votes and replies in the others' names, and a certificate that nobody voted for.
fn Adversary.forgeries(self, liar: ReplicaId, truth: Message) -> List<Message> {
  others = ReplicaId.all.filter(id => id != liar)
  match truth {
    :vote(vote) => {
      ballot = @other_story(liar, vote.ballot)
      others.map(sender => Message.vote(Vote { ..vote, sender, ballot }))
    }
    :reply(reply) => {
      others.map(sender => Message.reply(Reply {
        ..reply,
        sender,
        outcome: falsified(reply.outcome),
      }))
    }
    :view_change(change) => {
      ballot = Ballot { view: change.view - 1, position: 0, entry: :no_op }
      [
        :view_change(Frozen.of(ViewChange {
          ..change,
          prepared: [Certificate { ballot, voters: others }],
        })),
      ]
    }
    else => []
  }
}

fn falsified(outcome: Outcome) -> Outcome {
  match outcome {
    :opened(ticket) => :opened(ticket + 100)
    :assigned(ticket, _) | :closed(ticket) => :no_such_ticket(ticket)
    :no_such_ticket(ticket) | :already_closed(ticket) => :closed(ticket)
  }
}

fn hidden(liar: ReplicaId, change: ViewChange) -> ViewChange {
  if change.sender == liar {
    ViewChange { sender: liar, view: change.view, prepared: [] }
  } else {
    change
  }
}

fn rebuilt(new_view: NewView, take evidence: List<ViewChange>) -> Message {
  :new_view(Frozen.of(NewView { view: new_view.view, plan: plan_from(evidence), evidence }))
}

// Blanks the plan's last request, or pads a plan that has none.
fn spoiled(take plan: List<Entry>) -> List<Entry> {
  if plan.find_last_where(entry => entry != :no_op) is some(at) {
    plan[at] = :no_op
  } else {
    plan.push(:no_op)
  }

  plan
}
