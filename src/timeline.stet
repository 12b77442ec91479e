// What happened in a run, and when. The report prints it, and expectations look things up in it.
import ./evidence { NewView }
import ./messages { Address, Envelope, Event, Message, Outbox }
import ./network { Kind, Tick, kind_of }
import ./protocol { ReplicaId, primary_of }
import ./tracker { Outcome }
import ./versions { Version, Versions }

pub type Happening =
  | event(by: Address, Event<Version>)
  | announced(by: Address, Version)
  | forgery(by: ReplicaId, Kind)  // Only the first of each kind is recorded.
  | message(Envelope, Fate)       // Only in a traced run.
  | gave_up

// A message is recorded once: when it arrives, when it's lost, or else when the run ends.
pub type Fate = arrived | lost | on_its_way

pub data Record { tick: Tick, happening: Happening }

pub type Timeline {
  is_traced: Bool,
  pub readonly records: List<Record> = [],
  pub readonly versions: Versions = Versions(),
  pub readonly forgeries: Map<(ReplicaId, Kind), Int> = Map(),
  // These index the records, so that judging an expectation needn't search them.
  pub readonly acceptances: Map<(Text, Int), Outcome> = Map(),  // By client and request number.
  pub readonly catches: Set<(ReplicaId, ReplicaId)> = Set(),  // The first caught the second.
  pub readonly rejections: Set<(ReplicaId, Int)> = Set(),  // It rejected a version of that view.
}
  // The indexes have just what the records show.
  claim every id: ReplicaId, culprit: ReplicaId {
    @catches.has((id, culprit)) == shows_catch(@records, id, culprit)
  }
  claim every id: ReplicaId, view: Int {
    @rejections.has((id, view)) == shows_rejection(@records, id, view)
  }
  claim every request, outcome in @acceptances {
    shows_acceptance(@records, request.0, request.1, outcome)
  }
  claim every record in @records {
    if record.happening is :event(_, :accepted(answer)) {
      @acceptances.has((answer.request.client, answer.request.number))
    }
  }

pub spec fn shows_catch(records: [Record], id: ReplicaId, culprit: ReplicaId) -> Bool {
  any record in records {
    record.happening is :event(:replica(by), :caught(first, _))
      and by == id
      and primary_of(first.view) == culprit
  }
}

pub spec fn shows_rejection(records: [Record], id: ReplicaId, view: Int) -> Bool {
  any record in records {
    record.happening is :event(:replica(by), :rejected(version, _))
      and by == id
      and version.view == view
  }
}

pub spec fn shows_acceptance(
  records: [Record],
  client: Str,
  number: Int,
  outcome: Outcome,
) -> Bool {
  any record in records {
    record.happening is :event(_, :accepted(answer))
      and answer.request.client == client
      and answer.request.number == number
      and answer.outcome == outcome
  }
}

pub fn Timeline.new(is_traced: Bool) -> Timeline { Timeline { is_traced } }

// What a node sends to itself never crosses the network, so it isn't traced.
pub fn Timeline.trace(edit self, now: Tick, envelope: Envelope, fate: Fate) {
  if @is_traced and envelope.from != envelope.to { @record(now, :message(envelope, fate)) }
}

// Takes what really goes out, since a liar can change even a new view that it resends.
pub fn Timeline.note_outbox(edit self, now: Tick, out: Outbox, is_honest: Bool) {
  // What a liar thinks means nothing, so its events aren't recorded.
  if is_honest {
    for event in out.events { @record(now, :event(out.owner, @with_version(event))) }
  }

  for envelope in out.envelopes {
    if envelope.to != out.owner and envelope.message is :new_view(new_view) {
      @note_announcement(now, out.owner, new_view, is_honest)
    }
  }
}

pub fn Timeline.note_forgery(edit self, now: Tick, liar: ReplicaId, message: Message) {
  kind = kind_of(message)
  if not @forgeries.has((liar, kind)) { @record(now, :forgery(liar, kind)) }
  @forgeries.increment((liar, kind))
}

pub fn Timeline.note_giving_up(edit self, now: Tick) { @record(now, :gave_up) }

fn Timeline.note_announcement(
  edit self,
  now: Tick,
  by: Address,
  new_view: NewView,
  is_honest: Bool,
) {
  // An honest primary only resends what it announced, and comparing that each time is slow.
  if is_honest and @versions.get(Version { view: new_view.view, number: 1 }) is not none { return }
  if @versions.add(new_view) is some(version) { @record(now, :announced(by, version)) }
}

fn Timeline.with_version(self, event: Event<NewView>) -> Event<Version> {
  match event {
    :entered(new_view) => :entered(@version_of(new_view))
    :rejected(new_view, flaw) => :rejected(@version_of(new_view), flaw)
    :caught(first, second) => :caught(first, second)
    :left_for(view, cause) => :left_for(view, cause)
    :restarted => :restarted
    :accepted(answer) => :accepted(answer)
  }
}

fn Timeline.version_of(self, new_view: NewView) -> Version {
  @versions.find(new_view) else panic("an honest replica only checks what has been announced")
}

fn Timeline.record(edit self, tick: Tick, take happening: Happening) {
  match happening {
    :event(_, :accepted(answer)) =>
      @acceptances[(answer.request.client, answer.request.number)] = answer.outcome
    :event(:replica(id), :caught(first, _)) => @catches.add((id, primary_of(first.view)))
    :event(:replica(id), :rejected(version, _)) => @rejections.add((id, version.view))
    else => {}
  }

  @records.push(Record { tick, happening })
}
