// One replica: it orders requests by three rounds of messages, and executes them in that order.
part replica_views, replica_resending, replica_restarting

import ./backlog { Backlog }
import ./evidence { NewView, ViewChange, ballots_in, has_no_ties, plan_from }
import ./messages { Address, Cause, Message, Outbox, Status }
import ./protocol {
  Ballot, Entry, Position, ReplicaId, Reply, Request, View, Vote, backing, commitment, is_quorum,
  primary_of,
}
import ./service { Service, keeps_outcomes }
import ./sweeper { Sweeper }
import ./tracker { keeps_tickets }
import ./voter { Voter, forgets_nothing, grows, was_committed }

// A backup ignores proposals this far past its log, or a liar could use one distant position to
// make every later plan huge. A primary uses half of it, to leave room for backups that lag.
const window = 64

// How many ticks a replica has been owed progress in this view. Leaving a view, entering one and
// restarting each give it new timers.
data Timers {
  stalled: Size = 0,         // Since it last executed anything.
  oldest_request: Size = 0,  // Since that became the oldest in its backlog.
}

pub type Replica {
  pub readonly voter: Voter,
  pub readonly service: Service,
  decided: Map<Position, Ballot> = Map(),  // These wait for the positions before them.
  backlog: Backlog = Backlog(),
  proposals_heard: Map<(View, Position), Entry> = Map(),  // The first for each position.
  proposal_sweeper: Sweeper = Sweeper(),                  // For `proposals_heard`.
  unproposed: Deque<Request> = Deque(),                   // Only the primary has any.
  next_position: Position = 0,
  // The latest view change from each replica.
  departures: Map<ReplicaId, Frozen<ViewChange>> = Map(),
  announced: Frozen<NewView>? = none,  // The last view that it announced as primary.
  timers: Timers = Timers {},
  age: Size = 0,  // In ticks.
}
  // It executes at each position only what a quorum has committed to there.
  claim every position, ballot in @service.log {
    ballot.position == position and was_committed(@voter.heard, ballot)
  }
  claim every position, ballot in @decided {
    ballot.position == position and was_committed(@voter.heard, ballot)
  }
  claim every id, change in @departures { change.sender == id and change.is_well_formed() }
  claim if @announced is some(new_view) { new_view.is_valid() }
  claim every method { keeps_its_word(old self, self) }
  claim every method except [restart] { forgets_nothing(old @voter, @voter) }
  claim every method {
    keeps_tickets(old @service.state.tracker.tickets, @service.state.tracker.tickets)
  }
  claim every method except [receive, on_new_view] { learns_only(old @voter, @voter, none) }

// Any vote or evidence that's new to the voter came in this message.
pub spec fn learns_only(was: Voter, now: Voter, message: Message?) -> Bool {
  (every vote in now.heard { was.heard.has(vote) or message == :vote(vote) })
    and (every vote in now.forgotten { was.has_ever_heard(vote) })
    and every view, mandate in now.mandates {
      was.mandates.get(view) == mandate
        or (message is some(:new_view(new_view)) and mandate.is_from(new_view))
    }
}

// A replica never takes back a vote, an executed entry or a reply.
pub spec fn keeps_its_word(was: Replica, now: Replica) -> Bool {
  grows(was.voter, now.voter)
    and was.service.log.is_prefix_of(now.service.log)
    and keeps_outcomes(was.service.state, now.service.state)
}

pub fn Replica.new(id: ReplicaId) -> Replica { Replica { voter: Voter(id), service: Service() } }

// The caller has checked the message's signatures.
pub fn Replica.receive(edit self, from: Address, message: Message, edit out: Outbox) {
  claim learns_only(old @voter, @voter, message)

  // It enters a valid new view from its primary, and an invalid one can't unseat a working primary.
  claim if message is :new_view(new_view)
      and from == :replica(primary_of(new_view.view))
      and (old @voter).is_open_to(new_view.view)
      and new_view.is_valid()
      and has_no_ties(ballots_in(new_view.evidence)) {
    @voter.is_in(new_view) and @voter.backs_plan(new_view.view, new_view.plan)
  }

  claim if message is :new_view(new_view) and (old @voter).is_active() and not new_view.is_valid() {
    @voter.view == old @voter.view
  }

  // Every new view that it announces or resends is valid.
  claim before Outbox.send(_, _, sent) {
    if sent is :new_view(new_view) { new_view.is_valid() }
  }

  match message {
    :request(request) => @on_request(request, edit out)
    :vote(vote) => {
      @voter.hear(vote)
      @on_vote(vote, edit out)
    }
    :view_change(change) => @on_view_change(change, edit out)
    :new_view(new_view) => if from == :replica(primary_of(new_view.view)) {
      @on_new_view(new_view, edit out)
    }
    :status(status) => @resend(from, status, edit out)
    :reply(_) => {}
  }

  @propose(edit out)
}

// Tells the replica that one tick has passed.
pub fn Replica.tick(edit self, edit out: Outbox) {
  // The 40 is written out, so that a slip in `base_timeout` can't change it here too.
  spec timeout = 40 * (old @voter.view + 1)
  spec is_overdue = (old self).is_owed_progress()
    and (old @timers.stalled + 1 >= timeout
      or old @timers.oldest_request + 1 >= timeout + old @backlog.requests.size)

  // It leaves a view just when that view's time is up, and until then it counts each tick once.
  claim @voter.view == if is_overdue { old @voter.view + 1 } else { old @voter.view }
  claim if (old self).is_owed_progress() and not is_overdue {
    @timers.stalled == old @timers.stalled + 1
      and @timers.oldest_request == old @timers.oldest_request + 1
  }

  @age += 1
  if @age % status_interval == 0 { @send_status(edit out) }
  @watch_primary(edit out)
}

fn Replica.on_request(edit self, request: Request, edit out: Outbox) {
  if @service.state.outcomes.has(request) { return @reply_to(request, edit out) }
  if @backlog.add(request) and @is_primary() { @unproposed.push_back(request) }
}

// A repeated vote is handled again, since a proposal may have been outside the window the first
// time.
fn Replica.on_vote(edit self, vote: Vote, edit out: Outbox) {
  match vote.phase {
    :pre_prepare => if vote.sender == primary_of(vote.ballot.view) {
      @on_proposal(vote.ballot, edit out)
      @commit(vote.ballot, edit out)
    }
    :prepare => {
      @compare_stories(vote, edit out)
      @commit(vote.ballot, edit out)
    }
    :commit => if vote.ballot.position >= @service.log.size and @voter.is_decided(vote.ballot) {
      @decided[vote.ballot.position] = vote.ballot
      @execute_decided(edit out)
    }
  }
}

fn Replica.propose(edit self, edit out: Outbox) {
  // It gives no new position to a request that has one in this view, counting the plan.
  claim every slot, entry in @voter.backed {
    if primary_of(slot.0) == @voter.id and not (old @voter.backed).has(slot) {
      every other, held in @voter.backed { other == slot or other.0 != slot.0 or held != entry }
    }
  }

  while @next_position < @window_start() + window / 2 and @unproposed.pop_front() is some(request) {
    entry = Entry.request(request)
    if @voter.has_proposed(entry) { continue }
    @back(Ballot { view: @voter.view, position: @next_position, entry }, edit out)
    @next_position += 1
  }
}

fn Replica.on_proposal(edit self, ballot: Ballot, edit out: Outbox) {
  slot = (ballot.view, ballot.position)
  first = Ballot { ..ballot, entry: @proposals_heard.get_or_insert(slot, ballot.entry) }
  if first == ballot {
    if ballot.position < @window_start() + window { @back(ballot, edit out) }
  } else if ballot.view == @voter.view {
    // The primary signed both, so passing them on convinces everyone.
    out.events.push(:caught(first, ballot.entry))
    for story in [first, ballot] {
      out.broadcast(:vote(backing(primary_of(ballot.view), story)))
    }

    @leave_for(ballot.view + 1, :two_stories, edit out)
  }
}

// A prepare for another entry proves nothing, since its sender may be the liar. But if the sender
// is honest, it can catch the primary once it's shown the proposal that this replica got.
fn Replica.compare_stories(self, prepare: Vote, edit out: Outbox) {
  ballot = prepare.ballot
  if @proposals_heard.get((ballot.view, ballot.position)) is some(entry) and entry != ballot.entry {
    proposal = backing(primary_of(ballot.view), Ballot { ..ballot, entry })
    out.send(:replica(prepare.sender), :vote(proposal))
  }
}

fn Replica.back(edit self, ballot: Ballot, edit out: Outbox) {
  if @voter.back(ballot) is some(vote) { out.broadcast(:vote(vote)) }
}

fn Replica.commit(edit self, ballot: Ballot, edit out: Outbox) {
  if @voter.commit(ballot) is some(vote) { out.broadcast(:vote(vote)) }
}

fn Replica.execute_decided(edit self, edit out: Outbox) {
  while @decided.swap_remove(@service.log.size) is some(ballot) {
    @service.execute(ballot)
    @timers.stalled = 0
    if ballot.entry is :request(request) {
      if @backlog.remove(request) { @timers.oldest_request = 0 }
      @reply_to(request, edit out)
    }
  }
}

fn Replica.reply_to(self, request: Request, edit out: Outbox) {
  outcome = @service.state.outcomes.get(request) else panic("only an executed request is answered")
  out.send(:client(request.client), :reply(Reply { sender: @voter.id, request, outcome }))
}

fn Replica.is_primary(self) -> Bool { @voter.is_active() and primary_of(@voter.view) == @voter.id }

fn Replica.window_start(self) -> Position { max(@service.log.size, @voter.planned()) }
