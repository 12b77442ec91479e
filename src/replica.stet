// One replica: it orders requests by three rounds of messages, and executes them in that order.
import ./messages { Message, Outbox }
import ./protocol { Ballot, Entry, Position, ReplicaId, Reply, Request, View, Vote, primary_of }
import ./service { Service }
import ./voter { Voter, grows, was_committed }

// A backup ignores proposals this far past its log, or a liar could use one distant position to
// make every later plan huge. A primary uses half of it, to leave room for backups that lag.
const window = 64

pub type Replica {
  pub readonly voter: Voter,
  pub readonly service: Service,
  decided: Map<Position, Ballot> = Map(),  // These wait for the positions before them.
  seen: Set<Request> = Set(),
  unproposed: Deque<Request> = Deque(),  // Only the primary has any.
  next_position: Position = 0,
}
  // It executes at each position only what a quorum has committed to there.
  claim every position, ballot in @service.log {
    ballot.position == position and was_committed(@voter.heard, ballot)
  }
  claim every position, ballot in @decided {
    ballot.position == position and was_committed(@voter.heard, ballot)
  }
  claim every method { keeps_its_word(old self, self) }

// A replica never takes back a vote, an executed entry or a reply.
pub spec fn keeps_its_word(was: Replica, now: Replica) -> Bool {
  grows(was.voter, now.voter)
    and was.service.log.is_prefix_of(now.service.log)
    and every request, outcome in was.service.outcomes {
      now.service.outcomes.get(request) == outcome
    }
}

pub fn Replica.new(id: ReplicaId) -> Replica { Replica { voter: Voter(id), service: Service() } }

// The caller has checked the message's signatures.
pub fn Replica.receive(edit self, message: Message, edit out: Outbox) {
  match message {
    :request(request) => @on_request(request, edit out)
    :vote(vote) => if @voter.hear(vote) { @on_vote(vote, edit out) }
    :reply(_) => {}
  }

  @propose(edit out)
}

fn Replica.on_request(edit self, request: Request, edit out: Outbox) {
  if @service.outcomes.has(request) { return @reply_to(request, edit out) }
  if @seen.add(request) and @is_primary() { @unproposed.push_back(request) }
}

fn Replica.on_vote(edit self, vote: Vote, edit out: Outbox) {
  match vote.phase {
    :pre_prepare => if vote.sender == primary_of(vote.ballot.view) {
      @on_proposal(vote.ballot, edit out)
      @commit(vote.ballot, edit out)
    }
    :prepare => @commit(vote.ballot, edit out)
    :commit => if vote.ballot.position >= @service.log.size and @voter.is_decided(vote.ballot) {
      @decided[vote.ballot.position] = vote.ballot
      @execute_decided(edit out)
    }
  }
}

fn Replica.propose(edit self, edit out: Outbox) {
  while @next_position < @window_start() + window / 2 and @unproposed.pop_front() is some(request) {
    @back(
      Ballot { view: @voter.view, position: @next_position, entry: :request(request) },
      edit out,
    )
    @next_position += 1
  }
}

fn Replica.on_proposal(edit self, ballot: Ballot, edit out: Outbox) {
  if ballot.position < @window_start() + window { @back(ballot, edit out) }
}

fn Replica.back(edit self, ballot: Ballot, edit out: Outbox) {
  if @voter.back(ballot) is some(vote) { out.broadcast(:vote(vote)) }
}

fn Replica.commit(edit self, ballot: Ballot, edit out: Outbox) {
  if @voter.commit(ballot) is some(vote) { out.broadcast(:vote(vote)) }
}

fn Replica.execute_decided(edit self, edit out: Outbox) {
  while @decided.swap_remove(@service.log.size) is some(ballot) {
    @service.execute(ballot)
    if ballot.entry is :request(request) { @reply_to(request, edit out) }
  }
}

fn Replica.reply_to(self, request: Request, edit out: Outbox) {
  outcome = @service.outcomes.get(request) else panic("only an executed request is answered")
  out.send(:client(request.client), :reply(Reply { sender: @voter.id, request, outcome }))
}

fn Replica.is_primary(self) -> Bool { @voter.is_active() and primary_of(@voter.view) == @voter.id }

fn Replica.window_start(self) -> Position { max(@service.log.size, @voter.planned()) }
