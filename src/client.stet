// A client asks for one thing at a time, and believes an answer once two replicas give it.
import ./protocol { ReplicaId, Reply, Request }
import ./tracker { Operation, Outcome }

// A reply that a client has accepted, and the two replicas that it believed.
pub type Answer {
  pub readonly request: Request,
  pub readonly outcome: Outcome,
  pub readonly first: ReplicaId,
  pub readonly second: ReplicaId,
}
  claim @first != @second

pub spec fn Answer.reply_from(self, sender: ReplicaId) -> Reply {
  Reply { sender, request: @request, outcome: @outcome }
}

pub type Client {
  pub readonly name: Text,
  pub readonly requests: List<Request>,  // All that it has asked for, oldest first.
  pub readonly answered: Size,
  pub readonly replies: List<Reply>,  // The replies to the request that it's waiting on.
}
  claim @answered <= @requests.size
  claim every number, request in @requests { request.client == @name and request.number == number }

pub fn Client.new(name: Str) -> Client {
  claim result.replies.is_empty()

  Client { name, requests: [], answered: 0, replies: [] }
}

// Queues a request behind those that aren't answered yet.
pub fn Client.ask(edit self, take operation: Operation) {
  @requests.push(Request { client: @name, number: @requests.size, operation })
}

pub fn Client.waiting_on(self) -> Request? { @requests.get(@answered) }

pub fn Client.receive(edit self, reply: Reply) -> Answer? {
  // It accepts a reply just when that's to its own request, and another replica has said the same.
  claim (result is not none)
    == ((old self).waiting_on() == reply.request
      and any earlier in old @replies { seconds(reply, earlier) })
  claim if result is some(answer) {
    reply == answer.reply_from(answer.second)
      and (old @replies).has(answer.reply_from(answer.first))
  }

  claim every kept in @replies { kept == reply or (old @replies).has(kept) }

  // Until it accepts one, it forgets no reply to its request, so a liar can't crowd a true one out.
  claim if result is none {
    (@waiting_on() != reply.request or @replies.has(reply))
      and every earlier in old @replies { @replies.has(earlier) }
  }

  if @waiting_on() != reply.request { return none }
  first = @replies.first_where(earlier => seconds(reply, earlier))?.sender else {
    @replies.push_unique(reply)
    return none
  }

  @answered += 1
  @replies.clear()
  Answer { request: reply.request, outcome: reply.outcome, first, second: reply.sender }
}

fn seconds(reply: Reply, earlier: Reply) -> Bool {
  reply.sender != earlier.sender
    and reply.request == earlier.request
    and reply.outcome == earlier.outcome
}
