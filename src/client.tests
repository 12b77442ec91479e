fn waiting_client() -> Client {
  var ann = Client("ann")
  ann.ask(:close(1))
  ann.ask(:close(1))
  ann
}

fn reply_from(sender: ReplicaId, outcome: Outcome, number: Size = 0) -> Reply {
  Reply { sender, request: Request { client: "ann", number, operation: :close(1) }, outcome }
}

test "two matching replies are accepted once, and the next request goes out" {
  var ann = waiting_client()
  expect ann.receive(reply_from(:r2, :closed(1))) is none
  expect ann.receive(reply_from(:r0, :closed(1)))
    is some(Answer { outcome: :closed(1), first: :r2, second: :r0, .. })
  expect ann.receive(reply_from(:r1, :closed(1))) is none
  expect ann.receive(reply_from(:r3, :closed(1))) is none
  expect ann.waiting_on()?.number == 1
}

test "a liar can't second its own reply, or stop the honest ones" {
  var ann = waiting_client()
  for _ in 0..3 {
    expect ann.receive(reply_from(:r3, :no_such_ticket(1))) is none
  }

  expect ann.receive(reply_from(:r0, :closed(1))) is none
  expect ann.receive(reply_from(:r1, :closed(1)))?.outcome == :closed(1)
}

test "a reply to another request doesn't count" {
  var ann = waiting_client()
  expect ann.receive(reply_from(:r0, :closed(1), number: 1)) is none
  expect ann.receive(reply_from(:r1, :closed(1), number: 1)) is none
  expect ann.receive(reply_from(:r2, :closed(1))) is none
}
