test "a ticket is opened, assigned, reassigned and closed" {
  var tracker = Tracker()
  expect tracker.apply(:open("Login fails")) == :opened(1)
  expect tracker.apply(:open("Login fails")) == :opened(2)
  expect tracker.apply(:assign(2, "ann")) == :assigned(2, "ann")
  expect tracker.apply(:assign(2, "bo")) == :assigned(2, "bo")
  expect tracker.apply(:close(2)) == :closed(2)
  expect tracker.tickets == [
    Ticket { title: "Login fails" },
    Ticket { title: "Login fails", assignee: "bo", is_closed: true },
  ]
}

test "a closed ticket can't be assigned or closed again" {
  var tracker = Tracker()
  _ = tracker.apply(:open("Slow search"))
  _ = tracker.apply(:close(1))
  expect tracker.apply(each(Operation.assign(1, "ann"), Operation.close(1))) == :already_closed(1)
  expect tracker.tickets == [Ticket { title: "Slow search", is_closed: true }]
}

test "a ticket that was never opened is refused" {
  var tracker = Tracker()
  _ = tracker.apply(:open("Slow search"))
  ticket = each(Int.min_value(), 0, 2, Int.max_value())
  expect tracker.apply(:assign(ticket, "ann")) == :no_such_ticket(ticket)
  expect tracker.apply(:close(ticket)) == :no_such_ticket(ticket)
  expect tracker.tickets == [Ticket { title: "Slow search" }]
}
