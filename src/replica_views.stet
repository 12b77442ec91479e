// The view change: how a replica gives up on a primary, and takes on the next.
part of replica

const base_timeout = 40

// A replica that left alone mustn't time out again, or the others could never catch up with it.
fn Replica.is_owed_progress(self) -> Bool {
  if @voter.is_active() { not @backlog.is_empty() } else { @has_quorum_left() }
}

fn Replica.watch_primary(edit self, edit out: Outbox) {
  if not @is_owed_progress() { return }

  // Each view gets longer than the last, so that one is long enough however slow the network is.
  timeout = base_timeout * (@voter.view + 1)
  @timers.stalled += 1
  @timers.oldest_request += 1
  if @timers.stalled >= timeout {
    @leave_for(@voter.view + 1, :timeout, edit out)
  } else if @timers.oldest_request >= timeout + @backlog.size() {
    // A busy primary gets a tick more for each request in the backlog, but can't starve one for
    // good.
    @leave_for(@voter.view + 1, :starved, edit out)
  }
}

fn Replica.has_quorum_left(self) -> Bool {
  is_quorum(@departures.filter_map((id, change) => if change.view >= @voter.view {
    id
  } else {
    none
  }))
}

fn Replica.leave_for(edit self, view: View, cause: Cause, edit out: Outbox) {
  change = @voter.leave_for(view) else panic("a replica only leaves for a later view")
  @timers = Timers {}
  @unproposed.clear()
  out.events.push(:left_for(view, cause))
  out.broadcast(:view_change(Frozen.of(change)))
}

fn Replica.on_view_change(edit self, change: Frozen<ViewChange>, edit out: Outbox) {
  if change.view <= (@departures.get(change.sender)?.view else 0) { return }
  if not change.is_well_formed() { return }
  @departures[change.sender] = change

  // Of any two replicas one is honest, so it follows two, but never one.
  views = @departures.map((_, departure) => departure.view).sorted().reversed()
  if views.get(1) is some(view) and view > @voter.view { @leave_for(view, :others_left, edit out) }

  @announce_if_ready(edit out)
}

fn Replica.announce_if_ready(edit self, edit out: Outbox) {
  view = @voter.view
  if primary_of(view) != @voter.id or @announced?.view == view { return }
  senders = ReplicaId.all.filter(id => @departures.get(id)?.view == view)
  if not is_quorum(senders) { return }

  evidence = senders.filter_map(id => @departures.get(id)?.value)
  prove every change in evidence { change.view == view and change.is_well_formed() }
  prove every id in senders {
    any change in evidence { change.sender == id }
  }

  new_view = Frozen.of(NewView { view, plan: plan_from(evidence), evidence })
  prove new_view.is_valid()
  @announced = new_view
  out.broadcast(:new_view(new_view))
}

fn Replica.on_new_view(edit self, new_view: NewView, edit out: Outbox) {
  claim learns_only(old @voter, @voter, :new_view(new_view))
  claim if (old @voter).is_open_to(new_view.view)
      and new_view.is_valid()
      and has_no_ties(ballots_in(new_view.evidence)) {
    @voter.is_in(new_view) and @voter.backs_plan(new_view.view, new_view.plan)
  }

  // An invalid new view can't unseat a working primary.
  claim if (old @voter).is_active() and not new_view.is_valid() { identical(self, old self) }

  // It says so when it rejects a view, and moves on if that's the one that it was waiting for.
  claim if (old @voter).is_open_to(new_view.view) and not new_view.is_valid() {
    out.events.get(old out.events.size) is some(:rejected(_, _))
      and @voter.view
        == if old @voter.view == new_view.view { new_view.view + 1 } else { old @voter.view }
  }

  // It reports the very new view that it checked, and what it really did with that.
  claim (old out.events).is_prefix_of(out.events)
  claim every event in out.events[old out.events.size..] {
    match event {
      :entered(checked) =>
        checked == new_view and new_view.verify() succeeds and @voter.is_in(new_view)
      :rejected(checked, _) => checked == new_view
        and not (new_view.verify() succeeds)
        and not @voter.mandates.has(new_view.view)
      else => true
    }
  }

  claim if @voter.mandates.has(new_view.view) and not (old @voter.mandates).has(new_view.view) {
    out.events.last() == :entered(new_view)
  }

  view = new_view.view
  if not @voter.may_enter(view) { return }
  mandate = new_view.verify() catch flaw {
    out.events.push(:rejected(new_view, flaw))

    // A liar mustn't be able to unseat a working primary by announcing a bad view of its own.
    if view == @voter.view { @leave_for(view + 1, :bad_new_view, edit out) }
    return
  }

  // Those that a lying primary left out need to hear this, or their timers would never start.
  if view > @voter.view { @leave_for(view, :others_left, edit out) }

  @voter.enter(mandate)
  out.events.push(:entered(new_view))
  @start_view(new_view.plan, edit out)
}

fn Replica.start_view(edit self, plan: [Entry], edit out: Outbox) {
  proved require @voter.mandates.get(@voter.view) is some(mandate) and mandate.plan == plan
  claim @voter.view == old @voter.view and identical(@voter.mandates, old @voter.mandates)
  claim @voter.backs_plan(@voter.view, plan)
  claim out.events == old out.events

  view = @voter.view
  @timers = Timers {}

  // It votes again even on what it has executed, since the others may need that vote.
  for position, entry in plan {
    invariant @voter.backs_plan(view, plan[..position])

    @back(Ballot { view, position, entry }, edit out)
  }

  // Proposals may have overtaken the new view on their way here.
  for position in plan.size..plan.size + window {
    if @proposals_heard.get((view, position)) is some(entry) {
      @back(Ballot { view, position, entry }, edit out)
    }
  }

  @next_position = plan.size
  @unproposed.clear()
  if not @is_primary() { return }
  for request in @backlog.arrivals { @unproposed.push_back(request) }
}
