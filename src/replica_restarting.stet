// A restart: the replica loses its work in progress, and keeps its word.
part of replica

pub fn Replica.restart(edit self, edit out: Outbox) {
  executed = @service.log.size
  @voter.forget_from(executed)
  @forget_proposals_from(executed)
  @decided.clear()
  @pending.clear()
  @waiting.clear()
  @unproposed.clear()
  (@ticks_stalled, @ticks_waited) = (0, 0)

  // A primary's proposals stand, so a repeated request mustn't get a second position.
  if @is_primary() {
    for position in executed..@next_position {
      if @voter.backed.get((@voter.view, position)) is some(entry) {
        @proposed_before_restart.add(entry)
      }
    }
  }

  out.events.push(:restarted)
}

// What outlasted one restart outlasts the rest, so this only looks at what has come since.
fn Replica.forget_proposals_from(edit self, position: Position) {
  for at in reverse @proposals_kept..@proposals.size {
    slot = @proposals.key_at(at)
    if slot.1 >= position { @proposals.swap_remove(slot) }
  }

  @proposals_kept = @proposals.size
}
