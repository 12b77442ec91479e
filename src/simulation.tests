import ./tracker { Outcome }

fn opens(client: Str) -> Step { :ask(client, :open("{client}'s ticket")) }

fn Simulation.outcomes(self) -> List<Outcome> { @cluster.answers.map(answer => answer.outcome) }

fn Simulation.views(self) -> List<Size> { @honest_ids().map(id => @replica(id).voter.view) }

fn Simulation.log_sizes(self) -> List<Size> {
  @honest_ids().map(id => @replica(id).service.log.size)
}

fn Simulation.has_given_up(self) -> Bool { @timeline.any(record => record.happening is :gave_up) }

fn cut_off(id: ReplicaId) -> List<Step> {
  [:drop(Filter { from: [:replica(id)] }), :drop(Filter { to: [:replica(id)] })]
}

test "with no faults, requests are answered in the first view" (seed: u64) {
  run = play([opens("ann"), :ask("ann", :assign(1, "bo")), :ask("ann", :close(1))], Settings {
    seed,
  })

  expect run.outcomes() == [:opened(1), :assigned(1, "bo"), :closed(1)]
  expect run.views() == [0, 0, 0, 0] and run.log_sizes() == [3, 3, 3, 3]
}

test "a request takes five hops" {
  expect play([:delay(Delay { least: 2, most: 2 }), opens("ann")]).now == 10
}

test "a primary that can't be heard is replaced" (seed: u64) {
  run = play([:drop(Filter { from: [:replica(:r0)] }), opens("ann")], Settings { seed })
  expect run.outcomes() == [:opened(1)] and run.views() == [1, 1, 1, 1]
}

test "what was prepared but not committed is carried into the next view" (seed: u64) {
  steps: List<Step> = [:drop(Filter { kind: :commit }), opens("ann"), :wait(39), :heal]
  run = play(steps, Settings { seed })
  expect run.outcomes() == [:opened(1)]
  expect run.replica(:r2).voter.planned() == 1
}

test "two replicas alone execute nothing, and the run gives up" {
  run = play(cut_off(:r2) + cut_off(:r3) + [opens("ann")], Settings { patience: 500 })
  expect run.log_sizes() == [0, 0, 0, 0] and run.has_given_up() and run.now == 500
}

test "timeouts grow until they suit a slow network" {
  run = play([:delay(Delay { least: 30, most: 60 }), opens("ann"), opens("ann")])
  expect run.outcomes() == [:opened(1), :opened(2)]
}

test "every request is answered though a third of the messages are lost" (seed: u64) {
  run = play([:loss(33), opens("ann"), opens("bo"), opens("ann"), opens("cy")], Settings { seed })
  expect run.outcomes().size == 4 and not run.has_given_up()
}

test "a replica that was cut off catches up on more than a window, and joins the new view" {
  steps = cut_off(:r0) + List.filled(150, opens("ann")) + [:wait(2000), :heal]
  run = play(steps)
  expect run.log_sizes() == [150, 150, 150, 150] and run.views() == [1, 1, 1, 1]
  expect run.replica(:r0).voter.is_active()
}

test "a split down the middle stops the tracker only until it heals" (seed: u64) {
  (left, right) = ([Address.replica(:r0), :replica(:r1)], [Address.replica(:r2), :replica(:r3)])
  split: List<Step> = [
    :drop(Filter { from: left, to: right }),
    :drop(Filter { from: right, to: left }),
  ]
  run = play(split + [opens("ann"), :wait(200), :heal], Settings { seed })
  expect run.outcomes() == [:opened(1)]
  expect run.timeline.all(
    record => record.tick > 200 or record.happening is not :event(_, :accepted(_))
  )
}
