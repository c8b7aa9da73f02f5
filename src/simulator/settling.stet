// Moves messages and fires timers, until the network is quiet and no host should ask again.
part of simulator

// Delivers every message, and lets the hosts time out and try again, for as long as that helps.
fn Simulator.settle(edit self) {
  claim carries_on(old self, self)
  claim @network.is_quiet()
  claim every id in 0..@disks.size { @network.has_heard_all(id) }
  claim every id in 0..@disks.size { not @network.waits_needlessly(id) } by {
    network.has_too_few_peers(@network, id)
  }

  @deliver_all()
  loop {
    decreases @network.cluster.event_limit() - @network.event_count()

    seen = @network.event_count()
    @retry_all()
    if @network.event_count() == seen { return }
  }
}

fn Simulator.retry_all(edit self) {
  proved require @network.is_quiet()
  claim @network.cluster.event_limit() <= (old @network.cluster).event_limit()
  claim carries_on(old self, self), @network.is_quiet()
  claim if @network.event_count() == (old @network).event_count() {
    every id in 0..@disks.size { @network.has_heard_all(id) }
  }

  for id in 0..@disks.size {
    // Only an event can give an earlier host a peer that it didn't have at its own turn.
    invariant if @network.event_count() == (old @network).event_count() {
      every done in 0..id { @network.has_heard_all(done) }
    }

    if @network.is_worth_retrying(id) { @retry(id) }
  }
}

fn Simulator.retry(edit self, id: HostId) {
  proved require @network.is_quiet()
  claim @network.cluster.event_limit() <= (old @network.cluster).event_limit()
  claim carries_on(old self, self), @network.is_quiet()
  claim if @network.event_count() == (old @network).event_count() {
    @network.has_heard_all(id) and every other in 0..@disks.size {
      if (old @network).has_heard_all(other) { @network.has_heard_all(other) }
    }
  }

  @apply(:timeout(id))
  proof cluster.timeout_starts_pursuit(
    old @network.cluster,
    id,
    @network.cut_links,
    @network.cluster,
  )
  @deliver_all()
  proof if @network.event_count() == (old @network).event_count() {
    cluster.pursuit_ends(@network.cluster, id, @network.cut_links)
  }
}

fn Simulator.deliver_all(edit self) {
  claim @network.cluster.event_limit() <= (old @network.cluster).event_limit()
  claim carries_on(old self, self), @network.is_quiet()
  claim cluster.keeps_pursuits(old @network.cluster, @network.cut_links, @network.cluster)
  claim every id in 0..@disks.size {
    cluster.stays_idle(old @network.cluster, id, @network.cluster)
  }

  while not @network.is_quiet() {
    decreases (@network.cluster.rounds_left(), @network.cluster.hops_left())

    spec before = @network.cluster
    @move_message(0, :deliver)
    proof cluster.gets_quieter(before, 0, @network.cut_links, @network.cluster)
    proof cluster.pursuits_go_on(before, 0, @network.cut_links, @network.cluster)
  }
}

fn Simulator.move_message(edit self, at: Size, fate: Fate) {
  claim carries_on(old self, self)
  claim if fate is :deliver {
    cluster.carried(old @network.cluster, at, @network.cut_links, @network.cluster)
  }

  claim every id in 0..@disks.size {
    cluster.stays_idle(old @network.cluster, id, @network.cluster)
  }

  message = @network.cluster.in_flight[at]
  (action, note) = match fate {
    :deliver if @network.cut_links.has((message.from, message.to)) =>
      (Action.drop(at), " [link is cut]")
    :deliver => (Action.deliver(at), "")
    :drop => (Action.drop(at), " [dropped]")
    :duplicate => (Action.duplicate(at), " [duplicated]")
  }

  @report_message(at, note)
  @apply(action)
}

fn Simulator.apply(edit self, action: Action) {
  proved require not (action is :stop(_) | :restart(_, _) | :save(_))
  claim carries_on(old self, self),
    cluster.has_applied(old @network.cluster, action, @network.cluster)
  claim every id in 0..@disks.size {
    action.is_by(id) or cluster.stays_idle(old @network.cluster, id, @network.cluster)
  }

  seen = @network.event_count()
  @network.apply(action)
  @report_events(seen)
}
