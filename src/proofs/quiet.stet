// Why the network always falls quiet, so that no host goes on asking forever.
//
// A request turns into at most one reply, and a reply only causes messages by beginning a round. A
// host has few rounds left, since it starts over at most once while nobody restarts.
part of cluster

spec fn rounds_left_for(world: World, owner: Host) -> Int {
  repeats = if is_undisturbed(world, owner) { 0 } else { 2 }
  to_boot = if owner.purpose() == :reserve { 2 } else { 0 }
  match owner.phase {
    :rebuilding(_) => 7
    :holding(_) => 2 + repeats + to_boot
    :checking(_) => 1 + repeats + to_boot
    :off | :refused | :running => 0
  }
}

pub spec fn Cluster.rounds_left(self) -> Int {
  opaque

  claim result >= 0

  @hosts.sum(owner => rounds_left_for(@world(), owner))
}

spec fn hops_left_for(message: Message) -> Int {
  if message.body is :request(_) { 2 } else { 1 }
}

pub spec fn Cluster.hops_left(self) -> Int {
  opaque

  claim result >= 0

  @in_flight.items().sum(message => hops_left_for(message))
}

// The history can't grow past this size until the next save or restart.
pub spec fn Cluster.event_limit(self) -> Int {
  opaque

  claim result >= @history.size

  @history.size + @hosts.sum(member => member.events_left())
}

proof fn uses_up_a_round(before: World, step: Step, after: World, left: World, owner: Int) {
  require is_consistent(before), moves_on(before, step, after), 0 <= owner < before.hosts.size
  require step.input is :receive(_)
  require left.hosts == after.hosts,
    every message in left.in_flight { after.in_flight.has(message) }

  spec was = rounds_left_for(before, before.hosts[owner])
  spec now = rounds_left_for(left, left.hosts[owner])
  claim now <= was
  claim if after.hosts[owner].request != before.hosts[owner].request { now < was }

  (member, next) = (before.hosts[owner], after.hosts[owner])
  if is_undisturbed(before, member) { stays_undisturbed(before, step, after, owner) }
}

pub proof fn gets_quieter(was: Cluster, at: Int, cut: Links, now: Cluster) {
  require carried(was, at, cut, now)
  claim now.event_limit() <= was.event_limit(), now.rounds_left() <= was.rounds_left()
  claim now.rounds_left() < was.rounds_left() or now.hops_left() < was.hops_left()

  message = was.in_flight[at]
  (before, left) = (was.world(), now.world())
  if not cut.has((message.from, message.to)) and delivery(was, at, now) is some(step) {
    unfold delivered(was, at, now)
    after = World { hosts: now.hosts, in_flight: was.in_flight.items() + step.output.messages }
    prove every id in 0..was.hosts.size {
      rounds_left_for(left, now.hosts[id]) <= rounds_left_for(before, was.hosts[id])
    } by {
      uses_up_a_round(before, step, after, left, id)
    }

    uses_up_a_round(before, step, after, left, step.id)
    prove if now.hosts[step.id].request == was.hosts[step.id].request {
      now.hops_left() < was.hops_left()
    }

    counting.sum_falls(
      was.hosts,
      now.hosts,
      member => member.events_left(),
      member => member.events_left(),
      step.id,
    )
  }

  counting.sum_falls(
    was.hosts,
    now.hosts,
    owner => rounds_left_for(before, owner),
    owner => rounds_left_for(left, owner),
    message.to,
  )
}
