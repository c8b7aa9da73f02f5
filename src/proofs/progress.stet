// Why a host that can reach a quorum doesn't stay waiting.
//
// A timeout asks every peer again. From then until the next event, in whatever order messages
// arrive, each peer that can answer has either been counted, or has its request or its reply in
// flight. So if the network falls quiet with no event, those peers were too few. They stay too few
// until the host, a peer or a link changes, since a host that's idle stays as it is.
part of cluster

spec fn step_between(was: Cluster, id: HostId, input: Input, now: Cluster, kept: Int) -> Step {
  require 0 <= kept <= now.in_flight.size

  event = now.history.get(was.history.size)?.event
  Step { id, input, output: Output { messages: now.in_flight.items()[kept..], event } }
}

spec fn moves_on(before: World, step: Step, after: World) -> Bool {
  leads_to(before, step, after)
    and host.makes_progress(before.hosts[step.id], step.input, after.hosts[step.id], step.output)
}

spec fn took_step(was: Cluster, step: Step, now: Cluster) -> Bool {
  moves_on(was.world(), step, World {
    hosts: now.hosts,
    in_flight: was.in_flight.items() + step.output.messages,
  }) and now.history.size == was.history.size + Int(step.output.event is not none)
}

pub spec fn timed_out(was: Cluster, id: HostId, now: Cluster) -> Bool {
  opaque

  was.in_flight.items().is_prefix_of(now.in_flight.items())
    and took_step(was, step_between(was, id, :timeout, now, was.in_flight.size), now)
}

spec fn delivery(was: Cluster, at: Int, now: Cluster) -> Step? {
  message = try was.in_flight.get(at)
  if now.in_flight.size < was.in_flight.size - 1 { return none }
  step_between(was, message.to, :receive(message), now, was.in_flight.size - 1)
}

pub spec fn delivered(was: Cluster, at: Int, now: Cluster) -> Bool {
  opaque

  delivery(was, at, now) is some(step)
    and took_step(was, step, now)
    and now.in_flight.items() == was.in_flight.items().without(at) + step.output.messages
}

pub spec fn dropped(was: Cluster, at: Int, now: Cluster) -> Bool {
  0 <= at < was.in_flight.size
    and now.in_flight.items() == was.in_flight.items().without(at)
    and now.hosts == was.hosts
    and now.history == was.history
}

pub spec fn has_applied(was: Cluster, action: Action, now: Cluster) -> Bool {
  match action {
    :timeout(id) => timed_out(was, id, now)
    :deliver(at) => delivered(was, at, now)
    :drop(at) => dropped(was, at, now)
    else => true
  }
}

// A message arrives unless its link is cut.
pub spec fn carried(was: Cluster, at: Int, cut: Links, now: Cluster) -> Bool {
  message = was.in_flight.get(at) else return false
  if cut.has((message.from, message.to)) { dropped(was, at, now) } else { delivered(was, at, now) }
}

pub spec fn is_symmetric(cut: Links) -> Bool {
  every link in cut { cut.has((link.1, link.0)) }
}

// If this message belongs to the owner's round, it won't make the owner start over.
spec fn is_harmless(hosts: [Host], owner: Host, message: Message) -> Bool {
  if message.id != owner.request { return true }
  match (message.body, owner.phase) {
    (:request(request), _) if message.from == owner.id => owner.question() == request
    (:reply(:held(_, boot)), :holding(_)) if message.to == owner.id =>
      hosts.get(message.from) is some(peer) and is_in_boot(peer, boot)
    (:reply(reply), :checking(_)) if message.to == owner.id => {
      some(:holds(boot)) = owner.vote_of(message.from) else return true
      reply == :still_held(boot)
    }
    else => true
  }
}

// No holder has restarted since the owner's attempt began, so it won't have to start over.
spec fn is_undisturbed(world: World, owner: Host) -> Bool {
  if not (owner.phase is :holding(_) | :checking(_)) { return true }
  every id, peer in world.hosts {
    if owner.vote_of(id) is some(:holds(boot)) { is_in_boot(peer, boot) }
  } and every message in world.in_flight { is_harmless(world.hosts, owner, message) }
}

proof fn starts_undisturbed(before: World, step: Step, after: World) {
  require is_consistent(before), leads_to(before, step, after)
  require after.hosts[step.id].request.boot == before.hosts[step.id].request.boot
  require after.hosts[step.id].request.serial > before.hosts[step.id].request.serial
  require after.hosts[step.id].is_starting_over(),
    host.asks_peers(after.hosts[step.id], step.output)
  claim is_undisturbed(after, after.hosts[step.id])
}

proof fn stays_undisturbed(before: World, step: Step, after: World, owner: Int) {
  require is_consistent(before), moves_on(before, step, after), step.input is :receive(_)
  require 0 <= owner < before.hosts.size, is_undisturbed(before, before.hosts[owner])
  claim is_undisturbed(after, after.hosts[owner])

  (was, now) = (before.hosts[owner], after.hosts[owner])
  if not (now.phase is :holding(_) | :checking(_)) { return }
  prove every id, peer in after.hosts {
    peer.request.boot == before.hosts[id].request.boot
      and (peer.phase is :off) == (before.hosts[id].phase is :off)
  }

  if now.request != was.request and now.is_starting_over() { return }

  prove was.phase is :holding(_) | :checking(_)
  prove every id, peer in after.hosts {
    if now.vote_of(id) is some(:holds(boot)) { is_in_boot(peer, boot) }
  }

  prove every message in before.in_flight { is_harmless(after.hosts, now, message) }
}

spec fn is_pending(owner: Host, peer: Int, message: Message) -> Bool {
  question = owner.question() else return false
  message.id == owner.request and match message.body {
    :request(request) => message.from == owner.id and message.to == peer and request == question
    :reply(reply) =>
      message.from == peer and message.to == owner.id and host.is_answer_to(reply, question)
  }
}

spec fn pursues(in_flight: [Message], owner: Host, peer: Host, cut: Links) -> Bool {
  if not can_answer(peer, owner.id, cut) { return owner.vote_of(peer.id) is not some(:holds(_)) }
  not owner.awaits(peer.id) or any message in in_flight { is_pending(owner, peer.id, message) }
}

pub spec fn Cluster.is_pursuing(self, id: Int, cut: Links) -> Bool {
  opaque

  owner = @hosts.get(id) else return false
  is_undisturbed(@world(), owner)
    and every peer in 0..@hosts.size { pursues(@in_flight.items(), owner, @hosts[peer], cut) }
}

// The same hosts are waiting, and the same ones can answer them.
pub spec fn has_same_waits(was: Cluster, now: Cluster) -> Bool {
  now.hosts.size == was.hosts.size and every id, member in was.hosts {
    now.hosts[id].has_memory() == member.has_memory()
      and now.hosts[id].events_left() == member.events_left()
  }
}

pub proof fn timeout_starts_pursuit(was: Cluster, id: HostId, cut: Links, now: Cluster) {
  require timed_out(was, id, now)
  claim now.is_pursuing(id, cut), has_same_waits(was, now), now.history.size == was.history.size

  step = step_between(was, id, :timeout, now, was.in_flight.size)
  prove now.in_flight.items() == was.in_flight.items() + step.output.messages
  if was.hosts[id].phase is :holding(_) | :checking(_) {
    starts_undisturbed(was.world(), step, now.world())
  }
}

proof fn keeps_pursuing(
  before: World,
  step: Step,
  after: World,
  at: Int,
  owner: Int,
  peer: Int,
  cut: Links,
) {
  require is_consistent(before), moves_on(before, step, after), step.output.event is none
  require before.in_flight.get(at) is some(message)
    and step.input == :receive(message)
    and not cut.has((message.to, message.from))
  require 0 <= owner < before.hosts.size, 0 <= peer < before.hosts.size
  require is_undisturbed(before, before.hosts[owner])
  require pursues(before.in_flight, before.hosts[owner], before.hosts[peer], cut)
  claim pursues(
    before.in_flight.without(at) + step.output.messages,
    after.hosts[owner],
    after.hosts[peer],
    cut,
  )
}

proof fn pursuit_goes_on(was: Cluster, at: Int, cut: Links, now: Cluster, id: Int) {
  require carried(was, at, cut, now), is_symmetric(cut), now.history.size == was.history.size
  require was.is_pursuing(id, cut)
  claim now.is_pursuing(id, cut), has_same_waits(was, now)

  message = was.in_flight[at]
  if not cut.has((message.from, message.to)) and delivery(was, at, now) is some(step) {
    after = World { hosts: now.hosts, in_flight: was.in_flight.items() + step.output.messages }
    stays_undisturbed(was.world(), step, after, id)
    prove every peer in 0..now.hosts.size {
      pursues(now.in_flight.items(), now.hosts[id], now.hosts[peer], cut)
    } by {
      keeps_pursuing(was.world(), step, after, at, id, peer, cut)
    }
  }
}

pub spec fn keeps_pursuits(was: Cluster, cut: Links, now: Cluster) -> Bool {
  now.history.size > was.history.size or every id in 0..was.hosts.size {
    if was.is_pursuing(id, cut) { now.is_pursuing(id, cut) and has_same_waits(was, now) }
  }
}

pub proof fn pursuits_go_on(was: Cluster, at: Int, cut: Links, now: Cluster) {
  require carried(was, at, cut, now), is_symmetric(cut), now.history.size >= was.history.size
  claim keeps_pursuits(was, cut, now)

  if now.history.size > was.history.size { return }
  prove every id in 0..was.hosts.size {
    if was.is_pursuing(id, cut) { now.is_pursuing(id, cut) and has_same_waits(was, now) }
  } by {
    pursuit_goes_on(was, at, cut, now, id)
  }
}

// No request of this host is in flight, and no reply to one.
pub spec fn Cluster.is_idle(self, id: Int) -> Bool {
  every message in @in_flight.items() {
    id != if message.body is :request(_) { message.from } else { message.to }
  }
}

pub spec fn stays_idle(was: Cluster, id: Int, now: Cluster) -> Bool {
  not was.is_idle(id) or (now.is_idle(id) and now.hosts.get(id)?.phase == was.hosts.get(id)?.phase)
}

// The host isn't stuck in a second round, and has counted this peer if it can answer.
pub spec fn Cluster.has_heard(self, id: Int, peer: Int, cut: Links) -> Bool {
  @hosts.get(id) is some(owner)
    and @hosts.get(peer) is some(other)
    and owner.phase is not :checking(_)
    and not (can_answer(other, id, cut) and owner.awaits(peer))
}

pub spec fn Cluster.has_heard_all(self, id: Int, cut: Links) -> Bool {
  every peer in 0..@hosts.size { @has_heard(id, peer, cut) }
}

pub proof fn pursuit_ends(quiet: Cluster, id: HostId, cut: Links) {
  require quiet.is_pursuing(id, cut), quiet.in_flight.is_empty()
  claim quiet.has_heard_all(id, cut)
}
