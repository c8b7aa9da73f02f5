// A cluster and its links. Every change to either comes through here, so this module knows which
// hosts to recheck after a command, and decides which of the waiting ones should ask again.
// Comparing every host with every other would make each command slow in a large cluster.
import ./cluster { Action, Cluster, Links, PowerUp, Shutdown }
import ./host { Host }
import ./proofs/counting
import ./protocol { HostId }

pub type Network {
  pub readonly cluster: Cluster,
  pub readonly cut_links: Links = Set(),
  // The hosts that have acted since the network last settled, and an end of each link that has been
  // cut or healed. Any two other hosts have nothing new to tell each other.
  pub readonly to_recheck: Set<HostId> = Set(),
}
  claim cluster.is_symmetric(@cut_links)
  // A host that needs no recheck can only be helped by one that does.
  claim every id in 0..@cluster.hosts.size {
    @to_recheck.has(id)
      or (@cluster.is_idle(id) and every peer in 0..@cluster.hosts.size {
        @to_recheck.has(peer) or @cluster.has_heard(id, peer, @cut_links)
      })
  }

pub fn Network.new(host_count: Size) -> Network { Network { cluster: Cluster(host_count) } }

pub fn Network.is_quiet(self) -> Bool { @cluster.in_flight.is_empty() }

pub fn Network.event_count(self) -> Size { @cluster.history.size }

pub spec fn Network.can_reach_quorum(self, id: HostId) -> Bool {
  2 * @cluster.hosts.count(peer => cluster.can_answer(peer, id, @cut_links))
    > @cluster.hosts.size - 1
}

pub spec fn Network.can_reach_half(self, id: HostId) -> Bool {
  @cluster.hosts.count(peer => cluster.can_answer(peer, id, @cut_links)) >= @cluster.hosts.size / 2
}

// A boot is blocked or a save is unconfirmed, although enough peers could answer.
pub spec fn Network.waits_needlessly(self, id: HostId) -> Bool {
  match @cluster.hosts.get(id)?.phase {
    some(:rebuilding(_)) => @can_reach_half(id)
    some(:holding(_) | :checking(_)) => @can_reach_quorum(id)
    else => false
  }
}

// The host has counted every peer that can answer it.
pub spec fn Network.has_heard_all(self, id: Int) -> Bool { @cluster.has_heard_all(id, @cut_links) }

pub fn Network.apply(edit self, action: Action) {
  if action is :stop(id) | :restart(id, _) | :save(id) | :timeout(id) { @to_recheck.add(id) }
  @cluster.apply(action)
}

pub fn Network.shut_down(edit self) -> Shutdown {
  outcome = @cluster.shut_down()
  if outcome is :done(_, _, _) { add_every_host(edit @to_recheck, @cluster.hosts.size) }
  outcome
}

pub fn Network.power_up(edit self, disks: [Int?]) -> PowerUp {
  outcome = @cluster.power_up(disks)
  if outcome is :done(_) { add_every_host(edit @to_recheck, @cluster.hosts.size) }
  outcome
}

fn add_every_host(edit ids: Set<HostId>, host_count: Size) {
  claim every id in 0..host_count { ids.has(id) }

  for id in 0..host_count { ids.add(id) }
}

pub fn Network.cut(edit self, id: HostId, peers: [HostId]) {
  claim every link: (HostId, HostId) {
    is_named = (link.0 == id and peers.has(link.1)) or (link.1 == id and peers.has(link.0))
    @cut_links.has(link) == (is_named or (old @cut_links).has(link))
  }

  @to_recheck.add(id)
  for peer in peers { @cut_links.extend([(id, peer), (peer, id)]) }
}

pub fn Network.heal(edit self) {
  add_an_end_of_each(edit @to_recheck, @cut_links)
  @cut_links = Set()
}

fn add_an_end_of_each(edit ids: Set<HostId>, links: Links) {
  claim every id in old ids { ids.has(id) }
  claim every link in links { ids.has(link.0) or ids.has(link.1) }

  for link in links {
    if not ids.has(link.1) { ids.add(link.0) }
  }
}

pub fn Network.is_worth_retrying(self, id: HostId) -> Bool {
  claim result or @has_heard_all(id)

  member = @cluster.hosts[id]
  if member.phase is :off | :refused | :running { return false }
  if @to_recheck.has(id) {
    return @cluster.hosts.any(peer => @is_worth_asking(member, peer))
  }

  @to_recheck.any(peer => @is_worth_asking(member, @cluster.hosts[peer]))
}

fn Network.is_worth_asking(self, asker: Host, peer: Host) -> Bool {
  is_reachable =
    peer.id != asker.id and peer.phase is not :off and not @cut_links.has((asker.id, peer.id))
  asker.is_worth_asking(peer, is_reachable)
}

// Nobody needs a recheck again until a host acts or a link changes.
pub fn Network.mark_settled(edit self) {
  proved require @is_quiet()
  proved require every id in 0..@cluster.hosts.size { @has_heard_all(id) }

  @to_recheck.clear()
}

pub proof fn has_too_few_peers(quiet: Network, id: HostId) {
  require id < quiet.cluster.hosts.size, quiet.has_heard_all(id)
  claim not quiet.waits_needlessly(id)

  // Each peer that can answer has been counted, and a host that still waits has counted too few.
  if quiet.cluster.hosts[id].phase is :rebuilding(survey) {
    counting.count_at_most(
      quiet.cluster.hosts,
      survey.answers,
      peer => cluster.can_answer(peer, id, quiet.cut_links),
      answer => answer.is_evidence(),
    )
  }

  if quiet.cluster.hosts[id].phase is :holding(attempt) {
    counting.count_at_most(
      quiet.cluster.hosts,
      attempt.votes,
      peer => cluster.can_answer(peer, id, quiet.cut_links),
      vote => vote.is_holder(),
    )
  }
}
