// Hosts on a simulated network. The caller plays the attacker: it chooses which host restarts and
// with what disk, and which message is delivered, lost or repeated. It can't forge a message,
// or copy or roll back the safe, which keeps the hosts' memory while they're all shut down.
import ./host { Answer, Event, Evidence, Host, Input, Output, Survey, Vote }
import ./proofs/counting
import ./protocol {
  BootId, Counters, HostId, Memory, Message, answers_needed, are_valid, counters_for, remembers,
}

part proofs/world, proofs/safety, proofs/history
part proofs/testimony, proofs/bounds, proofs/progress, proofs/quiet, proofs/safe

// A message is named by its position in `in_flight`.
pub type Action =
  | stop(HostId)
  | restart(HostId, disk: Int)
  | save(HostId)
  | timeout(HostId)
  | deliver(Size)
  | drop(Size)
  | duplicate(Size)

pub spec fn Action.is_by(self, id: Int) -> Bool {
  self is :stop(actor) | :restart(actor, _) | :save(actor) | :timeout(actor) and actor == id
}

// For each host, `left_out` has the counter of an unconfirmed copy that the safe doesn't remember.
pub type Shutdown = done(givers: List<HostId>, Memory, left_out: List<Int?>) | too_few(Int)

pub type PowerUp = done(takers: List<HostId>) | empty | too_few(Int)

pub data Entry { host: HostId, event: Event }

// What a peer had in its memory for a host, when a request from one boot of that host reached it.
spec data Testimony { peer: Int, asker: Int, boot: BootId, answer: Answer }

pub type Cluster {
  pub readonly hosts: List<Host>,
  pub readonly in_flight: Deque<Message> = Deque(),  // Oldest first.
  pub readonly history: List<Entry> = [],            // Every event of every host, oldest first.
  pub readonly safe: Memory? = none,
  latest: ProofOnly<List<Publication>>,  // What each host last published.
  testimony: ProofOnly<List<Testimony>> = proof_only([]),
}
  claim every at, later in @history {
    every earlier in @history[..at] {
      earlier.host != later.host or may_follow(earlier.event, later.event)
    }
  }
  // A disk is only called rolled back if its own host has already written or accepted a newer copy.
  claim every at, entry in @history {
    if entry.event is :refused(evidence) and evidence.has_above(evidence.disk()) {
      evidence.disk() < newest_counter(@history[..at], entry.host)
    }
  }
  // A machine is never refused the copy that it last wrote or booted, unless a restart has since
  // accepted another.
  claim every at, entry in @history {
    if entry.event is :refused(evidence) {
      current_copy(@history[..at], entry.host) != evidence.disk()
    }
  }
  // Once a machine has booted, no other copy that was written before then ever boots.
  claim every at in 0..@history.size { is_final(@history, at) }
  // While the safe is full, no host has its memory.
  claim @safe is none or every member in @hosts { member.phase is :off | :rebuilding(_) }
  claim if @safe is some(memory) {
    is_dark(@world()) and is_fresh(memory, @hosts, @latest, @history)
  }
  claim @hosts.size >= 2
  claim is_bounded(@world(), @latest, @history)
  claim is_safe(@world(), @latest, @history)
  claim is_attested(@world(), @testimony)

// What has to hold of any two events of one host, whatever the attacker does.
spec fn may_follow(earlier: Event, later: Event) -> Bool {
  match (earlier, later) {
    // A machine never boots from state older than a confirmed save, or than an earlier boot. A
    // newer copy has to be from past the gap of that boot.
    (:published(first, _), :published(second, _)) =>
      second.saved == first.saved or second.saved >= max(first.saved, first.gap.next)
    // A boot's gap goes past every copy that had been written.
    (:wrote(counter), :published(counters, attempt)) =>
      attempt.purpose is :save or counter < counters.gap.next
    // A later save has a higher counter, so comparing counters does compare ages.
    (:wrote(first), :wrote(second)) => second > first
    else => true
  }
}

// The highest counter on any copy that a host has written or accepted, or began with.
pub spec fn newest_counter(history: [Entry], owner: Int) -> Int {
  claim result >= 0

  entry = history.last() else return 0
  earlier = newest_counter(history[..history.size - 1], owner)
  if entry.host == owner { max(earlier, entry.event.vouches_for()) } else { earlier }
}

// The counter of the copy that a host last wrote or booted, unless it has since accepted another.
pub spec fn current_copy(history: [Entry], owner: Int) -> Int? {
  entry = history.last() else return 0
  earlier = current_copy(history[..history.size - 1], owner)
  if entry.host != owner { return earlier }
  match entry.event {
    :wrote(counter) => counter
    :published(counters, _) => counters.saved
    :accepted(evidence) => if earlier == evidence.disk() { earlier } else { none }
    :refused(_) => earlier
  }
}

// The counter of the copy that the host booted from, if that's what happened.
spec fn booted(entry: Entry, owner: Int) -> Int? {
  :published(counters, attempt) = entry.event else return none
  if entry.host == owner and attempt.purpose is not :save { counters.saved } else { none }
}

// If this entry is a boot, then each later one is from the same copy, or from one that is newer
// than the initial copy and than all that had been written by then.
spec fn is_final(history: [Entry], at: Int) -> Bool {
  owner = history.get(at)?.host else return true
  first = booted(history[at], owner) else return true
  every later in at..history.size {
    if booted(history[later], owner) is some(second) and second != first {
      second > 0 and every earlier in 0..at {
        if history[earlier].host == owner and history[earlier].event is :wrote(counter) {
          second > counter
        }
      }
    }
  }
}

// Each link is from one host to another.
pub type Links = Set<(HostId, HostId)>

pub spec fn can_answer(peer: Host, asker: HostId, cut: Links) -> Bool {
  peer.id != asker and not (peer.phase is :off | :rebuilding(_)) and not cut.has((asker, peer.id))
}

pub spec fn Cluster.can_shut_down(self) -> Bool {
  @hosts.count(member => not (member.phase is :off | :rebuilding(_))) >= @hosts.size / 2
}

// What the peer would give the safe for another host, or none if it isn't another giver.
pub spec fn given_by_peer(peer: Host, owner: Int) -> Counters? {
  if peer.id != owner and peer.has_memory() { counters_for(peer.memory, owner) } else { none }
}

// Another giver has this copy's counter. The safe can't have an unconfirmed copy otherwise, but
// this alone doesn't put it there, since news of a later boot outranks a higher counter.
pub spec fn is_copy_remembered(counter: Int, owner: Int, hosts: [Host]) -> Bool {
  any peer in hosts {
    given_by_peer(peer, owner) is some(had) and had.saved == counter
  }
}

// Another giver has a save's counter, as news from the boot that its machine is still running. No
// boot is later than that one, so this does put the copy in the safe.
pub spec fn is_save_remembered(written: Counters, owner: Int, hosts: [Host]) -> Bool {
  any peer in hosts {
    given_by_peer(peer, owner) is some(had)
      and had.saved == written.saved
      and had.gap.next == written.gap.next
  }
}

// `held` is what the safe has for the owner. It allows a save that was unconfirmed. If no other
// giver had heard of that save, it allows just the disks that the last confirmed save or boot did.
pub spec fn spares_unconfirmed_save(
  held: Counters,
  owner: Int,
  hosts: [Host],
  history: [Entry],
) -> Bool {
  member = hosts.get(owner) else return false
  if member.purpose() != :save { return true }
  (written, confirmed) = (counters_for(member.memory, owner), last_published(history, owner))
  if not held.allows(written.saved) { return false }
  if is_save_remembered(written, owner, hosts) { return held.saved == written.saved }
  held.saved == confirmed.saved
    and held.allows(confirmed.saved)
    and every disk: Int { held.allows(disk) == confirmed.allows(disk) }
}

// The safe only has a host's unconfirmed copy if another giver remembers it. Otherwise that copy is
// said to be left out. A refusal names the safe's counter, so it can't name that one.
pub spec fn is_left_out_fairly(left_out: Int?, held: Counters, owner: Int, hosts: [Host]) -> Bool {
  member = hosts.get(owner) else return false
  if not member.has_unconfirmed_copy() { return left_out is none }
  unconfirmed = counters_for(member.memory, owner).saved
  if held.saved != unconfirmed { return left_out == unconfirmed }
  left_out is none and is_copy_remembered(unconfirmed, owner, hosts)
}

// `ids` may name a host twice, and names all of them if it's empty.
pub spec fn Cluster.can_power_up(self, ids: [HostId]) -> Bool {
  @safe is not none and @hosts.count(member => is_named(ids, member.id)) >= @hosts.size / 2
}

pub spec fn is_named(ids: [HostId], id: Int) -> Bool {
  ids.is_empty() or any named in ids { named == id }
}

pub fn Cluster.new(host_count: Size) -> Cluster {
  require host_count >= 2

  hosts = List.filled_by(host_count, id => Host(id, host_count))
  Cluster { hosts, latest: proof_only(setups(host_count)) }
}

pub fn Cluster.apply(edit self, action: Action) {
  // No confirmation is ever struck from the record.
  claim (old @history).is_prefix_of(@history)

  // None of these actions fills the safe, empties it or is judged by it.
  claim @safe == old @safe,
    every entry in @history[old @history.size..] { not entry.event.is_from_safe() }

  // Each answer in a verdict is what that peer had when this restart's request reached it.
  claim every entry in @history[old @history.size..] {
    if entry.event is :accepted(evidence) | :refused(evidence) {
      is_evidence_attested(@testimony, @hosts[entry.host], evidence)
    }
  }

  // Testimony only comes from delivering a request.
  claim @testimony
    == if action is :deliver(at) {
      message = (old @in_flight)[at]
      testimony_after(old @testimony, (old @hosts)[message.to], :receive(message))
    } else {
      old @testimony
    }

  // What the proof that a boot doesn't stay blocked needs.
  claim has_applied(old self, action, self)
  claim every id in 0..@hosts.size { action.is_by(id) or stays_idle(old self, id, self) }

  match action {
    :stop(id) => @step(id, :stop)
    :restart(id, disk) => @step(id, :restart(@hosts[id].request.boot + 1, disk))
    :save(id) => @step(id, :save)
    :timeout(id) => @step(id, :timeout)
    :deliver(at) => {
      message = @in_flight[at]
      @step(message.to, :receive(message))
      @discard(at)
    }
    :drop(at) => @discard(at)
    :duplicate(at) => @repeat(at)
  }
}

// Fills the safe from the hosts that have their memory, and stops every host. It takes as many as
// a restart does, since any fewer might all have missed a save.
pub fn Cluster.shut_down(edit self) -> Shutdown {
  claim (result is :done(_, _, _)) == (old self).can_shut_down()
  claim result is :done(_, _, _) or identical(self, old self)
  claim @history == old @history, @in_flight.items() == old @in_flight.items()
  claim @hosts.size == old @hosts.size

  // The safe has the latest that any host with a memory gave, and every host has stopped.
  claim if result is :done(_, memory, _) {
    @safe == memory
      and every owner, counters in memory { combines(counters, owner, old @hosts) }
      and every member in @hosts { member.phase is :off }
  }

  // An unconfirmed save can still power up, and rules out no disk unless another giver heard of it.
  claim if result is :done(_, memory, _) {
    every owner, held in memory { spares_unconfirmed_save(held, owner, old @hosts, @history) }
  }

  // It says just which unconfirmed copies the safe doesn't have.
  claim if result is :done(_, memory, left_out) {
    every owner, held in memory { is_left_out_fairly(left_out[owner], held, owner, old @hosts) }
  }

  givers = @hosts.filter(member => member.has_memory()).map(member => member.id)
  if givers.size < answers_needed(@hosts.size) { return :too_few(givers.size) }

  memory = Frozen.of(combined_memory(@hosts))
  left_out: List<Int?> = @hosts.map(member => {
    unconfirmed = member.unconfirmed_copy()
    if unconfirmed == memory[member.id].saved { none } else { unconfirmed }
  })

  proof fills_fresh(@world(), @latest, @history, memory)
  prove every owner in 0..memory.size {
    spares_unconfirmed_save(memory[owner], owner, @hosts, @history)
  } by {
    leaves_out_unheard(@world(), @latest, @history, memory, owner)
  }

  for id in 0..@hosts.size {
    invariant @safe is none, is_fresh(memory, @hosts, @latest, @history)
    invariant @hosts.size == old @hosts.size, every done in 0..id { @hosts[done].phase is :off }

    @step(id, :stop)
  }

  @safe = memory
  :done(givers, memory, left_out)
}

fn combined_memory(hosts: [Host]) -> List<Counters> {
  proved require every member in hosts {
    member.memory.size == hosts.size and are_valid(member.memory) and member.counts_in_order()
  }

  claim result.size == hosts.size, are_valid(result)
  claim every owner, counters in result { combines(counters, owner, hosts) }

  var memory = List.filled(hosts.size, protocol.blank)
  for member in hosts {
    if member.has_memory() {
      memory = protocol.merged_memory(memory, member.memory_for_safe())
    }
  }

  memory
}

// Empties the safe into some of the hosts. `disks` has the counter on the disk of each of those,
// and none for the others. The others rebuild from their peers, so enough have to be able to
// answer.
pub fn Cluster.power_up(edit self, disks: [Int?]) -> PowerUp {
  require disks.size == @hosts.size

  claim (result is :done(_))
    == (old @safe is not none and disks.count(disk => disk is not none) >= disks.size / 2)
  claim result is :done(_) or identical(self, old self)

  // Each filling serves one power-up at most.
  claim if result is :done(_) { @safe is none }

  // Each of those hosts is judged on its disk by what the safe held, and the rest are left alone.
  claim if result is :done(_) and old @safe is some(memory) {
    has_powered_up(old self, memory, disks, disks.size, self)
  }

  memory = @safe else return :empty
  count = disks.count(disk => disk is not none)
  if count < answers_needed(@hosts.size) { return :too_few(count) }

  @safe = none
  var takers = List<HostId>()
  for id, named in disks {
    invariant @safe is none, is_fresh(memory, @hosts, @latest, @history)
    invariant has_powered_up(old self, memory, disks, id, self)

    disk = named else continue
    @step(id, :power_up(@hosts[id].request.boot + 1, disk, memory))
    takers.push(id)
  }

  :done(takers)
}

fn Cluster.discard(edit self, at: Size) { @in_flight.remove(at) }

fn Cluster.repeat(edit self, at: Size) { @in_flight.push_back(@in_flight[at]) }

fn Cluster.step(edit self, id: HostId, input: Input) {
  require id < @hosts.size
  proved require if id < @hosts.size { is_possible(@world(), id, input) }

  proved require is_timely(input, @hosts, @latest, @history)
  proved require input is not :power_up(_, _, _) or @safe is none

  claim if @history.get(old @history.size) is some(entry) {
    entry.host == id and @history == old @history + [entry]
  } else {
    @history == old @history
  }

  claim @hosts.size == old @hosts.size
  claim every other in 0..@hosts.size { other == id or @hosts[other] == (old @hosts)[other] }
  claim every other in 0..@hosts.size {
    (other == id and input is not :receive(_)) or stays_idle(old self, other, self)
  }

  claim host.keeps_its_copy(
    (old @hosts)[id],
    input,
    @hosts[id],
    @history.get(old @history.size)?.event,
  )
  claim (old @in_flight.items()).is_prefix_of(@in_flight.items())
    and took_step(old self, step_between(old self, id, input, self, old @in_flight.size), self)
  claim @testimony == testimony_after(old @testimony, (old @hosts)[id], input)
  claim every entry in @history[old @history.size..] {
    if entry.event is :accepted(evidence) | :refused(evidence) {
      if input is :power_up(_, disk, memory) {
        is_safe_verdict(entry, memory, disk)
      } else {
        is_evidence_attested(@testimony, @hosts[entry.host], evidence)
      }
    }
  }

  claim @safe == old @safe
  claim input is not :stop or @in_flight.items() == old @in_flight.items()
  claim if (old @hosts)[id].phase is not :checking(_) or input is :stop {
    every memory: List<Counters> {
      if is_fresh(memory, old @hosts, old @latest, old @history) {
        is_fresh(memory, @hosts, @latest, @history)
      }
    }
  }

  spec before = @world()
  output = @hosts[id].handle(input)
  for message in output.messages { @in_flight.push_back(message) }

  spec step = Step { id, input, output }
  spec after = @world()
  proof stays_safe(before, step, after, @latest, @history)
  proof stays_bounded(before, step, after, @latest, @history)
  proof stays_attested(before, step, after, @testimony)
  proof if @safe is not none { stays_dark(before, step, after) }
  prove every memory: List<Counters> {
    if finished_round(before.hosts[id], @hosts[id]) is none
        and is_fresh(memory, before.hosts, @latest, @history) {
      is_fresh(memory, @hosts, @latest, history_after(@history, step))
    }
  } by {
    stays_fresh(before, step, after, @latest, @history, memory)
  }

  @latest = proof_only(latest_after(@latest, before.hosts[id], @hosts[id]))
  @testimony = proof_only(testimony_after(@testimony, before.hosts[id], input))
  if output.event is some(event) { @history.push(Entry { host: id, event }) }
}
