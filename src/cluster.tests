import random
import sim

fn Cluster.deliver_all(edit self) {
  while not @in_flight.is_empty() { @apply(:deliver(0)) }
}

// Delivers the newest message from one host to another, and then the reply to it.
fn Cluster.exchange(edit self, from: HostId, to: HostId) {
  at = @in_flight.into_list().find_last_where(message => message.from == from and message.to == to)
  @apply(:deliver(at else panic("no such message")))
  @apply(:deliver(@in_flight.size - 1))
}

fn Cluster.finish(edit self, action: Action) {
  @apply(action)
  @deliver_all()
}

test "a counter outlives a restart of every host, one after another" {
  size = each(3..=7)
  var cluster = Cluster(size)
  cluster.finish(:save(0))
  for peer in 1..size { cluster.finish(:restart(peer, 0)) }
  cluster.finish(:restart(0, 0))
  expect cluster.hosts[0].phase is :refused
  cluster.finish(:restart(0, 1))
  expect cluster.hosts.all(member => member.phase is :running)
}

test "the largest outage that leaves half of the hosts lets no rollback through" {
  size = each(2..=7)
  restarted = size - size / 2
  var cluster = Cluster(size)
  cluster.finish(:save(0))
  for id in 0..restarted { cluster.apply(:restart(id, 0)) }
  cluster.deliver_all()
  expect cluster.hosts[0].phase is :refused
  expect cluster.hosts[1..].all(member => member.phase is :running)
}

test "when too many hosts restart together, none of them boots" {
  var cluster = Cluster(5)
  cluster.finish(:save(0))
  restarted = each(4..=5)
  for id in 0..restarted { cluster.apply(:restart(id, 0)) }
  for id in 0..restarted { cluster.finish(:timeout(id)) }
  expect cluster.hosts[..restarted].all(member => member.phase is :rebuilding(_))
}

test "a holder that forgets between the rounds keeps the save from being confirmed" {
  var cluster = Cluster(5)
  cluster.apply(:save(0))
  cluster.exchange(0, 1)
  cluster.apply(:restart(1, 0))
  for peer in 2..=4 { cluster.exchange(1, peer) }
  expect cluster.hosts[1].has_memory() and cluster.hosts[1].memory[0].saved == 0

  for peer in [2, 3, 2, 3, 1] { cluster.exchange(0, peer) }
  expect cluster.hosts[0].phase is :holding(_)
  cluster.deliver_all()
  expect cluster.hosts[0].phase is :running
}

test "abandoned copies can't pass for a later save, however many there are" {
  var cluster = Cluster(4), abandoned = List<Int>()
  for _ in 0..each(1..=3) {
    cluster.apply(:save(0))
    abandoned.push(cluster.hosts[0].own().saved)
    while not cluster.in_flight.is_empty() { cluster.apply(:drop(0)) }
    cluster.finish(:restart(0, 0))
    expect cluster.hosts[0].phase is :running
  }

  cluster.finish(:save(0))
  for counter in abandoned {
    cluster.finish(:restart(0, counter))
    expect cluster.hosts[0].phase is :refused
  }
}

// A model of one machine that never compares counters. Its state is the list of the writes that
// went into it, so a boot is right if that list includes the last write that was confirmed.
data Image { counter: Int, writes: List<Int> }

data Machine {
  copies: List<Image> = [Image { counter: 0, writes: [] }],
  loaded: Int = 0,  // The copy that the host last restarted with, or last wrote.
  confirmed: Int? = none,
  // The copy that it last wrote or booted, unless it has since accepted another.
  current: Int? = 0,
  left_behind: Set<Int> = Set(),  // Each copy that had been written when another one booted.
}

fn Machine.watch(edit self, event: Event) {
  match event {
    :wrote(counter) => {
      @copies.push(Image { counter, writes: @copies[@loaded].writes + [@copies.size] })
      @loaded = @copies.size - 1
      @current = @loaded
    }
    :published(counters, attempt) => {
      expect counters.saved == @copies[@loaded].counter
      if @confirmed is some(write) { expect @copies[@loaded].writes.has(write) }
      if attempt.purpose is :save {
        @confirmed = @loaded
      } else {
        expect not @left_behind.has(@loaded)
        for other in 0..@copies.size {
          if other != @loaded { @left_behind.add(other) }
        }

        @current = @loaded
      }
    }
    :refused(_) => expect @current != @loaded
    :accepted(_) => if @current != @loaded { @current = none }
  }
}

// A cluster, and a model of each machine, which has watched this many of the cluster's events.
type Trial { cluster: Cluster, machines: List<Machine>, watched: Size = 0 }

fn Trial.new(size: Size) -> Trial {
  Trial { cluster: Cluster(size), machines: List.filled(size, Machine {}) }
}

fn Trial.watch_new_events(edit self) {
  for entry in @cluster.history[@watched..] { @machines[entry.host].watch(entry.event) }
  @watched = @cluster.history.size
}

fn Trial.apply(edit self, action: Action) {
  @cluster.apply(action)
  @watch_new_events()
}

fn Trial.deliver_all(edit self) {
  while not @cluster.in_flight.is_empty() { @apply(:deliver(0)) }
}

fn Trial.restart(edit self, id: HostId, copies_back: Int) {
  loaded = @machines[id].copies.size - 1 - copies_back
  @machines[id].loaded = loaded
  @apply(:restart(id, @machines[id].copies[loaded].counter))
}

// Powers up enough of the hosts, each with one of its recent copies.
fn Trial.power_up(edit self, edit rng: random.Rng) {
  size = @machines.size
  var disks: List<Int?> = List.filled(size, none)
  for id in rng.sample(List.filled_by(size, id => id), rng.between(size / 2, size)) {
    edit machine = @machines[id]
    machine.loaded = machine.copies.size - 1 - rng.below(min(3, machine.copies.size))
    disks[id] = machine.copies[machine.loaded].counter
  }

  expect @cluster.power_up(disks) is :done(takers)
    and takers.size == @cluster.history.size - @watched
  @watch_new_events()
  expect @cluster.power_up(disks) is :empty
}

// While the safe is full, hosts restart and old messages arrive.
fn Trial.cycle_power(edit self, edit rng: random.Rng) {
  expect @cluster.shut_down() is :done(_, _, _)
  for _ in 0..rng.below(20) {
    if rng.chance(0.1) { @restart(rng.below(@machines.size), 0) } else { @attack(edit rng) }
    expect not @cluster.hosts.any(member => member.has_memory())
  }

  @power_up(edit rng)
}

fn Trial.attack(edit self, edit rng: random.Rng) {
  id = rng.below(@machines.size)
  waiting = @cluster.in_flight.size

  // A cluster that has too few memories left does nothing more, so this stays at the edge of that.
  peers_left = @cluster.hosts.count(peer => peer.id != id and peer.has_memory())
  can_spare = peers_left >= @machines.size / 2
  match rng.below(40) {
    0 | 1 if can_spare => @restart(id, rng.below(min(3, @machines[id].copies.size)))
    2 if can_spare and rng.chance(0.2) => @apply(:stop(id))
    3 | 4 => @apply(:save(id))
    5 => @apply(:timeout(id))
    6..=8 if waiting > 0 => @apply(:drop(rng.below(waiting)))
    9 | 10 if waiting > 0 => @apply(:duplicate(rng.below(waiting)))
    else => if waiting > 0 { @apply(:deliver(rng.below(waiting))) }
  }
}

// Restarts with the current copy. If a restart that was cut short left none, it tries each copy.
fn Trial.recover(edit self, id: HostId) {
  current = @machines[id].current
  count = @machines[id].copies.size
  for back in 0..count {
    if current is some(wanted) and wanted != count - 1 - back { continue }
    @restart(id, back)
    @deliver_all()
    if @cluster.hosts[id].phase is not :refused { return }
  }
}

fn survive_attack(seed: Int, has_shutdowns: Bool = false) {
  var rng = random.new(seed)
  size = rng.between(3, 6)
  var trial = Trial(size)
  for _ in 0..3000 {
    trial.attack(edit rng)
    if has_shutdowns and rng.chance(0.005) { trial.cycle_power(edit rng) }
  }

  // Hosts that have no memory go first, so that the others can be spared.
  for id in trial.cluster.hosts.sorted_by(member => member.has_memory()).map(member => member.id) {
    trial.recover(id)
    peers = trial.cluster.hosts.count(peer => peer.id != id and peer.has_memory())
    expect (trial.cluster.hosts[id].phase is :running) == (2 * peers >= size)
  }

  for id in 0..size { trial.apply(:timeout(id)) }
  trial.deliver_all()
  expect trial.cluster.hosts.all(member => member.phase is :running)
}

test "no attack loses a confirmed save, and afterward every machine boots" (seed: u32) {
  survive_attack(seed)
}

test "no shutdown during an attack loses a confirmed save, and afterward every machine boots" (
  seed: u32,
) {
  survive_attack(seed, has_shutdowns: true)
}

test "a machine also boots after an attack that leaves its newest copy abandoned" {
  survive_attack(1048581)
}

// Host 0 saves or restarts while some of its links are cut, and may lose power at any message.
fn Trial.interrupt(edit self, edit rng: random.Rng) {
  reachable = List.filled_by(@machines.size, id => id == 0 or rng.chance(0.7))
  if @cluster.hosts[0].phase is :running and rng.chance(0.6) {
    @apply(:save(0))
  } else {
    @restart(0, rng.below(min(3, @machines[0].copies.size)))
  }

  var power = if rng.chance(0.5) { rng.below(10 * @machines.size) } else { Int.max_value() }
  while @cluster.in_flight.first() is some(message) {
    arrives = power > 0 and reachable[message.from] and reachable[message.to]
    @apply(if arrives { :deliver(0) } else { :drop(0) })
    power -= 1
  }
}

fn survive_interruptions(seed: Int, has_shutdowns: Bool = false) {
  var rng = random.new(seed)
  size = rng.between(2, 7)
  var trial = Trial(size)
  for _ in 0..100 {
    trial.interrupt(edit rng)
    if has_shutdowns {
      trial.maybe_cycle_power(edit rng)
    } else {
      trial.maybe_restart_peer(edit rng)
    }
  }
}

fn Trial.maybe_restart_peer(edit self, edit rng: random.Rng) {
  if not rng.chance(0.1) { return }
  @restart(rng.between(1, @machines.size - 1), 0)
  @deliver_all()
}

fn Trial.maybe_cycle_power(edit self, edit rng: random.Rng) {
  if rng.chance(0.7) { return }

  // Host 0 often takes what only it knows with it.
  if rng.chance(0.5) { @apply(:stop(0)) }
  @cycle_power(edit rng)
  for id in 1..@machines.size {
    if not @cluster.hosts[id].has_memory() { @restart(id, 0) }
  }

  @deliver_all()
}

test "no saves and boots that are cut short bring a copy back, or strand one" (seed: u32) {
  survive_interruptions(seed)
}

test "no shutdown after a save or boot that's cut short brings a copy back, or strands one" (
  seed: u32,
) {
  survive_interruptions(seed, has_shutdowns: true)
}

// The bytes that it takes to serve the requests of these actions, while all the replies wait.
fn bytes_to_serve(host_count: Size, actions: [Action]) -> Int {
  var cluster = Cluster(host_count)
  for action in actions { cluster.apply(action) }
  sim.bytes_allocated(() => {
    while cluster.in_flight[0].body is :request(_) { cluster.apply(:deliver(0)) }
  })
}

test "restarts that overlap saves take little more memory than ones that follow them" {
  saves = List.filled_by(100, id => Action.save(100 + id))
  restarts = List.filled_by(100, id => Action.restart(id, 0))
  in_turn = List.filled_by(100, id => id).flat_map(id => [saves[id], restarts[id]])
  expect bytes_to_serve(200, in_turn) <= 4 * bytes_to_serve(200, saves + restarts)
}
