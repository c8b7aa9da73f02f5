// What the messages in flight and the votes that were counted say about the hosts that sent them.
part of cluster

spec data World { hosts: List<Host>, in_flight: List<Message> }

spec fn Cluster.world(self) -> World { World { hosts: @hosts, in_flight: @in_flight.items() } }

// One host handles one input. A message that it receives is still in flight afterward.
spec data Step { id: HostId, input: Input, output: Output }

spec fn is_possible(world: World, id: Int, input: Input) -> Bool {
  0 <= id < world.hosts.size and match input {
    :receive(message) => message.to == id and world.in_flight.has(message)
    :restart(boot, _) => boot > world.hosts[id].request.boot
    :power_up(boot, _, _) =>
      boot > world.hosts[id].request.boot and world.hosts[id].can_handle(input)
    :stop | :save | :timeout => true
  }
}

spec fn leads_to(before: World, step: Step, after: World) -> Bool {
  is_possible(before, step.id, step.input)
    and after.hosts.size == before.hosts.size
    and every id in 0..after.hosts.size { id == step.id or after.hosts[id] == before.hosts[id] }
    and after.in_flight == before.in_flight + step.output.messages
    and host.follows_rules(before.hosts[step.id], step.input, after.hosts[step.id], step.output)
}

spec fn is_in_boot(peer: Host, boot: BootId) -> Bool {
  peer.request.boot == boot and peer.phase is not :off
}

// A peer that agreed to hold some counters has them for as long as that boot lasts.
spec fn keeps_promise(peer: Host, boot: BootId, owner: Int, counters: Counters) -> Bool {
  boot <= peer.request.boot
    and (not is_in_boot(peer, boot)
      or (peer.has_memory() and remembers(peer.memory, owner, counters)))
}

// No message belongs to a request that is yet to be made, and no promise is empty.
spec fn is_genuine(hosts: [Host], message: Message) -> Bool {
  if not host.is_well_formed(message, hosts.size) { return false }
  latest = hosts[if message.body is :request(_) { message.from } else { message.to }].request
  message.id.boot <= latest.boot
    and (message.id.boot < latest.boot or message.id.serial <= latest.serial)
    and if message.body is :reply(:held(counters, boot)) {
      keeps_promise(hosts[message.from], boot, message.to, counters)
    } else {
      true
    }
}

spec fn is_vote_genuine(owner: Host, peer: Host) -> Bool {
  some(:holds(boot)) = owner.vote_of(peer.id) else return true
  owner.id < owner.memory.size and keeps_promise(peer, boot, owner.id, owner.own())
}

spec fn is_consistent(world: World) -> Bool {
  hosts = world.hosts
  every id, member in hosts {
    member.id == id and member.memory.size == hosts.size and member.is_sound()
  }
    and every message in world.in_flight { is_genuine(hosts, message) }
    and every owner in 0..hosts.size {
      every peer in 0..hosts.size { is_vote_genuine(hosts[owner], hosts[peer]) }
    }
}

proof fn stays_consistent(before: World, step: Step, after: World) {
  require is_consistent(before), leads_to(before, step, after)
  claim is_consistent(after)
}
