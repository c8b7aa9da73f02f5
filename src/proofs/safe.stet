// Why the safe can stand in for a restart's answers.
//
// It's filled by half of the hosts, which include a keeper of each host's last published counters.
// That keeper may be their owner, which still gives them when it leaves out an unconfirmed copy.
// Then every host stops, and none can rebuild, since nobody is left to answer. So nothing more is
// published until the safe has been emptied, and what it holds is never out of date.
part of cluster

spec fn is_in_the_dark(member: Host) -> Bool {
  :rebuilding(survey) = member.phase else return member.phase is :off
  every answer in survey.answers { not answer.is_evidence() }
}

// The message is no answer that a host could still count.
spec fn is_spent(hosts: [Host], message: Message) -> Bool {
  message.body is not :reply(:remembered(_))
    or (hosts.get(message.to) is some(receiver) and not is_in_boot(receiver, message.id.boot))
}

// No host has its memory, or any part of it on the way.
spec fn is_dark(world: World) -> Bool {
  every member in world.hosts { is_in_the_dark(member) }
    and every message in world.in_flight { is_spent(world.hosts, message) }
}

proof fn stays_dark(before: World, step: Step, after: World) {
  require is_consistent(before), leads_to(before, step, after), is_dark(before)
  require step.input is not :power_up(_, _, _)
  claim is_dark(after)
}

// The memory has all that each host has published, and nothing that it hasn't done.
spec fn is_fresh(
  memory: [Counters],
  hosts: [Host],
  latest: [Publication],
  history: [Entry],
) -> Bool {
  opaque

  memory.size == hosts.size
    and latest.size == hosts.size
    and are_valid(memory)
    and every id in 0..hosts.size {
      memory[id].covers(latest[id].counters)
        and fits(memory[id], bounds_of(hosts[id], latest[id], history))
    }
}

// A power-up is given a fresh memory, and no second round can finish behind its back.
spec fn is_timely(input: Input, hosts: [Host], latest: [Publication], history: [Entry]) -> Bool {
  :power_up(_, _, memory) = input else return true
  is_fresh(memory, hosts, latest, history)
    and every member in hosts { member.phase is not :checking(_) }
}

proof fn stays_fresh(
  before: World,
  step: Step,
  after: World,
  latest: [Publication],
  history: [Entry],
  memory: [Counters],
) {
  require is_safe(before, latest, history), leads_to(before, step, after)
  require host.invents_nothing(before.hosts[step.id], step.input, after.hosts[step.id], step.output)
  require is_bounded(before, latest, history), is_timely(step.input, before.hosts, latest, history)
  require finished_round(before.hosts[step.id], after.hosts[step.id]) is none
  require is_fresh(memory, before.hosts, latest, history)
  claim is_fresh(memory, after.hosts, latest, history_after(history, step))
}

// These counters are as far ahead as each giver's, and have the copy and gap that one of them gave.
pub spec fn combines(counters: Counters, owner: Int, hosts: [Host]) -> Bool {
  every member in hosts {
    not member.has_memory() or counters.covers(member.counters_for_safe(owner))
  }
    and (counters == protocol.blank or any member in hosts {
      had = member.counters_for_safe(owner)
      member.has_memory() and had.saved == counters.saved and had.gap == counters.gap
    })
}

// As in `a_keeper_answers`, half of the hosts include a keeper.
proof fn a_keeper_gives(votes: [Vote], owner: Int, hosts: [Host]) {
  require host.has_quorum(votes, owner, hosts.size)
  require hosts.count(member => member.has_memory()) >= hosts.size / 2
  claim any id in 0..hosts.size { is_keeper(votes, owner, id) and hosts[id].has_memory() }
}

proof fn fills_fresh(world: World, latest: [Publication], history: [Entry], memory: [Counters]) {
  require is_safe(world, latest, history), is_bounded(world, latest, history)
  require world.hosts.count(member => member.has_memory()) >= world.hosts.size / 2
  require memory.size == world.hosts.size, are_valid(memory)
  require every owner, counters in memory { combines(counters, owner, world.hosts) }
  claim is_fresh(memory, world.hosts, latest, history)

  prove every id in 0..memory.size {
    memory[id].covers(latest[id].counters)
      and fits(memory[id], bounds_of(world.hosts[id], latest[id], history))
  } by {
    a_keeper_gives(latest[id].votes, id, world.hosts)
  }
}

// Nobody has counters for a saving host between those that it last published and its new ones.
proof fn leaves_out_unheard(
  world: World,
  latest: [Publication],
  history: [Entry],
  memory: [Counters],
  owner: Int,
) {
  require is_consistent(world), is_bounded(world, latest, history)
  require is_fresh(memory, world.hosts, latest, history)
  require 0 <= owner < memory.size, combines(memory[owner], owner, world.hosts)
  claim spares_unconfirmed_save(memory[owner], owner, world.hosts, history)
}

// The entry is the safe's verdict on that host's disk.
pub spec fn is_safe_verdict(entry: Entry, memory: [Counters], disk: Int?) -> Bool {
  entry.event is :accepted(evidence) | :refused(evidence)
    and disk == evidence.disk()
    and evidence.is_told_by(memory, entry.host)
    and (entry.event is :accepted(_)) == memory[entry.host].allows(evidence.disk())
}

// The host has restarted with this disk, and has had its verdict.
pub spec fn is_powered_up(was: Cluster, id: Int, disk: Int, now: Cluster) -> Bool {
  member = now.hosts.get(id) else return false
  newest_counter(now.history, id) <= max(newest_counter(was.history, id), disk)
    and newest_counter(now.history, id) >= newest_counter(was.history, id)
    and any at in was.history.size..now.history.size { now.history[at].host == id }
    and match member.phase {
      :refused => current_copy(now.history, id) != disk
      :holding(_) => member.loaded() == disk
      else => false
    }
}

pub spec fn is_left_alone(was: Cluster, id: Int, now: Cluster) -> Bool {
  now.hosts.get(id) == was.hosts.get(id)
    and newest_counter(now.history, id) == newest_counter(was.history, id)
    and current_copy(now.history, id) == current_copy(was.history, id)
}

// A power-up has been through this many of the hosts.
pub spec fn has_powered_up(
  was: Cluster,
  memory: [Counters],
  disks: [Int?],
  done: Int,
  now: Cluster,
) -> Bool {
  now.hosts.size == disks.size
    and was.history.is_prefix_of(now.history)
    and was.in_flight.items().is_prefix_of(now.in_flight.items())
    and every at in was.history.size..now.history.size {
      entry = now.history[at]
      entry.host < disks.size and is_safe_verdict(entry, memory, disks[entry.host])
    }
    and every id, named in disks {
      if id < done and named is some(disk) {
        is_powered_up(was, id, disk, now)
      } else {
        is_left_alone(was, id, now)
      }
    }
}
