// How the labels in a ledger stand for the counters that disks, hosts and the narrator work with.
part of simulator

// A label and a counter name the same copy, and the newest copy has the highest counter.
spec fn has_labeled_copies(disk: Disk, voice: Narrator, history: [Entry], id: Int) -> Bool {
  newest = cluster.newest_counter(history, id)
  every label, counter in disk.copies { voice.label(id, counter) == label and counter <= newest }
    and (newest == 0 or any entry in history {
      entry.host == id and entry.event is :wrote(counter) and counter == newest
    })
}

spec fn Ledger.describes(self, disk: Disk, member: Host, current: Int?) -> Bool {
  if disk.copies.get(@on_disk) != disk.counter { return false }
  label = @loaded else return member.phase is :off
  counter = disk.copies.get(label) else return false
  if member.phase is :refused { current != counter } else { member.loaded() == counter }
}

spec fn first_ledger() -> Ledger { Ledger { on_disk: "initial", loaded: "initial" } }

// Each host that a power-up was given a disk for has loaded it.
spec fn ledgers_after_power_up(ledgers: [Ledger], disks: [Int?]) -> List<Ledger> {
  require disks.size == ledgers.size

  range_list(0, ledgers.size).map(id => {
    if disks[id] is none {
      ledgers[id]
    } else {
      Ledger { ..ledgers[id], loaded: ledgers[id].on_disk }
    }
  })
}

// The cluster counts the disks that it's given, and the script counts the hosts that it names.
proof fn has_a_disk_for_each_name(hosts: [Host], ids: [HostId], disks: [Int?]) {
  require disks.size == hosts.size
  require every id, member in hosts { (disks[id] is not none) == cluster.is_named(ids, member.id) }
  claim disks.count(disk => disk is not none)
    == hosts.count(member => cluster.is_named(ids, member.id))
}

// The network has run, and no command has touched a disk or a host.
spec fn carries_on(was: Simulator, now: Simulator) -> Bool {
  now.ledgers == was.ledgers
    and identical(now.disks, was.disks)
    and identical(now.narrator, was.narrator)
    and identical(now.network.cut_links, was.network.cut_links)
    and now.is_paused == was.is_paused
    and now.network.cluster.safe == was.network.cluster.safe
    and every at in was.network.cluster.history.size..now.network.cluster.history.size {
      not now.network.cluster.history[at].event.is_from_safe()
    }
    and skips_no_event(was, now)
    and was.transcript.bytes.is_prefix_of(now.transcript.bytes)
    and reports_events(was, now, now.transcript)
}

spec fn keeps_labels(was: Simulator, now: Simulator) -> Bool {
  now.narrator.names == was.narrator.names
    and now.disks.size == was.disks.size
    and every id, disk in was.disks {
      every label, counter in disk.copies { now.disks[id].copies.get(label) == counter }
    }
}

// A command has been carried out, and the network is yet to run.
spec fn obeys(was: Simulator, command: Command, now: Simulator) -> Bool {
  if command is :restart(ids) and any id in ids {
    now.network.cluster.hosts.get(id)?.phase is not some(:rebuilding(_))
  } {
    return false
  }

  copies_follow_script(was, command, now)
    and skips_no_event(was, now)
    and network_follows_script(was, command, now)
    and safe_follows_script(was.network.cluster, command, now.network.cluster)
    and verdicts_follow_safe(was.network.cluster, command, now.network.cluster)
    and keeps_labels(was, now)
    and reports_events(was, now, now.transcript)
    and every id, wait in now.reported_waits { wait is none or wait == was.reported_waits[id] }
}
