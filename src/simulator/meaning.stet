// What each command has to do to the copies, the links and the safe. The claims on `Simulator.run`
// are stated in these terms, which are kept apart from the code in commands.stet that they check.
part of simulator

// What a reader of the script knows about one host's copies, by their labels alone.
spec data Ledger {
  on_disk: Text,  // What the last save or rollback left on its disk.
  loaded: Text?,  // What it last wrote or restarted with, or none if it's stopped.
}

spec fn Ledger.after(self, command: Command, id: Int, was: Cluster) -> Ledger {
  was_running = was.hosts.get(id)?.phase is some(:running)
  match command {
    :save(owner, label) if owner == id and was_running => Ledger { on_disk: label, loaded: label }
    :rollback(owner, label) if owner == id => Ledger { ..self, on_disk: label }
    :restart(ids) if ids.any(named => named == id) => Ledger { ..self, loaded: @on_disk }
    :stop(ids) if ids.any(named => named == id) => Ledger { ..self, loaded: none }
    :shutdown if was.can_shut_down() => Ledger { ..self, loaded: none }
    :powerup(ids) if was.can_power_up(ids) and cluster.is_named(ids, id) => Ledger {
      ..self,
      loaded: @on_disk,
    }
    else => self
  }
}

spec fn copies_follow_script(was: Simulator, command: Command, now: Simulator) -> Bool {
  now.ledgers.size == was.ledgers.size and every id, ledger in was.ledgers {
    now.ledgers[id] == ledger.after(command, id, was.network.cluster)
  }
}

spec fn Simulator.misuses_label(self, command: Command) -> Bool {
  match command {
    :save(id, label) => @disks.get(id) is some(disk) and disk.copies.has(label)
    :rollback(id, label) => @disks.get(id) is some(disk) and not disk.copies.has(label)
    else => false
  }
}

// That is the copy that the host last wrote or booted, unless it has since accepted another.
spec fn Simulator.has_loaded_current_copy(self, id: Int) -> Bool {
  label = @ledgers.get(id)?.loaded else return false
  counter = @disks[id].copies.get(label) else return false
  cluster.current_copy(@network.cluster.history, id) == counter
}

spec fn is_cut_after(cut: Links, command: Command, from: HostId, to: HostId) -> Bool {
  match command {
    :cut(id, peers) if (id == from and peers.has(to)) or (id == to and peers.has(from)) => true
    :heal => false
    else => cut.has((from, to))
  }
}

spec fn network_follows_script(was: Simulator, command: Command, now: Simulator) -> Bool {
  now.is_paused == (command is :pause or (was.is_paused and command is not :resume))
    and every link: (HostId, HostId) {
      now.network.cut_links.has(link)
        == is_cut_after(was.network.cut_links, command, link.0, link.1)
    }
}

// A shutdown fills the safe and a power-up empties it, unless they're refused. Nothing else does.
spec fn safe_follows_script(was: Cluster, command: Command, now: Cluster) -> Bool {
  match command {
    :shutdown if was.can_shut_down() => now.safe is some(memory)
      and every owner, counters in memory {
        cluster.combines(counters, owner, was.hosts)
          and cluster.spares_unconfirmed_save(counters, owner, was.hosts, was.history)
      }
    :powerup(ids) if was.can_power_up(ids) => now.safe is none
    else => now.safe == was.safe
  }
}

spec fn is_powered_up_by(was: Cluster, command: Command, id: Int) -> Bool {
  command is :powerup(ids) and was.can_power_up(ids) and cluster.is_named(ids, id)
}

// The safe judges just the hosts that a power-up empties it into, each by what it held for them.
spec fn verdicts_follow_safe(was: Cluster, command: Command, now: Cluster) -> Bool {
  every at in was.history.size..now.history.size {
    entry = now.history[at]
    if entry.event is :accepted(evidence) | :refused(evidence) and evidence is :safe(_, _) {
      is_powered_up_by(was, command, entry.host)
        and was.safe is some(memory)
        and evidence.is_told_by(memory, entry.host)
        and (entry.event is :accepted(_)) == memory[entry.host].allows(evidence.disk())
    }
  }
    and every id in 0..was.hosts.size {
      not is_powered_up_by(was, command, id) or any at in was.history.size..now.history.size {
        now.history[at].host == id and now.history[at].event.is_from_safe()
      }
    }
}
