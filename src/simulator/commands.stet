// What each command does at once, before the network runs.
part of simulator

fn Simulator.carry_out(edit self, command: Command) {
  claim if succeeds { obeys(old self, command, self) } else { identical(self, old self) }
  claim command is :intercept(_, _) or fails == (old self).misuses_label(command)

  match command {
    :save(id, label) => @save(id, label)
    :rollback(id, label) => @roll_back(id, label)
    :restart(ids) => @restart(ids)
    :stop(ids) => @stop(ids)
    :shutdown => @shut_down()
    :powerup(ids) => @power_up(ids)
    :cut(id, peers) => @network.cut(id, peers)
    :heal => @network.heal()
    :status => @report_status()
    :pause => @is_paused = true
    :resume => @is_paused = false
    :timeout(id) => @apply(:timeout(id))
    :intercept(fate, selector) => @move_message(@find_message(selector), fate)
  }
}

fn Simulator.save(edit self, id: HostId, label: Str) {
  spec command = Command.save(id, label)
  claim if succeeds { obeys(old self, command, self) } else { identical(self, old self) }
  claim fails == (old self).misuses_label(command)

  if @disks[id].copies.has(label) {
    fail Problem { message: "{@narrator.names[id]} already has a copy called {label}" }
  }

  seen = @network.event_count()
  @network.apply(:save(id))
  some(:wrote(counter)) = @network.cluster.history.get(seen)?.event else {
    @say(id, "can't save now ({@narrator.describe_phase(@network.cluster.hosts[id])}).")
    return
  }

  @disks[id].counter = counter
  @disks[id].copies[label] = counter
  @narrator.add_label(id, counter, label)
  @ledgers = proof_only(@ledgers.with_item_at(id, Ledger { on_disk: label, loaded: label }))
  @report_events(seen)
}

fn Simulator.roll_back(edit self, id: HostId, label: Str) {
  spec command = Command.rollback(id, label)
  claim if succeeds { obeys(old self, command, self) } else { identical(self, old self) }
  claim fails == (old self).misuses_label(command)

  counter = @disks[id].copies.get(label)
    else fail Problem { message: "{@narrator.names[id]} has no copy called {label}" }
  @disks[id].counter = counter
  @ledgers = proof_only(@ledgers.with_item_at(id, Ledger { ..@ledgers[id], on_disk: label }))
  @say(id, "its disk now has {@narrator.describe_copy(id, counter)}.")
}

fn Simulator.restart(edit self, ids: List<HostId>) {
  claim obeys(old self, :restart(ids), self)

  for at, id in ids {
    invariant obeys(old self, :restart(ids[..at]), self),
      @network.cluster.history == old @network.cluster.history

    @restart_host(id)
  }
}

fn Simulator.restart_host(edit self, id: HostId) {
  claim obeys(old self, :restart([id]), self),
    @network.cluster.history == old @network.cluster.history

  @reported_waits[id] = none
  @network.apply(:restart(id, @disks[id].counter))
  @ledgers =
    proof_only(@ledgers.with_item_at(id, Ledger { ..@ledgers[id], loaded: @ledgers[id].on_disk }))
}

fn Simulator.stop(edit self, ids: List<HostId>) {
  claim obeys(old self, :stop(ids), self)

  for at, id in ids {
    invariant obeys(old self, :stop(ids[..at]), self),
      @network.cluster.history == old @network.cluster.history

    @stop_host(id)
  }
}

fn Simulator.stop_host(edit self, id: HostId) {
  claim obeys(old self, :stop([id]), self), @network.cluster.history == old @network.cluster.history

  @network.apply(:stop(id))
  @ledgers = proof_only(@ledgers.with_item_at(id, Ledger { ..@ledgers[id], loaded: none }))
}

fn Simulator.shut_down(edit self) {
  claim obeys(old self, :shutdown, self)

  outcome = @network.shut_down()
  if outcome is :done(_, _, _) {
    @ledgers = proof_only(@ledgers.map(ledger => Ledger { ..ledger, loaded: none }))
  }

  @announce(@narrator.describe_shutdown(outcome))
}

fn Simulator.power_up(edit self, ids: List<HostId>) {
  claim obeys(old self, :powerup(ids), self)

  disks = @named_disks(ids)
  proof has_a_disk_for_each_name(@network.cluster.hosts, ids, disks)

  seen = @network.event_count()
  outcome = @network.power_up(disks)
  if outcome is :done(takers) {
    @ledgers = proof_only(ledgers_after_power_up(@ledgers, disks))
    forget_waits(edit @reported_waits, takers)
  }

  @announce(@narrator.describe_power_up(outcome))
  @report_events(seen)
}

// The counter on the disk of each host that's named, and none for the others.
fn Simulator.named_disks(self, ids: [HostId]) -> List<Int?> {
  List.filled_by(@disks.size, id => {
    if ids.is_empty() or ids.has(id) { @disks[id].counter } else { none }
  })
}

fn Simulator.find_message(self, selector: Selector) -> Size {
  var position = 0
  for at, message in @network.cluster.in_flight {
    if message.from != selector.from or message.to != selector.to { continue }
    position += 1
    if position == selector.position { return at }
  }

  link = "{@narrator.names[selector.from]} to {@narrator.names[selector.to]}"
  fail Problem { message: "the link from {link} has {position.with_noun("message", "messages")}" }
}
