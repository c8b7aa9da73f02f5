// Decides which lines go in a command's transcript. The narrator has the words for most of them.
part of simulator

fn Simulator.report_events(edit self, seen: Size) {
  proved require every at in seen..@network.event_count() {
    @is_about_loaded_copy(@network.cluster.history[at])
  }

  claim carries_on(old self, self)
  claim every at in seen..@network.event_count() {
    @is_reported(@network.cluster.history[at], @transcript)
  }

  for at in seen..@network.event_count() {
    invariant every done in seen..at { @is_reported(@network.cluster.history[done], @transcript) }

    entry = @network.cluster.history[at]
    @say(entry.host, @narrator.describe_event(entry.host, entry.event))
  }
}

fn Simulator.report_waits(edit self) {
  claim carries_on(old self, self)
  claim every id, earlier in old @reported_waits { @is_block_reported(id, earlier, @transcript) }
  claim every id, member in @network.cluster.hosts {
    is_explained(member, @narrator.names, @ledgers[id], @reported_waits[id])
  }

  for id in 0..@disks.size {
    invariant every done in 0..id {
      @is_block_reported(done, (old @reported_waits)[done], @transcript)
        and is_explained(
          @network.cluster.hosts[done],
          @narrator.names,
          @ledgers[done],
          @reported_waits[done],
        )
    }

    if not @network.to_recheck.has(id) { continue }
    wait = @narrator.describe_wait(@network.cluster.hosts[id])
    if wait != @reported_waits[id] and wait is some(explanation) { @say(id, explanation) }
    @reported_waits[id] = wait
  }
}

// These hosts are starting afresh, so each one's next wait is explained even in the same words.
fn forget_waits(edit waits: List<Text?>, ids: [HostId]) {
  claim waits.size == old waits.size
  claim every id, wait in waits { wait is none or wait == (old waits)[id] }

  for id in ids { waits[id] = none }
}

fn Simulator.report_status(edit self) {
  claim carries_on(old self, self)

  for id in 0..@disks.size {
    @say(id, @narrator.describe_phase(@network.cluster.hosts[id]))
  }

  if @network.cluster.safe is not none { @announce("The safe is full.") }
  for message in @network.cluster.in_flight {
    @transcript.add("  {@narrator.describe_message(message)} [waiting]\n")
  }
}

// Shows a message that's about to be moved, if the reader asked for that or is moving it by hand.
fn Simulator.report_message(edit self, at: Size, note: Str) {
  if @shows_messages or @is_paused {
    @transcript.add("  {@narrator.describe_message(@network.cluster.in_flight[at])}{note}\n")
  }
}

// Adds a line that isn't about any one host.
fn Simulator.announce(edit self, text: Str) { @transcript.add("  {text}\n") }

fn Simulator.say(edit self, id: HostId, text: Str) {
  claim carries_on(old self, self)
  claim includes(@transcript, "  {@narrator.names[id]}: " + text + "\n")

  proof includes_ending(@transcript, "  {@narrator.names.get(id) else ""}: " + text + "\n")
  @transcript.add("  {@narrator.names[id]}: {text}\n")
}
