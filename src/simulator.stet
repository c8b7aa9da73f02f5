// Plays a script's commands on a cluster, and writes down what happens. It keeps the disks and the
// links, and decides when messages arrive and timers fire. The hosts make every other decision.
import ./cluster { Action, Cluster, Entry, Links }
import ./host { Host }
import ./narrator { Narrator }
import ./network { Network }
import ./proofs/counting
import ./protocol { HostId }
import ./script { Command, Fate, Problem, Selector }

part proofs/copies, proofs/transcript

// The attacker keeps every copy that was ever written, and can put any of them back.
data Disk { counter: Int, copies: Map<Text, Int> }

// What a reader of the script knows about one host's copies, by their labels alone.
spec data Ledger {
  on_disk: Text,  // What the last save or rollback left on its disk.
  loaded: Text?,  // What it last wrote or restarted with, or none if it's stopped.
}

spec fn Ledger.after(self, command: Command, id: Int, was: Cluster) -> Ledger {
  was_running = was.hosts.get(id)?.phase is some(:running)
  match command {
    :save(owner, label) if owner == id and was_running => Ledger { on_disk: label, loaded: label }
    :rollback(owner, label) if owner == id => Ledger { ..self, on_disk: label }
    :restart(ids) if ids.any(named => named == id) => Ledger { ..self, loaded: @on_disk }
    :stop(ids) if ids.any(named => named == id) => Ledger { ..self, loaded: none }
    :shutdown if was.can_shut_down() => Ledger { ..self, loaded: none }
    :powerup(ids) if was.can_power_up(ids) and cluster.is_named(ids, id) => Ledger {
      ..self,
      loaded: @on_disk,
    }
    else => self
  }
}

spec fn copies_follow_script(was: Simulator, command: Command, now: Simulator) -> Bool {
  now.ledgers.size == was.ledgers.size and every id, ledger in was.ledgers {
    now.ledgers[id] == ledger.after(command, id, was.network.cluster)
  }
}

spec fn is_cut_after(cut: Links, command: Command, from: HostId, to: HostId) -> Bool {
  match command {
    :cut(id, peers) if (id == from and peers.has(to)) or (id == to and peers.has(from)) => true
    :heal => false
    else => cut.has((from, to))
  }
}

spec fn network_follows_script(was: Simulator, command: Command, now: Simulator) -> Bool {
  now.is_paused == (command is :pause or (was.is_paused and command is not :resume))
    and every link: (HostId, HostId) {
      now.network.cut_links.has(link)
        == is_cut_after(was.network.cut_links, command, link.0, link.1)
    }
}

// A shutdown fills the safe and a power-up empties it, unless they're refused. Nothing else does.
spec fn safe_follows_script(was: Cluster, command: Command, now: Cluster) -> Bool {
  match command {
    :shutdown if was.can_shut_down() => now.safe is some(memory)
      and every owner, counters in memory {
        cluster.combines(counters, owner, was.hosts)
          and cluster.spares_unconfirmed_save(counters, owner, was.hosts, was.history)
      }
    :powerup(ids) if was.can_power_up(ids) => now.safe is none
    else => now.safe == was.safe
  }
}

spec fn is_powered_up_by(was: Cluster, command: Command, id: Int) -> Bool {
  command is :powerup(ids) and was.can_power_up(ids) and cluster.is_named(ids, id)
}

// The safe judges just the hosts that a power-up empties it into, each by what it held for them.
spec fn verdicts_follow_safe(was: Cluster, command: Command, now: Cluster) -> Bool {
  every at in was.history.size..now.history.size {
    entry = now.history[at]
    if entry.event is :accepted(survey) | :refused(survey) and survey.is_from_safe {
      is_powered_up_by(was, command, entry.host)
        and was.safe is some(memory)
        and survey.is_told_by(memory, entry.host)
        and (entry.event is :accepted(_)) == memory[entry.host].allows(survey.disk)
    }
  }
    and every id in 0..was.hosts.size {
      not is_powered_up_by(was, command, id) or any at in was.history.size..now.history.size {
        now.history[at].host == id and now.history[at].event.is_from_safe()
      }
    }
}

pub type Simulator {
  pub readonly network: Network,
  narrator: Narrator,
  disks: List<Disk>,
  reported_waits: List<Text?>,  // So that a host that stays blocked isn't explained at every step.
  // While it is, the script moves each message and fires each timer.
  pub readonly is_paused: Bool = false,
  shows_messages: Bool,
  transcript: Text = "",
  ledgers: ProofOnly<List<Ledger>>,
}
  claim @ledgers.size == @disks.size == @network.cluster.hosts.size
  claim @narrator.names.size == @reported_waits.size == @disks.size
  claim every id, disk in @disks {
    has_labeled_copies(disk, @narrator, @network.cluster.history, id)
  }
  claim every id, ledger in @ledgers {
    ledger.describes(
      @disks[id],
      @network.cluster.hosts[id],
      cluster.current_copy(@network.cluster.history, id),
    )
  }
  // If a host needs no recheck, then its wait has been explained.
  claim every id, member in @network.cluster.hosts {
    @network.to_recheck.has(id)
      or is_explained(member, @narrator.names, @ledgers[id], @reported_waits[id])
  }

pub fn Simulator.new(names: [Text], shows_messages: Bool = false) -> Simulator {
  claim result.narrator.names == names, result.network.cut_links.is_empty(), not result.is_paused
  claim every member in result.network.cluster.hosts { member.phase is :running }
  claim every ledger in result.ledgers { ledger == first_ledger() }

  var copies = Map<Text, Int>()
  copies[narrator.first_label] = 0
  Simulator {
    network: Network(names.size),
    narrator: Narrator(names),
    disks: List.filled(names.size, Disk { counter: 0, copies }),
    reported_waits: List.filled(names.size, none),
    shows_messages,
    ledgers: proof_only(names.map(_ => first_ledger())),
  }
}

// The counter of each copy that a host has written, by its label, oldest first.
pub fn Simulator.copies(self, id: HostId) -> read Map<Text, Int> { @disks[id].copies }

spec fn Simulator.misuses_label(self, command: Command) -> Bool {
  match command {
    :save(id, label) => @disks.get(id) is some(disk) and disk.copies.has(label)
    :rollback(id, label) => @disks.get(id) is some(disk) and not disk.copies.has(label)
    else => false
  }
}

// That is the copy that the host last wrote or booted, unless it has since accepted another.
spec fn Simulator.has_loaded_current_copy(self, id: Int) -> Bool {
  label = @ledgers.get(id)?.loaded else return false
  counter = @disks[id].copies.get(label) else return false
  cluster.current_copy(@network.cluster.history, id) == counter
}

// Returns the lines that say what happened.
pub fn Simulator.run(edit self, command: Command) -> Text {
  // A restart or power-up loads the copy that the last save or rollback left on the disk.
  claim if succeeds { copies_follow_script(old self, command, self) }

  // It's always judged afresh, and no machine gets past its verdict or its boot without an event.
  claim if succeeds { skips_no_event(old self, self) }
  claim if command is :restart(ids) {
    seen = (old @network).event_count()
    every id in ids { @is_judged_since(id, seen) and @is_published_since(id, seen) }
  }

  // Each save, verdict and boot is explained in the result, under that copy's label.
  claim if succeeds { reports_events(old self, self, result) }

  // So is a boot with too few answers, unless the network is paused or there's nothing new to say.
  claim if succeeds and not @is_paused {
    every id, earlier in old @reported_waits { @is_block_reported(id, earlier, result) }
  }

  // Each filling of the safe serves one power-up at most, which gives its verdicts even while
  // paused.
  claim if succeeds {
    safe_follows_script(old @network.cluster, command, @network.cluster)
      and verdicts_follow_safe(old @network.cluster, command, @network.cluster)
  }

  // A label keeps its counter for good.
  claim keeps_labels(old self, self)

  // The current copy is never refused.
  claim every id, member in @network.cluster.hosts {
    if member.phase is :refused { not @has_loaded_current_copy(id) }
  }

  // Unless the network is paused, a host that can reach half of all the hosts, rounded down, has
  // its memory and its verdict.
  claim if succeeds and not @is_paused {
    every id, member in @network.cluster.hosts {
      if @network.can_reach_half(id) { member.phase is not :rebuilding(_) }
    }
  }

  // Unless the network is paused, a host that can reach a quorum isn't left waiting. If it has
  // loaded its current copy, then that has booted, or its save is confirmed.
  claim if succeeds and not @is_paused {
    every id, member in @network.cluster.hosts {
      if @network.can_reach_quorum(id) {
        member.phase is :running
          or (member.phase is :off | :refused and not @has_loaded_current_copy(id))
      }
    }
  }

  // Only the script cuts a link or pauses the network, and it can undo both.
  claim if succeeds { network_follows_script(old self, command, self) }

  // Unless it moves a message, a command fails just when it reuses a label or names no copy.
  claim command is :intercept(_, _) or fails == (old self).misuses_label(command)

  // No boot is put off by hosts that ask one another forever.
  claim terminates

  @carry_out(command)
  if not @is_paused {
    @settle()
    @report_waits()
    @network.mark_settled()
  }

  replace(edit @transcript, "")
}

fn Simulator.carry_out(edit self, command: Command) {
  claim if succeeds { obeys(old self, command, self) } else { identical(self, old self) }
  claim command is :intercept(_, _) or fails == (old self).misuses_label(command)

  match command {
    :save(id, label) => @save(id, label)
    :rollback(id, label) => @roll_back(id, label)
    :restart(ids) => @restart(ids)
    :stop(ids) => @stop(ids)
    :shutdown => @shut_down()
    :powerup(ids) => @power_up(ids)
    :cut(id, peers) => @network.cut(id, peers)
    :heal => @network.heal()
    :status => @report_status()
    :pause => @is_paused = true
    :resume => @is_paused = false
    :timeout(id) => @apply(:timeout(id))
    :intercept(fate, selector) => @move_message(@find_message(selector), fate)
  }
}

fn Simulator.restart(edit self, ids: List<HostId>) {
  claim obeys(old self, :restart(ids), self)

  for at, id in ids {
    invariant obeys(old self, :restart(ids[..at]), self),
      @network.cluster.history == old @network.cluster.history

    @restart_host(id)
  }
}

fn Simulator.restart_host(edit self, id: HostId) {
  claim obeys(old self, :restart([id]), self),
    @network.cluster.history == old @network.cluster.history

  @reported_waits[id] = none
  @network.apply(:restart(id, @disks[id].counter))
  @ledgers =
    proof_only(@ledgers.with_item_at(id, Ledger { ..@ledgers[id], loaded: @ledgers[id].on_disk }))
}

fn Simulator.stop(edit self, ids: List<HostId>) {
  claim obeys(old self, :stop(ids), self)

  for at, id in ids {
    invariant obeys(old self, :stop(ids[..at]), self),
      @network.cluster.history == old @network.cluster.history

    @stop_host(id)
  }
}

fn Simulator.stop_host(edit self, id: HostId) {
  claim obeys(old self, :stop([id]), self), @network.cluster.history == old @network.cluster.history

  @network.apply(:stop(id))
  @ledgers = proof_only(@ledgers.with_item_at(id, Ledger { ..@ledgers[id], loaded: none }))
}

fn Simulator.shut_down(edit self) {
  claim obeys(old self, :shutdown, self)

  outcome = @network.shut_down()
  if outcome is :done(_, _, _) {
    @ledgers = proof_only(@ledgers.map(ledger => Ledger { ..ledger, loaded: none }))
  }

  @transcript.add("  {@narrator.describe_shutdown(outcome)}\n")
}

fn Simulator.power_up(edit self, ids: List<HostId>) {
  claim obeys(old self, :powerup(ids), self)

  disks: List<Int?> = List.filled_by(@disks.size, id => {
    if ids.is_empty() or ids.has(id) { @disks[id].counter } else { none }
  })

  prove disks.count(disk => disk is not none)
      == @network.cluster.hosts.count(member => cluster.is_named(ids, member.id)) by {
    counting.count_at_most(
      disks,
      @network.cluster.hosts,
      disk => disk is not none,
      member => cluster.is_named(ids, member.id),
    )
    counting.count_at_most(
      @network.cluster.hosts,
      disks,
      member => cluster.is_named(ids, member.id),
      disk => disk is not none,
    )
  }

  seen = @network.event_count()
  outcome = @network.power_up(disks)
  if outcome is :done(takers) {
    @ledgers = proof_only(
      range_list(0, @ledgers.size).map(id => {
        if disks[id] is none {
          @ledgers[id]
        } else {
          Ledger { ..@ledgers[id], loaded: @ledgers[id].on_disk }
        }
      })
    )
    for id in takers {
      invariant every other, wait in @reported_waits {
        wait is none or wait == (old @reported_waits)[other]
      }

      @reported_waits[id] = none
    }
  }

  @transcript.add("  {@narrator.describe_power_up(outcome)}\n")
  @report_events(seen)
}

fn Simulator.save(edit self, id: HostId, label: Str) {
  spec command = Command.save(id, label)
  claim if succeeds { obeys(old self, command, self) } else { identical(self, old self) }
  claim fails == (old self).misuses_label(command)

  if @disks[id].copies.has(label) {
    fail Problem { message: "{@narrator.names[id]} already has a copy called {label}" }
  }

  seen = @network.event_count()
  @network.apply(:save(id))
  some(:wrote(counter)) = @network.cluster.history.get(seen)?.event else {
    @say(id, "can't save now ({@narrator.describe_phase(@network.cluster.hosts[id])}).")
    return
  }

  @disks[id].counter = counter
  @disks[id].copies[label] = counter
  @narrator.add_label(id, counter, label)
  @ledgers = proof_only(@ledgers.with_item_at(id, Ledger { on_disk: label, loaded: label }))
  @report_events(seen)
}

fn Simulator.roll_back(edit self, id: HostId, label: Str) {
  spec command = Command.rollback(id, label)
  claim if succeeds { obeys(old self, command, self) } else { identical(self, old self) }
  claim fails == (old self).misuses_label(command)

  counter = @disks[id].copies.get(label)
    else fail Problem { message: "{@narrator.names[id]} has no copy called {label}" }
  @disks[id].counter = counter
  @ledgers = proof_only(@ledgers.with_item_at(id, Ledger { ..@ledgers[id], on_disk: label }))
  @say(id, "its disk now has {@narrator.describe_copy(id, counter)}.")
}

// Delivers every message, and lets the hosts time out and try again, for as long as that helps.
fn Simulator.settle(edit self) {
  claim carries_on(old self, self)
  claim @network.is_quiet()
  claim every id in 0..@disks.size { @network.has_heard_all(id) }
  claim every id in 0..@disks.size { not @network.waits_needlessly(id) } by {
    network.has_too_few_peers(@network, id)
  }

  @deliver_all()
  loop {
    decreases @network.cluster.event_limit() - @network.event_count()

    seen = @network.event_count()
    @retry_all()
    if @network.event_count() == seen { return }
  }
}

fn Simulator.retry_all(edit self) {
  proved require @network.is_quiet()
  claim @network.cluster.event_limit() <= (old @network.cluster).event_limit()
  claim carries_on(old self, self), @network.is_quiet()
  claim if @network.event_count() == (old @network).event_count() {
    every id in 0..@disks.size { @network.has_heard_all(id) }
  }

  for id in 0..@disks.size {
    // Only an event can give an earlier host a peer that it didn't have at its own turn.
    invariant if @network.event_count() == (old @network).event_count() {
      every done in 0..id { @network.has_heard_all(done) }
    }

    if @network.is_worth_retrying(id) { @retry(id) }
  }
}

fn Simulator.retry(edit self, id: HostId) {
  proved require @network.is_quiet()
  claim @network.cluster.event_limit() <= (old @network.cluster).event_limit()
  claim carries_on(old self, self), @network.is_quiet()
  claim if @network.event_count() == (old @network).event_count() {
    @network.has_heard_all(id) and every other in 0..@disks.size {
      if (old @network).has_heard_all(other) { @network.has_heard_all(other) }
    }
  }

  @apply(:timeout(id))
  proof cluster.timeout_starts_pursuit(
    old @network.cluster,
    id,
    @network.cut_links,
    @network.cluster,
  )
  @deliver_all()
  proof if @network.event_count() == (old @network).event_count() {
    cluster.pursuit_ends(@network.cluster, id, @network.cut_links)
  }
}

fn Simulator.deliver_all(edit self) {
  claim @network.cluster.event_limit() <= (old @network.cluster).event_limit()
  claim carries_on(old self, self), @network.is_quiet()
  claim cluster.keeps_pursuits(old @network.cluster, @network.cut_links, @network.cluster)
  claim every id in 0..@disks.size {
    cluster.stays_idle(old @network.cluster, id, @network.cluster)
  }

  while not @network.is_quiet() {
    decreases (@network.cluster.rounds_left(), @network.cluster.hops_left())

    spec before = @network.cluster
    @move_message(0, :deliver)
    proof cluster.gets_quieter(before, 0, @network.cut_links, @network.cluster)
    proof cluster.pursuits_go_on(before, 0, @network.cut_links, @network.cluster)
  }
}

fn Simulator.find_message(self, selector: Selector) -> Size {
  var position = 0
  for at, message in @network.cluster.in_flight {
    if message.from != selector.from or message.to != selector.to { continue }
    position += 1
    if position == selector.position { return at }
  }

  link = "{@narrator.names[selector.from]} to {@narrator.names[selector.to]}"
  fail Problem { message: "the link from {link} has {position.with_noun("message", "messages")}" }
}

fn Simulator.move_message(edit self, at: Size, fate: Fate) {
  claim carries_on(old self, self)
  claim if fate is :deliver {
    cluster.carried(old @network.cluster, at, @network.cut_links, @network.cluster)
  }

  claim every id in 0..@disks.size {
    cluster.stays_idle(old @network.cluster, id, @network.cluster)
  }

  message = @network.cluster.in_flight[at]
  (action, note) = match fate {
    :deliver if @network.cut_links.has((message.from, message.to)) =>
      (Action.drop(at), " [link is cut]")
    :deliver => (Action.deliver(at), "")
    :drop => (Action.drop(at), " [dropped]")
    :duplicate => (Action.duplicate(at), " [duplicated]")
  }

  if @shows_messages or @is_paused {
    @transcript.add("  {@narrator.describe_message(message)}{note}\n")
  }

  @apply(action)
}

fn Simulator.apply(edit self, action: Action) {
  proved require not (action is :stop(_) | :restart(_, _) | :save(_))
  claim carries_on(old self, self),
    cluster.has_applied(old @network.cluster, action, @network.cluster)
  claim every id in 0..@disks.size {
    action.is_by(id) or cluster.stays_idle(old @network.cluster, id, @network.cluster)
  }

  seen = @network.event_count()
  @network.apply(action)
  @report_events(seen)
}

fn Simulator.report_events(edit self, seen: Size) {
  proved require every at in seen..@network.event_count() {
    @is_about_loaded_copy(@network.cluster.history[at])
  }

  claim carries_on(old self, self)
  claim every at in seen..@network.event_count() {
    @is_reported(@network.cluster.history[at], @transcript)
  }

  for at in seen..@network.event_count() {
    invariant every done in seen..at { @is_reported(@network.cluster.history[done], @transcript) }

    entry = @network.cluster.history[at]
    @say(entry.host, @narrator.describe_event(entry.host, entry.event))
  }
}

fn Simulator.report_waits(edit self) {
  claim carries_on(old self, self)
  claim every id, earlier in old @reported_waits { @is_block_reported(id, earlier, @transcript) }
  claim every id, member in @network.cluster.hosts {
    is_explained(member, @narrator.names, @ledgers[id], @reported_waits[id])
  }

  for id in 0..@disks.size {
    invariant every done in 0..id {
      @is_block_reported(done, (old @reported_waits)[done], @transcript)
        and is_explained(
          @network.cluster.hosts[done],
          @narrator.names,
          @ledgers[done],
          @reported_waits[done],
        )
    }

    if not @network.to_recheck.has(id) { continue }
    wait = @narrator.describe_wait(@network.cluster.hosts[id])
    if wait != @reported_waits[id] and wait is some(explanation) { @say(id, explanation) }
    @reported_waits[id] = wait
  }
}

fn Simulator.report_status(edit self) {
  claim carries_on(old self, self)

  for id in 0..@disks.size {
    @say(id, @narrator.describe_phase(@network.cluster.hosts[id]))
  }

  if @network.cluster.safe is not none { @transcript.add("  The safe is full.\n") }
  for message in @network.cluster.in_flight {
    @transcript.add("  {@narrator.describe_message(message)} [waiting]\n")
  }
}

fn Simulator.say(edit self, id: HostId, text: Str) {
  claim carries_on(old self, self)
  claim includes(@transcript, "  {@narrator.names[id]}: " + text + "\n")

  proof includes_ending(@transcript, "  {@narrator.names.get(id) else ""}: " + text + "\n")
  @transcript.add("  {@narrator.names[id]}: {text}\n")
}
