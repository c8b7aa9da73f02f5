// Plays a script's commands on a cluster, and writes down what happens. It keeps the disks, and
// decides when messages arrive and timers fire. The hosts make every other decision.
//
// `run` has three steps, each in its own part: it carries out the command, lets the network settle,
// and reports.
import ./cluster { Action, Cluster, Entry, Links }
import ./host { Host }
import ./narrator { Narrator }
import ./network { Network }
import ./protocol { HostId }
import ./script { Command, Fate, Problem, Selector }

part simulator/meaning, simulator/commands, simulator/settling, simulator/reports
part proofs/copies, proofs/transcript

// The attacker keeps every copy that was ever written, and can put any of them back.
data Disk { counter: Int, copies: Map<Text, Int> }

pub type Simulator {
  pub readonly network: Network,
  narrator: Narrator,
  disks: List<Disk>,
  reported_waits: List<Text?>,  // So that a host that stays blocked isn't explained at every step.
  // While it is, the script moves each message and fires each timer.
  pub readonly is_paused: Bool = false,
  shows_messages: Bool,
  transcript: Text = "",
  ledgers: ProofOnly<List<Ledger>>,
}
  claim @ledgers.size == @disks.size == @network.cluster.hosts.size
  claim @narrator.names.size == @reported_waits.size == @disks.size
  claim every id, disk in @disks {
    has_labeled_copies(disk, @narrator, @network.cluster.history, id)
  }
  claim every id, ledger in @ledgers {
    ledger.describes(
      @disks[id],
      @network.cluster.hosts[id],
      cluster.current_copy(@network.cluster.history, id),
    )
  }
  // If a host needs no recheck, then its wait has been explained.
  claim every id, member in @network.cluster.hosts {
    @network.to_recheck.has(id)
      or is_explained(member, @narrator.names, @ledgers[id], @reported_waits[id])
  }

pub fn Simulator.new(names: [Text], shows_messages: Bool = false) -> Simulator {
  claim result.narrator.names == names, result.network.cut_links.is_empty(), not result.is_paused
  claim every member in result.network.cluster.hosts { member.phase is :running }
  claim every ledger in result.ledgers { ledger == first_ledger() }

  var copies = Map<Text, Int>()
  copies[narrator.first_label] = 0
  Simulator {
    network: Network(names.size),
    narrator: Narrator(names),
    disks: List.filled(names.size, Disk { counter: 0, copies }),
    reported_waits: List.filled(names.size, none),
    shows_messages,
    ledgers: proof_only(names.map(_ => first_ledger())),
  }
}

// The counter of each copy that a host has written, by its label, oldest first.
pub fn Simulator.copies(self, id: HostId) -> read Map<Text, Int> { @disks[id].copies }

// Returns the lines that say what happened.
pub fn Simulator.run(edit self, command: Command) -> Text {
  // A restart or power-up loads the copy that the last save or rollback left on the disk.
  claim if succeeds { copies_follow_script(old self, command, self) }

  // It's always judged afresh, and no machine gets past its verdict or its boot without an event.
  claim if succeeds { skips_no_event(old self, self) }
  claim if command is :restart(ids) {
    seen = old @network.cluster.history.size
    every id in ids { @is_judged_since(id, seen) and @is_published_since(id, seen) }
  }

  // Each save, verdict and boot is explained in the result, under that copy's label.
  claim if succeeds { reports_events(old self, self, result) }

  // So is a boot with too few answers, unless the network is paused or there's nothing new to say.
  claim if succeeds and not @is_paused {
    every id, earlier in old @reported_waits { @is_block_reported(id, earlier, result) }
  }

  // Each filling of the safe serves one power-up at most, which gives its verdicts even while
  // paused.
  claim if succeeds {
    safe_follows_script(old @network.cluster, command, @network.cluster)
      and verdicts_follow_safe(old @network.cluster, command, @network.cluster)
  }

  // A label keeps its counter for good.
  claim keeps_labels(old self, self)

  // The current copy is never refused.
  claim every id, member in @network.cluster.hosts {
    if member.phase is :refused { not @has_loaded_current_copy(id) }
  }

  // Unless the network is paused, a host that can reach half of all the hosts, rounded down, has
  // its memory and its verdict.
  claim if succeeds and not @is_paused {
    every id, member in @network.cluster.hosts {
      if @network.can_reach_half(id) { member.phase is not :rebuilding(_) }
    }
  }

  // Unless the network is paused, a host that can reach a quorum isn't left waiting. If it has
  // loaded its current copy, then that has booted, or its save is confirmed.
  claim if succeeds and not @is_paused {
    every id, member in @network.cluster.hosts {
      if @network.can_reach_quorum(id) {
        member.phase is :running
          or (member.phase is :off | :refused and not @has_loaded_current_copy(id))
      }
    }
  }

  // Only the script cuts a link or pauses the network, and it can undo both.
  claim if succeeds { network_follows_script(old self, command, self) }

  // Unless it moves a message, a command fails just when it reuses a label or names no copy.
  claim command is :intercept(_, _) or fails == (old self).misuses_label(command)

  // No boot is put off by hosts that ask one another forever.
  claim terminates

  @carry_out(command)
  if not @is_paused {
    @settle()
    @report_waits()
    @network.mark_settled()
  }

  replace(edit @transcript, "")
}
