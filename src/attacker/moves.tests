// Makes up scripts like those of `generate`, with moves mixed in that it would seldom hit upon.
import ../cluster { Cluster }
import ./reader { check_transcript }

// Each move has this chance of following a line, if it can be made then.
pub table Move     | chance: F64 {
  outage           | 0.03
  abandoned_save   | 0.05
  shutdown_in_save | 0.05
  shutdown_in_boot | 0.1
}

// The moves that leave a boot alone once it has begun.
pub const save_moves: List<Move> = [:outage, :abandoned_save, :shutdown_in_save]

// The host whose saves and boots are interrupted.
const victim = 0

type Attack { attacker: Attacker, text: Text }

pub fn generate_harsh(host_count: HostCount, seed: Int, steps: Int, moves: [Move]) -> Text {
  attacker = Attacker(host_count, seed)
  var attack = Attack { text: "hosts {attacker.names.join(" ")}\n", attacker }
  for _ in 0..steps {
    attack.text.add("{attack.attacker.next_line()}\n")
    for move in moves {
      if attack.chance(move.chance) { attack.make(move) }
    }
  }

  attack.text
}

fn Attack.make(edit self, move: Move) {
  match move {
    :outage => if not @attacker.is_safe_full() { @cause_outage() }
    :abandoned_save => if @attacker.can_spare([victim]) { @abandon_save() }
    :shutdown_in_save => if @cluster().hosts[victim].phase is :running { @shut_down_in_save() }
    :shutdown_in_boot => if not @attacker.is_safe_full() and @attacker.can_spare([victim]) {
      @shut_down_in_boot()
    }
  }
}

// Leaves as few hosts with their memory as can still rebuild the others.
fn Attack.cause_outage(edit self) {
  down = @shuffled_with_memory(0)[@host_count() / 2..]
  if down.is_empty() { return }
  if @chance(0.5) { return @play("restart {down.join(" ")}") }

  // The attacker wouldn't restart any of them while so few are up.
  @play("stop {down.join(" ")}")
  for name in down { @play("restart {name}") }
}

// Cuts a save short when few peers have heard of it, and hides one of them from the next restart.
fn Attack.abandon_save(edit self) {
  (name, witness) = (@name(victim), @attacker.rng.between(1, @host_count() / 2))
  @play("resume")
  @save_behind_cuts(witness)
  @play("stop {name}; heal; cut {name} {@name(witness)}")
  for _ in 0..3 {
    @roll_back_to_recent_copy()
    @play("restart {name}; heal")
    if @chance(0.2) { @play("shutdown; powerup") }
  }
}

// Shuts down during a save that few peers have heard of, or none, and may lose that copy.
fn Attack.shut_down_in_save(edit self) {
  @save_behind_cuts()

  // With the victim, the peers that are left may be just enough for the shutdown.
  peers = @shuffled_with_memory(victim + 1)
  kept = @attacker.rng.between(@host_count() / 2 - 1, peers.size)
  for peer in peers[kept..] { @play("stop {peer}") }

  @play("shutdown; heal")
  @roll_back_to_recent_copy()
  @play("powerup")
}

// Starts a host again on a save that few peers have heard of, or none. It shuts down at any point
// of that boot, and may lose that copy.
fn Attack.shut_down_in_boot(edit self) {
  @play("resume")
  @save_behind_cuts()
  @play("pause; heal")
  if @chance(0.5) { @play("restart {@name(victim)}") } else { @play("shutdown; powerup") }
  for _ in 0..@attacker.rng.below(6 * @host_count()) {
    message = @cluster().in_flight.first() else break
    @play("deliver {@name(message.from)} {@name(message.to)}")
  }

  if @chance(0.5) and @attacker.can_spare([1]) { @play("stop {@name(1)}") }
  @play("shutdown")
  @roll_back_to_recent_copy()
  if @attacker.is_safe_full() { @play("powerup") }
  @play("resume")
}

// The victim saves with most of its links cut, but not the one to the witness.
fn Attack.save_behind_cuts(edit self, witness: Int? = none) {
  for peer in victim + 1..@host_count() {
    if peer != witness and @chance(0.9) { @play("cut {@name(victim)} {@name(peer)}") }
  }

  @attacker.saves += 1
  @play("save {@name(victim)} day{@attacker.saves}")
}

fn Attack.roll_back_to_recent_copy(edit self) {
  labels = @attacker.simulation.copies(victim).keys().last_items(3)
  label = labels[@attacker.rng.below(labels.size)]
  @play("rollback {@name(victim)} {label}")
}

// The names of the hosts that have their memory, from this one on.
fn Attack.shuffled_with_memory(edit self, first: Int) -> List<Text> {
  hosts = @cluster().hosts[first..]
  var names = hosts.filter(member => member.has_memory()).map(member => @name(member.id))
  @attacker.rng.shuffle(edit names)
  names
}

// Plays these commands, which semicolons separate, and adds them to the script.
fn Attack.play(edit self, commands: Str) {
  for line in commands.split_text("; ") {
    _ = @attacker.simulation.run(script.parse_command(@attacker.names, line.words().list()))
    @text.add("{line}\n")
  }
}

fn Attack.chance(edit self, probability: F64) -> Bool { @attacker.rng.chance(probability) }

fn Attack.name(self, id: Int) -> Text { @attacker.names[id] }

fn Attack.host_count(self) -> Int { @attacker.names.size }

fn Attack.cluster(self) -> read Cluster { @attacker.simulation.network.cluster }

test "a harsh attack reaches every line about an abandoned copy" {
  printed = transcript(generate_harsh(5, 1, 1000, save_moves))
  for words in [
    "abandoned for an older copy",
    "remembers that counter",
    ", which was abandoned\n",
    "the safe remembers that counter",
  ] {
    expect printed.contains(words)
  }
}

test "each printed verdict and shutdown agrees with an attack that interrupts saves" (seed: u32) {
  check_transcript(generate_harsh(2 + seed % 6, seed, 120, save_moves))
}

test "each printed verdict and shutdown agrees with an attack that interrupts boots" (seed: u32) {
  check_transcript(generate_harsh(2 + seed % 6, seed, 60, Move.all))
}

test "a harsh attack shuts down with a save that nobody else has heard of" {
  text = generate_harsh(3, 1, 1000, save_moves)
  expect transcript(text).contains("but not the unconfirmed")
  check_transcript(text)
}
