pub fn generate(host_count: HostCount, seed: Int, steps: Int) -> Text {
  var attacker = Attacker(host_count, seed)
  var text = "hosts {attacker.names.join(" ")}\n"
  for step in 0..steps {
    text.add("{attacker.next_line(is_last: step == steps - 1)}\n")
  }

  text
}

fn Attacker.play(edit self, line: Str) -> Text {
  _ = @simulation.run(script.parse_command(@names, line.words().list()))
  "{line}\n"
}

// Leaves as few hosts with their memory as can still rebuild the others.
fn Attacker.cause_outage(edit self) -> Text {
  if @is_safe_full() { return "" }
  var up =
    @simulation.network.cluster.hosts.filter(peer => peer.has_memory()).map(peer => @names[peer.id])
  @rng.shuffle(edit up)
  down = up[@names.size / 2..]
  if down.is_empty() { return "" }
  if @rng.chance(0.5) { return @play("restart {down.join(" ")}") }

  // The attacker wouldn't restart any of them while so few are up.
  var text = @play("stop {down.join(" ")}")
  for name in down { text.add(@play("restart {name}")) }
  text
}

// Cuts a save short when few peers have heard of it, and hides one of them from the next restart.
fn Attacker.abandon_save(edit self) -> Text {
  (name, witness) = (@names[0], @names[@rng.between(1, @names.size / 2)])
  @saves += 1
  var text = @play("resume")
  for peer in copy @names[1..] {
    if peer != witness and @rng.chance(0.9) { text.add(@play("cut {name} {peer}")) }
  }

  for line in ["save {name} day{@saves}", "stop {name}", "heal"] { text.add(@play(line)) }
  text.add(@play("cut {name} {witness}"))
  for _ in 0..3 {
    labels = @simulation.copies(0).keys().last_items(3).map(label => "{label}")
    text.add(@play("rollback {name} {labels[@rng.below(labels.size)]}"))
    for line in ["restart {name}", "heal"] { text.add(@play(line)) }
    if @rng.chance(0.2) { text.add(@play("shutdown") + @play("powerup")) }
  }

  text
}

// Shuts down during a save that few peers have heard of, or none, and may lose that copy.
fn Attacker.shut_down_in_save(edit self) -> Text {
  name = @names[0]
  @saves += 1
  var text = ""
  for peer in copy @names[1..] {
    if @rng.chance(0.9) { text.add(@play("cut {name} {peer}")) }
  }

  text.add(@play("save {name} day{@saves}"))
  var peers =
    @simulation.network.cluster.hosts[1..].filter(peer => peer.has_memory()).map(peer => peer.id)
  @rng.shuffle(edit peers)

  // With host 0, those that are left may be just enough for the shutdown.
  for peer in peers[@rng.between(@names.size / 2 - 1, peers.size)..] {
    text.add(@play("stop {@names[peer]}"))
  }

  labels = @simulation.copies(0).keys().last_items(3).map(label => "{label}")
  for line in ["shutdown", "heal", "rollback {name} {labels[@rng.below(labels.size)]}", "powerup"] {
    text.add(@play(line))
  }

  text
}

// Starts a host again on a save that few peers have heard of, or none. It shuts down at any point
// of that boot, and may lose that copy.
fn Attacker.shut_down_in_boot(edit self) -> Text {
  name = @names[0]
  @saves += 1
  var text = @play("resume")
  for peer in copy @names[1..] {
    if @rng.chance(0.9) { text.add(@play("cut {name} {peer}")) }
  }

  for line in ["save {name} day{@saves}", "pause", "heal"] { text.add(@play(line)) }
  text.add(
    if @rng.chance(0.5) { @play("restart {name}") } else { @play("shutdown") + @play("powerup") }
  )
  for _ in 0..@rng.below(6 * @names.size) {
    message = @simulation.network.cluster.in_flight.first() else break
    text.add(@play("deliver {@names[message.from]} {@names[message.to]}"))
  }

  if @rng.chance(0.5) and @can_spare([1]) { text.add(@play("stop {@names[1]}")) }
  labels = @simulation.copies(0).keys().last_items(3).map(label => "{label}")
  for line in ["shutdown", "rollback {name} {labels[@rng.below(labels.size)]}"] {
    text.add(@play(line))
  }

  if @is_safe_full() { text.add(@play("powerup")) }
  text + @play("resume")
}

// A random attack, with moves mixed in that the attacker doesn't make by itself.
pub fn generate_harsh(
  host_count: HostCount,
  seed: Int,
  steps: Int,
  interrupts_boots: Bool = false,
) -> Text {
  var attacker = Attacker(host_count, seed)
  var text = "hosts {attacker.names.join(" ")}\n"
  for _ in 0..steps {
    text.add("{attacker.next_line()}\n")
    if attacker.rng.chance(0.03) { text.add(attacker.cause_outage()) }
    if attacker.rng.chance(0.05) and attacker.can_spare([0]) { text.add(attacker.abandon_save()) }
    if attacker.rng.chance(0.05)
        and attacker.simulation.network.cluster.hosts[0].phase is :running {
      text.add(attacker.shut_down_in_save())
    }

    if interrupts_boots and attacker.rng.chance(0.1) and not attacker.is_safe_full() {
      if attacker.can_spare([0]) { text.add(attacker.shut_down_in_boot()) }
    }
  }

  text
}

pub fn transcript(text: Str) -> Text {
  story = script.parse(text)
  var simulation = Simulator(story.names), printed = ""
  for step in story.steps { printed.add(simulation.run(step.command)) }
  printed
}

test "a seed decides the script" {
  expect generate(5, 1, 50) == generate(5, 1, 50) and generate(5, 1, 50) != generate(5, 2, 50)
}

test "a long script reaches every verdict" {
  printed = transcript(generate(5, 1, 500))
  for verdict in ["BOOTED", "BOOT REFUSED", "BOOT BLOCKED", "SAVE CONFIRMED", "SAVE UNCONFIRMED"] {
    expect printed.contains(verdict)
  }
}

test "a long script shuts down, and powers up all of the hosts or some" {
  text = generate(5, 1, 500)
  for line in ["\nshutdown\n", "\npowerup\n", "\npowerup h"] { expect text.contains(line) }
}

test "a harsh attack reaches every line about an abandoned copy" {
  printed = transcript(generate_harsh(5, 1, 1000))
  for words in [
    "abandoned for an older copy",
    "remembers that counter",
    ", which was abandoned\n",
    "the safe remembers that counter",
  ] {
    expect printed.contains(words)
  }
}
