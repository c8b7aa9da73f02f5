// These tests are about `status`, and about which hosts ask again. The tests of each rule are in
// rules/.
import random

// Plays commands, which semicolons separate, on these hosts. Returns what the last one printed.
pub fn play_on(names: Str, commands: Str) -> Text {
  story = script.parse("hosts {names}\n{commands.replace(";", "\n")}")
  var simulator = Simulator(story.names), printed = ""
  for step in story.steps { printed = simulator.run(step.command) }
  printed
}

pub fn play(commands: Str) -> Text { play_on("a b c d e", commands) }

test "status has a line for each host" {
  expect play("save a one; rollback a initial; restart a; stop b; cut c a d; restart c; status")
      .lines()
    == [
      "  a: boot refused",
      "  b: stopped",
      "  c: boot blocked, still rebuilding its memory",
      `  d: running at "initial" (counter 0)`,
      `  e: running at "initial" (counter 0)`,
    ]
}

// Draws a command that can't fail. Unlike `generate`, this often leaves hosts waiting.
fn Simulator.draw_command(self, edit rng: random.Rng) -> Command {
  size = @disks.size
  ids = rng.sample(List.filled_by(size, id => HostId(id)), rng.between(2, size))
  id = ids[0]
  waiting = @network.cluster.in_flight
  if not waiting.is_empty() and rng.chance(0.7) {
    message = waiting[rng.below(waiting.size)]
    fate = if rng.chance(0.8) { Fate.deliver } else { Fate.all[rng.below(3)] }
    return :intercept(fate, Selector { from: message.from, to: message.to, position: 1 })
  }

  if @network.cluster.safe is not none and rng.chance(0.5) { return :powerup(ids) }
  can_spare = @network.cluster.hosts.count(peer => peer.id != id and peer.has_memory()) >= size / 2
  match rng.below(24) {
    0..=3 if can_spare or not @network.cluster.hosts[id].has_memory() => :restart([id])
    4 if rng.chance(0.2) => :restart(ids)
    5 if can_spare or rng.chance(0.2) => :stop([id])
    6..=9 => :cut(id, ids[1..].list())
    10..=11 => :heal
    12 => :shutdown
    13 => :status
    14 => :timeout(id)
    15 => :pause
    16..=17 => :resume
    18 => :rollback(id, @copies(id).key_at(max(@copies(id).size - 1 - rng.below(2), 0)))
    else => :save(id, "copy{@copies(id).size}")
  }
}

fn drawn_cluster(seed: u32, shows_messages: Bool = false) -> Simulator {
  Simulator(List.filled_by(2 + seed % 6, id => "h{id}"), shows_messages)
}

test "a host only asks again if that changes its wait, or what a peer remembers of it" (seed: u32) {
  var rng = random.new(seed), simulator = drawn_cluster(seed, shows_messages: true)
  for _ in 0..150 {
    (command, before) = (simulator.draw_command(edit rng), copy simulator)
    printed = simulator.run(command)

    // A peer's verdict can undo what a host had just learned, that the peer was still rebuilding.
    has_verdict = printed.contains("accepted its disk") or printed.contains("BOOT REFUSED")
    if before.is_paused or has_verdict or command is :timeout(_) { continue }
    for id, name in simulator.narrator.names {
      if printed.contains("  {name}: BOOT") or printed.contains("  {name}: SAVE") { continue }
      remembered = simulator.network.cluster.hosts.map(peer => peer.memory[id])
      if remembered != before.network.cluster.hosts.map(peer => peer.memory[id]) { continue }
      for line in printed.lines() {
        expect not line.starts_with("  {name} -> ") or line.contains(": I")  // A reply.
      }
    }
  }
}

// After each command, every host times out, whether or not that can help, and every wait is put
// into words afresh.
fn Simulator.run_tirelessly(edit self, command: Command, edit waits: List<Text?>) -> Text {
  seen = @network.event_count()
  @carry_out(command)
  for id, member in @network.cluster.hosts {
    is_powered_up =
      @network.cluster.history[seen..].any(entry => entry.host == id) and command is :powerup(_)
    if is_powered_up or (command is :restart(ids) and ids.has(member.id)) { waits[id] = none }
  }

  if @is_paused { return replace(edit @transcript, "") }
  @deliver_all()
  loop {
    events = @network.event_count()
    for id in 0..waits.size {
      @carry_out(:timeout(id))
      @deliver_all()
    }

    if @network.event_count() == events { break }
  }

  for id in 0..waits.size {
    wait = @narrator.describe_wait(@network.cluster.hosts[id])
    if wait != waits[id] and wait is some(explanation) { @say(id, explanation) }
    waits[id] = wait
  }

  replace(edit @transcript, "")
}

test "hosts print and remember just what they would if they never stopped asking" (seed: u32) {
  var rng = random.new(seed), simulator = drawn_cluster(seed), model = drawn_cluster(seed)
  var waits: List<Text?> = List.filled(model.disks.size, none)
  for _ in 0..150 {
    command = simulator.draw_command(edit rng)
    expect simulator.run(command) == model.run_tirelessly(command, edit waits)
    expect simulator.network.cluster.hosts.map(member => member.memory)
      == model.network.cluster.hosts.map(member => member.memory)
  }
}
