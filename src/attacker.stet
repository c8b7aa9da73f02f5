// Makes up a script at random. It plays each line as it goes, so that it only names copies and
// messages that exist.
import random
import ./protocol { HostId }
import ./script
import ./simulator { Simulator }

pub type HostCount = u32 where it >= 2

pub type Attacker {
  pub readonly names: List<Text>,
  rng: random.Rng,
  simulation: Simulator,
  saves: Int = 0,
}

pub fn Attacker.new(host_count: HostCount, seed: Int) -> Attacker {
  names = List.filled_by(host_count, id => "h{id + 1}")
  Attacker { rng: random.new(seed), simulation: Simulator(names), names }
}

// The last line leaves the safe empty.
pub fn Attacker.next_line(edit self, is_last: Bool = false) -> Text {
  line = if @is_safe_full() and (is_last or @rng.chance(0.3)) {
    @power_up()
  } else if @simulation.is_paused and @rng.chance(0.8) {
    @meddle()
  } else if not is_last and @rng.chance(0.02) {
    "shutdown"
  } else {
    @act()
  }

  _ = @simulation.run(script.parse_command(@names, line.words().list())) catch e {
    panic("the attacker wrote a wrong line: {e.message}")
  }

  line
}

fn Attacker.is_safe_full(self) -> Bool { @simulation.network.cluster.safe is not none }

fn Attacker.half_rounded_up(self) -> Int { @names.size.ceil_div(2) }

fn Attacker.power_up(edit self) -> Text {
  if @rng.chance(0.5) { return "powerup" }
  named = @rng.sample(@names, @rng.between(@half_rounded_up(), @names.size))
  "powerup {named.join(" ")}"
}

fn Attacker.act(edit self) -> Text {
  pair = @rng.sample(List.filled_by(@names.size, id => HostId(id)), 2)
  (name, other) = (@names[pair[0]], @names[pair[1]])
  match @rng.below(20) {
    0..=1 if @can_spare(pair) => "restart {name} {other}"
    2..=5 if @can_spare(pair[..1]) => "restart {name}"
    6 if @can_spare(pair[..1]) => "stop {name}"
    7..=9 => {
      copies = @simulation.copies(pair[0])
      recent = min(3, copies.size)
      "rollback {name} {copies.key_at(copies.size - recent + @rng.below(recent))}"
    }
    10..=11 => "cut {name} {other}"
    12..=13 => "heal"
    14 => if @simulation.is_paused { "resume" } else { "pause" }
    else => {
      @saves += 1
      "save {name} day{@saves}"
    }
  }
}

// Moves the paused network on by one step.
fn Attacker.meddle(edit self) -> Text {
  waiting = @simulation.network.cluster.in_flight
  if waiting.is_empty() { return @act() }
  at = @rng.below(waiting.size)
  (from, to) = (waiting[at].from, waiting[at].to)
  var position = 1
  for ahead in 0..at {
    if waiting[ahead].from == from and waiting[ahead].to == to { position += 1 }
  }

  selector = "{@names[from]} {@names[to]} {position}"
  match @rng.below(20) {
    0 => "resume"
    1 => "timeout {@names[from]}"
    2..=3 => "drop {selector}"
    4..=5 => "duplicate {selector}"
    else => "deliver {selector}"
  }
}

// Half of the hosts always keep their memory, unless the safe has it. If too few did, every boot
// would be blocked for good, and the rest of the script would show nothing more.
fn Attacker.can_spare(self, ids: [HostId]) -> Bool {
  others =
    @simulation.network.cluster.hosts.count(peer => peer.has_memory() and not ids.has(peer.id))
  @is_safe_full() or others >= @half_rounded_up()
}
