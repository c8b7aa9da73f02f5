// The moves that the attacker draws from. moves.tests adds some harsher ones.
part of attacker

fn Attacker.power_up(edit self) -> Text {
  if @rng.chance(0.5) { return "powerup" }
  named = @rng.sample(@names, @rng.between(@half_rounded_up(), @names.size))
  "powerup {named.join(" ")}"
}

fn Attacker.act(edit self) -> Text {
  pair = @rng.sample(List.filled_by(@names.size, id => HostId(id)), 2)
  (name, other) = (@names[pair[0]], @names[pair[1]])
  match @rng.below(20) {
    0..=1 if @can_spare(pair) => "restart {name} {other}"
    2..=5 if @can_spare(pair[..1]) => "restart {name}"
    6 if @can_spare(pair[..1]) => "stop {name}"
    7..=9 => {
      copies = @simulation.copies(pair[0])
      recent = min(3, copies.size)
      "rollback {name} {copies.key_at(copies.size - recent + @rng.below(recent))}"
    }
    10..=11 => "cut {name} {other}"
    12..=13 => "heal"
    14 => if @simulation.is_paused { "resume" } else { "pause" }
    else => {
      @saves += 1
      "save {name} day{@saves}"
    }
  }
}

// Moves the paused network on by one step.
fn Attacker.meddle(edit self) -> Text {
  waiting = @simulation.network.cluster.in_flight
  if waiting.is_empty() { return @act() }
  at = @rng.below(waiting.size)
  (from, to) = (waiting[at].from, waiting[at].to)
  var position = 1
  for ahead in 0..at {
    if waiting[ahead].from == from and waiting[ahead].to == to { position += 1 }
  }

  selector = "{@names[from]} {@names[to]} {position}"
  match @rng.below(20) {
    0 => "resume"
    1 => "timeout {@names[from]}"
    2..=3 => "drop {selector}"
    4..=5 => "duplicate {selector}"
    else => "deliver {selector}"
  }
}

// Half of the hosts always keep their memory, unless the safe has it. If too few did, every boot
// would be blocked for good, and the rest of the script would show nothing more.
fn Attacker.can_spare(self, ids: [HostId]) -> Bool {
  others =
    @simulation.network.cluster.hosts.count(peer => peer.has_memory() and not ids.has(peer.id))
  @is_safe_full() or others >= @half_rounded_up()
}

fn Attacker.half_rounded_up(self) -> Int { @names.size.ceil_div(2) }
