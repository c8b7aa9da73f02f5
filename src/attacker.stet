// Makes up a script at random. It plays each line as it goes, so that it only names copies and
// messages that exist.
import random
import ./protocol { HostId }
import ./script
import ./simulator { Simulator }

part attacker/moves

pub type HostCount = u32 where it >= 2

pub type Attacker {
  pub readonly names: List<Text>,
  rng: random.Rng,
  simulation: Simulator,
  saves: Int = 0,
}

pub fn Attacker.new(host_count: HostCount, seed: Int) -> Attacker {
  names = List.filled_by(host_count, id => "h{id + 1}")
  Attacker { rng: random.new(seed), simulation: Simulator(names), names }
}

// The last line leaves the safe empty.
pub fn Attacker.next_line(edit self, is_last: Bool = false) -> Text {
  line = if @is_safe_full() and (is_last or @rng.chance(0.3)) {
    @power_up()
  } else if @simulation.is_paused and @rng.chance(0.8) {
    @meddle()
  } else if not is_last and @rng.chance(0.02) {
    "shutdown"
  } else {
    @act()
  }

  _ = @simulation.run(script.parse_command(@names, line.words().list())) catch e {
    panic("the attacker wrote a wrong line: {e.message}")
  }

  line
}

fn Attacker.is_safe_full(self) -> Bool { @simulation.network.cluster.safe is not none }
