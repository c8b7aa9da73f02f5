fn generate(host_count: HostCount, seed: Int, steps: Int) -> Text {
  var attacker = Attacker(host_count, seed)
  var text = "hosts {attacker.names.join(" ")}\n"
  for _ in 0..steps { text.add("{attacker.next_line()}\n") }
  text
}

fn Attacker.play(edit self, line: Str) -> Text {
  _ = @simulation.run(script.parse_command(@names, line.words().list()))
  "{line}\n"
}

// Leaves as few hosts with their memory as can still rebuild the others.
fn Attacker.cause_outage(edit self) -> Text {
  var up = @simulation.cluster.hosts.filter(peer => peer.has_memory()).map(peer => @names[peer.id])
  @rng.shuffle(edit up)
  down = up[@names.size / 2..]
  if down.is_empty() {
    ""
  } else {
    @play("{if @rng.chance(0.7) { "restart" } else { "stop" }} {down.join(" ")}")
  }
}

// A random attack, with moves mixed in that the attacker doesn't make by itself.
fn generate_harsh(host_count: HostCount, seed: Int, steps: Int) -> Text {
  var attacker = Attacker(host_count, seed)
  var text = "hosts {attacker.names.join(" ")}\n"
  for _ in 0..steps {
    text.add("{attacker.next_line()}\n")
    if attacker.rng.chance(0.03) { text.add(attacker.cause_outage()) }
  }

  text
}

fn transcript(text: Str) -> Text {
  story = script.parse(text)
  var simulation = Simulator(story.names), printed = ""
  for step in story.steps { printed.add(simulation.run(step.command)) }
  printed
}

test "a seed decides the script" {
  expect generate(5, 1, 50) == generate(5, 1, 50) and generate(5, 1, 50) != generate(5, 2, 50)
}

test "a long script reaches every verdict" {
  printed = transcript(generate(5, 1, 500))
  for verdict in ["BOOTED", "BOOT REFUSED", "BOOT BLOCKED", "SAVE CONFIRMED", "SAVE UNCONFIRMED"] {
    expect printed.contains(verdict)
  }
}

// The labels count up as the script goes on, so they give a copy's age without its counter.
fn day_named(line: Str) -> Int {
  label = line.split('"').get(1) else panic("the line names no copy")
  if label == "initial" { return 0 }
  label.trim_prefix("day").to_int() else panic("the label isn't a day")
}

test "no printed boot is older than a printed confirmation" (seed: u32) {
  var confirmed = Map<Text, Int>()
  printed = transcript(generate(2 + seed % 6, seed, 200))
  for line in printed.lines() {
    edit day = confirmed.get_or_insert(line.cut(':').0, 0)
    if line.contains("SAVE CONFIRMED") { day = day_named(line) }
    if line.contains("BOOTED") { expect day_named(line) >= day }
  }
}

// What a reader knows of one host, from the script and from the lines printed so far.
data Reading {
  newest: Text = "initial",
  on_disk: Text = "initial",
  loaded: Text = "initial",
  written_counter: Int? = none,
  state: State = :running,
  explained: State? = none,        // The wait that was last explained, since it saved or restarted.
  heard: Set<(Int, Int)> = Set(),  // Each peer and counter that has reached it since it restarted.
}

type State = off | rebuilding | refused | booting | saving | running

data Reader { names: List<Text>, hosts: List<Reading>, cut: Set<(Int, Int)> = Set() }

fn Reader.find(self, name: Str) -> Int {
  @names.find_where(other => other == name) else panic("no such host")
}

fn Reader.read_command(edit self, command: script.Command) {
  match command {
    :save(id, label) if @hosts[id].state is :running => @hosts[id] = Reading {
      newest: label,
      on_disk: label,
      loaded: label,
      state: :saving,
    }
    :rollback(id, label) => @hosts[id].on_disk = label
    :restart(ids) => for id in ids {
      @hosts[id] = Reading {
        ..@hosts[id],
        loaded: @hosts[id].on_disk,
        state: :rebuilding,
        heard: Set(),
      }
    }
    :stop(ids) => for id in ids { @hosts[id].state = :off }
    :cut(id, peers) => for peer in peers { @cut.extend([(id, peer), (peer, id)]) }
    :heal => @cut = Set()
    else => {}
  }
}

fn number_after(text: Str, prefix: Str) -> Int? {
  rest = try text.cut_text(prefix).1
  rest.cut(' ').0.cut(')').0.to_int()
}

fn Reader.read_message(edit self, line: Str) {
  [from, "->", to, "I", "remember", ..] = line.words().list() else return
  if line.ends_with("]") { return }  // It wasn't delivered.
  name = to.trim_suffix(":")
  counter = number_after(line, " {name}=") else panic("the reply leaves out its asker")
  @hosts[@find(name)].heard.add((@find(from), counter))
}

// A report is a headline, followed by a line for each peer.
fn Reader.read_report(edit self, headline: Str, details: [Str]) {
  id = @find(headline.cut(':').0.trim())
  if headline.split('"').get(1) is some(label) {
    expect label
      == if headline.contains("disk now has") { @hosts[id].on_disk } else { @hosts[id].loaded }
  }

  if headline.contains("BOOT BLOCKED") or headline.contains("SAVE UNCONFIRMED") {
    @read_wait(id, headline, details)
  }

  var shown = List<Int>()
  for detail in details {
    counter = number_after(detail, "remembers counter ") else continue
    expect @hosts[id].heard.has((@find(detail.cut(' ').0), counter))
    shown.push(counter)
  }

  edit host = @hosts[id]
  is_refused = headline.contains("BOOT REFUSED")
  if is_refused or headline.contains("accepted its disk") {
    disk = number_after(headline, "(counter ") else panic("the verdict names no copy")
    expect host.state is :rebuilding and shown.size == @names.size / 2
    expect is_refused == shown.any(counter => counter > disk)
    if is_refused {
      expect host.loaded != host.newest and number_after(headline, "but counter ") == shown.max()
    }

    host.state = if is_refused { :refused } else { :booting }
  } else if headline.contains("BOOTED") or headline.contains("SAVE CONFIRMED") {
    expect host.state == if headline.contains("BOOTED") { State.booting } else { State.saving }
    host.state = :running
  } else if headline.contains("wrote") {
    host.written_counter = number_after(headline, "(counter ")
  }
}

fn Reader.read_wait(edit self, id: Int, headline: Str, details: [Str]) {
  state = @hosts[id].state
  @hosts[id].explained = state
  expect match state {
    :rebuilding => headline.contains("to judge")
    :booting => headline.contains("BOOT BLOCKED: its disk is fresh")
    :saving => headline.contains("SAVE UNCONFIRMED")
      and number_after(headline.trim_suffix("."), "counter ") == @hosts[id].written_counter
    :off | :refused | :running => false
  }

  if state is :rebuilding { return }
  expect details.size == @names.size - 1
  for detail in details {
    (name, some(remark)) = detail.cut(' ') else panic("the line has no remark")
    peer = @find(name)
    expect remark == match (@cut.has((id, peer)), @hosts[peer].state) {
      (true, _) | (_, :off) => "hasn't answered"
      (_, :rebuilding) => "was still rebuilding, and couldn't hold it"
      else => "held it, but hasn't confirmed"
    }
  }
}

fn Reading.status(self) -> Text {
  match @state {
    :off => "stopped"
    :rebuilding => "boot blocked, still rebuilding"
    :refused => "boot refused"
    :booting => "boot blocked, still reserving"
    :saving => "running, with \"{@loaded}\""
    :running => "running at \"{@loaded}\""
  }
}

fn Reader.can_reach_enough(self, id: Int) -> Bool {
  var peers = 0
  for peer, host in @hosts {
    if peer != id and not (host.state is :off | :rebuilding) and not @cut.has((id, peer)) {
      peers += 1
    }
  }

  if @hosts[id].state is :rebuilding { peers >= @names.size / 2 } else { 2 * peers >= @names.size }
}

fn check_transcript(text: Str) {
  story = script.parse(text)
  var simulation = Simulator(story.names, shows_messages: true)
  var reader = Reader { names: story.names, hosts: List.filled(story.names.size, Reading {}) }
  for step in story.steps {
    reader.read_command(step.command)
    for report in simulation.run(step.command).replace("\n    ", "|").lines() {
      lines = report.split('|').list()
      if report.contains(" -> ") {
        reader.read_message(report)
      } else {
        reader.read_report(lines[0], lines[1..])
      }
    }

    var onlooker = copy simulation
    status = onlooker.run(:status)
    for id, host in reader.hosts {
      expect status.lines()[id].starts_with("  {story.names[id]}: {host.status()}")
      if simulation.is_paused or host.state is :off | :refused | :running { continue }
      expect not reader.can_reach_enough(id) and host.explained == host.state
    }
  }
}

test "each printed verdict agrees with the script and with the messages shown" (seed: u32) {
  check_transcript(generate(2 + seed % 6, seed, 120))
}

test "each printed verdict also agrees in a harsher attack" (seed: u32) {
  check_transcript(generate_harsh(2 + seed % 6, seed, 120))
}
