// Plays a script's commands on a cluster, and writes down what happens. It keeps the disks and the
// links, and decides when messages arrive and timers fire. The hosts make every other decision.
import ./cluster { Action, Cluster }
import ./narrator { Narrator }
import ./protocol { HostId }
import ./script { Command, Fate, Problem, Selector }

// The attacker keeps every copy that was ever written, and can put any of them back.
data Disk { counter: Int, copies: Map<Text, Int> }

pub type Simulator {
  pub readonly cluster: Cluster,
  narrator: Narrator,
  disks: List<Disk>,
  cut_links: Set<(HostId, HostId)> = Set(),
  reported_waits: List<Text?>,  // So that a host that stays blocked isn't explained at every step.
  // While it is, the script moves each message and fires each timer.
  pub readonly is_paused: Bool = false,
  shows_messages: Bool,
  transcript: Text = "",
}

pub fn Simulator.new(names: [Text], shows_messages: Bool = false) -> Simulator {
  var copies = Map<Text, Int>()
  copies[narrator.first_label] = 0
  Simulator {
    cluster: Cluster(names.size),
    narrator: Narrator(names),
    disks: List.filled(names.size, Disk { counter: 0, copies }),
    reported_waits: List.filled(names.size, none),
    shows_messages,
  }
}

// The labels of all the copies that a host has written, oldest first.
pub fn Simulator.copy_labels(self, id: HostId) -> List<Text> { @disks[id].copies.keys() }

// Returns the lines that say what happened.
pub fn Simulator.run(edit self, command: Command) -> Text {
  match command {
    :save(id, label) => @save(id, label)
    :rollback(id, label) => @roll_back(id, label)
    :restart(ids) => for id in ids {
      @reported_waits[id] = none
      @apply(:restart(id, @disks[id].counter))
    }
    :stop(ids) => for id in ids { @apply(:stop(id)) }
    :cut(id, peers) => for peer in peers { @cut_links.extend([(id, peer), (peer, id)]) }
    :heal => @cut_links = Set()
    :status => @report_status()
    :pause => @is_paused = true
    :resume => @is_paused = false
    :timeout(id) => @apply(:timeout(id))
    :intercept(fate, selector) => @move_message(@find_message(selector), fate)
  }

  if not @is_paused {
    @settle()
    @report_waits()
  }

  replace(edit @transcript, "")
}

fn Simulator.save(edit self, id: HostId, label: Str) {
  if @disks[id].copies.has(label) {
    fail Problem { message: "{@narrator.names[id]} already has a copy called {label}" }
  }

  seen = @cluster.history.size
  @cluster.apply(:save(id))
  some(:wrote(counter)) = @cluster.history.get(seen)?.event else {
    @say(id, "can't save now ({@narrator.describe_phase(@cluster.hosts[id])}).")
    return
  }

  @disks[id].counter = counter
  @disks[id].copies[label] = counter
  @narrator.add_label(id, counter, label)
  @report_events(seen)
}

fn Simulator.roll_back(edit self, id: HostId, label: Str) {
  counter = @disks[id].copies.get(label)
    else fail Problem { message: "{@narrator.names[id]} has no copy called {label}" }
  @disks[id].counter = counter
  @say(id, "its disk now has {@narrator.describe_copy(id, counter)}.")
}

// Delivers every message, and lets the hosts time out and try again, for as long as that helps.
fn Simulator.settle(edit self) {
  @deliver_all()
  loop {
    seen = @cluster.history.size
    for id in 0..@disks.size {
      @apply(:timeout(id))
      @deliver_all()
    }

    if @cluster.history.size == seen { return }
  }
}

fn Simulator.deliver_all(edit self) {
  while not @cluster.in_flight.is_empty() { @move_message(0, :deliver) }
}

fn Simulator.find_message(self, selector: Selector) -> Size {
  var position = 0
  for at, message in @cluster.in_flight {
    if message.from != selector.from or message.to != selector.to { continue }
    position += 1
    if position == selector.position { return at }
  }

  link = "{@narrator.names[selector.from]} to {@narrator.names[selector.to]}"
  fail Problem { message: "the link from {link} has {position.with_noun("message", "messages")}" }
}

fn Simulator.move_message(edit self, at: Size, fate: Fate) {
  message = @cluster.in_flight[at]
  (action, note) = match fate {
    :deliver if @cut_links.has((message.from, message.to)) => (Action.drop(at), " [link is cut]")
    :deliver => (Action.deliver(at), "")
    :drop => (Action.drop(at), " [dropped]")
    :duplicate => (Action.duplicate(at), " [duplicated]")
  }

  if @shows_messages or @is_paused {
    @transcript.add("  {@narrator.describe_message(message)}{note}\n")
  }

  @apply(action)
}

fn Simulator.apply(edit self, action: Action) {
  seen = @cluster.history.size
  @cluster.apply(action)
  @report_events(seen)
}

fn Simulator.report_events(edit self, seen: Size) {
  for at in seen..@cluster.history.size {
    entry = @cluster.history[at]
    @say(entry.host, @narrator.describe_event(entry.host, entry.event))
  }
}

fn Simulator.report_waits(edit self) {
  for id in 0..@disks.size {
    wait = @narrator.describe_wait(@cluster.hosts[id])
    if wait != @reported_waits[id] and wait is some(explanation) { @say(id, explanation) }
    @reported_waits[id] = wait
  }
}

fn Simulator.report_status(edit self) {
  for id in 0..@disks.size { @say(id, @narrator.describe_phase(@cluster.hosts[id])) }
  for message in @cluster.in_flight {
    @transcript.add("  {@narrator.describe_message(message)} [waiting]\n")
  }
}

fn Simulator.say(edit self, id: HostId, text: Str) {
  @transcript.add("  {@narrator.names[id]}: {text}\n")
}
