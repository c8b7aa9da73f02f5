// Reads the transcript of a random attack as a person would, and checks each line against the
// script and the lines before it. It shares no code with the narrator.
import ../attacker { generate, transcript }
import ../host { Host }
import ../protocol { HostId }
import ../script
import ../simulator { Simulator }

// What a reader knows of one host, from the script and from the lines printed so far.
data Reading {
  // What it last wrote or booted, unless it has since accepted another.
  current: Text? = "initial",
  on_disk: Text = "initial",
  loaded: Text = "initial",
  confirmed: Text = "initial",  // What it last booted, or had confirmed.
  written: List<Int> = [0],
  abandoned: Set<Int> = Set(),  // By a boot, for good.
  in_doubt: Set<Int> = Set(),   // Those, and any that an accepted restart may have abandoned.
  accepted: Acceptance = Acceptance { counter: 0, highest_answer: 0 },
  state: State = :running,
  explained: State? = none,    // The wait that was last explained, since it saved or restarted.
  heard: Set<Answer> = Set(),  // Each one that has reached it since it restarted.
}

type State = off | rebuilding | refused | booting | saving | running

// The counter of the disk that a host last accepted, and the highest answer that counted.
data Acceptance { counter: Int, highest_answer: Int }

data Answer { peer: Int, counter: Int }

data NamedCopy { label: Text, counter: Int }

// What a shutdown says of one host.
data SafeLine { remembered: NamedCopy, left_out: NamedCopy? }

data Reader {
  names: List<Text>,
  hosts: List<Reading>,
  cut: Set<(Int, Int)> = Set(),
  is_safe_full: Bool = false,
  in_safe: List<Int> = [],  // The counters that the last shutdown showed.
}

fn Reader.find(self, name: Str) -> Int {
  @names.find_where(other => other == name) else panic("no such host")
}

fn Reading.restart(edit self) {
  @loaded = @on_disk
  @state = :rebuilding
  @heard = Set()
}

fn Reader.read_command(edit self, command: script.Command) {
  match command {
    :save(id, label) if @hosts[id].state is :running => @hosts[id] = Reading {
      ..@hosts[id],
      current: label,
      on_disk: label,
      loaded: label,
      state: :saving,
      explained: none,
    }
    :rollback(id, label) => @hosts[id].on_disk = label
    :restart(ids) => for id in ids { @hosts[id].restart() }
    :stop(ids) => for id in ids { @hosts[id].state = :off }
    :cut(id, peers) => for peer in peers { @cut.extend([(id, peer), (peer, id)]) }
    :heal => @cut = Set()
    else => {}
  }
}

fn number_after(text: Str, prefix: Str) -> Int? {
  rest = try text.cut_text(prefix).1
  rest.cut(' ').0.trim_chars(ascii_set(").,")).to_int()
}

fn Reader.read_message(edit self, line: Str) {
  [from, "->", to, "I", "remember", ..] = line.words().list() else return
  if line.ends_with("]") { return }  // It wasn't delivered.
  name = to.trim_suffix(":")
  counter = number_after(line, " {name}=") else panic("the reply leaves out its asker")
  @hosts[@find(name)].heard.add(Answer { peer: @find(from), counter })
}

// `before` has the hosts as the shutdown found them.
fn Reader.read_shutdown(edit self, headline: Str, details: [Str], before: [Host]) {
  givers = @names.filter(name => not (@hosts[@find(name)].state is :off | :rebuilding))
  if givers.size < @names.size / 2 {
    expect headline.starts_with("  SHUTDOWN REFUSED") and headline.ends_with("has {givers.size}.")
    return
  }

  expect headline == "  SHUT DOWN: the safe holds the memory of {givers.join(", ")}."
  expect details.size == @names.size
  @is_safe_full = true
  @in_safe = []
  for id, detail in details {
    line = parse_safe_line(detail, @names[id])
    @in_safe.push(line.remembered.counter)
    @hosts[id].check_left_out(line, before[id])
    @hosts[id].check_remembered(line.remembered, before[id], before)
    @hosts[id].state = :off
  }
}

fn parse_safe_line(text: Str, name: Str) -> SafeLine {
  (first, rest) = text.cut_text(", but not the unconfirmed ")
  line = SafeLine { remembered: parse_copy(first), left_out: rest.map(words => parse_copy(words)) }
  expect first == "it remembers {line.remembered.text()} for {name}"
  if line.left_out is some(left_out) { expect rest == left_out.text() }
  line
}

fn parse_copy(text: Str) -> NamedCopy {
  NamedCopy {
    label: text.split('"').get(1) else panic("the line names no copy"),
    counter: number_after(text, "(counter ") else panic("the line names no counter"),
  }
}

fn NamedCopy.text(self) -> Text { "\"{@label}\" (counter {@counter})" }

// The copy that the host is saving, or is reserving a counter for though no answer was as new. The
// transcript doesn't show when a boot has finished reserving, so this looks at the host for that.
fn Reading.unconfirmed_copy(self, member: Host) -> NamedCopy? {
  if @state is :saving {
    return NamedCopy { label: @loaded, counter: @written[@written.size - 1] }
  }

  is_reserving =
    member.phase is :holding(attempt) | :checking(attempt) and attempt.purpose is :reserve
  if not is_reserving or @accepted.counter <= @accepted.highest_answer { return none }
  NamedCopy { label: @loaded, counter: @accepted.counter }
}

// Just an unconfirmed copy that the safe doesn't have is said to be left out.
fn Reading.check_left_out(self, line: SafeLine, member: Host) {
  unconfirmed = @unconfirmed_copy(member)
  expect line.left_out
    == if unconfirmed?.counter == line.remembered.counter { none } else { unconfirmed }
}

// The safe only has an unconfirmed copy through another giver.
fn Reading.check_remembered(self, remembered: NamedCopy, member: Host, hosts: [Host]) {
  expect @written.has(remembered.counter) and not @abandoned.has(remembered.counter)
  if @state is :running { expect remembered.label == @loaded }

  unconfirmed = @unconfirmed_copy(member) else return
  given_by_peers = hosts
    .filter(peer => peer.id != member.id and peer.has_memory())
    .map(peer => peer.memory[member.id].saved)
  is_heard = given_by_peers.has(unconfirmed.counter)
  if @state is :saving {
    expect if is_heard {
      remembered == unconfirmed
    } else {
      remembered.label == @confirmed and remembered.counter < unconfirmed.counter
    }
  } else {
    // A giver that didn't answer the restart may have later news than those that did.
    expect given_by_peers.has(remembered.counter)
      or (remembered.counter == @accepted.highest_answer and not is_heard)
  }
}

// The attacker only asks for a power-up that will be carried out.
fn Reader.read_power_up(edit self, ids: [HostId], headline: Str) {
  takers = @names.filter(name => ids.is_empty() or ids.has(@find(name)))
  expect @is_safe_full
  expect headline == "  POWERED UP: the safe was emptied into {takers.join(", ")}."
  @is_safe_full = false
  for name in takers {
    edit host = @hosts[@find(name)]
    host.restart()
    host.explained = none
  }
}

// A report is a headline, followed by a line for each peer.
fn Reader.read_report(edit self, headline: Str, details: [Str]) {
  id = @find(headline.cut(':').0.trim())
  if headline.split('"').get(1) is some(label) {
    expect label
      == if headline.contains("disk now has") { @hosts[id].on_disk } else { @hosts[id].loaded }
  }

  if headline.contains("BOOT BLOCKED") or headline.contains("SAVE UNCONFIRMED") {
    @read_wait(id, headline, details)
  }

  disk = number_after(headline, "(counter ") else return
  counted = @read_answers(id, disk, details)
  edit host = @hosts[id]
  if headline.contains("BOOT REFUSED") or headline.contains("accepted its disk") {
    if details.any(detail => detail.starts_with("the safe")) {
      expect details.size == 1
    } else {
      expect details.count(detail => detail.contains("remembers")) == @names.size / 2
    }

    host.read_verdict(
      headline,
      disk,
      counted,
      details.any(detail => detail.contains("remembers that")),
    )
  } else if headline.contains("BOOTED") {
    expect host.state is :booting
    host.state = :running
    host.current = host.loaded
    host.confirmed = host.loaded
    host.abandoned.extend(host.written.filter(counter => counter > disk))
  } else if headline.contains("SAVE CONFIRMED") {
    expect host.state is :saving
    host.state = :running
    host.confirmed = host.loaded
  } else if headline.contains("wrote") {
    host.written.push(disk)
  }
}

// Returns the counters that are shown, other than those that are disregarded.
fn Reader.read_answers(self, id: Int, disk: Int, details: [Str]) -> List<Int> {
  var counted = List<Int>()
  for detail in details {
    if number_after(detail, "remembers that counter ") is some(abandoned) {
      expect abandoned == disk
    }

    counter = number_after(detail, "remembers counter ") else continue
    if detail.starts_with("the safe") {
      expect counter == @in_safe[id]
    } else {
      expect @hosts[id].heard.has(Answer { peer: @find(detail.cut(' ').0), counter })
    }

    if detail.ends_with("which was abandoned") {
      expect counter > disk and @hosts[id].in_doubt.has(counter)
    } else {
      counted.push(counter)
    }
  }

  counted
}

fn Reading.read_verdict(
  edit self,
  headline: Str,
  disk: Int,
  counted: [Int],
  is_shown_abandoned: Bool,
) {
  expect @state is :rebuilding
  expect headline.contains("rolled back") == counted.any(counter => counter > disk)
  expect headline.contains("abandoned for an older copy") == is_shown_abandoned
  if headline.contains("accepted its disk") {
    expect not @abandoned.has(disk)
    @state = :booting
    highest_answer = counted.max() else panic("no answer counted")
    @accepted = Acceptance { counter: disk, highest_answer }
    @in_doubt.extend(@written.filter(counter => counter > disk))
    if @current != @loaded { @current = none }
    return
  }

  expect @current != @loaded
  @state = :refused
  if is_shown_abandoned {
    expect @in_doubt.has(disk)
  } else {
    newest = number_after(headline, "but counter ") else panic("the refusal names no counter")
    expect counted.max() == newest and not @abandoned.has(newest)
  }
}

fn Reader.read_wait(edit self, id: Int, headline: Str, details: [Str]) {
  state = @hosts[id].state
  @hosts[id].explained = state
  expect match state {
    :rebuilding => headline.contains("to judge")
    :booting => headline.contains("BOOT BLOCKED: its disk is fresh")
    :saving => headline.contains("SAVE UNCONFIRMED")
      and number_after(headline, "counter ") == @hosts[id].written.last()
    :off | :refused | :running => false
  }

  if state is :rebuilding { return }
  expect details.size == @names.size - 1
  for detail in details {
    (name, some(remark)) = detail.cut(' ') else panic("the line has no remark")
    peer = @find(name)
    expect remark == match (@cut.has((id, peer)), @hosts[peer].state) {
      (true, _) | (_, :off) => "hasn't answered"
      (_, :rebuilding) => "was still rebuilding, and couldn't hold it"
      else => "held it, but hasn't confirmed"
    }
  }
}

fn Reading.status(self) -> Text {
  match @state {
    :off => "stopped"
    :rebuilding => "boot blocked, still rebuilding"
    :refused => "boot refused"
    :booting => "boot blocked, still reserving"
    :saving => "running, with \"{@loaded}\""
    :running => "running at \"{@loaded}\""
  }
}

fn Reader.can_reach_enough(self, id: Int) -> Bool {
  var peers = 0
  for peer, host in @hosts {
    if peer != id and not (host.state is :off | :rebuilding) and not @cut.has((id, peer)) {
      peers += 1
    }
  }

  if @hosts[id].state is :rebuilding { peers >= @names.size / 2 } else { 2 * peers >= @names.size }
}

pub fn check_transcript(text: Str) {
  story = script.parse(text)
  var simulation = Simulator(story.names, shows_messages: true)
  var reader = Reader { names: story.names, hosts: List.filled(story.names.size, Reading {}) }
  for step in story.steps {
    reader.read_command(step.command)
    before = simulation.network.cluster.hosts
    for at, report in simulation.run(step.command).replace("\n    ", "|").lines() {
      lines = report.split('|').list()
      if at == 0 and step.command is :shutdown {
        reader.read_shutdown(lines[0], lines[1..], before)
      } else if at == 0 and step.command is :powerup(ids) {
        reader.read_power_up(ids, report)
      } else if report.contains(" -> ") {
        reader.read_message(report)
      } else {
        expect step.command is :powerup(_) or not report.contains("the safe")
        reader.read_report(lines[0], lines[1..])
      }
    }

    var onlooker = copy simulation
    status = onlooker.run(:status)
    expect status.contains("The safe is full.") == reader.is_safe_full
    for id, host in reader.hosts {
      expect status.lines()[id].starts_with("  {story.names[id]}: {host.status()}")
      if simulation.is_paused or host.state is :off | :refused | :running { continue }
      expect not reader.can_reach_enough(id) and host.explained == host.state
    }
  }
}

test "each printed verdict agrees with the script and with the messages shown" (seed: u32) {
  check_transcript(generate(2 + seed % 6, seed, 120))
}

// The labels count up as the script goes on, so they give a copy's age without its counter.
fn day_named(line: Str) -> Int {
  label = line.split('"').get(1) else panic("the line names no copy")
  if label == "initial" { return 0 }
  label.trim_prefix("day").to_int() else panic("the label isn't a day")
}

test "no printed boot is older than a printed confirmation" (seed: u32) {
  var confirmed = Map<Text, Int>()
  printed = transcript(generate(2 + seed % 6, seed, 200))
  for line in printed.lines() {
    edit day = confirmed.get_or_insert(line.cut(':').0, 0)
    if line.contains("SAVE CONFIRMED") { day = day_named(line) }
    if line.contains("BOOTED") { expect day_named(line) >= day }
  }
}
