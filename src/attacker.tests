fn generate(host_count: HostCount, seed: Int, steps: Int) -> Text {
  var attacker = Attacker(host_count, seed)
  var text = "hosts {attacker.names.join(" ")}\n"
  for _ in 0..steps { text.add("{attacker.next_line()}\n") }
  text
}

fn transcript(text: Str) -> Text {
  story = script.parse(text)
  var simulation = Simulator(story.names), printed = ""
  for step in story.steps { printed.add(simulation.run(step.command)) }
  printed
}

test "a seed decides the script" {
  expect generate(5, 1, 50) == generate(5, 1, 50) and generate(5, 1, 50) != generate(5, 2, 50)
}

test "a long script reaches every verdict" {
  printed = transcript(generate(5, 1, 500))
  for verdict in ["BOOTED", "BOOT REFUSED", "BOOT BLOCKED", "SAVE CONFIRMED", "SAVE UNCONFIRMED"] {
    expect printed.contains(verdict)
  }
}

// The labels count up as the script goes on, so they give a copy's age without its counter.
fn day_named(line: Str) -> Int {
  label = line.split('"').get(1) else panic("the line names no copy")
  if label == "initial" { return 0 }
  label.trim_prefix("day").to_int() else panic("the label isn't a day")
}

test "no printed boot is older than a printed confirmation" (seed: u32) {
  var confirmed = Map<Text, Int>()
  printed = transcript(generate(2 + seed % 6, seed, 200))
  for line in printed.lines() {
    edit day = confirmed.get_or_insert(line.cut(':').0, 0)
    if line.contains("SAVE CONFIRMED") { day = day_named(line) }
    if line.contains("BOOTED") { expect day_named(line) >= day }
  }
}
