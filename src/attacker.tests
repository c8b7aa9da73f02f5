pub fn generate(host_count: HostCount, seed: Int, steps: Int) -> Text {
  var attacker = Attacker(host_count, seed)
  var text = "hosts {attacker.names.join(" ")}\n"
  for step in 0..steps {
    text.add("{attacker.next_line(is_last: step == steps - 1)}\n")
  }

  text
}

pub fn transcript(text: Str) -> Text {
  story = script.parse(text)
  var simulation = Simulator(story.names), printed = ""
  for step in story.steps { printed.add(simulation.run(step.command)) }
  printed
}

test "a seed decides the script" {
  expect generate(5, 1, 50) == generate(5, 1, 50) and generate(5, 1, 50) != generate(5, 2, 50)
}

test "a long script reaches every verdict" {
  printed = transcript(generate(5, 1, 500))
  for verdict in ["BOOTED", "BOOT REFUSED", "BOOT BLOCKED", "SAVE CONFIRMED", "SAVE UNCONFIRMED"] {
    expect printed.contains(verdict)
  }
}

test "a long script shuts down, and powers up all of the hosts or some" {
  text = generate(5, 1, 500)
  for line in ["\nshutdown\n", "\npowerup\n", "\npowerup h"] { expect text.contains(line) }
}
