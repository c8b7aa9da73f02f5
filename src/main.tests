// These tests run the real main on a simulated machine. They're about the command line and reading
// scripts. The tests of each rule are in rules/.
import server/scenarios { CommandResult, run_command, write_file }

pub fn with_tool(scene: fn()) { scenarios.run(main, autostart: false, scene) }

// Plays the commands that a transcript echoes, and expects the whole of it back.
pub fn expect_transcript(transcript: Str, command_line: Str = "run") {
  commands = transcript.lines().filter_map(line => line.strip_prefix("> "))
  with_tool(() => {
    expect run_command(command_line, input: commands.join("\n"))
      == CommandResult { stdout: "{transcript}\n" }
  })
}

test "a script from a file or from standard input is played and explained" with scenarios {
  story = "hosts a b c\nsave a monday\nrollback a initial\nrestart a\n"
  stdout = """
    > hosts a b c
      Each host needs a quorum of its peers: 2 of 2.
    > save a monday
      a: wrote "monday" (counter 1) to its disk.
      a: SAVE CONFIRMED: "monday" (counter 1) was held and then confirmed by b, c.
    > rollback a initial
      a: its disk now has "initial" (counter 0).
    > restart a
      a: BOOT REFUSED: its disk was rolled back to "initial" (counter 0), but counter 1 is remembered.
        b remembers counter 1
        c hadn't answered when the quorum was reached

    """
  with_tool(() => {
    write_file("story", story)
    expect run_command("run story") == CommandResult { stdout }
    expect run_command("run", input: story) == CommandResult { stdout }
  })
}

test "a generated script can be played" with scenarios {
  with_tool(() => {
    story = run_command("generate --seed 3 --hosts 4 --steps 30").stdout
    expect story.starts_with("hosts h1 h2 h3 h4\n") and story.lines().size == 33
    expect run_command("run", input: story).exit_code == 0
    expect run_command("generate --hosts 1").exit_code == 2
  })
}

test "a seed gives the same script in every release" with scenarios {
  stdout = """
    hosts h1 h2 h3
    save h1 day1
    restart h3
    pause
    restart h2
    drop h2 h1 1
    deliver h2 h3 1
    drop h3 h2 1
    rollback h2 initial
    save h3 day2
    deliver h3 h1 1
    cut h3 h2
    resume
    heal
    save h3 day3
    cut h3 h2
    cut h3 h2
    save h3 day4
    heal
    rollback h3 day3
    stop h3
    rollback h1 day1
    save h2 day5
    save h1 day6
    save h2 day7
    cut h3 h1
    restart h3
    save h3 day8
    save h3 day9
    rollback h3 day3
    cut h2 h1
    restart h2
    cut h1 h2
    shutdown
    rollback h1 initial
    pause
    resume
    powerup h2 h3 h1
    heal
    save h2 day10
    save h1 day11
    resume
    status

    """
  with_tool(() => {
    expect run_command("generate --seed 7 --hosts 3 --steps 40") == CommandResult { stdout }
  })
}

test "a generated script ends with the safe empty, wherever its steps run out" with scenarios {
  with_tool(() => {
    lines = run_command("generate --steps 200").stdout.lines().map(line => "{line}")
    shutdown = lines.find("shutdown") else panic("the script never shuts down")
    for steps in shutdown..=shutdown + 2 {
      story = run_command("generate --steps {steps}").stdout
      printed = run_command("run", input: story).stdout
      expect story.lines().size == steps + 3
      expect printed.contains("SHUT DOWN") == (steps > shutdown)
      expect not printed.contains("The safe is full.")
    }
  })
}

test "a mistake in a script exits with 1, and names its line" with scenarios {
  with_tool(() => {
    expect run_command("run", input: "hosts a b\nstop c")
      == CommandResult { exit_code: 1, stderr: "bootguard: line 2: no host is called c\n" }

    expect run_command("run", input: "hosts a b c\nshutdown a\n") == CommandResult {
      exit_code: 1,
      stderr: "bootguard: line 2: expected nothing after the command\n",
    }

    late = run_command("run", input: "hosts a b\n\nrollback a x")
    expect late.exit_code == 1 and late.stderr == "bootguard: line 3: a has no copy called x\n"

    write_file("binary", [u8(255)])
    expect run_command("run binary")
      == CommandResult { exit_code: 1, stderr: "bootguard: the script isn't UTF-8\n" }
  })
}

test "a label that's used again ends the script, after the lines before it" with scenarios {
  stdout = """
    > hosts a b
      Each host needs a quorum of its peers: 1 of 1.
    > save a monday
      a: wrote "monday" (counter 1) to its disk.
      a: SAVE CONFIRMED: "monday" (counter 1) was held and then confirmed by b.

    """
  stderr = "bootguard: line 3: a already has a copy called monday\n"
  with_tool(() => {
    expect run_command("run", input: "hosts a b\nsave a monday\nsave a monday\nstatus\n")
      == CommandResult { exit_code: 1, stdout, stderr }
  })
}

test "a missing file or a wrong command line exits with 2" with scenarios {
  with_tool(() => {
    expect run_command("run x")
      == CommandResult { exit_code: 2, stderr: "bootguard: \"x\": no such file or folder\n" }
    expect run_command("walk").exit_code == 2
  })
}

const examples = embed "../examples/"

// The headlines that an example prints for host a.
fn headlines(file: Str) -> List<Text> {
  example = examples.first_where(entry => entry.0 == file) else panic("no such example")
  write_file(file, example.1)
  outcome = run_command("run {file}")
  expect outcome.exit_code == 0
  outcome.stdout.lines()
    .filter(line => line.starts_with("  a: BOOT") or line.starts_with("  a: SAVE"))
    .map(line => "{line[5..].cut(':').0.cut_text(" (").0}")
}

test "each example reaches its verdicts" with scenarios {
  with_tool(() => {
    expect headlines("rollback.txt")
      == ["SAVE CONFIRMED", "SAVE CONFIRMED", "BOOT REFUSED", `BOOTED from "tuesday"`]
    expect headlines("blocked.txt") == ["SAVE CONFIRMED", "BOOT BLOCKED", "BOOT REFUSED"]
    expect headlines("second-round.txt") == ["SAVE CONFIRMED", "BOOT REFUSED"]
    expect headlines("abandoned.txt")
      == ["SAVE UNCONFIRMED", `BOOTED from "initial"`, "SAVE CONFIRMED", "BOOT REFUSED"]
    expect headlines("left-behind.txt")
      == ["SAVE UNCONFIRMED", `BOOTED from "initial"`, `BOOTED from "initial"`, "BOOT REFUSED"]
    expect headlines("shutdown.txt")
      == ["SAVE CONFIRMED", "SAVE CONFIRMED", "BOOT REFUSED", `BOOTED from "tuesday"`]
    expect headlines("unheard.txt")
      == ["SAVE CONFIRMED", "SAVE UNCONFIRMED", `BOOTED from "monday"`, "BOOT REFUSED"]
    expect headlines("outage.txt") == ["SAVE CONFIRMED", `BOOTED from "monday"`, "BOOT REFUSED"]
  })
}

test "a # inside a name or a label is an ordinary character" with scenarios {
  story = """
    hosts a rack#2 #two hosts
    #a comment
    save a v#1
    save a v#2 # the newer one
    rollback a v#1
    restart a
    """
  stdout = """
    > hosts a rack#2
      Each host needs a quorum of its peers: 1 of 1.
    > save a v#1
      a: wrote "v#1" (counter 1) to its disk.
      a: SAVE CONFIRMED: "v#1" (counter 1) was held and then confirmed by rack#2.
    > save a v#2
      a: wrote "v#2" (counter 2) to its disk.
      a: SAVE CONFIRMED: "v#2" (counter 2) was held and then confirmed by rack#2.
    > rollback a v#1
      a: its disk now has "v#1" (counter 1).
    > restart a
      a: BOOT REFUSED: its disk was rolled back to "v#1" (counter 1), but counter 2 is remembered.
        rack#2 remembers counter 2

    """
  with_tool(() => {
    expect run_command("run", input: story) == CommandResult { stdout }

    unwritten = run_command("run", input: "hosts a b\nsave a v#2\nrollback a v#1\nrestart a")
    expect unwritten.exit_code == 1
      and unwritten.stderr == "bootguard: line 3: a has no copy called v#1\n"
  })
}

test "a carriage return alone ends a line" with scenarios {
  story = "hosts a b c\rstatus\r# a note\rsave a monday\r\nstatus\n"
  stdout = """
    > hosts a b c
      Each host needs a quorum of its peers: 2 of 2.
    > status
      a: running at "initial" (counter 0)
      b: running at "initial" (counter 0)
      c: running at "initial" (counter 0)
    > save a monday
      a: wrote "monday" (counter 1) to its disk.
      a: SAVE CONFIRMED: "monday" (counter 1) was held and then confirmed by b, c.
    > status
      a: running at "monday" (counter 1)
      b: running at "initial" (counter 0)
      c: running at "initial" (counter 0)

    """
  with_tool(() => {
    expect run_command("run", input: story) == CommandResult { stdout }
    expect run_command("run", input: "hosts a b\r\nheal\r\rstatus#now\n")
      == CommandResult { exit_code: 1, stderr: "bootguard: line 4: `status#now` isn't a command\n" }
  })
}
