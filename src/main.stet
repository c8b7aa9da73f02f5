import cli
import io
import system
import ./script
import ./simulator { Simulator }
import ./attacker { Attacker }
import ./protocol

// Simulates hosts that refuse to boot a virtual machine from a rolled-back disk.
type Command =
  | run(Run)            // play a script, and explain each boot verdict
  | generate(Generate)  // print a random script of rollbacks and overlapping restarts

data Run {
  file: cli.File?,  // the script, or standard input if it's left out
  messages: Bool,   // show every message between hosts
}

data Generate {
  seed: Int = 1,                  // the same seed gives the same script
  hosts: attacker.HostCount = 5,  // how many hosts there are
  steps: Size = 50,               // how many commands to write
}

Command is cli.Cli
Run is cli.Cli { file as "FILE" }
Generate is cli.Cli

fn play(text: Str, shows_messages: Bool) {
  story = script.parse(text)
  peers = story.names.size - 1
  Console.print("> hosts {story.names.join(" ")}")
  Console.print(
    "  Each host needs a quorum of its peers: {protocol.quorum(story.names.size)} of {peers}."
  )

  var simulation = Simulator(story.names, shows_messages)
  for step in story.steps {
    outcome = simulation.run(step.command) catch e {
      fail script.Error { line_number: step.line_number, message: e.message }
    }

    Console.print("> {step.text}\n{outcome}".trim_end())
  }
}

fn run(options: Run) -> u8 {
  input = io.reader_or_stdin(options.file?.path()).read_all() catch e {
    return io.report(2, "bootguard: {e}")
  }

  text = input.utf8() else return io.report(1, "bootguard: the script isn't UTF-8")
  play(text, options.messages) catch e {
    return io.report(1, "bootguard: line {e.line_number}: {system.unquoted_line(e.message)}")
  }

  0
}

fn generate(options: Generate) {
  var author = Attacker(options.hosts, options.seed)
  Console.print("hosts {author.names.join(" ")}")
  for step in 0..options.steps {
    Console.print(author.next_line(is_last: step == options.steps - 1))
  }

  // Whatever is still under way gets its verdict.
  Console.print("resume\nstatus")
}

fn main() -> u8 {
  command = cli.read<Command>("bootguard") catch e { return cli.report(e) }
  match command {
    :run(options) => run(options)
    :generate(options) => {
      generate(options)
      0
    }
  }
}
