test "comments, blank lines and spacing are ignored" {
  script = parse("# A story\nhosts a b\n\n  save   b monday # the first\r\n")
  expect script.names == ["a", "b"]
  expect script.steps
    == [Step { line_number: 4, text: "save b monday", command: :save(1, "monday") }]
}

// Any printable ASCII can be in a word, which only can't begin with #.
type WordByte = u8 where '!' <= it <= '~'
data Word { first: WordByte, rest: List<WordByte> } where first != '#'

fn Word.text(self) -> Text { "{Char(@first)}{@rest.map(byte => "{Char(byte)}").join("")}" }

test "a name or a label is read just as it was written" (host: Word, copy_name: Word, note: Word) {
  (name, label) = (host.text(), copy_name.text())
  comment = each("", " #", " #{note.text()}", "\t# {note.text()}")
  script = parse("hosts {name} {name}2{comment}\n{comment}\nsave {name}2 {label}{comment}")
  expect script.names == [name, "{name}2"]
  expect script.steps
    == [Step { line_number: 3, text: "save {name}2 {label}", command: :save(1, label) }]
}

fn command(line: Str) -> Command { parse("hosts a b c\n{line}").steps[0].command }

expect command("rollback c initial") == :rollback(2, "initial")
expect command("restart c a") == :restart([2, 0])
expect command("stop b") == :stop([1])
expect command("shutdown") == :shutdown
expect command("powerup") == :powerup([])
expect command("powerup c a c") == :powerup([2, 0, 2])
expect command("cut b a c") == :cut(1, [0, 2])
expect command("deliver a b") == :intercept(:deliver, Selector { from: 0, to: 1, position: 1 })
expect command("drop c b 2") == :intercept(:drop, Selector { from: 2, to: 1, position: 2 })

fn mistake(text: Str) -> Text {
  _ = parse(text) catch e { return "{e.line_number}: {e.message}" }
  "none"
}

test "each mistake is reported with its line" {
  expect mistake("# nothing") == "1: the script is empty"
  expect mistake(each("hosts a", "save a x"))
    == "1: a script begins by naming two or more hosts, as in `hosts a b c`"
  expect mistake("\nhosts a b a") == "2: two hosts are called a"
  expect mistake("hosts a b\nhosts c d") == "2: expected only one `hosts` line"
  expect mistake("hosts a b\nrestart c") == "2: no host is called c"
  expect mistake("hosts a b\nsave a") == "2: expected `save HOST LABEL`"
  expect mistake("hosts a b\nshutdown a") == "2: expected nothing after the command"
  expect mistake("hosts a b\npowerup a c") == "2: no host is called c"
  expect mistake("hosts a b\ncut a a") == "2: a has no link to itself"
  expect mistake("hosts a b\ndrop a b 0") == "2: expected a message's position, from 1, but got 0"
  expect mistake("hosts a b\nreset a") == "2: `reset` isn't a command"
  expect mistake("hosts a b\nsave a {Char(u8(27))}[2J") == "2: the line has a control character"
}

table Ending | text: Str {
  cr         | "\r"
  lf         | "\n"
  cr_lf      | "\r\n"
}

table Line  | text: Str     | is_command: Bool {
  blank     | ""            | false
  comment   | "# heal"      | false
  command   | "heal"        | true
  annotated | "heal # heal" | true
}

test "each kind of line ending ends one line, in any mixture" (lines: List<(Ending, Line)>) {
  var text = "hosts a b", steps = List<Step>()
  for at, (ending, line) in lines {
    // A space keeps one line's carriage return from pairing with the next one's line feed.
    if text.ends_with("\r") and ending is :lf { text.add(" ") }
    text.add("{ending.text}{line.text}")
    if line.is_command {
      steps.push(Step { line_number: at + 2, text: "heal", command: :heal })
    }
  }

  expect parse(text) == Script { names: ["a", "b"], steps }
  expect mistake("{text} {each(Ending.all).text}oops") == "{lines.size + 2}: `oops` isn't a command"
}
