// Reads a script, which names the hosts and then says what happens to them, a line at a time.
import ./protocol { HostId }

pub type Command =
  | save(HostId, label: Text)
  | rollback(HostId, label: Text)
  | restart(List<HostId>)
  | stop(List<HostId>)
  | shutdown
  | powerup(List<HostId>)  // An empty list means all of the hosts.
  | cut(HostId, peers: List<HostId>)
  | heal
  | status
  | pause
  | resume
  | timeout(HostId)
  | intercept(Fate, Selector)

pub type Fate = deliver | drop | duplicate

// Picks one of the messages that are waiting on a link, where the oldest is 1.
pub data Selector { from: HostId, to: HostId, position: Position }
pub type Position = Int where it >= 1

pub data Step { line_number: Int, text: Text, command: Command }
pub data Script { names: List<Text>, steps: List<Step> }

// What's wrong with a line, before it's known which line that is.
pub data Problem { message: Text }

pub data Error { line_number: Int, message: Text }

pub fn parse(text: Str) -> Script {
  var names = List<Text>(), steps = List<Step>()
  with_line_feeds = text.replace("\r\n", "\n").replace("\r", "\n")
  for index, line in with_line_feeds.lines() {
    line_number = index + 1
    words = words_before_comment(line)
    if words.is_empty() { continue }
    {
      if words.any(word => word.char_list().any(char => char.is_unsafe_to_print())) {
        fail Problem { message: "the line has a control character" }
      }

      if names.is_empty() {
        names = parse_names(words)
      } else {
        steps.push(Step {
          line_number,
          text: words.join(" "),
          command: parse_command(names, words),
        })
      }
    } catch e {
      fail Error { line_number, message: e.message }
    }
  }

  if names.is_empty() {
    fail Error { line_number: 1, message: "the script is empty" }
  }

  Script { names, steps }
}

// A # only starts a comment at the start of a word.
fn words_before_comment(line: Str) -> List<Str> {
  var words = line.words().list()
  if words.find_where(word => word.starts_with("#")) is some(comment) { words.truncate(comment) }
  words
}

fn parse_names(words: [Str]) -> List<Text> {
  if words is not ["hosts", _, _, ..] {
    fail Problem { message: "a script begins by naming two or more hosts, as in `hosts a b c`" }
  }

  var names = List<Text>()
  for name in words[1..] {
    if names.any(other => other == name) { fail Problem { message: "two hosts are called {name}" } }
    names.push(name)
  }

  names
}

pub fn parse_command(names: [Text], words: [Str]) -> Command {
  require not words.is_empty()

  match words {
    ["save", name, label] => :save(find_host(names, name), label)
    ["rollback", name, label] => :rollback(find_host(names, name), label)
    ["restart", _, ..] => :restart(words[1..].map(name => find_host(names, name)))
    ["stop", _, ..] => :stop(words[1..].map(name => find_host(names, name)))
    ["shutdown"] => :shutdown
    ["powerup", ..] => :powerup(words[1..].map(name => find_host(names, name)))
    ["cut", name, _, ..] => {
      id = find_host(names, name)
      peers = words[2..].map(peer => find_host(names, peer))
      if peers.has(id) { fail Problem { message: "{name} has no link to itself" } }
      :cut(id, peers)
    }
    ["heal"] => :heal
    ["status"] => :status
    ["pause"] => :pause
    ["resume"] => :resume
    ["timeout", name] => :timeout(find_host(names, name))
    [_, _, _] | [_, _, _, _] if Fate.from_name(words[0]) is some(fate) => {
      :intercept(fate, parse_selector(names, words[1..]))
    }
    else => {
      form = usage(words[0]) else fail Problem { message: "`{words[0]}` isn't a command" }
      fail Problem { message: "expected {form}" }
    }
  }
}

fn parse_selector(names: [Text], words: [Str]) -> Selector {
  digits = words.get(2) else "1"
  if digits.to_int() is some(number) and Position.of(number) is some(position) {
    return Selector { from: find_host(names, words[0]), to: find_host(names, words[1]), position }
  }

  fail Problem { message: "expected a message's position, from 1, but got {digits}" }
}

table usage(word: Str) -> Str? {
  "hosts"                            => "only one `hosts` line"
  "save"                             => "`save HOST LABEL`"
  "rollback"                         => "`rollback HOST LABEL`"
  "restart"                          => "`restart HOST...`"
  "stop"                             => "`stop HOST...`"
  "cut"                              => "`cut HOST PEER...`"
  "timeout"                          => "`timeout HOST`"
  "deliver" or "drop" or "duplicate" => "`FROM TO [POSITION]` after the command"
  "shutdown" or "heal" or "status" or "pause" or "resume" => "nothing after the command"
  else                               => none
}

fn find_host(names: [Text], name: Str) -> HostId {
  names.find_where(other => other == name) else fail Problem { message: "no host is called {name}" }
}
