// What one step of a host must do, so that a save or a boot moves on. A round is one request to
// its peers: to recall, to hold or to check.
part of host

// What the host is asking its peers, or none if it isn't waiting for them.
pub spec fn Host.question(self) -> Request? {
  match @phase {
    :rebuilding(_) => :recall
    :holding(_) => :hold(try @memory.get(@id))
    :checking(_) => :check(try @memory.get(@id))
    :off | :refused | :running => none
  }
}

// The host still has a use for this peer's reply in this round.
pub spec fn Host.awaits(self, peer: Int) -> Bool {
  peer != @id and match @phase {
    :rebuilding(survey) => survey.answers.get(peer) is some(:silent | :rebuilding)
    :holding(attempt) => attempt.votes.get(peer) is some(:silent | :rebuilding)
    :checking(attempt) => attempt.votes.get(peer) is some(:holds(_))
    :off | :refused | :running => false
  }
}

// The most events that the host can have before its next save or restart.
pub spec fn Host.events_left(self) -> Int {
  match @phase {
    :rebuilding(_) => 2
    :holding(_) | :checking(_) => 1
    :off | :refused | :running => 0
  }
}

pub spec fn is_answer_to(reply: Reply, request: Request) -> Bool {
  match request {
    :recall => reply is :remembered(_)
    :hold(counters) => reply is :held(held, _) and held == counters
    :check(_) => true
  }
}

pub spec fn makes_progress(before: Host, input: Input, after: Host, output: Output) -> Bool {
  match input {
    :timeout => retries(before, after, output)
    :receive(message) => match message.body {
      :request(request) => serves(before, message, request, after, output)
      :reply(reply) => {
        if after.request != before.request {
          begins_round(before, message, reply, after, output)
        } else if output.event is none {
          output.messages.is_empty() and stays_in_round(before, message, reply, after)
        } else {
          output.messages.is_empty()
            and before.events_left() > 0
            and after.phase is :refused | :running
        }
      }
    }
    :stop | :restart(_, _) | :power_up(_, _, _) | :save => true
  }
}

pub spec fn asks_peers(asker: Host, output: Output) -> Bool {
  question = asker.question() else return false
  every message in output.messages { message.body == :request(question) }
    and every peer in 0..asker.memory.size {
      not asker.awaits(peer) or any message in output.messages { message.to == peer }
    }
}

pub spec fn Host.is_starting_over(self) -> Bool {
  @phase is :holding(attempt) and every vote in attempt.votes { vote is :silent }
}

pub spec fn retries(before: Host, after: Host, output: Output) -> Bool {
  output.event is none and match before.phase {
    :rebuilding(_) => after == before and asks_peers(after, output)
    :holding(_) | :checking(_) => {
      after.request.serial > before.request.serial
        and after.is_starting_over()
        and asks_peers(after, output)
    }
    :off | :refused | :running => after == before
  }
}

pub spec fn serves(
  before: Host,
  asked: Message,
  request: Request,
  after: Host,
  output: Output,
) -> Bool {
  if after.phase != before.phase or after.request != before.request { return false }
  if after.question() != before.question() or output.event is not none { return false }
  [sent] = output.messages else return output.messages.is_empty() and before.phase is :off
  :reply(reply) = sent.body else return false
  if not before.has_memory() { return true }
  if request is :check(counters) and remembers(before.memory, asked.from, counters) {
    return reply == :still_held(before.request.boot)
  }

  is_answer_to(reply, request)
}

pub spec fn stays_in_round(before: Host, message: Message, reply: Reply, after: Host) -> Bool {
  question = before.question() else return after == before
  after.question() == question
    and every peer in 0..after.memory.size { before.awaits(peer) or not after.awaits(peer) }
    and not (message.id == before.request
      and is_answer_to(reply, question)
      and after.awaits(message.from))
}

// A host only goes back to the first round if a holder fails to confirm, or to go on with its boot.
pub spec fn begins_round(
  before: Host,
  message: Message,
  reply: Reply,
  after: Host,
  output: Output,
) -> Bool {
  if message.id != before.request or not asks_peers(after, output) { return false }
  match before.phase {
    :rebuilding(_) => output.event is not none and after.is_starting_over()
    :holding(_) => output.event is none and after.phase is :checking(_)
    :checking(_) => {
      output.event is none
        and after.is_starting_over()
        and (has_just_reserved(before, after)
          or (before.vote_of(message.from) is some(:holds(boot)) and reply != :still_held(boot)))
    }
    :off | :refused | :running => false
  }
}
