// What one step of a host may do with its memory, its votes and its messages. The argument in
// safety.stet rests on this, and not on the host's code.
part of host

pub spec fn has_quorum(votes: [Vote], owner: Int, host_count: Int) -> Bool {
  0 <= owner < host_count
    and votes.size == host_count
    and votes[owner] is :silent
    and 2 * votes.count(vote => vote.is_holder()) >= host_count
}

// The host has accepted its disk, so its own counters are the ones that it chose.
pub spec fn Host.is_active(self) -> Bool { @phase is :running | :holding(_) | :checking(_) }

pub spec fn Host.is_sound(self) -> Bool {
  if @memory.size < 2 or @id >= @memory.size or not are_valid(@memory) { return false }
  if not @counts_in_order() { return false }
  if @purpose() == :reserve and @own().gap.next == @own().reserved { return false }
  if @purpose() == :boot and @own().gap != Gap { booted: @own().saved, next: @own().reserved } {
    return false
  }

  (not @is_active() or @own().saved < @own().reserved) and match @phase {
    :rebuilding(survey) => survey.answers.size == @memory.size
      and survey.answers[@id] is :silent
      and survey.answers.count(answer => answer.is_evidence()) < @memory.size / 2
      and survey.adds_up_to(@own())
    :holding(attempt) => {
      attempt.votes.size == @memory.size
        and attempt.votes[@id] is :silent
        and every vote in attempt.votes { vote is not :confirmed }
        and 2 * attempt.votes.count(vote => vote.is_holder()) < @memory.size
    }
    :checking(attempt) => {
      has_quorum(attempt.votes, @id, @memory.size)
        and any vote in attempt.votes { vote is :holds(_) }
    }
    :off | :refused | :running => true
  }
}

pub spec fn is_well_formed(message: Message, host_count: Int) -> Bool {
  message.from < host_count
    and message.to < host_count
    and message.from != message.to
    and match message.body {
      :request(:hold(counters)) => is_valid(counters)
      :reply(:remembered(told)) => told.counters().size == host_count and are_valid(told.counters())
      else => true
    }
}

pub spec fn Host.can_handle(self, input: Input) -> Bool {
  match input {
    :receive(message) => message.to == @id and is_well_formed(message, @memory.size)
    :power_up(_, _, memory) =>
      not @has_memory() and memory.size == @memory.size and are_valid(memory)
    :stop | :restart(_, _) | :save | :timeout => true
  }
}

pub spec fn follows_rules(before: Host, input: Input, after: Host, output: Output) -> Bool {
  after.is_sound()
    and after.id == before.id
    and after.memory.size == before.memory.size
    and forgets_only_by_restart(before, input, after)
    and rebuilds_from_answers(before, input, after, output)
    and keeps_its_purpose(before, after, output.event)
    and confirms_only_by_publishing(before, after, output.event)
    and counts_real_holds(before, input, after)
    and counts_real_checks(before, input, after, output)
    and uses_reserved_counters(before, input, after, output)
    and every message in output.messages { is_truthful(before, input, after, message) }
}

pub spec fn forgets_only_by_restart(before: Host, input: Input, after: Host) -> Bool {
  if input is :restart(boot, _) {
    return after.request.boot == boot
      and after.phase is :rebuilding(survey)
      and every answer in survey.answers { not answer.is_evidence() }
  }

  if input is :power_up(boot, _, memory) {
    return after.request.boot == boot
      and after.phase is :refused | :holding(_)
      and remembers_all(after.memory, memory)
  }

  after.request.boot == before.request.boot
    and after.request.serial >= before.request.serial
    and (after.phase is :off
      or (before.phase is not :off
        and remembers_all(after.memory, before.memory)
        and (after.has_memory() or not before.has_memory())))
}

// The input, if it's this peer's reply to the host's current request.
pub spec fn Host.reply_from(self, peer: Int, input: Input) -> Reply? {
  :receive(message) = input else return none
  :reply(reply) = message.body else return none
  if message.from == peer and message.id == @request { reply } else { none }
}

pub spec fn rebuilds_from_answers(before: Host, input: Input, after: Host, output: Output) -> Bool {
  if input is :power_up(_, _, _) { return output.event is some(:accepted(_) | :refused(_)) }
  if before.phase is not :rebuilding(_) or after.phase is :off { return true }
  if after.phase is :rebuilding(survey) { return has_merged(before, input, after, survey) }
  output.event is some(:accepted(:peers(survey)) | :refused(:peers(survey)))
    and has_merged(before, input, after, survey)
    and survey.answers.count(answer => answer.is_evidence()) >= after.memory.size / 2
}

// Each answer in the survey was there before, or has just been merged into the host's memory.
pub spec fn has_merged(before: Host, input: Input, after: Host, survey: Survey) -> Bool {
  before.phase is :rebuilding(earlier)
    and survey.answers.size == earlier.answers.size
    and every peer, answer in survey.answers {
      not answer.is_evidence()
        or earlier.answers[peer].is_evidence()
        or (before.reply_from(peer, input) is some(:remembered(told))
          and remembers_all(after.memory, told.counters()))
    }
}

pub spec fn Host.vote_of(self, peer: Int) -> Vote? {
  if @phase is :holding(attempt) | :checking(attempt) { attempt.votes.get(peer) } else { none }
}

pub spec fn counts_real_holds(before: Host, input: Input, after: Host) -> Bool {
  before.id < before.memory.size
    and after.id < after.memory.size
    and every peer in 0..after.memory.size {
      if after.vote_of(peer) is some(:holds(boot)) {
        (before.vote_of(peer) == :holds(boot) and before.own() == after.own())
          or before.reply_from(peer, input) == :held(after.own(), boot)
      }
    }
}

pub spec fn counts_real_checks(before: Host, input: Input, after: Host, output: Output) -> Bool {
  if output.event is some(:published(_, attempt)) {
    return continues_check(before, input, after, attempt)
      and has_quorum(attempt.votes, after.id, after.memory.size)
      and every vote in attempt.votes { vote is not :holds(_) }
  }

  if has_just_reserved(before, after) {
    return before.phase is :checking(earlier) and every peer, vote in earlier.votes {
      if vote is :holds(boot) { before.reply_from(peer, input) == :still_held(boot) }
    }
  }

  :checking(attempt) = after.phase else return true
  if before.phase is :checking(_) { return continues_check(before, input, after, attempt) }
  after.request.serial > before.request.serial
    and every vote in attempt.votes { vote is not :confirmed }
}

// The holders are the same, and one has only become confirmed by saying so in the same boot.
pub spec fn continues_check(before: Host, input: Input, after: Host, attempt: Attempt) -> Bool {
  before.phase is :checking(earlier)
    and after.request == before.request
    and after.memory.get(after.id) == before.memory.get(before.id)
    and attempt.votes.size == earlier.votes.size
    and every peer, vote in attempt.votes {
      vote == earlier.votes[peer]
        or (vote is :confirmed
          and earlier.votes[peer] is :holds(boot)
          and before.reply_from(peer, input) == :still_held(boot))
    }
}

pub spec fn uses_reserved_counters(
  before: Host,
  input: Input,
  after: Host,
  output: Output,
) -> Bool {
  had = before.memory.get(before.id) else return false
  own = after.memory.get(after.id) else return false
  match output.event {
    some(:wrote(counter)) => {
      before.phase is :running
        and after.phase is :holding(_)
        and had.reserved == counter
        and counter < own.reserved
    }
    some(:published(counters, _)) => after.phase is :running and counters == own
    else => {
      (after.phase is not :running or (before.phase is :running and own == had))
        and (before.is_active() or not after.is_active() or skips_a_counter(before, input, own))
    }
  }
}

// A boot reserves a counter above those in all of its answers, including the last, or the safe's.
pub spec fn skips_a_counter(before: Host, input: Input, own: Counters) -> Bool {
  if input is :power_up(_, _, memory) {
    return own.reserved > counters_for(memory, before.id).reserved
  }

  before.phase is :rebuilding(_)
    and input is :receive(message)
    and message.body is :reply(:remembered(told))
    and before.id < before.memory.size
    and told.counters().get(before.id) is some(counters)
    and own.reserved > max(before.memory[before.id].reserved, counters.reserved)
}

pub spec fn is_truthful(before: Host, input: Input, after: Host, sent: Message) -> Bool {
  if sent.from != after.id or not is_well_formed(sent, after.memory.size) { return false }
  :reply(reply) = sent.body else return sent.id == after.request
  input is :receive(received)
    and received.body is :request(_)
    and received.id == sent.id
    and received.from == sent.to
    and before.phase is not :off
    and match reply {
      :remembered(told) => before.has_memory() and told.counters() == before.memory
      :held(counters, boot) => {
        boot == after.request.boot
          and after.has_memory()
          and remembers(after.memory, sent.to, counters)
      }
      :still_held(boot) => boot == before.request.boot
      :not_held | :rebuilding => true
    }
}
