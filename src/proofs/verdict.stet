// How a restarting host's survey follows from its peers' replies, and its verdict from its survey.
part of host

// The host judges its disk by its merged memory, and explains that by its survey. They agree,
// because the merged counter is the highest answer, or is still zero.
pub spec fn Survey.adds_up_to(self, saved: Int) -> Bool {
  every answer in @answers { not answer.is_above(saved) }
    and (saved == 0 or @answers.has(:remembers(saved)))
}

pub spec fn has_no_negative(memory: [Counters]) -> Bool {
  every counters in memory { counters.saved >= 0 }
}

// A survey begins empty, and each answer in it only changes by that peer's own reply.
pub spec fn records_answers(before: Host, input: Input, survey: Survey) -> Bool {
  if input is :restart(_, _) {
    return every answer in survey.answers { answer is :silent }
  }

  before.phase is :rebuilding(earlier)
    and survey.answers.size == earlier.answers.size
    and every peer, answer in survey.answers {
      answer == answer_after(earlier.answers[peer], before.reply_from(peer, input), before.id)
    }
}

// The first counter that a peer sends is the one that stands.
pub spec fn answer_after(earlier: Answer, reply: Reply?, owner: Int) -> Answer {
  if earlier is :remembers(_) { return earlier }
  match reply {
    some(:remembered(memory)) if memory.get(owner) is some(counters) => :remembers(counters.saved)
    some(:rebuilding) => :rebuilding
    else => earlier
  }
}

// What the proof about the cluster needs, to trace an answer back to the peer's memory.
pub spec fn reports_faithfully(before: Host, input: Input, after: Host, output: Output) -> Bool {
  if output.event is some(:accepted(survey) | :refused(survey)) {
    if input is not :receive(_) or not records_answers(before, input, survey) { return false }
  }

  if after.phase is :rebuilding(survey) and not records_answers(before, input, survey) {
    return false
  }

  every message in output.messages {
    message.body is not :reply(:rebuilding) or before.phase is :rebuilding(_)
  }
}

pub spec fn saved_for(memory: [Counters], owner: Int) -> Int { memory.get(owner)?.saved else 0 }

// The saved counter that an input tells a host to remember for some owner, or else zero.
pub spec fn news_of(input: Input, owner: Int) -> Int {
  :receive(message) = input else return 0
  match message.body {
    :request(:hold(counters)) if message.from == owner => counters.saved
    :reply(:remembered(memory)) => saved_for(memory, owner)
    else => 0
  }
}

// A host only remembers, sends and refuses by saved counters that it has heard of or vouched for.
pub spec fn invents_nothing(before: Host, input: Input, after: Host, output: Output) -> Bool {
  own = saved_for(after.memory, after.id)
  if output.event is some(:refused(survey)) and survey.disk >= own { return false }
  vouched = if output.event is some(event) { event.vouches_for() } else { 0 }
  every owner, counters in after.memory {
    counters.saved <= max(saved_for(before.memory, owner), news_of(input, owner))
      or (owner == after.id and counters.saved == vouched)
  }
    and every message in output.messages {
      if message.body is :request(:hold(counters)) { counters.saved == own }
    }
}

// Only a restart, a save, a stop or a refusal changes which copy a host has loaded, and each event
// is about that copy.
pub spec fn keeps_its_copy(before: Host, input: Input, after: Host, event: Event?) -> Bool {
  if not announces_changes(before, after, event) { return false }
  match (input, event) {
    (:restart(_, disk), _) => event is none and after.loaded() == disk
    (:stop, _) => event is none and after.phase is :off
    (:save, _) if before.phase is :running =>
      event is some(:wrote(counter)) and counter > 0 and after.loaded() == counter
    (_, none) =>
      after.loaded() == before.loaded() and (after.phase is :off) == (before.phase is :off)
    (:receive(_), some(:refused(survey))) =>
      before.loaded() == survey.disk and after.phase is :refused
    (:receive(_), some(other)) => other is not :wrote(_)
      and before.loaded() is some(counter)
      and other.counter() == counter
      and after.loaded() == counter
    else => false
  }
}

// A host only finishes rebuilding with a verdict, and only comes to be running by publishing.
pub spec fn announces_changes(before: Host, after: Host, event: Event?) -> Bool {
  (before.has_memory() or not after.has_memory() or event is some(:accepted(_) | :refused(_)))
    and (before.phase is :running or after.phase is not :running or event is some(:published(_, _)))
}
