// How a restarting host's survey follows from its peers' replies, and its verdict from its survey.
part of host

// No answer has a later gap than the survey, which is one of theirs once there is any.
pub spec fn Survey.has_latest_gap(self) -> Bool {
  every answer in @answers {
    if answer is :remembers(_, gap) { gap.next <= @gap.next }
  }
    and (every answer in @answers { not answer.is_evidence() }
      or any answer in @answers { answer is :remembers(_, gap) and gap == @gap })
}

// The host judges its disk by its merged memory, and explains that by its survey. They agree,
// because the merged counters are those of the answer that is furthest ahead, or are still blank.
pub spec fn Survey.adds_up_to(self, own: Counters) -> Bool {
  @gap == own.gap
    and every answer in @answers {
      if answer is :remembers(counter, gap) {
        gap.next < own.gap.next or (gap.next == own.gap.next and counter <= own.saved)
      }
    }
    and (@answers.has(:remembers(own.saved, own.gap))
      or (own == protocol.blank and every answer in @answers { not answer.is_evidence() }))
}

// The saved counter is that of the copy that last booted, or of one that was written since.
pub spec fn is_valid(counters: Counters) -> Bool {
  0 <= counters.gap.booted <= counters.saved
    and 0 <= counters.gap.next <= counters.reserved
    and not counters.gap.has(counters.saved)
}

pub spec fn are_valid(memory: [Counters]) -> Bool {
  every counters in memory { is_valid(counters) }
}

// A survey begins empty, and each answer in it only changes by that peer's own reply.
pub spec fn records_answers(before: Host, input: Input, survey: Survey) -> Bool {
  if input is :power_up(_, _, memory) { return survey.is_told_by(memory, before.id) }
  if survey.is_from_safe { return false }
  if input is :restart(_, _) {
    return every answer in survey.answers { answer is :silent }
  }

  before.phase is :rebuilding(earlier)
    and survey.answers.size == earlier.answers.size
    and every peer, answer in survey.answers {
      answer == answer_after(earlier.answers[peer], before.reply_from(peer, input), before.id)
    }
}

// The safe is the survey's only answer, and that answer is what it holds for this host.
pub spec fn Survey.is_told_by(self, safe: [Counters], owner: Int) -> Bool {
  @is_from_safe and safe.get(owner) is some(held) and @answers == [:remembers(held.saved, held.gap)]
}

// The first counter that a peer sends is the one that stands.
pub spec fn answer_after(earlier: Answer, reply: Reply?, owner: Int) -> Answer {
  if earlier is :remembers(_, _) { return earlier }
  match reply {
    some(:remembered(told)) if told.counters().get(owner) is some(counters) =>
      :remembers(counters.saved, counters.gap)
    some(:rebuilding) => :rebuilding
    else => earlier
  }
}

// What the proof about the cluster needs, to trace an answer back to the peer's memory.
pub spec fn reports_faithfully(before: Host, input: Input, after: Host, output: Output) -> Bool {
  if output.event is some(:accepted(survey) | :refused(survey)) {
    if not (input is :receive(_) | :power_up(_, _, _))
        or not records_answers(before, input, survey) {
      return false
    }
  }

  if after.phase is :rebuilding(survey) and not records_answers(before, input, survey) {
    return false
  }

  every message in output.messages {
    message.body is not :reply(:rebuilding) or before.phase is :rebuilding(_)
  }
}

pub spec fn counters_for(memory: [Counters], owner: Int) -> Counters {
  memory.get(owner) else protocol.blank
}

// The counters that an input tells a host to remember for some owner, or else blank ones.
pub spec fn news_of(input: Input, owner: Int) -> Counters {
  if input is :power_up(_, _, memory) { return counters_for(memory, owner) }
  :receive(message) = input else return protocol.blank
  match message.body {
    :request(:hold(counters)) if message.from == owner => counters
    :reply(:remembered(told)) => counters_for(told.counters(), owner)
    else => protocol.blank
  }
}

// The host has the saved counter and the gap that it had, or those that it has just been told.
pub spec fn only_listens(before: Host, input: Input, after: Host, owner: Int) -> Bool {
  (had, told) = (counters_for(before.memory, owner), news_of(input, owner))
  now = counters_for(after.memory, owner)
  (now.saved == had.saved and now.gap == had.gap)
    or (now.saved == told.saved and now.gap == told.gap)
}

// What a host judges its disk by, when this input is its last answer or its power-up.
pub spec fn Host.grounds(self, input: Input) -> Counters {
  if input is :power_up(_, _, _) { return news_of(input, @id) }
  counters_for(@memory, @id).merged(news_of(input, @id))
}

// A host's own counters only take a new value when it writes, accepts or has reserved.
pub spec fn chooses_its_counters(before: Host, input: Input, after: Host, event: Event?) -> Bool {
  (earlier, own) = (counters_for(before.memory, before.id), counters_for(after.memory, after.id))
  grounds = before.grounds(input)
  match event {
    some(:wrote(counter)) => own.saved == counter and own.gap == earlier.gap
    some(:accepted(survey)) => not before.has_memory()
      and grounds.allows(survey.disk)
      and own.saved == survey.disk
      and own.gap == grounds.gap
      and after.earlier == grounds
    some(:refused(survey)) => not before.has_memory()
      and after.phase is :refused
      and not grounds.allows(survey.disk)
      and own == grounds
      and (not survey.has_above(survey.disk) or survey.disk < own.saved)
    _ if has_just_reserved(before, after) =>
      own.saved == earlier.saved and own.reserved == earlier.reserved
    _ if after.is_active() =>
      before.is_active() and own == earlier and after.earlier == before.earlier
    else => only_listens(before, input, after, after.id)
  }
}

// A host only remembers and sends counters that it has heard of, or has chosen for itself.
pub spec fn invents_nothing(before: Host, input: Input, after: Host, output: Output) -> Bool {
  chooses_its_counters(before, input, after, output.event)
    and every owner in 0..after.memory.size {
      owner == after.id or only_listens(before, input, after, owner)
    }
    and every message in output.messages {
      if message.body is :request(:hold(counters)) {
        counters == counters_for(after.memory, after.id)
      }
    }
}

// Only a restart, a power-up, a save, a stop or a refusal changes which copy a host has loaded, and
// each event is about that copy.
pub spec fn keeps_its_copy(before: Host, input: Input, after: Host, event: Event?) -> Bool {
  if not announces_changes(before, after, event) { return false }
  match (input, event) {
    (:restart(_, disk), _) => event is none and after.loaded() == disk
    (:power_up(_, disk, _), some(:accepted(survey))) =>
      survey.disk == disk and after.loaded() == disk
    (:power_up(_, disk, _), some(:refused(survey))) =>
      survey.disk == disk and after.phase is :refused
    (:power_up(_, _, _), _) => false
    (:stop, _) => event is none and after.phase is :off
    (:save, _) if before.phase is :running =>
      event is some(:wrote(counter)) and counter > 0 and after.loaded() == counter
    (_, none) =>
      after.loaded() == before.loaded() and (after.phase is :off) == (before.phase is :off)
    (:receive(_), some(:refused(survey))) =>
      before.loaded() == survey.disk and after.phase is :refused
    (:receive(_), some(other)) => other is not :wrote(_)
      and before.loaded() is some(counter)
      and other.counter() == counter
      and after.loaded() == counter
    else => false
  }
}

// A host only finishes rebuilding with a verdict, and only comes to be running by publishing.
pub spec fn announces_changes(before: Host, after: Host, event: Event?) -> Bool {
  (before.has_memory() or not after.has_memory() or event is some(:accepted(_) | :refused(_)))
    and (before.phase is :running or after.phase is not :running or event is some(:published(_, _)))
}
