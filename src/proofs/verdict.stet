// How a restarting host's survey follows from its peers' replies, and its verdict from its survey.
part of host

// No answer has a later gap than the survey, which is one of theirs once there is any.
pub spec fn Survey.has_latest_gap(self) -> Bool {
  every answer in @answers {
    if answer is :remembers(_, gap) { gap.next <= @gap.next }
  }
    and (every answer in @answers { not answer.is_evidence() }
      or any answer in @answers { answer is :remembers(_, gap) and gap == @gap })
}

// The host judges its disk by its merged memory, and explains that by its survey. They agree,
// because the merged counters are those of the answer that is furthest ahead, or are still blank.
pub spec fn Survey.adds_up_to(self, own: Counters) -> Bool {
  @gap == own.gap
    and every answer in @answers {
      if answer is :remembers(counter, gap) {
        gap.next < own.gap.next or (gap.next == own.gap.next and counter <= own.saved)
      }
    }
    and (@answers.has(:remembers(own.saved, own.gap))
      or (own == protocol.blank and every answer in @answers { not answer.is_evidence() }))
}

// A survey begins empty, and each answer in it only changes by that peer's own reply.
pub spec fn records_answers(before: Host, input: Input, survey: Survey) -> Bool {
  if input is :power_up(_, _, memory) { return survey.is_told_by(memory, before.id) }
  if survey.is_from_safe { return false }
  if input is :restart(_, _) {
    return every answer in survey.answers { answer is :silent }
  }

  before.phase is :rebuilding(earlier)
    and survey.answers.size == earlier.answers.size
    and every peer, answer in survey.answers {
      answer == answer_after(earlier.answers[peer], before.reply_from(peer, input), before.id)
    }
}

// The safe is the survey's only answer, and that answer is what it holds for this host.
pub spec fn Survey.is_told_by(self, safe: [Counters], owner: Int) -> Bool {
  @is_from_safe and safe.get(owner) is some(held) and @answers == [:remembers(held.saved, held.gap)]
}

// The first counter that a peer sends is the one that stands.
pub spec fn answer_after(earlier: Answer, reply: Reply?, owner: Int) -> Answer {
  if earlier is :remembers(_, _) { return earlier }
  match reply {
    some(:remembered(told)) if told.counters().get(owner) is some(counters) =>
      :remembers(counters.saved, counters.gap)
    some(:rebuilding) => :rebuilding
    else => earlier
  }
}

// What the proof about the cluster needs, to trace an answer back to the peer's memory.
pub spec fn reports_faithfully(before: Host, input: Input, after: Host, output: Output) -> Bool {
  if output.event is some(:accepted(survey) | :refused(survey)) {
    if not (input is :receive(_) | :power_up(_, _, _))
        or not records_answers(before, input, survey) {
      return false
    }
  }

  if after.phase is :rebuilding(survey) and not records_answers(before, input, survey) {
    return false
  }

  every message in output.messages {
    message.body is not :reply(:rebuilding) or before.phase is :rebuilding(_)
  }
}
