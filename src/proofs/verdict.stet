// How a host's evidence follows from its peers' replies or the safe, and its verdict from that.
part of host

// No answer has a later gap than this one, which is one of theirs once there is any.
pub spec fn is_latest_gap(latest: Gap, answers: [Answer]) -> Bool {
  every answer in answers {
    if answer is :remembers(_, gap) { gap.next <= latest.next }
  }
    and (every answer in answers { not answer.is_evidence() }
      or any answer in answers { answer is :remembers(_, gap) and gap == latest })
}

// The host judges its disk by its merged memory, and explains that by its survey. They agree,
// because the merged counters are those of the answer that is furthest ahead, or are still blank.
pub spec fn Survey.adds_up_to(self, own: Counters) -> Bool {
  @gap == own.gap
    and every answer in @answers {
      if answer is :remembers(counter, gap) {
        gap.next < own.gap.next or (gap.next == own.gap.next and counter <= own.saved)
      }
    }
    and (@answers.has(:remembers(own.saved, own.gap))
      or (own == protocol.blank and every answer in @answers { not answer.is_evidence() }))
}

// A survey begins empty, and each answer in it only changes by that peer's own reply.
pub spec fn records_answers(before: Host, input: Input, survey: Survey) -> Bool {
  if input is :power_up(_, _, _) { return false }
  if input is :restart(_, _) {
    return every answer in survey.answers { answer is :silent }
  }

  before.phase is :rebuilding(earlier)
    and survey.answers.size == earlier.answers.size
    and every peer, answer in survey.answers {
      answer == answer_after(earlier.answers[peer], before.reply_from(peer, input), before.id)
    }
}

// A power-up is judged by the safe, and any other verdict by a survey.
pub spec fn records_evidence(before: Host, input: Input, evidence: Evidence) -> Bool {
  if input is :power_up(_, _, memory) { return evidence.is_told_by(memory, before.id) }
  evidence is :peers(survey) and records_answers(before, input, survey)
}

// The evidence is what the safe holds for this host.
pub spec fn Evidence.is_told_by(self, safe: [Counters], owner: Int) -> Bool {
  self is :safe(_, held) and safe.get(owner) == held
}

// The first counter that a peer sends is the one that stands.
pub spec fn answer_after(earlier: Answer, reply: Reply?, owner: Int) -> Answer {
  if earlier is :remembers(_, _) { return earlier }
  match reply {
    some(:remembered(told)) if told.counters().get(owner) is some(counters) =>
      :remembers(counters.saved, counters.gap)
    some(:rebuilding) => :rebuilding
    else => earlier
  }
}

// What the proof about the cluster needs, to trace an answer back to the peer's memory.
pub spec fn reports_faithfully(before: Host, input: Input, after: Host, output: Output) -> Bool {
  if output.event is some(:accepted(evidence) | :refused(evidence)) {
    if not (input is :receive(_) | :power_up(_, _, _))
        or not records_evidence(before, input, evidence) {
      return false
    }
  }

  if after.phase is :rebuilding(survey) and not records_answers(before, input, survey) {
    return false
  }

  every message in output.messages {
    message.body is not :reply(:rebuilding) or before.phase is :rebuilding(_)
  }
}
