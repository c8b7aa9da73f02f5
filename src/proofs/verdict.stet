// How a restarting host's survey follows from its peers' replies, and its verdict from its survey.
part of host

// The host judges its disk by its merged memory, and explains that by its survey. They agree,
// because the merged counter is the highest answer, or is still zero.
pub spec fn Survey.adds_up_to(self, saved: Int) -> Bool {
  every answer in @answers { not answer.is_above(saved) }
    and (saved == 0 or @answers.has(:remembers(saved)))
}

pub spec fn has_no_negative(memory: [Counters]) -> Bool {
  every counters in memory { counters.saved >= 0 }
}

// A survey begins empty, and each answer in it only changes by that peer's own reply.
pub spec fn records_answers(before: Host, input: Input, survey: Survey) -> Bool {
  if input is :restart(_, _) {
    return every answer in survey.answers { answer is :silent }
  }

  before.phase is :rebuilding(earlier)
    and survey.answers.size == earlier.answers.size
    and every peer, answer in survey.answers {
      answer == answer_after(earlier.answers[peer], before.reply_from(peer, input), before.id)
    }
}

// The first counter that a peer sends is the one that stands.
pub spec fn answer_after(earlier: Answer, reply: Reply?, owner: Int) -> Answer {
  if earlier is :remembers(_) { return earlier }
  match reply {
    some(:remembered(memory)) if memory.get(owner) is some(counters) => :remembers(counters.saved)
    some(:rebuilding) => :rebuilding
    else => earlier
  }
}

// What the proof about the cluster needs, to trace an answer back to the peer's memory.
pub spec fn reports_faithfully(before: Host, input: Input, after: Host, output: Output) -> Bool {
  if output.event is some(:accepted(survey) | :refused(survey)) {
    if input is not :receive(_) or not records_answers(before, input, survey) { return false }
  }

  if after.phase is :rebuilding(survey) and not records_answers(before, input, survey) {
    return false
  }

  every message in output.messages {
    message.body is not :reply(:rebuilding) or before.phase is :rebuilding(_)
  }
}
