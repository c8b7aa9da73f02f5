// Why each answer in a verdict is what that peer had in its memory when it was asked: the answer
// is noted when the request arrives, and nothing changes it in a reply or in a survey.
part of cluster

spec fn answer_of(peer: Host, asker: Int) -> Answer {
  counters = peer.memory.get(asker) else return :silent
  match peer.phase {
    :off => :silent
    :rebuilding(_) => :rebuilding
    else => :remembers(counters.saved, counters.gap)
  }
}

spec fn testimony_after(given: [Testimony], peer: Host, input: Input) -> List<Testimony> {
  if input is :receive(message) and message.body is :request(_) {
    (asker, boot) = (message.from, message.id.boot)
    given + [Testimony { peer: peer.id, asker, boot, answer: answer_of(peer, asker) }]
  } else {
    given
  }
}

spec fn is_given(given: [Testimony], testimony: Testimony) -> Bool {
  testimony.answer is :silent or given.has(testimony)
}

spec fn is_reply_attested(given: [Testimony], message: Message) -> Bool {
  :reply(reply) = message.body else return true
  answer = host.answer_after(:silent, reply, message.to)
  is_given(given, Testimony {
    peer: message.from,
    asker: message.to,
    boot: message.id.boot,
    answer,
  })
}

spec fn is_survey_attested(given: [Testimony], asker: Host, survey: Survey) -> Bool {
  every peer, answer in survey.answers {
    is_given(given, Testimony { peer, asker: asker.id, boot: asker.request.boot, answer })
  }
}

spec fn is_evidence_attested(given: [Testimony], asker: Host, evidence: Evidence) -> Bool {
  evidence is :peers(survey) and is_survey_attested(given, asker, survey)
}

spec fn is_attested(world: World, given: [Testimony]) -> Bool {
  every message in world.in_flight { is_reply_attested(given, message) }
    and every member in world.hosts {
      if member.phase is :rebuilding(survey) { is_survey_attested(given, member, survey) }
    }
}

proof fn stays_attested(before: World, step: Step, after: World, given: [Testimony]) {
  require is_consistent(before), leads_to(before, step, after), is_attested(before, given)
  require host.reports_faithfully(
    before.hosts[step.id],
    step.input,
    after.hosts[step.id],
    step.output,
  )

  spec next = testimony_after(given, before.hosts[step.id], step.input)
  claim is_attested(after, next)
  claim if step.output.event is some(:accepted(evidence) | :refused(evidence)) {
    step.input is :power_up(_, _, _) or is_evidence_attested(next, after.hosts[step.id], evidence)
  }
}
