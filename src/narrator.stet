// Puts a host's events and waits into words, using only the evidence that the host itself had.
import ./cluster { PowerUp, Shutdown }
import ./host { Answer, Attempt, Event, Evidence, Host, Survey, Vote }
import ./protocol { Body, Gap, HostId, Message, answers_needed, quorum }

part proofs/wording

pub type Narrator {
  pub readonly names: List<Text>,
  // For each host, the label of each copy by its counter.
  pub readonly labels: List<Map<Int, Text>>,
}

// The label of the copy that each machine begins with.
pub const first_label = "initial"

// What's said of a peer that a verdict didn't wait for. Despite these words, a verdict takes
// `answers_needed`, which can be fewer than a quorum.
const missed_verdict = "hadn't answered when the quorum was reached"

pub fn Narrator.new(take names: List<Text>) -> Narrator {
  var labels = Map<Int, Text>()
  labels[0] = first_label
  Narrator { labels: List.filled(names.size, labels), names }
}

pub spec fn Narrator.label(self, id: Int, counter: Int) -> Text? {
  (try @labels.get(id)).get(counter)
}

pub fn Narrator.add_label(edit self, id: HostId, counter: Int, label: Str) {
  @labels[id][counter] = label
}

pub fn Narrator.describe_copy(self, id: HostId, counter: Int) -> Text {
  claim @label(id, counter) is some(name) and result == copy_text(name, counter)

  label = @labels[id].get(counter) else panic("each copy is labeled when it's written")
  "\"{label}\" (counter {counter})"
}

pub fn Narrator.describe_event(self, id: HostId, event: Event) -> Text {
  // The words give the event's own verdict, copy and answers, each beside the peer that it's from.
  claim @label(id, event.counter()) is some(label)
    and result == explanation(@names, id, label, event)

  match event {
    :wrote(counter) => "wrote {@describe_copy(id, counter)} to its disk."
    :published(counters, attempt) => {
      state = @describe_copy(id, counters.saved)
      holders = "held and then confirmed by {@holders(attempt)}"
      match attempt.purpose {
        :save => "SAVE CONFIRMED: {state} was {holders}."
        // It's never :reserve, which leads on to :boot with no event. See `host.keeps_its_purpose`.
        :reserve | :boot =>
          "BOOTED from {state}. Its next counter, {counters.reserved}, was {holders}."
      }
    }
    :accepted(evidence) => {
      "accepted its disk: no answer is newer than {@describe_copy(id, evidence.disk())}."
        + @list_evidence(id, evidence)
    }
    :refused(evidence) => {
      state = @describe_copy(id, evidence.disk())
      if newest_above_disk(evidence) is some(counter) {
        "BOOT REFUSED: its disk was rolled back to {state}, but counter {counter} is remembered."
          + @list_evidence(id, evidence)
      } else {
        "BOOT REFUSED: its disk has {state}, which was abandoned for an older copy."
          + @list_evidence(id, evidence, is_abandoned: true)
      }
    }
  }
}

fn newest_above_disk(evidence: Evidence) -> Int? {
  claim result == if evidence.has_above(evidence.disk()) { highest_answer(evidence) } else { none }
  claim (result is not none) == evidence.has_above(evidence.disk())

  newest = match evidence {
    :peers(survey) => try survey.answers.filter_map(answer => counted(answer, survey.gap)).max()
    :safe(_, held) => held.saved
  }

  if newest > evidence.disk() { newest } else { none }
}

// A peer that hasn't heard of the latest boot has its counter from before then. If that is newer
// than the copy that booted, it was abandoned.
fn counted(answer: Answer, latest: Gap) -> Int? {
  :remembers(counter, gap) = answer else return none
  if gap.next >= latest.next or counter <= latest.booted { counter } else { none }
}

// Returns none if the host isn't waiting for its peers.
pub fn Narrator.describe_wait(self, member: Host) -> Text? {
  claim (result is none) == (member.phase is :off | :refused | :running)
  claim if member.phase is :rebuilding(survey) {
    @label(member.id, survey.disk) is some(label)
      and result is some(text)
      and text == blocked_explanation(@names, member.id, label, survey)
  }

  match member.phase {
    :rebuilding(survey) => {
      needed = answers_needed(@names.size)
      answers = survey.answers.count(answer => answer.is_evidence())
      "BOOT BLOCKED: it needs {needed.with_noun("answer", "answers")} to judge "
        + "{@describe_copy(member.id, survey.disk)}, and has {answers}."
        + @list_answers(member.id, survey, "hasn't answered")
    }
    :holding(attempt) | :checking(attempt) => {
      peers = quorum(@names.size).with_noun("peer", "peers")
      headline = match attempt.purpose {
        :save =>
          "SAVE UNCONFIRMED: it needs {peers} to hold and confirm counter {member.own().saved}."
        :reserve | :boot =>
          "BOOT BLOCKED: its disk is fresh, but it needs {peers} to reserve its next counter."
      }

      headline + @list_peers(member.id, attempt.votes.map(vote => describe_vote(vote)))
    }
    :off | :refused | :running => none
  }
}

pub fn Narrator.describe_phase(self, member: Host) -> Text {
  match member.phase {
    :off => "stopped"
    :rebuilding(_) => "boot blocked, still rebuilding its memory"
    :refused => "boot refused"
    :running => "running at {@describe_copy(member.id, member.own().saved)}"
    :holding(attempt) | :checking(attempt) => match attempt.purpose {
      :save => "running, with {@describe_copy(member.id, member.own().saved)} unconfirmed"
      :reserve | :boot => "boot blocked, still reserving its next counter"
    }
  }
}

pub fn Narrator.describe_shutdown(self, outcome: Shutdown) -> Text {
  match outcome {
    :done(givers, memory, left_out) => {
      var text = "SHUT DOWN: the safe holds the memory of {@list_names(givers)}."
      for id, name in @names {
        text.add("\n    it remembers {@describe_copy(id, memory[id].saved)} for {name}")
        if left_out[id] is some(counter) {
          text.add(", but not the unconfirmed {@describe_copy(id, counter)}")
        }
      }

      text
    }
    :too_few(count) => "SHUTDOWN REFUSED: it needs the memory of {@half()}, and has {count}."
  }
}

pub fn Narrator.describe_power_up(self, outcome: PowerUp) -> Text {
  match outcome {
    :done(takers) => "POWERED UP: the safe was emptied into {@list_names(takers)}."
    :empty => "POWER-UP REFUSED: the safe is empty."
    :too_few(count) => "POWER-UP REFUSED: it needs {@half()}, and has {count}."
  }
}

fn Narrator.half(self) -> Text { answers_needed(@names.size).with_noun("host", "hosts") }

fn Narrator.list_names(self, ids: [HostId]) -> Text { ids.map(id => @names[id]).join(", ") }

pub fn Narrator.describe_message(self, message: Message) -> Text {
  "{@names[message.from]} -> {@names[message.to]}: {@describe_body(message.body)}"
}

fn Narrator.describe_body(self, body: Body) -> Text {
  match body {
    :request(:recall) => "what do you remember?"
    // Only a boot's second publication has a gap that ends at the reserved counter.
    :request(:hold(counters)) if counters.gap.next == counters.reserved =>
      "hold counter {counters.saved}, and abandon any between it and {counters.reserved}"
    :request(:hold(counters)) => "hold counter {counters.saved}, and reserve {counters.reserved}"
    :request(:check(counters)) => "do you still hold counter {counters.saved}?"
    :reply(:remembered(answer)) => {
      counters = List.filled_by(@names.size, owner => "{@names[owner]}={answer.get(owner).saved}")
      "I remember {counters.join(" ")}"
    }
    :reply(:held(counters, boot)) => "I hold counter {counters.saved} (my boot {boot})"
    :reply(:still_held(boot)) => "I still hold it (my boot {boot})"
    :reply(:not_held) => "I don't hold it"
    :reply(:rebuilding) => "I'm still rebuilding"
  }
}

fn Narrator.holders(self, attempt: Attempt) -> Text {
  claim result == holder_names(@names, attempt.votes).join(", ")

  var names = List<Text>()
  for peer, vote in attempt.votes {
    invariant names == holder_names(@names, attempt.votes[..peer])

    if vote.is_holder() { names.push(@names[peer]) }
  }

  names.join(", ")
}

fn Narrator.list_evidence(
  self,
  id: HostId,
  evidence: Evidence,
  is_abandoned: Bool = false,
) -> Text {
  claim result == evidence_lines(@names, id, evidence, is_abandoned)

  match evidence {
    :peers(survey) => @list_answers(id, survey, missed_verdict, is_abandoned)
    :safe(disk, held) =>
      "\n    the safe " + describe_memory(held.saved, held.gap, disk, is_abandoned)
  }
}

fn Narrator.list_answers(
  self,
  id: HostId,
  survey: Survey,
  silence: Str,
  is_abandoned: Bool = false,
) -> Text {
  claim result == answer_lines(@names, id, survey, silence, is_abandoned)

  @list_peers(
    id,
    survey.answers.map(answer => describe_answer(survey, answer, silence, is_abandoned)),
  )
}

fn Narrator.list_peers(self, id: HostId, remarks: [Text]) -> Text {
  spec remark_bytes = remarks.map(remark => remark.bytes)
  claim result == peer_lines(@names, id, remark_bytes)

  var lines = ""
  for peer, name in @names {
    if peer != id { lines.add("\n    {name} {remarks[peer]}") }
  }

  lines
}

fn describe_answer(survey: Survey, answer: Answer, silence: Str, is_abandoned: Bool) -> Text {
  match answer {
    :silent => silence
    :rebuilding => "was still rebuilding, and gave no evidence"
    :remembers(counter, _) if counter > survey.disk and counted(answer, survey.gap) is none =>
      "remembers counter {counter}, which was abandoned"
    :remembers(counter, gap) => describe_memory(counter, gap, survey.disk, is_abandoned)
  }
}

// What a peer or the safe remembers. `is_abandoned` is whether the disk is refused as abandoned.
fn describe_memory(counter: Int, gap: Gap, disk: Int, is_abandoned: Bool) -> Text {
  if is_abandoned and gap.has(disk) { return "remembers that counter {disk} was abandoned" }
  "remembers counter {counter}"
}

fn describe_vote(vote: Vote) -> Text {
  match vote {
    :silent => "hasn't answered"
    :rebuilding => "was still rebuilding, and couldn't hold it"
    :holds(_) => "held it, but hasn't confirmed"
    :confirmed => "confirmed that it still holds it"
  }
}
