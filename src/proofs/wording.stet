// What an explanation has to say, given the label of its copy. This shares no code with the
// narrator, so a change of wording is made in both places.
part of narrator

pub spec fn explanation(names: [Text], id: Int, label: Text, event: Event) -> [u8] {
  state = copy_text(label, event.counter())
  match event {
    :wrote(_) => "wrote " + state + " to its disk."
    :published(counters, attempt) => {
      holders = "held and then confirmed by " + holder_names(names, attempt.votes).join(", ") + "."
      match attempt.purpose {
        :save => "SAVE CONFIRMED: " + state + " was " + holders
        :reserve | :boot =>
          "BOOTED from " + state + ". Its next counter, {counters.reserved}, was " + holders
      }
    }
    :accepted(evidence) => "accepted its disk: no answer is newer than "
      + state
      + "."
      + evidence_lines(names, id, evidence, false)
    :refused(evidence) if evidence.has_above(evidence.disk()) =>
      "BOOT REFUSED: its disk was rolled back to "
        + state
        + ", but counter {highest_answer(evidence) else 0} is remembered."
        + evidence_lines(names, id, evidence, false)
    :refused(evidence) => "BOOT REFUSED: its disk has "
      + state
      + ", which was abandoned for an older copy."
      + evidence_lines(names, id, evidence, true)
  }
}

pub spec fn blocked_explanation(names: [Text], id: Int, label: Text, survey: Survey) -> [u8] {
  needed = names.size / 2
  "BOOT BLOCKED: it needs "
    + decimal_with_commas(needed)
    + (if needed == 1 { " answer" } else { " answers" })
    + " to judge "
    + copy_text(label, survey.disk)
    + ", and has {survey.answers.count(answer => answer is :remembers(_, _))}."
    + answer_lines(names, id, survey, "hasn't answered", false)
}

pub spec fn copy_text(label: Text, counter: Int) -> [u8] { "\"{label}\" (counter {counter})" }

// The highest counter that counts.
pub spec fn highest_answer(evidence: Evidence) -> Int? {
  highest = try evidence.answers().first_where(answer => {
    answer.counted(evidence.gap()) is some(counter) and not evidence.has_above(counter)
  })

  highest.counted(evidence.gap())
}

pub spec fn holder_names(names: [Text], votes: [Vote]) -> [Text] {
  vote = votes.last() else return []
  earlier = holder_names(names, votes[..votes.size - 1])
  if vote is :holds(_) | :confirmed and names.get(votes.size - 1) is some(name) {
    earlier + [name]
  } else {
    earlier
  }
}

pub spec fn evidence_lines(names: [Text], id: Int, evidence: Evidence, is_abandoned: Bool) -> [u8] {
  match evidence {
    :peers(survey) =>
      answer_lines(names, id, survey, "hadn't answered when the quorum was reached", is_abandoned)
    :safe(disk, held) if is_abandoned and held.gap.booted < disk < held.gap.next =>
      "\n    the safe remembers that counter {disk} was abandoned"
    :safe(_, held) => "\n    the safe remembers counter {held.saved}"
  }
}

pub spec fn answer_lines(
  names: [Text],
  id: Int,
  survey: Survey,
  silence: [u8],
  is_abandoned: Bool,
) -> [u8] {
  peer_lines(
    names,
    id,
    survey.answers.map(answer => answer_text(survey, answer, silence, is_abandoned)),
  )
}

pub spec fn answer_text(survey: Survey, answer: Answer, silence: [u8], is_abandoned: Bool) -> [u8] {
  match answer {
    :silent => silence
    :rebuilding => "was still rebuilding, and gave no evidence"
    :remembers(counter, gap) => {
      if counter > survey.disk and answer.counted(survey.gap) is none {
        "remembers counter {counter}, which was abandoned"
      } else if is_abandoned and gap.booted < survey.disk < gap.next {
        "remembers that counter {survey.disk} was abandoned"
      } else {
        "remembers counter {counter}"
      }
    }
  }
}

// Each peer has one line, with its own name and its own remark.
pub spec fn peer_lines(names: [Text], id: Int, remarks: [[u8]]) -> [u8] {
  name = names.last() else return []
  peer = names.size - 1
  earlier = peer_lines(names[..peer], id, remarks)
  if peer != id and remarks.get(peer) is some(remark) {
    earlier + "\n    {name} " + remark
  } else {
    earlier
  }
}
