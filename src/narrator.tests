import ./protocol { Counters, Gap }

const gap = Gap { booted: 0, next: 1 }

fn sample() -> Narrator {
  var narrator = Narrator(["a", "b", "c", "d"])
  narrator.add_label(1, 1, "monday")
  narrator
}

test "a refusal names the disk, the newest counter and what each peer said" {
  survey = Survey {
    disk: 1,
    answers: [:remembers(2, gap), :silent, :rebuilding, :remembers(1, gap)],
    gap,
  }

  expect sample().describe_event(1, :refused(:peers(survey))) == """
    BOOT REFUSED: its disk was rolled back to "monday" (counter 1), but counter 2 is remembered.
        a remembers counter 2
        c was still rebuilding, and gave no evidence
        d remembers counter 1
    """
}

test "a verdict names the peers that it didn't wait for" {
  survey = Survey {
    disk: 1,
    answers: [:remembers(1, gap), :silent, :silent, :remembers(0, gap)],
    gap,
  }

  expect sample().describe_event(1, :accepted(:peers(survey))) == """
    accepted its disk: no answer is newer than "monday" (counter 1).
        a remembers counter 1
        c hadn't answered when the quorum was reached
        d remembers counter 0
    """
}

test "a boot names the peers that hold its next counter" {
  attempt = Attempt { purpose: :boot, votes: [:confirmed, :silent, :rebuilding, :confirmed] }
  expect sample().describe_event(
    1,
    :published(Counters { saved: 1, reserved: 3, gap: Gap { booted: 1, next: 3 } }, attempt),
  ) == `BOOTED from "monday" (counter 1). Its next counter, 3, was held and then confirmed by a, d.`
}

test "only a host that needs its peers has a wait to explain" {
  var member = Host(1, 4)
  expect sample().describe_wait(member) is none
  _ = member.handle(:save)
  expect sample().describe_phase(member) == `running, with "monday" (counter 1) unconfirmed`
  _ = member.handle(:restart(1, 0))
  expect sample().describe_wait(member) == """
    BOOT BLOCKED: it needs 2 answers to judge "initial" (counter 0), and has 0.
        a hasn't answered
        c hasn't answered
        d hasn't answered
    """
}

test "a peer that can't confirm is shown saying so" {
  expect sample().describe_body(:reply(:not_held)) == "I don't hold it"
  expect sample().describe_body(:reply(:rebuilding)) == "I'm still rebuilding"
}
