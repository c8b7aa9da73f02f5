// A shutdown leaves out a copy that's waiting to boot, unless an answer or another giver had it.
import server/scenarios
import ../main { expect_transcript }
import ../simulator { play, play_on }

test "a shutdown leaves out a copy that a restart accepted, if no giver remembers it"
    with scenarios {
  expect_transcript("""
    > hosts a b c
      Each host needs a quorum of its peers: 2 of 2.
    > save a monday
      a: wrote "monday" (counter 1) to its disk.
      a: SAVE CONFIRMED: "monday" (counter 1) was held and then confirmed by b, c.
    > cut a b c
    > save a tuesday
      a: wrote "tuesday" (counter 2) to its disk.
      a: SAVE UNCONFIRMED: it needs 2 peers to hold and confirm counter 2.
        b hasn't answered
        c hasn't answered
    > stop a
    > heal
    > cut a c
    > restart a
      a: accepted its disk: no answer is newer than "tuesday" (counter 2).
        b remembers counter 1
        c hadn't answered when the quorum was reached
      a: BOOT BLOCKED: its disk is fresh, but it needs 2 peers to reserve its next counter.
        b held it, but hasn't confirmed
        c hasn't answered
    > stop b
      a: BOOT BLOCKED: its disk is fresh, but it needs 2 peers to reserve its next counter.
        b hasn't answered
        c hasn't answered
    > shutdown
      SHUT DOWN: the safe holds the memory of a, c.
        it remembers "monday" (counter 1) for a, but not the unconfirmed "tuesday" (counter 2)
        it remembers "initial" (counter 0) for b
        it remembers "initial" (counter 0) for c
    > heal
    > rollback a monday
      a: its disk now has "monday" (counter 1).
    > powerup
      POWERED UP: the safe was emptied into a, b, c.
      a: accepted its disk: no answer is newer than "monday" (counter 1).
        the safe remembers counter 1
      b: accepted its disk: no answer is newer than "initial" (counter 0).
        the safe remembers counter 0
      c: accepted its disk: no answer is newer than "initial" (counter 0).
        the safe remembers counter 0
      a: BOOTED from "monday" (counter 1). Its next counter, 3, was held and then confirmed by b, c.
      b: BOOTED from "initial" (counter 0). Its next counter, 2, was held and then confirmed by a, c.
      c: BOOTED from "initial" (counter 0). Its next counter, 2, was held and then confirmed by a, b.
    """)
}

test "the safe remembers an accepted copy that another giver has heard of" with scenarios {
  expect_transcript("""
    > hosts a b c
      Each host needs a quorum of its peers: 2 of 2.
    > save a monday
      a: wrote "monday" (counter 1) to its disk.
      a: SAVE CONFIRMED: "monday" (counter 1) was held and then confirmed by b, c.
    > cut a b c
    > save a tuesday
      a: wrote "tuesday" (counter 2) to its disk.
      a: SAVE UNCONFIRMED: it needs 2 peers to hold and confirm counter 2.
        b hasn't answered
        c hasn't answered
    > stop a
    > heal
    > cut a c
    > restart a
      a: accepted its disk: no answer is newer than "tuesday" (counter 2).
        b remembers counter 1
        c hadn't answered when the quorum was reached
      a: BOOT BLOCKED: its disk is fresh, but it needs 2 peers to reserve its next counter.
        b held it, but hasn't confirmed
        c hasn't answered
    > shutdown
      SHUT DOWN: the safe holds the memory of a, b, c.
        it remembers "tuesday" (counter 2) for a
        it remembers "initial" (counter 0) for b
        it remembers "initial" (counter 0) for c
    > heal
    > rollback a monday
      a: its disk now has "monday" (counter 1).
    > powerup
      POWERED UP: the safe was emptied into a, b, c.
      a: BOOT REFUSED: its disk was rolled back to "monday" (counter 1), but counter 2 is remembered.
        the safe remembers counter 2
      b: accepted its disk: no answer is newer than "initial" (counter 0).
        the safe remembers counter 0
      c: accepted its disk: no answer is newer than "initial" (counter 0).
        the safe remembers counter 0
      b: BOOTED from "initial" (counter 0). Its next counter, 2, was held and then confirmed by a, c.
      c: BOOTED from "initial" (counter 0). Its next counter, 2, was held and then confirmed by a, b.
    """)
}

test "a host gives the safe an accepted copy that an answer remembered" with scenarios {
  expect_transcript("""
    > hosts a b c
      Each host needs a quorum of its peers: 2 of 2.
    > save a monday
      a: wrote "monday" (counter 1) to its disk.
      a: SAVE CONFIRMED: "monday" (counter 1) was held and then confirmed by b, c.
    > save a tuesday
      a: wrote "tuesday" (counter 2) to its disk.
      a: SAVE CONFIRMED: "tuesday" (counter 2) was held and then confirmed by b, c.
    > stop c
    > restart a
      a: accepted its disk: no answer is newer than "tuesday" (counter 2).
        b remembers counter 2
        c hadn't answered when the quorum was reached
      a: BOOT BLOCKED: its disk is fresh, but it needs 2 peers to reserve its next counter.
        b held it, but hasn't confirmed
        c hasn't answered
    > stop b
      a: BOOT BLOCKED: its disk is fresh, but it needs 2 peers to reserve its next counter.
        b hasn't answered
        c hasn't answered
    > shutdown
      SHUT DOWN: the safe holds the memory of a.
        it remembers "tuesday" (counter 2) for a
        it remembers "initial" (counter 0) for b
        it remembers "initial" (counter 0) for c
    > rollback a monday
      a: its disk now has "monday" (counter 1).
    > powerup
      POWERED UP: the safe was emptied into a, b, c.
      a: BOOT REFUSED: its disk was rolled back to "monday" (counter 1), but counter 2 is remembered.
        the safe remembers counter 2
      b: accepted its disk: no answer is newer than "initial" (counter 0).
        the safe remembers counter 0
      c: accepted its disk: no answer is newer than "initial" (counter 0).
        the safe remembers counter 0
      b: BOOTED from "initial" (counter 0). Its next counter, 2, was held and then confirmed by a, c.
      c: BOOTED from "initial" (counter 0). Its next counter, 2, was held and then confirmed by a, b.
    """)
}

test "a copy that's waiting to boot only reaches the safe through a peer" {
  accepted = "cut a b c d e; save a one; stop a; heal; cut a d e; restart a"
  expect play("{accepted}; shutdown").lines()[1] == `    it remembers "one" (counter 1) for a`

  unheard = "cut a b; save a one; stop a; heal; pause; restart a; deliver a b; deliver b a"
  expect play_on("a b", "{unheard}; shutdown").lines()[1]
    == `    it remembers "initial" (counter 0) for a, but not the unconfirmed "one" (counter 1)`
}

test "a host gives the copy that it accepted once a quorum has confirmed its next counter" {
  round = "deliver a b; deliver b a"
  held = "cut a b; save a one; stop a; heal; pause; restart a; {round}; {round}"
  expect play_on("a b", "{held}; stop b; shutdown").lines()[1]
    == `    it remembers "initial" (counter 0) for a, but not the unconfirmed "one" (counter 1)`
  expect play_on("a b", "{held}; {round}; stop b; shutdown").lines()[1]
    == `    it remembers "one" (counter 1) for a`
}

test "an accepted copy is left out if one giver remembers it, but another that it was abandoned" {
  round = "deliver a b; deliver b a; deliver a c; deliver c a"
  hidden = "cut a b c; save a one; stop a; heal; rollback a initial; pause"
  cut_short =
    "{hidden}; restart a; {round}; {round}; {round}; deliver a c; stop a; cut a b c; resume"
  accepted = "{cut_short}; heal; cut a c; rollback a one; restart a"
  expect play_on("a b c", accepted).starts_with("  a: accepted its disk")
  expect play_on("a b c", "{accepted}; shutdown").lines()[1]
    == `    it remembers "initial" (counter 0) for a, but not the unconfirmed "one" (counter 1)`
  expect play_on("a b c", "{accepted}; shutdown; heal; rollback a initial; powerup")
    .contains(`a: BOOTED from "initial"`)
}

test "a second shutdown still leaves out a copy that's waiting to boot" with scenarios {
  expect_transcript("""
    > hosts a b c
      Each host needs a quorum of its peers: 2 of 2.
    > save a monday
      a: wrote "monday" (counter 1) to its disk.
      a: SAVE CONFIRMED: "monday" (counter 1) was held and then confirmed by b, c.
    > cut a b c
    > save a tuesday
      a: wrote "tuesday" (counter 2) to its disk.
      a: SAVE UNCONFIRMED: it needs 2 peers to hold and confirm counter 2.
        b hasn't answered
        c hasn't answered
    > shutdown
      SHUT DOWN: the safe holds the memory of a, b, c.
        it remembers "monday" (counter 1) for a, but not the unconfirmed "tuesday" (counter 2)
        it remembers "initial" (counter 0) for b
        it remembers "initial" (counter 0) for c
    > powerup
      POWERED UP: the safe was emptied into a, b, c.
      a: accepted its disk: no answer is newer than "tuesday" (counter 2).
        the safe remembers counter 1
      b: accepted its disk: no answer is newer than "initial" (counter 0).
        the safe remembers counter 0
      c: accepted its disk: no answer is newer than "initial" (counter 0).
        the safe remembers counter 0
      a: BOOT BLOCKED: its disk is fresh, but it needs 2 peers to reserve its next counter.
        b hasn't answered
        c hasn't answered
      b: BOOT BLOCKED: its disk is fresh, but it needs 2 peers to reserve its next counter.
        a hasn't answered
        c held it, but hasn't confirmed
      c: BOOT BLOCKED: its disk is fresh, but it needs 2 peers to reserve its next counter.
        a hasn't answered
        b held it, but hasn't confirmed
    > shutdown
      SHUT DOWN: the safe holds the memory of a, b, c.
        it remembers "monday" (counter 1) for a, but not the unconfirmed "tuesday" (counter 2)
        it remembers "initial" (counter 0) for b
        it remembers "initial" (counter 0) for c
    > heal
    > rollback a monday
      a: its disk now has "monday" (counter 1).
    > powerup
      POWERED UP: the safe was emptied into a, b, c.
      a: accepted its disk: no answer is newer than "monday" (counter 1).
        the safe remembers counter 1
      b: accepted its disk: no answer is newer than "initial" (counter 0).
        the safe remembers counter 0
      c: accepted its disk: no answer is newer than "initial" (counter 0).
        the safe remembers counter 0
      a: BOOTED from "monday" (counter 1). Its next counter, 3, was held and then confirmed by b, c.
      b: BOOTED from "initial" (counter 0). Its next counter, 3, was held and then confirmed by a, c.
      c: BOOTED from "initial" (counter 0). Its next counter, 3, was held and then confirmed by a, b.
    > rollback a tuesday
      a: its disk now has "tuesday" (counter 2).
    > restart a
      a: BOOT REFUSED: its disk has "tuesday" (counter 2), which was abandoned for an older copy.
        b remembers that counter 2 was abandoned
        c hadn't answered when the quorum was reached
    """)
}

test "a copy that two shutdowns left out boots if it's still on the disk" with scenarios {
  expect_transcript("""
    > hosts a b c
      Each host needs a quorum of its peers: 2 of 2.
    > save a monday
      a: wrote "monday" (counter 1) to its disk.
      a: SAVE CONFIRMED: "monday" (counter 1) was held and then confirmed by b, c.
    > restart a
      a: accepted its disk: no answer is newer than "monday" (counter 1).
        b remembers counter 1
        c hadn't answered when the quorum was reached
      a: BOOTED from "monday" (counter 1). Its next counter, 3, was held and then confirmed by b, c.
    > cut a b c
    > save a tuesday
      a: wrote "tuesday" (counter 3) to its disk.
      a: SAVE UNCONFIRMED: it needs 2 peers to hold and confirm counter 3.
        b hasn't answered
        c hasn't answered
    > shutdown
      SHUT DOWN: the safe holds the memory of a, b, c.
        it remembers "monday" (counter 1) for a, but not the unconfirmed "tuesday" (counter 3)
        it remembers "initial" (counter 0) for b
        it remembers "initial" (counter 0) for c
    > powerup a
      POWERED UP: the safe was emptied into a.
      a: accepted its disk: no answer is newer than "tuesday" (counter 3).
        the safe remembers counter 1
      a: BOOT BLOCKED: its disk is fresh, but it needs 2 peers to reserve its next counter.
        b hasn't answered
        c hasn't answered
    > shutdown
      SHUT DOWN: the safe holds the memory of a.
        it remembers "monday" (counter 1) for a, but not the unconfirmed "tuesday" (counter 3)
        it remembers "initial" (counter 0) for b
        it remembers "initial" (counter 0) for c
    > heal
    > powerup
      POWERED UP: the safe was emptied into a, b, c.
      a: accepted its disk: no answer is newer than "tuesday" (counter 3).
        the safe remembers counter 1
      b: accepted its disk: no answer is newer than "initial" (counter 0).
        the safe remembers counter 0
      c: accepted its disk: no answer is newer than "initial" (counter 0).
        the safe remembers counter 0
      a: BOOTED from "tuesday" (counter 3). Its next counter, 4, was held and then confirmed by b, c.
      b: BOOTED from "initial" (counter 0). Its next counter, 2, was held and then confirmed by a, c.
      c: BOOTED from "initial" (counter 0). Its next counter, 2, was held and then confirmed by a, b.
    > rollback a monday
      a: its disk now has "monday" (counter 1).
    > restart a
      a: BOOT REFUSED: its disk was rolled back to "monday" (counter 1), but counter 3 is remembered.
        b remembers counter 3
        c hadn't answered when the quorum was reached
    """)
}
