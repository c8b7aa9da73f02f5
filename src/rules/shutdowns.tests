// Who gives to the safe at a shutdown, and what the hosts can do while it is full.
import server/scenarios
import ../main { expect_transcript }
import ../simulator { play, play_on }

test "a cluster that was shut down comes back, and can save again" with scenarios {
  expect_transcript("""
    > hosts a b c
      Each host needs a quorum of its peers: 2 of 2.
    > save a monday
      a: wrote "monday" (counter 1) to its disk.
      a: SAVE CONFIRMED: "monday" (counter 1) was held and then confirmed by b, c.
    > shutdown
      SHUT DOWN: the safe holds the memory of a, b, c.
        it remembers "monday" (counter 1) for a
        it remembers "initial" (counter 0) for b
        it remembers "initial" (counter 0) for c
    > status
      a: stopped
      b: stopped
      c: stopped
      The safe is full.
    > powerup
      POWERED UP: the safe was emptied into a, b, c.
      a: accepted its disk: no answer is newer than "monday" (counter 1).
        the safe remembers counter 1
      b: accepted its disk: no answer is newer than "initial" (counter 0).
        the safe remembers counter 0
      c: accepted its disk: no answer is newer than "initial" (counter 0).
        the safe remembers counter 0
      a: BOOTED from "monday" (counter 1). Its next counter, 3, was held and then confirmed by b, c.
      b: BOOTED from "initial" (counter 0). Its next counter, 2, was held and then confirmed by a, c.
      c: BOOTED from "initial" (counter 0). Its next counter, 2, was held and then confirmed by a, b.
    > save a tuesday
      a: wrote "tuesday" (counter 3) to its disk.
      a: SAVE CONFIRMED: "tuesday" (counter 3) was held and then confirmed by b, c.
    > status
      a: running at "tuesday" (counter 3)
      b: running at "initial" (counter 0)
      c: running at "initial" (counter 0)
    """)
}

test "a shutdown needs the memory of half of the hosts, and otherwise changes nothing" {
  expect play("stop a b c; shutdown").starts_with("  SHUT DOWN: the safe holds the memory of d, e.")
  expect play("stop a b c d; shutdown")
    == "  SHUTDOWN REFUSED: it needs the memory of 2 hosts, and has 1.\n"
  expect play("stop a b c d; shutdown; status") == play("stop a b c d; status")
  expect play_on("a b c", "shutdown; shutdown")
    == "  SHUTDOWN REFUSED: it needs the memory of 1 host, and has 0.\n"
  expect play("shutdown; shutdown; status").ends_with("  The safe is full.\n")
}

test "a shutdown takes the memory of a refused or saving host, but not a stopped or rebuilding one" {
  refused = "save a one; rollback a initial; restart a"
  expect play("{refused}; stop b; cut c a d e; restart c; cut d a e; save d x; shutdown").lines()
    == [
      "  SHUT DOWN: the safe holds the memory of a, d, e.",
      `    it remembers "one" (counter 1) for a`,
      `    it remembers "initial" (counter 0) for b`,
      `    it remembers "initial" (counter 0) for c`,
      `    it remembers "initial" (counter 0) for d, but not the unconfirmed "x" (counter 1)`,
      `    it remembers "initial" (counter 0) for e`,
    ]
}

test "a refused host gives its memory, and a rebuilding one goes on after the power-up"
    with scenarios {
  expect_transcript("""
    > hosts a b c d
      Each host needs a quorum of its peers: 2 of 3.
    > save b one
      b: wrote "one" (counter 1) to its disk.
      b: SAVE CONFIRMED: "one" (counter 1) was held and then confirmed by a, c.
    > rollback b initial
      b: its disk now has "initial" (counter 0).
    > restart b
      b: BOOT REFUSED: its disk was rolled back to "initial" (counter 0), but counter 1 is remembered.
        a remembers counter 1
        c remembers counter 1
        d hadn't answered when the quorum was reached
    > cut d a b c
    > restart d
      d: BOOT BLOCKED: it needs 2 answers to judge "initial" (counter 0), and has 0.
        a hasn't answered
        b hasn't answered
        c hasn't answered
    > cut c a b
    > shutdown
      SHUT DOWN: the safe holds the memory of a, b, c.
        it remembers "initial" (counter 0) for a
        it remembers "one" (counter 1) for b
        it remembers "initial" (counter 0) for c
        it remembers "initial" (counter 0) for d
    > heal
    > restart d
      d: BOOT BLOCKED: it needs 2 answers to judge "initial" (counter 0), and has 0.
        a hasn't answered
        b hasn't answered
        c hasn't answered
    > rollback b one
      b: its disk now has "one" (counter 1).
    > powerup a b c
      POWERED UP: the safe was emptied into a, b, c.
      a: accepted its disk: no answer is newer than "initial" (counter 0).
        the safe remembers counter 0
      b: accepted its disk: no answer is newer than "one" (counter 1).
        the safe remembers counter 1
      c: accepted its disk: no answer is newer than "initial" (counter 0).
        the safe remembers counter 0
      a: BOOTED from "initial" (counter 0). Its next counter, 2, was held and then confirmed by b, c.
      b: BOOTED from "one" (counter 1). Its next counter, 3, was held and then confirmed by a, c.
      c: BOOTED from "initial" (counter 0). Its next counter, 2, was held and then confirmed by a, b.
      d: accepted its disk: no answer is newer than "initial" (counter 0).
        a remembers counter 0
        b remembers counter 0
        c hadn't answered when the quorum was reached
      d: BOOTED from "initial" (counter 0). Its next counter, 2, was held and then confirmed by a, b.
    > status
      a: running at "initial" (counter 0)
      b: running at "one" (counter 1)
      c: running at "initial" (counter 0)
      d: running at "initial" (counter 0)
    """)
}

test "a shutdown stops every host, and leaves the network as it is" {
  waiting = "pause; cut a b; restart a; shutdown"
  expect play_on("a b", "{waiting}; status").lines() == [
    "  a: stopped",
    "  b: stopped",
    "  The safe is full.",
    "  a -> b: what do you remember? [waiting]",
  ]
  expect play_on("a b", "{waiting}; deliver a b").contains("[link is cut]")
}

test "a restart doesn't read the safe, or count an answer from before the shutdown" {
  expect play_on("a b", "pause; restart a; deliver a b; shutdown; restart a b; resume; status")
      .lines()
    == [
      "  a: boot blocked, still rebuilding its memory",
      "  b: boot blocked, still rebuilding its memory",
      "  The safe is full.",
    ]
}
