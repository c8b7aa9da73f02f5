// A boot abandons every newer copy. Such a copy never boots, and doesn't count against another.
import server/scenarios
import ../main { expect_transcript }
import ../simulator { play, play_on }

// Only b heard of "two", and the machine has since booted from "one".
const abandoned_two =
  "save a one; cut a c d e; save a two; stop a; heal; rollback a one; cut a b; restart a; heal"

test "a copy that has booted boots again, and the one that it abandoned doesn't" {
  expect play("{abandoned_two}; restart a").contains(`a: BOOTED from "one"`)
  expect play("{abandoned_two}; restart a; rollback a two; restart a")
    .starts_with("  a: BOOT REFUSED")
  expect play("{abandoned_two}; save a three; restart a").contains(`a: BOOTED from "three"`)
}

test "a copy that has booted boots again, though a peer remembers an abandoned one" with scenarios {
  expect_transcript("""
    > hosts a b c d
      Each host needs a quorum of its peers: 2 of 3.
    > cut a c d
    > save a x
      a: wrote "x" (counter 1) to its disk.
      a: SAVE UNCONFIRMED: it needs 2 peers to hold and confirm counter 1.
        b held it, but hasn't confirmed
        c hasn't answered
        d hasn't answered
    > stop a
    > heal
    > cut a b
    > rollback a initial
      a: its disk now has "initial" (counter 0).
    > restart a
      a: accepted its disk: no answer is newer than "initial" (counter 0).
        b hadn't answered when the quorum was reached
        c remembers counter 0
        d remembers counter 0
      a: BOOTED from "initial" (counter 0). Its next counter, 2, was held and then confirmed by c, d.
    > heal
    > restart a
      a: accepted its disk: no answer is newer than "initial" (counter 0).
        b remembers counter 1, which was abandoned
        c remembers counter 0
        d hadn't answered when the quorum was reached
      a: BOOTED from "initial" (counter 0). Its next counter, 3, was held and then confirmed by b, c.
    """)
}

test "an abandoned copy is refused as such, until a newer save counts against it" with scenarios {
  expect_transcript("""
    > hosts a b c d
      Each host needs a quorum of its peers: 2 of 3.
    > cut a c d
    > save a x
      a: wrote "x" (counter 1) to its disk.
      a: SAVE UNCONFIRMED: it needs 2 peers to hold and confirm counter 1.
        b held it, but hasn't confirmed
        c hasn't answered
        d hasn't answered
    > stop a
    > heal
    > cut a b
    > rollback a initial
      a: its disk now has "initial" (counter 0).
    > restart a
      a: accepted its disk: no answer is newer than "initial" (counter 0).
        b hadn't answered when the quorum was reached
        c remembers counter 0
        d remembers counter 0
      a: BOOTED from "initial" (counter 0). Its next counter, 2, was held and then confirmed by c, d.
    > rollback a x
      a: its disk now has "x" (counter 1).
    > restart a
      a: BOOT REFUSED: its disk has "x" (counter 1), which was abandoned for an older copy.
        b hadn't answered when the quorum was reached
        c remembers that counter 1 was abandoned
        d remembers that counter 1 was abandoned
    > rollback a initial
      a: its disk now has "initial" (counter 0).
    > restart a
      a: accepted its disk: no answer is newer than "initial" (counter 0).
        b hadn't answered when the quorum was reached
        c remembers counter 0
        d remembers counter 0
      a: BOOTED from "initial" (counter 0). Its next counter, 3, was held and then confirmed by c, d.
    > save a monday
      a: wrote "monday" (counter 3) to its disk.
      a: SAVE CONFIRMED: "monday" (counter 3) was held and then confirmed by c, d.
    > rollback a x
      a: its disk now has "x" (counter 1).
    > restart a
      a: BOOT REFUSED: its disk was rolled back to "x" (counter 1), but counter 3 is remembered.
        b hadn't answered when the quorum was reached
        c remembers counter 3
        d remembers counter 3
    """)
}

test "a boot abandons a copy that no peer heard of, but not one that's written later"
    with scenarios {
  expect_transcript("""
    > hosts a b c d
      Each host needs a quorum of its peers: 2 of 3.
    > cut a b c d
    > save a x
      a: wrote "x" (counter 1) to its disk.
      a: SAVE UNCONFIRMED: it needs 2 peers to hold and confirm counter 1.
        b hasn't answered
        c hasn't answered
        d hasn't answered
    > stop a
    > heal
    > rollback a initial
      a: its disk now has "initial" (counter 0).
    > restart a
      a: accepted its disk: no answer is newer than "initial" (counter 0).
        b remembers counter 0
        c remembers counter 0
        d hadn't answered when the quorum was reached
      a: BOOTED from "initial" (counter 0). Its next counter, 2, was held and then confirmed by b, c.
    > cut a b c d
    > save a y
      a: wrote "y" (counter 2) to its disk.
      a: SAVE UNCONFIRMED: it needs 2 peers to hold and confirm counter 2.
        b hasn't answered
        c hasn't answered
        d hasn't answered
    > stop a
    > heal
    > rollback a x
      a: its disk now has "x" (counter 1).
    > restart a
      a: BOOT REFUSED: its disk has "x" (counter 1), which was abandoned for an older copy.
        b remembers that counter 1 was abandoned
        c remembers that counter 1 was abandoned
        d hadn't answered when the quorum was reached
    > rollback a y
      a: its disk now has "y" (counter 2).
    > restart a
      a: accepted its disk: no answer is newer than "y" (counter 2).
        b remembers counter 0
        c remembers counter 0
        d hadn't answered when the quorum was reached
      a: BOOTED from "y" (counter 2). Its next counter, 3, was held and then confirmed by b, c.
    """)
}

test "a verdict or a blocked boot says which higher counters it disregards" {
  expect play("{abandoned_two}; rollback a initial; restart a").lines()[..3] == [
    `  a: BOOT REFUSED: its disk was rolled back to "initial" (counter 0), but counter 1 is remembered.`,
    "    b remembers counter 2, which was abandoned",
    "    c remembers counter 1",
  ]
  expect play("{abandoned_two}; rollback a two; restart a").lines()[1..3]
    == ["    b remembers counter 2", "    c remembers that counter 2 was abandoned"]

  booted = "cut a c d e f g; save a x; stop a; heal; cut a b; rollback a initial; restart a; heal"
  expect play_on("a b c d e f g", "{booted}; cut a d e f g; restart a").lines()[..3] == [
    `  a: BOOT BLOCKED: it needs 3 answers to judge "initial" (counter 0), and has 2.`,
    "    b remembers counter 1, which was abandoned",
    "    c remembers counter 0",
  ]
}

test "restarts that were cut short can't outrank a boot that never heard of them" {
  // Each is accepted, and leaves a higher reservation with b alone.
  cut_short = "restart a; deliver a b; deliver b a; deliver a c; deliver c a; deliver a b; stop a; cut a b c d; resume; heal; pause"
  hidden = "cut a b c d; save a x; stop a; heal; pause; {cut_short}; {cut_short}; {cut_short}"
  booted = "{hidden}; resume; cut a b; rollback a initial; restart a; heal"
  expect play_on("a b c d", "{booted}; restart a").contains(`a: BOOTED from "initial"`)
}

test "restarting a host's peers doesn't bring its abandoned save back" {
  spread = "{abandoned_two}; restart c; restart d; restart e; restart b"
  booted = "{spread}; cut a {each("b", "c", "d", "e")}; restart a"
  expect play(booted).contains(`a: BOOTED from "one"`)
  expect play("{booted}; save a three").contains("a: SAVE CONFIRMED")
  expect play("{booted}; rollback a two; restart a").starts_with("  a: BOOT REFUSED")
}

test "copies that different boots abandoned all stay abandoned" {
  undo = "stop a; heal; rollback a initial; restart a"
  abandoned = "cut a b c d e; save a one; {undo}; cut a b c d e; save a two; {undo}"
  refused = "{abandoned}; rollback a {each("one", "two")}; restart a"
  expect play(refused).lines()[0].ends_with("which was abandoned for an older copy.")
  expect play("{refused}; rollback a initial; restart a").contains(`a: BOOTED from "initial"`)
}

test "the safe disregards a counter that a boot abandoned" {
  expect play("{abandoned_two}; shutdown").lines()[1] == `    it remembers "one" (counter 1) for a`
}

test "the safe knows of an abandoned copy" with scenarios {
  expect_transcript("""
    > hosts a b c d
      Each host needs a quorum of its peers: 2 of 3.
    > cut a c d
    > save a x
      a: wrote "x" (counter 1) to its disk.
      a: SAVE UNCONFIRMED: it needs 2 peers to hold and confirm counter 1.
        b held it, but hasn't confirmed
        c hasn't answered
        d hasn't answered
    > stop a
    > heal
    > cut a b
    > rollback a initial
      a: its disk now has "initial" (counter 0).
    > restart a
      a: accepted its disk: no answer is newer than "initial" (counter 0).
        b hadn't answered when the quorum was reached
        c remembers counter 0
        d remembers counter 0
      a: BOOTED from "initial" (counter 0). Its next counter, 2, was held and then confirmed by c, d.
    > stop a
    > shutdown
      SHUT DOWN: the safe holds the memory of b, c, d.
        it remembers "initial" (counter 0) for a
        it remembers "initial" (counter 0) for b
        it remembers "initial" (counter 0) for c
        it remembers "initial" (counter 0) for d
    > heal
    > rollback a x
      a: its disk now has "x" (counter 1).
    > powerup
      POWERED UP: the safe was emptied into a, b, c, d.
      a: BOOT REFUSED: its disk has "x" (counter 1), which was abandoned for an older copy.
        the safe remembers that counter 1 was abandoned
      b: accepted its disk: no answer is newer than "initial" (counter 0).
        the safe remembers counter 0
      c: accepted its disk: no answer is newer than "initial" (counter 0).
        the safe remembers counter 0
      d: accepted its disk: no answer is newer than "initial" (counter 0).
        the safe remembers counter 0
      b: BOOTED from "initial" (counter 0). Its next counter, 2, was held and then confirmed by a, c.
      c: BOOTED from "initial" (counter 0). Its next counter, 2, was held and then confirmed by a, b.
      d: BOOTED from "initial" (counter 0). Its next counter, 2, was held and then confirmed by a, b.
    """)
}
