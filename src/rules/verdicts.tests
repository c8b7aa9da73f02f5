// Which disks a restart refuses as rolled back, and which disk and answers it goes by.
import server/scenarios
import ../main { expect_transcript }
import ../simulator { play }

test "an older copy is refused, and the newest boots once it's put back" {
  attack = "save a one; save a two; rollback a {each("initial", "one")}; restart a"
  expect play(attack).starts_with("  a: BOOT REFUSED")
  expect play("{attack}; save a three") == "  a: can't save now (boot refused).\n"
  expect play("{attack}; rollback a two; restart a").contains(`a: BOOTED from "two"`)
}

test "the last confirmed save is refused just when an answer has a newer, unconfirmed one" {
  heard_by_b = "save a one; cut a c d e; save a two; stop a; heal; rollback a one"
  expect play("{heard_by_b}; restart a").starts_with("  a: BOOT REFUSED")
  expect play("{heard_by_b}; cut a b; restart a").contains(`a: BOOTED from "one"`)
}

test "one answer judges a disk when two of three hosts were down" with scenarios {
  expect_transcript("""
    > hosts a b c
      Each host needs a quorum of its peers: 2 of 2.
    > save a monday
      a: wrote "monday" (counter 1) to its disk.
      a: SAVE CONFIRMED: "monday" (counter 1) was held and then confirmed by b, c.
    > save a tuesday
      a: wrote "tuesday" (counter 2) to its disk.
      a: SAVE CONFIRMED: "tuesday" (counter 2) was held and then confirmed by b, c.
    > rollback a monday
      a: its disk now has "monday" (counter 1).
    > stop a b
    > restart a
      a: BOOT REFUSED: its disk was rolled back to "monday" (counter 1), but counter 2 is remembered.
        b hadn't answered when the quorum was reached
        c remembers counter 2
    > restart b
      b: accepted its disk: no answer is newer than "initial" (counter 0).
        a remembers counter 0
        c hadn't answered when the quorum was reached
      b: BOOTED from "initial" (counter 0). Its next counter, 2, was held and then confirmed by a, c.
    > rollback a tuesday
      a: its disk now has "tuesday" (counter 2).
    > restart a
      a: accepted its disk: no answer is newer than "tuesday" (counter 2).
        b remembers counter 2
        c hadn't answered when the quorum was reached
      a: BOOTED from "tuesday" (counter 2). Its next counter, 4, was held and then confirmed by b, c.
    > save c wednesday
      c: wrote "wednesday" (counter 1) to its disk.
      c: SAVE CONFIRMED: "wednesday" (counter 1) was held and then confirmed by a, b.
    """)
}

test "an answer still counts after the peer that gave it has stopped" {
  expect play("cut a c d e; restart a; stop b d e; heal").starts_with("  a: accepted its disk")
}

test "a restart is judged on the copy that it loaded, even if the disk changes while it's blocked" {
  expect play("save a one; cut a b c d; restart a; rollback a initial; heal")
    .contains(`a: BOOTED from "one"`)
  expect play("save a one; rollback a initial; cut a b c d; restart a; rollback a one; heal")
    .starts_with(`  a: BOOT REFUSED: its disk was rolled back to "initial"`)
}

test "putting the right disk back doesn't help a blocked boot until the next restart"
    with scenarios {
  expect_transcript("""
    > hosts a b c
      Each host needs a quorum of its peers: 2 of 2.
    > save a monday
      a: wrote "monday" (counter 1) to its disk.
      a: SAVE CONFIRMED: "monday" (counter 1) was held and then confirmed by b, c.
    > rollback a initial
      a: its disk now has "initial" (counter 0).
    > cut a b c
    > restart a
      a: BOOT BLOCKED: it needs 1 answer to judge "initial" (counter 0), and has 0.
        b hasn't answered
        c hasn't answered
    > rollback a monday
      a: its disk now has "monday" (counter 1).
    > status
      a: boot blocked, still rebuilding its memory
      b: running at "initial" (counter 0)
      c: running at "initial" (counter 0)
    > heal
      a: BOOT REFUSED: its disk was rolled back to "initial" (counter 0), but counter 1 is remembered.
        b remembers counter 1
        c hadn't answered when the quorum was reached
    > restart a
      a: accepted its disk: no answer is newer than "monday" (counter 1).
        b remembers counter 1
        c hadn't answered when the quorum was reached
      a: BOOTED from "monday" (counter 1). Its next counter, 3, was held and then confirmed by b, c.
    """)
}
