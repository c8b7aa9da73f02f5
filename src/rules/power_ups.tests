// A power-up judges disks by the safe, and each filling of the safe serves only one.
import server/scenarios
import ../main { expect_transcript }
import ../simulator { play, play_on }

test "a rollback while the cluster is shut down is refused" with scenarios {
  expect_transcript("""
    > hosts a b c
      Each host needs a quorum of its peers: 2 of 2.
    > save a monday
      a: wrote "monday" (counter 1) to its disk.
      a: SAVE CONFIRMED: "monday" (counter 1) was held and then confirmed by b, c.
    > save a tuesday
      a: wrote "tuesday" (counter 2) to its disk.
      a: SAVE CONFIRMED: "tuesday" (counter 2) was held and then confirmed by b, c.
    > shutdown
      SHUT DOWN: the safe holds the memory of a, b, c.
        it remembers "tuesday" (counter 2) for a
        it remembers "initial" (counter 0) for b
        it remembers "initial" (counter 0) for c
    > rollback a monday
      a: its disk now has "monday" (counter 1).
    > powerup
      POWERED UP: the safe was emptied into a, b, c.
      a: BOOT REFUSED: its disk was rolled back to "monday" (counter 1), but counter 2 is remembered.
        the safe remembers counter 2
      b: accepted its disk: no answer is newer than "initial" (counter 0).
        the safe remembers counter 0
      c: accepted its disk: no answer is newer than "initial" (counter 0).
        the safe remembers counter 0
      b: BOOTED from "initial" (counter 0). Its next counter, 2, was held and then confirmed by a, c.
      c: BOOTED from "initial" (counter 0). Its next counter, 2, was held and then confirmed by a, b.
    > rollback a tuesday
      a: its disk now has "tuesday" (counter 2).
    > restart a
      a: accepted its disk: no answer is newer than "tuesday" (counter 2).
        b remembers counter 2
        c hadn't answered when the quorum was reached
      a: BOOTED from "tuesday" (counter 2). Its next counter, 4, was held and then confirmed by b, c.
    """)
}

test "half of the hosts power up, and the rest rebuild from them" with scenarios {
  expect_transcript("""
    > hosts a b c d e
      Each host needs a quorum of its peers: 3 of 4.
    > save e friday
      e: wrote "friday" (counter 1) to its disk.
      e: SAVE CONFIRMED: "friday" (counter 1) was held and then confirmed by a, b, c.
    > stop e
    > shutdown
      SHUT DOWN: the safe holds the memory of a, b, c, d.
        it remembers "initial" (counter 0) for a
        it remembers "initial" (counter 0) for b
        it remembers "initial" (counter 0) for c
        it remembers "initial" (counter 0) for d
        it remembers "friday" (counter 1) for e
    > shutdown
      SHUTDOWN REFUSED: it needs the memory of 2 hosts, and has 0.
    > powerup b b
      POWER-UP REFUSED: it needs 2 hosts, and has 1.
    > powerup b a
      POWERED UP: the safe was emptied into a, b.
      a: accepted its disk: no answer is newer than "initial" (counter 0).
        the safe remembers counter 0
      b: accepted its disk: no answer is newer than "initial" (counter 0).
        the safe remembers counter 0
      a: BOOT BLOCKED: its disk is fresh, but it needs 3 peers to reserve its next counter.
        b held it, but hasn't confirmed
        c hasn't answered
        d hasn't answered
        e hasn't answered
      b: BOOT BLOCKED: its disk is fresh, but it needs 3 peers to reserve its next counter.
        a held it, but hasn't confirmed
        c hasn't answered
        d hasn't answered
        e hasn't answered
    > restart c d e
      c: accepted its disk: no answer is newer than "initial" (counter 0).
        a remembers counter 0
        b remembers counter 0
        d hadn't answered when the quorum was reached
        e hadn't answered when the quorum was reached
      d: accepted its disk: no answer is newer than "initial" (counter 0).
        a remembers counter 0
        b remembers counter 0
        c hadn't answered when the quorum was reached
        e hadn't answered when the quorum was reached
      e: accepted its disk: no answer is newer than "friday" (counter 1).
        a remembers counter 1
        b remembers counter 1
        c hadn't answered when the quorum was reached
        d hadn't answered when the quorum was reached
      c: BOOTED from "initial" (counter 0). Its next counter, 2, was held and then confirmed by a, b, d.
      d: BOOTED from "initial" (counter 0). Its next counter, 2, was held and then confirmed by a, b, c.
      e: BOOTED from "friday" (counter 1). Its next counter, 3, was held and then confirmed by a, b, c.
      a: BOOTED from "initial" (counter 0). Its next counter, 2, was held and then confirmed by b, c, d.
      b: BOOTED from "initial" (counter 0). Its next counter, 2, was held and then confirmed by a, c, d.
    > status
      a: running at "initial" (counter 0)
      b: running at "initial" (counter 0)
      c: running at "initial" (counter 0)
      d: running at "initial" (counter 0)
      e: running at "friday" (counter 1)
    """)
}

test "a power-up gives its verdicts while paused, and only asks its peers to hold" {
  powered = "pause; shutdown; powerup b"
  expect play_on("a b", powered).lines() == [
    "  POWERED UP: the safe was emptied into b.",
    `  b: accepted its disk: no answer is newer than "initial" (counter 0).`,
    "    the safe remembers counter 0",
  ]
  expect play_on("a b", "{powered}; status").lines() == [
    "  a: stopped",
    "  b: boot blocked, still reserving its next counter",
    "  b -> a: hold counter 0, and reserve 2 [waiting]",
  ]
}

test "a host that restarted while the safe was full is judged on its disk's present copy" {
  expect play("save a one; shutdown; restart a; rollback a initial; powerup")
    .lines()[1]
    .starts_with(`  a: BOOT REFUSED: its disk was rolled back to "initial"`)
  expect play("save a one; rollback a initial; shutdown; restart a; rollback a one; powerup")
    .contains(`a: BOOTED from "one"`)
}

test "a power-up leaves links cut, and explains a blocked boot afresh" {
  blocked = "cut a b; shutdown; powerup a"
  again = "{blocked}; pause; shutdown; powerup a; resume"
  expect play_on("a b", each(blocked, again)).contains("a: BOOT BLOCKED: its disk is fresh")
}

test "a refused power-up changes nothing" {
  expect play("powerup a") == "  POWER-UP REFUSED: the safe is empty.\n"
  expect play("save a one; powerup; status") == play("save a one; status")
  expect play("shutdown; restart a; powerup a a; status") == play("shutdown; restart a; status")
  expect play("cut a b c d; restart a; powerup a").lines().size == 1
}

test "the safe can't bring back what it held before a later save" {
  saved = "shutdown; powerup; save a one; rollback a initial"
  expect play("{saved}; stop a b c d e; powerup") == "  POWER-UP REFUSED: the safe is empty.\n"
  expect play("{saved}; shutdown; powerup").contains("a: BOOT REFUSED")
}

test "a cluster that loses its memory after a power-up stays blocked" with scenarios {
  expect_transcript("""
    > hosts a b c
      Each host needs a quorum of its peers: 2 of 2.
    > powerup
      POWER-UP REFUSED: the safe is empty.
    > shutdown
      SHUT DOWN: the safe holds the memory of a, b, c.
        it remembers "initial" (counter 0) for a
        it remembers "initial" (counter 0) for b
        it remembers "initial" (counter 0) for c
    > powerup a
      POWERED UP: the safe was emptied into a.
      a: accepted its disk: no answer is newer than "initial" (counter 0).
        the safe remembers counter 0
      a: BOOT BLOCKED: its disk is fresh, but it needs 2 peers to reserve its next counter.
        b hasn't answered
        c hasn't answered
    > stop a
    > powerup
      POWER-UP REFUSED: the safe is empty.
    > restart a b c
      a: BOOT BLOCKED: it needs 1 answer to judge "initial" (counter 0), and has 0.
        b was still rebuilding, and gave no evidence
        c was still rebuilding, and gave no evidence
      b: BOOT BLOCKED: it needs 1 answer to judge "initial" (counter 0), and has 0.
        a was still rebuilding, and gave no evidence
        c was still rebuilding, and gave no evidence
      c: BOOT BLOCKED: it needs 1 answer to judge "initial" (counter 0), and has 0.
        a was still rebuilding, and gave no evidence
        b was still rebuilding, and gave no evidence
    > shutdown
      SHUTDOWN REFUSED: it needs the memory of 1 host, and has 0.
    > status
      a: boot blocked, still rebuilding its memory
      b: boot blocked, still rebuilding its memory
      c: boot blocked, still rebuilding its memory
    """)
}

test "hosts whose disks were all refused can be shut down and powered up again" {
  refused = "save a x; save b y; rollback a initial; rollback b initial; shutdown; powerup"
  expect play_on("a b", refused).count("BOOT REFUSED") == 2
  expect play_on("a b", "{refused}; shutdown; rollback a x; rollback b y; powerup").count("BOOTED")
    == 2
}
