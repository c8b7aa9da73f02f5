// Too few peers leave a boot blocked. It says why, and goes on by itself once there are enough.
import server/scenarios
import ../main { expect_transcript }
import ../simulator { play, play_on }

test "a blocked boot is explained once, and goes on when the links are back" {
  expect play("cut a b c d; restart a").starts_with("  a: BOOT BLOCKED")
  expect play("cut a b c d; restart a; cut d e") == ""
  expect play("cut a b c d; restart a; restart a").starts_with("  a: BOOT BLOCKED")
  expect play("cut a b c d; restart a; heal").contains("a: BOOTED")
}

test "a blocked boot says how many answers it needs" with scenarios {
  expect_transcript("""
    > hosts a b c d e
      Each host needs a quorum of its peers: 3 of 4.
    > save a monday
      a: wrote "monday" (counter 1) to its disk.
      a: SAVE CONFIRMED: "monday" (counter 1) was held and then confirmed by b, c, d.
    > stop a b c d
    > rollback a initial
      a: its disk now has "initial" (counter 0).
    > restart a
      a: BOOT BLOCKED: it needs 2 answers to judge "initial" (counter 0), and has 1.
        b hasn't answered
        c hasn't answered
        d hasn't answered
        e remembers counter 1
    """)
}

test "two answers judge a disk among five hosts, but a boot still takes three peers"
    with scenarios {
  expect_transcript("""
    > hosts a b c d e
      Each host needs a quorum of its peers: 3 of 4.
    > save a monday
      a: wrote "monday" (counter 1) to its disk.
      a: SAVE CONFIRMED: "monday" (counter 1) was held and then confirmed by b, c, d.
    > stop a b c
    > restart a
      a: accepted its disk: no answer is newer than "monday" (counter 1).
        b hadn't answered when the quorum was reached
        c hadn't answered when the quorum was reached
        d remembers counter 1
        e remembers counter 1
      a: BOOT BLOCKED: its disk is fresh, but it needs 3 peers to reserve its next counter.
        b hasn't answered
        c hasn't answered
        d held it, but hasn't confirmed
        e held it, but hasn't confirmed
    > restart b
      b: accepted its disk: no answer is newer than "initial" (counter 0).
        a remembers counter 0
        c hadn't answered when the quorum was reached
        d remembers counter 0
        e hadn't answered when the quorum was reached
      b: BOOTED from "initial" (counter 0). Its next counter, 2, was held and then confirmed by a, d, e.
      a: BOOTED from "monday" (counter 1). Its next counter, 3, was held and then confirmed by b, d, e.
    > restart c
      c: accepted its disk: no answer is newer than "initial" (counter 0).
        a remembers counter 0
        b remembers counter 0
        d hadn't answered when the quorum was reached
        e hadn't answered when the quorum was reached
      c: BOOTED from "initial" (counter 0). Its next counter, 2, was held and then confirmed by a, b, d.
    """)
}

test "a boot that waits to reserve its counter says why, and still ends as a boot" {
  answered = "pause; restart a; deliver a b; deliver b a; deliver a c; deliver c a"
  blocked = "{answered}; cut a d e; stop e; cut c b d; restart c; resume"
  expect play(blocked).lines()[..5] == [
    "  a: BOOT BLOCKED: its disk is fresh, but it needs 3 peers to reserve its next counter.",
    "    b held it, but hasn't confirmed",
    "    c was still rebuilding, and couldn't hold it",
    "    d hasn't answered",
    "    e hasn't answered",
  ]
  expect play("{blocked}; heal").contains(`a: BOOTED from "initial"`)
}

test "a wait between a boot's two publications reads like one before them" {
  round = "deliver a b; deliver b a"
  reserved = "pause; restart a; {round}; {round}; {round}"
  expect play_on("a b", "{reserved}; status").lines() == [
    "  a: boot blocked, still reserving its next counter",
    `  b: running at "initial" (counter 0)`,
    "  a -> b: hold counter 0, and abandon any between it and 2 [waiting]",
  ]
  expect play_on("a b", "{reserved}; cut a b; resume").lines() == [
    "  a: BOOT BLOCKED: its disk is fresh, but it needs 1 peer to reserve its next counter.",
    "    b hasn't answered",
  ]
  expect play_on("a b", "{reserved}; cut a b; resume; heal")
    == "  a: BOOTED from \"initial\" (counter 0). Its next counter, 2, was held and then confirmed by b.\n"
}

test "a host that has rebuilt its memory unblocks one that restarted with it" {
  expect play_on("a b c d", "cut a d; restart a b").contains("a: BOOTED")
}

test "two of three hosts that restart together both boot, and the third can save" {
  outage = "save a monday; restart a b"
  expect play_on("a b c", outage).contains(`a: BOOTED from "monday"`)
  expect play_on("a b c", outage).contains(`b: BOOTED from "initial"`)
  expect play_on("a b c", "{outage}; save c tuesday").contains("c: SAVE CONFIRMED")
}

test "once four of five hosts have lost their memory, the other can't confirm a save" {
  expect play("stop a b c; restart d; restart a b c; save e one").contains("e: SAVE UNCONFIRMED")
}
