// A shutdown leaves out an unconfirmed save, unless another giver remembers it.
import server/scenarios
import ../main { expect_transcript }
import ../simulator { play, play_on }

test "the safe leaves out a save that only its own host has heard of" with scenarios {
  expect_transcript("""
    > hosts a b c
      Each host needs a quorum of its peers: 2 of 2.
    > pause
    > save a x
      a: wrote "x" (counter 1) to its disk.
    > shutdown
      SHUT DOWN: the safe holds the memory of a, b, c.
        it remembers "initial" (counter 0) for a, but not the unconfirmed "x" (counter 1)
        it remembers "initial" (counter 0) for b
        it remembers "initial" (counter 0) for c
    > rollback a initial
      a: its disk now has "initial" (counter 0).
    > powerup
      POWERED UP: the safe was emptied into a, b, c.
      a: accepted its disk: no answer is newer than "initial" (counter 0).
        the safe remembers counter 0
      b: accepted its disk: no answer is newer than "initial" (counter 0).
        the safe remembers counter 0
      c: accepted its disk: no answer is newer than "initial" (counter 0).
        the safe remembers counter 0
    > resume
      a: BOOTED from "initial" (counter 0). Its next counter, 2, was held and then confirmed by b, c.
      b: BOOTED from "initial" (counter 0). Its next counter, 2, was held and then confirmed by a, c.
      c: BOOTED from "initial" (counter 0). Its next counter, 2, was held and then confirmed by a, b.
    > status
      a: running at "initial" (counter 0)
      b: running at "initial" (counter 0)
      c: running at "initial" (counter 0)
    """)
}

test "saves whose messages are waiting are left out, each for its own host" with scenarios {
  expect_transcript("""
    > hosts a b c
      Each host needs a quorum of its peers: 2 of 2.
    > save a monday
      a: wrote "monday" (counter 1) to its disk.
      a: SAVE CONFIRMED: "monday" (counter 1) was held and then confirmed by b, c.
    > pause
    > save a tuesday
      a: wrote "tuesday" (counter 2) to its disk.
    > save b draft
      b: wrote "draft" (counter 1) to its disk.
    > shutdown
      SHUT DOWN: the safe holds the memory of a, b, c.
        it remembers "monday" (counter 1) for a, but not the unconfirmed "tuesday" (counter 2)
        it remembers "initial" (counter 0) for b, but not the unconfirmed "draft" (counter 1)
        it remembers "initial" (counter 0) for c
    > rollback a monday
      a: its disk now has "monday" (counter 1).
    > powerup
      POWERED UP: the safe was emptied into a, b, c.
      a: accepted its disk: no answer is newer than "monday" (counter 1).
        the safe remembers counter 1
      b: accepted its disk: no answer is newer than "draft" (counter 1).
        the safe remembers counter 0
      c: accepted its disk: no answer is newer than "initial" (counter 0).
        the safe remembers counter 0
    > resume
      a: BOOTED from "monday" (counter 1). Its next counter, 3, was held and then confirmed by b, c.
      b: BOOTED from "draft" (counter 1). Its next counter, 2, was held and then confirmed by a, c.
      c: BOOTED from "initial" (counter 0). Its next counter, 2, was held and then confirmed by a, b.
    > status
      a: running at "monday" (counter 1)
      b: running at "draft" (counter 1)
      c: running at "initial" (counter 0)
    """)
}

test "the safe remembers an unconfirmed save that another giver has heard of" with scenarios {
  expect_transcript("""
    > hosts a b c
      Each host needs a quorum of its peers: 2 of 2.
    > save a monday
      a: wrote "monday" (counter 1) to its disk.
      a: SAVE CONFIRMED: "monday" (counter 1) was held and then confirmed by b, c.
    > cut a c
    > save a tuesday
      a: wrote "tuesday" (counter 2) to its disk.
      a: SAVE UNCONFIRMED: it needs 2 peers to hold and confirm counter 2.
        b held it, but hasn't confirmed
        c hasn't answered
    > shutdown
      SHUT DOWN: the safe holds the memory of a, b, c.
        it remembers "tuesday" (counter 2) for a
        it remembers "initial" (counter 0) for b
        it remembers "initial" (counter 0) for c
    > heal
    > rollback a monday
      a: its disk now has "monday" (counter 1).
    > powerup
      POWERED UP: the safe was emptied into a, b, c.
      a: BOOT REFUSED: its disk was rolled back to "monday" (counter 1), but counter 2 is remembered.
        the safe remembers counter 2
      b: accepted its disk: no answer is newer than "initial" (counter 0).
        the safe remembers counter 0
      c: accepted its disk: no answer is newer than "initial" (counter 0).
        the safe remembers counter 0
      b: BOOTED from "initial" (counter 0). Its next counter, 2, was held and then confirmed by a, c.
      c: BOOTED from "initial" (counter 0). Its next counter, 2, was held and then confirmed by a, b.
    """)
}

test "an unconfirmed save only reaches the safe through a peer that gives its memory" {
  heard_by_b = "save a one; cut a c d e; save a two"
  restored = "shutdown; heal; rollback a one; powerup"
  expect play("{heard_by_b}; {restored}").contains("a: BOOT REFUSED")
  expect play("{heard_by_b}; cut b c d e; save b x; {restored}").contains("a: BOOT REFUSED")
  expect play("{heard_by_b}; stop b; {restored}").contains(`a: BOOTED from "one"`)

  second_round = "save a one; pause; save a two; deliver a b; deliver b a"
  expect play_on("a b", "{second_round}; {restored}").contains("a: BOOT REFUSED")
  expect play_on("a b", "{second_round}; stop b; {restored}").contains("a: accepted its disk")
}

test "a power-up takes the copy before or after a save that nobody else heard of" {
  earlier = each("save a one", "save a zero; save a one", "save a one; restart a; restart a")
  unheard = each("cut a b c d e", "pause")
  (kept, other) = each(("one", "two"), ("two", "one"))
  powered = "{earlier}; {unheard}; save a two; shutdown; heal; resume; rollback a {kept}; powerup"
  expect play(powered).contains("a: BOOTED from \"{kept}\"")
  expect play("{powered}; rollback a {other}; restart a").starts_with("  a: BOOT REFUSED")
}

test "a save that was left out boots if it's still on the disk, and then can't be undone"
    with scenarios {
  expect_transcript("""
    > hosts a b c
      Each host needs a quorum of its peers: 2 of 2.
    > save a monday
      a: wrote "monday" (counter 1) to its disk.
      a: SAVE CONFIRMED: "monday" (counter 1) was held and then confirmed by b, c.
    > cut a b c
    > save a tuesday
      a: wrote "tuesday" (counter 2) to its disk.
      a: SAVE UNCONFIRMED: it needs 2 peers to hold and confirm counter 2.
        b hasn't answered
        c hasn't answered
    > shutdown
      SHUT DOWN: the safe holds the memory of a, b, c.
        it remembers "monday" (counter 1) for a, but not the unconfirmed "tuesday" (counter 2)
        it remembers "initial" (counter 0) for b
        it remembers "initial" (counter 0) for c
    > heal
    > powerup
      POWERED UP: the safe was emptied into a, b, c.
      a: accepted its disk: no answer is newer than "tuesday" (counter 2).
        the safe remembers counter 1
      b: accepted its disk: no answer is newer than "initial" (counter 0).
        the safe remembers counter 0
      c: accepted its disk: no answer is newer than "initial" (counter 0).
        the safe remembers counter 0
      a: BOOTED from "tuesday" (counter 2). Its next counter, 3, was held and then confirmed by b, c.
      b: BOOTED from "initial" (counter 0). Its next counter, 2, was held and then confirmed by a, c.
      c: BOOTED from "initial" (counter 0). Its next counter, 2, was held and then confirmed by a, b.
    > rollback a monday
      a: its disk now has "monday" (counter 1).
    > restart a
      a: BOOT REFUSED: its disk was rolled back to "monday" (counter 1), but counter 2 is remembered.
        b remembers counter 2
        c hadn't answered when the quorum was reached
    """)
}

test "the confirmed copy powers up, and abandons the save that was left out" with scenarios {
  expect_transcript("""
    > hosts a b c d e
      Each host needs a quorum of its peers: 3 of 4.
    > save a monday
      a: wrote "monday" (counter 1) to its disk.
      a: SAVE CONFIRMED: "monday" (counter 1) was held and then confirmed by b, c, d.
    > cut a b c d e
    > save a tuesday
      a: wrote "tuesday" (counter 2) to its disk.
      a: SAVE UNCONFIRMED: it needs 3 peers to hold and confirm counter 2.
        b hasn't answered
        c hasn't answered
        d hasn't answered
        e hasn't answered
    > shutdown
      SHUT DOWN: the safe holds the memory of a, b, c, d, e.
        it remembers "monday" (counter 1) for a, but not the unconfirmed "tuesday" (counter 2)
        it remembers "initial" (counter 0) for b
        it remembers "initial" (counter 0) for c
        it remembers "initial" (counter 0) for d
        it remembers "initial" (counter 0) for e
    > heal
    > rollback a monday
      a: its disk now has "monday" (counter 1).
    > powerup
      POWERED UP: the safe was emptied into a, b, c, d, e.
      a: accepted its disk: no answer is newer than "monday" (counter 1).
        the safe remembers counter 1
      b: accepted its disk: no answer is newer than "initial" (counter 0).
        the safe remembers counter 0
      c: accepted its disk: no answer is newer than "initial" (counter 0).
        the safe remembers counter 0
      d: accepted its disk: no answer is newer than "initial" (counter 0).
        the safe remembers counter 0
      e: accepted its disk: no answer is newer than "initial" (counter 0).
        the safe remembers counter 0
      a: BOOTED from "monday" (counter 1). Its next counter, 3, was held and then confirmed by b, c, d.
      b: BOOTED from "initial" (counter 0). Its next counter, 2, was held and then confirmed by a, c, d.
      c: BOOTED from "initial" (counter 0). Its next counter, 2, was held and then confirmed by a, b, d.
      d: BOOTED from "initial" (counter 0). Its next counter, 2, was held and then confirmed by a, b, c.
      e: BOOTED from "initial" (counter 0). Its next counter, 2, was held and then confirmed by a, b, c.
    > rollback a tuesday
      a: its disk now has "tuesday" (counter 2).
    > restart a
      a: BOOT REFUSED: its disk has "tuesday" (counter 2), which was abandoned for an older copy.
        b remembers that counter 2 was abandoned
        c remembers that counter 2 was abandoned
        d hadn't answered when the quorum was reached
        e hadn't answered when the quorum was reached
    """)
}

test "the counter of a save that was left out isn't used again" with scenarios {
  expect_transcript("""
    > hosts a b
      Each host needs a quorum of its peers: 1 of 1.
    > save a monday
      a: wrote "monday" (counter 1) to its disk.
      a: SAVE CONFIRMED: "monday" (counter 1) was held and then confirmed by b.
    > restart a
      a: accepted its disk: no answer is newer than "monday" (counter 1).
        b remembers counter 1
      a: BOOTED from "monday" (counter 1). Its next counter, 3, was held and then confirmed by b.
    > cut a b
    > save a tuesday
      a: wrote "tuesday" (counter 3) to its disk.
      a: SAVE UNCONFIRMED: it needs 1 peer to hold and confirm counter 3.
        b hasn't answered
    > shutdown
      SHUT DOWN: the safe holds the memory of a, b.
        it remembers "monday" (counter 1) for a, but not the unconfirmed "tuesday" (counter 3)
        it remembers "initial" (counter 0) for b
    > heal
    > rollback a monday
      a: its disk now has "monday" (counter 1).
    > powerup
      POWERED UP: the safe was emptied into a, b.
      a: accepted its disk: no answer is newer than "monday" (counter 1).
        the safe remembers counter 1
      b: accepted its disk: no answer is newer than "initial" (counter 0).
        the safe remembers counter 0
      a: BOOTED from "monday" (counter 1). Its next counter, 4, was held and then confirmed by b.
      b: BOOTED from "initial" (counter 0). Its next counter, 2, was held and then confirmed by a.
    > save a wednesday
      a: wrote "wednesday" (counter 4) to its disk.
      a: SAVE CONFIRMED: "wednesday" (counter 4) was held and then confirmed by b.
    """)
}

test "a safe that left out a save still refuses a copy older than the confirmed one"
    with scenarios {
  expect_transcript("""
    > hosts a b c
      Each host needs a quorum of its peers: 2 of 2.
    > save a sunday
      a: wrote "sunday" (counter 1) to its disk.
      a: SAVE CONFIRMED: "sunday" (counter 1) was held and then confirmed by b, c.
    > save a monday
      a: wrote "monday" (counter 2) to its disk.
      a: SAVE CONFIRMED: "monday" (counter 2) was held and then confirmed by b, c.
    > cut a b c
    > save a tuesday
      a: wrote "tuesday" (counter 3) to its disk.
      a: SAVE UNCONFIRMED: it needs 2 peers to hold and confirm counter 3.
        b hasn't answered
        c hasn't answered
    > shutdown
      SHUT DOWN: the safe holds the memory of a, b, c.
        it remembers "monday" (counter 2) for a, but not the unconfirmed "tuesday" (counter 3)
        it remembers "initial" (counter 0) for b
        it remembers "initial" (counter 0) for c
    > heal
    > rollback a sunday
      a: its disk now has "sunday" (counter 1).
    > powerup
      POWERED UP: the safe was emptied into a, b, c.
      a: BOOT REFUSED: its disk was rolled back to "sunday" (counter 1), but counter 2 is remembered.
        the safe remembers counter 2
      b: accepted its disk: no answer is newer than "initial" (counter 0).
        the safe remembers counter 0
      c: accepted its disk: no answer is newer than "initial" (counter 0).
        the safe remembers counter 0
      b: BOOTED from "initial" (counter 0). Its next counter, 2, was held and then confirmed by a, c.
      c: BOOTED from "initial" (counter 0). Its next counter, 2, was held and then confirmed by a, b.
    > rollback a monday
      a: its disk now has "monday" (counter 2).
    > restart a
      a: accepted its disk: no answer is newer than "monday" (counter 2).
        b remembers counter 2
        c hadn't answered when the quorum was reached
      a: BOOTED from "monday" (counter 2). Its next counter, 4, was held and then confirmed by b, c.
    """)
}

// The only givers are a, whose save is unconfirmed, and b.
const bare_shutdown = "stop c d e; save a unheard; shutdown; heal"

test "the safe has the last confirmed save, even if every other giver missed it" {
  dark = "cut a b; save a one; {bare_shutdown}"
  expect play("{dark}; rollback a initial; powerup").lines()[1]
    == `  a: BOOT REFUSED: its disk was rolled back to "initial" (counter 0), but counter 1 is remembered.`
  kept = each("one", "unheard")
  expect play("{dark}; rollback a {kept}; powerup").contains("a: BOOTED from \"{kept}\"")
}

test "the safe has the last confirmed save when there's no other giver" {
  dark = "save a one; stop b c; save a two; shutdown"
  expect play_on("a b c", dark).lines()[..2] == [
    "  SHUT DOWN: the safe holds the memory of a.",
    `    it remembers "one" (counter 1) for a, but not the unconfirmed "two" (counter 2)`,
  ]
  expect play_on("a b c", "{dark}; rollback a initial; powerup").contains("a: BOOT REFUSED")
  kept = each("one", "two")
  expect play_on("a b c", "{dark}; rollback a {kept}; powerup")
    .contains("a: BOOTED from \"{kept}\"")
}

test "a boot that every other giver missed still abandons its copies, and reserves its counter" {
  booted = "cut a b c d e; save a lost; stop a; heal; cut a b; rollback a initial; restart a"
  dark = "{booted}; {bare_shutdown}"
  expect play("{dark}; rollback a lost; powerup").lines()[1]
    == `  a: BOOT REFUSED: its disk has "lost" (counter 1), which was abandoned for an older copy.`
  expect play("{dark}; rollback a initial; powerup; save a new; rollback a unheard; restart a")
    .starts_with(`  a: BOOT REFUSED: its disk was rolled back to "unheard" (counter 2)`)
}
