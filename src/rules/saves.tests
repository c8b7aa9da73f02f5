// When a machine can save, when that save is confirmed, and which counter and label it has.
import server/scenarios
import ../main { expect_transcript }
import ../script { Problem }
import ../simulator { play }

test "a save waits for its quorum" {
  expect play("stop b; cut a c; save a one").contains("a: SAVE UNCONFIRMED")
  expect play("stop b; cut a c; save a one; heal").starts_with("  a: SAVE CONFIRMED")
}

test "a machine can't save while it's stopped or unconfirmed, and the label stays free"
    with scenarios {
  expect_transcript("""
    > hosts a b c
      Each host needs a quorum of its peers: 2 of 2.
    > stop c
    > save a monday
      a: wrote "monday" (counter 1) to its disk.
      a: SAVE UNCONFIRMED: it needs 2 peers to hold and confirm counter 1.
        b held it, but hasn't confirmed
        c hasn't answered
    > save a tuesday
      a: can't save now (running, with "monday" (counter 1) unconfirmed).
    > save c draft
      c: can't save now (stopped).
    > restart c
      c: accepted its disk: no answer is newer than "initial" (counter 0).
        a remembers counter 0
        b hadn't answered when the quorum was reached
      c: BOOTED from "initial" (counter 0). Its next counter, 2, was held and then confirmed by a, b.
      a: SAVE CONFIRMED: "monday" (counter 1) was held and then confirmed by b, c.
    > save a tuesday
      a: wrote "tuesday" (counter 2) to its disk.
      a: SAVE CONFIRMED: "tuesday" (counter 2) was held and then confirmed by b, c.
    > status
      a: running at "tuesday" (counter 2)
      b: running at "initial" (counter 0)
      c: running at "initial" (counter 0)
    """)
}

test "a label names one copy of one host" {
  expect play("save a one; save a one") fails Problem { message: "a already has a copy called one" }
  expect play("save a one; rollback b one") fails Problem { message: "b has no copy called one" }
}

test "a save overwrites a rollback, unless the machine can't save" {
  expect play("save a one; rollback a initial; save a two; restart a")
    .contains(`a: BOOTED from "two"`)
  expect play("save a one; stop a; save a two; restart a").contains(`a: BOOTED from "one"`)
}

test "a save that was cut short can boot, and then can't be undone" {
  crash = "cut a b c d e; save a one; stop a; heal; restart a"
  expect play(crash).contains(`a: BOOTED from "one"`)
  expect play("{crash}; rollback a initial; restart a").starts_with("  a: BOOT REFUSED")
}

test "the last save boots after any number of restarts, and each boot skips a counter"
    with scenarios {
  expect_transcript("""
    > hosts a b c d
      Each host needs a quorum of its peers: 2 of 3.
    > save a monday
      a: wrote "monday" (counter 1) to its disk.
      a: SAVE CONFIRMED: "monday" (counter 1) was held and then confirmed by b, c.
    > restart a
      a: accepted its disk: no answer is newer than "monday" (counter 1).
        b remembers counter 1
        c remembers counter 1
        d hadn't answered when the quorum was reached
      a: BOOTED from "monday" (counter 1). Its next counter, 3, was held and then confirmed by b, c.
    > restart a
      a: accepted its disk: no answer is newer than "monday" (counter 1).
        b remembers counter 1
        c remembers counter 1
        d hadn't answered when the quorum was reached
      a: BOOTED from "monday" (counter 1). Its next counter, 4, was held and then confirmed by b, c.
    > rollback a monday
      a: its disk now has "monday" (counter 1).
    > restart a
      a: accepted its disk: no answer is newer than "monday" (counter 1).
        b remembers counter 1
        c remembers counter 1
        d hadn't answered when the quorum was reached
      a: BOOTED from "monday" (counter 1). Its next counter, 5, was held and then confirmed by b, c.
    > cut a c d
    > save a tuesday
      a: wrote "tuesday" (counter 5) to its disk.
      a: SAVE UNCONFIRMED: it needs 2 peers to hold and confirm counter 5.
        b held it, but hasn't confirmed
        c hasn't answered
        d hasn't answered
    > stop a
    > heal
    > restart a
      a: accepted its disk: no answer is newer than "tuesday" (counter 5).
        b remembers counter 5
        c remembers counter 1
        d hadn't answered when the quorum was reached
      a: BOOTED from "tuesday" (counter 5). Its next counter, 7, was held and then confirmed by b, c.
    """)
}
