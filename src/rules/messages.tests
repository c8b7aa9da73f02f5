// What `--messages` shows, and what happens to messages that are held, lost or repeated.
import server/scenarios { run_command }
import ../main { expect_transcript, with_tool }
import ../script { Problem }
import ../simulator { play }

test "--messages shows both rounds of a save" with scenarios {
  with_tool(() => {
    expect run_command("run --messages", input: "hosts a b\nsave a x").stdout.lines()[4..8] == [
      "  a -> b: hold counter 1, and reserve 2",
      "  b -> a: I hold counter 1 (my boot 0)",
      "  a -> b: do you still hold counter 1?",
      "  b -> a: I still hold it (my boot 0)",
    ]
  })
}

test "--messages shows a boot's question and both of its publications" with scenarios {
  expect_transcript(
    """
      > hosts a b
        Each host needs a quorum of its peers: 1 of 1.
      > save a monday
        a: wrote "monday" (counter 1) to its disk.
        a -> b: hold counter 1, and reserve 2
        b -> a: I hold counter 1 (my boot 0)
        a -> b: do you still hold counter 1?
        b -> a: I still hold it (my boot 0)
        a: SAVE CONFIRMED: "monday" (counter 1) was held and then confirmed by b.
      > restart a
        a -> b: what do you remember?
        b -> a: I remember a=1 b=0
        a: accepted its disk: no answer is newer than "monday" (counter 1).
          b remembers counter 1
        a -> b: hold counter 1, and reserve 3
        b -> a: I hold counter 1 (my boot 0)
        a -> b: do you still hold counter 1?
        b -> a: I still hold it (my boot 0)
        a -> b: hold counter 1, and abandon any between it and 3
        b -> a: I hold counter 1 (my boot 0)
        a -> b: do you still hold counter 1?
        b -> a: I still hold it (my boot 0)
        a: BOOTED from "monday" (counter 1). Its next counter, 3, was held and then confirmed by b.
      """,
    "run --messages",
  )
}

test "a paused network holds its messages for the script to move" {
  expect play(
    "pause; save a one; drop a b; duplicate a c; deliver a c 2; cut a d; deliver a d; status"
  ).lines()[5..]
    == [
      "  a -> c: hold counter 1, and reserve 2 [waiting]",
      "  a -> e: hold counter 1, and reserve 2 [waiting]",
      "  c -> a: I hold counter 1 (my boot 0) [waiting]",
    ]
  expect play("pause; restart a; deliver a b 2") fails Problem {
    message: "the link from a to b has 1 message",
  }

  expect play("pause; restart a; timeout a; drop a b 2")
    == "  a -> b: what do you remember? [dropped]\n"
}

test "lost messages are sent again once the network resumes" {
  expect play("pause; save a one; drop a b; drop a c; resume").starts_with("  a: SAVE CONFIRMED")
}

test "a cut link only loses a message at the moment that it would arrive" {
  expect play("pause; save a one; cut a b; deliver a b").contains("[link is cut]")
  expect play("pause; cut a b; save a one; heal; deliver a b; deliver b a")
    == "  b -> a: I hold counter 1 (my boot 0)\n"
}

test "a save is confirmed despite repeated, dropped and late messages" with scenarios {
  expect_transcript("""
    > hosts a b c
      Each host needs a quorum of its peers: 2 of 2.
    > pause
    > save a monday
      a: wrote "monday" (counter 1) to its disk.
    > duplicate a b
      a -> b: hold counter 1, and reserve 2 [duplicated]
    > drop a c
      a -> c: hold counter 1, and reserve 2 [dropped]
    > timeout a
    > deliver a b 3
      a -> b: hold counter 1, and reserve 2
    > cut a c
    > deliver a c
      a -> c: hold counter 1, and reserve 2 [link is cut]
    > status
      a: running, with "monday" (counter 1) unconfirmed
      b: running at "initial" (counter 0)
      c: running at "initial" (counter 0)
      a -> b: hold counter 1, and reserve 2 [waiting]
      a -> b: hold counter 1, and reserve 2 [waiting]
      b -> a: I hold counter 1 (my boot 0) [waiting]
    > heal
    > resume
      a: SAVE CONFIRMED: "monday" (counter 1) was held and then confirmed by b, c.
    """)
}

test "a waiting answer has what its host remembered when it was asked" with scenarios {
  expect_transcript("""
    > hosts a b c d e f g h i j k l m n o p q r s t u v w x
      Each host needs a quorum of its peers: 12 of 23.
    > pause
    > restart a
    > deliver a b
      a -> b: what do you remember?
    > save c monday
      c: wrote "monday" (counter 1) to its disk.
    > deliver c b
      c -> b: hold counter 1, and reserve 2
    > restart d
    > deliver d b
      d -> b: what do you remember?
    > save e monday
      e: wrote "monday" (counter 1) to its disk.
    > deliver e b
      e -> b: hold counter 1, and reserve 2
    > restart f
    > deliver f b
      f -> b: what do you remember?
    > deliver b f
      b -> f: I remember a=0 b=0 c=1 d=0 e=1 f=0 g=0 h=0 i=0 j=0 k=0 l=0 m=0 n=0 o=0 p=0 q=0 r=0 s=0 t=0 u=0 v=0 w=0 x=0
    > deliver b d
      b -> d: I remember a=0 b=0 c=1 d=0 e=0 f=0 g=0 h=0 i=0 j=0 k=0 l=0 m=0 n=0 o=0 p=0 q=0 r=0 s=0 t=0 u=0 v=0 w=0 x=0
    > deliver b a
      b -> a: I remember a=0 b=0 c=0 d=0 e=0 f=0 g=0 h=0 i=0 j=0 k=0 l=0 m=0 n=0 o=0 p=0 q=0 r=0 s=0 t=0 u=0 v=0 w=0 x=0
    """)
}
