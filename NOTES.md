# Notes

## Open questions about the spec
- **What if a save was written to disk but never confirmed?** Refusing that copy would strand a machine after an ordinary power cut, so it may boot. But its counter must never be used again, or it could later pass for a newer save. So peers hold two numbers for a host: its latest save, and the counter that it has reserved for the next. A boot reserves a fresh one, by the same two rounds as a save, before the machine runs.
- **Which copy is the newest, once an unconfirmed save has been abandoned?** We take the one that was written last, even if the machine has since booted from the one before it. The alternative is for each boot to write its copy again, with a fresh counter, which costs a save at each boot. It would prevent both of these:
  - A machine that restarts before its next save can be refused the very copy that it last booted, if a peer that heard of the abandoned save now answers. A refused machine can't save, and peers pass that counter on as they restart. So if the abandoned copy is gone, the machine can be down for good.
  - A machine that has booted from one abandoned copy can later boot from a newer one, which lacks what the first had saved. No confirmed save is lost that way.
- **How does a cluster recover once too many hosts have lost their memory together?** The spec gives no way, and any reset would let a rollback through. So those boots stay blocked for good, and the other hosts can never confirm another save.
- **How does a cluster begin?** Every host starts out running, with counter 0 on its disk and in every memory. That is a trusted setup, which no restart goes back to.

## Rules that must always hold
1. My machine never boots from state older than its last confirmed save.
2. No save is confirmed until a quorum of peers has held its counter, and has then confirmed that they still hold it.
3. A peer that is still rebuilding its memory gives no evidence.
4. Too few answers leave my boot blocked. They never reset my counter to zero.
5. A later save always has a higher counter, so an abandoned copy can't pass for a newer one.
6. My newest copy is never refused, and it boots once a quorum of peers can answer.

## Other rules that a user would notice
- Each host runs one machine.
- Each boot skips a counter, so a machine's counters have gaps.
- A verdict is given as soon as enough peers have answered, and later answers are ignored.
- An answer still counts if the peer that gave it then stops or restarts.
- The last confirmed save is itself refused if an answering peer remembers a newer, unconfirmed one.
- Once a machine has booted from an unconfirmed copy, the copies that were written before it are refused.
- A host whose boot is refused still serves its peers.
- A disk is only read at a restart. A rollback after that doesn't change a blocked or refused boot.
- A blocked boot or an unconfirmed save goes on by itself when enough peers can be reached.
- A cut link loses a message when it would arrive. One that's held by `pause` until after `heal` gets through.
- A script that ends while it's paused gives no verdict on the boots that are under way.
- A machine can't save while it's down, or while its last save is unconfirmed. The script says so and carries on, and that label names no copy.
- Half of the hosts, rounded up, can be without their memory at once.
