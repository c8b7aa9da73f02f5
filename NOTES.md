# Notes

## Open questions about the spec
- **Should a restart that was cut short abandon copies for certain, or not at all?** The ticket allows either, and here it depends on who answers. If only some peers heard of it, a newer copy is refused as abandoned when one of them answers, and can still boot when none does. The next boot settles it. No single round of answers could do better.
- **Should peers remember what earlier boots abandoned?** They only keep the latest boot's gap, which is the counters between its copy's and the next one that it reserved, so that their memory doesn't grow. A counter that was abandoned before is inside that gap, or below a copy that has booted since. In the second case it decides nothing, and is shown like any other old counter, without "which was abandoned".
- **How does a cluster begin?** Every host starts out running, with counter 0 on its disk and in every memory. That is a trusted setup, which no restart goes back to.

## Rules that must always hold
1. My machine never boots from state older than its last confirmed save, through any shutdowns and power-ups.
2. No save is confirmed until a quorum of peers has held its counter, and has then confirmed that they still hold it.
3. A peer that is still rebuilding its memory gives no evidence.
4. Too few answers leave my boot blocked. They never reset my counter to zero.
5. A later save always has a higher counter, so an abandoned copy can't pass for a newer one.
6. My machine is never refused the copy that it most recently wrote or booted, unless a restart or power-up has since accepted another copy. That copy boots once a quorum of peers can answer.
7. Once my machine has booted, no other copy that was written before that boot ever boots, through any shutdowns and power-ups.
8. While the safe is full, no host has its memory.
9. Each filling of the safe serves one power-up at most. A plain restart never reads it.
10. If no other giver remembers it, a shutdown leaves out an unconfirmed save, or an accepted copy that was newer than every answer that counted and whose next counter is unconfirmed. A copy that it says it left out is never the reason that the next power-up refuses my disk.
11. If a save was unconfirmed at the shutdown, and that copy is still on my disk, the power-up accepts it.
12. A blocked boot or an unconfirmed save goes on by itself, in the same command, once enough peers can be reached.

## Other rules that a user would notice
- Each host runs one machine.
- Each boot skips a counter, so a machine's counters aren't consecutive.
- A verdict is given as soon as enough peers have answered, and later answers are ignored.
- An answer still counts if the peer that gave it then stops or restarts.
- The last confirmed save is itself refused if an answering peer remembers a newer, unconfirmed one that hasn't been abandoned.
- A peer that hears of a boot forgets the counter that it abandoned, and remembers the booted copy's.
- If a peer knows that the disk was abandoned, and also has a higher counter that was, its line names the higher one.
- `--messages` doesn't show the gaps that an answer carries, only its counters.
- A host whose boot is refused still serves its peers.
- A disk is only read at a restart or a power-up. A rollback after that doesn't change a blocked or refused boot.
- A waiting host only asks its peers again if that would change its wait, or what one of them remembers. It then asks them all, as it does at any `timeout`. `--messages` shows no other repeats.
- A cut link loses a message when it would arrive. One that's held by `pause` until after `heal` gets through.
- A script that ends while it's paused gives no verdict on the restarts that are under way.
- A machine can't save while it's down, or while its last save is unconfirmed. The script says so and carries on, and that label names no copy.
- Half of the hosts, rounded up, can be without their memory at once. If more lose it without a `shutdown`, their boots stay blocked for good, and the other hosts can never confirm another save.
- A shutdown also stops a host that is still rebuilding, and the answers that it had are lost.
- An accepted copy is also left out if another giver knows that a restart, which was cut short, abandoned it. The power-up then refuses that copy as abandoned.
- A giver hasn't heard of a save whose message is still waiting at the shutdown. That message can arrive after the power-up, and then counts at a plain restart like any other unconfirmed save, until a boot abandons it.
- A second `shutdown` while the safe is full is refused, since no host has a memory to give.
- A host that was restarted while the safe was full can be named in `powerup`, and then starts afresh. If it isn't named, it goes on waiting for its peers.
- A power-up empties the safe even if every disk is refused. Those hosts have their memory, and can be shut down again.
- `generate` powers up at least half of the hosts, rounded up. If the safe is full before its last step, that step is a `powerup`.
