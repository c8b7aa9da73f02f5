# Notes

## Rules that must always hold
These hold through any shutdowns and power-ups.

1. My machine never boots from state older than its last confirmed save. Once it has booted, no other copy that was written before that boot ever boots.
2. A later save always has a higher counter, so an abandoned copy can't pass for a newer one.
3. No save is confirmed until a quorum of peers has held its counter, and has then confirmed that they still hold it.
4. A peer that is still rebuilding its memory gives no evidence.
5. Too few answers leave my boot blocked. They never reset my counter to zero.
6. My machine is never refused the copy that it most recently wrote or booted, unless a restart or power-up has since accepted another copy. That includes a save that was unconfirmed at a shutdown.
7. A blocked boot or an unconfirmed save goes on by itself, in the same command, once enough peers can be reached. So the copy in rule 6 boots once a quorum of peers can answer.
8. While the safe is full, no host has its memory, so a second `shutdown` is refused.
9. Each filling of the safe serves one power-up at most, even if every disk is refused. A plain restart never reads it.
10. If no other giver remembers it, a shutdown leaves out an unconfirmed save, or an accepted copy that was newer than every answer that counted and whose next counter is unconfirmed. A copy that it says it left out is never the reason that the next power-up refuses my disk.

## Other rules that a user would notice

### Saves and counters
- A machine can't save while it's down, or while its last save is unconfirmed. The script says so and carries on, and that label names no copy.
- Each boot skips a counter, so a machine's counters aren't consecutive.

### Verdicts
- A disk is only read at a restart or a power-up. A rollback after that doesn't change a blocked or refused boot.
- A verdict is given as soon as enough peers have answered, even if one of them has since stopped or restarted. Later answers are ignored.
- A host whose boot is refused has its memory, so it serves its peers and gives to a shutdown.

### Abandoned copies
- If only some peers heard of a restart that was cut short, a newer copy is refused as abandoned when one of them answers, and can still boot when none does. The next boot settles it.
- A peer that hears of a boot remembers the booted copy's counter in place of an abandoned one. It only keeps the latest boot's gap, which is the counters between that copy's and the next one that the boot reserved. So an abandoned counter below a copy that has booted since is shown like any other old counter, without "which was abandoned".
- If a peer knows that the disk was abandoned, and also has a higher counter that was, its line names the higher one.

### The network
- A waiting host only asks its peers again if that would change its wait, or what one of them remembers. It then asks them all, as it does at any `timeout`. `--messages` shows no other repeats.
- `--messages` doesn't show the gaps that an answer carries, only its counters.
- A cut link loses a message when it would arrive. One that's held by `pause` until after `heal` gets through.
- A script that ends while it's paused gives no verdict on the restarts that are under way.

### The safe
- A host that is still rebuilding at a shutdown loses the answers that it had.
- An accepted copy is also left out if another giver knows that a restart, which was cut short, abandoned it. The power-up then refuses that copy as abandoned.
- A host that was restarted while the safe was full can be named in `powerup`, and then starts afresh. If it isn't named, it goes on waiting for its peers.
- `generate` powers up at least half of the hosts, rounded up. If the safe is full before its last step, that step is a `powerup`.
