# bootguard

Stops a virtual machine from booting with an older copy of its saved state. Hosts remember one another's latest state counters in memory, so a host that restarts can tell that its disk was rolled back. This project has the rules that each host follows, a simulated network, and a command that plays attacks and explains each verdict.

- **To save,** a host writes its disk and has a quorum of peers hold the new counter. The save is confirmed once the same peers say that they still hold it, and haven't restarted. A quorum is a majority of the other hosts.
- **To boot,** a host rebuilds its memory from a quorum's answers, and compares its disk with them. An older disk is **refused**. With too few answers the boot is **blocked**. Otherwise the host reserves its next counter, by the same two rounds as a save, and the machine **boots**.

## Running it

    stet build -o tmp/bootguard
    tmp/bootguard run examples/rollback.txt
    tmp/bootguard run --messages examples/second-round.txt
    tmp/bootguard generate --seed 7 --hosts 5 --steps 100 | tmp/bootguard run

`run` plays a script, and `--messages` shows every message. `generate` writes a random script. Part of the first example's output is:

    > restart a b
      a: BOOT REFUSED: its disk was rolled back to "monday" (counter 1), but counter 2 is remembered.
        b was still rebuilding, and gave no evidence
        c remembers counter 2
        d remembers counter 2
        e remembers counter 2

The exit code is 0 whatever the verdicts, 1 for a mistake in the script, and 2 for a wrong command line or a file that can't be read.

## Scripts

A script has one command on each line, and `#` starts a comment. examples/ has four.

| Command | What it does |
|-|-|
| `hosts a b c …` | Comes first. Each host begins by running a copy called `initial`. |
| `save HOST LABEL` | Saves the machine's state, and names that copy. |
| `rollback HOST LABEL` | Puts any copy that the host has written back on its disk. |
| `restart HOST…` | Restarts these hosts together. Each loses its memory. |
| `stop HOST…` | Turns them off until they're restarted. |
| `cut HOST PEER…`, `heal` | Loses every message on those links, or restores all links. |
| `status` | Shows each host, and any waiting messages. |
| `pause`, `resume` | Holds all messages and timers, or lets them run. Unless it's paused, the network runs until it's quiet after each command. |
| `deliver`, `drop` or `duplicate`, then `FROM TO [N]` | Acts on the oldest message that's waiting on a link, or the Nth. |
| `timeout HOST` | Has a waiting host ask its peers again. |

## What's proved

These hold for two or more hosts, and any order of saves, rollbacks, stops, restarts and lost, late or repeated messages.

- A machine never boots with a lower counter than a save that was confirmed before, and each save has a higher counter than all of its host's earlier ones. So it never boots from state older than its last confirmed save.
- A save is only confirmed after a majority of peers has held its counter and then confirmed, with no restart in between.
- A host that is still rebuilding answers every request with only that fact.
- A restarted host gets no verdict, and serves nobody, until a majority of peers has answered that restart.

They assume that messages and the counter on a copy can't be forged, that hosts follow the rules, that each restart has a new boot id, and that only one instance of a host runs at a time.

## What's only tested

- That saves and boots do succeed: the newest copy is never refused, and boots once a quorum can answer.
- Reading scripts, keeping the simulated disks and their labels, and the printed explanations.

## The code

src/host.stet has the rules, over the messages in src/protocol.stet. src/cluster.stet is the network, and states the main claim. src/proofs/safety.stet explains why it holds. The other modules are the command.
