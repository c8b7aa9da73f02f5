# bootguard

Stops a virtual machine from booting with an older copy of its saved state. Hosts remember one another's latest state counters in memory, so a host that restarts can tell that its disk was rolled back. This project has the rules that each host follows, a simulated network, and a command that plays attacks and explains each verdict.

Each host runs one machine. A cluster begins with every host running, and counter 0 on every disk and in every memory. That is a trusted setup, which no restart goes back to.

- **To save,** a host writes its disk and has a quorum of peers hold the new counter. The save is confirmed once the same peers say that they still hold it, and haven't restarted. A quorum is a majority of the other hosts.
- **To boot,** a host rebuilds its memory from the answers of half of all the hosts, rounded down, and compares its disk with them. An older or abandoned disk is **refused**. With too few answers the boot is **blocked**. Otherwise the host **accepts** its disk and reserves its next counter, by the same two rounds as a save. In two more, it has a quorum hold that the counters between its disk's and that one are **abandoned**. Then the machine **boots**.

So a boot abandons, for good, every newer copy that its host had written. Such a copy never boots, and a peer that remembers it is disregarded. A boot writes nothing, so a backup of the last save still boots after any number of restarts. A restart that accepts its disk, and is cut short before it boots, may or may not have abandoned the newer copies.

**A limit:** a save that was never confirmed, and hasn't been abandoned, may boot, and an answer that remembers it has older copies refused, even the last confirmed save. If such a copy is lost, the machine can stay down.

## Turning every host off

A cluster that loses all of its memory stays blocked for good, so planned power work goes through the **safe**. At a `shutdown`, each host that has its memory is a **giver**. The safe combines their memories, as a restart combines answers, and every host stops in the same moment. `powerup` empties it into the hosts that it names, and judges each one's disk with the safe as the only answer. Booting still takes a quorum, and the other hosts rebuild from their peers. Each command takes half of all the hosts, rounded down, or is refused and changes nothing. examples/shutdown.txt shows both.

**The safe leaves out an unconfirmed save that no other giver has heard of.** The shutdown says so, and either that copy or the one before it then passes the power-up, as in examples/unheard.txt:

    it remembers "monday" (counter 1) for a, but not the unconfirmed "tuesday" (counter 2)

That host still gives what it remembers of the other machines, and its own counters from before the save, which the other givers may all have missed. If another giver remembers the unconfirmed save, so does the safe, and older copies are refused.

The same goes for a host that has accepted a copy newer than every answer that counted, until a quorum has confirmed its next counter. It gives the counters that it had just before it accepted, so a second shutdown leaves the copy out again.

A giver hasn't heard of a copy whose message is still waiting at the shutdown. That message can arrive after the power-up, and the copy then counts like any other unconfirmed save, until a boot abandons it.

**The safe is trusted** to keep its contents without power, and to be beyond an attacker, who can't copy it, alter it or roll it back. An old copy of it could vouch for an old disk, so it has to be really empty after a power-up. The hosts are trusted to stop as they fill it. It isn't on the network, so `cut` and `pause` don't affect it, and a plain `restart` never reads it.

## Running it

    stet build -o tmp/bootguard
    tmp/bootguard run examples/rollback.txt
    tmp/bootguard run --messages examples/second-round.txt
    tmp/bootguard generate --seed 7 --hosts 5 --steps 100 | tmp/bootguard run

`run` plays a script, and `--messages` shows every message. `generate` writes a random script. Part of the first example's output is:

    > restart a b
      a: BOOT REFUSED: its disk was rolled back to "monday" (counter 1), but counter 2 is remembered.
        b was still rebuilding, and gave no evidence
        c remembers counter 2
        d remembers counter 2
        e hadn't answered when the quorum was reached

The exit code is 0 whatever the verdicts, 1 for a mistake in the script, 2 for a wrong command line or a file that can't be read, 101 if the output can't be written, and 102 if memory runs out.

Each host remembers every other, so memory grows with the square of the hosts. Restarting half of 800 takes about 110 MB, or 250 MB in between the others' saves, and powering up 2,000 takes about 520 MB.

## Scripts

A script has one command on each line, and a `#` at the start of a word begins a comment. A line ends with a carriage return, a line feed, or the two in that order. examples/ has eight.

| Command | What it does |
|-|-|
| `hosts a b c …` | Comes first. Each host begins by running a copy called `initial`. |
| `save HOST LABEL` | Saves the machine's state, and names that copy. |
| `rollback HOST LABEL` | Puts any copy that the host has written back on its disk. |
| `restart HOST…` | Restarts these hosts together. Each loses its memory. |
| `stop HOST…` | Turns them off until they're restarted. |
| `shutdown` | Puts the hosts' memory in the safe, and stops them all. |
| `powerup [HOST…]` | Empties the safe into these hosts, or all of them, which restart together. |
| `cut HOST PEER…`, `heal` | Loses every message on those links, or restores all links. |
| `status` | Shows each host, whether the safe is full, and any waiting messages. |
| `pause`, `resume` | Holds all messages and timers, or lets them run. Unless it's paused, the network runs until it's quiet after each command. |
| `deliver`, `drop` or `duplicate`, then `FROM TO [N]` | Acts on the oldest message that's waiting on a link, or the Nth. |
| `timeout HOST` | Has a waiting host ask its peers again. |

## What's proved

These hold for two or more hosts, and any order of saves, rollbacks, stops, restarts, shutdowns, power-ups and lost, late or repeated messages. "Half" means at least half of all the hosts, rounded down. A verdict accepts or refuses a disk.

**An old copy never boots.**

- A machine never boots with a lower counter than a save that was confirmed before, and each save has a higher counter than all of its host's earlier ones. So it never boots from state older than its last confirmed save.
- Once a machine has booted, no other copy that was written before that boot ever boots.
- A save is only confirmed after a majority of peers has held its counter and then confirmed, with no restart in between. A peer only confirms a counter if it still has that, or later news of the same host.
- No counter in a host's memory survives its restart. A power-up replaces them with what the safe held.
- A host that is still rebuilding answers every request with only that fact.
- A restarted host gets no verdict, and serves nobody, until half of the hosts have answered that restart, or a power-up has emptied the safe into it.

**The safe serves once.**

- While it's full, no host has its memory.
- Only a shutdown fills it. A shutdown goes ahead if half of the hosts have their memory, and is refused otherwise. It stops every host.
- The safe then holds the latest news that any giver had of each host, apart from what a giver knew of its own unconfirmed copy.
- Only a power-up empties it. A power-up goes ahead if the safe is full and half of the hosts are named, and is refused otherwise. Each named host gets a verdict from the safe, even while the network is paused. No other command gives such a verdict, so each filling serves one power-up at most.
- A refused shutdown or power-up changes no host, and leaves the safe as it was.

**A shutdown leaves out an unconfirmed save that no other giver heard of.** This is about a machine that is running at the shutdown, and waiting for its save to be confirmed. It covers the next power-up's verdict, and no later one.

- If no other giver had heard of the save, the power-up accepts the copy that the machine last booted or had confirmed. It refuses just the disks that were ruled out before the save.
- If another giver had heard of it, the safe remembers it.
- Either way, the power-up accepts the unconfirmed copy.

**It also leaves out a copy that's waiting to boot, if it was newer than every answer that counted.** Until a quorum has confirmed its next counter, its host gives the safe what those answers told it. A host whose copy an answer had gives its counters as they are.

The safe only has an unconfirmed copy, of either kind, if another giver remembers it. A shutdown reports just the unconfirmed copies that the safe doesn't have, so the next power-up never refuses a disk because one of those is remembered. Putting that report into words is only tested.

**The current copy boots, once enough peers can answer.** That is the one that its host most recently wrote or booted, unless a restart or power-up has since accepted another.

- It's never refused, by a restart or by a power-up.
- A copy is only called rolled back if its host has written a newer one.
- After each command, unless the network is paused, a restarted host has its verdict if half of the hosts can answer it. No boot is left blocked and no save unconfirmed if a majority of the host's peers can. A peer can answer if it's on, has rebuilt its memory, and its link isn't cut. So a host that restarted with its current copy has booted by then.
- Each command ends, so hosts never go on asking one another forever.

**A verdict agrees with its explanation.**

- What a verdict says that a peer remembers is what that peer had in its memory, and sent, when this restart asked. What it says that the safe remembers is what the safe held for that host.
- A peer's counter counts, unless that peer missed the latest boot that the answers tell of, and that boot was from an older copy.
- If a counter that counts is higher than the disk's, the disk is refused as rolled back, and the refusal names the highest. Otherwise it's refused if that latest boot abandoned it, and accepted if not.
- Each write, confirmation, verdict and boot is in the text that its command returns. So is a boot with too few answers, unless the network is paused or the explanation hasn't changed.

**A verdict is about the copy that it names.**

- Every restart or power-up is judged afresh, on the copy that the last save or rollback left on the disk. Its verdict and its boot give that copy's label and counter.
- A label keeps its counter for good, and no two copies of a host share one.

### Where the proofs stop

- They assume that messages and the counter on a copy can't be forged, that one host's copy can't pass for another's, that hosts follow the rules, that each restart or power-up has a new boot id, that only one instance of a host runs at a time, and all that the safe is trusted for.
- That boots and saves finish is proved for the simulated network, from any state that a script can leave it in. While it runs, nobody restarts, only cut links lose messages, and a timer only fires when no message is waiting. A real network would need such a calm spell too.
- They don't keep a cluster from losing its memory. Half of the hosts, rounded up, can be without it at once. If more lose it without a shutdown, their boots stay blocked for good, and the others can never confirm another save, unless answers that a restarted host already had make up the difference. After a power-up of as few hosts as it allows, it's enough to restart one of them before any other has rebuilt.
- They go from a parsed command to the text that it returns, and don't say what else that text may have in it, or in what order.
- They say nothing of a command that panics, as it would if a counter overflowed. Indexes, sums and the lookup of a label are checked at run time.

## What's only tested

- Reading scripts, printing the returned text, the exit codes and `generate`.
- That no verdict is printed twice or made up, and that no script panics. One test plays random attacks, and checks each printed verdict against the script and the messages shown.
- That a copy is only called abandoned if a restart or power-up accepted an older one after it was written, and that a copy that a boot abandoned is never accepted, or named as the reason for a refusal.
- That a machine with no current copy still has some copy that boots.
- Which message `deliver`, `drop` and `duplicate` act on.
- The other printed lines: messages, `status`, a rollback, a save that can't start, a shutdown and what it says was left out, the first line of a power-up, and a wait for peers to hold a counter.
- That large inputs finish promptly: a restart of 250 hosts, a power-up of 1,000, 400,000 waiting messages that are taken oldest first, and a script of two million commands. And that hundreds of waiting hosts don't slow a rollback, a save or a `status`.
- That an answer that's waiting takes little memory, however many hosts there are.
- That a waiting host only asks again when that changes something, and that the requests that it skips would have changed nothing. That it asks whenever enough peers could answer is proved.
- That a blocked boot's explanation is only left out if it was printed before.

## The code

src/host.stet has the rules, over the messages in src/protocol.stet, and src/snapshot.stet lets a host's answers share its memory. src/cluster.stet is the network and the safe, and states the claims about counters. src/simulator.stet plays a script, and its `run` states those about named copies, explanations and finishing. The other modules are the command.

Each file in src/proofs/ begins by saying what it's for. The main arguments are in safety.stet (published counters are never lost), bounds.stet (no old or abandoned copy boots, and the current one isn't refused), progress.stet (it boots) and safe.stet (the safe is never out of date).
