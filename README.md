# bootguard

bootguard shows how a cluster of hosts can stop a virtual machine from booting with an older copy of its saved state. Each save has a counter, and the hosts remember one another's latest counters in memory. So a host that restarts can ask its peers, and find out that its disk was rolled back.

The program is a simulator. You give it a script of saves, rollbacks, restarts and network faults. It plays them by the rules that each host follows, and explains why each machine does or doesn't boot.

## Running it

Build the program, and play a script in which host `a` saves, has its first disk put back, and restarts:

    stet build -o tmp/bootguard
    tmp/bootguard run <<END
    hosts a b c
    save a monday
    rollback a initial
    restart a
    END

It prints each command, and what came of it:

    > hosts a b c
      Each host needs a quorum of its peers: 2 of 2.
    > save a monday
      a: wrote "monday" (counter 1) to its disk.
      a: SAVE CONFIRMED: "monday" (counter 1) was held and then confirmed by b, c.
    > rollback a initial
      a: its disk now has "initial" (counter 0).
    > restart a
      a: BOOT REFUSED: its disk was rolled back to "initial" (counter 0), but counter 1 is remembered.
        b remembers counter 1
        c hadn't answered when the quorum was reached

`run` also takes a file, such as one of the eight in examples/, and with `--messages` it shows every message between the hosts. `generate` writes a random script, and the same seed gives the same one.

    tmp/bootguard run examples/rollback.txt
    tmp/bootguard run --messages examples/second-round.txt
    tmp/bootguard generate --seed 7 --hosts 5 --steps 100 | tmp/bootguard run

The exit code is 0 whether or not the machines boot. It's 1 for a mistake in the script, 2 for a wrong command line or a file that can't be read, 101 if the output can't be written, and 102 if memory runs out.

## Writing a script

A script has one command on each line, and a `#` at the start of a word begins a comment. A line ends with a carriage return, a line feed, or the two in that order.

| Command | What it does |
|-|-|
| `hosts a b c …` | Names two or more hosts, and has to come first. |
| `save HOST LABEL` | Saves the machine's state, and names that copy. |
| `rollback HOST LABEL` | Puts any copy that the host has written back on its disk. |
| `restart HOST…` | Restarts these hosts together. Each loses its memory. |
| `stop HOST…` | Turns them off until they're restarted. |
| `shutdown` | Puts the hosts' memory in the safe, and stops them all. |
| `powerup [HOST…]` | Empties the safe into these hosts, or all of them, which restart together. |
| `cut HOST PEER…`, `heal` | Loses every message on those links, or restores all links. |
| `status` | Shows each host, whether the safe is full, and any waiting messages. |
| `pause`, `resume` | Holds all messages and timers, or lets them run. Unless it's paused, the network runs until it's quiet after each command. |
| `deliver`, `drop` or `duplicate`, then `FROM TO [N]` | Acts on the oldest message that's waiting on a link, or the Nth. |
| `timeout HOST` | Has a waiting host ask its peers again. |

## How it works

Each host runs one machine. At the start, every machine is running a copy called `initial`, whose counter, 0, is on its disk and in every memory. That is a trusted setup, which no restart goes back to.

**To save,** a host writes its disk and has a quorum of peers hold the new counter. A **quorum** is a majority of the other hosts. The save is **confirmed** once the same peers say that they still hold it, and haven't restarted.

**To boot,** a host rebuilds its memory from the answers of half of all the hosts, rounded down. With too few answers the boot is **blocked**. Otherwise the host compares its disk with them, and gives a **verdict**: it **refuses** an older or abandoned disk, and **accepts** any other. After accepting, it reserves its next counter, by the same two rounds as a save. In two more, it has a quorum hold that the counters between its disk's and that one are **abandoned**. Then the machine boots.

So a boot abandons, for good, every newer copy that its host had written. Such a copy never boots, and a peer that remembers it is disregarded. A boot writes nothing, so a backup of the last save still boots after any number of restarts.

### Turning every host off

A cluster that loses all of its memory can't judge any disk, so planned power work goes through the **safe**. At a `shutdown`, each host that has its memory is a **giver**. The safe combines their memories, as a restart combines answers, and every host stops in the same moment. `powerup` empties it into the hosts that it names, and judges each one's disk with the safe as the only answer. Booting still takes a quorum, and the other hosts rebuild from their peers. Each command takes half of all the hosts, rounded down, or is refused and changes nothing. examples/shutdown.txt shows both.

The safe isn't on the network, so `cut` and `pause` don't affect it, and a plain `restart` never reads it.

The safe leaves out an unconfirmed save that no other giver has heard of. The shutdown says so, and either that copy or the one before it then passes the power-up, as in examples/unheard.txt. That host still gives what it remembers of the other machines, and its own counters from before the save, which the other givers may all have missed. If another giver remembers the unconfirmed save, so does the safe, and older copies are refused.

The same goes for a host that has accepted a copy newer than every answer that counted, until a quorum has confirmed its next counter. It gives the counters that it had just before it accepted, so a second shutdown leaves the copy out again.

## What's proved

The compiler proves the statements below. They hold for two or more hosts, and any order of saves, rollbacks, stops, restarts, shutdowns, power-ups and lost, late or repeated messages. "Half" means at least half of all the hosts, rounded down.

**An old copy never boots.**

- A machine never boots with a lower counter than a save that was confirmed before, and each save has a higher counter than all of its host's earlier ones. So it never boots from state older than its last confirmed save.
- Once a machine has booted, no other copy that was written before that boot ever boots.
- A save is only confirmed after a majority of peers has held its counter and then confirmed, with no restart in between. A peer only confirms a counter if it still has that, or later news of the same host.
- No counter in a host's memory survives its restart. A power-up replaces them with what the safe held.
- A host that is still rebuilding answers every request with only that fact.
- A restarted host gets no verdict, and serves nobody, until half of the hosts have answered that restart, or a power-up has emptied the safe into it.

**The safe serves once.**

- While it's full, no host has its memory.
- Only a shutdown fills it. A shutdown goes ahead if half of the hosts have their memory, and is refused otherwise. It stops every host.
- The safe then holds the latest news that any giver had of each host, apart from what a giver knew of its own unconfirmed copy.
- Only a power-up empties it. A power-up goes ahead if the safe is full and half of the hosts are named, and is refused otherwise. Each named host gets a verdict from the safe, even while the network is paused. No other command gives such a verdict, so each filling serves one power-up at most.
- A refused shutdown or power-up changes no host, and leaves the safe as it was.

**A shutdown leaves out an unconfirmed save that no other giver heard of.** This is about a machine that is running at the shutdown, and waiting for its save to be confirmed. It covers the next power-up's verdict, and no later one.

- If no other giver had heard of the save, the power-up accepts the copy that the machine last booted or had confirmed. It refuses just the disks that were ruled out before the save.
- If another giver had heard of it, the safe remembers it.
- Either way, the power-up accepts the unconfirmed copy.

**A shutdown also leaves out a copy that's waiting to boot, if it was newer than every answer that counted.** Until a quorum has confirmed its next counter, its host gives the safe what those answers told it. A host whose copy an answer had gives its counters as they are.

The safe only has an unconfirmed copy, of either kind, if another giver remembers it. A shutdown reports just the unconfirmed copies that the safe doesn't have, so the next power-up never refuses a disk because one of those is remembered. Putting that report into words is only tested.

**The current copy boots, once enough peers can answer.** That is the one that its host most recently wrote or booted, unless a restart or power-up has since accepted another.

- It's never refused, by a restart or by a power-up.
- A copy is only called rolled back if its host has written a newer one.
- After each command, unless the network is paused, a restarted host has its verdict if half of the hosts can answer it. No boot is left blocked and no save unconfirmed if a majority of the host's peers can. A peer can answer if it's on, has rebuilt its memory, and its link isn't cut. So a host that restarted with its current copy has booted by then.
- Each command ends, so hosts never go on asking one another forever.

**A verdict agrees with its explanation.**

- What a verdict says that a peer remembers is what that peer had in its memory, and sent, when this restart asked. What it says that the safe remembers is what the safe held for that host.
- A peer's counter counts, unless that peer missed the latest boot that the answers tell of, and that boot was from an older copy.
- If a counter that counts is higher than the disk's, the disk is refused as rolled back, and the refusal names the highest. Otherwise it's refused if that latest boot abandoned it, and accepted if not.
- Each write, confirmation, verdict and boot is in the text that its command returns. So is a boot with too few answers, unless the network is paused or the explanation hasn't changed.

**A verdict is about the copy that it names.**

- Every restart or power-up is judged afresh, on the copy that the last save or rollback left on the disk. Its verdict and its boot give that copy's label and counter.
- A label keeps its counter for good, and no two copies of a host share one.

### Where the proofs stop

- They assume everything that's listed under "What is trusted", below, and they don't keep a cluster from losing its memory.
- That boots and saves finish is proved for the simulated network, from any state that a script can leave it in. While it runs, nobody restarts, only cut links lose messages, and a timer only fires when no message is waiting. A real network would need such a calm spell too.
- They go from a parsed command to the text that it returns, and don't say what else that text may have in it, or in what order.
- They say nothing of a command that panics, as it would if a counter overflowed. Indexes, sums and the lookup of a label are checked at run time.

## What's only tested

Reading a script, printing the returned text, the exit codes and `generate` are only tested. So are the lines for messages, `status`, a rollback, a save that can't start, a shutdown and what it says was left out, the first line of a power-up, and a wait for peers to hold a counter. The tests also check these statements, which have no proof:

- No verdict is printed twice or made up, and no script panics. The tests play random attacks, and check each printed verdict against the script and the messages shown.
- A copy is only called abandoned if a restart or power-up accepted an older one after it was written. A copy that a boot abandoned is never accepted, or named as the reason for a refusal.
- A machine with no current copy still has some copy that boots.
- A blocked boot's explanation is only left out if it was printed before.
- A waiting host only asks again when that changes something, and the requests that it skips would have changed nothing.
- `deliver`, `drop` and `duplicate` act on the message that the script names.
- An answer that's waiting takes little memory, however many hosts there are.
- Large inputs finish promptly. The tests restart 250 hosts, power up 1,000, take 400,000 waiting messages oldest first, and play a script of two million commands.
- Hundreds of waiting hosts don't slow a rollback, a save or a `status`.

## Limits

### When a machine can stay down

- Half of the hosts, rounded up, can be without their memory at once. If more lose it without a shutdown, their boots stay blocked for good, and the other hosts can never confirm another save. The exception is a restarted host that already had an answer, which still counts and may make up the difference. After `hosts a b c d; stop b; cut a d; restart a; stop c; heal; restart b c`, with `;` for a new line, all four are running.
- After a power-up of as few hosts as it allows, restarting one of them before any other has rebuilt is enough to block the cluster in that way.
- A save that was never confirmed, and hasn't been abandoned, may boot. An answer that remembers it has older copies refused, even the last confirmed save. So if that copy is lost, the machine can stay down.
- A giver hasn't heard of a copy whose message is still waiting at the shutdown. That message can arrive after the power-up, and the copy then counts like any other unconfirmed save, until a boot abandons it.
- A restart that accepts its disk, and is cut short before it boots, may or may not have abandoned the newer copies.

### What is trusted

- Messages and the counter on a copy can't be forged, and one host's copy can't pass for another's.
- Hosts follow the rules, each restart or power-up has a new boot id, and only one instance of a host runs at a time.
- The safe keeps its contents without power, and an attacker can't copy it, alter it or roll it back. An old copy of it could vouch for an old disk, so it has to be really empty after a power-up. The hosts stop as they fill it.

### Time and memory

- Each host remembers every other, so memory grows with the square of the hosts. Restarting half of 800 takes about 110 MB, or 250 MB in between the others' saves, and powering up 2,000 takes about 520 MB.
- With `--messages`, restarting half of 800 hosts takes about 2 GB.
- Each blocked boot is explained again whenever its explanation changes, which can print gigabytes for hundreds of hosts.
- `deliver`, `drop` and `duplicate` are slow on messages far back in a long queue.

## The code

The code is in src/, where each of the first four modules is built on the one before it.

- host.stet has the rules that each host follows, over the messages in protocol.stet. snapshot.stet lets a host's answers share its memory.
- cluster.stet holds the hosts, the waiting messages and the safe, and states the claims about counters.
- network.stet adds the links that can be cut, and decides which waiting hosts should ask again.
- simulator.stet and its parts in simulator/ play a script's commands. Its `run` states the claims about named copies, explanations and finishing.
- narrator.stet puts events and waits into words.
- main.stet and script.stet read the command line and the script.
- attacker.stet writes the scripts of `generate`. The tests in attacker/ add harsher attacks, and a reader that checks their transcripts.
- Each file in rules/ has the tests of one rule, written as scripts.
- Each file in proofs/ begins by saying what it's for. The main arguments are in safety.stet (published counters are never lost), bounds.stet (no old or abandoned copy boots, and the current one isn't refused), progress.stet (it boots) and safe.stet (the safe is never out of date).

To check a change, run `stet prove --thorough` and then `stet test --thorough --scripts`. The scripts in test/ try the built program on large inputs.
