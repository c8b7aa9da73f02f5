# Reviews

## 2027-01-08, at 17f85e2

**No bug was found.** No old or abandoned copy booted, no current copy was refused, and nothing panicked. In the scripts below, `;` stands for a new line.

### What was tried
- The eight examples and the 22 given cases. All match, apart from the old case that turns.jsonl replaces.
- 10,000 random attacks on 2 to 7 hosts (1.75 million commands), made without `generate`. They mix saves, rollbacks, cuts, outages, shutdowns, partial and refused power-ups, and late, lost and repeated messages. A separate checker judged the printed verdicts and shutdown lines by their labels, and `--messages` changed none of them.
- 1,000 seeds of `generate | run`. Each ran, and ended with the safe empty.
- Odd scripts: a byte order mark, CRLF, tabs, Unicode, quotes, hosts that are named like commands, repeated names, and message positions at their limits. Also wrong arguments, unreadable files, a full output device and too little memory, which give the exit codes in README.md.
- Large runs: a power-up of 2,000 hosts (7 s, 514 MB), 500 hosts that restart in turn (0.5 s), and 100,000 shutdowns and power-ups (0.7 s).

### For the owner to decide
Each of these was seen, and follows a ticket, README.md or NOTES.md. The worst come first.

1. **One `restart` after a small power-up can end the whole cluster, with no warning.**
   `hosts a b c; save a monday; shutdown; rollback a initial; powerup a; rollback a monday; restart a; restart b c`
   Putting the right disk back and restarting is the natural answer to a's refusal. But a had the only memory, and the safe is empty, so all three are blocked for good. Should `powerup` warn that the others have to be restarted first?
2. **A save that the safe left out can still keep the machine down for good.**
   `hosts a b c; save a monday; pause; save a tuesday; shutdown; rollback a monday; powerup a b; resume; restart a c`
   The power-up accepts "monday". Then b gets tuesday's waiting message, and every later restart and power-up refuses "monday". NOTES.md advises naming the host in `powerup`, but a is named here: it also has to finish booting. `powerup b c; resume; restart a` ends the same way. Should a message from before a shutdown count after it?
3. **A second shutdown puts a save in the safe that was never confirmed, and that no other host heard of.**
   `hosts a b c; save a monday; cut a b c; save a tuesday; shutdown; powerup; shutdown; heal; rollback a monday; powerup`
   "monday" is refused for good. It boots with `stop a` and `restart a` in place of the second shutdown and power-up, so this is the harm that the last ticket was about. But a is waiting to boot "tuesday" at that shutdown, and the ticket says that a host in any other state gives what it did before. Should that copy be left out too? Rule 10 in NOTES.md reads as if it were, and so did README.md.
4. **A shutdown spreads a lost save from one peer to every host.**
   `hosts a b c; save a monday; cut a c; save a tuesday; shutdown; rollback a monday; powerup`
   "monday" is refused for good, as the ticket asks. Before the shutdown, a restart that c answered would have accepted it. Should an operator be able to give up a lost, unconfirmed copy? That would settle 2 and 3 as well.
5. **A copy that was refused as abandoned can boot afterward,** if the restart that abandoned it was cut short and a different peer answers. NOTES.md asks about this. The refusal's words don't show that it isn't final.
6. **`#` starts a comment even inside a label.** `hosts a b; save a v#2; rollback a v#1; restart a` boots, since both labels are read as "v".
7. **Two kinds of run are slow with 500 hosts.** Stopping them all and restarting them one at a time prints 2.7 GB in 24 s, as each blocked boot is explained again after each restart. Dropping 125,000 waiting messages, the last host's first, takes 21 s.

### Also noticed
NOTES.md says that boots stay blocked for good once more than half of the hosts, rounded up, are without their memory. They can recover if one already had an answer, which does no harm: `hosts a b c d; stop b; cut a d; restart a; stop c; heal; restart b c`.

## 2027-01-08, at ad56a7d

This review looked where the one above didn't. It found **two bugs, both in what a large cluster costs to run,** and no wrong verdict or panic. The shell commands below write scripts for `run`, with this helper:

    h() { seq -f 'h%g' -s ' ' $1 $2; }

### Bugs

1. **While many hosts are waiting, every command is slow, so a script of seconds takes minutes.** Power up half of 1,000 hosts, restore the others' disks, and restart those:

       echo "hosts $(h 1 1000)"; seq -f 'save h%g monday' 1000; echo shutdown
       echo "powerup $(h 1 500)"
       seq -f 'rollback h%g monday' 501 1000
       echo "restart $(h 501 1000)"

   - **Right:** about 7 s. That's what it takes with the rollbacks before the `powerup`, which prints the same lines in another order. A rollback only changes one disk, and README.md says that a power-up of 1,000 hosts finishes promptly.
   - **Seen:** 205 s. After such a power-up, even `status` takes 0.4 s each time.
   - Unconfirmed saves do it too. Cut each of h1 to h500 from all of h501 to h1000, save once on every host, and `heal`. That takes 422 s, and 4 s with `pause` and `resume` around the saves.
   - This isn't point 7 above, where the time goes with gigabytes of output. Here the slow and fast runs print the same amount, about 40 MB.

2. **Restarts that overlap saves take gigabytes of memory.** Restart half of 800 hosts while the others save:

       echo "hosts $(h 1 800)"; echo pause
       for i in $(seq 400); do echo "save h$((400 + i)) x"; echo "restart h$i"; done
       echo resume

   - **Right:** about 150 MB. That's what it takes with all the saves before the restarts, which prints the same lines in another order. README.md says that memory grows with the square of the hosts, and that restarting half of 800 takes about 110 MB.
   - **Seen:** 4.0 GB, and it grows with the cube: 70 MB for 200 hosts, 520 MB for 400, and 7.8 GB for 1,000.

### What else was tried
- Every sequence of up to four moves on three hosts (103,000 scripts). A move is a save that both, one or neither of the peers hear of, a restart from one of the last three copies that finishes or is cut short in either publication, a peer's restart, or a shutdown and power-up. A separate checker read the output for rules that are only tested. No copy was wrongly called abandoned, none that a boot abandoned was accepted or given as a reason, `status` agreed with the verdicts, and some copy always booted at the end.
- A script cut short at each of its 668 bytes, read through a link or a pipe, or appended to by its own run, and `run` piped into itself.
- Labels with joiners or combining accents, and `generate` with no steps, the extreme seeds and 800 hosts.

### For the owner to decide
- **Should README.md say what `--messages` costs?** Restarting half of 800 hosts with it takes 2 GB, to print 1 GB.
- **Should a carriage return alone end a line, or be refused?** It's read as a space, so `hosts a b c\rstatus\r` makes four hosts, one called "status", and exits 0.
