# Reviews

## 2027-01-08, at 17f85e2

**No bug was found.** No old or abandoned copy booted, no current copy was refused, and nothing panicked. In the scripts below, `;` stands for a new line.

### What was tried
- The eight examples and the 22 given cases. All match, apart from the old case that turns.jsonl replaces.
- 10,000 random attacks on 2 to 7 hosts (1.75 million commands), made without `generate`. They mix saves, rollbacks, cuts, outages, shutdowns, partial and refused power-ups, and late, lost and repeated messages. A separate checker judged the printed verdicts and shutdown lines by their labels, and `--messages` changed none of them.
- 1,000 seeds of `generate | run`. Each ran, and ended with the safe empty.
- Odd scripts: a byte order mark, CRLF, tabs, Unicode, quotes, hosts that are named like commands, repeated names, and message positions at their limits. Also wrong arguments, unreadable files, a full output device and too little memory, which give the exit codes in README.md.
- Large runs: a power-up of 2,000 hosts (7 s, 514 MB), 500 hosts that restart in turn (0.5 s), and 100,000 shutdowns and power-ups (0.7 s).

### For the owner to decide
Each of these was seen, and follows a ticket, README.md or NOTES.md. The worst come first.

1. **One `restart` after a small power-up can end the whole cluster, with no warning.**
   `hosts a b c; save a monday; shutdown; rollback a initial; powerup a; rollback a monday; restart a; restart b c`
   Putting the right disk back and restarting is the natural answer to a's refusal. But a had the only memory, and the safe is empty, so all three are blocked for good. Should `powerup` warn that the others have to be restarted first?
2. **A save that the safe left out can still keep the machine down for good.**
   `hosts a b c; save a monday; pause; save a tuesday; shutdown; rollback a monday; powerup a b; resume; restart a c`
   The power-up accepts "monday". Then b gets tuesday's waiting message, and every later restart and power-up refuses "monday". NOTES.md advises naming the host in `powerup`, but a is named here: it also has to finish booting. `powerup b c; resume; restart a` ends the same way. Should a message from before a shutdown count after it?
3. **A second shutdown puts a save in the safe that was never confirmed, and that no other host heard of.**
   `hosts a b c; save a monday; cut a b c; save a tuesday; shutdown; powerup; shutdown; heal; rollback a monday; powerup`
   "monday" is refused for good. It boots with `stop a` and `restart a` in place of the second shutdown and power-up, so this is the harm that the last ticket was about. But a is waiting to boot "tuesday" at that shutdown, and the ticket says that a host in any other state gives what it did before. Should that copy be left out too? Rule 10 in NOTES.md reads as if it were, and so did README.md.
4. **A shutdown spreads a lost save from one peer to every host.**
   `hosts a b c; save a monday; cut a c; save a tuesday; shutdown; rollback a monday; powerup`
   "monday" is refused for good, as the ticket asks. Before the shutdown, a restart that c answered would have accepted it. Should an operator be able to give up a lost, unconfirmed copy? That would settle 2 and 3 as well.
5. **A copy that was refused as abandoned can boot afterward,** if the restart that abandoned it was cut short and a different peer answers. NOTES.md asks about this. The refusal's words don't show that it isn't final.
6. **`#` starts a comment even inside a label.** `hosts a b; save a v#2; rollback a v#1; restart a` boots, since both labels are read as "v".
7. **Two kinds of run are slow with 500 hosts.** Stopping them all and restarting them one at a time prints 2.7 GB in 24 s, as each blocked boot is explained again after each restart. Dropping 125,000 waiting messages, the last host's first, takes 21 s.

### Also noticed
NOTES.md says that boots stay blocked for good once more than half of the hosts, rounded up, are without their memory. They can recover if one already had an answer, which does no harm: `hosts a b c d; stop b; cut a d; restart a; stop c; heal; restart b c`.
