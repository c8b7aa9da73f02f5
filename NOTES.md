# Notes

## Open questions about the spec
- **What if a save was written to disk but never confirmed?** Refusing that copy would strand a machine after an ordinary power cut, so it may boot. But its counter must never be used again, or it could later pass for a newer save. So peers hold two numbers for a host: its latest save, and the counter that it has reserved for the next. A boot reserves a fresh one, by the same two rounds as a save, before the machine runs.
- **How large is a quorum?** We take a majority of a host's peers, not counting the host, for both saves and boots.
- **How does a cluster recover once too many hosts have lost their memory together?** The spec gives no way, and any reset would let a rollback through. So those boots stay blocked for good.
- **How does a cluster begin?** Every host starts out running, with counter 0 on its disk and in every memory. That is a trusted setup, which no restart goes back to.

## Rules that must always hold
1. My machine never boots from state older than its last confirmed save.
2. No save is confirmed until a quorum of peers has held its counter, and has then confirmed that they still hold it.
3. A peer that is still rebuilding its memory gives no evidence.
4. Too few answers leave my boot blocked. They never reset my counter to zero.
5. A later save always has a higher counter, so an abandoned copy can't pass for a newer one.
6. My newest copy is never refused, and it boots once a quorum of peers can answer.
