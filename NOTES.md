# Notes

## Open questions
- **Should a take that lost a piece count as a failure?** The spec only says to report it loudly.
  Today a command that succeeds then exits with 76, so that a script can't miss it.
- **What should happen to a take if `gear` itself is killed?** Today the command is sent SIGHUP,
  since nobody is watching its locks any more, and whatever runs on keeps the gear until it ends.
- **Should the longest waiter go first?** The spec asks for random retries, so today there's no
  queue, and small sessions can keep overtaking one that needs a lot of gear.

## Rules that must always hold
1. My recording never starts without all of its gear.
2. While I wait, I hold none of my gear, and I'm told who has it.
3. Nobody else gets my gear while my take runs, however long that is, as long as its lock files
   are left alone.
4. A crashed session's leftover note blocks nobody, and is never shown as the holder.
5. If one of my lock files vanishes, I get the lock back or I'm loudly told that it's lost.
6. Trouble with a lock never kills my take.
7. A signal that I send reaches my take once, and I get its exit code.
