# Notes

README.md explains the words that are used here. No question about the spec is open.

## Rules that must always hold
1. My recording never starts without all of its gear, or before my count-in has run its full length.
2. While I wait, I hold none of my gear, and I'm told who has it.
3. While it's my turn, no later session gets any of my gear, unless it cuts in.
4. Waiters never just wait for each other, and a dead or suspended one holds nobody up for long.
5. Nobody else gets my gear while my take runs, however long that is, as long as its lock files are
   left alone. That includes a killed session's recorder that runs on, also inside other sessions.
6. If one of my lock files vanishes, I get the lock back or I'm loudly told that it's lost. Trouble
   with a lock never kills my take.
7. A signal that I send reaches my recorder once, however many sessions that's inside. `gear` never
   sends it to the same process twice.
8. If I start my session under `nohup`, a SIGHUP or a closed terminal ends neither my wait nor my
   take. The signal then isn't passed on.
9. My take's failure is never hidden.
10. A crashed session's leftover note blocks nobody.
11. A session that's over is never shown as the holder. A killed one is never shown as if it were
    alive, nor a live one as killed.

## Other rules

### The folder
- Lock files stay when a session ends, with its note in them. They have mode 666, so the folder's
  permissions alone decide who may use them.
- A link, a folder or a file with a second hard link in place of a lock file is refused.
- A folder that's removed under a running or waiting session is put back with its mode and group.
  So `rm -r` on it may complain that it isn't empty. One that's named by a link isn't put back.

### Waiting
- The wait between attempts is between half of a ceiling and all of it. The ceiling begins at 50 ms.
- A waiter names each holder once, and again only when that changes or is killed. A change in the
  pids that a killed session left doesn't count.
- Ctrl-Z during an attempt only suspends a waiter once it has put back its locks. SIGSTOP can't be
  put off like that, so after its first attempt a waiter locks nothing until all of its gear looks
  free. A session that's stopped just as it takes its gear keeps that, like a suspended take.

### Turns
- Sessions that asked in the same microsecond are ordered by host name, and then by pid.
- A session joins the line when its first attempt fails, so one with `--wait 0s` never does.
- A waiter is suspended once it has made no attempt for 2.5 seconds, whether or not it was next. The
  locks of an attempt that's under way take nobody's turn, unless it stalls for as long.
- A "giving way" line has its pieces in the order of status's `wants`. A session that then gives up
  names the first piece on the first such line.
- A waiter that can't get a place in the line says so once. It has no turn, but still gives way.
- A waiter whose place can't be read is passed over, and a piece that can't be looked at counts as
  held by an earlier session.
- A session that a take started, and that began waiting while the take ran, goes on cutting in after
  the take has ended. One that a daemon starts after the take's end doesn't cut in. A take that runs
  on after its `gear` was killed is still a running take.

### The count-in
- A count-in is timed from when its line has been written, and only ends once every message has
  been. While standard error is stalled, the session keeps its gear and watches its locks.
- A piece that's lost during a count-in wasn't lost from the take, so it doesn't lead to 76.

### Starting and ending the command
- A missing command is reported before any waiting. A script with no `#!` line is only refused once
  the gear is free and any count-in is over.
- Under `nohup`, the command is started by way of the `nohup` on PATH. If there's none, or SIGHUP
  was ignored in some other way and a standard stream is still a terminal, only `gear` ignores
  SIGHUP.
- If SIGINT, SIGTERM or SIGHUP ended the command, `gear` ends by that signal too.
- A process that `gear`'s caller started, like the tee in `2> >(tee log)`, isn't part of the take.
  Nor is its orphan, unless that's in a process group that none of `gear`'s children began in.
- A process that the command leaves behind is continued if it's stopped, since no shell knows of it.

### Lost pieces
- A holder with no note, or a failure, is retried for about 100 ms before a piece is called lost.
- A piece counts as lost if another session used it between the deletion and the reclaim, or while
  its lock file can't be looked at. A use goes unnoticed if, while `gear` is stopped, that session's
  lock file is deleted too, or the first one is moved back.

### Signals
- A process that starts after a signal has come, such as a trap's, isn't sent it when the command
  dies. Nor is one that leaves the command's group in the instant that the signal is passed on.
- A command that catches a signal and later ends by it was killed by it, however much later. If it
  survives one signal and is killed by the next, only that one goes to what it missed.
- An inner session's take is left to it, even while it's stopped or under `nohup`. If its script
  survives a signal, its recorder gets just what that script sends, even if the signal kills the
  outer command.
- An inner session of an earlier release, or in a sandbox with its own /proc, isn't known for one,
  so its take may get a signal twice.

### The terminal
- A suspended take keeps its gear.
- If the command's input or output is redirected, it gets the terminal only when it first uses it.
  Under a wrapper such as `timeout`, that can take a quarter of a second, and relies on /proc to say
  which signal stopped the recorder. It may not for another user's process, or on an old kernel.
- A take that no shell can resume says so once, however often it asks for the terminal. Inside other
  sessions, the one whose command asked says it. The command is continued at each signal that's
  passed on, and when the terminal goes.
- A job that was disowned, or a `timeout … gear run` in a script that's a job, is suspended without
  that line.
- Under `stty tostop`, a waiter or a count-in in the background is stopped when it prints. The
  count-in keeps its gear.
- During a take under `stty tostop`, `gear` borrows the terminal from its command for an instant to
  print. In the background, or while a leftover has the terminal, it keeps watching and prints once
  it can. It never seizes the terminal, so a take that no shell can resume then says nothing, unless
  standard error is redirected.

### Descriptors and killed sessions
- A session has two descriptors open for each piece, which count against its hard `ulimit -n`. To
  start its command it needs a limit of 62, and one more for each session that it's inside.
- The command gets the descriptors above 47 that `gear` was given, as from bash's `<(…)`.
- The command inherits descriptor 47, which keeps its gear locked if `gear` is killed. After a few
  hundred reclaims or losses in one take, new locks aren't covered by it, and `gear` says so. Nor
  are some from the start, if the session's pieces use most of its `ulimit -n`.
- Inside other sessions, the command inherits theirs too, as 46, 45 and so on down to 10. That takes
  Linux 5.14.
- A killed session's pids are only shown on the host where it ran, and from Linux 5.14. One that's
  more than 38 sessions out from the recorder keeps its gear, but doesn't show that pid.

### Earlier releases
- A waiter of an earlier release is listed by when it began waiting, and is never called suspended.
- A session of an earlier release is always shown by its own name, even if it has been killed.
