# gear

Locks all the equipment that a recording session needs, or none of it, runs the session's command,
and notices if a lock file is deleted underneath it. It's for Linux.

## Running it

Build it with `stet release -o out/gear`, and put `out` on your PATH. Make one folder that every
engineer can write, and name it in `GEAR_DIR` or with `--dir`. A sticky one like /tmp is
unsupported.

    mkdir -m 777 studio
    export GEAR_DIR=$PWD/studio

    gear run --as Ayu slendro big-gong recorder -- sleep 5 &
    sleep 1
    gear run --as Budi --wait 10m pelog recorder -- echo recording &
    sleep 1
    gear status

Budi is told `gear: recorder is held by Ayu (pid 812 on booth) for 1s`, holds nothing, and tries
again after random waits of up to a second. Without `--wait` he'd never give up, and with
`--wait 0s` he'd try once. `gear status` prints:

    big-gong: held by Ayu (pid 812 on booth) for 2s
    pelog: free
    recorder: held by Ayu (pid 812 on booth) for 2s
    slendro: held by Ayu (pid 812 on booth) for 2s
    waiting: Budi (pid 815 on booth) for 1s, wants pelog, recorder

A piece's name has ASCII letters, digits, `-` and `.`. `"Big Gong"`, `big_gong` and `big-gong` are
one piece, whose lock is `big-gong.lock`. It's an fcntl lock, which flock(1) doesn't see. Another
program's fcntl lock on the whole file, shared or exclusive, blocks sessions too. The piece is then
`held by a process that has left no note`.

## Taking turns

Sessions are ordered by when they asked, which is when their `gear run` began.

- It's a waiter's **turn** unless an earlier session holds one of its pieces, or an earlier waiter
  whose turn it is wants one. Status lists waiters in order, and ends such a line with `(next)`.
- A session **gives way** while it's the turn of an earlier waiter that wants one of its pieces.
  That counts against `--wait`. Otherwise it takes free gear, whoever is waiting.

Say Ayu has the gong, and Budi waits for the gong and the recorder. Citra may take the recorder.
Once Ayu ends it's Budi's turn, so he starts when Citra ends, and Dewi leaves the gong alone:

    gear: giving way to Budi (pid 815 on booth), who is next for gong

A turn is a courtesy, and never a lock. **`gear run --cut-in`** never gives way, but still waits for
held gear, and has its own place and turn. A session that a running take started, on the same
folder, always cuts in.

- A waiter that starts, gives up or is killed leaves the line at once.
- One that's suspended, or stuck as on a full pipe, loses any turn within 3 seconds, and status ends
  its line with `(suspended)`. It has its old place when it goes on.
- A killed session's leftovers count as an earlier session. So does a holder whose time of asking is
  unknown, such as an earlier release. A waiter of an earlier release never has a turn.
- If the folder is tidied, each waiter has its place back within 2 seconds, and may be overtaken
  until then. A take that's reclaiming a lock never gives way. Trouble with the line never stops a
  session from starting on free gear.
- **Several machines go by their own clocks,** so keep them in step. One that's behind goes first by
  that much. If two are more than about a second apart, they may take each other's waiters for
  suspended, and not give way to them. Setting a clock back puts new sessions ahead in the same way.

## Counting in

**`gear run --count-in 10s`** gives the players time to sit down. It takes the same durations as
`--wait`, and `0s` is the same as leaving it out. Once the session has its gear it says so, with the
time rounded up to whole seconds, and lets that time pass before it runs the command:

    gear: got gong, recorder; starting in 10s

- The session holds its gear meanwhile, and isn't a waiter. The time doesn't count against `--wait`.
- Ctrl-C, SIGTERM or SIGHUP ends the session and frees the gear, and the command isn't run. Under
  `nohup`, SIGHUP is ignored.
- Ctrl-Z keeps the gear, and the time runs on. The locks are checked again before the start.
- A lock file that's deleted or replaced is reclaimed, as during a take. **If a piece is lost, the
  count-in is called off.** The session says `*** LOST gong ***`, puts back the rest, and waits in
  its old place for what's left of `--wait`. Then it counts in from the beginning.
- If there are too many files open to check the locks, the session stops with 74 and says so.

## During a take

- If a lock file is deleted or replaced, `gear` locks the new one at once and says so.
- If it can't, it prints `*** LOST big-gong ***` and why, reminds you every 30 seconds, and keeps
  trying. The take goes on.
- A session that gets a piece from under a running take, between the deletion and the reclaim, isn't
  told. Only the take that lost it says so.
- The signals INT, TERM, HUP, QUIT, USR1, USR2, ALRM, WINCH, TSTP and CONT are passed on, to the
  command's process group and to what it has left running. The keyboard, Ctrl-C, Ctrl-Z and `fg`
  work.
- That misses a process that's in a group of its own, as under a script's `timeout 1h recorder`. So
  if the signal kills the command, each part of the take that was running when it came, and that it
  missed, then gets it once. Daemons don't. A wrapper such as `timeout` may pass on a copy too.
- **If the command survives the signal or exits by itself, nothing more is sent,** and the gear is
  kept for what runs on. Nor is it for a Ctrl-C that goes straight from the terminal to the command.
  Once the command has ended, another signal goes to the groups that it has left.
- A take may run sessions of its own, on any folder. Each passes signals on to its own take, so the
  recorder gets one copy. If an inner `gear` has been killed, the next one out does that for it.
- Under `nohup gear run …`, SIGHUP is ignored and isn't passed on, so the take outlasts its
  terminal.
- The gear is held until the command and whatever it started have ended, apart from daemons.
- If `gear` itself is killed, the command gets SIGHUP, which it ignores under `nohup`. Nobody then
  watches its locks.
- While `gear` is stopped, the locks aren't watched. A pager in its pipeline can stop it until `fg`.
- The command doesn't get descriptors 3 to 47 from `gear`'s caller, so put a `3> file` inside it.

A background job is suspended when its command wants the terminal. A detached one, as from
`(gear run … &)`, has no `fg`. It keeps its gear and watches its locks until you end it, and says:

    gear: the command is stopped until it gets the terminal, and no shell can resume it; end this session (pid 812) to free the gear

| Exit code | Meaning |
|-|-|
| the command's, or 128 + its signal | The take ran |
| 76 | The command succeeded, but a piece was lost for some of the take |
| 75 | `--wait` ran out, and nothing was run |
| 74 | The folder or a lock file can't be used, or too many files are open |
| 126, 127 | The command can't be run, or wasn't found |
| 2 | The command line is wrong |

## After `gear` has been killed

The gear is free once the command and whatever it started have ended. This time that includes
daemons, unless they close what they inherit, and the takes of any sessions inside it, killed or
not. Until then, status and messages say:

    gong: held by what Ayu's killed session left running (pid 7779, 7780 on booth) for 1s

**Free it by ending the pids shown, and never by deleting its lock file,** which would let the next
session start under a recorder that's still running. Processes that you can't see, such as another
user's, are left out, and with none it says `(on booth)`. Then ask Ayu, or root, to look there.

## Limits

- **A script or program that calls `gear` gives up the keyboard, and Ctrl-C, during the take.** To
  keep them, redirect `gear`'s input from /dev/null, as in `gear run gong -- recorder < /dev/null`.
- **A wrapper that closes inherited descriptors lets a killed session's gear go free,** though the
  recorder runs on. sudo and Python's `subprocess` both do. Have it keep them, up to number 47, as
  with `close_fds=False` in Python.
- **A script needs a `#!` line,** or it's refused with 126. Begin it with one, such as `#!/bin/sh`.
- **Sessions inside takes can wait for ever,** for each other or for their own take's piece. Give
  them `--wait`, since the outer session's doesn't cover them.
- **`gear run gong -- setsid recorder` frees the gong at once,** while the recorder runs on, because
  `setsid` makes it a daemon. Leave `setsid` out.
- **Ctrl-Z doesn't pause a recorder that a script runs under `timeout`,** but it does stop `gear`
  from watching the locks until `fg`.
- **A backup of the folder by `cp -al` makes every piece unusable,** since it gives each file a second
  hard link. Sessions then stop with 74, though status calls the pieces free. Delete the .lock files,
  and the .waiting files too, or no waiter is listed or has a turn.

## How sure it is

The proofs are about the calls that `gear` makes and the answers that it gets. They take it on
trust that the system's locks and signals work. Each item says where its proof stops.

Proved, about getting the gear:
- The command starts only after an attempt in which the system granted a lock for every piece named
  before the `--`, with none of them let go and each then seen in place. Reading the options, and
  which spellings are one piece, are only tested.
- An attempt is only blocked or put off by a live lock, a lock file that vanishes during it, or
  giving way, though it can also fail with an error if the folder or a file is unusable. It only
  reads the clock to read the line, so a lock's age never frees it.
- An attempt that's blocked, or fails, has put back its locks, and a session only backs off with all
  of them put back. Ctrl-Z is caught during an attempt, and they're put back before it takes effect.
- Each pause is a new random draw, from 25 ms to 1 s, under a ceiling that doubles up to 1 s. It's
  only cut short to what's left of `--wait`. Working that out, and the sleep, are only tested.
- A look at a lock calls it held exactly if the system says that it's locked, and reads its note
  only once the holder has marked it as signed. It only names a session if it has just found no lock
  on the whole file. A look takes several calls, so a lock that changes during one is only tested.
- Each session keeps a second lock, its pulse, which begins before its note is signed. A look only
  calls it killed if the system says that the pulse has gone, and only calls it alive if it's there,
  unless the note is an earlier release's. That the pulse ends with `gear` and no sooner, which
  locks are looked at, the pids, and what's printed about holders and waiters, are only tested.

Proved, about turns:
- From a list of waiters in order and of who holds what, the turns are worked out exactly by the
  rule above. No piece is promised to two waiters, and none to a suspended one.
- A session only gives way to a waiter that asked earlier and isn't suspended. Reading the line
  can't fail, and a reclaim never reads it.
- Unless it was told to cut in or was found to be part of a take, a session only gets its gear if,
  after taking its locks, it finds that no earlier waiter who wants any of it has the turn.
- Only tested: finding the waiters and the holders, their order, who's suspended, what's part of a
  take, and what's printed. So are races between sessions, since the line is read a file at a time.

Proved, about the count-in:
- The command only starts once the whole count-in has passed since the session last got its gear,
  and a check after that has found all of its locks in place.
- If a check finds a piece lost, a LOST message that names it is queued, and the gear is put back
  before the session waits again. The one exception is a check that finds too many files open, which
  ends the count-in with an error.
- Only tested: that the LOST message is then printed, how soon a loss is found, the "got" line and
  that the time runs from it, that the count-in ever ends, what's left of `--wait`, and signals.

Proved, about the take:
- A check of the locks leaves each piece either secure or lost. It's secure only if its lock was
  just taken, or its file was just found to be the one that's locked. A lock is only let go once its
  file is seen to be deleted or replaced. Looking at the right path, and promptly, are only tested.
- A check can't fail or panic, and sends the take no signal.
- The locks are checked once more after the take has ended, and before a suspended take goes on.
- Each new loss is announced by name. A message only leaves the queue of unsent ones by being
  handed to standard error, and the rest are handed over when the take ends. How soon one appears,
  the reminders and the closing summary are only tested.
- Each lock is handed to the code that keeps it if `gear` is killed, before the command starts or in
  the check that takes it. That it's then kept, also inside other sessions, is only tested.
- Until the command ends, each signal that `gear` catches and reads is sent to the command's process
  group, even one that came while `gear` was suspended. No group is sent it twice, and the only
  signal that `gear` adds is SIGCONT. Which signals it catches, and that they reach what the command
  has left running, are only tested.
- A signal is only sent a second way once it has killed the command. It then goes to no process
  twice, and only to one that was found running in a group that it hadn't been sent to. Nor does
  it go to one that an inner session was found to answer for. Finding those, that each of the rest
  gets it, and that several sessions together send just one copy, are only tested.
- A take only ends once its command has, and a search has found nothing left running. If it finds
  a stopped leftover, the take is sent SIGCONT. The search, and which processes count, are only
  tested.
- A session exits with 0 only if the system said that its command did, and no check during the take
  found a loss. After such a loss it's 76 in place of 0. A command's own failure code is kept, and a
  signal gives 128 plus its number. Ending by that same signal is only tested.

The compiler also checks that `gear` never removes or renames a file, starts a program in just one
place, and only sends a signal to pass one on or to suspend itself. Apart from that, the command
gets SIGHUP if `gear` is killed, and would be killed if `gear` panicked.

Only tested, on a simulated machine and with real processes: that a session gets its gear once it's
free, that competing sessions never share a piece, that a reclaim succeeds when it can, `nohup`, the
terminal, detached takes, crashes and the limit on open files. The scripts in test/ need Python 3
and bash.

Not tested: several user accounts or machines, and network file systems. On those, a deletion by
another machine is only found by the check that runs four times a second.
