# gear

`gear` is a Linux command for a gamelan studio whose engineers share instruments and recorders. You
name the equipment that you need and a recording command. `gear` locks all of that equipment or none
of it, tells you who has it while you wait, and then runs your command. If somebody deletes a lock
file while you record, it takes the lock back or warns you loudly, and never stops the recording.

These words are used throughout:

- A **piece** is one item of equipment, such as the big gong. It has a lock file in a shared folder.
- A **session** is one `gear run`, from when it asks for its pieces, its gear, until it ends. While
  it's waiting for them, it's a **waiter**.
- A **take** is the recording itself: the session's command, and whatever that starts. It lasts
  until all of those have ended.
- A **daemon** is a process that has detached itself to run on alone, as `setsid` makes one do. A
  take doesn't wait for its daemons, and they aren't sent its signals.
- A **note** is what a session writes in a lock file to say who it is. Only the lock decides whether
  a piece is free, so a note that's left behind blocks nobody.

## Running it

Build it in this folder, and put it on your PATH:

    stet release -o out/gear
    export PATH=$PWD/out:$PATH

The studio needs one folder that every engineer can write, named in `GEAR_DIR` or with `--dir`. A
sticky folder like /tmp itself is unsupported. In this example, Ayu records for five seconds, and
Budi asks for the recorder while she has it:

    mkdir -m 777 studio
    export GEAR_DIR=$PWD/studio

    gear run --as Ayu slendro big-gong recorder -- sleep 5 &
    sleep 1
    gear run --as Budi --wait 10m pelog recorder -- echo recording &
    sleep 1
    gear status
    wait

Budi is told who has the recorder, and status shows them both. When Ayu's take ends, his command
runs. Your pids, host name and times will differ:

    gear: recorder is held by Ayu (pid 812 on booth) for 1s
    big-gong: held by Ayu (pid 812 on booth) for 2s
    pelog: free
    recorder: held by Ayu (pid 812 on booth) for 2s
    slendro: held by Ayu (pid 812 on booth) for 2s
    waiting: Budi (pid 815 on booth) for 1s, wants pelog, recorder
    recording

Budi holds nothing while he waits, and tries again after random pauses of up to a second. Without
`--wait` he'd never give up, and with `--wait 0s` he'd try once. For a real take, put your recorder
after the `--`, as in `gear run slendro recorder -- arecord take.wav`.

A piece's name has ASCII letters, digits, `-` and `.`. `"Big Gong"`, `big_gong` and `big-gong` are
one piece, whose lock is `big-gong.lock`. It's an fcntl lock, which flock(1) doesn't see. Another
program's fcntl lock on the whole file, shared or exclusive, blocks sessions too. The piece is then
`held by a process that has left no note`.

## Taking turns

Sessions are ordered by when they asked, which is when their `gear run` began.

- It's a waiter's **turn** unless an earlier session holds one of its pieces, or an earlier waiter
  whose turn it is wants one. Status lists waiters in order, and ends such a line with `(next)`.
- A session **gives way** while it's the turn of an earlier waiter that wants one of its pieces.
  That counts against `--wait`. Otherwise it takes free gear, whoever is waiting.

Say Ayu has the gong, and Budi waits for the gong and the recorder. Citra may take the recorder.
Once Ayu ends it's Budi's turn, so he starts when Citra ends, and Dewi leaves the gong alone:

    gear: giving way to Budi (pid 815 on booth), who is next for gong

A turn is a courtesy, and never a lock. **`gear run --cut-in`** never gives way, but still waits for
held gear, and has its own place and turn. A session that a running take started, on the same
folder, always cuts in.

- A waiter that starts, gives up or is killed leaves the line at once.
- One that's suspended, or stuck as on a full pipe, loses any turn within 3 seconds, and status ends
  its line with `(suspended)`. It has its old place when it goes on.
- What a killed session left running counts as an earlier session. So does a holder whose time of
  asking is unknown, such as an earlier release of `gear`, whose waiters never have a turn.
- If the folder is tidied, each waiter has its place back within 2 seconds, and may be overtaken
  until then. A take that's reclaiming a lock never gives way. Trouble with the line never stops a
  session from starting on free gear.
- **Several machines go by their own clocks,** so keep them in step. One that's behind goes first by
  that much. If two are more than about a second apart, they may take each other's waiters for
  suspended, and not give way to them. Setting a clock back puts new sessions ahead in the same way.

## Counting in

**`gear run --count-in 10s`** gives the players time to sit down. It takes the same durations as
`--wait`, and `0s` is the same as leaving it out. Once the session has its gear it says so, with the
time rounded up to whole seconds, and lets that time pass before it runs the command:

    gear: got gong, recorder; starting in 10s

- The session holds its gear meanwhile, and isn't a waiter. The time doesn't count against `--wait`.
- Ctrl-C, SIGTERM or SIGHUP ends the session and frees the gear, and the command isn't run. Under
  `nohup`, SIGHUP is ignored.
- Ctrl-Z keeps the gear, and the time runs on. The locks are checked again before the start.
- A lock file that's deleted or replaced is reclaimed, as during a take. **If a piece is lost, the
  count-in is called off.** The session says `*** LOST gong ***`, puts back the rest, and waits in
  its old place for what's left of `--wait`. Then it counts in from the beginning.
- If there are too many files open to check the locks, the session stops with 74 and says so.

## During a take

- If a lock file is deleted or replaced, `gear` locks the new one at once and says so.
- If it can't, it prints `*** LOST big-gong ***` and why, reminds you every 30 seconds, and keeps
  trying. The take goes on.
- A session that gets a piece from under a running take, between the deletion and the reclaim, isn't
  told. Only the take that lost it says so.
- The signals INT, TERM, HUP, QUIT, USR1, USR2, ALRM, WINCH, TSTP and CONT are passed on, to the
  command's process group and to what it has left running. The keyboard, Ctrl-C, Ctrl-Z and `fg`
  work.
- That misses a process that's in a group of its own, as under a script's `timeout 1h recorder`. So
  if the signal kills the command, each part of the take that was running when it came, and that it
  missed, then gets it once. Daemons don't. A wrapper such as `timeout` may pass on a copy too.
- **If the command survives the signal or exits by itself, nothing more is sent,** and the gear is
  kept for what runs on. The same goes for a Ctrl-C that goes straight from the terminal to the
  command. Once the command has ended, another signal goes to the groups that it has left.
- A take may run sessions of its own, on any folder. Each passes signals on to its own take, so the
  recorder gets one copy. If an inner `gear` has been killed, the next one out does that for it.
- Under `nohup gear run …`, SIGHUP is ignored and isn't passed on, so the take outlasts its
  terminal.
- The gear is held until the command and whatever it started have ended, apart from daemons.
- If `gear` itself is killed, the command gets SIGHUP, which it ignores under `nohup`. Nobody then
  watches its locks.
- While `gear` is stopped, the locks aren't watched. A pager in its pipeline can stop it until `fg`.
- The command doesn't get descriptors 3 to 47 from `gear`'s caller, so put a `3> file` inside it.

A background job is suspended when its command wants the terminal. A detached one, as from
`(gear run … &)`, has no `fg`. It keeps its gear and watches its locks until you end it, and says:

    gear: the command is stopped until it gets the terminal, and no shell can resume it; end this session (pid 812) to free the gear

## Exit codes

| Exit code | Meaning |
|-|-|
| the command's, or 128 + its signal | The take ran |
| 76 | The command succeeded, but a piece was lost for some of the take |
| 75 | `--wait` ran out, and nothing was run |
| 74 | The folder or a lock file can't be used, or too many files are open |
| 126, 127 | The command can't be run, or wasn't found |
| 2 | The command line is wrong |

## After `gear` has been killed

The gear is free once the command and whatever it started have ended. This time that includes
daemons, unless they close what they inherit, and the takes of any sessions inside it, killed or
not. Until then, status and messages say:

    gong: held by what Ayu's killed session left running (pid 7779, 7780 on booth) for 1s

**Free it by ending the pids shown, and never by deleting its lock file,** which would let the next
session start under a recorder that's still running. Processes that you can't see, such as another
user's, are left out, and with none it says `(on booth)`. Then ask Ayu, or root, to look there.

## Limits

- **A script or program that calls `gear` gives up the keyboard, and Ctrl-C, during the take.** To
  keep them, redirect `gear`'s input from /dev/null, as in `gear run gong -- recorder < /dev/null`.
- **A wrapper that closes inherited descriptors lets a killed session's gear go free,** though the
  recorder runs on. sudo and Python's `subprocess` both do. Have it keep them, up to number 47, as
  with `close_fds=False` in Python.
- **A script needs a `#!` line,** or it's refused with 126. Begin it with one, such as `#!/bin/sh`.
- **Sessions inside takes can wait for ever,** for each other or for their own take's piece. Give
  them `--wait`, since the outer session's doesn't cover them.
- **`gear run gong -- setsid recorder` frees the gong at once,** while the recorder runs on, because
  `setsid` makes it a daemon. Leave `setsid` out.
- **Ctrl-Z doesn't pause a recorder that a script runs under `timeout`,** but it does stop `gear`
  from watching the locks until `fg`.
- **A backup of the folder by `cp -al` makes every piece unusable,** since it gives each file a
  second hard link. Sessions then stop with 74, though status calls the pieces free. Delete the
  .lock files, and the .waiting files too, or no waiter is listed or has a turn.

## What is proved

`stet prove` shows that these statements hold for every input. They're about the calls that `gear`
makes and the answers that it gets, so they take it on trust that the system's locks and signals
work. Where one says that something was found, the search for it is only tested.

**Getting the gear**
- The command starts only after an attempt in which the system granted a lock for every piece named
  before the `--`, with none of them let go and each then seen in place.
- Only a live lock, a lock file that vanishes, giving way or an error can block an attempt. A lock's
  age never frees it.
- An attempt that's blocked has put back its locks, and a session only pauses with all of them put
  back. If Ctrl-Z comes during an attempt, they're put back before it takes effect.
- Each pause is a new random draw, from 25 ms to 1 s, under a ceiling that doubles up to 1 s. It's
  only cut short to what's left of `--wait`.

**Who has a piece**
- A look at a lock calls it held exactly if the system says that it's locked. It only names a
  session from a note that the holder has marked as written, and only if it has just found no lock
  on the whole file.
- Each session keeps a second lock, its pulse, which begins before its note counts. A look only
  calls it killed if the pulse has gone, and only calls it alive if the pulse is there or the note
  is an earlier release's.

**Turns**
- Given the waiters in order and who holds what, the turns follow the rule above exactly. No piece
  is promised to two waiters, and none to a suspended one.
- A session only gives way to a waiter that asked earlier and isn't suspended. Reading the line
  can't fail, and a reclaim never reads it.
- Unless it was told to cut in or was found to be part of a take, a session only gets its gear if,
  after taking its locks, it finds that no earlier waiter who wants any of it has the turn.

**The count-in**
- The command only starts once the whole count-in has passed since the session last got its gear,
  and a check after that has found all of its locks in place.
- If a check finds a piece lost, a LOST message that names it is queued, and the gear is put back
  before the session waits again. If too many files are open, the count-in fails instead.

**The take**
- A check of the locks leaves each piece either lost or secure, which means that its lock was just
  taken or just seen in place. It only lets go of a lock whose file was deleted or replaced.
- A check can't fail or panic, and sends the take no signal. There's one more after the take has
  ended, and one before a suspended take goes on.
- Each new loss is announced by name. A message only leaves the queue of unsent ones by being
  handed to standard error, and the rest are handed over when the take ends.
- Each lock is handed to the code that keeps it if `gear` is killed, before the command starts or in
  the check that takes it.
- A take only ends once its command has, and a search has found nothing left running. If the search
  finds a stopped process, the take is sent SIGCONT.
- A session exits with 0 only if its command did, and no check during the take found a loss. After
  such a loss it's 76 in place of 0. A command's own failure code is kept, and a signal gives 128
  plus its number.

**Signals**
- Until the command ends, each signal that `gear` catches and reads is sent to the command's process
  group, even one that came while `gear` was suspended. No group is sent it twice, and the only
  signal that `gear` adds is SIGCONT.
- A signal is only sent a second way once it has killed the command. It then goes to no process
  twice, and only to one that was found running in a group that it hadn't been sent to, and that no
  inner session was found to answer for.

The compiler also checks that `gear` never removes or renames a file, starts a program in just one
place, and only sends a signal to pass one on or to suspend itself. Apart from that, the command
gets SIGHUP if `gear` is killed, and would be killed if `gear` panicked.

## What is only tested

These things are tested, on a simulated machine or with real processes, but aren't proved.

- **Getting the gear.** Tests show that a session gets its gear once it's free, and that competing
  sessions never share a piece. They cover the options, which spellings are one piece, how long a
  session sleeps, what's left of `--wait`, and the limit on open files.
- **Who has a piece.** Tests cover which locks are looked at, a lock that changes during a look, and
  the pids that are shown. They show that the pulse ends with `gear` and no sooner.
- **Turns.** Tests cover finding the waiters and the holders, their order, who's suspended, which
  sessions are part of a take, and races between sessions.
- **The count-in.** Tests show that it ends, that its time runs from the "got" line, and that a
  signal stops it.
- **The take.** Tests show that the right files are checked promptly, that a reclaim succeeds when
  it can, and that a killed session's gear stays locked, also inside other sessions. They cover the
  search for what's left running, `nohup`, the terminal and detached takes.
- **Signals.** Tests cover which signals are caught, and finding the processes that they're for.
  They show that each of those gets just one copy, even under several sessions, and that `gear` ends
  by the signal that ended its command.
- **Messages.** Tests cover what's printed and how soon, including the reminders and the summary.

Several user accounts, several machines and network file systems aren't tested at all. On a network
file system, a deletion by another machine is only found by the check that runs four times a second.

## Working on it

Run `stet prove` and `stet test --scripts`. The scripts in test/ need Python 3 and bash, and share
test/studio.py. NOTES.md has the rules that must always hold, and the finer ones that aren't here.

In src/, main.stet calls preparation.stet to get the gear, and then takes.stet to run the take.

| For | Read |
|-|-|
| The folder and its locks | folders, locks, lock_bytes, leases, notes, pieces |
| Getting the gear | waiting, delays, kit, count_in |
| Turns | turns, waiting_line, seats, ancestry |
| Watching the locks | lookout, holds, alarms, escrow |
| Running the command | commands, recording, jobs, tty, leftovers, exit_codes |
| Which processes belong to a take | members, relays, processes |
| Passing signals on | forwarding, missed |
| What's printed | status, wording, messages |
