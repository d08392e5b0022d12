# gear

Locks all the equipment that a recording session needs, or none of it, runs the session's command,
and notices if a lock file is deleted underneath it. It's for Linux.

## Running it

Build it with `stet release -o out/gear`, and put `out` on your PATH. Make one folder that every
engineer can write (not a sticky one like /tmp), and name it in `GEAR_DIR` or with `--dir`.

    mkdir -m 777 studio
    export GEAR_DIR=$PWD/studio

    gear run --as Ayu slendro big-gong recorder -- sleep 5 &
    sleep 1
    gear run --as Budi --wait 10m pelog recorder -- echo recording &
    sleep 1
    gear status

Budi is told `gear: recorder is held by Ayu (pid 812 on booth) for 1s`, holds nothing, and tries
again after random waits of up to a second. Without `--wait` he'd never give up, and with
`--wait 0s` he'd try once. `gear status` prints:

    big-gong: held by Ayu (pid 812 on booth) for 2s
    pelog: free
    recorder: held by Ayu (pid 812 on booth) for 2s
    slendro: held by Ayu (pid 812 on booth) for 2s
    waiting: Budi (pid 815 on booth) for 1s, wants pelog, recorder

A piece's name has ASCII letters, digits, `-` and `.`. `"Big Gong"`, `big_gong` and `big-gong` are
one piece, whose lock is `big-gong.lock`. It's an fcntl lock, which flock(1) doesn't see.

## During a take

- If a lock file is deleted or replaced, `gear` locks the new one at once and says so.
- If it can't, it prints `*** LOST big-gong ***` and why, reminds you every 30 seconds, and keeps
  trying. The take goes on.
- The signals INT, TERM, HUP, QUIT, USR1, USR2, ALRM, WINCH, TSTP and CONT are passed on. The
  keyboard, Ctrl-C, Ctrl-Z and `fg` work.
- The gear is held until the command and whatever it started have ended, apart from daemons.
- If `gear` itself is killed, the command gets SIGHUP. The gear is free as soon as it has stopped.

| Exit code | Meaning |
|-|-|
| the command's, or 128 + its signal | The take ran |
| 76 | The command succeeded, but a piece was lost for some of the take |
| 75 | `--wait` ran out, and nothing was run |
| 74 | The folder or a lock file can't be used |
| 126, 127 | The command can't be run, or wasn't found |
| 2 | The command line is wrong |

## How sure it is

Proved:
- The command starts only after an attempt in which the system granted a lock for every piece
  requested. Turning the command line into that list of pieces is only tested.
- An attempt is only blocked by a live lock, or by a lock file that vanishes during it, though it
  can also fail with an error if the folder or a file is unusable. It never reads the clock, so age
  plays no part.
- A session only backs off while all of its attempts have been blocked, and each backoff that it
  draws is from 25 ms to 1 s. That a blocked attempt has put back its locks is only tested.
- A check of the locks leaves each piece either secure or lost. It's secure only if its lock was
  just seen in place or just taken, and each new loss is returned as a report. Comparing the files,
  checking promptly and printing the reports are only tested.
- A check can't fail, and sends the take no signal.
- The exit code that's worked out for a take is 0 only if the command exited with 0 and no loss was
  recorded, and a command's own failure code is kept.

Only tested, on a simulated machine and with real processes: that competing sessions never share a
piece, who's shown as holding or waiting, reclaiming, signals, the terminal, leftover processes and
crashes. The scripts in test/ need Python 3 and bash.

Not tested: several user accounts, and network file systems. On those, a deletion by another
machine is only found by the check that runs four times a second.
