# Reviews

## 2027-01-06, at 8f2c074

I read all of src/*.stet, and tried the built program, mostly with `--count-in`:
- Odd durations, names and arguments, 9,000 pieces, and the edge of the limit on open files.
- Ctrl-C, Ctrl-Z, Ctrl-S, `bg`, `stty tostop` and `nohup` on a terminal, `kill -9`, and 90 signals
  sent to sessions that were suspended past the end of their count-in.
- Standard error closed, on a full disk, or stalled.
- Lock files deleted, emptied, swapped and replaced, and the folder removed, moved or behind a link.
- What's left of `--wait` after a loss, a session inside a take, the order of six waiters, and 50
  sessions that compete for five pieces.

No command started before its count-in was over. I didn't try other users or a second machine.

### Bugs
One, which few studios would meet.

1. **A count-in at the limit on open files never ends, and floods standard error.** In bash, with
   free gear and only descriptors 0 to 2 open:

       ulimit -n 1024
       timeout 10 gear run --wait 0s --count-in 1s $(seq -f p%g 506) -- echo recording 2> log

   It should record after a second, as it does at once without `--count-in`, or else stop with 74,
   as it does with 507 pieces. Nobody touched a lock file, and `--wait 0s` means one try.

   It said "starting in 1s", called every piece LOST ("too many files are open"), and began again
   with no pause. By the time `timeout` ended it, it had done that 385 times and written 24 MB. The
   same happens with 122 pieces under a limit of 256, and 26 under 64. One piece fewer works.

### For the owner to decide
I saw each of these. README.md or NOTES.md names the first five, but they could spoil a take.

- **A count-in can lead into someone else's take.** Ayu's `gear` is stopped, her gong.lock is
  deleted, and Budi gets the gong. Though Ayu then says LOST during his count-in, he's told nothing,
  starts while she's recording, and exits with 0. She exits with 76. If her `gear` was killed,
  nobody is told.
- **A killed session's gear can be free while its recorder runs,** despite rule 10. NOTES.md names
  sudo, but an ordinary Python wrapper does it too, since `subprocess.run` closes descriptor 47.
  After `kill -9` of `gear`, the recorder ran on, status said `gong: free`, and a second take ran.
- **A shared piece can go unnoticed.** While Ayu's `gear` is stopped, gong.lock is deleted, Budi
  records, and it's deleted again. Ayu only says "reclaimed it", and exits with 0.
- **A stopped count-in keeps its gear with no limit.** Under `stty tostop`, `&` is enough to stop
  it. After Ctrl-Z, a late `fg` starts the recorder with no new warning.
- **A script with no `#!` line is only refused after the count-in,** when the players have sat down.
- **Hundreds of pieces can lose rule 10 from the start.** Under `ulimit -n 1024`, 380 or more give
  "can't share the locks with the command". With 400, after `kill -9` of `gear`, another session got
  p1 while the recorder ran. NOTES.md only gives that limit for hundreds of reclaims.
- **"Status's order" is two orders.** The count-in says `got gong, gong-ageng`, as status's `wants`
  does, but status's own lines have `gong-ageng` before `gong`.

## 2027-01-06, at 7e4646d

The code is as it was for the review above, so I left `--count-in` alone, and that bug still stands.
I read all of src/*.stet, and tried the built program with:
- Sessions inside takes: signalled, killed, suspended, and wanting each other's gear.
- On a terminal: `gear` piped into itself, called by a script or by Python, disowned, under `exec`
  or `timeout`, and with a shell as its command.
- What the command inherits: 100,000 arguments, bytes that aren't UTF-8, variables, limits, closed
  streams, and ten signals that were ignored or blocked.
- Other programs in the folder: their own locks, `cp -al`, 150,000 files, a minute of constant
  deletions, and 100 runs of `rm -rf` under a take and five waiters.
- 150 waiters for one piece, who all started in order, and a minute's loss with its reminders.

I didn't try other users or a second machine. The rules' numbers are those of NOTES.md.

### Bugs
1. **One SIGTERM reaches the recorder twice if the take's script runs it under a second `gear`.**
   This rec.py saves its file at the first signal, and quits at once at a second:

       import signal, time
       def stop(*_):
           signal.signal(signal.SIGTERM, signal.SIG_DFL)
           time.sleep(0.3); print("saved"); exit()
       signal.signal(signal.SIGTERM, stop); time.sleep(60)

   In bash:

       gear run gong -- sh -c 'gear run recorder -- python3 rec.py; echo done' &
       sleep 1; kill $!; wait

   It should print `saved` every time, by rules 7 and 11. README.md allows a copy from a wrapper
   such as `timeout`, but here nothing but `gear` passes a signal on.

   The recorder died without saving in 6 runs of 20, and in none of 20 without the inner `gear`. One
   that logs its signals got two in 15 runs of 20. The senders are the two `gear` processes.

2. **When a session and the one inside it are both killed, the outer gear is free while the recorder
   runs on.**

       gear run --as Ayu gong -- gear run --as Ayu recorder -- sh -c 'sleep 5; echo done' &
       sleep 1; kill -9 $! $(pgrep -P $!); sleep 1
       gear status; gear run --as Budi --wait 0s gong -- echo recording

   Both pieces should be held until the `sleep` ends, by rule 10, and Budi should give up with 75.
   NOTES.md excepts a program that closes descriptor 47, but neither `sh` nor `sleep` does.

   Status said `gong: free`, above `recorder: held by what Ayu's killed session left running`, and
   Budi recorded. If just one of the two is killed, the gong stays held.

3. **Another program's lock makes a crashed session look alive, and names it as the holder.**
   README.md says that the lock is an fcntl lock, so a studio's own script may well take one:

       gear run --as Ayu gong -- sleep 60 &
       sleep 1; kill -9 $!; sleep 1
       python3 -c 'import fcntl, time; fcntl.lockf(0, fcntl.LOCK_EX); time.sleep(5)' \
         <> "$GEAR_DIR/gong.lock" &
       sleep 1; gear status

   It should say `held by a process that has left no note`, by rules 4 and 9.

   It said `gong: held by Ayu`, with her dead pid and the time since her take began. A waiter is
   told the same. A shared lock on the file does it too.

4. **A detached take that asks for the keyboard hangs, and keeps its gear.** Typed into bash:

       (gear run gong -- sh -c 'sleep 1; cat /dev/tty' &)

   Without `gear`, `cat` fails after a second with "Input/output error". So the take should end and
   free the gong, or `gear` should at least say that it's stuck. It's no shell's job, so there's no
   `fg` for it, as there is for a suspended take.

   After 15 seconds the command was still stopped, the gong was held, and nothing had been printed.

### For the owner to decide
I saw each of these. README.md or NOTES.md has a rule behind the first six, but they could spoil a
take.

- **A program that starts `gear` can't read the keyboard during the take.** A Python script that
  calls `Popen` and then reads lines until "stop" is stopped as soon as it reads again, and again
  after each `fg`. So is `gear`, but not the recorder. I then deleted gong.lock, and a second take
  ran with no warning to either. With `stdin=DEVNULL` the script works.
- **Ctrl-Z doesn't pause a recorder under a script's `timeout`,** but it does stop the watch. A
  deleted lock file then lets a second take in, in the same way.
- **Ctrl-C in a script's loop of takes starts the next take,** so each one needs its own Ctrl-C.
- **`gear run gong -- setsid recorder` frees the gong at once,** and exits with 0 while the recorder
  runs on. With `setsid -w`, a SIGTERM to `gear` frees the gong and never reaches the recorder.
- **`3> take.wav` on `gear`'s command line leaves an empty file,** and `gear` gives no warning.
- **A backup by `cp -al` ends a waiting session with 74.** Status then calls the unusable piece
  `free`. Deleting the lock files, as NOTES.md says, isn't enough: until 1.waiting is deleted too,
  no waiter is listed or has a turn.
- **Takes can wait for each other for ever.** Ayu holds the gong and her script asks for the
  recorder, while Budi holds the recorder and his asks for the gong. A script that asks for its own
  take's piece hangs too, even if the outer session has `--wait 0s`. Each looks like a normal wait.
