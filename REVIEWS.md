# Reviews

## 2027-01-06, at 8f2c074

I read all of src/*.stet, and tried the built program, mostly with `--count-in`:
- Odd durations, names and arguments, 9,000 pieces, and the edge of the limit on open files.
- Ctrl-C, Ctrl-Z, Ctrl-S, `bg`, `stty tostop` and `nohup` on a terminal, `kill -9`, and 90 signals
  sent to sessions that were suspended past the end of their count-in.
- Standard error closed, on a full disk, or stalled.
- Lock files deleted, emptied, swapped and replaced, and the folder removed, moved or behind a link.
- What's left of `--wait` after a loss, a session inside a take, the order of six waiters, and 50
  sessions that compete for five pieces.

No command started before its count-in was over. I didn't try other users or a second machine.

### Bugs
One, which few studios would meet.

1. **A count-in at the limit on open files never ends, and floods standard error.** In bash, with
   free gear and only descriptors 0 to 2 open:

       ulimit -n 1024
       timeout 10 gear run --wait 0s --count-in 1s $(seq -f p%g 506) -- echo recording 2> log

   It should record after a second, as it does at once without `--count-in`, or else stop with 74,
   as it does with 507 pieces. Nobody touched a lock file, and `--wait 0s` means one try.

   It said "starting in 1s", called every piece LOST ("too many files are open"), and began again
   with no pause. By the time `timeout` ended it, it had done that 385 times and written 24 MB. The
   same happens with 122 pieces under a limit of 256, and 26 under 64. One piece fewer works.

### For the owner to decide
I saw each of these. README.md or NOTES.md names the first five, but they could spoil a take.

- **A count-in can lead into someone else's take.** Ayu's `gear` is stopped, her gong.lock is
  deleted, and Budi gets the gong. Though Ayu then says LOST during his count-in, he's told nothing,
  starts while she's recording, and exits with 0. She exits with 76. If her `gear` was killed,
  nobody is told.
- **A killed session's gear can be free while its recorder runs,** despite rule 10. NOTES.md names
  sudo, but an ordinary Python wrapper does it too, since `subprocess.run` closes descriptor 47.
  After `kill -9` of `gear`, the recorder ran on, status said `gong: free`, and a second take ran.
- **A shared piece can go unnoticed.** While Ayu's `gear` is stopped, gong.lock is deleted, Budi
  records, and it's deleted again. Ayu only says "reclaimed it", and exits with 0.
- **A stopped count-in keeps its gear with no limit.** Under `stty tostop`, `&` is enough to stop
  it. After Ctrl-Z, a late `fg` starts the recorder with no new warning.
- **A script with no `#!` line is only refused after the count-in,** when the players have sat down.
- **Hundreds of pieces can lose rule 10 from the start.** Under `ulimit -n 1024`, 380 or more give
  "can't share the locks with the command". With 400, after `kill -9` of `gear`, another session got
  p1 while the recorder ran. NOTES.md only gives that limit for hundreds of reclaims.
- **"Status's order" is two orders.** The count-in says `got gong, gong-ageng`, as status's `wants`
  does, but status's own lines have `gong-ageng` before `gong`.
