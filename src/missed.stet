// A signal is passed on by process group, and so misses a process that has been put in another, as
// by a script's `timeout`. That's right while the command lives, since it may pass the signal on
// itself. But those processes are remembered, in case the signal kills it.
import unix { SignalKind }
import ./members { Member }
import ./messages { say }
import ./processes
import ./relays

type Pid = Int where it > 1

// The start time of each process, which tells it from a later one with its pid.
type Targets = Map<Pid, Int>

pub type Missed { by_signal: Map<SignalKind, Targets> }

pub fn Missed.new() -> Missed { Missed { by_signal: Map() } }

// Call it once the signal has been sent to the groups in `reached`, with the processes that were
// `running` just before. It forgets an earlier signal of that kind, which the command has survived.
pub fn Missed.remember(edit self, signal: SignalKind, running: [Member], reached: [Int]) {
  // No process is remembered unless it was running then, in a group that wasn't sent the signal.
  // Nor is one whose own session was sent it.
  claim @by_signal.get(signal) is some(targets) and every pid, _ in targets {
    any member in running {
      member.pid == pid
        and not reached.has(member.group)
        and every group in reached { member.relay_group != group }
    }
  }

  claim every other: SignalKind {
    other == signal or identical(@by_signal.get(other), (old @by_signal).get(other))
  }

  var targets = Targets()
  for member in running {
    if reached.has(member.group) { continue }
    if member.relay_group is some(group) and reached.has(group) { continue }

    // It may have joined one of those groups in time.
    if processes.stat(member.pid) is some(now) and reached.has(now.group) { continue }
    pid = Pid.of(member.pid) else continue
    if unix.Machine.process(pid) is :ok(info) and info.start_time is some(time) {
      targets[pid] = time
    }
  }

  @by_signal[signal] = targets
}

// Sends a signal to the processes that it missed, if there are any.
pub fn Missed.send(edit self, signal: SignalKind) {
  // It goes to none of them twice, now or in a later call, and to no other process.
  claim not @by_signal.has(signal)
  claim before ProcessControl.signal_exact(pid, time, sent) {
    (old @by_signal).get(signal) is some(targets)
      and targets.get(pid) == time
      and (sent is :cont or sent == signal and ProcessControl.signal_exact(pid, _, _) never called)
  }

  // Nor does it go to one that a live session inside the take is found to answer for.
  claim before ProcessControl.signal_exact(pid, _, _) {
    last relays.inner_takes returned inner and not inner.relay_group_by_pid.has(pid)
  }

  claim every other: SignalKind {
    other == signal or identical(@by_signal.get(other), (old @by_signal).get(other))
  }

  targets = @by_signal.swap_remove(signal) else return

  // An inner session that was missed is a target too, and passes it on unless it has been killed.
  inner = relays.inner_takes()

  // Parents come first, so that a script doesn't go on to its next line.
  for pid, start_time in targets {
    if inner.relay_group_by_pid.has(pid) { continue }
    stat = processes.stat(pid) else continue
    if members.is_daemon(stat) { continue }  // It has become a daemon.
    if ProcessControl.signal_exact(pid, start_time, signal) is :failed(reason)
        and reason is not :missing {
      say("couldn't pass SIG{signal.name.upper_ascii()} on to pid {pid}: {reason}")
    }

    // A stopped process can't act on it.
    if stat.is_stopped { _ = ProcessControl.signal_exact(pid, start_time, :cont) }
  }
}
