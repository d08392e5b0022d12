// The session's command, and whatever it starts, while they run.
import exec
import tasks
import unix
import ./commands { CommandLine }
import ./escrow { Escrow, SocketPair, was_given }
import ./holds { Event }
import ./kit { Kit }
import ./members { Roster }
import ./messages { say }

pub type Ending = exited(u8) | killed(unix.SignalNumber)

// Dropping one kills its command. The `group` and the `ending` are the command's own.
pub unique type Recording {
  pub readonly child: exec.Child,
  pub readonly group: Int,
  escrow: Escrow,
  pub roster: Roster,
  pub readonly ending: Ending? = none,
}

// Only a session that has all of its gear has a Kit to pass.
pub fn start(command: CommandLine, gear: Kit, edit pair: SocketPair) -> Recording {
  // The locks are in escrow before the command runs.
  claim before exec.start(_, _) {
    every hold in gear.holds {
      if hold.file_id() is some(file) { was_given(file) }
    }
  }

  (escrow, inheritance) = Escrow.open(edit pair, gear.file_ids(_ => true))
  roster = Roster.open()
  child = commands.start(command, inheritance)
  Recording { group: Exec.pid(child), child, escrow, roster }
}

// Gives the command a share in the locks that a check has taken. Any event may come with one, since
// a piece that was used meanwhile is both locked again and lost.
pub fn Recording.share_locks(edit self, gear: Kit, events: [Event]) {
  changed = Set.of(events.map(event => event.piece()))
  @escrow.deposit(gear.file_ids(piece => changed.has(piece)))
}

// Whether the system has said that the command ended like this.
pub spec fn has_ended_by(ending: Ending) -> Bool {
  match ending {
    :exited(code) => any Exec.wait returned :exited(seen) { seen == code }
    :killed(signal) => any Exec.wait returned :killed(seen) { seen == signal }
  }
}

// Waits for the command to end, or to be stopped by the signal that this returns. It loses nothing
// if it's canceled.
pub fn Recording.wait(edit self) -> unix.SignalKind? {
  if @ending is not none {
    _ = tasks.sleep(forever)
    return none
  }

  match Exec.wait(@child) {
    :exited(code) => @ending = :exited(u8(code))
    :killed(signal) => @ending = :killed(signal)
    :stopped(signal) => return unix.SignalKind.of_number(signal)
    :timed_out | :canceled => {}
    :closed | :malformed => panic("the command's end was missed")
  }

  none
}

// Sends a signal to the groups of the command and of what it has left running, and returns them.
pub fn Recording.send(self, signal: unix.SignalKind) -> List<Int> {
  // It goes to a running command's group, and to no group twice.
  claim if @ending is none { ProcessControl.signal_group(@group, signal) called }
  claim before ProcessControl.signal_group(group, sent) {
    sent == signal and ProcessControl.signal_group(group, _) never called
  }

  claim every ProcessControl.signal_group(group, _) returned _ { result.has(group) }

  // Once a group is empty its number may be reused, so only those with a known member get it.
  var groups = @roster.leftovers().filter_map(leftover => leftover.group)
  if @ending is none { groups.push(@group) }
  groups.sort()
  groups.dedup()
  for at, group in groups {
    invariant every done in groups[..at] { ProcessControl.signal_group(done, signal) called }

    if ProcessControl.signal_group(group, signal) is :failed(reason) and reason is not :missing {
      say("couldn't pass SIG{signal.name.upper_ascii()} on to the command: {reason}")
    }
  }

  groups
}
