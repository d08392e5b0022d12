// Runs the session's command.
import exec
import tasks
import unix
import ./commands { CommandLine }
import ./escrow { Escrow, SocketPair, was_given }
import ./holds { Event }
import ./jobs { Tty }
import ./kit { Kit }
import ./leftovers
import ./members { Leftover, Roster }
import ./messages { Messages, say }
import ./missed { Missed }
import ./processes

pub type Ending = exited(u8) | killed(unix.SignalNumber)

// Dropping one kills its command. It `is_stranded` while the command is stopped for the terminal,
// with no shell to resume it.
pub unique type Recording {
  child: exec.Child,
  group: Int,
  escrow: Escrow,
  roster: Roster,
  missed: Missed,
  tty: Tty,
  stopped_by: unix.SignalKind? = none,
  is_stranded: Bool = false,
  pub readonly ending: Ending? = none,
  has_announced_stranding: Bool = false,
  has_announced_leftovers: Bool = false,
}

// Only a session that has all of its gear has a Kit to pass.
pub fn start(command: CommandLine, gear: Kit, edit pair: SocketPair) -> Recording {
  // The locks are in escrow before the command runs.
  claim before exec.start(_, _) {
    every hold in gear.holds {
      if hold.file_id() is some(file) { was_given(file) }
    }
  }

  (escrow, inheritance) = Escrow.open(edit pair, gear.file_ids(_ => true))
  roster = Roster.open()
  child = commands.start(command, inheritance)
  recording = Recording {
    group: Exec.pid(child),
    child,
    escrow,
    roster,
    missed: Missed.new(),
    tty: Tty.open(),
  }

  recording.offer_terminal()
  recording
}

fn Recording.offer_terminal(self) {
  if jobs.is_interactive() and @tty.foreground(@group) is :gear { @tty.lend(@child) }
}

fn Recording.take_terminal_back(self) {
  if @tty.foreground(@group) is :command { @tty.take_back() }
}

// Writes gear's messages, unless that would get gear stopped, which would leave the locks
// unwatched.
pub fn Recording.flush_messages(self) {
  claim Messages.flush called
    or Messages.has_unsent returned false
    or Tty.stops_background_writer returned true

  if not Messages.has_unsent() { return }
  if not @tty.stops_background_writer() { return Messages.flush() }
  match @tty.foreground(@group) {
    :gear | :nobody => Messages.flush()
    :command if @ending is none => {
      @tty.take_back()
      Messages.flush()
      @tty.lend(@child)
    }
    // The terminal isn't gear's to take, or couldn't be given back to an ended command's group.
    :command | :other => {}
  }
}

// Gives the command a share in the locks that a check has taken. Any event may come with one, since
// a piece that was used meanwhile is both locked again and lost.
pub fn Recording.share_locks(edit self, gear: Kit, events: [Event]) {
  changed = Set.of(events.map(event => event.piece()))
  @escrow.deposit(gear.file_ids(piece => changed.has(piece)))
}

// Whether the system has said that the command ended like this.
pub spec fn has_ended_by(ending: Ending) -> Bool {
  match ending {
    :exited(code) => any Exec.wait returned :exited(seen) { seen == code }
    :killed(signal) => any Exec.wait returned :killed(seen) { seen == signal }
  }
}

// Waits for the command to end or be paused. It loses nothing if it's canceled.
pub fn Recording.wait(edit self) {
  if @ending is not none {
    _ = tasks.sleep(forever)
    return
  }

  match Exec.wait(@child) {
    :exited(code) => @ending = :exited(u8(code))
    :killed(signal) => @ending = :killed(signal)
    :stopped(signal) => @stopped_by = unix.SignalKind.of_number(signal)
    :timed_out | :canceled => {}
    :closed | :malformed => panic("the command's end was missed")
  }
}

pub fn Recording.wants_terminal(self) -> Bool { @stopped_by is some(:ttin | :ttou) }

// Deals with a command that has been stopped. Returns true if gear has to suspend itself too.
pub fn Recording.handle_stop(edit self) -> Bool {
  if @ending is not none { return false }
  signal = @stopped_by else @find_stop_for_terminal() else return false
  @stopped_by = signal
  match jobs.reaction(signal, @tty.foreground(@group)) {
    :lend_terminal => {
      @tty.lend(@child)
      @resume()
      false
    }
    :suspend if @wants_terminal() and (@is_stranded or not jobs.may_have_shell()) => {
      @strand()
      false
    }
    :suspend => {
      @take_terminal_back()
      true
    }
    :keep_watching => {
      // The terminal has gone, which the command can only find out by asking again.
      if @is_stranded { @resume() }
      false
    }
  }
}

fn Recording.strand(edit self) {
  @is_stranded = true

  // A line that's held back would be untrue by the time that it could be printed.
  if @has_announced_stranding or @tty.stops_background_writer() { return }
  problem = "the command is stopped until it gets the terminal, and no shell can resume it"
  say("{problem}; end this session (pid {Process.pid()}) to free the gear")
  @has_announced_stranding = true
}

// Returns the signal by which the terminal has stopped a process in the command's group. Only the
// command's own stops are reported to gear, and a wrapper such as timeout ignores these signals.
fn Recording.find_stop_for_terminal(self) -> unix.SignalKind? {
  if @tty.foreground(@group) is :nobody { return none }
  for pid in processes.descendants(Process.pid()) {
    stat = processes.stat(pid) else continue
    if stat.group == @group and stat.stopped_by is some(:ttin | :ttou) { return stat.stopped_by }
  }

  none
}

// Passes on a signal that gear has received.
pub fn Recording.pass_on(edit self, signal: unix.SignalKind) {
  claim Recording.send(_, signal).calls.size == 1

  // A signal that may kill the command is remembered, with the groups that it has been sent to.
  claim if @ending is none and signal is not :cont | :tstp | :winch {
    Missed.remember(_, signal) called
  }

  claim before Missed.remember(_, kind, _, reached) {
    old @ending is none
      and kind == signal
      and last Recording.send returned groups
      and groups == reached
  }

  if signal is :cont { return @resume() }
  if @ending is none and signal is not :tstp | :winch {
    // Afterward would be too late to tell what was running from what the signal has set off.
    running = @roster.members(@group)
    @missed.remember(signal, running, @send(signal))
  } else {
    _ = @send(signal)
  }

  // A stopped command can't act on a request to end, and a stranded one would never hear a signal.
  is_request_to_end = signal is :int | :term | :hup | :quit
  if @is_stranded or (is_request_to_end and @stopped_by is not none) { @resume() }
}

// If a signal that was passed on has killed the command, sends it to the rest of the take.
pub fn Recording.pass_on_to_missed(edit self) {
  // Nothing more is sent unless that very signal has killed the command.
  claim before Missed.send(_, signal) { old @ending == :killed(signal.number) }
  claim every signal: unix.SignalKind {
    if @ending == :killed(signal.number) { Missed.send(_, signal) called }
  }

  if @ending is some(:killed(number)) and unix.SignalKind.of_number(number) is some(signal) {
    @missed.send(signal)
  }
}

// Continues the take, with the terminal if it should have it.
pub fn Recording.resume(edit self) {
  @offer_terminal()
  @stopped_by = none
  @is_stranded = false
  _ = @send(:cont)
}

// Sends a signal to the groups of the command and of what it has left running, and returns them.
fn Recording.send(self, signal: unix.SignalKind) -> List<Int> {
  // It goes to a running command's group, and to no group twice.
  claim if @ending is none { ProcessControl.signal_group(@group, signal) called }
  claim before ProcessControl.signal_group(group, sent) {
    sent == signal and ProcessControl.signal_group(group, _) never called
  }

  claim every ProcessControl.signal_group(group, _) returned _ { result.has(group) }

  // Once a group is empty its number may be reused, so only those with a known member get it.
  var groups = @roster.leftovers().filter_map(leftover => leftover.group)
  if @ending is none { groups.push(@group) }
  groups.sort()
  groups.dedup()
  for at, group in groups {
    invariant every done in groups[..at] { ProcessControl.signal_group(done, signal) called }

    if ProcessControl.signal_group(group, signal) is :failed(reason) and reason is not :missing {
      say("couldn't pass SIG{signal.name.upper_ascii()} on to the command: {reason}")
    }
  }

  groups
}

// Returns the command's ending once the whole take is over, which is when the gear can be released.
pub fn Recording.outcome(edit self) -> Ending? {
  claim if result is not none { result == @ending and last leftovers.are_gone returned true }

  // Until then, whatever an ended command has left is looked after.
  claim if result is none and @ending is not none {
    last leftovers.are_gone returned false and Recording.look_after returned _
  }

  claim before Recording.look_after(_, remaining) {
    last Roster.leftovers returned found and found == remaining
  }

  _ = leftovers.reap(edit @roster)
  ending = try @ending
  if leftovers.are_gone(edit @roster) {
    @take_terminal_back()
    return ending
  }

  @look_after(@roster.leftovers())
  none
}

fn Recording.look_after(edit self, remaining: [Leftover]) {
  // A leftover that stayed stopped would keep the gear for ever.
  claim every leftover in remaining {
    if leftover.is_stopped { Recording.send(_, :cont) called }
  }

  // A recorder needs the terminal to the last, to put its modes back.
  if not remaining.any(leftover => leftover.group == @group) { @take_terminal_back() }

  // No shell knows of these processes, so nobody else would continue one.
  if remaining.any(leftover => leftover.is_stopped) { _ = @send(:cont) }

  if not @has_announced_leftovers and not remaining.is_empty() {
    pids = remaining.map(leftover => "{leftover.pid}").join(", ")
    say("the command has ended, but the gear is kept until what it left running does (pid {pids})")
    @has_announced_leftovers = true
  }
}
