// Job control. The command has a process group of its own, so gear stands in for the shell: it
// lends the terminal to the command, and stops itself when the command is suspended.
import tasks
import unix { SignalKind }
import ./messages { Messages, say }
import ./processes
import ./recording { Recording }
import ./relays
import ./tty { Foreground, Tty }

// Why a command has been stopped.
type Cause = terminal | ctrl_z | other

table cause_of(signal: SignalKind) -> Cause {
  :ttin or :ttou => :terminal
  :tstp          => :ctrl_z
  else           => :other
}

// A command is `stranded` from when it's stopped for the terminal, with no shell to resume it,
// until gear continues it. Both cases have the cause of its latest stop.
type State = running | stopped(Cause) | stranded(Cause)

type Reaction = keep_watching | lend_terminal | suspend | announce_stranding | resume

// What gear does about a command in this state.
table reaction(state: State, foreground: Foreground) -> Reaction {
  :running             | _                 => :keep_watching
  :stopped(_)          | :nobody           => :keep_watching
  // The terminal has gone, which the command can only find out by asking again.
  :stranded(_)         | :nobody           => :resume
  :stopped(:terminal)  | :gear or :command => :lend_terminal
  :stranded(:terminal) | :gear or :command => :lend_terminal
  :stopped(:terminal)  | :other            => :suspend
  :stranded(:terminal) | :other            => :announce_stranding
  :stopped(:ctrl_z)    | _                 => :suspend
  :stranded(:ctrl_z)   | _                 => :suspend
  // Some programs answer Ctrl-Z with SIGSTOP, and would leave the terminal dead.
  _                    | :command          => :suspend
  :stopped(_)          | _                 => :keep_watching
  :stranded(_)         | _                 => :resume
}

pub unique type Job { tty: Tty, state: State = :running, has_announced_stranding: Bool = false }

// Begins job control for a command that has just been started.
pub fn Job.new(recording: Recording) -> Job {
  job = Job { tty: Tty.open() }
  job.offer_terminal(recording)
  job
}

pub fn Job.is_stopped(self) -> Bool { @state is not :running }
pub fn Job.is_stranded(self) -> Bool { @state is :stranded(_) }

pub fn Job.wants_terminal(self) -> Bool { @state is :stopped(:terminal) | :stranded(:terminal) }

pub fn Job.note_stop(edit self, signal: SignalKind) {
  cause = cause_of(signal)
  @state = if @is_stranded() { :stranded(cause) } else { :stopped(cause) }
}

// Deals with a command that has been stopped. Returns true if gear has to suspend itself too.
pub fn Job.handle_stop(edit self, recording: Recording) -> Bool {
  if recording.ending is not none { return false }
  if @state is :running {
    if not @has_hidden_stop(recording) { return false }
    @state = :stopped(:terminal)
  }

  // Looking for a shell reads all of /proc, so that's only done when the answer matters.
  foreground = @tty.foreground(recording.group)
  if @state is :stopped(:terminal) and foreground is :other and not may_have_shell() {
    @state = :stranded(:terminal)
  }

  action = reaction(@state, foreground)
  match action {
    :keep_watching => {}
    :lend_terminal => {
      @tty.lend(recording.child)
      @resume(recording)
    }
    :suspend => @take_terminal_back(recording)
    :announce_stranding => @announce_stranding()
    :resume => @resume(recording)
  }

  action is :suspend
}

// Whether the terminal has stopped a process in the command's group. Only the command's own stops
// are reported to gear, and a wrapper such as timeout ignores these signals.
fn Job.has_hidden_stop(self, recording: Recording) -> Bool {
  if @tty.foreground(recording.group) is :nobody { return false }
  processes.descendants(Process.pid()).any(pid => {
    stat = processes.stat(pid) else return false
    stat.group == recording.group and stat.stopped_by is some(:ttin | :ttou)
  })
}

fn Job.announce_stranding(edit self) {
  // A line that's held back would be untrue by the time that it could be printed.
  if @has_announced_stranding or @tty.stops_background_writer() { return }
  problem = "the command is stopped until it gets the terminal, and no shell can resume it"
  say("{problem}; end this session (pid {Process.pid()}) to free the gear")
  @has_announced_stranding = true
}

// Continues the take, with the terminal if it should have it.
pub fn Job.resume(edit self, recording: Recording) {
  @offer_terminal(recording)
  @state = :running
  _ = recording.send(:cont)
}

fn Job.offer_terminal(self, recording: Recording) {
  if tty.is_interactive() and @tty.foreground(recording.group) is :gear {
    @tty.lend(recording.child)
  }
}

pub fn Job.take_terminal_back(self, recording: Recording) {
  if @tty.foreground(recording.group) is :command { @tty.take_back() }
}

// Writes gear's messages, unless that would get gear stopped, which would leave the locks
// unwatched.
pub fn Job.flush_messages(self, recording: Recording) {
  claim Messages.flush called
    or Messages.has_unsent returned false
    or Tty.stops_background_writer returned true

  if not Messages.has_unsent() { return }
  if not @tty.stops_background_writer() { return Messages.flush() }
  match @tty.foreground(recording.group) {
    :gear | :nobody => Messages.flush()
    :command if recording.ending is none => {
      @tty.take_back()
      Messages.flush()
      @tty.lend(recording.child)
    }
    // The terminal isn't gear's to take, or couldn't be given back to an ended command's group.
    :command | :other => {}
  }
}

// Whether a shell might resume gear's job. One hears of a stop from its own children in the job, so
// there has to be a chain of parents from there to the group that the terminal began with.
pub fn may_have_shell() -> Bool {
  own = Process.identity()
  everyone = processes.all().filter_map(pid => (pid, try processes.stat(pid)))
  var unvisited: List<Int> = [Process.pid()], seen = Set<Int>()
  while unvisited.pop() is some(next) {
    // A process that's hidden may be a shell, unless it's init.
    stat = processes.stat(next) else if next == 1 { continue } else { return true }
    if stat.session != own.session or seen.has(stat.group) { continue }
    if stat.group == own.session and stat.group != own.process_group { return true }
    seen.add(stat.group)
    for (pid, member) in everyone {
      if member.group != stat.group { continue }

      // An outer session stands in for a shell to its command, but not to an orphan.
      if pid == member.group or not relays.covers(member.parent, member.group) {
        unvisited.push(member.parent)
      }
    }
  }

  false
}

// Stops gear's own job until the shell continues it. SIGTSTP mustn't be caught meanwhile. Unlike
// SIGSTOP, it does nothing if there's no shell that could continue the job.
pub fn suspend_own_job(wants_terminal: Bool) {
  group = Process.identity().process_group

  // An outer session would take SIGTSTP for Ctrl-Z, and never lend the terminal.
  is_take = processes.stat(group) is some(leader) and relays.covers(leader.parent, group)
  signal: SignalKind = if wants_terminal and is_take { :ttin } else { :tstp }
  if group > 1 { _ = ProcessControl.signal_group(group, signal) }
  wait_for_stop()
}

// Lets a SIGTSTP that was caught have its usual effect after all.
pub fn suspend_self() {
  pid = Process.pid()
  if pid > 1 { _ = ProcessControl.signal(pid, :tstp) }
  wait_for_stop()
}

// The signal may be handled by another thread, a moment later.
fn wait_for_stop() { _ = tasks.sleep(50ms) }

test "a command that wants the terminal only suspends gear if a shell can resume it" {
  expect reaction(:stopped(cause_of(each(:ttin, :ttou))), :other) is :suspend
  expect reaction(:stranded(:terminal), each(Foreground.all)) is not :suspend
}

test "a stranded command is continued when the terminal goes, and a paused one isn't" {
  cause = each(Cause.all)
  expect reaction(:stranded(cause), :nobody) is :resume
  expect reaction(:stopped(cause), :nobody) is :keep_watching
}
