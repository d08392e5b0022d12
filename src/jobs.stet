// Job control. The command has a process group of its own, so gear stands in for the shell: it
// lends the terminal to the command, and stops itself when the command is suspended.
import exec
import net
import tasks
import unix
import ./processes
import ./relays

// Which process group the terminal takes input for. It's `nobody` if there's no terminal.
pub type Foreground = gear | command | other | nobody

pub type Reaction = lend_terminal | suspend | keep_watching

// What to do when the command has been stopped by this signal.
pub table reaction(stopped_by: unix.SignalKind, foreground: Foreground) -> Reaction {
  _                       | :nobody           => :keep_watching
  :ttin or :ttou          | :gear or :command => :lend_terminal
  :ttin or :ttou or :tstp | _                 => :suspend
  // Some programs answer Ctrl-Z with SIGSTOP, and would leave the terminal dead.
  _                       | :command          => :suspend
  _                       | _                 => :keep_watching
}

pub unique type Tty { conn: net.Conn? }

pub fn Tty.open() -> Tty {
  Tty { conn: if take Exec.open_stream("/dev/tty", :reads) is :ok(conn) { conn } else { none } }
}

pub fn Tty.foreground(self, command_group: Int) -> Foreground {
  some(conn) = @conn else return :nobody
  :ok(group) = Exec.foreground(conn) else return :nobody  // The terminal has been closed.
  if group == command_group { return :command }
  if group == Process.identity().process_group { :gear } else { :other }
}

// Whether a message from the background would stop gear, as it does after `stty tostop`.
pub fn Tty.stops_background_writer(self) -> Bool {
  some(conn) = @conn else return false
  Terminal.is_terminal(:error) and Exec.modes(conn) is :ok(modes) and modes.has(:tostop)
}

// These two fail only if the terminal or the command has gone, and then there's nothing to do.
pub fn Tty.lend(self, child: exec.Child) {
  if @conn is some(conn) { _ = Exec.set_foreground(conn, child) }
}

pub fn Tty.take_back(self) {
  if @conn is some(conn) { _ = Exec.reclaim_foreground(conn) }
}

// Whether the command should have the terminal before it asks. In a pipeline it shouldn't, since a
// neighbor such as a pager may be using it.
pub fn is_interactive() -> Bool {
  Terminal.is_terminal(:input) and Terminal.is_terminal(:output)
}

pub fn has_terminal_stream() -> Bool {
  Terminal.is_terminal(:input) or Terminal.is_terminal(:output) or Terminal.is_terminal(:error)
}

// Whether a shell might resume gear's job. One hears of a stop from its own children in the job, so
// there has to be a chain of parents from there to the group that the terminal began with.
pub fn may_have_shell() -> Bool {
  own = Process.identity()
  everyone = processes.all().filter_map(pid => (pid, try processes.stat(pid)))
  var unvisited: List<Int> = [Process.pid()], seen = Set<Int>()
  while unvisited.pop() is some(next) {
    // A process that's hidden may be a shell, unless it's init.
    stat = processes.stat(next) else if next == 1 { continue } else { return true }
    if stat.session != own.session or seen.has(stat.group) { continue }
    if stat.group == own.session and stat.group != own.process_group { return true }
    seen.add(stat.group)
    for (pid, member) in everyone {
      if member.group != stat.group { continue }

      // An outer session stands in for a shell to its command, but not to an orphan.
      if pid == member.group or not relays.covers(member.parent, member.group) {
        unvisited.push(member.parent)
      }
    }
  }

  false
}

// Stops gear's own job until the shell continues it. SIGTSTP mustn't be caught meanwhile. Unlike
// SIGSTOP, it does nothing if there's no shell that could continue the job.
pub fn suspend_own_job(wants_terminal: Bool) {
  group = Process.identity().process_group

  // An outer session would take SIGTSTP for Ctrl-Z, and never lend the terminal.
  is_take = processes.stat(group) is some(leader) and relays.covers(leader.parent, group)
  signal: unix.SignalKind = if wants_terminal and is_take { :ttin } else { :tstp }
  if group > 1 { _ = ProcessControl.signal_group(group, signal) }
  wait_for_stop()
}

// Lets a SIGTSTP that was caught have its usual effect after all.
pub fn suspend_self() {
  pid = Process.pid()
  if pid > 1 { _ = ProcessControl.signal(pid, :tstp) }
  wait_for_stop()
}

// The signal may be handled by another thread, a moment later.
fn wait_for_stop() { _ = tasks.sleep(50ms) }
