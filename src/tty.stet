// The terminal, which gear lends to its command.
import exec
import net
import unix

// Which process group the terminal takes input for. It's `nobody` if there's no terminal.
pub type Foreground = gear | command | other | nobody

pub unique type Tty { conn: net.Conn? }

pub fn Tty.open() -> Tty {
  Tty { conn: if take Exec.open_stream("/dev/tty", :reads) is :ok(conn) { conn } else { none } }
}

pub fn Tty.foreground(self, command_group: Int) -> Foreground {
  some(conn) = @conn else return :nobody
  :ok(group) = Exec.foreground(conn) else return :nobody  // The terminal has been closed.
  if group == command_group { return :command }
  if group == Process.identity().process_group { :gear } else { :other }
}

// Whether a message from the background would stop gear, as it does after `stty tostop`.
pub fn Tty.stops_background_writer(self) -> Bool {
  some(conn) = @conn else return false
  Terminal.is_terminal(:error) and Exec.modes(conn) is :ok(modes) and modes.has(:tostop)
}

// These two fail only if the terminal or the command has gone, and then there's nothing to do.
pub fn Tty.lend(self, child: exec.Child) {
  if @conn is some(conn) { _ = Exec.set_foreground(conn, child) }
}

pub fn Tty.take_back(self) {
  if @conn is some(conn) { _ = Exec.reclaim_foreground(conn) }
}

// Whether the command should have the terminal before it asks. In a pipeline it shouldn't, since a
// neighbor such as a pager may be using it.
pub fn is_interactive() -> Bool {
  Terminal.is_terminal(:input) and Terminal.is_terminal(:output)
}

pub fn has_terminal_stream() -> Bool {
  Terminal.is_terminal(:input) or Terminal.is_terminal(:output) or Terminal.is_terminal(:error)
}
