// Finds out whether a running take started this session. That goes by the processes, and not by a
// variable, which `env -i` or sudo would drop and a daemon would keep after its take had ended.
import unix
import ./locks { LockFolder, State }
import ./notes { Session }
import ./pieces
import ./processes { ProcessStat }

// Whether this process is part of a take that holds a piece in this folder.
pub fn is_inside_take(folder: LockFolder) -> Bool {
  lineage = processes.lineage(Process.pid())
  holders(folder).any(state => match state {
    :held(note) => is_here(note.session)
      and (is_below(note.session, lineage) or has_escrow(Process.pid(), note.session))
    :killed(note) =>
      is_here(note.session) and lineage.any((pid, _) => has_escrow(pid, note.session))
    :free | :held_unsigned => false
  })
}

// Returns each holder once, leaving out any that can't be looked at.
fn holders(folder: LockFolder) -> List<State> {
  names = folder.file_names() catch _ { return [] }
  var found = List<State>()
  for name in names {
    if pieces.of_file_name(name) is none { continue }
    state = folder.inspect(name) catch _ { continue }
    found.push_unique(state)
  }

  found
}

// Pids and sockets mean something else on another machine.
fn is_here(session: Session) -> Bool { session.host == processes.host_name() }

// A session adopts its take's orphans, so even a daemon stays below it. So does a process that the
// session's caller started, which isn't part of the take.
fn is_below(session: Session, lineage: Map<Int, ProcessStat>) -> Bool {
  lineage.any((_, stat) => stat.parent == session.pid and not session.bystanders.has(stat.group))
}

// The escrow is inherited, so it marks a take whose gear has been killed, or is outside a sandbox.
fn has_escrow(pid: Int, session: Session) -> Bool {
  session.escrow is some(escrow) and processes.socket_inodes(pid).any(socket => escrow.has(socket))
}
