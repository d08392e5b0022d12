// Finds out whether a running take started this session. That goes by the processes, and not by a
// variable, which `env -i` or sudo would drop and a daemon would keep after its take had ended.
import unix
import ./folders { LockFolder }
import ./locks { State }
import ./members { Footprint }
import ./pieces
import ./processes

// Whether this process is part of a take that holds a piece in this folder.
pub fn is_inside_take(folder: LockFolder) -> Bool {
  lineage = processes.lineage(Process.pid())
  lock_states(folder).any(state => match state {
    :held(note) =>
      Footprint.of(note.session) is some(footprint) and footprint.is_live_take_of(lineage)
    :killed(note) =>
      Footprint.of(note.session) is some(footprint) and footprint.is_killed_take_of(lineage)
    :free | :held_unsigned => false
  })
}

// Returns the states of the pieces' locks, without repeats or any that can't be looked at.
fn lock_states(folder: LockFolder) -> List<State> {
  names = folder.file_names() catch _ { return [] }
  var found = List<State>()
  for name in names {
    if pieces.of_file_name(name) is none { continue }
    state = locks.inspect(folder, name) catch _ { continue }
    found.push_unique(state)
  }

  found
}
