// Finds the processes that keep a killed session's gear, which are those that have its escrow open.
import ./notes { Session }
import ./processes

// A search looks at every process, so one is shared by the pieces that are reported together.
pub type Keepers { by_escrow: Map<List<Int>, List<Int>> }

pub fn Keepers.new() -> Keepers { Keepers { by_escrow: Map() } }

// Returns the IDs of those that can be seen, in ascending order.
pub fn Keepers.find(edit self, session: Session) -> List<Int> {
  // A socket's number means something else on another machine.
  if session.host != processes.host_name() { return [] }
  escrow = session.escrow else return []
  @by_escrow.get_or_insert_by(escrow, () => {
    processes.all()
      .filter(pid => processes.socket_inodes(pid).any(socket => escrow.has(socket)))
      .sorted()
  })
}
