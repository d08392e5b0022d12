// Finds the processes that keep a killed session's gear, which are those that have its escrow open.
import ./members { Footprint }
import ./notes { Session }

// A search looks at every process, so one is shared by the pieces that are reported together.
pub type Keepers { by_escrow: Map<List<Int>, List<Int>> }

pub fn Keepers.new() -> Keepers { Keepers { by_escrow: Map() } }

// Returns the IDs of those that can be seen, in ascending order.
pub fn Keepers.find(edit self, session: Session) -> List<Int> {
  footprint = Footprint.of(session) else return []
  @by_escrow.get_or_insert_by(footprint.escrow, () => footprint.keepers())
}
