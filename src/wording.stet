// Says who has a piece, in words for people.
import ./locks { State }
import ./members { Footprint }
import ./notes { Session }

// Naming what a killed session left takes a search of every process. So use one Describer for the
// pieces that are reported together, and it searches once for each session.
pub type Describer { keepers_by_escrow: Map<List<Int>, List<Int>> }

pub fn Describer.new() -> Describer { Describer { keepers_by_escrow: Map() } }

pub fn Describer.describe(edit self, state: State, now: Moment) -> Text {
  match state {
    :free => "free"
    :held(note) => "held by {note.describe(now)}"
    :killed(note) => "held by {note.describe_killed(@keepers(note.session), now)}"
    :held_unsigned => "held by a process that has left no note"
  }
}

fn Describer.keepers(edit self, session: Session) -> List<Int> {
  footprint = Footprint.of(session) else return []
  @keepers_by_escrow.get_or_insert_by(footprint.escrow, () => footprint.keepers())
}
