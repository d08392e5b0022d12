// A session's gear, which is locked all together or not at all.
import system
import tasks
import ./holds { Event, Hold }
import ./locks { Lock, LockFolder }
import ./notes { Note }
import ./pieces { Piece }

const reclaim_tries = 10
const reclaim_pause = 10ms

// Only `try_claim` makes one. Dropping it releases the gear.
pub unique type Kit { pub readonly holds: List<Hold>, note: Note }

// `blocked` names the piece that stopped the attempt. It holds no locks.
pub type Attempt = claimed(Kit) | blocked(Piece)

// Tries once for every piece, and never waits.
pub fn try_claim(folder: LockFolder, wanted: [Piece], note: Note) -> Attempt {
  var held = List<Lock>()
  for piece in wanted {
    held.push(folder.try_lock(pieces.file_name(piece)) else return :blocked(piece))
  }

  // Notes come last, so that nobody is named for a piece that they're about to put back.
  for lock in held { lock.sign(note) }

  var claimed = List<Hold>()
  for at, lock in take held {
    // A lock on a file that has been deleted since it was opened keeps nobody out.
    if folder.placement(lock) is not :in_place { return :blocked(wanted[at]) }
    claimed.push(Hold.new(wanted[at], lock))
  }

  :claimed(Kit { holds: claimed, note })
}

// Checks every lock, reclaims those that have vanished, and returns what has to be reported.
pub fn Kit.check(edit self, folder: LockFolder) -> List<Event> {
  var events = List<Event>()
  for tries in 1..=reclaim_tries {
    for edit hold in @holds {
      if hold.check(folder, @note, tries == reclaim_tries) is some(event) { events.push(event) }
    }

    if not @holds.any(hold => hold.standing is :vanished(_)) { break }
    _ = tasks.sleep(reclaim_pause)
  }

  events
}

pub fn Kit.lost_pieces(self) -> List<Piece> {
  @holds.filter_map(hold => if hold.standing is :lost { copy hold.piece } else { none })
}

pub fn Kit.file_ids(self, include: fn(Piece) -> Bool) -> List<system.FileId> {
  @holds.filter_map(hold => if include(hold.piece) { hold.file_id() } else { none })
}
