// A session's gear, which is locked all together or not at all.
import ./locks { Lock, LockFolder }
import ./notes { Note }
import ./pieces { Piece }

// Only `try_claim` makes one. Dropping it releases the gear.
pub unique type Kit { locks: List<Lock> }

// `blocked` names the piece that stopped the attempt. It holds no locks.
pub type Attempt = claimed(Kit) | blocked(Piece)

// Tries once for every piece, and never waits.
pub fn try_claim(folder: LockFolder, wanted: [Piece], note: Note) -> Attempt {
  var held = List<Lock>()
  for piece in wanted {
    held.push(folder.try_lock(pieces.file_name(piece)) else return :blocked(piece))
  }

  // Notes come last, so that nobody is named for a piece that they're about to put back.
  for lock in held { lock.sign(note) }

  // A lock on a file that has been deleted since it was opened keeps nobody out.
  for at, lock in held {
    if folder.placement(lock) is not :in_place { return :blocked(wanted[at]) }
  }

  :claimed(Kit { locks: held })
}
