// A session's gear, which is locked all together or not at all.
import system
import tasks
import ./folders { LockFolder }
import ./holds { Event, Hold }
import ./waiting_line
import ./locks { Lock }
import ./notes { Note }
import ./pieces { Piece }
import ./seats

const reclaim_tries = 10
const reclaim_pause = 10ms

// Only `try_claim` makes one. Dropping it releases the gear.
pub unique type Kit { pub readonly holds: List<Hold>, note: Note }

// `blocked` names the piece that stopped the attempt. It holds no locks.
pub type Attempt = claimed(Kit) | blocked(Piece)

// Tries once for every piece, and never waits.
pub fn try_claim(
  folder: LockFolder,
  wanted: [Piece],
  note: Note,
  cuts_in: Bool = false,
) -> Attempt {
  // A Kit has every piece that was wanted, and each of them was locked.
  claim if succeeds and result is :claimed(kit) { kit.pieces() == wanted and kit.is_secure() }

  claim if succeeds and result is :claimed(_) {
    every piece in wanted {
      locks.try_lock(_, pieces.file_name(piece), _) returned some(_)
    }
  }

  // None of those locks has been let go, and each was seen in place.
  claim if succeeds and result is :claimed(_) {
    every piece in wanted {
      any locks.placement(_, lock) returned :in_place { lock.name == pieces.file_name(piece) }
    }
  }

  claim if succeeds and result is :claimed(_) { Disk.lock(_, _, _, :unlock) never called }

  // Only a live lock, a vanished file or a waiter's turn stops an attempt, and never a holder's
  // age.
  claim if succeeds and result is :blocked(piece) {
    locks.try_lock(_, pieces.file_name(piece), _) returned none
      or locks.placement returned :deleted | :replaced
      or (not cuts_in and waiting_line.first_contested returned some(piece))
  }

  // Unless it cuts in, it has read the line with all of its locks taken, and found nobody in its
  // way.
  claim if succeeds and result is :claimed(_) and not cuts_in {
    waiting_line.rivals(_, note.place(), wanted, _) returned []
  }

  claim before waiting_line.rivals(_, _, _, _) {
    every piece in wanted {
      locks.try_lock(_, pieces.file_name(piece), _) returned some(_)
    }
  }

  // An attempt that's blocked, or fails, has put back every lock that it took.
  claim if succeeds and result is :blocked(_) { locks.are_all_put_back() }
  claim if fails { locks.are_all_put_back() }

  // One that succeeds has each of them in its Kit.
  claim if succeeds and result is :claimed(kit) {
    every locks.try_lock returned found {
      if found is some(lock) {
        any hold in kit.holds { hold.file_id() == lock.file_id }
      }
    }
  }

  claim never uses Clock except [waiting_line.first_contested]
  claim never uses tasks

  // The line is read once the locks are taken. Any sooner, and a holder could end in between, which
  // would give a waiter the turn just as this session took its gear.
  var held = List<Lock>()
  blocker = lock_each(folder, wanted, note.since, edit held)
    else (if cuts_in {
      none
    } else {
      waiting_line.first_contested(folder, note.place(), wanted, has_locks: true)
    })
    else sign_and_verify(folder, wanted, held, note)
  if blocker is some(piece) {
    // Dropping the list releases each lock in it.
    spec files = held.map(lock => lock.file_id)
    _ = take held
    prove every file in files { locks.was_put_back(file) }
    return :blocked(piece)
  }

  var claimed = List<Hold>()
  for at, lock in take held { claimed.push(Hold.new(wanted[at], lock)) }
  :claimed(Kit { holds: claimed, note })
}

// Whether every lock that has been taken is in this list.
spec fn has_every_lock(held: [Lock]) -> Bool {
  every locks.try_lock returned found {
    if found is some(lock) {
      any kept in held { kept.file_id == lock.file_id }
    }
  }
}

// Locks the pieces in turn, and returns the first that's taken.
fn lock_each(folder: LockFolder, wanted: [Piece], now: Moment, edit held: List<Lock>) -> Piece? {
  proved require held.is_empty()
  claim has_every_lock(held)
  claim if succeeds and result is some(piece) {
    locks.try_lock(_, pieces.file_name(piece), _) returned none
  }

  claim if succeeds and result is none {
    held.size == wanted.size and every at in 0..wanted.size {
      held[at].name == pieces.file_name(wanted[at])
        and locks.try_lock(_, pieces.file_name(wanted[at]), _) returned some(_)
    }
  }

  claim if succeeds { Disk.lock(_, _, _, :unlock) never called }

  for piece in wanted {
    held.push(locks.try_lock(folder, pieces.file_name(piece), now) else return piece)
  }

  none
}

// Returns a piece whose lock is on a file that has been deleted since it was opened, and so keeps
// nobody out.
fn sign_and_verify(folder: LockFolder, wanted: [Piece], held: [Lock], note: Note) -> Piece? {
  claim locks.try_lock never called
  claim if succeeds { Disk.lock(_, _, _, :unlock) never called }
  claim if succeeds and result is not none { locks.placement returned :deleted | :replaced }
  claim if succeeds and result is none {
    every lock in held {
      any locks.placement(_, seen) returned :in_place { seen.name == lock.name }
    }
  }

  // Notes come last, so that nobody is named for a piece that they're about to put back.
  for lock in held { lock.sign(note) }
  for at, lock in held {
    if locks.placement(folder, lock) is not :in_place { return wanted[at] }
  }

  none
}

// Puts back all of the gear.
pub fn Kit.release(take self) {
  claim every hold in @holds {
    if hold.file_id() is some(file) { locks.was_put_back(file) }
  }

  _ = take self
}

// Checks every lock, reclaims those that have vanished, and returns what has to be reported.
pub fn Kit.check(edit self, folder: LockFolder) -> List<Event> {
  // Every piece is left secure or lost, and none becomes lost without a report.
  claim @holds.size == (old @holds).size
  claim every at in 0..@holds.size { @holds[at].piece == (old @holds)[at].piece }
  claim every hold in @holds { hold.standing is :secure | :lost }
  claim every at in 0..@holds.size {
    if @holds[at].standing is :lost and (old @holds)[at].standing is not :lost {
      any event in result { event is :lost(piece, _) and piece == @holds[at].piece }
    }
  }

  // Nor does any get a new lock without one.
  claim every at in 0..@holds.size {
    if @holds[at].file_id() is not none and @holds[at].file_id() != (old @holds)[at].file_id() {
      any event in result { event.piece() == @holds[at].piece }
    }
  }

  // A reclaim never gives way.
  claim never uses seats.waiters

  // No piece is skipped.
  claim every hold in @holds {
    any Hold.check(checked) returned _ { checked.piece == hold.piece }
  }

  var events = List<Event>()
  for tries in 1..=reclaim_tries {
    for edit hold in @holds {
      if hold.check(folder, @note, tries == reclaim_tries) is some(event) { events.push(event) }
    }

    if not @holds.any(hold => hold.standing is :vanished(_)) { break }
    _ = tasks.sleep(reclaim_pause)
  }

  events
}

// Whether a check has found that a piece was lost.
pub spec fn has_found_loss() -> Bool {
  any Kit.check returned events {
    any event in events { event is :lost(_, _) }
  }
}

pub fn Kit.pieces(self) -> List<Piece> {
  // Other claims say which pieces a Kit has by calling this, so it's claimed to give just those.
  claim result.size == @holds.size and every at in 0..@holds.size { result[at] == @holds[at].piece }

  @holds.map(hold => hold.piece)
}

pub spec fn Kit.is_secure(self) -> Bool {
  every hold in @holds { hold.standing is :secure }
}

pub fn Kit.lost_pieces(self) -> List<Piece> {
  @holds.filter_map(hold => if hold.standing is :lost { copy hold.piece } else { none })
}

pub fn Kit.file_ids(self, include: fn(Piece) -> Bool) -> List<system.FileId> {
  @holds.filter_map(hold => if include(hold.piece) { hold.file_id() } else { none })
}
