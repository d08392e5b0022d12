// Reads the line of waiters from the shared folder, without taking any lock.
import ./ancestry
import ./folders { LockFolder }
import ./locks
import ./notes { Place }
import ./pieces { Piece }
import ./seats { Waiter }
import ./turns { Holder, HolderByPiece, Rival }

// A piece may be changing hands, so it takes this many looks to call its holder unknown.
const looks = 3

// Returns the waiters that a session has to give way to, earliest first. `has_locks` says that it
// has just locked what it wants. This can't fail, since trouble with the line mustn't stop a start.
pub fn rivals(folder: LockFolder, place: Place, wanted: [Piece], has_locks: Bool) -> List<Rival> {
  claim succeeds

  // Nobody gives way to a later waiter or a suspended one, so waiters can't wait in a circle.
  claim every rival in result {
    any seats.waiters returned seen {
      any waiter in seen {
        waiter.note.session == rival.session
          and waiter.note.place() < place
          and not waiter.is_suspended
      }
    }
  }

  // Unless a take started the session, it only goes ahead if each earlier waiter that was found,
  // and that wants its gear, was judged not to have the turn.
  claim if result.is_empty() and not (ancestry.is_inside_take returned true) {
    after seats.waiters returned seen {
      every waiter in seen {
        if waiter.note.place() < place and turns.wants_any(waiter, wanted) {
          any find_turns(_, judged, _) returned has_turn {
            any at in 0..judged.size { judged[at] == waiter and not has_turn[at] }
          }
        }
      }
    }
  }

  waiters = seats.waiters(folder, skips_unreadable: true) catch _ { return [] }

  // The seats are read before the holders, so that a waiter that starts meanwhile isn't missed.
  earlier = waiters.filter(waiter => waiter.note.place() < place)
  if earlier.all(waiter => turns.rival(waiter, wanted) is none) { return [] }
  has_turn = find_turns(folder, earlier, own: if has_locks { wanted } else { [] })

  var found = List<Rival>()
  for at, waiter in earlier {
    invariant if found.is_empty() {
      every done in 0..at {
        not (has_turn[done] and turns.wants_any(earlier[done], wanted))
      }
    }

    if has_turn[at] and turns.rival(waiter, wanted) is some(rival) { found.push(rival) }
  }

  // A session that a take started could be giving way to a waiter that's waiting for that take.
  // This comes last because it looks at every lock in the folder.
  if found.is_empty() or ancestry.is_inside_take(folder) { [] } else { found }
}

// Returns the first piece that a session has to leave to a waiter, if there is one.
pub fn first_contested(
  folder: LockFolder,
  place: Place,
  wanted: [Piece],
  has_locks: Bool,
) -> Piece? {
  copy (try rivals(folder, place, wanted, has_locks).first()).pieces[0]
}

// Returns whether it's the turn of each of these waiters. The pieces that are the caller's `own`
// aren't looked at, since it asked later than they did.
pub fn find_turns(folder: LockFolder, waiters: [Waiter], own: [Piece] = []) -> List<Bool> {
  claim result.size == waiters.size
  claim last turns.decide(judged, _) returned decided and judged == waiters and decided == result
  claim every at in 0..waiters.size { not (result[at] and waiters[at].is_suspended) }

  var holders = HolderByPiece(), seen = Set.of(own)
  for waiter in waiters {
    for piece in waiter.note.wants {
      if seen.has(piece) { continue }
      seen.add(piece)
      found = find_holder(folder, piece) catch _ { Holder.unknown }
      if found is some(holder) { holders[piece] = holder }
    }
  }

  turns.decide(waiters, holders)
}

fn find_holder(folder: LockFolder, piece: Piece) -> Holder? {
  name = pieces.file_name(piece)
  for _ in 0..looks {
    match locks.inspect(folder, name) {
      :free => return none
      :killed(_) => break
      :held(note) => {
        if note.session.asked is none { break }
        return :session(note.place())
      }
      // An attempt that's under way holds nothing yet. Otherwise a waiter would lose its turn to
      // every session that tried its luck, and even to itself.
      :held_unsigned => {
        marks = locks.marks(folder, name)
        if marks.has_lease and not marks.is_signed { return none }
      }
    }
  }

  :unknown
}
