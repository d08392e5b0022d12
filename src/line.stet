// Reads the line from the shared folder, without taking any lock.
import ./locks { LockFolder }
import ./pieces { Piece }
import ./seats { Waiter }
import ./turns { Holder, Holders }

// A piece may be changing hands, so it takes this many looks to call its holder unknown.
const looks = 3

// Returns whether it's the turn of each of these waiters.
pub fn find_turns(folder: LockFolder, waiters: [Waiter]) -> List<Bool> {
  var holders = Holders(), seen = Set<Piece>()
  for waiter in waiters {
    for piece in waiter.note.wants {
      if seen.has(piece) { continue }
      seen.add(piece)
      found = find_holder(folder, piece) catch _ { Holder.unknown }
      if found is some(holder) { holders[piece] = holder }
    }
  }

  turns.decide(waiters, holders)
}

fn find_holder(folder: LockFolder, piece: Piece) -> Holder? {
  name = pieces.file_name(piece)
  for _ in 0..looks {
    match folder.inspect(name) {
      :free => return none
      :killed(_) => break
      :held(note) => {
        if note.session.asked is none or folder.marks(name).is_foreign { break }
        return :session(note.place())
      }
      // An attempt that's under way holds nothing yet. Otherwise a waiter would lose its turn to
      // every session that tried its luck, and even to itself.
      :held_unsigned => {
        marks = folder.marks(name)
        if marks.has_lease and not marks.is_signed { return none }
      }
    }
  }

  :unknown
}
