// Whose turn it is. Nobody records that: whoever needs to know works it out from who's waiting and
// who holds what, so it changes the moment that they do.
import ./notes { Place }
import ./pieces { Piece }
import ./seats { Waiter }

// Who has a piece. It's `unknown` if there's no live session that says when it asked.
pub type Holder = session(Place) | unknown

// Only the pieces that are held are in it.
pub type Holders = Map<Piece, Holder>

// Returns whether it's the turn of each of these waiters, who are in order of asking.
pub fn decide(waiters: [Waiter], holders: Holders) -> List<Bool> {
  var turns = List<Bool>(), spoken_for = Set<Piece>()
  for waiter in waiters {
    has_turn =
      is_ready(waiter, holders) and not waiter.note.wants.any(piece => spoken_for.has(piece))
    if has_turn { spoken_for.extend(waiter.note.wants) }
    turns.push(has_turn)
  }

  turns
}

// Whether a waiter has the turn unless another waiter is in its way.
fn is_ready(waiter: Waiter, holders: Holders) -> Bool {
  if waiter.is_suspended or waiter.note.session.asked is none { return false }
  place = waiter.note.place()
  waiter.note.wants.all(piece => match holders.get(piece) {
    none => true
    some(:session(holder)) => holder >= place
    some(:unknown) => false
  })
}
