// Whose turn it is. Nobody records that: whoever needs to know works it out from who's waiting and
// who holds what, so it changes the moment that they do.
import ./notes { Place, Session }
import ./pieces { Piece }
import ./seats { Waiter }

// Who has a piece. It's `unknown` if there's no live session that says when it asked.
pub type Holder = session(Place) | unknown

// Only the pieces that are held are in it.
pub type Holders = Map<Piece, Holder>

// A waiter that a session gives way to, and the pieces that both of them want.
pub data Rival { session: Session, pieces: Pieces }

type Pieces = List<Piece> where it.size > 0

// Returns whether it's the turn of each of these waiters, who are in order of asking.
pub fn decide(waiters: [Waiter], holders: Holders) -> List<Bool> {
  var turns = List<Bool>(), spoken_for = Set<Piece>()
  for waiter in waiters {
    has_turn =
      is_ready(waiter, holders) and not waiter.note.wants.any(piece => spoken_for.has(piece))
    if has_turn { spoken_for.extend(waiter.note.wants) }
    turns.push(has_turn)
  }

  turns
}

// Whether a waiter has the turn unless another waiter is in its way.
fn is_ready(waiter: Waiter, holders: Holders) -> Bool {
  if waiter.is_suspended or waiter.note.session.asked is none { return false }
  place = waiter.note.place()
  waiter.note.wants.all(piece => match holders.get(piece) {
    none => true
    some(:session(holder)) => holder >= place
    some(:unknown) => false
  })
}

// Returns none if the waiter wants none of these pieces.
pub fn rival(waiter: Waiter, wanted: [Piece]) -> Rival? {
  theirs = Set.of(waiter.note.wants)
  pieces = try Pieces.of(wanted.filter(piece => theirs.has(piece)))
  Rival { session: waiter.note.session, pieces }
}
