// Whose turn it is. Nobody records that: whoever needs to know works it out from who's waiting and
// who holds what, so it changes the moment that they do.
import ./notes { Place, Session }
import ./pieces { Piece }
import ./seats { Waiter }

// Who has a piece. It's `unknown` if there's no live session that says when it asked.
pub type Holder = session(Place) | unknown

// Only the pieces that are held are in it.
pub type HolderByPiece = Map<Piece, Holder>

// A waiter that a session gives way to, and the pieces that both of them want.
pub data Rival { session: Session, pieces: Pieces }

type Pieces = List<Piece> where it.size > 0

pub spec fn wants_any(waiter: Waiter, pieces: [Piece]) -> Bool {
  any piece in pieces { waiter.note.wants.has(piece) }
}

spec fn is_held_earlier(waiter: Waiter, holders: HolderByPiece) -> Bool {
  any piece in waiter.note.wants {
    holders.get(piece) is some(holder)
      and not (holder is :session(place) and place >= waiter.note.place())
  }
}

spec fn can_be_next(waiter: Waiter, holders: HolderByPiece) -> Bool {
  not waiter.is_suspended
    and waiter.note.session.asked is not none
    and not is_held_earlier(waiter, holders)
}

spec fn follows_rule(waiters: [Waiter], holders: HolderByPiece, turns: [Bool], at: Int) -> Bool {
  require 0 <= at < turns.size and at < waiters.size

  turns[at]
    == (can_be_next(waiters[at], holders) and not any earlier in 0..at {
      turns[earlier] and wants_any(waiters[earlier], waiters[at].note.wants)
    })
}

// Returns whether it's the turn of each of these waiters, who are in order of asking.
pub fn decide(waiters: [Waiter], holders: HolderByPiece) -> List<Bool> {
  claim result.size == waiters.size
  claim every at in 0..waiters.size { follows_rule(waiters, holders, result, at) }

  // No piece is promised twice, and a suspended waiter is promised nothing.
  claim every at in 0..waiters.size {
    if result[at] {
      not waiters[at].is_suspended and every other in 0..at {
        not (result[other] and wants_any(waiters[other], waiters[at].note.wants))
      }
    }
  }

  var turns = List<Bool>(), spoken_for = Set<Piece>()
  for at, waiter in waiters {
    invariant turns.size == at
      and every done in 0..at { follows_rule(waiters, holders, turns, done) }
    invariant every piece: Piece {
      spoken_for.has(piece)
        == any done in 0..at { turns[done] and waiters[done].note.wants.has(piece) }
    }

    has_turn =
      is_ready(waiter, holders) and not waiter.note.wants.any(piece => spoken_for.has(piece))
    if has_turn { spoken_for.extend(waiter.note.wants) }
    turns.push(has_turn)
  }

  turns
}

// Whether a waiter has the turn unless another waiter is in its way.
fn is_ready(waiter: Waiter, holders: HolderByPiece) -> Bool {
  claim result == can_be_next(waiter, holders)

  if waiter.is_suspended or waiter.note.session.asked is none { return false }
  place = waiter.note.place()
  waiter.note.wants.all(piece => match holders.get(piece) {
    none => true
    some(:session(holder)) => holder >= place
    some(:unknown) => false
  })
}

// Returns none if the waiter wants none of these pieces.
pub fn rival(waiter: Waiter, wanted: [Piece]) -> Rival? {
  claim (result is none) == not wants_any(waiter, wanted)
  claim if result is some(found) {
    found.session == waiter.note.session
      and every piece in found.pieces { wanted.has(piece) and waiter.note.wants.has(piece) }
  }

  theirs = Set.of(waiter.note.wants)
  pieces = try Pieces.of(wanted.filter(piece => theirs.has(piece)))
  Rival { session: waiter.note.session, pieces }
}
