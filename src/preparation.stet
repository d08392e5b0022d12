// What every session goes through before its take: the wait for its gear, and any count-in.
import ./ancestry
import ./count_in
import ./folders { LockFolder }
import ./kit { Kit }
import ./messages { Messages, Outbox }
import ./notes { Session }
import ./pieces { Piece }
import ./waiting

// Waits for the gear and counts in, and begins again if a piece is lost before the count is over.
// Returns none if the gear is still taken after `patience`, which only the waits use up.
pub fn wait_and_count_in(
  folder: LockFolder,
  wanted: [Piece],
  session: Session,
  patience: Duration,
  asks_to_cut_in: Bool,
  length: Duration,
) -> Kit? {
  claim if succeeds and result is some(gear) { gear.pieces() == wanted and gear.is_secure() }

  // The last time that it got the gear was followed by a whole count-in.
  claim if succeeds and result is not none and length > 0s {
    after waiting.claim_gear returned _ {
      last count_in.count(_, _, counted) returned true and counted == length
    }
  }

  // With no count-in, it's just a wait.
  claim if length <= 0s {
    count_in.count never called and waiting.claim_gear.calls.size == 1
  }

  // It only cuts in if it was asked to, or was found to be part of a take.
  claim before kit.try_claim(_, _, _, cuts) {
    if asks_to_cut_in { cuts } else { not cuts or ancestry.is_inside_take returned true }
  }

  // It only waits again once it has put back all of its gear.
  claim before waiting.claim_gear(_, _, _, _, _) {
    after count_in.count returned _ { Kit.release returned _ }
  }

  var left = patience, cuts_in = asks_to_cut_in
  if length <= 0s {
    return waiting.claim_gear(folder, wanted, session, left, edit cuts_in)
  }

  var outbox = Outbox.open()
  loop {
    began = Clock.monotonic()
    var gear = try waiting.claim_gear(folder, wanted, session, left, edit cuts_in)
    left -= Clock.monotonic() - began
    is_ready = with Messages = edit outbox { count_in.count(folder, edit gear, length) }
    if is_ready { return gear }

    // The news of the loss may be slow to be read, so the gear goes back first.
    gear.release()
    outbox.drain()
  }
}
