// Tries for a session's gear until it's all free at once.
import tasks
import ./delays { Backoff }
import ./kit { Kit }
import ./locks { LockFolder, State }
import ./messages { say }
import ./notes { Note, Session }
import ./pieces { Piece }

type Holders = List<(Piece, State)>

// Returns none if the gear is still taken after `patience`.
pub fn claim_gear(
  folder: LockFolder,
  wanted: [Piece],
  session: Session,
  patience: Duration,
) -> Kit? {
  began = Clock.monotonic()
  var backoff = Backoff.new(), announced = Holders()
  loop {
    blocker = match kit.try_claim(folder, wanted, Note { session, since: Clock.now() }) {
      :claimed(gear) => return gear
      :blocked(piece) => piece
    }

    // Nothing is held from here on, so it doesn't matter if a message is slow to be read.
    holders = find_holders(folder, wanted)
    for (piece, state) in holders {
      if not announced.has((piece, state)) { say("{piece} is {state.describe(Clock.now())}") }
    }

    announced = holders
    time_left = patience - (Clock.monotonic() - began)
    if time_left <= 0s {
      say("gave up waiting for {blocker}, and didn't run the command")
      return none
    }

    _ = tasks.sleep(min(Duration.from_ms(backoff.next_ms()), time_left))
  }
}

fn find_holders(folder: LockFolder, wanted: [Piece]) -> Holders {
  var holders = Holders()
  for piece in wanted {
    state = folder.inspect(pieces.file_name(piece))
    if state is not :free { holders.push((piece, state)) }
  }

  holders
}
