// Tries for a session's gear until it's all free at once, and no waiter is next for any of it.
import sockets
import tasks
import ./ancestry
import ./delays { Backoff }
import ./folders { LockFolder }
import ./jobs
import ./kit { Attempt, Kit }
import ./waiting_line
import ./locks { Lock, State }
import ./messages { say }
import ./notes { Note, Place, Session }
import ./pieces { Piece }
import ./seats
import ./turns { Rival }
import ./wording { Describer }

// The wanted pieces that aren't free, each with what a look at its lock found.
type HeldPieces = List<(Piece, State)>

// What a session is waiting for.
type Obstacles { held: HeldPieces = [], rivals: List<Rival> = [] }

// Whether this session shows up as waiting. After `failed`, it has said why it doesn't.
type Listing = unlisted | seated(Lock) | failed

// Returns none if the gear is still taken after `patience`. It sets `cuts_in` if it finds that a
// take started the session, since that still holds if the session has to wait again.
pub fn claim_gear(
  folder: LockFolder,
  wanted: [Piece],
  session: Session,
  patience: Duration,
  edit cuts_in: Bool,
) -> Kit? {
  claim if succeeds and result is some(gear) { gear.pieces() == wanted and gear.is_secure() }

  // It only waits while no attempt has kept anything.
  claim before pause(_) {
    every make_attempt returned attempt { attempt is :blocked(_) }
  }

  // Each pause is a new draw from one backoff, and is only cut short to give up on time.
  claim before pause(time) {
    last Backoff.next_ms returned ms
      and Backoff.next_ms.calls.size == pause.calls.size + 1
      and Backoff.new.calls.size == 1
      and (time == Duration.from_ms(ms)
        or last time_left returned left and time == left and left < Duration.from_ms(ms))
  }

  // It cuts in if it was asked to, and otherwise only if it was found to be part of a take.
  claim before kit.try_claim(_, _, _, cuts) {
    if old cuts_in { cuts } else { not cuts or ancestry.is_inside_take returned true }
  }

  claim if old cuts_in { cuts_in } else { not cuts_in or ancestry.is_inside_take returned true }

  // Apart from its attempts, the only lock that it takes is its seat.
  claim never uses locks.try_lock except [kit.try_claim, seats.sit]
  claim never uses kit.try_claim except [make_attempt]

  began = Clock.monotonic()
  waiting_note = Note { session, since: Clock.now(), wants: copy wanted }
  place = waiting_note.place()
  var backoff = Backoff.new(), announced = Obstacles {}, listing = Listing.unlisted
  var is_retry = false
  loop {
    invariant Backoff.next_ms.calls.size == pause.calls.size

    blocker = foresee_blocker(folder, wanted, place, cuts_in, is_retry)
      else match make_attempt(folder, wanted, session, cuts_in) {
        :claimed(gear) => return gear
        :blocked(piece) => piece
      }

    // Nothing is held from here on.
    if time_left(patience, began) > 0s {
      // A message may be slow to be read, so the seat comes first. A failure is reported below.
      listing.ensure_seated(folder, waiting_note) catch _ {}

      // A session that a take started goes on cutting in, even if that take ends while it waits.
      if not is_retry { cuts_in = cuts_in or ancestry.is_inside_take(folder) }
    }

    obstacles = Obstacles {
      held: find_held_pieces(folder, wanted),
      rivals: if cuts_in {
        []
      } else {
        waiting_line.rivals(folder, place, wanted, has_locks: false)
      },
    }

    obstacles.announce(known: announced)
    announced = obstacles
    left = time_left(patience, began)
    if left <= 0s {
      _ = take listing
      say("gave up waiting for {blocker}, and didn't run the command")
      return none
    }

    listing.ensure_seated_or_warn(folder, waiting_note)
    pause(min(Duration.from_ms(backoff.next_ms()), left))
    is_retry = true
  }
}

// Returns the piece that the session is waiting for, if that's plain without locking anything. Even
// a moment's hold could block the waiter that's next, and would last if SIGSTOP came just then.
fn foresee_blocker(
  folder: LockFolder,
  wanted: [Piece],
  place: Place,
  cuts_in: Bool,
  is_retry: Bool,
) -> Piece? {
  // Only a live lock or a waiter's turn puts an attempt off.
  claim if succeeds and result is some(piece) {
    locks.is_taken(_, pieces.file_name(piece)) returned true
      or (not cuts_in and waiting_line.first_contested returned some(piece))
  }

  if is_retry and first_taken(folder, wanted) is some(piece) { return piece }
  if cuts_in { return none }
  contested = try waiting_line.first_contested(folder, place, wanted, has_locks: false)
  first_taken(folder, wanted) else contested
}

fn first_taken(folder: LockFolder, wanted: [Piece]) -> Piece? {
  for piece in wanted {
    if locks.is_taken(folder, pieces.file_name(piece)) { return piece }
  }

  none
}

// Tries for the gear. If Ctrl-Z comes meanwhile, the session puts everything back before it's
// suspended, and tries afresh when it's continued.
fn make_attempt(
  folder: LockFolder,
  wanted: [Piece],
  session: Session,
  cuts_in: Bool = false,
) -> Attempt {
  claim if succeeds and result is :blocked(_) { locks.are_all_put_back() }

  // Ctrl-Z can't stop it partway through an attempt, since SIGTSTP is being caught then.
  claim before kit.try_claim(_, _, _, _) {
    any Signals.open_queue(caught) returned some(_) { caught.has(:tstp) }
      and Signals.open_queue.calls.size > Signals.release.calls.size
  }

  claim before jobs.suspend_self() { locks.are_all_put_back() }

  loop {
    (attempt, suspend) = sockets.receive_signals([:tstp], suspends => {
      note = Note { session, since: Clock.now() }
      (kit.try_claim(folder, wanted, note, cuts_in), suspends.next(wait: 0s))
    })

    if suspend is none { return attempt }
    if take attempt is :claimed(gear) { gear.release() }
    jobs.suspend_self()
  }
}

fn time_left(patience: Duration, began: MonotonicTime) -> Duration {
  patience - (Clock.monotonic() - began)
}

fn pause(time: Duration) { _ = tasks.sleep(time) }

fn find_held_pieces(folder: LockFolder, wanted: [Piece]) -> HeldPieces {
  var held = HeldPieces()
  for piece in wanted {
    state = locks.inspect(folder, pieces.file_name(piece))
    if state is not :free { held.push((piece, state)) }
  }

  held
}

// Says what has changed since the last look.
fn Obstacles.announce(self, known: Obstacles) {
  var describer = Describer.new()
  for (piece, state) in @held {
    if not known.held.has((piece, state)) {
      say("{piece} is {describer.describe(state, Clock.now())}")
    }
  }

  for rival in @rivals {
    if not known.rivals.has(rival) {
      say("giving way to {rival.session.describe()}, who is next for {rival.pieces.join(", ")}")
    }
  }
}

// Renews the seat, or takes a new one if there's none or its file was tidied away.
fn Listing.ensure_seated(edit self, folder: LockFolder, note: Note) {
  if self is :seated(seat) and locks.placement(folder, seat) is :in_place {
    seats.show_running(seat, note)
  } else {
    self = :seated(seats.sit(folder, note))
  }
}

// A session that can't get on the list says so once, and goes on waiting.
fn Listing.ensure_seated_or_warn(edit self, folder: LockFolder, note: Note) {
  @ensure_seated(folder, note) catch e {
    if self is not :failed {
      say("this session won't be listed as waiting: {e.unquoted()}")
    }

    self = :failed
  }
}
