// A session's hold on one piece, and how that's mended if the lock file vanishes.
import io
import system
import ./folders { LockFolder }
import ./locks { Lock, Placement, State }
import ./notes { Note }
import ./pieces { Piece }

// A piece is `vanished` while it's being reclaimed, and hasn't been reported either way yet.
pub type Standing = secure | vanished(Placement) | lost

// A lost piece may still have its lock, if the trouble is that the lock can't be checked.
pub unique type Hold {
  pub readonly piece: Piece,
  pub readonly standing: Standing = :secure,
  lock: Lock?,
}
  claim if @standing is :secure { @lock is not none }

pub type Cause = taken(State) | used_meanwhile(Note) | failed(io.Error)

pub type Event = reclaimed(Piece, Placement) | lost(Piece, Cause) | regained(Piece)

pub fn Event.piece(self) -> Piece {
  match self {
    :reclaimed(piece, _) | :lost(piece, _) | :regained(piece) => piece
  }
}

pub fn Hold.new(piece: Piece, take lock: Lock) -> Hold { Hold { piece, lock } }

pub fn Hold.file_id(self) -> system.FileId? { @lock?.file_id }

// Checks the lock, and tries once to get it back if it has gone. Returns what has to be reported.
// It can't fail, since nothing that happens in the folder may end the take.
pub fn Hold.check(edit self, folder: LockFolder, note: Note, is_last_try: Bool) -> Event? {
  claim @piece == old @piece

  // A piece is only called secure if its lock was just seen in place, or was just taken.
  claim if @standing is :secure {
    @lock is not none and (locks.placement returned :in_place or locks.try_lock returned some(_))
  }

  // The last try always decides, and a loss is reported exactly when it's new.
  claim if is_last_try { @standing is :secure | :lost }
  claim (result is some(:lost(piece, _)) and piece == @piece)
    == (@standing is :lost and old @standing is not :lost)

  // A lock is only let go once its file has been seen to be deleted or replaced.
  claim if (old self).file_id() is not none and @file_id() != (old self).file_id() {
    locks.placement returned :deleted | :replaced
  }

  // It never takes a new lock without saying so.
  claim if @file_id() is not none and @file_id() != (old self).file_id() {
    result is some(event) and event.piece() == @piece
  }

  if @lock is some(lock) {
    placement = locks.placement(folder, lock) catch e { return @lose(:failed(e)) }
    if placement is :in_place {
      renew_note(lock, note)
      return @secure()
    }

    @lock = none
    if @standing is :secure { @standing = :vanished(placement) }
  }

  obstacle = @relock(folder, note) catch e { Cause.failed(e) }
  cause = obstacle else return @secure()
  if @standing is :vanished(_) and cause.may_pass(note) and not is_last_try { return none }
  @lose(cause)
}

// Whether it's worth trying again in a moment, before the piece is called lost.
fn Cause.may_pass(self, own: Note) -> Bool {
  match self {
    // This is usually a waiter that's about to put the piece back.
    :taken(:free | :held_unsigned) => true
    // Another of this session's lock files was given this name, and is about to be let go.
    :taken(:held(holder)) => holder.session == own.session
    :taken(:killed(_)) | :used_meanwhile(_) => false
    // The tidying may still be under way.
    :failed(_) => true
  }
}

// Locks whatever file has the piece's name now. Returns none if all is well.
fn Hold.relock(edit self, folder: LockFolder, note: Note) -> Cause? {
  name = pieces.file_name(@piece)
  lock = locks.try_lock(folder, name) else return :taken(locks.inspect(folder, name))
  previous = lock.read_note()
  renew_note(lock, note)
  @lock = lock

  if @standing is :lost { return none }

  // A whole session can come and go before this one notices, as when this one was paused.
  if previous is some(other) and other.session != note.session and other.since >= note.since {
    return :used_meanwhile(other)
  }

  none
}

// A lock is worth keeping even if its note can't be written, as on a full disk. The next check
// tries again.
fn renew_note(lock: Lock, note: Note) {
  lock.sign(note) catch _ {}
}

fn Hold.secure(edit self) -> Event? {
  proved require @lock is not none

  match replace(edit @standing, :secure) {
    :secure => none
    :vanished(placement) => :reclaimed(@piece, placement)
    :lost => :regained(@piece)
  }
}

fn Hold.lose(edit self, cause: Cause) -> Event? {
  if replace(edit @standing, :lost) is :lost { none } else { :lost(@piece, cause) }
}
