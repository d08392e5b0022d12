// Locks on the files in the shared folder.
//
// These are open file description locks, which the system releases when the last process that has
// one ends. Unlike an flock, one can be looked at without taking it, so asking who has a piece
// never gets in a session's way.
import io
import system
import ./folders { LockFolder }
import ./leases
import ./lock_bytes { foreign_byte, is_locked, pulse_byte, signed_byte, taken_byte }
import ./notes { Note }

// The system is asked about one byte at a time, so a program that keeps taking and dropping its
// lock could pass for a session. It can't keep step with looks at each byte in runs of these
// lengths.
const look_runs = [1, 2, 3]

// A larger file is something that was copied over a lock file, and isn't read.
const max_note_bytes = 16 << 20

// Closing the file wouldn't release the lock while a copy is in escrow, so it's unlocked first.
pub unique type Lock {
  pub readonly name: Text,
  pub readonly file_id: system.FileId,
  file: io.File,
  pulse_file: io.File,
  identity: io.Stat,
} cleanup Disk.lock(file_id, taken_byte, signed_byte + 1, :unlock)

// Whether the system has been told to release this lock, which is two bytes: taken and signed.
pub spec fn was_put_back(file: system.FileId) -> Bool {
  Disk.lock(file, taken_byte, 2, :unlock) called
}

// Whether it has been told that of each lock that has been taken.
pub spec fn are_all_put_back() -> Bool {
  not any try_lock returned some(lock) { not was_put_back(lock.file_id) }
}

// What a lock's name leads to now. A lock keeps others out only while that's the locked file.
pub type Placement = in_place | deleted | replaced

// A lock is `killed` if it's only kept by what the note's session left running.
pub type State = free | held(Note) | killed(Note) | held_unsigned

// What's locked in a file, besides the byte that makes it taken.
pub data Marks { has_lease: Bool, is_signed: Bool }

// Returns none at once if someone else has the lock. It lasts until the result is dropped. With
// `leased_at` it has a lease from the start, by which an attempt is told from an unknown holder.
pub fn try_lock(folder: LockFolder, name: Str, leased_at: Moment? = none) -> Lock? {
  // The system's answer alone decides.
  claim if succeeds {
    if result is some(lock) {
      lock.name == name and last Disk.lock(_, taken_byte, 1, :exclusive) returned :done
    } else {
      last Disk.lock(_, taken_byte, 1, :exclusive) returned :failed(:busy)
    }
  }

  (file, pulse_file) = folder.open_twice_to_lock(name)

  // The lease is only for the line, so the lock is tried whatever becomes of it.
  if leased_at is some(now) {
    leases.extend(pulse_file, now) catch _ {}
  }

  match Disk.lock(file.handle, taken_byte, 1, :exclusive) {
    :done => Lock { name, file_id: file.handle.id(), identity: file.stat(), file, pulse_file }
    :failed(:busy) => none
    :failed(reason) => fail file.error(reason)
  }
}

// Whether `try_lock` would return none. It makes the file, and fails, just as that does.
pub fn is_taken(folder: LockFolder, name: Str) -> Bool {
  claim if succeeds {
    result == last Disk.is_locked(_, taken_byte, 1) returned :locked
  }

  claim never uses Disk.lock

  is_locked(folder.open_to_lock(name), taken_byte)
}

// Says who has this lock. The note is written in place, since a new file would have no lock on it.
pub fn Lock.sign(self, note: Note) {
  // The note doesn't count as signed until it has been written.
  claim before io.File.write_at(_, _, _) { Disk.lock never called }
  claim before io.File.resize(_, _) { Disk.lock never called }

  // Nor until the pulse has begun, or a live session would look killed.
  claim before Disk.lock(_, byte, _, _) {
    byte == pulse_byte or Disk.lock(@pulse_file.handle.id(), pulse_byte, 1, :shared) returned :done
  }

  contents = note.encode().into_bytes()
  if @file.size() != contents.size or @file.read_exact(0, contents.size) != contents {
    @file.write_at(0, contents)
    @file.resize(contents.size)
  }

  // It's shared because the previous holder lets go of its pulse last.
  if Disk.lock(@pulse_file.handle, pulse_byte, 1, :shared) is :failed(reason) {
    fail @file.error(reason)
  }

  if Disk.lock(@file.handle, signed_byte, 1, :exclusive) is :failed(reason) {
    fail @file.error(reason)
  }
}

pub fn Lock.renew_lease(self, now: Moment) { leases.renew(@pulse_file, now) }

// Returns the note in the file, which is the previous holder's until this lock is signed.
pub fn Lock.read_note(self) -> Note? { read_note(@file) }

pub fn placement(folder: LockFolder, lock: Lock) -> Placement {
  // It's in place exactly if its name leads to the file that was locked.
  claim if succeeds {
    last io.stat_no_follow returned found
      and (result is :in_place) == (found is some(file) and file.is_same_file(lock.identity))
  }

  found = io.stat_no_follow("{folder.path}/{lock.name}") else return :deleted

  // The locked file is open, so its inode can't have been given to another.
  if found.is_same_file(lock.identity) { :in_place } else { :replaced }
}

// Looks at a lock without taking it or changing anything.
pub fn inspect(folder: LockFolder, name: Str) -> State {
  // The live lock alone says whether a piece is free.
  claim if succeeds {
    (result is not :free) == last Disk.is_locked(_, taken_byte, 1) returned :locked
  }

  // A note is only read once a holder has signed it, so one that's left over is never shown.
  claim before read_note(_) { last Disk.is_locked(_, signed_byte, 1) returned :locked }
  claim if succeeds and result is :held(note) | :killed(note) { last read_note returned some(note) }

  // Nor is one that's under a lock on the whole file, which no session takes.
  claim if succeeds and result is :held(_) | :killed(_) {
    last Disk.is_locked(_, foreign_byte, 1) returned :unlocked
  }

  // The pulse alone says whether the session has been killed, and never its pid.
  claim if succeeds and result is :killed(_) {
    last Disk.is_locked(_, pulse_byte, 1) returned :unlocked
  }

  claim if succeeds and result is :held(note) and note.session.escrow is not none {
    last Disk.is_locked(_, pulse_byte, 1) returned :locked
  }

  claim never uses Disk.lock
  claim never uses Clock

  file = folder.open_to_look(name) else return :free
  loop {
    if not is_locked(file, taken_byte) { return :free }
    note = signed_note(file) else return :held_unsigned
    is_killed = note.session.escrow is not none and not is_locked(file, pulse_byte)

    // If the holder has let go meanwhile, that says nothing about it.
    if signed_note(file) != note { continue }
    return if is_killed { :killed(note) } else { :held(note) }
  }
}

pub fn marks(folder: LockFolder, name: Str) -> Marks {
  file = folder.open_to_look(name) else return Marks { has_lease: false, is_signed: false }

  // A holder lets go of its lease last, so in this order one that's leaving doesn't look stalled.
  has_lease = leases.is_live(file, Clock.now())
  Marks { has_lease, is_signed: is_locked(file, signed_byte) }
}

fn signed_note(file: io.File) -> Note? {
  for run in look_runs {
    for _ in 0..run {
      if not is_locked(file, signed_byte) { return none }
    }

    for _ in 0..run {
      if is_locked(file, foreign_byte) { return none }
    }
  }

  read_note(file)
}

fn read_note(file: io.File) -> Note? {
  contents = file.read_all(max_note_bytes) catch io.Error { reason: :too_large | :changed, .. } {
    return none
  }

  notes.decode(contents)
}
