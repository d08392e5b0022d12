// How a session shows that it's waiting: it holds the lock on a numbered file, its seat. So a
// waiter that crashes leaves the list by itself, and the next one reuses the file. One that's
// suspended or stuck keeps its seat, but the seat's lease runs out.
import ./folders { LockFolder }
import ./locks { Lock }
import ./notes { Note }

const suffix = ".waiting"

pub data Waiter { note: Note, is_suspended: Bool }

// Takes the first free seat, which is kept until the result is dropped.
pub fn sit(folder: LockFolder, note: Note) -> Lock {
  var number = 1
  loop {
    if take locks.try_lock(folder, "{number}{suffix}") is some(seat) {
      show_running(seat, note)
      return seat
    }

    number += 1
  }
}

// Shows that the waiter is still running, and mends its note if that has been wiped.
pub fn show_running(seat: Lock, note: Note) {
  seat.renew_lease(Clock.now())
  seat.sign(note)
}

// Returns the sessions that are waiting now, in order of asking.
pub fn waiters(folder: LockFolder, skips_unreadable: Bool = false) -> List<Waiter> {
  var found = List<Waiter>()
  for name in folder.file_names() {
    if not name.ends_with(suffix) { continue }

    waiter = occupant(folder, name) catch e {
      // Nobody can be sitting on something that isn't a file.
      if skips_unreadable or e.reason is :is_folder | :link | :not_file { continue }
      fail e
    }

    found.push(waiter else continue)
  }

  found.sorted_by(waiter => waiter.note.place())
}

fn occupant(folder: LockFolder, name: Str) -> Waiter? {
  :held(note) = locks.inspect(folder, name) else return none
  marks = locks.marks(folder, name)

  // The note's session has just left.
  if not marks.is_signed { return none }

  // An earlier release has no leases.
  Waiter { note, is_suspended: not marks.has_lease and note.session.asked is not none }
}
