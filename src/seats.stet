// How a session shows that it's waiting: it holds the lock on a numbered file, its seat. So a
// waiter that crashes leaves the list by itself, and the next one reuses the file.
import io
import ./locks { Lock, LockFolder }
import ./notes { Note }

const suffix = ".waiting"

// Takes the first free seat, which is kept until the result is dropped.
pub fn sit(folder: LockFolder, note: Note) -> Lock {
  var number = 1
  loop {
    if take folder.try_lock("{number}{suffix}") is some(seat) {
      seat.sign(note)
      return seat
    }

    number += 1
  }
}

// Returns the notes of the sessions that are waiting now, in order of asking.
pub fn waiters(folder: LockFolder) -> List<Note> {
  var found = List<Note>()
  for name in folder.file_names() {
    if not name.ends_with(suffix) { continue }

    // Nobody can be sitting on something that isn't a file.
    state = folder.inspect(name) catch io.Error { reason: :is_folder | :link | :not_file, .. } {
      continue
    }

    if state is :held(note) { found.push(note) }
  }

  found.sorted_by(note => note.place())
}
