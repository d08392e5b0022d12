// What `gear status` prints.
import ./folders { LockFolder }
import ./waiting_line
import ./locks
import ./pieces
import ./seats
import ./wording { Describer }

// Returns a line for each piece that has a lock file, and then one for each session that's waiting.
pub fn report(folder: LockFolder, now: Moment) -> List<Text> {
  var lines = List<Text>(), describer = Describer.new()
  for name in folder.file_names() {
    piece = pieces.of_file_name(name) else continue
    state = describer.describe(locks.inspect(folder, name), now) catch e {
      "unknown: {e.unquoted()}"
    }

    lines.push("{piece}: {state}")
  }

  waiters = seats.waiters(folder)
  turns = waiting_line.find_turns(folder, waiters)
  for at, waiter in waiters {
    remark = if turns[at] { " (next)" } else if waiter.is_suspended { " (suspended)" } else { "" }
    lines.push("waiting: {waiter.note.describe(now)}, wants {waiter.note.wants.join(", ")}{remark}")
  }

  lines
}
