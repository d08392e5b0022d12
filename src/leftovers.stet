// The processes that a command leaves running, as when a script is killed and its recorder is still
// writing the file. The take isn't over until they have ended.
import exec
import ./members { Roster }

// Collects the orphans that have ended, and returns whether there were any.
pub fn reap(edit roster: Roster) -> Bool {
  var found_any = false
  while Exec.reap() is :exited(_, _) | :killed(_, _) { found_any = true }
  if found_any { roster.forget_ended_bystanders() }
  found_any
}

// Whether nothing is left of a take whose command has ended.
pub fn are_gone(edit roster: Roster) -> Bool {
  claim last Roster.leftovers returned found and result == found.is_empty()
  claim last reap returned false

  // One that ended during the search may have left orphans that the search missed.
  loop {
    is_empty = roster.leftovers().is_empty()
    if not reap(edit roster) { return is_empty }
  }
}
