// The processes that a command leaves running, as when a script is killed and its recorder is still
// writing the file. The take isn't over until they have ended.
import exec
import ./jobs { Job }
import ./members { Leftover, Roster }
import ./messages { say }
import ./recording { Ending, Recording }

pub type Leftovers { are_announced: Bool }

pub fn Leftovers.new() -> Leftovers { Leftovers { are_announced: false } }

// Returns the command's ending once the whole take is over, which is when the gear can be released.
pub fn Leftovers.wind_up(edit self, edit recording: Recording, job: Job) -> Ending? {
  claim if result is not none { result == recording.ending and last are_gone returned true }

  // Until then, whatever an ended command has left is looked after.
  claim if result is none and recording.ending is not none {
    last are_gone returned false and Leftovers.look_after returned _
  }

  claim before Leftovers.look_after(_, remaining, _, _) {
    last Roster.leftovers returned found and found == remaining
  }

  _ = reap(edit recording.roster)
  ending = try recording.ending
  if are_gone(edit recording.roster) {
    job.take_terminal_back(recording)
    return ending
  }

  @look_after(recording.roster.leftovers(), recording, job)
  none
}

fn Leftovers.look_after(edit self, remaining: [Leftover], recording: Recording, job: Job) {
  // A leftover that stayed stopped would keep the gear for ever.
  claim every leftover in remaining {
    if leftover.is_stopped { Recording.send(_, :cont) called }
  }

  // A recorder needs the terminal to the last, to put its modes back.
  if not remaining.any(leftover => leftover.group == recording.group) {
    job.take_terminal_back(recording)
  }

  // No shell knows of these processes, so nobody else would continue one.
  if remaining.any(leftover => leftover.is_stopped) { _ = recording.send(:cont) }

  if not @are_announced and not remaining.is_empty() {
    pids = remaining.map(leftover => "{leftover.pid}").join(", ")
    say("the command has ended, but the gear is kept until what it left running does (pid {pids})")
    @are_announced = true
  }
}

// Collects the orphans that have ended, and returns whether there were any.
fn reap(edit roster: Roster) -> Bool {
  var found_any = false
  while Exec.reap() is :exited(_, _) | :killed(_, _) { found_any = true }
  if found_any { roster.forget_ended_bystanders() }
  found_any
}

// Whether nothing is left of a take whose command has ended.
fn are_gone(edit roster: Roster) -> Bool {
  claim last Roster.leftovers returned found and result == found.is_empty()
  claim last reap returned false

  // One that ended during the search may have left orphans that the search missed.
  loop {
    is_empty = roster.leftovers().is_empty()
    if not reap(edit roster) { return is_empty }
  }
}
