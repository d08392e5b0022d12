// Passes the signals that gear receives on to its take.
import unix
import ./jobs { Job }
import ./missed { Missed }
import ./recording { Recording }

pub fn pass_on(signal: unix.SignalKind, recording: Recording, edit job: Job, edit missed: Missed) {
  claim Recording.send(_, signal).calls.size == 1

  // A signal that may kill the command is remembered, with the groups that it has been sent to.
  claim if recording.ending is none and signal is not :cont | :tstp | :winch {
    Missed.remember(_, signal) called
  }

  claim before Missed.remember(_, kind, _, reached) {
    recording.ending is none
      and kind == signal
      and last Recording.send returned groups
      and groups == reached
  }

  if signal is :cont { return job.resume(recording) }
  if recording.ending is none and signal is not :tstp | :winch {
    // Afterward would be too late to tell what was running from what the signal has set off.
    running = recording.roster.members(recording.group)
    missed.remember(signal, running, recording.send(signal))
  } else {
    _ = recording.send(signal)
  }

  // A stopped command can't act on a request to end, and a stranded one would never hear a signal.
  is_request_to_end = signal is :int | :term | :hup | :quit
  if job.is_stranded() or (is_request_to_end and job.is_stopped()) { job.resume(recording) }
}

// If a signal that was passed on has killed the command, sends it to the rest of the take.
pub fn pass_on_to_missed(recording: Recording, edit missed: Missed) {
  // Nothing more is sent unless that very signal has killed the command.
  claim before Missed.send(_, signal) { recording.ending == :killed(signal.number) }
  claim every signal: unix.SignalKind {
    if recording.ending == :killed(signal.number) { Missed.send(_, signal) called }
  }

  if recording.ending is some(:killed(number))
      and unix.SignalKind.of_number(number) is some(signal) {
    missed.send(signal)
  }
}
