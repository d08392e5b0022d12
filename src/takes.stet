// The event loop that looks after a take, from the start of its command to its end.
import exec
import sockets { SignalQueue }
import tasks
import unix
import ./alarms { Alarms }
import ./commands { CommandLine }
import ./escrow { SocketPair }
import ./folders { LockFolder }
import ./forwarding
import ./jobs { Job }
import ./kit { Kit }
import ./leftovers { Leftovers }
import ./lookout { Lookout }
import ./messages { Messages, Outbox }
import ./missed { Missed }
import ./recording { Ending, Recording }

// SIGTSTP is passed on too, but gear has to stop catching that one to suspend itself.
const passed_on: List<unix.SignalKind> = [
  :int,
  :term,
  :hup,
  :quit,
  :usr1,
  :usr2,
  :alrm,
  :winch,
  :cont,
]

pub data Outcome { ending: Ending, has_lost_gear: Bool }

// An outcome has the ending that the system gave, and has lost gear exactly if a check found that.
spec fn is_accurate(outcome: Outcome) -> Bool {
  recording.has_ended_by(outcome.ending) and outcome.has_lost_gear == kit.has_found_loss()
}

type Take {
  recording: Recording,
  job: Job,
  missed: Missed,
  leftovers: Leftovers,
  alarms: Alarms,
  lookout: Lookout,
}

// Runs the command, and releases the gear when the take is over.
pub fn run(
  command: CommandLine,
  folder: LockFolder,
  take gear: Kit,
  edit pair: SocketPair,
) -> Outcome {
  claim if succeeds { is_accurate(result) }
  claim if succeeds { last supervise returned outcome and result == outcome }

  // No message is left in the outbox.
  claim if succeeds {
    after supervise returned _ { Outbox.drain returned _ }
  }

  // The claims on these functions cover every signal and every check.
  claim never uses SignalQueue.next except [Take.watch, Take.resume]
  claim never uses Recording.send except [Take.watch, Take.resume]
  claim never uses Missed.send except [forwarding.pass_on_to_missed]
  claim never uses Missed.remember except [forwarding.pass_on]
  claim never uses Kit.check except [Take.check_locks]

  var outbox = Outbox.open()
  outcome = with Messages = edit outbox {
    // Signals are caught before the command starts, so that none can end gear and leave it running.
    sockets.receive_signals(
      passed_on,
      signals => supervise(command, folder, edit gear, edit pair, signals),
    )
  }

  // The prover needs these two to carry the claim of `supervise` out of the `with`.
  prove Exec.wait called
  prove if outcome.has_lost_gear { Kit.check called }

  // The next session shouldn't have to wait for this one's last messages to be read.
  _ = take gear
  outbox.drain()
  outcome
}

fn supervise(
  command: CommandLine,
  folder: LockFolder,
  edit gear: Kit,
  edit pair: SocketPair,
  signals: SignalQueue,
) -> Outcome {
  claim if succeeds { is_accurate(result) }

  // A take that has been suspended only goes on by way of `resume`.
  claim before Take.watch(_) {
    after jobs.suspend_own_job returned _ { Take.resume returned _ }
  }

  (started, first_result) = sockets.receive_signals([:tstp], suspends => {
    var fresh = Take.start(command, folder, gear, edit pair)
    ended = fresh.watch(folder, edit gear, signals, suspends)
    (fresh, ended)
  })

  var current = started, ended = first_result
  loop {
    invariant current.alarms.has_seen_loss() == kit.has_found_loss()
    invariant ended is none or ended == current.recording.ending
    invariant if current.recording.ending is some(ending) { recording.has_ended_by(ending) }

    if ended is some(ending) {
      current.alarms.sum_up()
      return Outcome { ending, has_lost_gear: current.alarms.has_seen_loss() }
    }

    jobs.suspend_own_job(current.job.wants_terminal())
    ended = sockets.receive_signals([:tstp], suspends => {
      current.resume(folder, edit gear, signals)
      current.watch(folder, edit gear, signals, suspends)
    })
  }
}

fn Take.start(command: CommandLine, folder: LockFolder, gear: Kit, edit pair: SocketPair) -> Take {
  started = recording.start(command, gear, edit pair)
  Take {
    job: Job.new(started),
    recording: started,
    missed: Missed.new(),
    leftovers: Leftovers.new(),
    alarms: Alarms.new(),
    lookout: Lookout.new(folder.path),
  }
}

// Returns how the take ended, or none if it has been suspended.
fn Take.watch(
  edit self,
  folder: LockFolder,
  edit gear: Kit,
  signals: SignalQueue,
  suspends: SignalQueue,
) -> Ending? {
  claim @alarms.has_seen_loss() == ((old @alarms).has_seen_loss() or kit.has_found_loss())

  claim if @recording.ending is some(ending) {
    (old @recording).ending == ending or recording.has_ended_by(ending)
  }

  claim result is none or result == @recording.ending

  // A take is only over once it has been wound up, and the locks are checked once more after that.
  claim if result is not none { Leftovers.wind_up returned some(_) }
  claim after Leftovers.wind_up returned some(_) { Take.check_locks returned _ }

  // Each signal that's received is sent on, and the only one that gear adds is SIGCONT.
  claim after SignalQueue.next returned some(signal) { Recording.send(_, signal) called }
  claim before Recording.send(_, signal) {
    signal is :cont or SignalQueue.next returned some(signal)
  }

  // If a signal kills the command, what it missed is seen to.
  claim after Exec.wait returned :killed(_) { forwarding.pass_on_to_missed returned _ }

  loop {
    invariant @alarms.has_seen_loss() == ((old @alarms).has_seen_loss() or kit.has_found_loss())

    (stop, received, suspend, _) = tasks.race(
      () => @recording.wait(),
      () => signals.next(),
      () => suspends.next(),
      () => @lookout.wait(),
    )

    if stop is some(signal) { @job.note_stop(signal) }
    forwarding.pass_on_to_missed(@recording, edit @missed)
    if suspend is some(signal) { @pass_on(signal) }
    if received is some(signal) { @pass_on(signal) }

    // The locks are checked once more after the end, so that no part of the take is left out.
    ending = @leftovers.wind_up(edit @recording, @job)
    @check_locks(folder, edit gear)
    if ending is not none { return ending }
    if @job.handle_stop(@recording) { return none }
  }
}

// Catches up on what happened while gear was suspended, before the recording goes on.
fn Take.resume(edit self, folder: LockFolder, edit gear: Kit, signals: SignalQueue) {
  claim @alarms.has_seen_loss() == ((old @alarms).has_seen_loss() or kit.has_found_loss())

  claim @recording.ending == (old @recording).ending

  // The recording isn't woken until the locks have been checked.
  claim before Recording.send(_, _) { Take.check_locks returned _ }

  // The queue is emptied, and the recording gets each signal that was in it, and is continued.
  claim last SignalQueue.next returned none
  claim after SignalQueue.next returned some(signal) { Recording.send(_, signal) called }
  claim Recording.send(_, :cont) called
  claim before Recording.send(_, signal) {
    signal is :cont or SignalQueue.next returned some(signal)
  }

  @check_locks(folder, edit gear)
  while signals.next(wait: 0s) is some(signal) {
    invariant after SignalQueue.next returned some(seen) {
      seen is :cont or Recording.send(_, seen) called
    }

    if signal is not :cont { @pass_on(signal) }
  }

  @job.resume(@recording)
}

fn Take.pass_on(edit self, signal: unix.SignalKind) {
  forwarding.pass_on(signal, @recording, edit @job, edit @missed)
}

fn Take.check_locks(edit self, folder: LockFolder, edit gear: Kit) {
  claim @alarms.has_seen_loss() == ((old @alarms).has_seen_loss() or kit.has_found_loss())

  // Each loss is announced by name, and then the messages are written out if they can be.
  claim after Kit.check returned events {
    every event in events {
      if event is :lost(piece, _) { alarms.has_announced_loss(piece) }
    }
  }

  claim after messages.say returned _ { Job.flush_messages returned _ }

  // Each lock that it has taken is put in escrow, in case gear is killed.
  claim every at in 0..gear.holds.size {
    if gear.holds[at].file_id() is some(file) and (old gear).holds[at].file_id() != file {
      escrow.was_given(file)
    }
  }

  // Whatever it finds, it can't fail or panic, and leaves the take alone.
  claim never panics
  claim succeeds and Kit.check returned _
  claim ProcessControl.signal_group never called
  claim ProcessControl.signal never called
  claim ProcessControl.signal_exact never called
  claim Exec.signal never called

  events = gear.check(folder)
  @recording.share_locks(gear, events)
  @alarms.report_all(events, "The take goes on.")
  @alarms.remind(gear)
  @job.flush_messages(@recording)
}
