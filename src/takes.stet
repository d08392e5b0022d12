// The event loop that looks after a take, from the start of its command to its end.
import sockets
import tasks
import unix
import ./alarms { Alarms }
import ./holds { Event }
import ./kit { Kit }
import ./locks { LockFolder }
import ./lookout { Lookout }
import ./pieces { Piece }
import ./recording { CommandLine, Ending }

const passed_on: List<unix.SignalKind> = [:int, :term, :hup, :quit, :usr1, :usr2, :alrm, :winch]

pub data Outcome { ending: Ending, has_lost_gear: Bool }

pub fn run(line: CommandLine, folder: LockFolder, edit gear: Kit) -> Outcome {
  // Signals are caught before the command starts, so that none can end gear and leave it running.
  sockets.receive_signals(passed_on, signals => {
    lookout = Lookout.new(folder.path)
    var command = recording.start(line, gear), alarms = Alarms.new()
    loop {
      (_, received, _) =
        tasks.race(() => command.wait(), () => signals.next(), () => lookout.wait())
      if received is some(signal) { command.pass_on(signal) }

      // The locks are checked once more after the end, so that no part of the take is left out.
      outcome = command.outcome()
      events = gear.check(folder)
      if outcome is none { command.share_locks(gear, relocked_pieces(events)) }
      for event in events { alarms.report(event) }
      if outcome is some(ending) {
        alarms.sum_up()
        return Outcome { ending, has_lost_gear: not alarms.ever_lost.is_empty() }
      }

      alarms.remind(gear)
    }
  })
}

fn relocked_pieces(events: [Event]) -> Set<Piece> {
  var relocked = Set<Piece>()
  for event in events {
    if event is :reclaimed(piece, _) | :regained(piece) { relocked.add(piece) }
  }

  relocked
}
