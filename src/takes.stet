// The event loop that looks after a take, from the start of its command to its end.
import sockets
import tasks
import unix
import ./kit { Kit }
import ./recording { CommandLine, Ending }

const passed_on: List<unix.SignalKind> = [:int, :term, :hup, :quit, :usr1, :usr2, :alrm, :winch]

const check_interval = 250ms

pub fn run(line: CommandLine, gear: Kit) -> Ending {
  // Signals are caught before the command starts, so that none can end gear and leave it running.
  sockets.receive_signals(passed_on, signals => {
    var command = recording.start(line, gear)
    loop {
      (_, received) = tasks.race(() => command.wait(), () => signals.next(wait: check_interval))
      if received is some(signal) { command.pass_on(signal) }
      if command.outcome() is some(ending) { return ending }
    }
  })
}
