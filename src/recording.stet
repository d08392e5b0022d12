// Runs the session's command.
import exec
import system
import ./kit { Kit }

// `killed` holds the signal's number.
pub type Ending = exited(Int) | killed(Int)

pub data CannotStart { reason: system.FsError }

pub type CommandLine = List<Text> where it.size > 0

fn command_of(line: CommandLine) -> Command { exec.any_program(line[0], line[1..]) }

// Fails if the command plainly can't be started, so that nobody waits for gear to learn of a typo.
pub fn check_command(line: CommandLine) {
  exec.check_exists(command_of(line)) catch reason { fail CannotStart { reason } }
}

// Runs the command to its end. Only a session that has all of its gear has a Kit to pass.
pub fn run(line: CommandLine, _gear: Kit) -> Ending {
  options = exec.Start {
    input: :inherit,
    output: :inherit,
    error: :inherit,
    passes_inherited_fds: true,
  }

  child = match exec.start(command_of(line), options) {
    :started(started) => started
    :not_runnable => fail CannotStart { reason: :invalid }
    :failed(reason) => fail CannotStart { reason }
  }

  match exec.wait_for_end(child) {
    :exited(code) => :exited(code)
    :killed(signal) => :killed(signal)
    :gone | :timed_out => panic("the command is waited for once, and with no time limit")
  }
}
