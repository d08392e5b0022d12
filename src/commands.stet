// Starts the command that the engineer gave.
import exec
import system
import unix
import ./escrow { Inheritance }
import ./processes
import ./tty

// This limit on open files leaves room for the most escrows that a command inherits.
const ample_file_limit = 128

pub data CannotStart { reason: system.FsError }

pub type CommandLine = List<Text> where it.size > 0

fn program_of(command: CommandLine) -> Command { exec.any_program(command[0], command[1..]) }

// Fails if the command plainly can't be started, so that nobody waits for gear to learn of a typo.
pub fn check(command: CommandLine) {
  exec.check_exists(program_of(command)) catch reason { fail CannotStart { reason } }
}

// The runtime doesn't let a child in a new group inherit an ignored SIGHUP, so a session under
// nohup starts its command by way of nohup too. That changes nothing else unless a stream is a
// terminal.
fn keeping_nohup(command: CommandLine) -> Command {
  by_nohup = exec.any_program("nohup", command)
  if not processes.ignores_hangups(Process.pid()) or tty.has_terminal_stream() {
    return program_of(command)
  }

  exec.check_exists(by_nohup) catch _ { return program_of(command) }
  by_nohup
}

pub fn start(command: CommandLine, inheritance: Inheritance) -> exec.Child {
  options = exec.Start {
    input: :inherit,
    output: :inherit,
    error: :inherit,
    passes_inherited_fds: true,
    // In gear's own group, it would get Ctrl-C twice: from the terminal, and then from gear.
    group: :new_group,
    // If gear is killed, nobody is watching the locks. This lets a recorder close its file and
    // stop.
    parent_death_signal: :hup,
    first_extra_fd: inheritance.first_descriptor(),
    extra_fds: inheritance.ends,
  }

  match exec.start(keeping_nohup(command), options) {
    :started(child) => child
    :not_runnable => fail CannotStart { reason: :invalid }
    :failed(:invalid) if has_low_file_limit() => fail CannotStart { reason: :too_many }
    :failed(reason) => fail CannotStart { reason }
  }
}

// The runtime calls a start invalid unless the limit leaves it room to set up the escrows' ends.
fn has_low_file_limit() -> Bool {
  Process.resource_limit(:files) is :ok(_, limit) and limit < ample_file_limit
}
