// gear run GEAR... -- COMMAND...
// gear status
import cli
import exec
import io
import settings
import sockets
import unix
import ./commands { CommandLine }
import ./count_in
import ./escrow { SocketPair }
import ./exit_codes
import ./folders { LockFolder }
import ./jobs
import ./kit
import ./members
import ./messages { say }
import ./missed
import ./notes { Session }
import ./pieces { Piece }
import ./preparation
import ./processes
import ./recording
import ./status
import ./takes

// Locks all the gear that a recording session needs, or none of it, and runs its command:
//
//     gear run slendro big-gong recorder -- arecord take.wav
data Options {
  dir: cli.File?,  // the shared folder of lock files, in place of $GEAR_DIR
  action: Action,
}

type Action =
  | run(words: List<Word>, Run)  // lock the gear and record: run GEAR... -- COMMAND...
  | status                       // show who has each piece

type Word = word(Text) | separator

data Run {
  name: Text?,      // what others see this session as, in place of $USER
  wait: Duration?,  // give up after this long, such as 10m, or 0s to try just once
  // take free gear even if it's an earlier waiter's turn, but still wait for held gear
  cuts_in: Bool,
  // hold the gear this long before the command starts, such as 10s, on top of any --wait
  count_in: Duration?,
}

Options is cli.Cli { dir as "-d --dir FOLDER", action as "COMMAND" }
Word is cli.Cli { word as "GEAR", separator as "--" }

Run is cli.Cli {
  name as "--as NAME",
  wait as "-w --wait DURATION",
  cuts_in as "--cut-in",
  count_in as "--count-in DURATION"
}

// Only the take's command is started, perhaps by way of nohup, and only after a claim of its gear.
claim never uses exec.start except [recording.start]
claim never uses Exec.replace

claim before recording.start(_, _, _) {
  any kit.try_claim(_, _, _, _) returned attempt { attempt is :claimed(_) }
}

// That gear has every piece that the command line names.
claim before recording.start(_, gear, _) {
  any cli.read<Options>(_, _, _, _, _) returned options {
    options.action is :run(words, _) and has_named_pieces(gear.pieces(), words)
  }
}

// If the command line asks for a count-in, one of that length has run since the gear was claimed.
claim before recording.start(_, _, _) {
  any cli.read<Options>(_, _, _, _, _) returned options {
    options.action is :run(_, asked)
      and if asked.count_in is some(length) and length > 0s {
        after kit.try_claim returned _ {
          last count_in.count(_, _, counted) returned true and counted == length
        }
      }
  }
}

// No signal is sent but those that are passed on, and the one by which gear suspends itself.
claim never uses ProcessControl.signal except [
  recording.Recording.send,
  missed.Missed.send,
  jobs.suspend_own_job,
  jobs.suspend_self,
]

claim never uses Exec.signal
claim never uses Exec.signal_adopted

// Deleting a lock file would let a second session lock a new one.
claim never uses Fs.remove
claim never uses Fs.rename

// Whether `gear` has a piece for each word before the `--`.
spec fn has_named_pieces(gear: [Piece], words: [Word]) -> Bool {
  every at in 0..words.size {
    if words[at] is :word(name) and every earlier in 0..at { words[earlier] is not :separator } {
      any piece in gear { piece == pieces.spelling(name) }
    }
  }
}

data Request { gear: List<Piece>, command: CommandLine }

fn parse_request(words: [Word]) -> Request {
  claim if succeeds { has_named_pieces(result.gear, words) }

  separator = words.find_where(word => word is :separator) else words.size
  gear = pieces.parse_all(texts(words[..separator])) catch pieces.BadName { name } {
    rule: LogLine = "begin with a letter or a digit, and have only those (in ASCII), - _ and ."
    fail cli.invalid("gear", "{name} can't be a piece's name, which has to {rule}")
  }

  if gear.is_empty() { fail cli.invalid("gear", "name at least one piece of gear") }
  command = CommandLine.of(texts(words[separator..]))
    else fail cli.invalid("gear", "put -- and a command after the gear")
  Request { gear, command }
}

fn texts(words: [Word]) -> List<Text> {
  claim every word in words {
    if word is :word(text) { result.has(text) }
  }

  words.filter_map(word => if word is :word(text) { copy text } else { none })
}

fn this_session(name: Text?, asked: Moment, pair: SocketPair) -> Session {
  Session {
    name: name else Env.get("USER").map(user => "{user}") else "user {Process.user()}",
    pid: Process.pid(),
    host: processes.host_name(),
    escrow: pair.inodes,
    asked,
    bystanders: members.bystanders_before_wait(),
  }
}

fn run_session(folder: LockFolder, request: Request, options: Run, asked: Moment) -> u8 {
  // The take gets a Kit with every piece of the request.
  claim before takes.run(_, _, gear, _) { gear.pieces() == request.gear }

  // A session only succeeds if its command ran and succeeded.
  claim if succeeds and result == 0 { Exec.wait returned :exited(0) }

  commands.check(request.command)
  var pair = SocketPair.new()
  session = this_session(options.name, asked, pair)
  gear = preparation.wait_and_count_in(
    folder,
    request.gear,
    session,
    options.wait else forever,
    options.cuts_in,
    options.count_in else 0s,
  ) else return exit_codes.gear_is_taken
  outcome = takes.run(request.command, folder, take gear, edit pair)

  // A shell treats a command that a signal ended differently from one that returned the same code.
  if outcome.ending is :killed(number) and unix.SignalKind.of_number(number) is some(signal) {
    if signal is :int | :term | :hup { Signals.exit_with_signal(signal) }
  }

  exit_codes.after_take(outcome)
}

fn run(path: Path, words: [Word], options: Run, asked: Moment) -> u8 {
  request = parse_request(words) catch e { return cli.report(e) }
  folder = LockFolder.open(path)
  run_session(folder, request, options, asked) catch commands.CannotStart { reason } {
    say("can't run {request.command[0]}: {reason}")
    match reason {
      :missing => exit_codes.not_found
      :too_many => exit_codes.io_error  // As it would be with one more piece.
      else => exit_codes.cannot_run
    }
  }
}

fn show_status(path: Path) -> u8 {
  for line in status.report(LockFolder.open(path), Clock.now()) { Console.print(line) }
  0
}

fn main() -> u8 {
  // A loss never ends in success, unless it came in a count-in and was made good before the take.
  claim if succeeds and result == 0 {
    if count_in.count called {
      after preparation.wait_and_count_in returned _ { not kit.has_found_loss() }
    } else {
      not kit.has_found_loss()
    }
  }

  // A take gives its command's own code, except that a success becomes 76 after a loss.
  claim if succeeds {
    every takes.run returned outcome {
      result == match outcome.ending {
        :exited(0) => if outcome.has_lost_gear { 76 } else { 0 }
        :exited(code) => Int(code)
        :killed(signal) => 128 + signal
      }
    }
  }

  began = Clock.now()
  options = cli.read<Options>("gear") catch e { return cli.report(e) }
  path = options.dir?.path()
    else settings.path("GEAR_DIR")
    else return cli.report(cli.invalid("gear", "name the shared folder with --dir or GEAR_DIR"))

  match options.action {
    :run(words, run_options) => run(path, words, run_options, began)
    :status => show_status(path)
  } catch e {
    io.report(exit_codes.io_error, "gear: {e}")
  }
}
