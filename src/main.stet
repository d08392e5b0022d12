// gear status
import cli
import io
import settings
import ./locks { LockFolder }
import ./status

// Locks all the gear that a recording session needs, or none of it.
data Options {
  dir: cli.File?,  // the shared folder of lock files, in place of $GEAR_DIR
  action: Action,
}

type Action =
  | status  // show who has each piece

Options is cli.Cli { dir as "-d --dir FOLDER", action as "COMMAND" }

const folder_error: u8 = 74

fn show_status(path: Path) -> u8 {
  for line in status.report(LockFolder.open(path), Clock.now()) { Console.print(line) }
  0
}

fn main() -> u8 {
  options = cli.read<Options>("gear") catch e { return cli.report(e) }
  path = options.dir?.path()
    else settings.path("GEAR_DIR")
    else return cli.report(cli.invalid("gear", "name the shared folder with --dir or GEAR_DIR"))

  match options.action {
    :status => show_status(path)
  } catch e {
    io.report(folder_error, "gear: {e}")
  }
}
