// What `gear status` prints.
import ./locks { LockFolder }
import ./pieces

// Returns a line for each piece that has a lock file.
pub fn report(folder: LockFolder, now: Moment) -> List<Text> {
  var lines = List<Text>()
  for name in folder.file_names() {
    piece = pieces.of_file_name(name) else continue
    state = folder.inspect(name).describe(now) catch e { "unknown: {e.unquoted()}" }
    lines.push("{piece}: {state}")
  }

  lines
}
