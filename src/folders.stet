// The shared folder: opening its files, and putting it back if it's tidied away.
import file_details
import io
import unix

type Mode = Int where 0 <= it <= 0o7777
type GroupId = Int where 0 <= it < 0xffff_ffff

// The folder's permissions are kept in case it has to be made again.
pub type LockFolder { pub readonly path: Path, mode: Mode, group: GroupId }

// The folder has to exist. If it were made here, a mistyped path would give a session a folder of
// its own, where everything is free.
pub fn LockFolder.open(path: Path) -> LockFolder {
  metadata = file_details.metadata(path, true) else fail io.error(path, :missing)
  if metadata.kind is not :folder { fail io.error(path, :not_folder) }
  LockFolder { path, mode: metadata.mode, group: metadata.group }
}

pub fn LockFolder.file_names(self) -> List<Text> { io.list_names(@path) }

// Opens a file without making or changing anything. Returns none if it's missing.
pub fn LockFolder.open_to_look(self, name: Str) -> io.File? {
  io.Folder.open_to_read(@path).open(name) catch io.Error { reason: :missing, .. } { none }
}

// Makes the file if it's missing, and the folder too.
pub fn LockFolder.open_to_lock(self, name: Str) -> io.File {
  @remaking_if_missing(() => @open_or_make(name))
}

// The same, but returns two descriptors for the one file, which share no locks.
pub fn LockFolder.open_twice_to_lock(self, name: Str) -> (io.File, io.File) {
  @remaking_if_missing(() => {
    loop {
      first = @open_or_make(name)
      second = @open_or_make(name)
      if first.stat().is_same_file(second.stat()) { return (first, second) }
    }
  })
}

fn LockFolder.remaking_if_missing<T>(self, open: fn() -> T fails io.Error) -> T {
  open() catch io.Error { reason: :missing, .. } {
    @make_again()
    open()
  }
}

fn LockFolder.open_or_make(self, name: Str) -> io.File {
  // An io.Folder follows no link that someone has left in place of a lock file.
  folder = io.Folder.open_to_edit(@path)

  // Every engineer has to be able to lock the file, so only the folder's permissions limit who may.
  // A chmod would come too late for a session that arrives just then, or after a crash.
  file = without_umask(() => folder.open_to_write(name, mode: 0o666, durable: false))

  // A second name could be another piece's, or that of a file that mustn't be written to.
  if file_details.metadata_of(file).links > 1 {
    fail io.Error { path: "{file.name} (it has a second hard link)", reason: :denied }
  }

  file
}

// Puts back a folder that was tidied away, so that the same people can use it as before.
fn LockFolder.make_again(self) {
  file_details.make_folder(@path, 0o700, durable: false) catch io.Error { reason: :exists, .. } {
    return  // Another session was quicker.
  }

  // A user who isn't in that group can't give the folder to it, and still needs the folder.
  folder = io.Folder.open_to_edit(@path)
  file_details.set_metadata(folder, group: @group) catch io.Error { reason: :denied, .. } {}
  file_details.set_metadata(folder, mode: @mode)
}

fn without_umask(open: fn() -> io.File fails io.Error) -> io.File {
  umask = ProcessControl.umask(0)
  file = open() catch e {
    _ = ProcessControl.umask(umask)
    fail e
  }

  _ = ProcessControl.umask(umask)
  file
}
