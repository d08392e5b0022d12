import system { Disks }
import unix { FakeProcess }
import ./locks
import ./studio { empty_studio }

with Fs, Disk, Disks, FileInfo, FileControl = empty_studio(),
  Process, ProcessControl = FakeProcess.new()

test "a folder that's missing isn't made" {
  expect LockFolder.open("stduio") fails io.Error { reason: :missing, .. }
}

test "a folder that's tidied away later is put back as it was" {
  file_details.chown("studio", none, 50)
  file_details.chmod("studio", 0o2770)
  folder = LockFolder.open("studio")
  io.remove_tree("studio")
  expect locks.inspect(folder, "gong.lock") is :free
    and locks.try_lock(folder, "gong.lock") is not none
  expect file_details.metadata("studio", true) is some(made)
    and made.mode == 0o2770
    and made.group == 50
}

test "a session goes on if another one puts the folder back first" {
  folder = LockFolder.open("studio")
  folder.make_again()
  expect locks.try_lock(folder, "gong.lock") is not none
}

test "the umask is put back, even if a lock file can't be opened" {
  folder = LockFolder.open("studio")
  io.make_folders("studio/gong.lock")
  _ = ProcessControl.umask(0o077)
  expect locks.try_lock(folder, "gong.lock") fails io.Error { reason: :is_folder, .. }
  expect ProcessControl.umask(0) == 0o077
}
