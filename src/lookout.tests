import io
import system { Disks }
import unix { FakeWatch }
import ./studio { empty_studio }

with Fs, Disk, Disks, FileInfo, FileControl = empty_studio(), Watch = FakeWatch.new()

// Returns how long a lookout waits after this change to the folder.
fn wait_after<E>(change: fn() fails E) -> Duration {
  io.save("studio/gong.lock", "")
  io.save("spare", "")
  lookout = Lookout.new("studio")
  lookout.wait()
  change()
  began = Clock.monotonic()
  lookout.wait()
  Clock.monotonic() - began
}

test "a lock file that's removed, moved away or replaced is noticed at once" {
  expect wait_after(() => io.remove("studio/gong.lock")) < 10ms
  expect wait_after(() => io.rename("studio/gong.lock", "attic")) < 10ms
  expect wait_after(() => io.rename("spare", "studio/gong.lock")) < 10ms
}

test "another session's attempt doesn't wake a lookout" {
  kind: unix.ChangeKind = each(:created, :written, :closed_after_write, :metadata_changed)
  expect 250ms <= wait_after(() => Watch.after(1ms, kind, "studio/gong.lock")) < 260ms
}
