import sockets { FakeSignals }
import system { Disks }
import unix { FakeProcess }
import ./studio { empty_studio, note_of }

with Fs, Disk, Disks, FileInfo, FileControl = empty_studio(),
  Process, ProcessControl = FakeProcess.new(),
  Signals = FakeSignals.new()

test "a session that's suspended just as it gets its gear has to get it again afterward" {
  folder = LockFolder.open("studio")
  Signals.scheduled.push(:tstp)
  ProcessControl.signal.answer_next(:done)
  (attempt, budi) = tasks.all(
    () => make_attempt(folder, ["drum", "gong"], note_of("Ayu").session),
    () => {
      while ProcessControl.signal.calls.is_empty() { _ = tasks.sleep(1ms) }
      kit.try_claim(folder, ["gong"], note_of("Budi"))
    },
  )

  expect budi is :claimed(_) and attempt is :blocked("gong")
}
