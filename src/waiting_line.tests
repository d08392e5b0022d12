import io
import system { Disks }
import tasks
import unix { FakeProcess }
import ./kit
import ./notes { Note }
import ./studio { asking, claimed, empty_studio, note_of }

with Fs, Disk, Disks, FileInfo, FileControl = empty_studio(),
  Process, ProcessControl = FakeProcess.new()

// Returns the names of the waiters whose turn it is.
fn next(folder: LockFolder) -> List<Text> {
  waiters = seats.waiters(folder)
  var names = List<Text>()
  for at, has_turn in find_turns(folder, waiters) {
    if has_turn { names.push(waiters[at].note.session.name) }
  }

  names
}

test "a holder only takes the turn of a waiter who asked later, whenever it got the piece" {
  folder = LockFolder.open("studio")
  second = each(1, 3)
  _ayu = claimed(folder, ["gong"], asking("Ayu", second))
  _budi = seats.sit(folder, asking("Budi", 2, ["gong", "recorder"]))
  _citra = seats.sit(folder, asking("Citra", 4, ["recorder"]))
  expect next(folder) == if second == 1 { ["Citra"] } else { ["Budi"] }
}

test "a holder whose time of asking is unknown counts as earlier" {
  folder = LockFolder.open("studio")
  kind = each("earlier release", "wiped note", "unreadable")
  _citra = claimed(folder, ["gong"], match kind {
    "earlier release" => Note { ..note_of("Citra"), since: Clock.now() }
    else => asking("Citra", 3)
  })

  if kind == "wiped note" { io.open_to_write("studio/gong.lock").resize(0) }
  if kind == "unreadable" { Fs.denied = ["studio/gong.lock"] }
  _budi = seats.sit(folder, asking("Budi", 2, ["gong"]))
  expect next(folder).is_empty()
}

test "so does another program's lock, even on a file that has a later session's note" {
  folder = LockFolder.open("studio")
  io.save("studio/gong.lock", asking("Citra", 3).encode())
  file = io.open_to_write("studio/gong.lock")
  expect Disk.lock(file.handle, 0, each(1, 1 << 61), :exclusive) is :done
  _budi = seats.sit(folder, asking("Budi", 2, ["gong"]))
  expect next(folder).is_empty()
}

test "an attempt that's under way takes nobody's turn, unless it stalls" {
  folder = LockFolder.open("studio")
  _attempt = locks.try_lock(folder, "gong.lock", Clock.now())
  note = asking("Budi", 2, ["gong"])
  seat = seats.sit(folder, note)
  expect next(folder) == ["Budi"]

  _ = tasks.sleep(3s)
  seats.show_running(seat, note)
  expect next(folder).is_empty()
}

test "a waiter of an earlier release is listed, but never has a turn and isn't called suspended" {
  folder = LockFolder.open("studio")
  seat = locks.try_lock(folder, "1.waiting") else panic("it's free")
  seat.sign(Note { ..note_of("Ayu"), wants: ["gong"] })
  _budi = seats.sit(folder, asking("Budi", 2, ["gong"]))
  expect seats.waiters(folder).map(waiter => waiter.is_suspended) == [false, false]
  expect next(folder) == ["Budi"]
}

test "an attempt gives way once it has its locks, signs nothing, and puts them back" {
  folder = LockFolder.open("studio")
  _budi = seats.sit(folder, asking("Budi", 2, ["gong", "recorder"]))

  // It makes no difference if the attempt has stalled for so long that its lease has run out.
  dewi = Note { ..asking("Dewi", 3), since: Clock.now() - each(0s, 1m) }
  expect kit.try_claim(folder, ["drum", "gong"], dewi) is :blocked("gong")
  expect io.read("studio/gong.lock").is_empty() and locks.inspect(folder, "drum.lock") is :free

  expect kit.try_claim(folder, ["drum", "gong"], dewi, cuts_in: true) is :claimed(_)
  expect kit.try_claim(folder, ["drum", "gong"], asking("Ayu", 1)) is :claimed(_)
}

test "a take that reclaims a lock doesn't give way, and keeps its time of asking" {
  folder = LockFolder.open("studio")
  var citra = claimed(folder, ["recorder"], asking("Citra", 3))
  _budi = seats.sit(folder, asking("Budi", 2, ["recorder"]))
  io.remove("studio/recorder.lock")
  expect citra.check(folder) == [:reclaimed("recorder", :deleted)]
  expect find_holder(folder, "recorder") == :session(asking("Citra", 3).place())
}

test "a seat that can't be read is passed over, and the others still count" {
  folder = LockFolder.open("studio")
  _ayu = seats.sit(folder, asking("Ayu", 1, ["drum"]))
  _budi = seats.sit(folder, asking("Budi", 2, ["gong"]))
  Fs.denied = ["studio/1.waiting"]
  expect kit.try_claim(folder, ["drum"], asking("Dewi", 3)) is :claimed(_)
  expect kit.try_claim(folder, ["gong"], asking("Dewi", 3)) is :blocked("gong")
}

test "another program's lock on an empty seat doesn't bring its last waiter back" {
  folder = LockFolder.open("studio")
  _ = seats.sit(folder, asking("Budi", 2, ["gong"]))
  file = io.open_to_write("studio/1.waiting")
  expect Disk.lock(file.handle, 0, 1 << 61, :shared) is :done
  expect kit.try_claim(folder, ["gong"], asking("Dewi", 3)) is :claimed(_)
}

test "a folder that can't be listed stops nobody" {
  folder = LockFolder.open("studio")
  _budi = seats.sit(folder, asking("Budi", 2, ["gong"]))
  Fs.list.answer_next(:failed(:denied))
  expect kit.try_claim(folder, ["gong"], asking("Dewi", 3)) is :claimed(_)
}
