import io
import system { Disks }
import tasks
import unix { FakeProcess }
import ./studio { claimed, empty_studio, note_of }

with Fs, Disk, Disks, FileInfo, FileControl = empty_studio(),
  Process, ProcessControl = FakeProcess.new()

const gear: List<Piece> = ["gong", "recorder", "slendro"]

fn held_pieces(folder: LockFolder) -> List<Piece> {
  gear.filter(piece => locks.inspect(folder, "{piece}.lock") is not :free)
}

test "a claim has every piece, until it's dropped" {
  folder = LockFolder.open("studio")
  attempt = try_claim(folder, gear, note_of("Ayu"))
  expect attempt is :claimed(_)
  for piece in gear {
    expect locks.inspect(folder, "{piece}.lock") == :held(note_of("Ayu"))
  }

  _ = take attempt
  expect held_pieces(folder).is_empty()
}

test "if any piece is taken, the rest are put back" {
  folder = LockFolder.open("studio")
  taken = gear[each(0..3)]
  _budi = try_claim(folder, [taken], note_of("Budi"))
  expect try_claim(folder, gear, note_of("Ayu")) is :blocked(piece) and piece == taken
  expect held_pieces(folder) == [taken]
}

test "if a piece can't be locked, the rest are put back" {
  folder = LockFolder.open("studio")
  io.make_folders("studio/slendro.lock")
  expect try_claim(folder, gear, note_of("Ayu")) fails io.Error { reason: :is_folder, .. }
  expect locks.inspect(folder, "gong.lock") is :free
    and locks.inspect(folder, "recorder.lock") is :free
}

test "a lock file that's deleted during the attempt doesn't count" {
  folder = LockFolder.open("studio")
  Fs.stat_path.answer_next(:failed(:missing))
  expect try_claim(folder, gear, note_of("Ayu")) is :blocked(_)
  expect held_pieces(folder).is_empty()
}

fn is_all_held_by(folder: LockFolder, name: Str) -> Bool {
  gear.all(piece => locks.inspect(folder, "{piece}.lock") == :held(note_of(name)))
}

test "a lock file that's deleted or replaced is reclaimed, and reported once" {
  folder = LockFolder.open("studio")
  var ayu = claimed(folder, gear, note_of("Ayu"))
  expect ayu.check(folder).is_empty()

  io.remove("studio/gong.lock")
  io.save("studio/slendro.lock", "tidied")
  expect ayu.check(folder) == [:reclaimed("gong", :deleted), :reclaimed("slendro", :replaced)]
  expect ayu.check(folder).is_empty() and is_all_held_by(folder, "Ayu")
}

test "a session isn't blocked by its own lock when that's renamed to another piece" {
  folder = LockFolder.open("studio")
  var ayu = claimed(folder, gear, note_of("Ayu"))
  io.rename("studio/slendro.lock", "studio/gong.lock")
  expect ayu.check(folder) == [:reclaimed("slendro", :deleted), :reclaimed("gong", :replaced)]
  expect is_all_held_by(folder, "Ayu")
}

test "a piece that someone else gets first is lost, until they're done" {
  folder = LockFolder.open("studio")
  var ayu = claimed(folder, gear, note_of("Ayu"))
  io.remove("studio/gong.lock")
  budi = claimed(folder, ["gong"], note_of("Budi"))
  expect ayu.check(folder) == [:lost("gong", :taken(:held(note_of("Budi"))))]
  expect ayu.check(folder).is_empty() and held_pieces(folder) == gear

  _ = take budi
  expect ayu.check(folder) == [:regained("gong")] and is_all_held_by(folder, "Ayu")
}

test "a session that came and went unnoticed still counts as a loss" {
  folder = LockFolder.open("studio")
  var ayu = claimed(folder, gear, note_of("Ayu"))
  io.remove("studio/gong.lock")
  _ = claimed(folder, ["gong"], note_of("Budi"))
  expect ayu.check(folder) == [:lost("gong", :used_meanwhile(note_of("Budi")))]
  expect ayu.check(folder) == [:regained("gong")]
}

test "a waiter's passing attempt isn't a loss" {
  folder = LockFolder.open("studio")
  var ayu = claimed(folder, gear, note_of("Ayu"))
  io.remove("studio/gong.lock")
  (events, _) = tasks.race(
    () => tasks.uncanceled(1m, () => ayu.check(folder)),
    () => {
      _lock = locks.try_lock(folder, "gong.lock") catch e { panic("{e}") }
      _ = tasks.sleep(25ms)
    },
  )
  expect events == [:reclaimed("gong", :replaced)]  // The waiter has made a new file.
}

test "a lock that can't be made again, or can't be checked, is lost" {
  folder = LockFolder.open("studio")
  var ayu = claimed(folder, gear, note_of("Ayu"))
  Fs.stat_path.answer_next(:failed(:other))
  expect ayu.check(folder) is [:lost("gong", :failed(_))] and is_all_held_by(folder, "Ayu")
  expect ayu.check(folder) == [:regained("gong")]

  io.remove("studio/gong.lock")
  io.make_folders("studio/gong.lock")
  expect ayu.check(folder) is [:lost("gong", :failed(_))]
}

test "a note that's wiped is written again" {
  folder = LockFolder.open("studio")
  var ayu = claimed(folder, gear, note_of("Ayu"))
  io.open_to_write("studio/gong.lock").resize(0)
  expect ayu.check(folder).is_empty() and is_all_held_by(folder, "Ayu")
}

test "a blocked attempt signs nothing, so that it's never taken for a use" {
  folder = LockFolder.open("studio")
  _budi = claimed(folder, ["slendro"], note_of("Budi"))
  expect try_claim(folder, gear, note_of("Ayu")) is :blocked(_)
  expect io.read("studio/gong.lock").is_empty() and io.read("studio/recorder.lock").is_empty()
}

test "an old note that's restored from a backup isn't a loss" {
  folder = LockFolder.open("studio")
  var ayu = claimed(folder, gear, note_of("Ayu"))
  io.save("studio/gong.lock", Note { ..note_of("Budi"), since: Moment.epoch() - 1s }.encode())
  expect ayu.check(folder) == [:reclaimed("gong", :replaced)] and is_all_held_by(folder, "Ayu")
}

test "a reclaim that's refused once is tried again" {
  folder = LockFolder.open("studio")
  var ayu = claimed(folder, gear, note_of("Ayu"))
  io.remove("studio/gong.lock")

  // The first call unlocks the deleted file.
  Disk.lock.answer_next(:done)
  Disk.lock.answer_next(:failed(each(:busy, :other)))
  expect ayu.check(folder) == [:reclaimed("gong", :deleted)] and is_all_held_by(folder, "Ayu")
}

test "a holder with no note is given about a tenth of a second to let go" {
  folder = LockFolder.open("studio")
  var ayu = claimed(folder, gear, note_of("Ayu"))
  io.remove("studio/gong.lock")
  _stranger = locks.try_lock(folder, "gong.lock")
  began = Clock.monotonic()
  expect ayu.check(folder) == [:lost("gong", :taken(:held_unsigned))]
  expect 80ms <= Clock.monotonic() - began <= 120ms
}

test "a lock is reclaimed at once even if its note can't be written" {
  folder = LockFolder.open("studio")
  var ayu = claimed(folder, gear, note_of("Ayu"))
  io.remove("studio/gong.lock")
  Disk.write_at.answer_next(:failed(:full))
  began = Clock.monotonic()
  expect ayu.check(folder) == [:reclaimed("gong", :deleted)] and Clock.monotonic() - began < 10ms
  expect locks.inspect(folder, "gong.lock") is :held_unsigned
  expect ayu.check(folder).is_empty() and is_all_held_by(folder, "Ayu")
}

type Instrument = gong | recorder | slendro

type Step =
  | delete(Instrument)
  | replace(Instrument)
  | rename(Instrument, Instrument)
  | delete_folder
  | budi_tries(Instrument)
  | budi_finishes
  | check

test "however the folder is tidied, a check leaves each piece held or announced as lost" (
  steps: List<Step>,
) {
  folder = LockFolder.open("studio")
  var ayu = claimed(folder, gear, note_of("Ayu")), budi = List<Kit>(), announced = Set<Piece>()
  for step in steps + [:check] {
    match step {
      :delete(piece) => io.remove("studio/{piece.name}.lock")
      :replace(piece) => if io.exists("studio") { io.save("studio/{piece.name}.lock", "tidied") }
      :rename(from, to) => if io.exists("studio/{from.name}.lock") {
        io.rename("studio/{from.name}.lock", "studio/{to.name}.lock")
      }
      :delete_folder => io.remove_tree("studio")
      :budi_tries(piece) => if take try_claim(folder, [gear[Int(piece)]], note_of("Budi"))
          is :claimed(kit) {
        budi.push(kit)
      }
      :budi_finishes => budi.clear()
      :check => {
        for event in ayu.check(folder) {
          if event is :lost(piece, _) { announced.add(piece) }
          if event is :regained(piece) { _ = announced.swap_remove(piece) }
        }

        for piece in gear {
          expect announced.has(piece)
            or locks.inspect(folder, "{piece}.lock") == :held(note_of("Ayu"))
        }
      }
    }
  }

  // Once Budi has gone, everything comes back. One check may still have his use to report.
  budi.clear()
  _ = ayu.check(folder)
  _ = ayu.check(folder)
  expect ayu.lost_pieces().is_empty() and is_all_held_by(folder, "Ayu")
}
