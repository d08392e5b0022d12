import file_details
import system { Disks }
import unix { FakeProcess }
import ./studio { empty_studio, note_of }

with Fs, Disk, Disks, FileInfo, FileControl = empty_studio(),
  Process, ProcessControl = FakeProcess.new()

test "a lock keeps others out until it's dropped" {
  folder = LockFolder.open("studio")
  lock = try_lock(folder, "gong.lock") else panic("it's free")
  expect inspect(folder, "gong.lock") is :held_unsigned and try_lock(folder, "gong.lock") is none

  _ = take lock
  expect inspect(folder, "gong.lock") is :free and try_lock(folder, "gong.lock") is not none
}

test "looking at a lock makes no file" {
  folder = LockFolder.open("studio")
  expect inspect(folder, "gong.lock") is :free and folder.file_names().is_empty()
}

test "a link in place of a lock file is refused" {
  folder = LockFolder.open("studio")
  io.save("studio/take.wav", "music")
  file_details.make_symlink("take.wav", "studio/gong.lock")
  file_details.make_hard_link("studio/take.wav", "studio/drum.lock")
  expect try_lock(folder, "gong.lock") fails io.Error { reason: :link, .. }
  expect try_lock(folder, "drum.lock") fails io.Error { reason: :denied, .. }
}

test "a disk that can't lock is a failure, and not a free or a taken piece" {
  Disk.lock.answer_next(:failed(:unsupported))
  expect try_lock(LockFolder.open("studio"), "gong.lock") fails io.Error {
    reason: :unsupported,
    ..,
  }
}

test "a leftover note blocks nobody, and is never taken for the holder's" {
  folder = LockFolder.open("studio")
  io.save("studio/gong.lock", note_of("Somebody who crashed").encode())
  expect inspect(folder, "gong.lock") is :free

  lock = try_lock(folder, "gong.lock") else panic("it's free")
  expect inspect(folder, "gong.lock") is :held_unsigned
  lock.sign(note_of("Ayu"))
  expect inspect(folder, "gong.lock") == :held(note_of("Ayu"))
}

test "a lock that has outlasted its pulse is a killed session's" {
  folder = LockFolder.open("studio")
  lock = try_lock(folder, "gong.lock") else panic("it's free")
  lock.sign(note_of("Ayu"))
  expect Disk.lock(lock.pulse_file.handle, pulse_byte, 1, :unlock) is :done
  expect inspect(folder, "gong.lock") == :killed(note_of("Ayu"))
  expect try_lock(folder, "gong.lock") is none
}

type Extent = to_its_end | for_ever

type Step =
  | session_tries(is_earlier_release: Bool)
  | session_signs
  | session_is_killed
  | session_ends
  | program_tries(Extent, is_shared: Bool)
  | program_ends

test "whoever comes and goes, a look only names the session that has the lock now" (
  steps: List<Step>,
) {
  folder = LockFolder.open("studio")
  io.save("studio/gong.lock", note_of("Somebody who crashed").encode())
  var session: (Lock, Note)? = none, programs = List<io.File>(), expected = State.free
  for at, step in steps {
    match step {
      :session_tries(is_earlier_release) => if take try_lock(folder, "gong.lock") is some(lock) {
        expect expected is :free
        var note = note_of("s{at}")
        if is_earlier_release { note.session.escrow = none }
        session = (lock, note)
        expected = :held_unsigned
      }
      :session_signs => if session is some((lock, note)) {
        lock.sign(note)
        expected = :held(note)
      }
      :session_is_killed => if session is some((lock, _)) and expected is :held(note) {
        expect Disk.lock(lock.pulse_file.handle, pulse_byte, 1, :unlock) is :done
        if note.session.escrow is not none { expected = :killed(note) }
      }
      :session_ends => if session.take() is not none { expected = :free }
      :program_tries(extent, is_shared) => {
        file = io.open_to_write("studio/gong.lock")
        size: Int = if extent is :to_its_end { file.size() } else { 1 << 61 }
        if Disk.lock(file.handle, 0, size, if is_shared { :shared } else { :exclusive }) is :done {
          programs.push(file)
          expected = :held_unsigned
        }
      }
      :program_ends => if programs.pop() is not none and programs.is_empty() { expected = :free }
    }

    expect inspect(folder, "gong.lock") == expected
  }
}

test "a session that ends while it's being looked at isn't called killed" {
  folder = LockFolder.open("studio")
  io.save("studio/gong.lock", note_of("Ayu").encode())

  // It's found taken and signed, and perhaps with its pulse. Every later look finds it released.
  Disk.is_locked.answer_next(:locked)
  for run in look_runs {
    for _ in 0..run { Disk.is_locked.answer_next(:locked) }
    for _ in 0..run { Disk.is_locked.answer_next(:unlocked) }
  }

  if each(false, true) { Disk.is_locked.answer_next(:locked) }
  expect inspect(folder, "gong.lock") is :free
}

test "a program that keeps taking and dropping its lock isn't taken for a session" {
  folder = LockFolder.open("studio")
  io.save("studio/gong.lock", note_of("Ayu").encode())
  (on, off) = (each(1..5), each(1..5))
  (start, answers) = (each(0..on), 60)
  for at in start..start + answers {
    Disk.is_locked.answer_next(if at % (on + off) < on { :locked } else { :unlocked })
  }

  expect inspect(folder, "gong.lock") is :held_unsigned
  while Disk.is_locked.calls.size < answers {
    expect inspect(folder, "gong.lock") is :free | :held_unsigned
  }
}

test "a session can sign before the previous holder's pulse has ended" {
  folder = LockFolder.open("studio")
  ayu = try_lock(folder, "gong.lock") else panic("it's free")
  ayu.sign(note_of("Ayu"))
  expect Disk.lock(ayu.file.handle, taken_byte, 2, :unlock) is :done
  budi = try_lock(folder, "gong.lock") else panic("it's free")
  budi.sign(note_of("Budi"))
  expect inspect(folder, "gong.lock") == :held(note_of("Budi"))
}

test "a lease lasts for two and a half seconds either way, from its latest renewal alone" {
  folder = LockFolder.open("studio")
  lock = try_lock(folder, "1.waiting") else panic("it's free")
  expect not marks(folder, "1.waiting").has_lease

  for (offset, is_live) in [
    (0s, true),
    (-2.6s, false),
    (2.4s, true),
    (2.6s, false),
    (-2.4s, true),
  ] {
    lock.renew_lease(Clock.now())
    lock.renew_lease(Clock.now() + offset)
    expect marks(folder, "1.waiting").has_lease == is_live
  }

  _ = take lock
  expect not marks(folder, "1.waiting").has_lease
}

test "whatever is written over a note, the lock still counts" (scribble: List<u8>) {
  folder = LockFolder.open("studio")
  lock = try_lock(folder, "gong.lock") else panic("it's free")
  lock.sign(note_of("Ayu"))
  io.open_to_write("studio/gong.lock").write_at(0, scribble)
  expect inspect(folder, "gong.lock") is not :free and try_lock(folder, "gong.lock") is none
}

test "a lock file that's deleted or replaced is out of place" {
  folder = LockFolder.open("studio")
  lock = try_lock(folder, "gong.lock") else panic("it's free")
  expect placement(folder, lock) is :in_place
  io.remove("studio/gong.lock")
  expect placement(folder, lock) is :deleted
  io.save("studio/gong.lock", "")
  expect placement(folder, lock) is :replaced
}

test "a lock that can't be looked at is never called free" {
  folder = LockFolder.open("studio")
  _lock = try_lock(folder, "gong.lock")
  Disk.is_locked.answer_next(:failed(:other))
  expect inspect(folder, "gong.lock") fails io.Error { reason: :other, .. }
}
