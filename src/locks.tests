import system { Disks }
import unix { FakeProcess }
import ./studio { empty_studio, note_of }

with Fs, Disk, Disks, FileInfo, FileControl = empty_studio(),
  Process, ProcessControl = FakeProcess.new()

test "a lock keeps others out until it's dropped" {
  folder = LockFolder.open("studio")
  lock = folder.try_lock("gong.lock") else panic("it's free")
  expect folder.inspect("gong.lock") is :held_unsigned and folder.try_lock("gong.lock") is none

  _ = take lock
  expect folder.inspect("gong.lock") is :free and folder.try_lock("gong.lock") is not none
}

test "looking at a lock makes no file" {
  folder = LockFolder.open("studio")
  expect folder.inspect("gong.lock") is :free and folder.file_names().is_empty()
}

test "a folder that's missing isn't made" {
  expect LockFolder.open("stduio") fails io.Error { reason: :missing, .. }
}

test "a folder that's tidied away later is put back as it was" {
  file_details.chown("studio", none, 50)
  file_details.chmod("studio", 0o2770)
  folder = LockFolder.open("studio")
  io.remove_tree("studio")
  expect folder.inspect("gong.lock") is :free and folder.try_lock("gong.lock") is not none
  expect file_details.metadata("studio", true) is some(made)
    and made.mode == 0o2770
    and made.group == 50
}

test "a link in place of a lock file is refused" {
  folder = LockFolder.open("studio")
  io.save("studio/take.wav", "music")
  file_details.make_symlink("take.wav", "studio/gong.lock")
  file_details.make_hard_link("studio/take.wav", "studio/drum.lock")
  expect folder.try_lock("gong.lock") fails io.Error { reason: :link, .. }
  expect folder.try_lock("drum.lock") fails io.Error { reason: :denied, .. }
}

test "a disk that can't lock is a failure, and not a free or a taken piece" {
  Disk.lock.answer_next(:failed(:unsupported))
  expect LockFolder.open("studio").try_lock("gong.lock") fails io.Error { reason: :unsupported, .. }
}

test "a leftover note blocks nobody, and is never taken for the holder's" {
  folder = LockFolder.open("studio")
  io.save("studio/gong.lock", note_of("Somebody who crashed").encode())
  expect folder.inspect("gong.lock") is :free

  lock = folder.try_lock("gong.lock") else panic("it's free")
  expect folder.inspect("gong.lock") is :held_unsigned
  lock.sign(note_of("Ayu"))
  expect folder.inspect("gong.lock") == :held(note_of("Ayu"))
}

test "a lock that has outlasted its pulse is a killed session's" {
  folder = LockFolder.open("studio")
  lock = folder.try_lock("gong.lock") else panic("it's free")
  lock.sign(note_of("Ayu"))
  expect Disk.lock(lock.pulse_file.handle, pulse_byte, 1, :unlock) is :done
  expect folder.inspect("gong.lock") == :killed(note_of("Ayu"))
  expect folder.try_lock("gong.lock") is none
}

type Extent = to_its_end | for_ever

type Step =
  | session_tries(is_earlier_release: Bool)
  | session_signs
  | session_is_killed
  | session_ends
  | program_tries(Extent, is_shared: Bool)
  | program_ends

test "whoever comes and goes, a look only names the session that has the lock now" (
  steps: List<Step>,
) {
  folder = LockFolder.open("studio")
  io.save("studio/gong.lock", note_of("Somebody who crashed").encode())
  var session: (Lock, Note)? = none, programs = List<io.File>(), expected = State.free
  for at, step in steps {
    match step {
      :session_tries(is_earlier_release) => if take folder.try_lock("gong.lock") is some(lock) {
        expect expected is :free
        var note = note_of("s{at}")
        if is_earlier_release { note.session.escrow = none }
        session = (lock, note)
        expected = :held_unsigned
      }
      :session_signs => if session is some((lock, note)) {
        lock.sign(note)
        expected = :held(note)
      }
      :session_is_killed => if session is some((lock, _)) and expected is :held(note) {
        expect Disk.lock(lock.pulse_file.handle, pulse_byte, 1, :unlock) is :done
        if note.session.escrow is not none { expected = :killed(note) }
      }
      :session_ends => if session.take() is not none { expected = :free }
      :program_tries(extent, is_shared) => {
        file = io.open_to_write("studio/gong.lock")
        size: Int = if extent is :to_its_end { file.size() } else { 1 << 61 }
        if Disk.lock(file.handle, 0, size, if is_shared { :shared } else { :exclusive }) is :done {
          programs.push(file)
          expected = :held_unsigned
        }
      }
      :program_ends => if programs.pop() is not none and programs.is_empty() { expected = :free }
    }

    expect folder.inspect("gong.lock") == expected
  }
}

test "a session that ends while it's being looked at isn't called killed" {
  folder = LockFolder.open("studio")
  io.save("studio/gong.lock", note_of("Ayu").encode())

  // It's found taken and signed, and perhaps with its pulse. Every later look finds it released.
  Disk.is_locked.answer_next(:locked)
  for run in look_runs {
    for _ in 0..run { Disk.is_locked.answer_next(:locked) }
    for _ in 0..run { Disk.is_locked.answer_next(:unlocked) }
  }

  if each(false, true) { Disk.is_locked.answer_next(:locked) }
  expect folder.inspect("gong.lock") is :free
}

test "a program that keeps taking and dropping its lock isn't taken for a session" {
  folder = LockFolder.open("studio")
  io.save("studio/gong.lock", note_of("Ayu").encode())
  (on, off) = (each(1..5), each(1..5))
  (start, answers) = (each(0..on), 60)
  for at in start..start + answers {
    Disk.is_locked.answer_next(if at % (on + off) < on { :locked } else { :unlocked })
  }

  expect folder.inspect("gong.lock") is :held_unsigned
  while Disk.is_locked.calls.size < answers {
    expect folder.inspect("gong.lock") is :free | :held_unsigned
  }
}

test "a session can sign before the previous holder's pulse has ended" {
  folder = LockFolder.open("studio")
  ayu = folder.try_lock("gong.lock") else panic("it's free")
  ayu.sign(note_of("Ayu"))
  expect Disk.lock(ayu.file.handle, taken_byte, 2, :unlock) is :done
  budi = folder.try_lock("gong.lock") else panic("it's free")
  budi.sign(note_of("Budi"))
  expect folder.inspect("gong.lock") == :held(note_of("Budi"))
}

test "a lease lasts for two and a half seconds either way, from its latest renewal alone" {
  folder = LockFolder.open("studio")
  lock = folder.try_lock("1.waiting") else panic("it's free")
  expect not folder.marks("1.waiting").has_lease

  for (offset, is_live) in [
    (0s, true),
    (-2.6s, false),
    (2.4s, true),
    (2.6s, false),
    (-2.4s, true),
  ] {
    lock.renew_lease(Clock.now())
    lock.renew_lease(Clock.now() + offset)
    expect folder.marks("1.waiting").has_lease == is_live
  }

  _ = take lock
  expect not folder.marks("1.waiting").has_lease
}

test "whatever is written over a note, the lock still counts" (scribble: List<u8>) {
  folder = LockFolder.open("studio")
  lock = folder.try_lock("gong.lock") else panic("it's free")
  lock.sign(note_of("Ayu"))
  io.open_to_write("studio/gong.lock").write_at(0, scribble)
  expect folder.inspect("gong.lock") is not :free and folder.try_lock("gong.lock") is none
}

test "a lock file that's deleted or replaced is out of place" {
  folder = LockFolder.open("studio")
  lock = folder.try_lock("gong.lock") else panic("it's free")
  expect folder.placement(lock) is :in_place
  io.remove("studio/gong.lock")
  expect folder.placement(lock) is :deleted
  io.save("studio/gong.lock", "")
  expect folder.placement(lock) is :replaced
}

test "a lock that can't be looked at is never called free" {
  folder = LockFolder.open("studio")
  _lock = folder.try_lock("gong.lock")
  Disk.is_locked.answer_next(:failed(:other))
  expect folder.inspect("gong.lock") fails io.Error { reason: :other, .. }
}

test "a session goes on if another one puts the folder back first" {
  folder = LockFolder.open("studio")
  folder.make_again()
  expect folder.try_lock("gong.lock") is not none
}

test "the umask is put back, even if a lock file can't be opened" {
  folder = LockFolder.open("studio")
  io.make_folders("studio/gong.lock")
  _ = ProcessControl.umask(0o077)
  expect folder.try_lock("gong.lock") fails io.Error { reason: :is_folder, .. }
  expect ProcessControl.umask(0) == 0o077
}
