import io
import system { Disks }
import unix { FakeProcess }
import ./studio { empty_studio, note_of }

with Fs, Disk, Disks, FileInfo, FileControl = empty_studio(),
  Process, ProcessControl = FakeProcess.new()

const gear: List<Piece> = ["gong", "recorder", "slendro"]

fn held_pieces(folder: LockFolder) -> List<Piece> {
  gear.filter(piece => folder.inspect("{piece}.lock") is not :free)
}

test "a claim has every piece, until it's dropped" {
  folder = LockFolder.open("studio")
  attempt = try_claim(folder, gear, note_of("Ayu"))
  expect attempt is :claimed(_)
  for piece in gear {
    expect folder.inspect("{piece}.lock") == :held(note_of("Ayu"))
  }

  _ = take attempt
  expect held_pieces(folder).is_empty()
}

test "if any piece is taken, the rest are put back" {
  folder = LockFolder.open("studio")
  taken = gear[each(0..3)]
  _budi = try_claim(folder, [taken], note_of("Budi"))
  expect try_claim(folder, gear, note_of("Ayu")) is :blocked(piece) and piece == taken
  expect held_pieces(folder) == [taken]
}

test "if a piece can't be locked, the rest are put back" {
  folder = LockFolder.open("studio")
  io.make_folders("studio/slendro.lock")
  expect try_claim(folder, gear, note_of("Ayu")) fails io.Error { reason: :is_folder, .. }
  expect folder.inspect("gong.lock") is :free and folder.inspect("recorder.lock") is :free
}

test "a lock file that's deleted during the attempt doesn't count" {
  folder = LockFolder.open("studio")
  Fs.stat_path.answer_next(:failed(:missing))
  expect try_claim(folder, gear, note_of("Ayu")) is :blocked(_)
  expect held_pieces(folder).is_empty()
}
