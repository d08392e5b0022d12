// What the modules' tests share.
import system { FakeDisk }
import ./folders { LockFolder }
import ./kit { Kit }
import ./notes { Note, Session }
import ./pieces { Piece }

// Returns a disk that has an empty folder named studio.
pub fn empty_studio() -> FakeDisk {
  var disk = FakeDisk.new()
  disk.folders["studio"] = true
  disk
}

pub fn note_of(name: Str) -> Note {
  Note { session: Session { name, pid: 41, host: "booth", escrow: [7, 8] }, since: Moment.epoch() }
}

// Returns the note of a session that asked this many seconds into 1970.
pub fn asking(name: Str, second: Int, wants: [Piece] = []) -> Note {
  session = Session { ..note_of(name).session, asked: Moment.from_seconds(second) }
  Note { session, since: Clock.now(), wants: copy wants }
}

// Gets gear that the test knows to be free.
pub fn claimed(folder: LockFolder, wanted: [Piece], note: Note) -> Kit {
  :claimed(gear) = kit.try_claim(folder, wanted, note) else panic("the gear is free")
  gear
}
