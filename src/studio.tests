// What the modules' tests share.
import system { FakeDisk }
import ./notes { Note, Session }

// Returns a disk that has an empty folder named studio.
pub fn empty_studio() -> FakeDisk {
  var disk = FakeDisk.new()
  disk.folders["studio"] = true
  disk
}

pub fn note_of(name: Str) -> Note {
  Note { session: Session { name, pid: 41, host: "booth", escrow: [7, 8] }, since: Moment.epoch() }
}
