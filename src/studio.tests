// What the modules' tests share.
import system { FakeDisk }

// Returns a disk that has an empty folder named studio.
pub fn empty_studio() -> FakeDisk {
  var disk = FakeDisk.new()
  disk.folders["studio"] = true
  disk
}
