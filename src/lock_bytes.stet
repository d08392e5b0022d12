// What a lock on each byte of a file in the shared folder means. The bytes far past these are for
// leases, and are in leases.stet.
import io
import system

// A file counts as taken while this byte is locked.
pub const taken_byte = 0

// The holder locks this one too once it has written its note. Until then, the note in the file is
// an earlier session's.
pub const signed_byte = 1

// The holder's pulse is a lock on this byte, through a descriptor that's never put in escrow. So it
// ends with gear itself, while the other two last as long as anything that gear left running.
pub const pulse_byte = 2

// No session locks this one. A program that locks the whole file does, and so seems to have signed
// whatever note is in it.
pub const foreign_byte = 3

// Sessions of other releases use the same folder, so these numbers can never change. This claim
// spells them out, which lets every other claim use their names.
claim taken_byte == 0 and signed_byte == 1 and pulse_byte == 2 and foreign_byte == 3

pub fn is_locked(file: io.File, byte: Int) -> Bool {
  match Disk.is_locked(file.handle, byte, 1) {
    :locked => true
    :unlocked => false
    :failed(reason) => fail file.error(reason)
  }
}
