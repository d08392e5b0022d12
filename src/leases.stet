// A lease shows that a session is still running, and not just alive. Far past the end of the file,
// there's a byte for each millisecond of the clock, and the session locks those around the present.
// Unlike a time in the note, that can't be read half written, and a full disk doesn't stop it.
import io
import system
import ./lock_bytes

const epoch_byte = 1 << 50
const first_lease_byte = 1 << 48
const last_lease_byte = 1 << 51

// This is well over a waiter's longest pause, and under the 3 seconds in which a turn has to go.
const lease_time = 2.5s

// Adds the time around `now` to the lease that's held through this descriptor, or begins one.
pub fn extend(file: io.File, now: Moment) {
  lock_range(file, lease_byte(now - lease_time), lease_byte(now + lease_time), :shared)
}

// Moves the lease to the present. It runs out by itself unless that's done again.
pub fn renew(file: io.File, now: Moment) {
  // The new bytes come first, so that there's no gap.
  extend(file, now)
  lock_range(file, first_lease_byte, lease_byte(now - lease_time), :unlock)
  lock_range(file, lease_byte(now + lease_time), last_lease_byte, :unlock)
}

// Whether anyone has a lease on this file that covers `now`.
pub fn is_live(file: io.File, now: Moment) -> Bool { lock_bytes.is_locked(file, lease_byte(now)) }

fn lease_byte(time: Moment) -> Int { epoch_byte + time.ms() }

fn lock_range(file: io.File, first: Int, end: Int, mode: system.Lock) {
  if Disk.lock(file.handle, first, end - first, mode) is :failed(reason) { fail file.error(reason) }
}
