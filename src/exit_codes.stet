// The codes that gear exits with. Its own are from sysexits.h, or are the ones that shells use.
import ./takes { Outcome }

pub const io_error: u8 = 74  // The folder or a lock file can't be used, or too many files are open.
pub const gear_is_taken: u8 = 75
pub const gear_was_lost: u8 = 76
pub const cannot_run: u8 = 126
pub const not_found: u8 = 127

pub fn after_take(outcome: Outcome) -> u8 {
  // A take never looks successful if it failed or lost a piece, and its own failure isn't hidden.
  claim (result == 0) == (outcome.ending == :exited(0) and not outcome.has_lost_gear)
  claim if outcome.ending is :exited(code) and code != 0 { result == code }

  match outcome.ending {
    :exited(0) if outcome.has_lost_gear => gear_was_lost
    :exited(code) => code
    :killed(signal) => u8(128 + signal)
  }
}
